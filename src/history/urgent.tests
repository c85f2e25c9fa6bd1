import ../protocol { Distraction }
import ../samples { driving_for, march, sample, sample_with }

test "an urgent change is compared with the version that governs today, and not a later one" {
  var history = begun()
  history.approve(
    Proposal { ..on(1, driving_for(140)), not_before: march(20) },
    2,
    :board,
    march(2),
  )
  expect history.apply_urgent(on(2, driving_for(130)), 3, march(3)) fails :not_governing
  expect history.apply_urgent(on(1, driving_for(130)), 3, march(3)) fails :not_a_reduction
  expect history.apply_urgent(on(0, driving_for(90)), 3, march(3)) fails :not_governing

  later = Proposal { ..on(1, driving_for(90)), not_before: march(4) }
  expect history.apply_urgent(later, 3, march(3)) fails :urgent_cannot_wait
}

test "an urgent cut leaves no more room for increases" {
  var history = begun()
  history.apply_urgent(on(1, driving_for(70)), 2, march(2))
  expect history.approve(on(2, driving_for(121)), 3, :chair, march(3)) fails :needs_board
}

test "a small urgent cut can't cancel a larger one that's waiting" {
  var history = begun()
  history.approve(on(1, driving_for(70)), 2, :board, march(2))
  expect history.apply_urgent(on(1, driving_for(71)), 3, march(2)) fails :undoes_reduction
  history.apply_urgent(on(1, driving_for(70)), 3, march(2))
}

// No total of the urgent change is above the waiting version's in any of these.
test "an urgent cut can't bring back what a waiting version lightens or removes" {
  waiting = sample_with(it => match each(0..3) {
    0 => it.distractions["texting"] = Distraction { intensity: 2, minutes: 30 }
    1 => it.distractions = Map.of_pairs([("radio", Distraction { intensity: 1, minutes: 60 })])
    else =>
      it.sessions = Map.of_pairs([("day", it.sessions["night"]), ("night", it.sessions["day"])])
  })

  var history = begun()
  history.approve(on(1, waiting), 2, :board, march(2))
  expect history.apply_urgent(on(1, driving_for(99)), 3, march(2)) fails :undoes_reduction
  is_swapped = waiting.sessions != sample().sessions
  field: Field = if is_swapped { :session("day") } else { :distraction("texting") }
  expect history.reductions_undone_by(on(1, driving_for(99))) == [Conflict { field, version: 2 }]

  // A cut that's lighter than both versions is still open to the researchers.
  lighter = sample_with(it => {
    it.sessions["day"] = it.sessions["night"]
    it.distractions.clear()
  })

  history.apply_urgent(on(1, lighter), 3, march(2))
}

test "a version that was replaced before it could start doesn't stop an urgent cut" {
  var history = begun()
  history.approve(Proposal { ..on(1, driving_for(85)), not_before: march(20) }, 2, :chair, march(2))
  history.approve(on(2, driving_for(95)), 3, :chair, march(3))
  expect history.apply_urgent(on(1, driving_for(96)), 4, march(4)) fails :undoes_reduction

  history.apply_urgent(on(1, driving_for(90)), 4, march(4))
  expect [3, 4, 20].map(day => history.governing(march(day)) else 0) == [1, 4, 4]
}
