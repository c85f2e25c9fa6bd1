import ./protocol { Distraction }
import ./samples { driving_for, edited, march, on_day, paying, sample, sample_with }

fn on(based_on: Size, protocol: Protocol) -> Proposal { Proposal { based_on, protocol } }

// The board approved the sample on March 1.
fn begun() -> History {
  var history = History.new()
  history.approve(on(0, sample()), 1, :board, march(1))
  history
}

test "only the board approves a first version, and only one" {
  var history = History.new()
  expect history.approve(on(0, sample()), 1, :chair, march(1)) fails :needs_board
  expect begun().merged(on(0, sample())) fails :conflict
}

test "small steps add up to a large one, until the board sees the total" {
  var history = begun()
  history.approve(on(1, driving_for(110)), 2, :chair, march(2))
  history.approve(on(2, driving_for(120)), 3, :chair, march(3))
  expect history.approve(on(3, driving_for(121)), 4, :chair, march(4)) fails :needs_board

  history.approve(on(3, driving_for(121)), 4, :board, march(4))
  history.approve(on(4, driving_for(130)), 5, :chair, march(5))
  expect history.baseline == 4
}

test "two parallel amendments that are each small can be too much together" {
  var history = begun()
  longer_day = on(1, sample_with(it => it.sessions["day"][3].minutes = 40))
  expect history.route_for(history.merged(longer_day), 1) == :chair

  history.approve(on(1, driving_for(115)), 2, :chair, march(2))
  expect history.approve(longer_day, 3, :chair, march(2)) fails :needs_board
}

test "a field conflicts whether it was given another value, the same one, or its old one back" {
  var history = begun()
  history.approve(on(1, paying(5_100)), 2, :chair, march(2))
  if each(false, true) { history.approve(on(2, sample()), 3, :chair, march(2)) }

  rival = on(1, edited(driving_for(90), it => it.payment.base_cents = each(5_100, 5_200)))
  expect history.conflicts(rival) == [Conflict { field: :base_cents, version: 2 }]
  expect history.approve(rival, 4, :board, march(3)) fails :conflict
}

test "changes to different fields are refused if they don't fit together" {
  var history = begun()
  history.approve(on(1, sample_with(it => it.recruitment.min_age = 50)), 2, :board, march(2))
  expect history.merged(on(1, sample_with(it => it.recruitment.max_age = 40))) fails :flawed_merge
}

test "the first version starts at once, and the next ones tomorrow" {
  var history = begun()
  history.approve(on(1, paying(5_100)), 2, :chair, march(1))
  history.approve(on(2, paying(5_200)), 3, :chair, march(1))
  expect history.governing(march(1).plus_days(-1) else march(1)) is none
  expect [1, 2, 31].map(day => history.governing(march(day)) else 0) == [1, 3, 3]
}

test "a version waits for its date and for the one that it builds on, but is never backdated" {
  var history = begun()
  history.approve(Proposal { ..on(1, paying(5_100)), not_before: march(20) }, 2, :chair, march(2))
  history.approve(on(1, driving_for(110)), 3, :chair, march(3))
  history.approve(Proposal { ..on(3, sample()), not_before: march(4) }, 4, :chair, march(25))
  expect [19, 20, 25, 26].map(day => history.governing(march(day)) else 0) == [1, 3, 3, 4]
}

test "an urgent change is compared with the version that governs today, and not a later one" {
  var history = begun()
  history.approve(
    Proposal { ..on(1, driving_for(140)), not_before: march(20) },
    2,
    :board,
    march(2),
  )
  expect history.apply_urgent(on(2, driving_for(130)), 3, march(3)) fails :not_governing
  expect history.apply_urgent(on(1, driving_for(130)), 3, march(3)) fails :not_a_reduction
  expect history.apply_urgent(on(0, driving_for(90)), 3, march(3)) fails :not_governing

  later = Proposal { ..on(1, driving_for(90)), not_before: march(4) }
  expect history.apply_urgent(later, 3, march(3)) fails :urgent_cannot_wait
}

test "a version that was waiting doesn't undo an urgent change, and keeps its pay" {
  var history = begun()
  waiting = edited(driving_for(110), it => it.payment.base_cents = 5_500)
  history.approve(Proposal { ..on(1, waiting), not_before: march(20) }, 2, :chair, march(2))
  history.apply_urgent(on(1, driving_for(90)), 3, march(3))
  expect [2, 3, 19, 20].map(day => history.governing(march(day)) else 0) == [1, 3, 3, 4]
  expect [1, 2, 3, 4].map(number => history.is_displaced(number)) == [false, true, false, false]
  expect history.version(4).protocol.value
    == edited(driving_for(90), it => it.payment.base_cents = 5_500)
}

test "a later approval merges into a carried version, and waits for it" {
  var history = begun()
  history.approve(Proposal { ..on(1, paying(5_500)), not_before: march(20) }, 2, :chair, march(2))
  history.apply_urgent(on(1, driving_for(90)), 3, march(3))

  rival = on(3, edited(driving_for(90), it => it.payment.base_cents = 5_100))
  expect history.conflicts(rival) == [Conflict { field: :base_cents, version: 4 }]

  history.approve(on(3, driving_for(95)), 4, :chair, march(3))
  expect [19, 20].map(day => history.governing(march(day)) else 0) == [3, 5]
  expect history.version(5).protocol.value
    == edited(driving_for(95), it => it.payment.base_cents = 5_500)
}

test "a change of pay that was undone before it could start is neither carried nor displaced" {
  var history = begun()
  history.approve(on(1, paying(5_500)), 2, :chair, march(2))
  history.approve(on(2, sample()), 3, :chair, march(2))
  history.apply_urgent(on(1, driving_for(90)), 4, march(2))
  expect history.latest() == 4 and not history.is_displaced(2) and not history.is_displaced(3)
}

test "a waiting change to a distraction is displaced" {
  var history = begun()
  history.approve(
    on(1, sample_with(it => it.distractions["texting"].minutes = 21)),
    2,
    :chair,
    march(2),
  )
  history.apply_urgent(on(1, driving_for(90)), 3, march(2))
  expect history.latest() == 3 and history.is_displaced(2)
}

test "a change of pay that an earlier release displaced stays so, and isn't carried later" {
  var history = begun()
  history.approve(Proposal { ..on(1, paying(5_500)), not_before: march(20) }, 2, :chair, march(2))
  protocol = Frozen.of(driving_for(90))
  history.versions.push(Version {
    protocol,
    starts_on: march(3),
    basis: :urgent,
    baseline: 1,
    amendment: 3,
  })

  expect history.is_displaced(2)

  history.apply_urgent(on(3, driving_for(85)), 4, march(4))
  expect history.latest() == 4 and history.is_displaced(2)
}

test "an urgent cut leaves no more room for increases" {
  var history = begun()
  history.apply_urgent(on(1, driving_for(70)), 2, march(2))
  expect history.approve(on(2, driving_for(121)), 3, :chair, march(3)) fails :needs_board
}

test "a small urgent cut can't cancel a larger one that's waiting" {
  var history = begun()
  history.approve(on(1, driving_for(70)), 2, :board, march(2))
  expect history.apply_urgent(on(1, driving_for(71)), 3, march(2)) fails :undoes_reduction
  history.apply_urgent(on(1, driving_for(70)), 3, march(2))
}

// No total of the urgent change is above the waiting version's in any of these.
test "an urgent cut can't bring back what a waiting version lightens or removes" {
  waiting = sample_with(it => match each(0..3) {
    0 => it.distractions["texting"] = Distraction { intensity: 2, minutes: 30 }
    1 => it.distractions = Map.of_pairs([("radio", Distraction { intensity: 1, minutes: 60 })])
    else =>
      it.sessions = Map.of_pairs([("day", it.sessions["night"]), ("night", it.sessions["day"])])
  })

  var history = begun()
  history.approve(on(1, waiting), 2, :board, march(2))
  expect history.apply_urgent(on(1, driving_for(99)), 3, march(2)) fails :undoes_reduction
  is_swapped = waiting.sessions != sample().sessions
  field: Field = if is_swapped { :session("day") } else { :distraction("texting") }
  expect history.reductions_undone_by(on(1, driving_for(99))) == [Conflict { field, version: 2 }]

  // A cut that's lighter than both versions is still open to the researchers.
  lighter = sample_with(it => {
    it.sessions["day"] = it.sessions["night"]
    it.distractions.clear()
  })

  history.apply_urgent(on(1, lighter), 3, march(2))
}

test "a version that was replaced before it could start doesn't stop an urgent cut" {
  var history = begun()
  history.approve(Proposal { ..on(1, driving_for(85)), not_before: march(20) }, 2, :chair, march(2))
  history.approve(on(2, driving_for(95)), 3, :chair, march(3))
  expect history.apply_urgent(on(1, driving_for(96)), 4, march(4)) fails :undoes_reduction

  history.apply_urgent(on(1, driving_for(90)), 4, march(4))
  expect [3, 4, 20].map(day => history.governing(march(day)) else 0) == [1, 4, 4]
}

// The chair has approved this as version 2, from March 20.
fn awaiting(protocol: Protocol) -> History {
  var history = begun()
  history.approve(Proposal { ..on(1, protocol), not_before: march(20) }, 2, :chair, march(2))
  history
}

fn History.cancel(edit self, amendment: Size, today: Date) {
  @approve(@cancellation(today), amendment, :chair, today)
}

test "a cancellation keeps today's protocol from tomorrow, and later approvals don't wait" {
  var history = awaiting(paying(5_500))
  history.cancel(3, march(3))
  expect [3, 4, 20].map(day => history.governing(march(day)) else 0) == [1, 3, 3]
  expect history.version(3).protocol.value == sample()

  // This was written on the version that was called off, and doesn't bring its pay back.
  history.approve(
    on(2, edited(driving_for(110), it => it.payment.base_cents = 5_500)),
    4,
    :chair,
    march(5),
  )
  expect [5, 6, 20].map(day => history.governing(march(day)) else 0) == [3, 4, 4]
  expect history.version(4).protocol.value == driving_for(110)
  expect history.merged(on(each(1, 2), paying(5_600))) fails :conflict
}

test "a cancellation needs a version that governs, and one that's waiting" {
  expect History.new().cancellation(march(1)) fails :nothing_to_cancel
  expect begun().cancellation(march(1)) fails :nothing_to_cancel
  expect awaiting(paying(5_500)).cancellation(march(20)) fails :nothing_to_cancel
  expect awaiting(paying(5_500)).cancellation(on_day(-1)) fails :nothing_to_cancel
}

test "a cancellation is outdated by a version that starts, even with the same protocol" {
  var history = awaiting(paying(5_500))
  history.cancel(3, march(3))
  again = history.cancellation(march(3))
  expect not history.is_outdated(again, march(3))
  expect history.approve(again, 4, :chair, march(4)) fails :outdated
}

test "an urgent cut neither carries nor has to include what was called off" {
  var history = awaiting(edited(driving_for(90), it => it.payment.base_cents = 5_500))
  history.cancel(3, march(3))
  history.apply_urgent(on(1, driving_for(95)), 4, march(3))
  expect history.latest() == 4 and history.governing(march(20)) == 4
}

test "a version reads back as it was saved, by this release or an earlier one" (version: Version) {
  expect Version.from_stand_in(version.stand_in()) == version

  history = History.upgrade(HistoryV1 { versions: [version.stand_in()], baseline: 1 })
  expect history.versions == [version] and history.baseline == 1
}
