import ../samples { driving_for, edited, march, paying, sample }

test "a version that was waiting doesn't undo an urgent change, and keeps its pay" {
  var history = begun()
  waiting = edited(driving_for(110), it => it.payment.base_cents = 5_500)
  history.approve(Proposal { ..on(1, waiting), not_before: march(20) }, 2, :chair, march(2))
  history.apply_urgent(on(1, driving_for(90)), 3, march(3))
  expect [2, 3, 19, 20].map(day => history.governing(march(day)) else 0) == [1, 3, 3, 4]
  expect [1, 2, 3, 4].map(number => history.is_displaced(number)) == [false, true, false, false]
  expect history.version(4).protocol.value
    == edited(driving_for(90), it => it.payment.base_cents = 5_500)
}

test "a later approval merges into a carried version, and waits for it" {
  var history = begun()
  history.approve(Proposal { ..on(1, paying(5_500)), not_before: march(20) }, 2, :chair, march(2))
  history.apply_urgent(on(1, driving_for(90)), 3, march(3))

  rival = on(3, edited(driving_for(90), it => it.payment.base_cents = 5_100))
  expect history.conflicts(rival) == [Conflict { field: :base_cents, version: 4 }]

  history.approve(on(3, driving_for(95)), 4, :chair, march(3))
  expect [19, 20].map(day => history.governing(march(day)) else 0) == [3, 5]
  expect history.version(5).protocol.value
    == edited(driving_for(95), it => it.payment.base_cents = 5_500)
}

test "a change of pay that was undone before it could start is neither carried nor displaced" {
  var history = begun()
  history.approve(on(1, paying(5_500)), 2, :chair, march(2))
  history.approve(on(2, sample()), 3, :chair, march(2))
  history.apply_urgent(on(1, driving_for(90)), 4, march(2))
  expect history.latest() == 4 and not history.is_displaced(2) and not history.is_displaced(3)
}
