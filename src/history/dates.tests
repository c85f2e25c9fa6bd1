import ../samples { driving_for, march, paying, sample }

test "the first version starts at once, and the next ones tomorrow" {
  var history = begun()
  history.approve(on(1, paying(5_100)), 2, :chair, march(1))
  history.approve(on(2, paying(5_200)), 3, :chair, march(1))
  expect history.governing(march(1).plus_days(-1) else march(1)) is none
  expect [1, 2, 31].map(day => history.governing(march(day)) else 0) == [1, 3, 3]
}

test "a version waits for its date and for the one that it builds on, but is never backdated" {
  var history = begun()
  history.approve(Proposal { ..on(1, paying(5_100)), not_before: march(20) }, 2, :chair, march(2))
  history.approve(on(1, driving_for(110)), 3, :chair, march(3))
  history.approve(Proposal { ..on(3, sample()), not_before: march(4) }, 4, :chair, march(25))
  expect [19, 20, 25, 26].map(day => history.governing(march(day)) else 0) == [1, 3, 3, 4]
}
