import ../samples { driving_for, edited, march, paying, sample, sample_with }

test "a field conflicts whether it was given another value, the same one, or its old one back" {
  var history = begun()
  history.approve(on(1, paying(5_100)), 2, :chair, march(2))
  if each(false, true) { history.approve(on(2, sample()), 3, :chair, march(2)) }

  rival = on(1, edited(driving_for(90), it => it.payment.base_cents = each(5_100, 5_200)))
  expect history.conflicts(rival) == [Conflict { field: :base_cents, version: 2 }]
  expect history.approve(rival, 4, :board, march(3)) fails :conflict
}

test "changes to different fields are refused if they don't fit together" {
  var history = begun()
  history.approve(on(1, sample_with(it => it.recruitment.min_age = 50)), 2, :board, march(2))
  expect history.merged(on(1, sample_with(it => it.recruitment.max_age = 40))) fails :flawed_merge
}
