import ../samples { driving_for, edited, march, on_day, paying, sample }

// The chair has approved this as version 2, from March 20.
fn awaiting(protocol: Protocol) -> History {
  var history = begun()
  history.approve(Proposal { ..on(1, protocol), not_before: march(20) }, 2, :chair, march(2))
  history
}

fn History.cancel(edit self, amendment: Size, today: Date) {
  @approve(@cancellation(today), amendment, :chair, today)
}

test "a cancellation keeps today's protocol from tomorrow, and later approvals don't wait" {
  var history = awaiting(paying(5_500))
  history.cancel(3, march(3))
  expect [3, 4, 20].map(day => history.governing(march(day)) else 0) == [1, 3, 3]
  expect history.version(3).protocol.value == sample()

  // This was written on the version that was called off, and doesn't bring its pay back.
  history.approve(
    on(2, edited(driving_for(110), it => it.payment.base_cents = 5_500)),
    4,
    :chair,
    march(5),
  )
  expect [5, 6, 20].map(day => history.governing(march(day)) else 0) == [3, 4, 4]
  expect history.version(4).protocol.value == driving_for(110)
  expect history.merged(on(each(1, 2), paying(5_600))) fails :conflict
}

test "a cancellation needs a version that governs, and one that's waiting" {
  expect History.new().cancellation(march(1)) fails :nothing_to_cancel
  expect begun().cancellation(march(1)) fails :nothing_to_cancel
  expect awaiting(paying(5_500)).cancellation(march(20)) fails :nothing_to_cancel
  expect awaiting(paying(5_500)).cancellation(on_day(-1)) fails :nothing_to_cancel
}

test "a cancellation is outdated by a version that starts, even with the same protocol" {
  var history = awaiting(paying(5_500))
  history.cancel(3, march(3))
  again = history.cancellation(march(3))
  expect not history.is_outdated(again, march(3))
  expect history.approve(again, 4, :chair, march(4)) fails :outdated
}

test "an urgent cut neither carries nor has to include what was called off" {
  var history = awaiting(edited(driving_for(90), it => it.payment.base_cents = 5_500))
  history.cancel(3, march(3))
  history.apply_urgent(on(1, driving_for(95)), 4, march(3))
  expect history.latest() == 4 and history.governing(march(20)) == 4
}
