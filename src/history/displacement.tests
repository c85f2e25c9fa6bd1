import ../samples { driving_for, march, paying, sample_with }

test "a waiting change to a distraction is displaced" {
  var history = begun()
  history.approve(
    on(1, sample_with(it => it.distractions["texting"].minutes = 21)),
    2,
    :chair,
    march(2),
  )
  history.apply_urgent(on(1, driving_for(90)), 3, march(2))
  expect history.latest() == 3 and history.is_displaced(2)
}

test "a change of pay that an earlier release displaced stays so, and isn't carried later" {
  var history = begun()
  history.approve(Proposal { ..on(1, paying(5_500)), not_before: march(20) }, 2, :chair, march(2))
  protocol = Frozen.of(driving_for(90))
  history.versions.push(Version {
    protocol,
    starts_on: march(3),
    basis: :urgent,
    baseline: 1,
    amendment: 3,
  })

  expect history.is_displaced(2)

  history.apply_urgent(on(3, driving_for(85)), 4, march(4))
  expect history.latest() == 4 and history.is_displaced(2)
}
