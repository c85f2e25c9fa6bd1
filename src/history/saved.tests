test "a version reads back as it was saved, by this release or an earlier one" (version: Version) {
  expect Version.from_stand_in(version.stand_in()) == version

  history = History.upgrade(HistoryV1 { versions: [version.stand_in()], baseline: 1 })
  expect history.versions == [version] and history.baseline == 1
}
