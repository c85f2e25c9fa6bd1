import ./samples { drive, driving_for, edited, paying, sample, sample_with }

fn paths(proposed: Protocol) -> List<Text> {
  changed_fields(sample(), proposed).map(field => field.path())
}

expect paths(sample()).is_empty()
expect paths(paying(1)) == ["payment.base_cents"]
expect paths(driving_for(90)) == ["sessions.night"]
expect paths(sample_with(it => it.sessions["dusk"] = [drive(5)])) == ["sessions.dusk"]
expect paths(sample_with(it => it.distractions.clear())) == ["distractions.texting"]
expect paths(sample_with(it => it.recruitment.max_age = 61)) == ["recruitment.max_age"]

test "the order of names is no change" {
  a = sample_with(it => it.recruitment.channels = Set.of(["posters", "email"]))
  b = edited(a, it => {
    it.recruitment.channels = Set.of(["email", "posters"])
    it.sessions = Map.of_pairs([("night", a.sessions["night"]), ("day", a.sessions["day"])])
  })

  expect changed_fields(a, b).is_empty()
}

test "a merge keeps both sides' additions, removals and edits" {
  ours = edited(paying(5_500), it => it.sessions.retain((name, _) => name != "night"))
  theirs = sample_with(it => {
    it.sessions["dusk"] = [drive(5)]
    it.payment.bonus_cents = 0
  })

  both = merged(sample(), ours, theirs)
  expect both.sessions.keys() == ["day", "dusk"]
  expect (both.payment.base_cents, both.payment.bonus_cents) == (5_500, 0)
  expect both == merged(sample(), theirs, ours)
}

test "merging into the base gives the proposal, and merging no change does nothing" (
  base: Protocol,
  other: Protocol,
) {
  expect merged(base, other, base) == other
  expect merged(base, base, other) == other
}
