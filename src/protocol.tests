import ./samples { drive, sample, sample_with }

expect sample().flaw() is none
expect sample_with(it => it.recruitment.min_age = 60).flaw() is none
expect sample_with(it => it.recruitment.min_age = 61).flaw() == :empty_age_range

test "a distraction can last as long as the driving, and no longer" {
  minutes = each(100, 101)
  study = sample_with(it => it.distractions["radio"] = Distraction { intensity: 1, minutes })
  expect study.flaw() == if minutes == 100 { none } else { some(Flaw.distraction_outlasts_driving) }
}

test "a study has up to 20 sessions and 20 distractions" {
  var study = sample()
  for i in 2..20 { study.sessions["s{i}"] = [drive(1)] }
  for i in 1..20 {
    study.distractions["d{i}"] = Distraction { intensity: 1, minutes: 1 }
  }

  expect study.flaw() is none

  study.distractions["extra"] = Distraction { intensity: 1, minutes: 1 }
  expect study.flaw() == :too_many_distractions
  study.sessions["extra"] = [drive(1)]
  expect study.flaw() == :too_many_sessions
}

test "JSON with a bad name or number is refused" {
  text = json.encode(sample())
  expect json.decode<Protocol>(text) == sample()

  (good, bad) =
    each(("night", "Night"), ("night", ""), (":30", ":0"), ("5000", "-1"), (":3,", ":6,"))
  expect json.try_decode<Protocol>(text.replace(good, bad)) is none
}
