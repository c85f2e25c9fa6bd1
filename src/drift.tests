import ./protocol { Distraction }
import ./samples { drive, driving_for, edited, paying, rest, sample, sample_with, task }

fn crossed(proposed: Protocol) -> List<Measure> {
  found = report(sample(), proposed).filter(it => it.crossed).map(it => it.measure)
  expect is_small(sample(), proposed) == found.is_empty()
  found
}

expect report(sample(), sample()).is_empty()

expect report(sample(), paying(6_001))
  == [Drift { measure: :base_cents, baseline: 5_000, proposed: 6_001, limit: 1_000, crossed: true }]

test "a change that reaches a limit is small, and one past it isn't, in either direction" {
  expect crossed(driving_for(120)).is_empty() and crossed(driving_for(80)).is_empty()
  expect crossed(driving_for(each(79, 121))) == [:driving_minutes]
  expect crossed(paying(6_000)).is_empty() and crossed(paying(4_000)).is_empty()
  expect crossed(paying(3_999)) == [:base_cents]
}

test "shortening a rest can cross a limit with no more driving" {
  expect crossed(sample_with(it => it.sessions["day"][2].minutes = 9)) == [:longest_stretch_minutes]
}

test "moving driving from one session to another is noticed" {
  moved = sample_with(it => {
    it.sessions["day"] = [task(10), drive(30), rest(15), drive(30), rest(15), drive(30)]
    it.sessions["night"] = [drive(10)]
  })

  expect crossed(moved) == [:longest_session_minutes]
}

test "swapping a distraction for another, or for a stronger one, is noticed" {
  (name, intensity, minutes) = each(("video", 3, 20), ("texting", 4, 15))
  swapped = sample_with(it => {
    it.distractions.clear()
    it.distractions[name] = Distraction { intensity, minutes }
  })

  expect crossed(swapped) == [:unseen_distractions]
}

test "younger people and new vulnerable groups need the board, and a new channel doesn't" {
  expect crossed(sample_with(it => it.recruitment.min_age = 17)) == [:min_age]
  with_novices = sample_with(it => it.recruitment.vulnerable_groups = Set.of(["novices"]))
  expect crossed(with_novices) == [:unseen_vulnerable_groups]
  expect is_small(with_novices, sample())
  expect crossed(sample_with(it => it.recruitment.channels = Set.of(["posters"]))).is_empty()
}

test "any bonus is a large change from none" {
  unpaid = sample_with(it => it.payment.bonus_cents = 0)
  expect not is_small(unpaid, edited(unpaid, it => it.payment.bonus_cents = 1))
}
