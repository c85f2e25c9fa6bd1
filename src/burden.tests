import ./samples { drive, rest, sample, sample_with, task, without_sessions }

expect burden_of(sample()) == Burden {
  sessions: 2,
  driving_minutes: 100,
  working_minutes: 110,
  longest_session_minutes: 70,
  longest_stretch_minutes: 40,
  distraction_load: 60,
}

expect longest_stretch([drive(30), rest(10), drive(25)]) == 30
expect longest_stretch([drive(30), rest(9), drive(25)]) == 55
expect longest_stretch([drive(30), rest(5), rest(5), drive(25)]) == 55
expect longest_stretch([drive(30), task(5), drive(25)]) == 60
expect longest_stretch([drive(5), rest(20), drive(25)]) == 25
expect longest_stretch([rest(20)]) == 0

test "a study with no sessions has no burden" {
  expect json.encode(burden_of(without_sessions(sample()))).count(":0") == 6
}

test "the burden agrees with a count of each minute" (sessions: List<Session>) {
  var study = sample_with(it => it.sessions.clear())
  var driving = 0, working = 0, longest_session = 0, stretch = 0
  for i, session in sessions.first_items(3) {
    study.sessions["s{i}"] = session

    // One letter stands for each minute of work, and a space for a rest.
    var minutes = ""
    for block in session {
      match block.kind {
        :drive => minutes.add("d".repeat(block.minutes))
        :task => minutes.add("t".repeat(block.minutes))
        :rest => if block.minutes > 9 { minutes.add(" ") }
      }
    }

    driving += minutes.count("d")
    working += minutes.size - minutes.count(" ")
    longest_session = max(longest_session, minutes.size - minutes.count(" "))
    for run in minutes.words() { stretch = max(stretch, run.size) }
  }

  found = burden_of(study)
  expect (found.driving_minutes, found.working_minutes) == (driving, working)
  expect (found.longest_session_minutes, found.longest_stretch_minutes)
    == (longest_session, stretch)
}

fn reduces(change: fn(edit Protocol)) -> Bool { is_reduction(sample(), sample_with(change)) }

test "less driving, more rest, a milder distraction and a halt are reductions" {
  expect reduces(it => it.sessions["night"] = [drive(20)])
  expect reduces(it => it.sessions["night"] = [drive(15), rest(10), drive(15), rest(10), drive(10)])
  expect reduces(it => it.sessions["night"][0].kind = :task)
  expect reduces(it => it.distractions["texting"].intensity = 2)
  expect reduces(it => it.distractions["texting"].minutes = 19)
  expect is_reduction(sample(), without_sessions(sample()))
}

test "a change that leaves the burden as it was is no reduction" {
  expect not reduces(_ => {})
  expect not reduces(it => it.sessions["day"] = [drive(30), task(10), rest(15), drive(30)])
}

test "a reduction can't bring anything else with it" {
  extra = each(0..8)
  expect not reduces(it => {
    it.sessions["day"] = [drive(5)]
    match extra {
      0 => it.sessions["night"] = [drive(20), rest(10), drive(20), rest(10), task(1)]
      1 => it.sessions["night"] = [drive(20), rest(9), drive(1)]
      2 => it.sessions["dusk"] = [drive(1)]
      3 => it.distractions["texting"] = Distraction { intensity: 4, minutes: 1 }
      4 => it.distractions["texting"] = Distraction { intensity: 1, minutes: 21 }
      5 => it.payment.base_cents = 4_999
      6 => it.recruitment.min_age = 17
      else => {
        it.distractions["texting"].minutes = 5
        it.distractions["radio"] = Distraction { intensity: 1, minutes: 1 }
      }
    }
  })
}

test "turning a task into driving is no reduction, even in a shorter session" {
  expect not reduces(it => it.sessions["day"] = [drive(31), rest(15), drive(30)])
}

test "a session may lose as much rest as work, however its rests are placed" {
  expect reduces(it => it.sessions["day"] = [task(10), drive(25), rest(10), drive(30)])
  expect reduces(it => it.sessions["day"] = [task(5), drive(30), rest(10), drive(30)])
  expect reduces(it => it.sessions["day"] = [task(10), drive(29), rest(10), drive(30), rest(4)])
  expect not reduces(it => it.sessions["day"] = [task(10), drive(26), rest(10), drive(30)])
}

test "a cut in one session doesn't pay for rest that's lost in another" {
  expect not reduces(it => {
    it.sessions["night"] = [drive(5)]
    it.sessions["day"][2].minutes = 14
  })
}

test "a pause that's too short to end a stretch is still rest that can be lost" {
  paused = sample_with(it => it.sessions["night"] = [drive(20), rest(5), drive(20)])
  expect not is_reduction(paused, sample_with(it => it.sessions["night"] = [drive(39)]))
}
