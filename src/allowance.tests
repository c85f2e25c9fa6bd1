import ./history { Proposal }
import ./samples { drive, edited, march, rest, task, two_drives, visit_for, voided }

// Version 1 has 100 minutes of driving. `had` is a visit under it, and the next is for `b`.
fn excesses_after(had: Visit, later: Protocol) -> List<Tally> {
  var history = History.new()
  history.approve(Proposal { based_on: 0, protocol: two_drives() }, 1, :board, march(1))
  excesses(tallies_of([had], history), later, "b")
}

test "the limit is the highest total among the versions, and may be reached" {
  expect excesses_after(visit_for("a"), two_drives(1, 40)).is_empty()
  expect excesses_after(visit_for("a"), two_drives(60, 500)).is_empty()
  expect excesses_after(visit_for("a"), two_drives(59, 500)) == [
    Tally { measure: :driving_minutes, total: 560, limit: 559 },
    Tally { measure: :working_minutes, total: 560, limit: 559 },
  ]
}

test "a task is work but not driving, and a rest is neither" {
  later = edited(two_drives(1, 1), it => it.sessions["b"] = [drive(40), rest(30), task(1)])
  expect excesses_after(visit_for("a"), later)
    == [Tally { measure: :working_minutes, total: 101, limit: 100 }]
}

test "a void visit adds to no total and no limit" {
  expect tallies_of([voided(visit_for("a"))], History.new())
    .all(tally => tally.total == 0 and tally.limit == 0)
}
