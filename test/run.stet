// Checks the built server, for what a simulation can't show: real sockets and files, and speed. It
// fills one study to its quotas with the largest protocol, and reads it back after a kill. Then it
// fills two small stores, and halts studies there.
import exec
import json
import tasks
import time
import unix
import ../src/protocol { Payment, Protocol }
import ./lab {
  Draft, Staff, approve, expect_items, hire_staff, max_amendments, max_participants, start,
  start_small,
}
import ./protocols { largest_protocol, without_sessions }

const versions = 500

fn check_largest_study() {
  var server = start()
  staff = hire_staff()
  id = staff.running_study(largest_protocol(1_000_001, 1_440))

  for number in 2..=versions {
    protocol = largest_protocol(1_000_000 + number, 1_440)
    staff.file(id, Draft { based_on: number - 1, protocol })
    approve(staff.cy, id, number, number - 1)
  }

  // These are the slowest to check for conflicts, since every version has to be compared in full.
  for _ in versions + 1..max_amendments {
    staff.file(id, Draft { based_on: 1, protocol: largest_protocol(1_000_001, 1_439) })
  }

  _ = tasks.map_index(
    20,
    worker => for code in worker..max_participants by 20 { staff.sign(id, "{code}") },
  )

  _ = exec.stop(server, :kill, 0s)
  server = start()
  expect_items(staff.cy, "/agenda?limit=200", 200)
  expect_items(staff.cy, "/studies/{id}/amendments?limit=200", 200)
  expect_items(staff.ann, "/studies/{id}/consent-due?limit=200&on=9999-12-31", 200)
  _ = staff.ann.get("/studies/{id}/timeline")

  // Which version governs depends on whether midnight has passed since the first one.
  governing = json.parse(staff.ann.get("/studies/{id}/governing").body).at("number").int()
  expect_items(
    staff.ann,
    "/studies/{id}/consent-due?limit=200",
    if governing == 1 { 0 } else { 200 },
  )
  cut = largest_protocol(1_000_000 + governing, 1)
  staff.file(id, Draft { based_on: governing, protocol: cut, urgent: true })

  // On Windows, :term is a kill.
  stopped = exec.stop(server, :term, 10s)
  if stopped is not :exited(0) and Process.system() is not :windows {
    panic("the server didn't stop cleanly")
  }
}

fn recruiting_anyone(base_cents: Int) -> Protocol {
  var study = largest_protocol(base_cents, 1_440)
  study.recruitment.vulnerable_groups.clear()
  study.recruitment.channels.clear()
  study
}

// Has the board approve each of `waiting` from that many days ahead, in a study with one version.
fn add_waiting(staff: Staff, id: Str, waiting: [(Int, Protocol)]) {
  for at, (days, protocol) in waiting {
    not_before = time.date(Clock.now()).plus_days(days)
    staff.file(id, Draft { summary: "a", based_on: at + 1, protocol, not_before })
    staff.approve_as_board(id, at + 2, at + 1)
  }
}

// Whatever is waiting: nothing, a few changes or many, on one date or on as many as there can be,
// and with the least recruitment or the most. Each is large enough to go to the board, and starts
// in two days or more, so it doesn't matter if midnight passes.
fn waiting_cases() -> List<List<(Int, Protocol)>> {
  var cases = List<List<(Int, Protocol)>>()
  for (count, days_apart) in [(0, 0), (1, 0), (3, 1), (20, 0), (20, 1), (127, 0), (365, 1)] {
    for study in [recruiting_anyone(1), largest_protocol(1, 1_440)] {
      cases.push(List.filled_by(count, i => {
        payment = Payment { ..study.payment, base_cents: if i % 2 == 0 { 100 } else { 200 } }
        (2 + i * days_apart, Protocol { ..without_sessions(study), payment })
      }))
    }
  }

  cases
}

// Each of `cases` is what's waiting in one study.
fn check_halt_in_full_store(memory: Setting, cases: [List<(Int, Protocol)>]) {
  server = start_small("small-{memory}", memory)

  staff = hire_staff()
  running = recruiting_anyone(1)
  ids = cases.map(_ => staff.running_study(running))
  for i, waiting in cases { add_waiting(staff, ids[i], waiting) }
  spare = List.filled_by(40, _ => staff.add_study())

  for id in ids {
    staff.fill_store(spare)  // again, in case the last halt freed some memory
    _ = staff.halt(id, running, "a".repeat(500))
  }

  _ = exec.stop(server, :kill, 0s)
}

fn main() {
  check_largest_study()
  check_halt_in_full_store("128M", [[]])
  check_halt_in_full_store("512M", waiting_cases())
}
