// Fills one study to its quotas with the largest protocol, and reads it back after a kill. It runs
// the built server, for what a simulation can't show: real sockets and files, and speed.
import exec
import json
import tasks
import unix
import ./lab { Draft, approve, expect_items, hire_staff, max_amendments, max_participants, start }
import ./protocols { largest_protocol }

const versions = 500

fn main() {
  var server = start()
  staff = hire_staff()
  id = staff.running_study(largest_protocol(1_000_001, 1_440))

  for number in 2..=versions {
    protocol = largest_protocol(1_000_000 + number, 1_440)
    staff.file(id, Draft { based_on: number - 1, protocol })
    approve(staff.cy, id, number, number - 1)
  }

  // These are the slowest to check for conflicts, since every version has to be compared in full.
  for _ in versions + 1..max_amendments {
    staff.file(id, Draft { based_on: 1, protocol: largest_protocol(1_000_001, 1_439) })
  }

  _ = tasks.map_index(
    20,
    worker => for code in worker..max_participants by 20 { staff.sign(id, "{code}") },
  )

  _ = exec.stop(server, :kill, 0s)
  server = start()
  expect_items(staff.cy, "/agenda?limit=200", 200)
  expect_items(staff.cy, "/studies/{id}/amendments?limit=200", 200)
  expect_items(staff.ann, "/studies/{id}/consent-due?limit=200&on=9999-12-31", 200)
  _ = staff.ann.get("/studies/{id}/timeline")

  // Which version governs depends on whether midnight has passed since the first one.
  governing = json.parse(staff.ann.get("/studies/{id}/governing").body).at("number").int()
  expect_items(
    staff.ann,
    "/studies/{id}/consent-due?limit=200",
    if governing == 1 { 0 } else { 200 },
  )
  cut = largest_protocol(1_000_000 + governing, 1)
  staff.file(id, Draft { based_on: governing, protocol: cut, urgent: true })

  // On Windows, :term is a kill.
  stopped = exec.stop(server, :term, 10s)
  if stopped is not :exited(0) and Process.system() is not :windows {
    panic("the server didn't stop cleanly")
  }
}
