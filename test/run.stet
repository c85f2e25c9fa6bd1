// Checks the built server, for what a simulation can't show: real sockets and files, and speed. It
// fills one study to its quotas with the largest protocol, and reads it back after a kill. Then it
// fills two small stores, and halts studies there.
import exec
import json
import tasks
import time
import unix
import web
import ../src/protocol { Payment, Protocol }
import ./lab {
  Draft, add_study, amendments, approve, expect_items, file, fill_store, hire_lab, largest_protocol,
  participants, send, start, start_small, without_sessions,
}

const versions = 500

fn check_largest_study() {
  var server = start()
  (ann, cy, di) = hire_lab()
  id = add_study(ann)

  for number in 1..=versions {
    file(ann, id, number - 1, largest_protocol(1_000_000 + number, 1_440))
    approve(cy, id, number, number - 1)
    if number == 1 { approve(di, id, 1, 0) }
  }

  // These are the slowest to check for conflicts, since every version has to be compared in full.
  for _ in versions + 1..amendments { file(ann, id, 1, largest_protocol(1_000_001, 1_439)) }

  _ = tasks.map_index(
    20,
    worker => for code in worker..participants by 20 {
      signing = `{"version":1,"forms":["sessions","distractions","payment"]}`
      _ = send(ann, "POST", "/studies/{id}/participants/{code}/signings", signing)
    },
  )

  _ = exec.stop(server, :kill, 0s)
  server = start()
  expect_items(cy, "/agenda?limit=200", 200)
  expect_items(cy, "/studies/{id}/amendments?limit=200", 200)
  expect_items(ann, "/studies/{id}/consent-due?limit=200&on=9999-12-31", 200)
  _ = ann.get("/studies/{id}/timeline")

  // Which version governs depends on whether midnight has passed since the first one.
  governing = json.parse(ann.get("/studies/{id}/governing").body).at("number").int()
  expect_items(ann, "/studies/{id}/consent-due?limit=200", if governing == 1 { 0 } else { 200 })
  file(ann, id, governing, largest_protocol(1_000_000 + governing, 1), urgent: true)

  // On Windows, :term is a kill.
  stopped = exec.stop(server, :term, 10s)
  if stopped is not :exited(0) and Process.system() is not :windows {
    panic("the server didn't stop cleanly")
  }
}

fn recruiting_anyone(base_cents: Int) -> Protocol {
  var study = largest_protocol(base_cents, 1_440)
  study.recruitment.vulnerable_groups.clear()
  study.recruitment.channels.clear()
  study
}

// Adds a study that runs `recruiting_anyone(1)`, and has the board approve each of `waiting` from
// that many days ahead. Returns its id.
fn study_with(ann: web.Client, board: [web.Client], waiting: [(Int, Protocol)]) -> Text {
  id = add_study(ann)
  for based_on, (days, protocol) in [(0, recruiting_anyone(1))] + waiting {
    not_before = time.date(Clock.now()).plus_days(days)
    draft = Draft { summary: "a", based_on, protocol, urgent: false, not_before }
    _ = send(ann, "POST", "/studies/{id}/amendments", json.encode(draft))
    for voter in board { approve(voter, id, based_on + 1, based_on) }
  }

  id
}

// Whatever is waiting: nothing, a few changes or many, on one date or on as many as there can be,
// and with the least recruitment or the most. Each is large enough to go to the board, and starts
// in two days or more, so it doesn't matter if midnight passes.
fn waiting_cases() -> List<List<(Int, Protocol)>> {
  var cases = List<List<(Int, Protocol)>>()
  for (count, days_apart) in [(0, 0), (1, 0), (3, 1), (20, 0), (20, 1), (127, 0), (365, 1)] {
    for study in [recruiting_anyone(1), largest_protocol(1, 1_440)] {
      cases.push(List.filled_by(count, i => {
        payment = Payment { ..study.payment, base_cents: if i % 2 == 0 { 100 } else { 200 } }
        (2 + i * days_apart, Protocol { ..without_sessions(study), payment })
      }))
    }
  }

  cases
}

// Each of `cases` is what's waiting in one study.
fn check_halt_in_full_store(memory: Setting, cases: [List<(Int, Protocol)>]) {
  server = start_small("small-{memory}", memory)

  (ann, cy, di) = hire_lab()
  board = [cy, di]
  ids = cases.map(waiting => study_with(ann, board, waiting))
  spare = List.filled_by(40, _ => add_study(ann))

  // The store's reserve only takes a change that adds little, so this is short.
  protocol = without_sessions(recruiting_anyone(1))
  halt = Draft { summary: "a".repeat(500), based_on: 1, protocol, urgent: true }
  for id in ids {
    fill_store(ann, spare)  // again, in case the last halt freed some memory
    _ = send(ann, "POST", "/studies/{id}/amendments", json.encode(halt))
  }

  _ = exec.stop(server, :kill, 0s)
}

fn main() {
  check_largest_study()
  check_halt_in_full_store("128M", [[]])
  check_halt_in_full_store("512M", waiting_cases())
}
