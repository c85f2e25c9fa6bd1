// Halts studies on the built server when its store is full, which no scene or claim can see.
import exec
import time
import ../src/protocol { Payment, Protocol }
import ./lab { Draft, Staff, expect_items, hire_staff, start_small }
import ./protocols { largest_protocol, names_of, small_protocol, without_sessions }

fn check_short_halts() {
  server = start_small("short", "512M")
  staff = hire_staff()
  usual = small_protocol()
  wide = small_protocol(
    ["older_adults", "novice_drivers"],
    ["posters", "university_email", "social_media", "driving_schools"],
  )
  widest = small_protocol(names_of(20, 40), names_of(20, 40))
  ids = [wide, usual, widest].map(it => staff.running_study(it))
  spare = List.filled_by(40, _ => staff.add_study())

  staff.fill_store(spare)
  _ = staff.halt(ids[0], wide, "a".repeat(500))

  staff.fill_store(spare)
  first = staff.halt(ids[1], usual, "Stop", key: "k1")
  if staff.halt(ids[1], usual, "Stop", key: "k1") != first { panic("a repeat got another reply") }
  expect_items(staff.ann, "/studies/{ids[1]}/amendments", 2)

  staff.fill_store(spare)
  _ = staff.halt(ids[2], widest, "x")
  _ = exec.stop(server, :kill, 0s)
}

// Each halt has to free as much as it adds, or enough of them would use up any reserve. So this
// starts a full store again with less memory, where it takes no change that adds anything.
fn check_every_shape_of_halt() {
  var server = start_small("shapes", "256M")
  staff = hire_staff()

  var studies = List<(Text, Protocol, Size, Size)>()
  for count in 0..=20 {
    for name_bytes in [2, 40] {
      protocol = small_protocol(names_of(count, name_bytes), names_of(count, name_bytes))
      for summary_bytes in [1, 500, 2_000] {
        for key_bytes in [0, 32, 255] {
          studies.push((staff.running_study(protocol), copy protocol, summary_bytes, key_bytes))
        }
      }
    }
  }

  staff.fill_store(List.filled_by(40, _ => staff.add_study()))
  _ = exec.stop(server, :kill, 0s)
  server = start_small("shapes", "236M")
  for (id, protocol, summary_bytes, key_bytes) in studies {
    key = id.repeat(8).first_bytes(key_bytes)
    _ = staff.halt(id, protocol, "a".repeat(summary_bytes), key)
  }

  _ = exec.stop(server, :kill, 0s)
}

fn recruiting_anyone(base_cents: Int) -> Protocol {
  var study = largest_protocol(base_cents, 1_440)
  study.recruitment.vulnerable_groups.clear()
  study.recruitment.channels.clear()
  study
}

// Has the board approve each of `waiting` from that many days ahead, in a study with one version.
fn add_waiting(staff: Staff, id: Str, waiting: [(Int, Protocol)]) {
  for at, (days, protocol) in waiting {
    not_before = time.date(Clock.now()).plus_days(days)
    staff.file(id, Draft { summary: "a", based_on: at + 1, protocol, not_before })
    staff.approve_as_board(id, at + 2, at + 1)
  }
}

// Whatever is waiting: nothing, a few changes or many, on one date or on as many as there can be,
// and with the least recruitment or the most. Each is large enough to go to the board, and starts
// in two days or more, so it doesn't matter if midnight passes.
fn waiting_cases() -> List<List<(Int, Protocol)>> {
  var cases = List<List<(Int, Protocol)>>()
  for (count, days_apart) in [(0, 0), (1, 0), (3, 1), (20, 0), (20, 1), (127, 0), (365, 1)] {
    for study in [recruiting_anyone(1), largest_protocol(1, 1_440)] {
      cases.push(List.filled_by(count, i => {
        payment = Payment { ..study.payment, base_cents: if i % 2 == 0 { 100 } else { 200 } }
        (2 + i * days_apart, Protocol { ..without_sessions(study), payment })
      }))
    }
  }

  cases
}

// Each of `cases` is what's waiting in one study.
fn check_halts_with_waiting(memory: Setting, cases: [List<(Int, Protocol)>]) {
  server = start_small("waiting-{memory}", memory)

  staff = hire_staff()
  running = recruiting_anyone(1)
  ids = cases.map(_ => staff.running_study(running))
  for i, waiting in cases { add_waiting(staff, ids[i], waiting) }
  spare = List.filled_by(40, _ => staff.add_study())

  for id in ids {
    staff.fill_store(spare)  // again, in case the last halt freed some memory
    _ = staff.halt(id, running, "a".repeat(500))
  }

  _ = exec.stop(server, :kill, 0s)
}

fn main() {
  check_short_halts()
  check_every_shape_of_halt()
  check_halts_with_waiting("128M", [[]])
  check_halts_with_waiting("512M", waiting_cases())
}
