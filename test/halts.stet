// Halts studies on the built server when its store is full, which no scene or claim can see.
import exec
import ../src/protocol { Protocol }
import ./lab { expect_items, hire_staff, start_small }
import ./protocols { names_of, small_protocol }

fn check_short_halts() {
  server = start_small("short", "512M")
  staff = hire_staff()
  usual = small_protocol()
  wide = small_protocol(
    ["older_adults", "novice_drivers"],
    ["posters", "university_email", "social_media", "driving_schools"],
  )
  widest = small_protocol(names_of(20, 40), names_of(20, 40))
  ids = [wide, usual, widest].map(it => staff.running_study(it))
  spare = List.filled_by(40, _ => staff.add_study())

  staff.fill_store(spare)
  _ = staff.halt(ids[0], wide, "a".repeat(500))

  staff.fill_store(spare)
  first = staff.halt(ids[1], usual, "Stop", key: "k1")
  if staff.halt(ids[1], usual, "Stop", key: "k1") != first { panic("a repeat got another reply") }
  expect_items(staff.ann, "/studies/{ids[1]}/amendments", 2)

  staff.fill_store(spare)
  _ = staff.halt(ids[2], widest, "x")
  _ = exec.stop(server, :kill, 0s)
}

// Each halt has to free as much as it adds, or enough of them would use up any reserve. So this
// starts a full store again with less memory, where it takes no change that adds anything.
fn check_every_shape_of_halt() {
  var server = start_small("shapes", "256M")
  staff = hire_staff()

  var studies = List<(Text, Protocol, Size, Size)>()
  for count in 0..=20 {
    for name_bytes in [2, 40] {
      protocol = small_protocol(names_of(count, name_bytes), names_of(count, name_bytes))
      for summary_bytes in [1, 500, 2_000] {
        for key_bytes in [0, 32, 255] {
          studies.push((staff.running_study(protocol), copy protocol, summary_bytes, key_bytes))
        }
      }
    }
  }

  staff.fill_store(List.filled_by(40, _ => staff.add_study()))
  _ = exec.stop(server, :kill, 0s)
  server = start_small("shapes", "236M")
  for (id, protocol, summary_bytes, key_bytes) in studies {
    key = id.repeat(8).first_bytes(key_bytes)
    _ = staff.halt(id, protocol, "a".repeat(summary_bytes), key)
  }

  _ = exec.stop(server, :kill, 0s)
}

fn main() {
  check_short_halts()
  check_every_shape_of_halt()
}
