// Halts studies on the built server when its store is full, which no scene or claim can see.
import exec
import ../src/protocol { Protocol }
import ./lab {
  add_study, expect_items, fill_store, halt, hire_lab, names_of, running_study, small_protocol,
  start_small,
}

fn check_short_halts() {
  server = start_small("short", "512M")
  (ann, cy, di) = hire_lab()
  usual = small_protocol()
  wide = small_protocol(
    ["older_adults", "novice_drivers"],
    ["posters", "university_email", "social_media", "driving_schools"],
  )
  widest = small_protocol(names_of(20, 40), names_of(20, 40))
  board = [cy, di]
  ids = [wide, usual, widest].map(it => running_study(ann, board, it))
  spare = List.filled_by(40, _ => add_study(ann))

  fill_store(ann, spare)
  _ = halt(ann, ids[0], wide, "a".repeat(500))

  fill_store(ann, spare)
  first = halt(ann, ids[1], usual, "Stop", key: "k1")
  if halt(ann, ids[1], usual, "Stop", key: "k1") != first { panic("a repeat got another reply") }
  expect_items(ann, "/studies/{ids[1]}/amendments", 2)

  fill_store(ann, spare)
  _ = halt(ann, ids[2], widest, "x")
  _ = exec.stop(server, :kill, 0s)
}

// Each halt has to free as much as it adds, or enough of them would use up any reserve. So this
// starts a full store again with less memory, where it takes no change that adds anything.
fn check_every_shape_of_halt() {
  var server = start_small("shapes", "256M")
  (ann, cy, di) = hire_lab()
  board = [cy, di]

  var studies = List<(Text, Protocol, Size, Size)>()
  for count in 0..=20 {
    for name_bytes in [2, 40] {
      protocol = small_protocol(names_of(count, name_bytes), names_of(count, name_bytes))
      for summary_bytes in [1, 500, 2_000] {
        for key_bytes in [0, 32, 255] {
          studies.push(
            (running_study(ann, board, protocol), copy protocol, summary_bytes, key_bytes)
          )
        }
      }
    }
  }

  fill_store(ann, List.filled_by(40, _ => add_study(ann)))
  _ = exec.stop(server, :kill, 0s)
  server = start_small("shapes", "236M")
  for (id, protocol, summary_bytes, key_bytes) in studies {
    _ = halt(ann, id, protocol, "a".repeat(summary_bytes), key: id.repeat(8).first_bytes(key_bytes))
  }

  _ = exec.stop(server, :kill, 0s)
}

fn main() {
  check_short_halts()
  check_every_shape_of_halt()
}
