// Restarts stores that are full of each kind of row. Filling them all takes a few minutes.
import ../test/filling { add_amended, add_attended, check_restart }
import ../test/protocols { protocol_of }

fn main() {
  // No kind of row may grow as it's read. A size just past a power of two leaves the most spare
  // room in a collection that was built an item at a time.
  for (count, name_bytes, blocks) in [(3, 40, 3), (5, 2, 33), (9, 2, 17), (17, 2, 1), (17, 40, 5)] {
    protocol = protocol_of(count, name_bytes, blocks)
    check_restart("128M", staff => add_amended(staff, protocol, 16))
  }

  check_restart("128M", staff => add_attended(staff, 1_000))
}
