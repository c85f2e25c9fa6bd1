// Restarts a store that's full of the largest protocol. slow/restarts.stet has other kinds of row.
import ./filling { add_amended, check_restart }
import ./protocols { largest_protocol }

fn main() {
  largest = largest_protocol(1_000_000, 1_440)
  check_restart("512M", staff => add_amended(staff, largest, 20))
}
