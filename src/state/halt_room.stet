// The memory that each study keeps in `room_for_halt`, so that a full store can still take its
// halt.
part of state

fn Study.make_room(edit self, now: Moment) {
  current = @history.governing(time.date(now)) else 1
  @room_for_halt = padding(room_to_file(@history, current) + room_to_carry(@history, current))
}

fn padding(size: Int) -> Frozen<List<u8>> { Frozen.of(List.filled(size, u8(0))) }

// The sizes below are in bytes of memory, and the scripts in test/ check that they're enough. This
// is that of the version's protocol, without its sessions and distractions.
fn halted_size(version: Version) -> Int {
  recruitment = version.protocol.recruitment
  1_000 + 128 * (recruitment.vulnerable_groups.size + recruitment.channels.size)
}

// A halt's protocol is saved as it was filed and as a version, and has the recruitment of whichever
// version governs by then. The rest is for its summary, and an idempotency key with its reply.
fn room_to_file(history: History, current: Size) -> Int {
  largest = history.versions[current - 1..].max_by(it => halted_size(it)) else return 0
  2 * halted_size(largest) + 3_500
}

// The last term is for the list of versions, which may move to a larger block.
fn room_to_carry(history: History, current: Size) -> Int {
  history.new_terms_after(current).sum(it => halted_size(it)) + 32 * history.latest()
}
