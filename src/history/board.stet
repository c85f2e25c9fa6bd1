// What the board has approved, which the holds ask about.
part of history

// Whether a newer version came before the last one that the board approved could start. That takes
// an urgent change, or a cancellation that an earlier release let the chair approve.
pub fn History.is_board_overtaken(self) -> Bool {
  claim result == @spec_is_board_overtaken()

  at = @versions.find_last_where(version => version.basis is :board) else return false
  start = @versions[at].starts_on
  @versions[at + 1..].any(newer => newer.starts_on < start or newer.calls_off(start))
}

pub spec fn History.spec_is_board_overtaken(self) -> Bool {
  any at, approved in @versions {
    approved.basis is :board
      and every newer in at + 1..@versions.size { @versions[newer].basis is not :board }
      and any newer in at + 1..@versions.size {
        @versions[newer].starts_on < approved.starts_on
          or (@versions[newer].is_cancellation and @versions[newer].starts_on == approved.starts_on)
      }
  }
}

// Whether the board approved an ordinary amendment after the version `number`.
pub fn History.has_board_version_after(self, number: Size) -> Bool {
  claim result == @spec_has_board_version_after(number)

  @versions.find_last_where(version => version.basis is :board) is some(at) and at >= number
}

pub spec fn History.spec_has_board_version_after(self, number: Int) -> Bool {
  any at, version in @versions { at >= number and version.basis is :board }
}

// It's a cancellation, and a version that the board approved is newer than the one that it keeps.
pub spec fn History.would_call_off_board(self, proposal: Proposal) -> Bool {
  proposal.keeps is some(kept) and @spec_has_board_version_after(kept)
}

// The last version that the board approved starts on this date or before it.
pub spec fn History.board_starts_by(self, date: Date) -> Bool {
  every at, approved in @versions {
    if approved.basis is :board
        and every newer in at + 1..@versions.size { @versions[newer].basis is not :board } {
      approved.starts_on <= date
    }
  }
}

// A version that the board approved is in the timeline, and starts after today.
pub spec fn History.has_board_version_waiting(self, today: Date) -> Bool {
  any at, version in @versions {
    version.basis is :board and version.starts_on > today and @governs(at + 1, version.starts_on)
  }
}

// Whether the board approved an ordinary amendment to the field after the version `number`. Its
// version differs from the one before in just the fields that it changed.
pub fn History.has_board_change_after(self, number: Size, field: Field) -> Bool {
  claim result == @spec_has_board_change_after(number, field)

  for at in max(number, 1)..@versions.size {
    (was, now) = (@versions[at - 1], @versions[at])
    if now.basis is :board and merge.differs(was.protocol, now.protocol, field) { return true }
  }

  false
}

pub spec fn History.spec_has_board_change_after(self, number: Int, field: Field) -> Bool {
  any at in 1..@versions.size {
    at >= number
      and @versions[at].basis is :board
      and merge.differs(@versions[at - 1].protocol, @versions[at].protocol, field)
  }
}
