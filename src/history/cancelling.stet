// Cancellations, which call off the versions that are waiting to start.
part of history

// Proposes to go on with today's version, in place of those that are waiting to start.
pub fn History.cancellation(self, today: Date) -> Proposal {
  claim if @has_waiting(today) { succeeds } else { fails Refusal.nothing_to_cancel }
  claim if succeeds { @is_fresh_cancellation(result, today) }

  current = @governing(today) else fail Refusal.nothing_to_cancel
  if current == @latest() { fail Refusal.nothing_to_cancel }
  Proposal { based_on: @latest(), protocol: @version(current).protocol, keeps: current }
}

// A version governs today, and another governs a later date.
pub spec fn History.has_waiting(self, today: Date) -> Bool {
  any current in 1..=@versions.size {
    @governs(current, today) and any at, version in @versions {
      version.starts_on > today and @governs(at + 1, version.starts_on)
    }
  }
}

// It's based on the latest version, and proposes the protocol that governs today.
pub spec fn History.is_fresh_cancellation(self, proposal: Proposal, today: Date) -> Bool {
  proposal.based_on == @versions.size
    and proposal.not_before is none
    and proposal.keeps is some(kept)
    and @governs(kept, today)
    and proposal.protocol == @versions[kept - 1].protocol
}

// Whether this is a cancellation, and a version has been added or has started since it was filed.
pub fn History.is_outdated(self, proposal: Proposal, today: Date) -> Bool {
  claim result
    == (proposal.keeps is some(kept)
      and not (proposal.based_on == @versions.size and @governs(kept, today)))

  kept = proposal.keeps else return false
  proposal.based_on != @latest() or @governing(today) != kept
}

// Today and each earlier day have the version that they had. Every later date has the one new
// version, whose protocol is today's.
pub spec fn History.cancels_waiting_in(self, before: History, today: Date) -> Bool {
  keeps_past = every date: Date {
    every number in 1..=@versions.size {
      if date <= today { @governs(number, date) == before.governs(number, date) }
    }
  }

  takes_future = every date: Date {
    if date > today { @governs(@versions.size, date) }
  }

  @adds_one_to(before) and keeps_past and takes_future and any at, running in before.versions {
    before.governs(at + 1, today) and @versions[before.versions.size].protocol == running.protocol
  }
}

// Whatever is added after a cancellation, no version from before it governs a later date, and one
// that was waiting governs no date at all.
pub proof fn what_was_called_off_never_governs(
  before: History,
  after: History,
  later: History,
  today: Date,
  date: Date,
) {
  require after.cancels_waiting_in(before, today)
  require identical(later.versions, after.versions) or later.adds_to(after)
  claim every at, version in before.versions {
    if date > today or version.starts_on > today { not later.governs(at + 1, date) }
  }
}
