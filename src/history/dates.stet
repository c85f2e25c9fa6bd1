// Which version governs a date, and the day on which a new one starts.
part of history

pub fn History.governing(self, date: Date) -> Size? {
  claim every number in 1..=@versions.size { (result == number) == @governs(number, date) }
  claim if result is some(number) { 1 <= number <= @versions.size }
  claim if @versions.first() is some(first) and first.starts_on <= date { result is not none }

  (try @versions.find_last_where(version => version.starts_on <= date)) + 1
}

// A version governs from its start until a newer one starts.
pub spec fn History.governs(self, number: Int, date: Date) -> Bool {
  1 <= number <= @versions.size
    and @versions[number - 1].starts_on <= date
    and every newer in number..@versions.size { date < @versions[newer].starts_on }
}

// Whether the version governs any date, and wasn't replaced before its first day was over.
fn History.is_in_timeline(self, number: Size) -> Bool {
  claim result == @governs(number, @version(number).starts_on)

  @governing(@version(number).starts_on) == number
}

// Today's participants may have driven already, so an approval waits for tomorrow, unless it's the
// first. It also waits for the version that it builds on, whose changes it includes, unless it's a
// cancellation.
pub fn History.start_for(self, proposal: Proposal, today: Date) -> Date {
  claim @is_first_day_for(proposal, today, result)

  if proposal.is_cancellation() { return day_after(today) }

  var start = today
  if @versions.last() is some(last) {
    start = day_after(today)
    if last.starts_on > start { start = last.starts_on }
  }

  if proposal.not_before is some(date) and date > start { date } else { start }
}

fn day_after(today: Date) -> Date {
  today.plus_days(1) else panic("today isn't the last day of the calendar")
}

// A version that's approved today waits as long as it has to, and no longer.
pub spec fn History.is_first_day_for(self, proposal: Proposal, today: Date, start: Date) -> Bool {
  @may_start_on(proposal, today, start) and every date: Date {
    if @may_start_on(proposal, today, date) { start <= date }
  }
}

spec fn History.may_start_on(self, proposal: Proposal, today: Date, date: Date) -> Bool {
  if proposal.keeps is not none { return date > today }
  date >= today
    and date >= (proposal.not_before else today)
    and if @versions.last() is some(last) { date > today and date >= last.starts_on }
}

// The last version that the board approved starts on this date or before it.
pub spec fn History.board_starts_by(self, date: Date) -> Bool {
  every at, approved in @versions {
    if approved.basis is :board
        and every newer in at + 1..@versions.size { @versions[newer].basis is not :board } {
      approved.starts_on <= date
    }
  }
}

// A version that the board approved is in the timeline, and starts after today.
pub spec fn History.has_board_version_waiting(self, today: Date) -> Bool {
  any at, version in @versions {
    version.basis is :board and version.starts_on > today and @governs(at + 1, version.starts_on)
  }
}

// With the claims on `approve` and `apply_urgent`, this shows that a day that's over never gets
// another version.
pub proof fn earlier_dates_keep_their_version(before: History, after: History, date: Date) {
  require after.adds_to(before)
  require every at in before.versions.size..after.versions.size {
    date < after.versions[at].starts_on
  }

  claim after.governing(date) == before.governing(date)
}
