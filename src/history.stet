// A study's versions, and the dates that they govern. Versions are numbered from 1, and version 0
// stands for the study before its first approval.
part saved_history

import time { Date }
import server/store
import ./burden
import ./drift { Drift }
import ./merge { Field }
import ./protocol { Protocol, Recruitment }
import ./refusal { Refusal }

pub type Route = chair | board

// `protocol` is the whole study as its author wants it, starting from the version `based_on`. Only
// a cancellation has `keeps`, which is the version that governed when it was filed.
pub data Proposal {
  based_on: Size,
  protocol: Protocol,
  not_before: Date? = none,
  keeps: Size? = none,
}

pub fn Proposal.is_cancellation(self) -> Bool { @keeps is not none }

// What let a version take effect. A `carried` one has an urgent change's sessions and distractions,
// with the pay and recruitment that had been approved for a later date.
pub type Basis = chair | board | urgent | carried

// `baseline` is the version that this one's drift was measured from. `carries_forward` is true of
// an urgent version, unless it was stored by a release that dropped waiting versions whole.
pub data Version {
  protocol: Frozen<Protocol>,
  starts_on: Date,
  basis: Basis,
  baseline: Size,
  amendment: Size,
  carries_forward: Bool = false,
  is_cancellation: Bool = false,
}

// `baseline` is the last version that the full board approved.
pub type History { pub readonly versions: List<Version> = [], pub readonly baseline: Size = 0 }
  claim @baseline <= @versions.size

pub fn History.new() -> History { History {} }
pub fn History.latest(self) -> Size { @versions.size }

// The version that an amendment became, and not one that it carried.
pub fn History.made_by(self, amendment: Int) -> Size? {
  claim match result {
    some(number) => @versions.get(number - 1)?.amendment == amendment
      and every at in 0..number - 1 { @versions[at].amendment != amendment }
    none => every version in @versions { version.amendment != amendment }
  }

  (try @versions.find_where(version => version.amendment == amendment)) + 1
}

pub fn History.version(self, number: Int) -> read Version {
  require 1 <= number <= @versions.size

  @versions[number - 1]
}

// ## Dates

pub fn History.governing(self, date: Date) -> Size? {
  claim every number in 1..=@versions.size { (result == number) == @governs(number, date) }
  claim if result is some(number) { 1 <= number <= @versions.size }
  claim if @versions.first() is some(first) and first.starts_on <= date { result is not none }

  (try @versions.find_last_where(version => version.starts_on <= date)) + 1
}

// A version governs from its start until a newer one starts.
pub spec fn History.governs(self, number: Int, date: Date) -> Bool {
  1 <= number <= @versions.size
    and @versions[number - 1].starts_on <= date
    and every newer in number..@versions.size { date < @versions[newer].starts_on }
}

// Today's participants may have driven already, so an approval waits for tomorrow, unless it's the
// first. It also waits for the version that it builds on, whose changes it includes, unless it's a
// cancellation.
pub fn History.start_for(self, proposal: Proposal, today: Date) -> Date {
  claim @is_first_day_for(proposal, today, result)

  if proposal.is_cancellation() { return day_after(today) }

  var start = today
  if @versions.last() is some(last) {
    start = day_after(today)
    if last.starts_on > start { start = last.starts_on }
  }

  if proposal.not_before is some(date) and date > start { date } else { start }
}

fn day_after(today: Date) -> Date {
  today.plus_days(1) else panic("today isn't the last day of the calendar")
}

// A version that's approved today waits as long as it has to, and no longer.
pub spec fn History.is_first_day_for(self, proposal: Proposal, today: Date, start: Date) -> Bool {
  @may_start_on(proposal, today, start) and every date: Date {
    if @may_start_on(proposal, today, date) { start <= date }
  }
}

spec fn History.may_start_on(self, proposal: Proposal, today: Date, date: Date) -> Bool {
  if proposal.keeps is not none { return date > today }
  date >= today
    and date >= (proposal.not_before else today)
    and if @versions.last() is some(last) { date > today and date >= last.starts_on }
}

// Whether the version governs any date, and wasn't replaced before its first day was over.
fn History.is_in_timeline(self, number: Size) -> Bool {
  claim result == @governs(number, @version(number).starts_on)

  @governing(@version(number).starts_on) == number
}

// Whether this version is urgent, and came before an older one's `start`.
fn Version.overtakes(self, start: Date) -> Bool { @basis is :urgent and @starts_on < start }

// Whether this version is a cancellation's, and was approved before an older one's `start`. It
// starts on the day after its approval.
fn Version.calls_off(self, start: Date) -> Bool { @is_cancellation and @starts_on <= start }

pub fn History.is_displaced(self, number: Size) -> Bool {
  start = @version(number).starts_on
  @versions[number..].any(newer => newer.calls_off(start)) or @is_displaced_by_cut(number)
}

// Whether an urgent change dropped something that this version changed, before any cancellation
// called it off.
pub fn History.is_displaced_by_cut(self, number: Size) -> Bool {
  start = @version(number).starts_on
  first = @versions[number..].first_where(newer => newer.overtakes(start) or newer.calls_off(start))
    else return false
  if first.is_cancellation { return false }
  (was, now) = (@version(number - 1).protocol, @version(number).protocol)
  not first.carries_forward or was.sessions != now.sessions or was.distractions != now.distractions
}

// The amendments whose own versions were called off by the version `number`, by their numbers.
pub fn History.called_off_by(self, number: Size) -> List<Int> {
  cancellation = @version(number)
  @versions[..number - 1]
    .filter(it => it.basis is not :carried and cancellation.calls_off(it.starts_on))
    .map(it => Int(it.amendment))
    .sorted()
}

// Whether a newer version came before the last one that the board approved could start. That takes
// an urgent change, or a cancellation that an earlier release let the chair approve.
pub fn History.is_board_overtaken(self) -> Bool {
  claim result == @has_overtaken_board()

  at = @versions.find_last_where(version => version.basis is :board) else return false
  start = @versions[at].starts_on
  @versions[at + 1..].any(newer => newer.starts_on < start or newer.calls_off(start))
}

pub spec fn History.has_overtaken_board(self) -> Bool {
  any at, approved in @versions {
    approved.basis is :board
      and every newer in at + 1..@versions.size { @versions[newer].basis is not :board }
      and any newer in at + 1..@versions.size {
        @versions[newer].starts_on < approved.starts_on
          or (@versions[newer].is_cancellation and @versions[newer].starts_on == approved.starts_on)
      }
  }
}

// Whether the board approved an ordinary amendment after the version `number`.
pub fn History.has_board_version_after(self, number: Size) -> Bool {
  claim result == @board_approved_after(number)

  @versions.find_last_where(version => version.basis is :board) is some(at) and at >= number
}

pub spec fn History.board_approved_after(self, number: Int) -> Bool {
  any at, version in @versions { at >= number and version.basis is :board }
}

// It's a cancellation, and a version that the board approved is newer than the one that it keeps.
pub spec fn History.would_call_off_board(self, proposal: Proposal) -> Bool {
  proposal.keeps is some(kept) and @board_approved_after(kept)
}

// The last version that the board approved starts on this date or before it.
pub spec fn History.board_starts_by(self, date: Date) -> Bool {
  every at, approved in @versions {
    if approved.basis is :board
        and every newer in at + 1..@versions.size { @versions[newer].basis is not :board } {
      approved.starts_on <= date
    }
  }
}

// A version that the board approved is in the timeline, and starts after today.
pub spec fn History.has_board_version_waiting(self, today: Date) -> Bool {
  any at, version in @versions {
    version.basis is :board and version.starts_on > today and @governs(at + 1, version.starts_on)
  }
}

// ## Cancelling

// Proposes to go on with today's version, in place of those that are waiting to start.
pub fn History.cancellation(self, today: Date) -> Proposal {
  claim if @has_waiting(today) { succeeds } else { fails Refusal.nothing_to_cancel }
  claim if succeeds { @is_fresh_cancellation(result, today) }

  current = @governing(today) else fail Refusal.nothing_to_cancel
  if current == @latest() { fail Refusal.nothing_to_cancel }
  Proposal { based_on: @latest(), protocol: @version(current).protocol, keeps: current }
}

// A version governs today, and another governs a later date.
pub spec fn History.has_waiting(self, today: Date) -> Bool {
  any current in 1..=@versions.size {
    @governs(current, today) and any at, version in @versions {
      version.starts_on > today and @governs(at + 1, version.starts_on)
    }
  }
}

// It's based on the latest version, and proposes the protocol that governs today.
pub spec fn History.is_fresh_cancellation(self, proposal: Proposal, today: Date) -> Bool {
  proposal.based_on == @versions.size
    and proposal.not_before is none
    and proposal.keeps is some(kept)
    and @governs(kept, today)
    and proposal.protocol == @versions[kept - 1].protocol
}

// Whether this is a cancellation, and a version has been added or has started since it was filed.
pub fn History.is_outdated(self, proposal: Proposal, today: Date) -> Bool {
  claim result
    == (proposal.keeps is some(kept)
      and not (proposal.based_on == @versions.size and @governs(kept, today)))

  kept = proposal.keeps else return false
  proposal.based_on != @latest() or @governing(today) != kept
}

// Today and each earlier day have the version that they had. Every later date has the one new
// version, whose protocol is today's.
pub spec fn History.cancels_waiting_in(self, before: History, today: Date) -> Bool {
  keeps_past = every date: Date {
    every number in 1..=@versions.size {
      if date <= today { @governs(number, date) == before.governs(number, date) }
    }
  }

  takes_future = every date: Date {
    if date > today { @governs(@versions.size, date) }
  }

  @adds_one_to(before) and keeps_past and takes_future and any at, running in before.versions {
    before.governs(at + 1, today) and @versions[before.versions.size].protocol == running.protocol
  }
}

// Whatever is added after a cancellation, no version from before it governs a later date, and one
// that was waiting governs no date at all.
pub proof fn what_was_called_off_never_governs(
  before: History,
  after: History,
  later: History,
  today: Date,
  date: Date,
) {
  require after.cancels_waiting_in(before, today)
  require identical(later.versions, after.versions) or later.adds_to(after)
  claim every at, version in before.versions {
    if date > today or version.starts_on > today { not later.governs(at + 1, date) }
  }
}

// ## Merging

// A first proposal has no changes to list, since all of it is new.
pub fn History.changes_in(self, proposal: Proposal) -> List<Field> {
  claim every field: Field { result.has(field) == @is_changed_by(field, proposal) }

  if proposal.based_on == 0 { return [] }
  merge.changed_fields(@version(proposal.based_on).protocol, proposal.protocol)
}

pub spec fn History.is_changed_by(self, field: Field, proposal: Proposal) -> Bool {
  @versions.get(proposal.based_on - 1) is some(base)
    and merge.differs(base.protocol, proposal.protocol, field)
}

// Whether the board approved an ordinary amendment to the field after the version `number`. Its
// version differs from the one before in just the fields that it changed.
pub fn History.has_board_change_after(self, number: Size, field: Field) -> Bool {
  claim result == @board_changed_after(number, field)

  for at in max(number, 1)..@versions.size {
    (was, now) = (@versions[at - 1], @versions[at])
    if now.basis is :board and merge.differs(was.protocol, now.protocol, field) { return true }
  }

  false
}

pub spec fn History.board_changed_after(self, number: Int, field: Field) -> Bool {
  any at in 1..@versions.size {
    at >= number
      and @versions[at].basis is :board
      and merge.differs(@versions[at - 1].protocol, @versions[at].protocol, field)
  }
}

// `version` is the first to have changed the field, or to be lighter in it than an urgent change.
pub data Conflict { field: Field, version: Size }

// A field conflicts even if it was changed to the same value, or has since been changed back. A
// cancellation is never merged with a newer version, which outdates it instead.
pub fn History.conflicts(self, proposal: Proposal) -> List<Conflict> {
  if proposal.based_on == 0 or proposal.is_cancellation() { return [] }
  @changes_in(proposal).filter_map(field => {
    Conflict { field, version: try @first_change_after(proposal.based_on, field) }
  })
}

fn History.first_change_after(self, number: Size, field: Field) -> Size? {
  require 1 <= number <= @versions.size
  claim (result is not none) == @changed_after(number, field)

  base = @version(number).protocol
  for at in number..@versions.size {
    if merge.differs(base, @versions[at].protocol, field) or @has_urgent_change(at + 1, field) {
      return at + 1
    }
  }

  none
}

// An urgent change is made to the version that governed, and not to the one before it. So it may
// change a field to the very value that a waiting version has.
fn History.has_urgent_change(self, number: Size, field: Field) -> Bool {
  require 1 <= number <= @versions.size
  claim result == @urgently_changed(number - 1, field)

  cut = @version(number)
  if cut.basis is not :urgent { return false }
  was = @versions[..number - 1].last_where(it => it.starts_on <= cut.starts_on)
    else panic("an urgent change is based on a version that governed")
  merge.differs(was.protocol, cut.protocol, field)
}

// A version after `number` has another value in the field, or is an urgent change to it.
spec fn History.changed_after(self, number: Int, field: Field) -> Bool {
  any newer in number..@versions.size {
    merge.differs(@versions[number - 1].protocol, @versions[newer].protocol, field)
      or @urgently_changed(newer, field)
  }
}

spec fn History.urgently_changed(self, at: Int, field: Field) -> Bool {
  cut = @versions[at]
  cut.basis is :urgent and any was in 0..at {
    @versions[was].starts_on <= cut.starts_on
      and every newer in was + 1..at { cut.starts_on < @versions[newer].starts_on }
      and merge.differs(@versions[was].protocol, cut.protocol, field)
  }
}

// The protocol that the study would have if the proposal were approved now.
pub fn History.merged(self, proposal: Proposal) -> Protocol {
  claim if succeeds { @is_clean_merge(proposal, result) and result.flaw() is none }
  claim if @has_conflict(proposal) {
    fails Refusal.conflict
  } else if fails {
    fails Refusal.flawed_merge and any study: Protocol {
      @is_clean_merge(proposal, study) and study.flaw() is not none
    }
  }

  study: Protocol = if proposal.keeps is some(kept) {
    copy @version(kept).protocol.value
  } else if proposal.based_on == 0 {
    // Each first proposal sets every field, so two of them always conflict.
    if @latest() > 0 { fail Refusal.conflict }
    proposal.protocol
  } else {
    if not @conflicts(proposal).is_empty() { fail Refusal.conflict }
    base = @version(proposal.based_on).protocol
    merge.merged(base, proposal.protocol, @version(@latest()).protocol)
  }

  if study.flaw() is not none { fail Refusal.flawed_merge }
  study
}

spec fn History.has_conflict(self, proposal: Proposal) -> Bool {
  if proposal.keeps is not none { return false }
  base = @versions.get(proposal.based_on - 1) else return not @versions.is_empty()
  any field: Field {
    merge.differs(base.protocol, proposal.protocol, field)
      and @changed_after(proposal.based_on, field)
  }
}

// `study` has each of the proposal's changes, which overwrite nobody else's, and no others. For a
// cancellation, it's the protocol that's kept.
pub spec fn History.is_clean_merge(self, proposal: Proposal, study: Protocol) -> Bool {
  if proposal.keeps is some(kept) {
    return @versions.get(kept - 1) is some(version) and study == version.protocol
  }

  if @has_conflict(proposal) { return false }
  base = @versions.get(proposal.based_on - 1) else return study == proposal.protocol
  last = @versions[@versions.size - 1]
  every field: Field {
    if merge.differs(base.protocol, proposal.protocol, field) {
      not merge.differs(study, proposal.protocol, field)
    } else {
      not merge.differs(study, last.protocol, field)
    }
  }
}

// Once `first` has taken effect, whether it was approved or urgent, a proposal that was written
// without it and changes one of its fields never merges, whatever is added afterward.
pub proof fn amendments_to_one_field_never_merge(
  before: History,
  after: History,
  later: History,
  first: Proposal,
  amendment: Size,
  second: Proposal,
  field: Field,
  today: Date,
) {
  require before.is_changed_by(field, first), before.is_changed_by(field, second)
  require second.keeps is none
  require identical(later.versions, after.versions) or later.adds_to(after)

  claim if before.allows_urgent(first, today)
      and after.adds_urgent_to(before, first, amendment)
      and after.adds_reduction_to(before, today) {
    later.has_conflict(second)
  }

  claim if after.adds_one_to(before)
      and before.is_clean_merge(first, after.versions[before.versions.size].protocol)
      and (first.keeps is none or before.is_fresh_cancellation(first, today)) {
    later.has_conflict(second)
  } by {
    // The new version differs from the one before it, so `second`'s base can't match them both.
    spec base = before.versions[second.based_on - 1].protocol
    spec last = before.versions[before.versions.size - 1].protocol
    spec added = after.versions[before.versions.size].protocol
    spec first_base = before.versions[first.based_on - 1].protocol
    merge.one_of_two_differs(first_base, first.protocol, last, field)
    merge.one_of_two_differs(last, first.protocol, added, field)
    merge.one_of_two_differs(added, last, base, field)
    prove not merge.differs(first_base, last, field)
    prove not merge.differs(added, first.protocol, field)
    prove merge.differs(added, last, field)
    prove later.changed_after(second.based_on, field)
  }
}

// ## Approving

pub fn History.drift_from(self, baseline: Size, study: Protocol) -> List<Drift> {
  if baseline == 0 { [] } else { drift.report(@version(baseline).protocol, study) }
}

pub fn History.route_for(self, study: Protocol, baseline: Size) -> Route {
  claim (result is :chair) == @is_near_version(study, baseline)

  if baseline > 0 and drift.is_small(@version(baseline).protocol, study) { :chair } else { :board }
}

pub spec fn History.is_near_version(self, study: Protocol, number: Int) -> Bool {
  @versions.get(number - 1) is some(version) and drift.is_within_limits(version.protocol, study)
}

pub fn History.approve(edit self, proposal: Proposal, amendment: Size, by: Route, today: Date) {
  claim if fails { identical(self, old self) }
  claim if succeeds { @adds_one_to(old self) }
  claim if succeeds and @versions.last() is some(added) {
    (old self).is_clean_merge(proposal, added.protocol)
      and (old self).is_first_day_for(proposal, today, added.starts_on)
      and added.amendment == amendment
      and added.baseline == old @baseline
      and match by {
        :board => added.basis is :board and @baseline == @versions.size
        :chair => added.basis is :chair
          and @baseline == old @baseline
          and (old self).is_near_version(added.protocol, old @baseline)
      }
  }

  claim if succeeds and proposal.keeps is not none {
    proposal.based_on == (old self).versions.size and @cancels_waiting_in(old self, today)
  }

  if @is_outdated(proposal, today) { fail Refusal.outdated }
  study = @merged(proposal)
  if by is :chair and @route_for(study, @baseline) is :board { fail Refusal.needs_board }

  starts_on = @start_for(proposal, today)
  basis: Basis = if by is :board { :board } else { :chair }
  @versions.push(Version {
    protocol: Frozen.of(study),
    starts_on,
    basis,
    baseline: @baseline,
    amendment,
    is_cancellation: proposal.is_cancellation(),
  })

  if by is :board { @baseline = @latest() }
}

// An urgent change starts today. The versions that haven't started were approved without it, and
// would bring back what it removes, so it replaces their sessions and distractions. It mustn't be
// heavier than any of them that would have governed a date, and only a halt may drop a safeguard.
pub fn History.apply_urgent(edit self, proposal: Proposal, amendment: Size, today: Date) {
  claim if fails { identical(self, old self) }
  claim if succeeds {
    @adds_urgent_to(old self, proposal, amendment) and @adds_reduction_to(old self, today)
  }

  claim succeeds == (old self).allows_urgent(proposal, today)
  claim @keeps_terms_of(old self)
  claim if succeeds { @keeps_safeguards_of(old self, today) }

  if proposal.not_before is not none { fail Refusal.urgent_cannot_wait }
  if @governing(today) != proposal.based_on { fail Refusal.not_governing }
  if not burden.is_reduction(@version(proposal.based_on).protocol, proposal.protocol) {
    fail Refusal.not_a_reduction
  }

  for at in proposal.based_on..@versions.size {
    if @is_in_timeline(at + 1)
        and not burden.has_nothing_heavier(@versions[at].protocol, proposal.protocol) {
      fail Refusal.undoes_reduction
    }
  }

  if not proposal.protocol.sessions.is_empty() and @has_safeguard_after(proposal.based_on) {
    fail Refusal.drops_safeguard
  }

  urgent = Version {
    protocol: Frozen.of(proposal.protocol),
    starts_on: today,
    basis: :urgent,
    baseline: @baseline,
    amendment,
    carries_forward: true,
  }

  waiting = @new_terms_after(proposal.based_on)
  spec before = self
  @versions.push(urgent)
  @versions.append(waiting.map(it => urgent.carrying(it)))
  proof carrying_keeps_terms(before, self, waiting, proposal.based_on, today)
  proof cut_keeps_safeguards(before, self, proposal, amendment, today)
}

// A halt leaves no later date a session. Any other cut leaves each date its recruitment.
proof fn cut_keeps_safeguards(
  before: History,
  after: History,
  proposal: Proposal,
  amendment: Size,
  today: Date,
) {
  require before.allows_urgent(proposal, today), after.keeps_terms_of(before)
  require after.adds_urgent_to(before, proposal, amendment)
  require after.versions[before.versions.size].starts_on == today
  claim after.keeps_safeguards_of(before, today)

  prove every date: Date {
    every at, version in after.versions {
      if date > today and after.governs(at + 1, date) {
        version.protocol.sessions.size == proposal.protocol.sessions.size
      }
    }
  }
}

// Whether a later period of the timeline recruits more vulnerable people than the version
// `current`, and has a new or heavier session. That may be there to protect them.
fn History.has_safeguard_after(self, current: Size) -> Bool {
  require 1 <= current <= @versions.size
  claim result == any at in current..@versions.size {
    @governs(at + 1, @versions[at].starts_on)
      and may_have_safeguard(@versions[current - 1].protocol, @versions[at].protocol)
  }

  running = @version(current).protocol
  Recruitment { min_age, vulnerable_groups, .. } = running.recruitment
  for at in current..@versions.size {
    waiting = @versions[at].protocol
    is_wider = waiting.recruitment.min_age < min_age
      or not vulnerable_groups.has_all(waiting.recruitment.vulnerable_groups)
    if is_wider
        and @is_in_timeline(at + 1)
        and not burden.has_no_heavier_session(running, waiting) {
      return true
    }
  }

  false
}

spec fn may_have_safeguard(running: Protocol, waiting: Protocol) -> Bool {
  not recruits_none_more_vulnerable(running, waiting)
    and not burden.makes_no_session_heavier(running, waiting)
}

// The new versions have the terms of the one that governs today, and then of each of `waiting`.
proof fn carrying_keeps_terms(
  before: History,
  after: History,
  waiting: [Version],
  current: Int,
  today: Date,
) {
  spec kept = before.versions.size

  require before.governs(current, today),
    before.lists_new_terms(waiting, current, before.versions.size)
  require after.adds_to(before), after.versions.size == before.versions.size + 1 + waiting.size
  require after.versions[before.versions.size].starts_on == today
  require has_same_terms(
    after.versions[before.versions.size].protocol,
    before.versions[current - 1].protocol,
  )
  require every at in before.versions.size + 1..after.versions.size {
    after.versions[at].starts_on == waiting[at - before.versions.size - 1].starts_on
      and has_same_terms(
        after.versions[at].protocol,
        waiting[at - before.versions.size - 1].protocol,
      )
  }

  claim after.keeps_terms_of(before)
  claim every at in kept + 1..after.versions.size {
    after.versions[at].starts_on > today
      and after.versions[at].starts_on > after.versions[at - 1].starts_on
      and not has_same_terms(after.versions[at].protocol, after.versions[at - 1].protocol)
  } by {
    spec i = at - kept - 1
    spec previous = waiting.get(i - 1) else before.versions[current - 1]
    terms_still_differ(
      previous.protocol,
      waiting[i].protocol,
      after.versions[at - 1].protocol,
      after.versions[at].protocol,
    )
  }
}

proof fn terms_still_differ(a: Protocol, b: Protocol, like_a: Protocol, like_b: Protocol) {
  require not has_same_terms(a, b), has_same_terms(like_a, a), has_same_terms(like_b, b)
  claim not has_same_terms(like_b, like_a)
}

// Each session and distraction of an urgent change that's heavier than in a waiting version, with
// the first such version in the timeline.
pub fn History.reductions_undone_by(self, proposal: Proposal) -> List<Conflict> {
  var waiting = List<Size>()
  for number in proposal.based_on + 1..=@latest() {
    if @is_in_timeline(number) { waiting.push(number) }
  }

  cut = proposal.protocol
  fields = cut.sessions.map((name, _) => Field.session(name))
    + cut.distractions.map((name, _) => Field.distraction(name))
  fields.filter_map(field => {
    version = try waiting.first_where(it => burden.is_heavier_in(@version(it).protocol, cut, field))
    Conflict { field, version }
  })
}

// The versions after `current` at which the timeline's pay or recruitment changes, by date.
pub fn History.new_terms_after(self, current: Size) -> List<Version> {
  claim if 1 <= current <= @versions.size { @lists_new_terms(result, current, @versions.size) }

  var found = List<Version>()
  running = @versions.get(current - 1) else return []
  for at in current..@versions.size {
    invariant @lists_new_terms(found, current, at)
    invariant every version in found {
      every later in at..@versions.size { version.starts_on < @versions[later].starts_on }
    }

    previous = found.last() else running
    if @is_in_timeline(at + 1) and not has_same_terms(previous.protocol, @versions[at].protocol) {
      found.push(@versions[at])
    }
  }

  found
}

// Each of `found` starts after the one before it, and has other terms. Between them and `current`,
// they give the terms of each date that's governed by a version from `current` to `last`.
spec fn History.lists_new_terms(self, found: [Version], current: Int, last: Int) -> Bool {
  running = @versions.get(current - 1) else return false
  are_later = every date: Date {
    if @governs(current, date) {
      every version in found { date < version.starts_on }
    }
  }

  are_changes = every i, version in found {
    not has_same_terms((found.get(i - 1) else running).protocol, version.protocol)
      and every earlier in 0..i { found[earlier].starts_on < version.starts_on }
  }

  are_all = every date: Date {
    every number in current..=last {
      every started in 0..=found.size {
        if @governs(number, date)
            and (started == 0 or found[started - 1].starts_on <= date)
            and (started == found.size or date < found[started].starts_on) {
          has_same_terms(
            (found.get(started - 1) else running).protocol,
            @versions[number - 1].protocol,
          )
        }
      }
    }
  }

  are_later and are_changes and are_all
}

// This urgent version, with the pay, the recruitment and the start of `waiting`.
fn Version.carrying(self, waiting: Version) -> Version {
  Protocol { payment, recruitment, .. } = waiting.protocol.value
  Version {
    ..self,
    protocol: Frozen.of(Protocol { ..@protocol.value, payment, recruitment }),
    starts_on: waiting.starts_on,
    basis: :carried,
    carries_forward: false,
  }
}

fn has_same_terms(a: Protocol, b: Protocol) -> Bool {
  a.payment == b.payment and a.recruitment == b.recruitment
}

// The new versions are this urgent change and those that it carries. Its later review will measure
// it from the baseline.
pub spec fn History.adds_urgent_to(
  self,
  before: History,
  proposal: Proposal,
  amendment: Int,
) -> Bool {
  @adds_to(before)
    and @versions.get(before.versions.size) is some(urgent)
    and urgent.protocol == proposal.protocol
    and urgent.basis is :urgent
    and urgent.carries_forward
    and urgent.amendment == amendment
    and urgent.baseline == @baseline
    and every at in before.versions.size + 1..@versions.size {
      is_carried(@versions[at], urgent, @versions[at - 1])
    }
}

// It has the urgent version's sessions and distractions, and changes the pay or the recruitment.
spec fn is_carried(version: Version, urgent: Version, previous: Version) -> Bool {
  version.basis is :carried
    and version.amendment == urgent.amendment
    and version.baseline == urgent.baseline
    and version.protocol.sessions == urgent.protocol.sessions
    and version.protocol.distractions == urgent.protocol.distractions
    and version.starts_on > urgent.starts_on
    and version.starts_on > previous.starts_on
    and (version.protocol.payment != previous.protocol.payment
      or version.protocol.recruitment != previous.protocol.recruitment)
}

// It reduces today's version, and is no heavier than what any later date would have had. Unless
// it's a halt, no later date was to have a safeguard.
pub spec fn History.allows_urgent(self, proposal: Proposal, today: Date) -> Bool {
  proposal.not_before is none
    and @governs(proposal.based_on, today)
    and burden.only_reduces(@versions[proposal.based_on - 1].protocol, proposal.protocol)
    and every at, version in @versions {
      every date: Date {
        if date > today and @governs(at + 1, date) {
          burden.makes_none_heavier(version.protocol, proposal.protocol)
            and (proposal.protocol.sessions.size == 0
              or not may_have_safeguard(
                @versions[proposal.based_on - 1].protocol,
                version.protocol,
              ))
        }
      }
    }
}

// The first new version starts today, and only reduces the one that governed today. No new version
// is the baseline, or has a session, a distraction or a total that's heavier than any date from
// today on would have had.
pub spec fn History.adds_reduction_to(self, before: History, today: Date) -> Bool {
  urgent = @versions.get(before.versions.size) else return false
  reduces_today = any at, version in before.versions {
    before.governs(at + 1, today) and burden.only_reduces(version.protocol, urgent.protocol)
  }

  raises_no_date = every at, version in before.versions {
    every date: Date {
      if date >= today and before.governs(at + 1, date) {
        every added in before.versions.size..@versions.size {
          burden.makes_none_heavier(version.protocol, @versions[added].protocol)
            and burden.has_no_higher_burden(version.protocol, @versions[added].protocol)
        }
      }
    }
  }

  urgent.starts_on == today and @baseline == before.baseline and reduces_today and raises_no_date
}

// Each date has the pay and recruitment that it had before.
pub spec fn History.keeps_terms_of(self, before: History) -> Bool {
  every date: Date {
    every was_at, was in before.versions {
      every at, version in @versions {
        if before.governs(was_at + 1, date) and @governs(at + 1, date) {
          version.protocol.payment == was.protocol.payment
            and version.protocol.recruitment == was.protocol.recruitment
        }
      }
    }
  }
}

// If a later date has a session, and recruits anyone more vulnerable than today's version does, it
// wasn't going to have a session that's new or heavier.
pub spec fn History.keeps_safeguards_of(self, before: History, today: Date) -> Bool {
  every date: Date {
    every current, running in before.versions {
      every was_at, was in before.versions {
        every at, version in @versions {
          if date > today
              and before.governs(current + 1, today)
              and before.governs(was_at + 1, date)
              and @governs(at + 1, date)
              and version.protocol.sessions.size > 0 {
            recruits_none_more_vulnerable(running.protocol, version.protocol)
              or burden.makes_no_session_heavier(running.protocol, was.protocol)
          }
        }
      }
    }
  }
}

spec fn recruits_none_more_vulnerable(was: Protocol, now: Protocol) -> Bool {
  now.recruitment.min_age >= was.recruitment.min_age
    and every group in now.recruitment.vulnerable_groups {
      was.recruitment.vulnerable_groups.has(group)
    }
}

// Records that the full board has approved an urgent version after the fact.
pub fn History.ratify(edit self, number: Size) {
  require number <= @versions.size
  claim identical(@versions, old @versions) and @baseline == max(old @baseline, number)

  @baseline = max(@baseline, number)
}

pub spec fn History.adds_one_to(self, before: History) -> Bool {
  @adds_to(before) and @versions.size == before.versions.size + 1
}

pub spec fn History.adds_to(self, before: History) -> Bool {
  @versions.size > before.versions.size
    and every at, version in before.versions { identical(@versions[at], version) }
}

// With the claims above, this shows that a day that's over never gets another version.
pub proof fn earlier_dates_keep_their_version(before: History, after: History, date: Date) {
  require after.adds_to(before)
  require every at in before.versions.size..after.versions.size {
    date < after.versions[at].starts_on
  }

  claim after.governing(date) == before.governing(date)
}
