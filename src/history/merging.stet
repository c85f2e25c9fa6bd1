// Merging a proposal into the latest version, unless it conflicts with one that came in between.
part of history

// A first proposal has no changes to list, since all of it is new.
pub fn History.changes_in(self, proposal: Proposal) -> List<Field> {
  claim every field: Field { result.has(field) == @is_changed_by(field, proposal) }

  if proposal.based_on == 0 { return [] }
  merge.changed_fields(@version(proposal.based_on).protocol, proposal.protocol)
}

pub spec fn History.is_changed_by(self, field: Field, proposal: Proposal) -> Bool {
  @versions.get(proposal.based_on - 1) is some(base)
    and merge.differs(base.protocol, proposal.protocol, field)
}

// `version` is the first to have changed the field, or to be lighter in it than an urgent change.
pub data Conflict { field: Field, version: Size }

// A field conflicts even if it was changed to the same value, or has since been changed back. A
// cancellation is never merged with a newer version, which outdates it instead.
pub fn History.conflicts(self, proposal: Proposal) -> List<Conflict> {
  if proposal.based_on == 0 or proposal.is_cancellation() { return [] }
  @changes_in(proposal).filter_map(field => {
    Conflict { field, version: try @first_change_after(proposal.based_on, field) }
  })
}

fn History.first_change_after(self, number: Size, field: Field) -> Size? {
  require 1 <= number <= @versions.size
  claim (result is not none) == @changed_after(number, field)

  base = @version(number).protocol
  for at in number..@versions.size {
    if merge.differs(base, @versions[at].protocol, field) or @has_urgent_change(at + 1, field) {
      return at + 1
    }
  }

  none
}

// A version after `number` has another value in the field, or is an urgent change to it.
spec fn History.changed_after(self, number: Int, field: Field) -> Bool {
  any newer in number..@versions.size {
    merge.differs(@versions[number - 1].protocol, @versions[newer].protocol, field)
      or @spec_has_urgent_change(newer + 1, field)
  }
}

// An urgent change is made to the version that governed, and not to the one before it. So it may
// change a field to the very value that a waiting version has.
fn History.has_urgent_change(self, number: Size, field: Field) -> Bool {
  require 1 <= number <= @versions.size
  claim result == @spec_has_urgent_change(number, field)

  cut = @version(number)
  if cut.basis is not :urgent { return false }
  was = @versions[..number - 1].last_where(it => it.starts_on <= cut.starts_on)
    else panic("an urgent change is based on a version that governed")
  merge.differs(was.protocol, cut.protocol, field)
}

spec fn History.spec_has_urgent_change(self, number: Int, field: Field) -> Bool {
  cut = @versions[number - 1]
  cut.basis is :urgent and any was in 0..number - 1 {
    @versions[was].starts_on <= cut.starts_on
      and every newer in was + 1..number - 1 { cut.starts_on < @versions[newer].starts_on }
      and merge.differs(@versions[was].protocol, cut.protocol, field)
  }
}

// The protocol that the study would have if the proposal were approved now.
pub fn History.merged(self, proposal: Proposal) -> Protocol {
  claim if succeeds { @is_clean_merge(proposal, result) and result.flaw() is none }
  claim if @has_conflict(proposal) {
    fails Refusal.conflict
  } else if fails {
    fails Refusal.flawed_merge and any study: Protocol {
      @is_clean_merge(proposal, study) and study.flaw() is not none
    }
  }

  study: Protocol = if proposal.keeps is some(kept) {
    copy @version(kept).protocol.value
  } else if proposal.based_on == 0 {
    // Each first proposal sets every field, so two of them always conflict.
    if @latest() > 0 { fail Refusal.conflict }
    proposal.protocol
  } else {
    if not @conflicts(proposal).is_empty() { fail Refusal.conflict }
    base = @version(proposal.based_on).protocol
    merge.merged(base, proposal.protocol, @version(@latest()).protocol)
  }

  if study.flaw() is not none { fail Refusal.flawed_merge }
  study
}

spec fn History.has_conflict(self, proposal: Proposal) -> Bool {
  if proposal.keeps is not none { return false }
  base = @versions.get(proposal.based_on - 1) else return not @versions.is_empty()
  any field: Field {
    merge.differs(base.protocol, proposal.protocol, field)
      and @changed_after(proposal.based_on, field)
  }
}

// `study` has each of the proposal's changes, which overwrite nobody else's, and no others. For a
// cancellation, it's the protocol that's kept.
pub spec fn History.is_clean_merge(self, proposal: Proposal, study: Protocol) -> Bool {
  if proposal.keeps is some(kept) {
    return @versions.get(kept - 1) is some(version) and study == version.protocol
  }

  if @has_conflict(proposal) { return false }
  base = @versions.get(proposal.based_on - 1) else return study == proposal.protocol
  last = @versions[@versions.size - 1]
  every field: Field {
    if merge.differs(base.protocol, proposal.protocol, field) {
      not merge.differs(study, proposal.protocol, field)
    } else {
      not merge.differs(study, last.protocol, field)
    }
  }
}

// Once `first` has taken effect, whether it was approved or urgent, a proposal that was written
// without it and changes one of its fields never merges, whatever is added afterward.
pub proof fn amendments_to_one_field_never_merge(
  before: History,
  after: History,
  later: History,
  first: Proposal,
  amendment: Size,
  second: Proposal,
  field: Field,
  today: Date,
) {
  require before.is_changed_by(field, first), before.is_changed_by(field, second)
  require second.keeps is none
  require identical(later.versions, after.versions) or later.adds_to(after)

  claim if before.allows_urgent(first, today)
      and after.adds_urgent_to(before, first, amendment)
      and after.adds_reduction_to(before, today) {
    later.has_conflict(second)
  } by {
    // The urgent version changed the field, whatever value it has in `second`'s base.
    prove later.spec_has_urgent_change(before.versions.size + 1, field)
    prove later.changed_after(second.based_on, field)
  }

  claim if after.adds_one_to(before)
      and before.is_clean_merge(first, after.versions[before.versions.size].protocol)
      and (first.keeps is none or before.is_fresh_cancellation(first, today)) {
    later.has_conflict(second)
  } by {
    // The new version differs from the one before it, so `second`'s base can't match them both.
    spec base = before.versions[second.based_on - 1].protocol
    spec last = before.versions[before.versions.size - 1].protocol
    spec added = after.versions[before.versions.size].protocol
    spec first_base = before.versions[first.based_on - 1].protocol
    merge.one_of_two_differs(first_base, first.protocol, last, field)
    merge.one_of_two_differs(last, first.protocol, added, field)
    merge.one_of_two_differs(added, last, base, field)
    prove not merge.differs(first_base, last, field)
    prove not merge.differs(added, first.protocol, field)
    prove merge.differs(added, last, field)
    prove later.changed_after(second.based_on, field)
  }
}
