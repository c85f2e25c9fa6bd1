// How an urgent change carries forward the *terms* of the versions that it replaces, which are
// their pay and recruitment.
part of history

// The versions after `current` at which the timeline's pay or recruitment changes, by date.
pub fn History.new_terms_after(self, current: Size) -> List<Version> {
  claim if 1 <= current <= @versions.size { @lists_new_terms(result, current, @versions.size) }

  var found = List<Version>()
  running = @versions.get(current - 1) else return []
  for at in current..@versions.size {
    invariant @lists_new_terms(found, current, at)
    invariant every version in found {
      every later in at..@versions.size { version.starts_on < @versions[later].starts_on }
    }

    previous = found.last() else running
    if @is_in_timeline(at + 1) and not has_same_terms(previous.protocol, @versions[at].protocol) {
      found.push(@versions[at])
    }
  }

  found
}

// This urgent version, with the pay, the recruitment and the start of `waiting`.
fn Version.carrying(self, waiting: Version) -> Version {
  Protocol { payment, recruitment, .. } = waiting.protocol.value
  Version {
    ..self,
    protocol: Frozen.of(Protocol { ..@protocol.value, payment, recruitment }),
    starts_on: waiting.starts_on,
    basis: :carried,
    carries_forward: false,
  }
}

fn has_same_terms(a: Protocol, b: Protocol) -> Bool {
  a.payment == b.payment and a.recruitment == b.recruitment
}

// Each of `found` starts after the one before it, and has other terms. Between them and `current`,
// they give the terms of each date that's governed by a version from `current` to `last`.
spec fn History.lists_new_terms(self, found: [Version], current: Int, last: Int) -> Bool {
  running = @versions.get(current - 1) else return false
  are_later = every date: Date {
    if @governs(current, date) {
      every version in found { date < version.starts_on }
    }
  }

  are_changes = every i, version in found {
    not has_same_terms((found.get(i - 1) else running).protocol, version.protocol)
      and every earlier in 0..i { found[earlier].starts_on < version.starts_on }
  }

  are_all = every date: Date {
    every number in current..=last {
      every started in 0..=found.size {
        if @governs(number, date)
            and (started == 0 or found[started - 1].starts_on <= date)
            and (started == found.size or date < found[started].starts_on) {
          has_same_terms(
            (found.get(started - 1) else running).protocol,
            @versions[number - 1].protocol,
          )
        }
      }
    }
  }

  are_later and are_changes and are_all
}

// It has the urgent version's sessions and distractions, and changes the pay or the recruitment.
spec fn is_carried(version: Version, urgent: Version, previous: Version) -> Bool {
  version.basis is :carried
    and version.amendment == urgent.amendment
    and version.baseline == urgent.baseline
    and version.protocol.sessions == urgent.protocol.sessions
    and version.protocol.distractions == urgent.protocol.distractions
    and version.starts_on > urgent.starts_on
    and version.starts_on > previous.starts_on
    and (version.protocol.payment != previous.protocol.payment
      or version.protocol.recruitment != previous.protocol.recruitment)
}

// Each date has the pay and recruitment that it had before.
pub spec fn History.keeps_terms_of(self, before: History) -> Bool {
  every date: Date {
    every was_at, was in before.versions {
      every at, version in @versions {
        if before.governs(was_at + 1, date) and @governs(at + 1, date) {
          version.protocol.payment == was.protocol.payment
            and version.protocol.recruitment == was.protocol.recruitment
        }
      }
    }
  }
}

// The new versions have the terms of the one that governs today, and then of each of `waiting`.
proof fn carrying_keeps_terms(
  before: History,
  after: History,
  waiting: [Version],
  current: Int,
  today: Date,
) {
  spec kept = before.versions.size

  require before.governs(current, today),
    before.lists_new_terms(waiting, current, before.versions.size)
  require after.adds_to(before), after.versions.size == before.versions.size + 1 + waiting.size
  require after.versions[before.versions.size].starts_on == today
  require has_same_terms(
    after.versions[before.versions.size].protocol,
    before.versions[current - 1].protocol,
  )
  require every at in before.versions.size + 1..after.versions.size {
    after.versions[at].starts_on == waiting[at - before.versions.size - 1].starts_on
      and has_same_terms(
        after.versions[at].protocol,
        waiting[at - before.versions.size - 1].protocol,
      )
  }

  claim after.keeps_terms_of(before)
  claim every at in kept + 1..after.versions.size {
    after.versions[at].starts_on > today
      and after.versions[at].starts_on > after.versions[at - 1].starts_on
      and not has_same_terms(after.versions[at].protocol, after.versions[at - 1].protocol)
  } by {
    spec i = at - kept - 1
    spec previous = waiting.get(i - 1) else before.versions[current - 1]
    terms_still_differ(
      previous.protocol,
      waiting[i].protocol,
      after.versions[at - 1].protocol,
      after.versions[at].protocol,
    )
  }
}

proof fn terms_still_differ(a: Protocol, b: Protocol, like_a: Protocol, like_b: Protocol) {
  require not has_same_terms(a, b), has_same_terms(like_a, a), has_same_terms(like_b, b)
  claim not has_same_terms(like_b, like_a)
}
