// The rule that only a halt may drop a session that's waiting along with more vulnerable recruits.
part of history

// Whether a later period of the timeline recruits more vulnerable people than the version
// `current`, and has a new or heavier session. That may be there to protect them.
fn History.has_safeguard_after(self, current: Size) -> Bool {
  require 1 <= current <= @versions.size
  claim result == any at in current..@versions.size {
    @governs(at + 1, @versions[at].starts_on)
      and may_have_safeguard(@versions[current - 1].protocol, @versions[at].protocol)
  }

  running = @version(current).protocol
  Recruitment { min_age, vulnerable_groups, .. } = running.recruitment
  for at in current..@versions.size {
    waiting = @versions[at].protocol
    is_wider = waiting.recruitment.min_age < min_age
      or not vulnerable_groups.has_all(waiting.recruitment.vulnerable_groups)
    if is_wider
        and @is_in_timeline(at + 1)
        and not burden.has_no_heavier_session(running, waiting) {
      return true
    }
  }

  false
}

spec fn may_have_safeguard(running: Protocol, waiting: Protocol) -> Bool {
  not recruits_none_more_vulnerable(running, waiting)
    and not burden.spec_has_no_heavier_session(running, waiting)
}

spec fn recruits_none_more_vulnerable(was: Protocol, now: Protocol) -> Bool {
  now.recruitment.min_age >= was.recruitment.min_age
    and every group in now.recruitment.vulnerable_groups {
      was.recruitment.vulnerable_groups.has(group)
    }
}

// If a later date has a session, and recruits anyone more vulnerable than today's version does, it
// wasn't going to have a session that's new or heavier.
pub spec fn History.keeps_safeguards_of(self, before: History, today: Date) -> Bool {
  every date: Date {
    every current, running in before.versions {
      every was_at, was in before.versions {
        every at, version in @versions {
          if date > today
              and before.governs(current + 1, today)
              and before.governs(was_at + 1, date)
              and @governs(at + 1, date)
              and version.protocol.sessions.size > 0 {
            recruits_none_more_vulnerable(running.protocol, version.protocol)
              or burden.spec_has_no_heavier_session(running.protocol, was.protocol)
          }
        }
      }
    }
  }
}

// A halt leaves no later date a session. Any other cut leaves each date its recruitment.
proof fn cut_keeps_safeguards(
  before: History,
  after: History,
  proposal: Proposal,
  amendment: Size,
  today: Date,
) {
  require before.allows_urgent(proposal, today), after.keeps_terms_of(before)
  require after.adds_urgent_to(before, proposal, amendment)
  require after.versions[before.versions.size].starts_on == today
  claim after.keeps_safeguards_of(before, today)

  prove every date: Date {
    every at, version in after.versions {
      if date > today and after.governs(at + 1, date) {
        version.protocol.sessions.size == proposal.protocol.sessions.size
      }
    }
  }
}
