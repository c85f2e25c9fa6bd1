// Urgent changes, which take effect before anyone reviews them. One is also called a cut.
part of history

// An urgent change starts today. The versions that haven't started were approved without it, and
// would bring back what it removes, so it replaces their sessions and distractions. It mustn't be
// heavier than any of them that would have governed a date, and only a halt may drop a safeguard.
pub fn History.apply_urgent(edit self, proposal: Proposal, amendment: Size, today: Date) {
  claim if fails { identical(self, old self) }
  claim if succeeds {
    @adds_urgent_to(old self, proposal, amendment) and @adds_reduction_to(old self, today)
  }

  claim succeeds == (old self).allows_urgent(proposal, today)
  claim @keeps_terms_of(old self)
  claim if succeeds { @keeps_safeguards_of(old self, today) }

  if proposal.not_before is not none { fail Refusal.urgent_cannot_wait }
  if @governing(today) != proposal.based_on { fail Refusal.not_governing }
  if not burden.is_reduction(@version(proposal.based_on).protocol, proposal.protocol) {
    fail Refusal.not_a_reduction
  }

  for at in proposal.based_on..@versions.size {
    if @is_in_timeline(at + 1)
        and not burden.has_nothing_heavier(@versions[at].protocol, proposal.protocol) {
      fail Refusal.undoes_reduction
    }
  }

  if not proposal.protocol.sessions.is_empty() and @has_safeguard_after(proposal.based_on) {
    fail Refusal.drops_safeguard
  }

  urgent = Version {
    protocol: Frozen.of(proposal.protocol),
    starts_on: today,
    basis: :urgent,
    baseline: @baseline,
    amendment,
    carries_forward: true,
  }

  waiting = @new_terms_after(proposal.based_on)
  spec before = self
  @versions.push(urgent)
  @versions.append(waiting.map(it => urgent.carrying(it)))
  proof carrying_keeps_terms(before, self, waiting, proposal.based_on, today)
  proof cut_keeps_safeguards(before, self, proposal, amendment, today)
}

// Each session and distraction of an urgent change that's heavier than in a waiting version, with
// the first such version in the timeline.
pub fn History.reductions_undone_by(self, proposal: Proposal) -> List<Conflict> {
  var waiting = List<Size>()
  for number in proposal.based_on + 1..=@latest() {
    if @is_in_timeline(number) { waiting.push(number) }
  }

  cut = proposal.protocol
  fields = cut.sessions.map((name, _) => Field.session(name))
    + cut.distractions.map((name, _) => Field.distraction(name))
  fields.filter_map(field => {
    version = try waiting.first_where(it => burden.is_heavier_in(@version(it).protocol, cut, field))
    Conflict { field, version }
  })
}

// It reduces today's version, and is no heavier than what any later date would have had. Unless
// it's a halt, no later date was to have a safeguard.
pub spec fn History.allows_urgent(self, proposal: Proposal, today: Date) -> Bool {
  proposal.not_before is none
    and @governs(proposal.based_on, today)
    and burden.spec_is_reduction(@versions[proposal.based_on - 1].protocol, proposal.protocol)
    and every at, version in @versions {
      every date: Date {
        if date > today and @governs(at + 1, date) {
          burden.spec_has_nothing_heavier(version.protocol, proposal.protocol)
            and (proposal.protocol.sessions.size == 0
              or not may_have_safeguard(
                @versions[proposal.based_on - 1].protocol,
                version.protocol,
              ))
        }
      }
    }
}

// The new versions are this urgent change and those that it carries. Its later review will measure
// it from the baseline.
pub spec fn History.adds_urgent_to(
  self,
  before: History,
  proposal: Proposal,
  amendment: Int,
) -> Bool {
  @adds_to(before)
    and @versions.get(before.versions.size) is some(urgent)
    and urgent.protocol == proposal.protocol
    and urgent.basis is :urgent
    and urgent.carries_forward
    and urgent.amendment == amendment
    and urgent.baseline == @baseline
    and every at in before.versions.size + 1..@versions.size {
      is_carried(@versions[at], urgent, @versions[at - 1])
    }
}

// The first new version starts today, and only reduces the one that governed today. No new version
// is the baseline, or has a session, a distraction or a total that's heavier than any date from
// today on would have had.
pub spec fn History.adds_reduction_to(self, before: History, today: Date) -> Bool {
  urgent = @versions.get(before.versions.size) else return false
  reduces_today = any at, version in before.versions {
    before.governs(at + 1, today) and burden.spec_is_reduction(version.protocol, urgent.protocol)
  }

  raises_no_date = every at, version in before.versions {
    every date: Date {
      if date >= today and before.governs(at + 1, date) {
        every added in before.versions.size..@versions.size {
          burden.spec_has_nothing_heavier(version.protocol, @versions[added].protocol)
            and burden.has_no_higher_burden(version.protocol, @versions[added].protocol)
        }
      }
    }
  }

  urgent.starts_on == today and @baseline == before.baseline and reduces_today and raises_no_date
}
