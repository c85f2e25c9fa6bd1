// Who may approve a version by its drift from the baseline, and what their approval records.
part of history

pub fn History.drift_from(self, baseline: Size, study: Protocol) -> List<Drift> {
  if baseline == 0 { [] } else { drift.report(@version(baseline).protocol, study) }
}

pub fn History.route_for(self, study: Protocol, baseline: Size) -> Route {
  claim (result is :chair) == @is_near_version(study, baseline)

  if baseline > 0 and drift.is_small(@version(baseline).protocol, study) { :chair } else { :board }
}

pub spec fn History.is_near_version(self, study: Protocol, number: Int) -> Bool {
  @versions.get(number - 1) is some(version) and drift.is_within_limits(version.protocol, study)
}

pub fn History.approve(edit self, proposal: Proposal, amendment: Size, by: Route, today: Date) {
  claim if fails { identical(self, old self) }
  claim if succeeds { @adds_one_to(old self) }
  claim if succeeds and @versions.last() is some(added) {
    (old self).is_clean_merge(proposal, added.protocol)
      and (old self).is_first_day_for(proposal, today, added.starts_on)
      and added.amendment == amendment
      and added.baseline == old @baseline
      and match by {
        :board => added.basis is :board and @baseline == @versions.size
        :chair => added.basis is :chair
          and @baseline == old @baseline
          and (old self).is_near_version(added.protocol, old @baseline)
      }
  }

  claim if succeeds and proposal.keeps is not none {
    proposal.based_on == (old self).versions.size and @cancels_waiting_in(old self, today)
  }

  if @is_outdated(proposal, today) { fail Refusal.outdated }
  study = @merged(proposal)
  if by is :chair and @route_for(study, @baseline) is :board { fail Refusal.needs_board }

  starts_on = @start_for(proposal, today)
  basis: Basis = if by is :board { :board } else { :chair }
  @versions.push(Version {
    protocol: Frozen.of(study),
    starts_on,
    basis,
    baseline: @baseline,
    amendment,
    is_cancellation: proposal.is_cancellation(),
  })

  if by is :board { @baseline = @latest() }
}

// Records that the full board has approved an urgent version after the fact.
pub fn History.ratify(edit self, number: Size) {
  require number <= @versions.size
  claim identical(@versions, old @versions) and @baseline == max(old @baseline, number)

  @baseline = max(@baseline, number)
}
