// How far a protocol is from the baseline, which is the last one that the full board approved.
import json { Json }
import ./burden { burden_of }
import ./protocol { Protocol }

// `percent` is how far the chair may let a measure move, up or down, as a share of the baseline's.
pub table Measure          | percent: Int {
  sessions                 | 25
  driving_minutes          | 20
  working_minutes          | 20
  longest_session_minutes  | 20
  longest_stretch_minutes  | 15
  distraction_load         | 20
  unseen_distractions      | 0
  base_cents               | 20
  bonus_cents              | 20
  participants             | 20
  min_age                  | 0
  max_age                  | 10
  unseen_vulnerable_groups | 0
}

// Totals would hide a swap of one distraction or group for another, so two of the measures count
// what the baseline didn't have. A distraction that's more intense than it was there is unseen too.
fn amount(measure: Measure, study: Protocol, baseline: Protocol) -> Int {
  match measure {
    :sessions => burden_of(study).sessions
    :driving_minutes => burden_of(study).driving_minutes
    :working_minutes => burden_of(study).working_minutes
    :longest_session_minutes => burden_of(study).longest_session_minutes
    :longest_stretch_minutes => burden_of(study).longest_stretch_minutes
    :distraction_load => burden_of(study).distraction_load
    :unseen_distractions => study.distractions.count((name, distraction) => {
      not (baseline.distractions.get(name) is some(seen)
        and distraction.intensity <= seen.intensity)
    })
    :base_cents => study.payment.base_cents
    :bonus_cents => study.payment.bonus_cents
    :participants => study.recruitment.participants
    :min_age => study.recruitment.min_age
    :max_age => study.recruitment.max_age
    :unseen_vulnerable_groups => study.recruitment.vulnerable_groups.count(group => {
      not baseline.recruitment.vulnerable_groups.has(group)
    })
  }
}

// `limit` is the largest difference between `baseline` and `proposed` that the chair may approve.
pub data Drift is Json { measure: Measure, baseline: Int, proposed: Int, limit: Int, crossed: Bool }

fn drift_in(measure: Measure, baseline: Protocol, proposed: Protocol) -> Drift {
  claim if result.crossed { result.proposed != result.baseline }

  (was, now) = (amount(measure, baseline, baseline), amount(measure, proposed, baseline))
  limit = (was * measure.percent).floor_div(100)
  Drift { measure, baseline: was, proposed: now, limit, crossed: (now - was).abs() > limit }
}

// The measures that have moved, for a reviewer to read.
pub fn report(baseline: Protocol, proposed: Protocol) -> List<Drift> {
  claim result.any(it => it.crossed) == not is_small(baseline, proposed)

  Measure.all.map(it => drift_in(it, baseline, proposed)).filter(it => it.proposed != it.baseline)
}

pub fn is_small(baseline: Protocol, proposed: Protocol) -> Bool {
  claim result == is_within_limits(baseline, proposed)

  Measure.all.all(measure => not drift_in(measure, baseline, proposed).crossed)
}

// The limits in README.md, written out without the table above, so that a slip in one is noticed.
pub spec fn is_within_limits(baseline: Protocol, proposed: Protocol) -> Bool {
  (was, now) = (burden_of(baseline), burden_of(proposed))
  is_near(was.sessions, now.sessions, 25)
    and is_near(was.driving_minutes, now.driving_minutes, 20)
    and is_near(was.working_minutes, now.working_minutes, 20)
    and is_near(was.longest_session_minutes, now.longest_session_minutes, 20)
    and is_near(was.longest_stretch_minutes, now.longest_stretch_minutes, 15)
    and is_near(was.distraction_load, now.distraction_load, 20)
    and is_near(baseline.payment.base_cents, proposed.payment.base_cents, 20)
    and is_near(baseline.payment.bonus_cents, proposed.payment.bonus_cents, 20)
    and is_near(baseline.recruitment.participants, proposed.recruitment.participants, 20)
    and is_near(baseline.recruitment.max_age, proposed.recruitment.max_age, 10)
    and baseline.recruitment.min_age == proposed.recruitment.min_age
    and every name, distraction in proposed.distractions {
      baseline.distractions.get(name) is some(seen) and distraction.intensity <= seen.intensity
    }
    and every group in proposed.recruitment.vulnerable_groups {
      baseline.recruitment.vulnerable_groups.has(group)
    }
}

spec fn is_near(was: Int, now: Int, percent: Int) -> Bool {
  was * (100 - percent) <= now * 100 <= was * (100 + percent)
}
