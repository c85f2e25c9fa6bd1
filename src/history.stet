// A study's versions, and the dates that they govern. Versions are numbered from 1, and version 0
// stands for the study before its first approval. Each job has a part of its own in history/.
part history/dates, history/merging, history/approving
part history/urgent, history/carrying, history/safeguards
part history/cancelling, history/displacement, history/saved

import time { Date }
import server/store
import ./burden
import ./drift { Drift }
import ./merge { Field }
import ./protocol { Protocol, Recruitment }
import ./refusal { Refusal }

pub type Route = chair | board

// `protocol` is the whole study as its author wants it, starting from the version `based_on`. Only
// a cancellation has `keeps`, which is the version that governed when it was filed.
pub data Proposal {
  based_on: Size,
  protocol: Protocol,
  not_before: Date? = none,
  keeps: Size? = none,
}

pub fn Proposal.is_cancellation(self) -> Bool { @keeps is not none }

// What let a version take effect. A `carried` one has an urgent change's sessions and distractions,
// with the pay and recruitment that had been approved for a later date.
pub type Basis = chair | board | urgent | carried

// `baseline` is the version that this one's drift was measured from. `carries_forward` is true of
// an urgent version, unless it was stored by a release that dropped waiting versions whole.
pub data Version {
  protocol: Frozen<Protocol>,
  starts_on: Date,
  basis: Basis,
  baseline: Size,
  amendment: Size,
  carries_forward: Bool = false,
  is_cancellation: Bool = false,
}

// `baseline` is the last version that the full board approved.
pub type History { pub readonly versions: List<Version> = [], pub readonly baseline: Size = 0 }
  claim @baseline <= @versions.size

pub fn History.new() -> History { History {} }
pub fn History.latest(self) -> Size { @versions.size }

// The version that an amendment became, and not one that it carried.
pub fn History.made_by(self, amendment: Int) -> Size? {
  claim match result {
    some(number) => @versions.get(number - 1)?.amendment == amendment
      and every at in 0..number - 1 { @versions[at].amendment != amendment }
    none => every version in @versions { version.amendment != amendment }
  }

  (try @versions.find_where(version => version.amendment == amendment)) + 1
}

pub fn History.version(self, number: Int) -> read Version {
  require 1 <= number <= @versions.size

  @versions[number - 1]
}

pub spec fn History.adds_one_to(self, before: History) -> Bool {
  @adds_to(before) and @versions.size == before.versions.size + 1
}

pub spec fn History.adds_to(self, before: History) -> Bool {
  @versions.size > before.versions.size
    and every at, version in before.versions { identical(@versions[at], version) }
}
