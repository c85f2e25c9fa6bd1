// What a client is told about an amendment.
import json { Json }
import time { Date }
import ./burden { Burden, burden_of }
import ./consent { Form }
import ./drift { Drift }
import ./history { Conflict, History, Proposal, Route }
import ./merge
import ./protocol { Protocol }
import ./review { Amendment, Board, Closing, Decision, Filing, Standing, Vote }
import ./state { Routing, State, Viewer }

pub type Status =
  | awaiting_chair
  | awaiting_board
  | conflict
  | flawed_merge
  | outdated
  | approved
  | displaced
  | rejected
  | withdrawn

fn status_of(amendment: Amendment, routing: Routing, today: Date) -> Status {
  claim (result is :awaiting_chair)
    == (amendment.closing is none
      and not routing.history.is_outdated(amendment.filing.proposal, today)
      and amendment.is_for_chair(routing.history, routing.board, routing.holds))
  claim (result is :outdated)
    == (amendment.closing is none and routing.history.is_outdated(amendment.filing.proposal, today))
  claim (result is :approved | :displaced) == (amendment.closing?.outcome is some(:approved(_)))

  Routing { history, board, holds } = routing
  if amendment.closing is some(closing) {
    return match closing.outcome {
      :approved(_) => {
        version = history.made_by(amendment.filing.number) else panic("an approval makes a version")
        if history.is_displaced(version) { :displaced } else { :approved }
      }
      :rejected(_) => :rejected
      :withdrawn => :withdrawn
    }
  }

  if history.is_outdated(amendment.filing.proposal, today) { return :outdated }
  standing = amendment.standing(history) catch refusal {
    return if refusal is :conflict { :conflict } else { :flawed_merge }
  }

  if amendment.route(standing, history, board, holds) is :chair {
    :awaiting_chair
  } else {
    :awaiting_board
  }
}

// An amendment in a list.
pub data Listing {
  study: Text,
  number: Int,
  status: Status,
  urgent: Bool,
  cancellation: Bool,
  summary: Text,
  filed_at: Moment,
}

pub Listing is Json

pub fn listing(id: Str, amendment: Amendment, routing: Routing, today: Date) -> Listing {
  Filing { number, summary, at, proposal, is_urgent, .. } = amendment.filing
  Listing {
    study: id,
    number,
    status: status_of(amendment, routing, today),
    urgent: is_urgent,
    cancellation: proposal.is_cancellation(),
    summary,
    filed_at: at,
  }
}

pub data ConflictReply { field: Text, version: Int, amendment: Int }
pub ConflictReply is Json

pub fn conflict_replies(conflicts: [Conflict], history: History) -> List<ConflictReply> {
  conflicts.map(it => ConflictReply {
    field: it.field.path(),
    version: it.version,
    amendment: history.version(it.version).amendment,
  })
}

// What a vote cast now would be about.
data ReviewReply {
  onto: Int,
  baseline_version: Int,
  starts_on: Date,
  quorum: Int,
  approvals: Int,
  rejections: Int,
  drift: List<Drift>,
  forms_to_sign_again: List<Form>,
  burden: Burden,
  protocol: Protocol,
}

fn review_reply(amendment: Amendment, history: History, board: Board, today: Date) -> ReviewReply? {
  // A reviewer reads the protocol that their vote would approve, and that protocol's figures.
  claim if result is some(shown) {
    shown.burden == burden_of(shown.protocol)
      and shown.drift == history.drift_from(shown.baseline_version, shown.protocol)
      and if amendment.filing.is_urgent {
        version = history.version(amendment.urgent_version(history))
        shown.protocol == version.protocol and shown.baseline_version == version.baseline
      } else {
        history.is_clean_merge(amendment.filing.proposal, shown.protocol)
          and shown.onto == history.versions.size
          and shown.baseline_version == history.baseline
      }
  }

  // The forms are those that differ between the protocol that's shown and the version it goes onto.
  claim if result is some(shown) {
    if history.versions.get(shown.onto - 1) is some(onto) {
      consent.lists_what_changed(shown.forms_to_sign_again, onto.protocol, shown.protocol)
    } else {
      shown.forms_to_sign_again.is_empty()
    }
  }

  if amendment.closing is not none { return none }
  if history.is_outdated(amendment.filing.proposal, today) { return none }

  // The amendment's status says why it can't be merged.
  Standing { protocol, onto, baseline } = amendment.standing(history) catch _ { return none }

  filing = amendment.filing
  ReviewReply {
    onto,
    baseline_version: baseline,
    starts_on: if filing.is_urgent {
      time.date(filing.at)
    } else {
      history.start_for(filing.proposal, today)
    },
    quorum: board.quorum(),
    approvals: amendment.count(:approve, onto, board),
    rejections: amendment.count(:reject, onto, board),
    drift: history.drift_from(baseline, protocol),
    forms_to_sign_again: if onto == 0 {
      []
    } else {
      consent.outdated_forms(history.version(onto).protocol, protocol)
    },
    burden: burden_of(protocol),
    protocol,
  }
}

data VoteReply { voter: Text, decision: Decision, onto: Int, comment: Text, at: Moment }

// `route` is none for a withdrawal.
data ClosingReply { by: Text, at: Moment, route: Route? }

fn closing_reply(closing: Closing, name: Str) -> ClosingReply {
  route = if closing.outcome is :approved(by) | :rejected(by) { some(by) } else { none }
  ClosingReply { by: name, at: closing.at, route }
}

fn displaced_by(amendment: Amendment, history: History) -> List<Int> {
  if amendment.filing.proposal.is_cancellation() {
    return history.called_off_by(history.made_by(amendment.filing.number) else return [])
  }

  // An urgent change is based on the version that governed, so those in between hadn't started.
  if not amendment.filing.is_urgent { return [] }
  (base, own) = (amendment.filing.proposal.based_on, amendment.urgent_version(history))
  var displaced = List<Int>()
  for number in base + 1..own {
    if history.is_displaced_by_cut(number) { displaced.push(history.version(number).amendment) }
  }

  displaced
}

pub data AmendmentReply {
  number: Int,
  status: Status,
  urgent: Bool,
  cancellation: Bool,
  summary: Text,
  author: Text,
  filed_at: Moment,
  based_on: Int,
  not_before: Date?,
  changed_fields: List<Text>,
  conflicts: List<ConflictReply>,
  review: ReviewReply?,
  votes: List<VoteReply>,
  closed: ClosingReply?,
  version: Int?,
  displaced_amendments: List<Int>,
  proposed: Protocol,
}

pub AmendmentReply is Json { writes_null = true }

pub fn amendment_reply(
  state: State,
  viewer: Viewer,
  id: Str,
  number: Int,
  today: Date,
) -> AmendmentReply {
  routing = state.routing(viewer, id)
  Routing { history, board, .. } = routing
  amendment = state.amendment(viewer, id, number)
  filing = amendment.filing
  is_unmerged = amendment.closing is none and not filing.is_urgent
  AmendmentReply {
    number,
    status: status_of(amendment, routing, today),
    urgent: filing.is_urgent,
    cancellation: filing.proposal.is_cancellation(),
    summary: filing.summary,
    author: state.name_of(viewer, filing.author),
    filed_at: filing.at,
    based_on: filing.proposal.based_on,
    not_before: filing.proposal.not_before,
    changed_fields: history.changes_in(filing.proposal).map(field => field.path()),
    conflicts: if is_unmerged {
      conflict_replies(history.conflicts(filing.proposal), history)
    } else {
      []
    },
    review: review_reply(amendment, history, board, today),
    votes: amendment.votes.map((voter, vote) => {
      Vote { decision, onto, comment, at } = vote
      VoteReply { voter: state.name_of(viewer, voter), decision, onto, comment, at }
    }),
    closed: amendment.closing.map(it => closing_reply(it, state.name_of(viewer, it.by))),
    version: history.made_by(number),
    displaced_amendments: displaced_by(amendment, history),
    proposed: filing.proposal.protocol,
  }
}
