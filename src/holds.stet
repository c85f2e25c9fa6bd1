// The five holds, which send an ordinary amendment to the board however small it is. Each has a
// field in `Holds` and a section below, under its name in README.md. They're worked out from the
// study's record each time, so they cover amendments that were filed earlier too.
import ./history { History, Proposal }
import ./merge { Field }
import ./review { Amendment, Board }

// The holds in one study. `covers` says which amendments each one applies to.
pub data Holds {
  unreviewed_cut: Bool = false,
  overtaken_board: Bool = false,
  waiting_board_version: WaitingBoardVersion = WaitingBoardVersion {},
  rejected_cancellation: Bool = false,
  rejected_field: RejectedField = RejectedField {},
}

pub fn holds_from(amendments: [Amendment], history: History, board: Board) -> Holds {
  claim every proposal: Proposal {
    result.spec_covers(proposal, history)
      == (is_held_by_versions(proposal, history)
        or any amendment in amendments { is_held_by(amendment, proposal, history, board) })
  }

  // This one covers every amendment, which saves measuring each open cut.
  if is_overtaken_board(history) { return Holds { overtaken_board: true } }

  Holds {
    unreviewed_cut: amendments.any(it => is_unreviewed_cut(it, history, board)),
    waiting_board_version: WaitingBoardVersion { last_approved: last_board_version(history) },
    rejected_cancellation: amendments.any(it => is_rejected_cancellation(it, history)),
    rejected_field: RejectedField { onto: last_rejections(amendments, history) },
  }
}

pub fn Holds.covers(self, proposal: Proposal, history: History) -> Bool {
  claim result == @spec_covers(proposal, history)

  @unreviewed_cut
    or @overtaken_board
    or @waiting_board_version.covers(proposal)
    or (@rejected_cancellation and proposal.is_cancellation())
    or @rejected_field.covers(proposal, history)
}

pub spec fn Holds.spec_covers(self, proposal: Proposal, history: History) -> Bool {
  @unreviewed_cut
    or @overtaken_board
    or @waiting_board_version.spec_covers(proposal)
    or (@rejected_cancellation and proposal.keeps is not none)
    or @rejected_field.spec_covers(proposal, history)
}

// The two holds that come from a study's versions: an overtaken board, and a waiting board version.
pub spec fn is_held_by_versions(proposal: Proposal, history: History) -> Bool {
  spec_is_overtaken_board(history) or keeps_version_before_board(proposal, history)
}

// The three that come from another amendment: an unreviewed cut, a rejected cancellation and a
// rejected field.
pub spec fn is_held_by(
  amendment: Amendment,
  proposal: Proposal,
  history: History,
  board: Board,
) -> Bool {
  opaque

  claim if result { amendment.may_hold_back() }

  spec_is_unreviewed_cut(amendment, history, board)
    or (proposal.keeps is not none and spec_is_rejected_cancellation(amendment, history))
    or shares_rejected_field(amendment, proposal, history)
}

// ## Unreviewed cut

// Whether this is an urgent change whose later review is open, and is for the board.
fn is_unreviewed_cut(amendment: Amendment, history: History, board: Board) -> Bool {
  claim result == spec_is_unreviewed_cut(amendment, history, board)

  if not amendment.filing.is_urgent or amendment.closing is not none { return false }
  version = history.version(amendment.urgent_version(history))
  not amendment.chair_may_decide(board)
    or history.route_for(version.protocol, version.baseline) is :board
}

spec fn spec_is_unreviewed_cut(amendment: Amendment, history: History, board: Board) -> Bool {
  amendment.filing.is_urgent
    and amendment.closing is none
    and not amendment.is_cut_for_chair(history, board)
}

// ## Overtaken board

// Whether a newer version came before the last one that the board approved could start. That takes
// an urgent change, or a cancellation that an earlier release let the chair approve.
fn is_overtaken_board(history: History) -> Bool {
  claim result == spec_is_overtaken_board(history)

  number = last_board_version(history)
  if number == 0 { return false }
  start = history.version(number).starts_on
  history.versions[number..].any(newer => newer.starts_on < start or newer.calls_off(start))
}

spec fn spec_is_overtaken_board(history: History) -> Bool {
  versions = history.versions
  any at, approved in versions {
    approved.basis is :board
      and every newer in at + 1..versions.size { versions[newer].basis is not :board }
      and any newer in at + 1..versions.size {
        versions[newer].starts_on < approved.starts_on
          or (versions[newer].is_cancellation and versions[newer].starts_on == approved.starts_on)
      }
  }
}

// ## Waiting board version

// `last_approved` is the board's last version, whether or not it has started.
pub data WaitingBoardVersion { last_approved: Size = 0 }

// The versions after the one that a cancellation keeps are those that had yet to start when it was
// filed.
fn WaitingBoardVersion.covers(self, proposal: Proposal) -> Bool {
  claim result == @spec_covers(proposal)

  kept = proposal.keeps else return false
  @last_approved > kept
}

spec fn WaitingBoardVersion.spec_covers(self, proposal: Proposal) -> Bool {
  proposal.keeps is some(kept) and kept < @last_approved
}

// It's a cancellation, and a version that the board approved is newer than the one that it keeps.
spec fn keeps_version_before_board(proposal: Proposal, history: History) -> Bool {
  proposal.keeps is some(kept) and any_board_version_after(kept, history)
}

// ## Rejected cancellation

// Whether the board rejected this cancellation, and has approved no ordinary amendment since.
fn is_rejected_cancellation(amendment: Amendment, history: History) -> Bool {
  claim result == spec_is_rejected_cancellation(amendment, history)

  amendment.filing.proposal.is_cancellation()
    and board_rejected_onto(amendment) is some(onto)
    and last_board_version(history) <= onto
}

spec fn spec_is_rejected_cancellation(amendment: Amendment, history: History) -> Bool {
  amendment.filing.proposal.keeps is not none
    and not amendment.filing.is_urgent
    and amendment.closing is some(closing)
    and closing.outcome is :rejected(:board)
    and amendment.votes.get(closing.by) is some(deciding)
    and not any_board_version_after(deciding.onto, history)
}

// ## Rejected field

// `onto` has the fields of the amendments that the board has rejected, each with the version that
// was the latest at its last rejection.
pub data RejectedField { onto: Map<Field, Size> = Map() }

fn RejectedField.covers(self, proposal: Proposal, history: History) -> Bool {
  claim result == @spec_covers(proposal, history)

  history.changes_in(proposal).any(field => {
    @onto.get(field) is some(onto) and not has_board_change_after(onto, field, history)
  })
}

spec fn RejectedField.spec_covers(self, proposal: Proposal, history: History) -> Bool {
  any field: Field {
    history.is_changed_by(field, proposal)
      and @onto.get(field) is some(onto)
      and not spec_has_board_change_after(onto, field, history)
  }
}

// The board rejected the amendment, and has approved no change since to a field that both change.
spec fn shares_rejected_field(amendment: Amendment, proposal: Proposal, history: History) -> Bool {
  any field: Field {
    history.is_changed_by(field, proposal)
      and rejection_of(field, amendment, history) is some(onto)
      and not spec_has_board_change_after(onto, field, history)
  }
}

// Whether the board approved an ordinary amendment to the field after the version `number`. Its
// version differs from the one before in just the fields that it changed.
fn has_board_change_after(number: Size, field: Field, history: History) -> Bool {
  claim result == spec_has_board_change_after(number, field, history)

  for at in max(number, 1)..history.versions.size {
    (was, now) = (history.versions[at - 1], history.versions[at])
    if now.basis is :board and merge.differs(was.protocol, now.protocol, field) { return true }
  }

  false
}

spec fn spec_has_board_change_after(number: Int, field: Field, history: History) -> Bool {
  any at in 1..history.versions.size {
    at >= number
      and history.versions[at].basis is :board
      and merge.differs(history.versions[at - 1].protocol, history.versions[at].protocol, field)
  }
}

fn last_rejections(amendments: [Amendment], history: History) -> Map<Field, Size> {
  claim has_last_rejections(result, amendments, history)

  var found = Map<Field, Size>()
  for done, amendment in amendments {
    invariant has_last_rejections(found, amendments[..done], history)

    onto = board_rejected_onto(amendment) else continue
    raise_each(edit found, history.changes_in(amendment.filing.proposal), onto)
  }

  found
}

fn raise_each(edit found: Map<Field, Size>, fields: [Field], onto: Size) {
  claim every field: Field {
    found.get(field)
      == if fields.has(field) {
        some(max((old found).get(field) else onto, onto))
      } else {
        (old found).get(field)
      }
  }

  for field in fields { found[field] = max(found.get(field) else onto, onto) }
}

spec fn has_last_rejections(
  found: Map<Field, Size>,
  amendments: [Amendment],
  history: History,
) -> Bool {
  every field: Field {
    (every amendment in amendments {
      if rejection_of(field, amendment, history) is some(onto) {
        found.get(field) is some(last) and onto <= last
      }
    })
      and if found.get(field) is some(last) {
        any amendment in amendments { rejection_of(field, amendment, history) == last }
      }
  }
}

// If this ordinary amendment changed the field and the board rejected it, the latest version then.
spec fn rejection_of(field: Field, amendment: Amendment, history: History) -> Size? {
  closing = try amendment.closing
  if amendment.filing.is_urgent or closing.outcome is not :rejected(:board) { return none }
  if not history.is_changed_by(field, amendment.filing.proposal) { return none }
  amendment.votes.get(closing.by)?.onto
}

// ## What several holds ask

// The version of the last ordinary amendment that the board approved, or 0 if there's none.
fn last_board_version(history: History) -> Size {
  claim result == 0 or history.versions.get(result - 1)?.basis is some(:board)
  claim every number: Size {
    (result > number) == any_board_version_after(number, history)
  }

  at = history.versions.find_last_where(version => version.basis is :board) else return 0
  at + 1
}

// The board approved an ordinary amendment after the version `number`.
spec fn any_board_version_after(number: Int, history: History) -> Bool {
  any at, version in history.versions { at >= number and version.basis is :board }
}

// If the board rejected this ordinary amendment, the version that was the latest then. That orders
// it among the approvals exactly, as the clock might not.
fn board_rejected_onto(amendment: Amendment) -> Size? {
  closing = try amendment.closing
  if amendment.filing.is_urgent or closing.outcome is not :rejected(:board) { return none }
  (amendment.votes.get(closing.by) else panic("a rejection has its deciding vote")).onto
}
