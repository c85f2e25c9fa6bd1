// What keeps a study's ordinary amendments from the chair, however small they are. It's worked out
// from the study's record each time, so it covers amendments that were filed earlier too.
import ./history { History, Proposal }
import ./merge { Field }
import ./review { Amendment, Board }

// `rejected_onto` has the fields of the amendments that the board has rejected, each with the
// version that was the latest at its last rejection.
pub data Holds {
  covers_all: Bool = false,
  covers_cancellations: Bool = false,
  rejected_onto: Map<Field, Size> = Map(),
}

pub fn holds_from(amendments: [Amendment], history: History, board: Board) -> Holds {
  claim every proposal: Proposal {
    result.keeps_for_board(proposal, history)
      == (history.spec_is_board_overtaken()
        or history.would_call_off_board(proposal)
        or any amendment in amendments { amendment.holds_back(proposal, history, board) })
  }

  covers_all =
    history.is_board_overtaken() or amendments.any(it => it.is_cut_awaiting_board(history, board))
  covers_cancellations = amendments.any(it => it.is_last_word_on_cancelling(history))
  Holds { covers_all, covers_cancellations, rejected_onto: last_rejections(amendments, history) }
}

fn last_rejections(amendments: [Amendment], history: History) -> Map<Field, Size> {
  claim has_last_rejections(result, amendments, history)

  var found = Map<Field, Size>()
  for done, amendment in amendments {
    invariant has_last_rejections(found, amendments[..done], history)

    onto = amendment.board_rejected_onto() else continue
    raise_each(edit found, history.changes_in(amendment.filing.proposal), onto)
  }

  found
}

fn raise_each(edit found: Map<Field, Size>, fields: [Field], onto: Size) {
  claim every field: Field {
    found.get(field)
      == if fields.has(field) {
        some(max((old found).get(field) else onto, onto))
      } else {
        (old found).get(field)
      }
  }

  for field in fields { found[field] = max(found.get(field) else onto, onto) }
}

spec fn has_last_rejections(
  found: Map<Field, Size>,
  amendments: [Amendment],
  history: History,
) -> Bool {
  every field: Field {
    (every amendment in amendments {
      if amendment.rejection_of(field, history) is some(onto) {
        found.get(field) is some(last) and onto <= last
      }
    })
      and if found.get(field) is some(last) {
        any amendment in amendments { amendment.rejection_of(field, history) == last }
      }
  }
}

pub fn Holds.covers(self, proposal: Proposal, history: History) -> Bool {
  claim result == @keeps_for_board(proposal, history)

  // The versions after the one that a cancellation keeps are those that have yet to start.
  if proposal.keeps is some(kept) and history.has_board_version_after(kept) { return true }
  if proposal.is_cancellation() and @covers_cancellations { return true }

  @covers_all or history.changes_in(proposal).any(field => {
    @rejected_onto.get(field) is some(onto) and not history.has_board_change_after(onto, field)
  })
}

pub spec fn Holds.keeps_for_board(self, proposal: Proposal, history: History) -> Bool {
  @covers_all
    or history.would_call_off_board(proposal)
    or (proposal.keeps is not none and @covers_cancellations)
    or any field: Field {
      history.is_changed_by(field, proposal)
        and @rejected_onto.get(field) is some(onto)
        and not history.spec_has_board_change_after(onto, field)
    }
}
