// Adding a study, and filing and deciding its amendments.
part of state

// Returns the new study's id.
pub fn State.add_study(edit self, edit tx: Tx, title: Title) -> Text {
  @check_researcher(tx)
  id = tx.new_id()
  @studies.insert(id, Study { title, history: History.new() })
  id
}

// Returns the new amendment's number.
pub fn State.file(
  edit self,
  tx: Tx,
  id: Str,
  summary: Str,
  take proposal: Proposal,
  is_urgent: Bool,
) -> Int {
  // The caller's proposal is filed under a new number, dated now, and all of the outcome is saved.
  claim if succeeds {
    (old @amendments).row((id, result)) is none
      and (old @studies).row(id) is some(was)
      and after_filing(was.history, Filing {
        number: result,
        author: tx.user_id,
        at: tx.now,
        summary,
        proposal: old proposal,
        is_urgent,
      }) returns (filed, history)
      and identical(@amendments.row((id, result)), some(filed))
      and @studies.row(id) is some(now)
      and identical(now.history, history)
  }

  @check_researcher(tx)
  var study = error.found(@studies.get(id))
  number = @amendments.count_under(id) + 1
  filing = Filing { number, author: tx.user_id, at: tx.now, summary, proposal, is_urgent }
  is_halt = filing.is_halt()
  @amendments.insert((id, number), review.file(edit study.history, filing))
  if is_urgent {
    if is_halt { study.room_for_halt = none } else { study.make_room(tx.now) }
    @studies.put(id, study)
  }

  number
}

// Returns the new amendment's number.
pub fn State.file_cancellation(edit self, tx: Tx, id: Str, summary: Str) -> Int {
  // It proposes today's protocol onto the stored versions, and changes none of them.
  claim if succeeds {
    (old @studies).row(id) is some(study)
      and identical(@studies.row(id), some(study))
      and study.history.has_waiting(time.date(tx.now))
      and @amendments.row((id, result)) is some(filed)
      and filed.closing is none
      and not filed.filing.is_urgent
      and study.history.is_fresh_cancellation(filed.filing.proposal, time.date(tx.now))
  }

  @check_researcher(tx)
  proposal = error.found(@studies.get(id)).history.cancellation(time.date(tx.now))
  @file(tx, id, summary, proposal, false)
}

pub fn State.vote(edit self, tx: Tx, id: Str, number: Int, vote: Vote) {
  // The caller votes, now, before the board as it's stored, and all of the outcome is saved.
  proved require vote.at == tx.now
  claim if (old @studies).row(id) is some(was)
      and (old @amendments).row((id, number)) is some(open)
      and after_vote(
        open,
        was.history,
        (old self).board(),
        (old self).holds(id, was.history),
        tx.user_id,
        vote,
      ) returns (voted, history) {
    succeeds
      and identical(@amendments.row((id, number)), some(voted))
      and @studies.row(id) is some(now)
      and identical(now.history, history)
  } else {
    fails
  }

  // The chair alone neither overturns the board nor gets ahead of it.
  claim if succeeds
      and @amendments.row((id, number)) is some(voted)
      and voted.closing?.outcome is some(:approved(:chair) | :rejected(:chair))
      and not voted.filing.is_urgent {
    (old @studies).row(id) is some(was)
      and not (old self).is_held(id, voted.filing.proposal, was.history)
  }

  // Whatever the holds say, the chair alone starts nothing before the date of the board's last
  // version, and calls off no version of the board's that's in the timeline.
  claim if succeeds
      and @amendments.row((id, number)) is some(voted)
      and voted.closing?.outcome is some(:approved(:chair))
      and not voted.filing.is_urgent {
    (old @studies).row(id) is some(was)
      and @studies.row(id)?.history.versions.last() is some(added)
      and was.history.board_starts_by(added.starts_on)
      and if voted.filing.proposal.keeps is not none {
        was.history.board_starts_by(time.date(tx.now))
          and not was.history.has_board_version_waiting(time.date(tx.now))
      }
  }

  var study = error.found(@studies.get(id)), amendment = error.found(@amendments.get((id, number)))
  holds = @holds(id, study.history)
  amendment.vote(edit study.history, @board(), holds, tx.user_id, vote)
  @amendments.put((id, number), amendment)

  // A study's row has all of its versions, so it's only written by the deciding vote.
  if amendment.closing is not none {
    study.make_room(tx.now)
    @studies.put(id, study)
  }
}

// Any researcher may withdraw an amendment, since its author may have left.
pub fn State.withdraw(edit self, tx: Tx, id: Str, number: Int) {
  @check_researcher(tx)
  var amendment = error.found(@amendments.get((id, number)))
  amendment.withdraw(tx.user_id, tx.now)
  @amendments.put((id, number), amendment)
}

// `history` is the study's.
fn State.holds(self, id: Str, history: History) -> Holds {
  claim every proposal: Proposal {
    result.spec_covers(proposal, history) == @is_held(id, proposal, history)
  }

  keys = @amendments.all_with_key(it => it.holding, id).keys()
  holding = keys.map(key => @amendments.get(key) else panic("an index only has rows that exist"))
  prove every key in keys { key.0 == id }
  prove every number: Int {
    if @amendments.row((id, number)) is some(other) and other.may_hold_back() {
      keys.has((id, number))
    }
  }

  holds_from(holding, history, @board())
}

// One of the holds applies to this proposal, by the study's stored amendments.
spec fn State.is_held(self, id: Str, proposal: Proposal, history: History) -> Bool {
  is_held_by_versions(proposal, history) or any number: Int {
    @amendments.row((id, number)) is some(other) and is_held_by(other, proposal, history, @board())
  }
}

// A claim can't call a function that edits its arguments, so it calls these.
fn after_vote(
  take amendment: Amendment,
  take history: History,
  board: Board,
  holds: Holds,
  voter: Str,
  vote: Vote,
) -> (Amendment, History) {
  amendment.vote(edit history, board, holds, voter, vote)
  (amendment, history)
}

fn after_filing(take history: History, filing: Filing) -> (Amendment, History) {
  amendment = review.file(edit history, filing)
  (amendment, history)
}
