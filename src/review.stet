// An amendment, from its filing until the chair or the board decides it.
import time
import server/store
import ./history { History, Proposal, Route, Version }
import ./holds { Holds }
import ./protocol { Protocol }
import ./refusal { Refusal }

// The people who sit on the board now, by account id. `members` includes the chair.
pub data Board { members: Set<Text>, chair: Text? }

pub fn Board.quorum(self) -> Int {
  claim result >= 2 and result * 2 > @members.size
  claim result == 2 or (result - 1) * 2 <= @members.size

  max(@members.size / 2 + 1, 2)
}

// The chair can refer a small amendment to the full board.
pub type Decision = approve | reject | refer

// `onto` is the version into which the voter saw the amendment merged.
pub data Vote { decision: Decision, onto: Size, comment: Text, at: Moment }

pub type Outcome = approved(Route) | rejected(Route) | withdrawn

// `by` withdrew the amendment, or cast the deciding vote.
pub data Closing { outcome: Outcome, by: Text, at: Moment }

// An urgent amendment takes effect as it's filed, and is reviewed afterward.
pub data Filing {
  number: Size,
  author: Text,
  at: Moment,
  summary: Text,
  proposal: Proposal,
  is_urgent: Bool = false,
}

// A halt stops the study at once, so it's exempt from the quota, and may use the store's reserve.
pub fn Filing.is_halt(self) -> Bool { @is_urgent and @proposal.protocol.sessions.is_empty() }

// What was filed never changes, so a vote can't come to stand for something else.
pub type Amendment {
  pub readonly filing: Filing,
  pub readonly votes: Map<Text, Vote> = Map(),  // each voter's latest
  pub readonly is_referred: Bool = false,
  pub readonly closing: Closing? = none,
}

pub Amendment is store.Row

pub fn file(edit history: History, take filing: Filing) -> Amendment {
  spec filed = old filing
  claim if succeeds { identical(result, Amendment { filing: filed }) }
  claim if succeeds and filed.is_urgent {
    history.adds_urgent_to(old history, filed.proposal, filed.number)
      and history.adds_reduction_to(old history, time.date(filed.at))
      and history.keeps_terms_of(old history)
      and history.keeps_safeguards_of(old history, time.date(filed.at))
  } else {
    identical(history, old history)
  }

  claim succeeds == may_file(filed, old history)

  check_filing(history, filing)
  if filing.is_urgent {
    history.apply_urgent(filing.proposal, filing.number, time.date(filing.at))
  } else {
    _ = history.merged(filing.proposal)  // It's refused if it could never be approved.
  }

  Amendment { filing }
}

fn check_filing(history: History, filing: Filing) {
  Proposal { based_on, protocol, not_before, keeps } = filing.proposal
  if protocol.flaw() is some(flaw) { fail flaw }
  if based_on > history.latest() { fail Refusal.unknown_base }

  // A cancellation may change no field, and still call off something before the latest version.
  if based_on > 0 and keeps is none and history.changes_in(filing.proposal).is_empty() {
    fail Refusal.no_change
  }

  // Every later approval waits for this date too, so a mistyped year would freeze the study.
  if not_before is some(date) and time.days_between(time.date(filing.at), date) > 366 {
    fail Refusal.too_far_ahead
  }
}

spec fn may_file(filing: Filing, history: History) -> Bool {
  Proposal { based_on, protocol, not_before, keeps } = filing.proposal
  today = time.date(filing.at)
  if based_on > history.versions.size or protocol.flaw() is not none { return false }
  if based_on > 0 and keeps is none and protocol == history.versions[based_on - 1].protocol {
    return false
  }

  if not_before is some(date) and time.days_between(today, date) > 366 { return false }
  if filing.is_urgent { return history.allows_urgent(filing.proposal, today) }
  history.merged(filing.proposal) returns _
}

// Whatever is waiting to start, a study that has a session today can be halted.
pub proof fn a_halt_is_always_open(filing: Filing, history: History) {
  require filing.is_urgent, filing.proposal.not_before is none
  require history.governs(filing.proposal.based_on, time.date(filing.at))

  spec running = history.versions[filing.proposal.based_on - 1].protocol.value
  claim if running.flaw() is none
      and running.sessions.size > 0
      and filing.proposal.protocol == Protocol { ..running, sessions: Map(), distractions: Map() } {
    may_file(filing, history)
  }
}

pub fn Amendment.withdraw(edit self, by: Str, at: Moment) {
  claim succeeds == ((old @closing) is none and not @filing.is_urgent)
  claim if succeeds { @closing?.outcome is some(:withdrawn) } else { @closing == old @closing }
  claim identical(self, Amendment { ..old self, closing: @closing })

  if @closing is not none { fail Refusal.closed }
  if @filing.is_urgent { fail Refusal.in_effect }
  @closing = Closing { outcome: :withdrawn, by, at }
}

// Where an open amendment stands. It's worked out afresh each time, since an amendment that was
// small when it was filed may not be once a parallel one has been approved.
pub data Standing { protocol: Protocol, onto: Size, baseline: Size }

pub fn Amendment.standing(self, history: History) -> Standing {
  if @filing.is_urgent {
    Version { protocol, baseline, .. } = history.version(@urgent_version(history))
    return Standing { protocol: protocol.value, onto: @filing.proposal.based_on, baseline }
  }

  protocol = history.merged(@filing.proposal)
  Standing { protocol, onto: history.latest(), baseline: history.baseline }
}

pub fn Amendment.route(
  self,
  standing: Standing,
  history: History,
  board: Board,
  holds: Holds,
) -> Route {
  if not @chair_may_decide(board) { return :board }
  if not @filing.is_urgent and holds.covers(@filing.proposal, history) { return :board }
  history.route_for(standing.protocol, standing.baseline)
}

pub fn Amendment.chair_may_decide(self, board: Board) -> Bool {
  not @is_referred and board.chair is some(chair) and chair != @filing.author
}

// Whether this could be the cause of a hold, now or later. holds.stet is only given these.
pub fn Amendment.may_hold_back(self) -> Bool {
  if @filing.is_urgent { @closing is none } else { @closing?.outcome is some(:rejected(:board)) }
}

pub fn Amendment.urgent_version(self, history: History) -> Size {
  history.made_by(@filing.number) else panic("an urgent amendment became a version as it was filed")
}

// A vote lapses when its voter leaves the board, or when another version comes first.
pub fn Amendment.count(self, decision: Decision, onto: Size, board: Board) -> Int {
  board.members.count(member => {
    member != @filing.author
      and @votes.get(member) is some(vote)
      and vote.decision == decision
      and vote.onto == onto
  })
}

// Records the vote. If it decides the amendment, this closes it and adds any new version.
pub fn Amendment.vote(
  edit self,
  edit history: History,
  board: Board,
  holds: Holds,
  voter: Str,
  vote: Vote,
) {
  claim succeeds
    == (board.members.has(voter)
      and voter != @filing.author
      and (old @closing) is none
      and (old self).is_open_onto(vote.onto, old history)
      and not (old history).is_outdated(@filing.proposal, time.date(vote.at))
      and if vote.decision is :refer or (old self).is_for_chair(old history, board, holds) {
        board.chair == voter
      })

  claim identical(@filing, old @filing)
  claim if fails {
    identical(self, old self) and identical(history, old history)
  }

  // The vote is recorded as its voter's, and a referral is never taken back.
  claim if succeeds {
    @votes.get(voter) == vote
      and every other: Text {
        other == voter or @votes.get(other) == (old @votes).get(other)
      }
      and @is_referred == (old @is_referred or vote.decision is :refer)
      and if @closing is some(closing) { closing.by == voter }
  }

  // The chair decides alone just what's for the chair, and the board decides the rest.
  claim if succeeds {
    outcome = @closing?.outcome
    if (old self).is_for_chair(old history, board, holds) {
      board.chair == voter and match vote.decision {
        :approve => outcome is some(:approved(:chair))
        :reject => outcome is some(:rejected(:chair))
        :refer => outcome is none
      }
    } else if @has_quorum(vote.onto, board) {
      outcome is some(:approved(:board))
    } else if @is_blocked(vote.onto, board) {
      outcome is some(:rejected(:board))
    } else {
      outcome is none
    }
  }

  // However small the board is, nobody closes alone what isn't for the chair.
  claim if succeeds
      and @closing is not none
      and not (old self).is_for_chair(old history, board, holds) {
    board.members.count(member => @has_taken_a_side(member, vote.onto)) >= 2
  }

  // It isn't left open once two or more have voted, and nobody else can.
  claim if succeeds
      and board.members.count(member => @has_taken_a_side(member, vote.onto)) >= 2
      and every member in board.members {
        member == @filing.author or @has_taken_a_side(member, vote.onto)
      }
      and not (old self).is_for_chair(old history, board, holds) {
    @closing is not none
  }

  // An approval adds the amendment's version, unless it's urgent and has one. Nothing else adds
  // any.
  claim if succeeds and not @filing.is_urgent and @closing?.outcome is some(:approved(route)) {
    history.adds_one_to(old history)
      and history.versions.last() is some(added)
      and added.amendment == @filing.number
      and added.baseline == (old history).baseline
      and match route {
        :board => added.basis is :board and history.baseline == history.latest()
        :chair => added.basis is :chair and history.baseline == (old history).baseline
      }
  } else {
    identical(history.versions, (old history).versions)
  }

  // The chair alone closes the later review of an urgent change only if it's within the limits.
  // That leaves the baseline as it was, so a run of small cuts is measured as a whole.
  claim if succeeds and @filing.is_urgent {
    match @closing?.outcome {
      some(:approved(:chair) | :rejected(:chair)) =>
        @is_small_cut(old history) and identical(history, old history)
      some(:approved(:board)) => history.made_by(@filing.number) is some(number)
        and history.baseline == max((old history).baseline, number)
      else => identical(history, old history)
    }
  }

  // Without a new version, the baseline only moves when a quorum approves an urgent change.
  claim if history.latest() == (old history).latest()
      and history.baseline != (old history).baseline {
    @filing.is_urgent
      and history.baseline > (old history).baseline
      and history.version(history.baseline).amendment == @filing.number
      and @has_quorum(@filing.proposal.based_on, board)
  }

  // A version is added only by a quorum, or by the chair within the limits of the board's last one.
  claim if history.latest() > (old history).latest() and history.versions.last() is some(added) {
    (old history).is_clean_merge(@filing.proposal, added.protocol)
      and (old history).is_first_day_for(@filing.proposal, time.date(vote.at), added.starts_on)
      and if history.baseline == (old history).baseline {
        board.chair == voter
          and vote.decision is :approve
          and not @is_referred
          and (old history).is_near_version(added.protocol, history.baseline)
      } else {
        history.baseline == history.latest() and @has_quorum((old history).latest(), board)
      }
  }

  // An approved cancellation calls off all that was waiting, and changes no day that has begun.
  claim if succeeds
      and @filing.proposal.keeps is not none
      and not @filing.is_urgent
      and @closing?.outcome is some(:approved(_)) {
    history.cancels_waiting_in(old history, time.date(vote.at))
  }

  if not board.members.has(voter) { fail Refusal.not_on_board }
  if voter == @filing.author { fail Refusal.own_amendment }
  if @closing is not none { fail Refusal.closed }

  standing = @standing(history)
  is_outdated = history.is_outdated(@filing.proposal, time.date(vote.at))

  // An outdated cancellation has no review to read again, so a vote on its last one isn't stale.
  if vote.onto != standing.onto and not (is_outdated and vote.onto == @filing.proposal.based_on) {
    fail Refusal.stale_vote
  }

  route = @route(standing, history, board, holds)
  if (route is :chair or vote.decision is :refer) and board.chair != voter {
    fail Refusal.chair_only
  }

  if is_outdated { fail Refusal.outdated }

  @votes[voter] = vote
  if vote.decision is :refer { @is_referred = true }

  proof sides_add_up(self, vote.onto, board)
  outcome = @outcome_after(vote, route, board) else return
  if @filing.is_urgent {
    // A rejection leaves the lighter version in effect (NOTES.md).
    if outcome is :approved(:board) { history.ratify(@urgent_version(history)) }
  } else if outcome is :approved(_) {
    history.approve(@filing.proposal, @filing.number, route, time.date(vote.at))
  }

  @closing = Closing { outcome, by: voter, at: vote.at }
}

// The board has rejected an amendment once so many are against it that the rest are no quorum. On a
// small board one person is that many, so it also waits for a second to vote.
fn Amendment.outcome_after(self, vote: Vote, route: Route, board: Board) -> Outcome? {
  if route is :chair {
    return match vote.decision {
      :approve => :approved(:chair)
      :reject => :rejected(:chair)
      :refer => none
    }
  }

  (in_favor, against) = (@count(:approve, vote.onto, board), @count(:reject, vote.onto, board))
  if in_favor + against < 2 { return none }
  if in_favor >= board.quorum() { return :approved(:board) }

  may_vote = board.members.size - if board.members.has(@filing.author) { 1 } else { 0 }
  if may_vote - against < board.quorum() { return :rejected(:board) }
  none
}

// Someone who read the amendment as it merges into the version `onto` is voting on the right thing.
spec fn Amendment.is_open_onto(self, onto: Int, history: History) -> Bool {
  if @filing.is_urgent { return onto == @filing.proposal.based_on }
  onto == history.latest() and history.merged(@filing.proposal) returns _
}

pub spec fn Amendment.is_for_chair(self, history: History, board: Board, holds: Holds) -> Bool {
  if @filing.is_urgent { return @is_cut_for_chair(history, board) }
  history.merged(@filing.proposal) returns study
    and history.is_near_version(study, history.baseline)
    and not holds.spec_covers(@filing.proposal, history)
    and @is_open_to_chair(board)
}

pub spec fn Amendment.is_cut_for_chair(self, history: History, board: Board) -> Bool {
  @is_small_cut(history) and @is_open_to_chair(board)
}

spec fn Amendment.is_open_to_chair(self, board: Board) -> Bool {
  not @is_referred and board.chair is some(chair) and chair != @filing.author
}

// This urgent change's version is within the limits of the baseline of the day that it was filed.
spec fn Amendment.is_small_cut(self, history: History) -> Bool {
  history.made_by(@filing.number) is some(number)
    and history.versions.get(number - 1) is some(version)
    and history.is_near_version(version.protocol, version.baseline)
}

spec fn Amendment.has_taken_a_side(self, member: Text, onto: Int) -> Bool {
  member != @filing.author
    and @votes.get(member) is some(vote)
    and vote.onto == onto
    and vote.decision is :approve | :reject
}

proof fn sides_add_up(amendment: Amendment, onto: Int, board: Board) {
  spec sides = board.members.count(member => amendment.has_taken_a_side(member, onto))
  spec author = amendment.filing.author
  claim sides
    == amendment.voters_for(:approve, onto, board) + amendment.voters_for(:reject, onto, board)
  claim if every member in board.members {
    member == author or amendment.has_taken_a_side(member, onto)
  } {
    sides == board.members.size - if board.members.has(author) { 1 } else { 0 }
  }
}

// Most of the board, and not one person alone, approved this as it merges into the version `onto`.
spec fn Amendment.has_quorum(self, onto: Int, board: Board) -> Bool {
  is_quorum(@voters_for(:approve, onto, board), board)
}

// Two people have voted, someone is against this, and the others who may vote would be no quorum.
spec fn Amendment.is_blocked(self, onto: Int, board: Board) -> Bool {
  against = @voters_for(:reject, onto, board)
  may_vote = board.members.size - if board.members.has(@filing.author) { 1 } else { 0 }
  against > 0
    and against + @voters_for(:approve, onto, board) >= 2
    and not is_quorum(may_vote - against, board)
}

spec fn is_quorum(people: Int, board: Board) -> Bool {
  people >= 2 and people * 2 > board.members.size
}

spec fn Amendment.voters_for(self, decision: Decision, onto: Int, board: Board) -> Int {
  board.members.count(member => {
    member != @filing.author
      and @votes.get(member) is some(vote)
      and vote.decision == decision
      and vote.onto == onto
  })
}
