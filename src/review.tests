import ./samples { driving_for, march, paying, sample, sample_with }

// A study whose first version is the sample. Ann writes its amendments, and Cy chairs its board.
type Meeting { history: History, board: Board }

fn board_of(names: Str) -> Board {
  Board { members: Set.of(names.words().map(name => "{name}")), chair: "cy" }
}

fn meeting_of(names: Str) -> Meeting {
  var history = History.new()
  history.approve(Proposal { based_on: 0, protocol: sample() }, 1, :board, march(1))
  Meeting { history, board: board_of(names) }
}

fn filing(protocol: Protocol, based_on: Size = 1) -> Filing {
  proposal = Proposal { based_on, protocol }
  Filing { number: 2, author: "ann", at: march(2).start_of_day(), summary: "", proposal }
}

fn Meeting.file(edit self, protocol: Protocol) -> Amendment {
  file(edit @history, filing(protocol))
}

fn Meeting.vote(
  edit self,
  edit amendment: Amendment,
  voter: Str,
  decision: Decision = :approve,
  onto: Size = 1,
) -> Outcome? {
  vote = Vote { decision, onto, comment: "", at: march(2).start_of_day() }
  amendment.vote(edit @history, @board, Holds {}, voter, vote)
  amendment.closing?.outcome
}

expect ["cy", "cy di", "cy di ed", "cy di ed flo", "cy di ed flo gus"].map(
  it => board_of(it).quorum()
) == [2, 2, 2, 3, 3]

test "the chair alone decides a small amendment, once" {
  var meeting = meeting_of("cy di ed"), small = meeting.file(driving_for(110))
  expect meeting.vote(edit small, "di") fails :chair_only
  expect meeting.vote(edit small, "zed") fails :not_on_board

  (decision, outcome, versions) = each(
    (Decision.approve, Outcome.approved(:chair), 2),
    (Decision.reject, Outcome.rejected(:chair), 1),
  )
  expect meeting.vote(edit small, "cy", decision) == outcome
  expect meeting.vote(edit small, "cy") fails :closed
  expect small.withdraw("ann", Moment.epoch()) fails :closed
  expect (meeting.history.latest(), meeting.history.baseline) == (versions, 1)
}

test "a large amendment needs a quorum of different people" {
  var meeting = meeting_of("cy di ed flo"), large = meeting.file(driving_for(130))
  for voter in ["cy", "cy", "di", "di"] { expect meeting.vote(edit large, voter) is none }
  expect meeting.vote(edit large, "ed") == :approved(:board)
  expect meeting.history.baseline == 2
}

test "the board rejects once a quorum is out of reach, and the baseline stays" {
  var meeting = meeting_of("cy di ed flo"), large = meeting.file(driving_for(130))
  expect meeting.vote(edit large, "di") is none
  expect meeting.vote(edit large, "ed", :reject) is none
  expect meeting.vote(edit large, "di", :reject) == :rejected(:board)
  expect (meeting.history.latest(), meeting.history.baseline) == (1, 1)
}

test "a chair with no board can't approve a large amendment" {
  var meeting = meeting_of("cy"), large = meeting.file(driving_for(130))
  expect meeting.vote(edit large, "cy") is none
}

test "a vote lapses when its voter leaves the board" {
  var meeting = meeting_of("cy di ed"), large = meeting.file(driving_for(130))
  expect meeting.vote(edit large, "di") is none
  meeting.board = board_of("cy ed flo")
  expect meeting.vote(edit large, "ed") is none
  expect meeting.vote(edit large, "flo") == :approved(:board)
}

test "a vote lapses when another version comes first" {
  var meeting = meeting_of("cy di ed")
  var large = meeting.file(driving_for(130)), small = meeting.file(paying(5_500))
  expect meeting.vote(edit large, "di") is none
  expect meeting.vote(edit small, "cy") == :approved(:chair)

  expect meeting.vote(edit large, "ed") fails :stale_vote
  expect meeting.vote(edit large, "ed", onto: 2) is none
  expect meeting.vote(edit large, "di", onto: 2) == :approved(:board)
  expect meeting.history.version(3).protocol.payment.base_cents == 5_500
}

test "the chair can refer a small amendment to the board, and can't take it back" {
  var meeting = meeting_of("cy di ed"), small = meeting.file(driving_for(110))
  expect meeting.vote(edit small, "cy", :refer) is none
  expect meeting.vote(edit small, "di", :refer) fails :chair_only
  expect meeting.vote(edit small, "cy") is none
  expect meeting.vote(edit small, "di") == :approved(:board)
}

test "a small amendment goes to the board if there's no chair, or its author now has the chair" {
  var meeting = meeting_of("ann di ed"), small = meeting.file(driving_for(110))
  meeting.board.chair = if each(true, false) { some("ann") } else { none }
  expect meeting.vote(edit small, "ann") fails :own_amendment
  expect meeting.vote(edit small, "di") is none
  expect meeting.vote(edit small, "ed") == :approved(:board)
}

test "an approved amendment waits for its date, and the next one waits for it" {
  var meeting = meeting_of("cy di ed"), dated = filing(paying(5_500))
  dated.proposal.not_before = march(20)
  var first = file(edit meeting.history, dated), second = meeting.file(driving_for(110))
  expect meeting.vote(edit first, "cy") == :approved(:chair)
  expect meeting.vote(edit second, "cy", onto: 2) == :approved(:chair)
  expect meeting.history.versions.map(it => it.starts_on) == [march(1), march(20), march(20)]
}

test "a withdrawn amendment takes no votes" {
  var meeting = meeting_of("cy di ed"), small = meeting.file(driving_for(110))
  small.withdraw("ann", Moment.epoch())
  expect meeting.vote(edit small, "cy") fails :closed
}

test "a proposal has to be sound, change something, and start from a version that exists" {
  var history = meeting_of("cy").history
  expect file(
    edit history,
    filing(sample_with(it => it.recruitment.min_age = 61)),
  ) fails :empty_age_range
  expect file(edit history, filing(sample())) fails :no_change
  expect file(edit history, filing(paying(1), based_on: 2)) fails :unknown_base
  expect file(edit history, filing(paying(1), based_on: 0)) fails :conflict
}

test "a proposal can't wait for more than 366 days" {
  var history = meeting_of("cy").history
  var late = filing(paying(1))
  late.proposal.not_before = march(2).plus_days(366)
  _ = file(edit history, late)
  late.proposal.not_before = march(2).plus_days(367)
  expect file(edit history, late) fails :too_far_ahead
}

fn Meeting.file_urgent(edit self, protocol: Protocol) -> Amendment {
  file(edit @history, Filing { ..filing(protocol), number: 9, is_urgent: true })
}

test "a small urgent change takes effect first, and the chair reviews it afterward" {
  var meeting = meeting_of("cy di ed"), cut = meeting.file_urgent(driving_for(90))
  expect meeting.history.governing(march(2)) == 2
  expect cut.withdraw("ann", Moment.epoch()) fails :in_effect
  expect meeting.vote(edit cut, "cy") == :approved(:chair)
  expect (meeting.history.latest(), meeting.history.baseline) == (2, 1)
}

test "a large urgent change becomes the baseline only if the board approves it" {
  var meeting = meeting_of("cy di ed"), cut = meeting.file_urgent(driving_for(70))
  decision = each(Decision.approve, Decision.reject)
  expect meeting.vote(edit cut, "cy", decision) is none
  expect meeting.vote(edit cut, "di", decision) is not none
  expect meeting.history.baseline == if decision is :approve { 2 } else { 1 }
  expect meeting.history.governing(march(31)) == 2
}

test "approving an urgent change late doesn't take the baseline back" {
  var meeting = meeting_of("cy di ed"), cut = meeting.file_urgent(driving_for(70))
  meeting.history.approve(Proposal { based_on: 2, protocol: driving_for(72) }, 3, :board, march(2))
  expect meeting.vote(edit cut, "cy") is none
  expect meeting.vote(edit cut, "di") == :approved(:board)
  expect meeting.history.baseline == 3
}

test "small urgent cuts that together cross a limit are reviewed by the board" {
  var meeting = meeting_of("cy di ed"), first = meeting.file_urgent(driving_for(85))
  if each(true, false) { expect meeting.vote(edit first, "cy") == :approved(:chair) }

  var second = file(edit meeting.history, Filing {
    ..filing(driving_for(75), based_on: 2),
    number: 10,
    is_urgent: true,
  })

  decision = each(Decision.approve, Decision.reject)
  expect meeting.vote(edit second, "cy", decision, onto: 2) is none
  expect meeting.vote(edit second, "di", decision, onto: 2)
    == if decision is :approve { Outcome.approved(:board) } else { Outcome.rejected(:board) }
}

test "on a board of one or two, the chair's rejection doesn't close a large urgent change" {
  var meeting = meeting_of(each("cy", "cy di")), cut = meeting.file_urgent(driving_for(70))
  expect meeting.vote(edit cut, "cy", :reject) is none

  meeting.board = board_of("cy di")
  expect meeting.vote(edit cut, "di", each(Decision.approve, Decision.reject)) == :rejected(:board)
}

test "on a board of two, the chair can't reject alone what they referred" {
  var meeting = meeting_of("cy di"), small = meeting.file(driving_for(110))
  expect meeting.vote(edit small, "cy", :refer) is none
  expect meeting.vote(edit small, "cy", :reject) is none
}

test "an author who has joined the board isn't waited for, since they can't vote" {
  var meeting = meeting_of("ann cy di"), cut = meeting.file_urgent(driving_for(70))
  expect meeting.vote(edit cut, "cy") is none
  expect meeting.vote(edit cut, "di", :reject) == :rejected(:board)
}
