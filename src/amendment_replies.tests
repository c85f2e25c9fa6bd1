// Runs generated filings and votes through a State, and notes as each one happens what it keeps
// from the chair. The code has to work that out from what's stored.
import server/saved_state { Tx }
import ./samples { edited, night_study, on_day }
import ./state { Person, Role }

type Few = Int where 0 <= it <= 3
type Verdict = chair(Decision) | board_approves | board_rejects
data Change { drives_more: Bool, pays_more: Bool, recruits_more: Bool, wait_days: Few }

// `decide` picks an open amendment, counting back from the newest. `settle` files one, and has the
// board decide it. A cut of 3 is past the limits. `cancel` files a cancellation, and may have it
// decided.
type Step =
  | file(Change)
  | settle(Change, Bool)
  | cut(Few)
  | cancel(Verdict?)
  | decide(Few, Verdict)
  | next_day

// `board_starts_on` is the start of the last version that the board approved. `starts_on` has the
// start that reviewers were shown for each ordinary amendment that they approved.
type Run {
  state: State = State.new(),
  id: Text = "",
  today: Int = 0,
  amendments: Int = 0,
  referred: Set<Int> = Set(),
  board_starts_on: Date = on_day(0),
  is_board_overtaken: Bool = false,
  rejected_fields: Set<Text> = Set(),
  has_rejected_cancellation: Bool = false,
  starts_on: Map<Int, Date> = Map(),
}

fn Run.tx(self, user_id: Str) -> Tx {
  saved_state.fake_tx(user_id, on_day(@today).start_of_day(), 0)
}

fn Run.history(self) -> History { @state.study(@state.viewer("ann"), @id).history }

fn Run.reply(self, number: Int) -> AmendmentReply {
  amendment_reply(@state, @state.viewer("ann"), @id, number, on_day(@today))
}

// The amendments that can take a vote, newest first.
fn Run.open(self) -> List<AmendmentReply> {
  List.filled_by(@amendments, i => @reply(@amendments - i)).filter(it => it.review is not none)
}

fn Run.file(edit self, proposal: Proposal, is_urgent: Bool = false) -> Bool {
  tx = @tx("ann")
  @amendments = @state.file(tx, copy @id, "", proposal, is_urgent) catch _ { return false }
  if is_urgent and @board_starts_on > on_day(@today) { @is_board_overtaken = true }
  if is_urgent { @board_starts_on = on_day(0) }
  true
}

fn Run.propose(edit self, change: Change) -> Bool {
  history = @history()
  protocol = edited(history.version(history.latest()).protocol, it => {
    if change.drives_more { it.sessions["night"][0].minutes += 1 }
    if change.pays_more { it.payment.base_cents += 1 }
    if change.recruits_more { it.recruitment.participants += 1 }
  })

  @file(Proposal {
    based_on: history.latest(),
    protocol,
    not_before: on_day(@today + change.wait_days),
  })
}

fn Run.cut(edit self, size: Few) {
  history = @history()
  based_on = history.governing(on_day(@today)) else panic("the study has begun")
  protocol = edited(history.version(based_on).protocol, it => {
    it.sessions["night"][0].minutes =
      max(it.sessions["night"][0].minutes - if size == 3 { 30 } else { size }, 1)
  })

  _ = @file(Proposal { based_on, protocol }, is_urgent: true)
}

fn Run.cancel(edit self) -> Bool {
  tx = @tx("ann")
  @amendments = @state.file_cancellation(tx, copy @id, "") catch _ { return false }
  true
}

fn Run.note_approval(edit self, approved: AmendmentReply, starts_on: Date) {
  expect @history().version(@history().latest()).starts_on == starts_on
  if approved.cancellation {
    waiting = @starts_on.keys().filter(number => @starts_on[number] > on_day(@today)).sorted()
    expect approved.displaced_amendments == waiting
    for number in waiting { expect @reply(number).status is :displaced }
  }

  @starts_on[approved.number] = starts_on
}

fn Run.vote(edit self, number: Int, voter: Str, decision: Decision) {
  before = @reply(number)
  review = before.review else return
  tx = @tx(voter)
  vote = Vote { decision, onto: review.onto, comment: "", at: tx.now }
  @state.vote(tx, copy @id, number, vote) catch _ { return }
  if decision is :refer { @referred.add(number) }

  after = @reply(number)
  if after.closed?.route is some(:chair) { expect before.status is :awaiting_chair }
  if not after.urgent and after.status is :approved { @note_approval(after, review.starts_on) }
  if after.urgent or after.closed?.route is not some(:board) { return }
  if after.status is :rejected {
    @rejected_fields.extend(after.changed_fields)
    if after.cancellation { @has_rejected_cancellation = true }
  } else {
    @rejected_fields.retain(field => not after.changed_fields.has(field))
    @is_board_overtaken = false
    @has_rejected_cancellation = false
    @board_starts_on = review.starts_on
  }
}

fn Run.decide(edit self, number: Int, verdict: Verdict) {
  if verdict is :chair(decision) { return @vote(number, "cy", decision) }
  for voter in ["di", "ed"] {
    @vote(number, voter, if verdict is :board_approves { :approve } else { :reject })
  }
}

fn Run.take_step(edit self, step: Step) {
  match step {
    :file(change) => _ = @propose(change)
    :settle(change, approves) => if @propose(change) {
      @decide(@amendments, :chair(:refer))
      @decide(@amendments, if approves { :board_approves } else { :board_rejects })
    }
    :cut(size) => @cut(size)
    :cancel(verdict) => if @cancel() and verdict is some(it) { @decide(@amendments, it) }
    :decide(back, verdict) => if @open().get(back) is some(it) { @decide(it.number, verdict) }
    :next_day => @today += 1
  }
}

test "an amendment goes to the board just when it's large, referred or held" (steps: List<Step>) {
  var run = Run {}
  for (name, role) in [
    ("ann", Role.researcher),
    ("cy", Role.chair),
    ("di", Role.reviewer),
    ("ed", Role.reviewer),
  ] {
    run.state.appoint(name, Person { name, role })
  }

  var tx = run.tx("ann")
  run.id = run.state.add_study(edit tx, "Texting")
  _ = run.file(Proposal { based_on: 0, protocol: night_study(first: 100, pause: 5, second: 10) })
  run.decide(1, :board_approves)

  for step in steps.first_items(20) {
    run.take_step(step)
    open = run.open()
    has_unreviewed_cut = open.any(it => it.urgent and it.status is :awaiting_board)
    for it in open {
      is_held = has_unreviewed_cut
        or run.is_board_overtaken
        or (it.cancellation and run.board_starts_on > on_day(run.today))
        or (it.cancellation and run.has_rejected_cancellation)
        or it.changed_fields.any(field => run.rejected_fields.has(field))
      is_large = it.review is some(review) and review.drift.any(drift => drift.crossed)
      expect (it.status is :awaiting_board)
        == (is_large or run.referred.has(it.number) or (is_held and not it.urgent))
    }
  }
}
