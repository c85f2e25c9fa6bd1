// These tests break each rule in `State.rules` on purpose. The routes never do, so nothing else
// would notice if a rule were weakened or removed.
import ./protocol { Protocol }
import ./samples {
  driving_for, march, on_day, one_drive, paying, sample, visit_for, voided, voiding_on,
  with_children, without_sessions,
}

fn new_study() -> Study { Study { title: "Texting", history: History.new() } }

fn begun_on(day: Int, protocol: Protocol) -> Study {
  var study = new_study()
  study.history.approve(Proposal { based_on: 0, protocol }, 1, :board, march(day))
  study
}

fn new_amendment(author: Str, summary: Str = "") -> Amendment {
  proposal = Proposal { based_on: 0, protocol: sample() }
  var history = History.new()
  review.file(edit history, Filing { number: 1, author, at: Moment.epoch(), summary, proposal })
}

fn withdrawn() -> Amendment {
  var amendment = new_amendment("researcher")
  amendment.withdraw("researcher", Moment.epoch())
  amendment
}

fn signed(times: Size, form: Form = :payment) -> Participant {
  signing = Signing {
    version: 1,
    forms: Set.of([form]),
    recorded_by: "researcher",
    at: Moment.epoch(),
  }

  Participant { signings: List.filled(times, signing) }
}

fn staffed() -> State {
  var state = State {}
  for role in Role.all { state.appoint(role.name, Person { name: role.name, role }) }
  state.studies.put("s", new_study())
  state.studies.put("begun", begun_on(1, sample()))
  state.amendments.put(("s", 1), new_amendment("researcher"))
  state.amendments.put(("s", 2), withdrawn())
  state.participants.put(("s", "p1"), signed(2))
  state.participants.put(("s", "gone"), Participant { ..signed(2), has_left: true })
  state
}

// Whether the rules let this user make the edit, on March 5. Each user is named after their role.
fn is_allowed(user_id: Str, make_edit: fn(edit State)) -> Bool {
  is_allowed_from(staffed(), user_id, make_edit)
}

fn is_allowed_from(before: State, user_id: Str, make_edit: fn(edit State)) -> Bool {
  role = if user_id == "office" { office_role } else { 0 }
  var after = copy before, tx = saved_state.fake_tx(user_id, march(5).start_of_day(), role)
  make_edit(edit after)
  saved_state.run_rules(before, after, edit tx)
  tx.broken_rule is none
}

test "only the ethics office gives out roles" {
  user = each("office", "chair", "researcher", "")
  expect is_allowed(user, state => state.appoint("bo", Person { name: "bo", role: :reviewer }))
    == (user == "office")
}

test "a new chair takes over from the last" {
  var state = staffed()
  state.appoint("bo", Person { name: "bo", role: :chair })
  expect state.role_of("bo") == :chair and state.role_of("chair") == :reviewer
}

type Few = Int where 0 <= it <= 3

test "the board is the reviewers and the last chair" (appointments: List<(Few, Role)>) {
  var state = State {}, roles = [Role.outsider; 4]
  for (who, role) in appointments {
    state.appoint("{who}", Person { name: "{who}", role })
    for edit held in roles {
      if held is :chair and role is :chair { held = :reviewer }
    }

    roles[who] = role

    board = state.board()
    for id, held in roles {
      expect board.members.has("{id}") == (held is :reviewer | :chair)
      expect (board.chair == "{id}") == (held is :chair)
    }
  }
}

test "a researcher adds a study, and nobody removes it" {
  user = each("researcher", "chair", "outsider", "office")
  expect is_allowed(user, state => state.studies.put("new", new_study())) == (user == "researcher")
  expect not is_allowed(user, state => state.studies.remove("s"))
}

test "there are at most 10,000 studies" {
  total = each(10_000, 10_001)
  expect is_allowed(
    "researcher",
    state => for i in 2..total { state.studies.put("{i}", new_study()) },
  ) == (total == 10_000)
}

fn may_save(user_id: Str, number: Int, amendment: Amendment) -> Bool {
  is_allowed(user_id, state => state.amendments.put(("s", number), amendment))
}

test "a researcher files an amendment as themselves, and it stays as filed and decided" {
  expect may_save("researcher", 3, new_amendment("researcher"))
  expect may_save("researcher", 1, withdrawn())
  expect not may_save("researcher", 3, new_amendment("chair"))
  expect not may_save("chair", 3, new_amendment("chair"))
  expect not may_save("researcher", 1, new_amendment("researcher", "Reworded"))
  expect not may_save("researcher", 2, new_amendment("researcher"))
  expect not is_allowed("researcher", state => state.amendments.remove(("s", 1)))
}

test "an outsider changes no study or amendment" {
  user = each("researcher", "outsider", "office", "")
  expect is_allowed(user, state => state.studies.put("s", begun_on(5, sample())))
    == (user == "researcher")
  expect may_save(user, 1, withdrawn()) == (user == "researcher")
}

test "a study has at most 1,000 amendments" {
  expect may_save("researcher", 1_000, new_amendment("researcher"))
  expect not may_save("researcher", 1_001, new_amendment("researcher"))
}

test "the rules let any study that has a session be halted, whatever came before" (
  running: Protocol,
  earlier_amendments: Size,
) {
  if running.flaw() is not none or running.sessions.is_empty() { return }
  var before = staffed()
  before.studies.put("begun", begun_on(1, running))

  var study = begun_on(1, running)
  protocol = without_sessions(running)
  halt = review.file(edit study.history, Filing {
    number: Size.of(earlier_amendments + 1) else return,
    author: "researcher",
    at: march(5).start_of_day(),
    summary: "",
    proposal: Proposal { based_on: 1, protocol },
    is_urgent: true,
  })

  expect is_allowed_from(before, "researcher", state => {
    state.studies.put("begun", study)
    state.amendments.put(("begun", halt.filing.number), halt)
  })
}

fn Study.room_on(self, day: Int) -> Int {
  var study = copy self
  study.make_room(march(day).start_of_day())
  study.room_for_halt?.size else 0
}

test "a study keeps room for a halt on any later day, and so does one that's upgraded" {
  (plain, wider) = (one_drive(), with_children(one_drive()))
  (first, next) = each((plain, wider), (wider, plain))
  var study = begun_on(1, first)
  study.history.approve(Proposal { based_on: 1, protocol: next }, 2, :board, march(1))
  expect study.room_on(1) >= max(study.room_on(2), begun_on(1, wider).room_on(1))

  room_for_halt = padding(room_to_carry(study.history, 1))
  stored = StudyV2 { title: study.title, history: study.history, room_for_halt }
  expect Study.upgrade(stored).room_for_halt?.size == study.room_on(1)
}

test "only a member of the board casts their vote" {
  (user, voter) = (each("chair", "reviewer", "outsider"), each("chair", "reviewer", "outsider"))
  var amendment = new_amendment("researcher"), history = History.new()
  vote = Vote { decision: :approve, onto: 0, comment: "", at: Moment.epoch() }
  amendment.vote(
    edit history,
    Board { members: Set.of([voter]), chair: none },
    Holds {},
    voter,
    vote,
  )
  expect may_save(user, 1, amendment) == (user == voter and user != "outsider")
}

test "a version is never changed, removed or backdated" {
  expect is_allowed("chair", state => state.studies.put("s", begun_on(5, sample())))
  expect not is_allowed("chair", state => state.studies.put("s", begun_on(4, sample())))
  expect not is_allowed("chair", state => state.studies.put("begun", begun_on(1, paying(1))))
  expect not is_allowed("chair", state => state.studies.put("begun", new_study()))
}

// Files a change to the study that has begun, and has each of `voters` approve it, on March 5.
fn outcome_of(edit state: State, protocol: Protocol, voters: [Str]) -> review.Outcome? {
  now = march(5).start_of_day()
  onto = error.found(state.studies.get("begun")).history.latest()
  proposal = Proposal { based_on: onto, protocol }
  number = state.file(saved_state.fake_tx("researcher", now, 0), "begun", "", proposal, false)
  for voter in voters {
    vote = Vote { decision: :approve, onto, comment: "", at: now }
    state.vote(saved_state.fake_tx(voter, now, 0), "begun", number, vote)
  }

  state.amendments.get(("begun", number))?.closing?.outcome
}

// No request leads to such a study, but one that an earlier release stored may be like this.
test "where the chair alone called off the board's version, the board takes the next amendment" {
  var state = staffed(), study = begun_on(1, one_drive())
  protocol = with_children(one_drive(115))
  not_before = on_day(each(1, 180))
  study.history.approve(Proposal { based_on: 1, protocol, not_before }, 2, :board, march(1))
  study.history.approve(study.history.cancellation(march(1)), 3, :chair, march(1))
  state.studies.put("begun", study)

  expect outcome_of(edit state, with_children(one_drive(110)), ["chair"]) is none
  expect outcome_of(edit state, one_drive(cents: 5_100), ["chair", "reviewer"]) == :approved(:board)
  expect outcome_of(edit state, one_drive(105, 5_100), ["chair"]) == :approved(:chair)
}

fn may_record(user_id: Str, code: Str, participant: Participant) -> Bool {
  is_allowed(user_id, state => state.participants.put(("s", code), participant))
}

test "a researcher records consent, and only adds to the record" {
  expect may_record("researcher", "p1", signed(3))
  expect not may_record("chair", "p1", signed(3))
  expect not may_record("researcher", "p1", signed(1))
  expect not may_record("researcher", "p1", signed(2, :sessions))
  expect not may_record("researcher", "gone", signed(2))
  expect not is_allowed("researcher", state => state.participants.remove(("s", "p1")))
}

test "a study has at most 10,000 participants, who each sign at most 100 times" {
  expect may_record("researcher", "p1", signed(100))
    and not may_record("researcher", "p1", signed(101))
  total = each(10_000, 10_001)
  expect is_allowed(
    "researcher",
    state => for i in 2..total { state.participants.put(("s", "{i}"), signed(1)) },
  ) == (total == 10_000)
}

// Someone who has signed for version 1.
fn visitor(visits: List<Visit>) -> Participant { Participant { ..signed(1, :sessions), visits } }

// Whether a researcher may change the visits of someone in the study that has begun.
fn may_change_visits(was: List<Visit>, now: List<Visit>) -> Bool {
  may_change(staffed(), visitor(was), now)
}

fn may_change(start: State, participant: Participant, visits: List<Visit>) -> Bool {
  var before = copy start
  before.participants.put(("begun", "p1"), participant)
  is_allowed_from(before, "researcher", state => {
    state.participants.put(("begun", "p1"), Participant { ..participant, visits })
  })
}

test "a visit is recorded as it happens, and can only be voided" {
  (day, night) = (visit_for("day", march(5)), visit_for("night", march(5)))
  expect may_change_visits([], [day]) and may_change_visits([day], [day, night])
  expect not may_change_visits([], [Visit { ..day, at: march(4).start_of_day() }])
  expect not may_change_visits([], [Visit { ..day, recorded_by: "chair" }])
  expect not may_change_visits([day], [night])
  expect not may_change_visits([day], [])

  yesterday = Visit { ..day, at: march(4).start_of_day() }
  expect may_change_visits([day], [voided(day)])
  expect not may_change_visits([yesterday], [Visit { ..yesterday, voided: voiding_on(march(5)) }])
  expect not may_change_visits([day], [voided(day, by: "chair")])
  expect not may_change_visits([day], [Visit { ..day, voided: voiding_on(march(4)) }])
  expect not may_change_visits([day], [voided(night)])
  expect not may_change_visits([voided(day)], [day])
  expect not may_change_visits([voided(day, by: "chair")], [voided(day)])
  expect not may_change_visits([], [voided(day)])
}

test "a participant has at most 100 visits" {
  total = each(100, 101)
  earlier = List.filled(total - 1, voided(visit_for("day", march(5))))
  expect may_change_visits(earlier, earlier + [visit_for("day", march(5))]) == (total == 100)
}

test "a visit has the governing version, and a signing for that very session" {
  var state = staffed(), study = begun_on(1, sample())
  study.history.approve(Proposal { based_on: 1, protocol: driving_for(101) }, 2, :chair, march(2))
  state.studies.put("begun", study)

  (day, night) = (
    Visit { ..visit_for("day", march(5)), version: 2 },
    Visit { ..visit_for("night", march(5)), version: 2 },
  )
  expect may_change(state, visitor([]), [day])
  expect not may_change(state, visitor([]), [Visit { ..day, version: 1 }])
  expect not may_change(state, visitor([]), [Visit { ..day, session: "dusk" }])
  expect not may_change(state, visitor([]), [night])
  expect not may_change(state, signed(1, :payment), [day])
}

test "a first visit needs one of the 40 places" {
  var state = staffed()
  (others, day) = (each(39, 40), visit_for("day", march(5)))
  for i in 0..others { state.participants.put(("begun", "{i}"), visitor([day])) }
  expect may_change(state, visitor([]), [day]) == (others == 39)
  expect may_change(state, visitor([voided(day)]), [voided(day), day]) == (others == 39)
  expect may_change(state, visitor([day]), [day, visit_for("night", march(5))])
}
