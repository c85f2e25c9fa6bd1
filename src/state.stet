// The stored data, and the rules that every change to it has to follow. access.stet says who may
// see and do what.
part access, validity

import time
import server/saved_state { Tx }
import server/store
import ./admission
import ./allowance { stayed_within_approval }
import ./attendance { Reason, Visit, Voiding, has_begun, has_visit, max_visits }
import ./consent { Form, Participant, Signing }
import ./history { History, Proposal, Version }
import ./holds { Holds, holds_from, is_held_by, is_held_by_versions }
import ./protocol { Name, max_participants }
import ./review { Amendment, Board, Filing, Vote }

// Someone has one role, so nobody both runs studies and reviews them. An outsider may do nothing.
pub type Role = outsider | researcher | reviewer | chair

// A person's row is never removed, since amendments and votes refer to it.
pub data Person { name: Text, role: Role }

pub type Title = Text where not it.is_blank() and it.size <= 200, "must have 1 to 200 bytes"

// A full store only takes a change that frees about as much as it adds. So `room_for_halt` is
// padding that takes up at least as much as a halt would add, until a halt frees it.
pub data Study { title: Title, history: History, room_for_halt: Frozen<List<u8>>? = none }

// The upgrades can't know the date, so they make room for a halt from the first version on.
pub Study is store.Row {
  version = 3

  fn upgrade(take old: StudyV2) -> Study {
    room_for_halt = old.room_for_halt.map(it => padding(it.size + room_to_file(old.history, 1)))
    Study { room_for_halt, title: old.title, history: old.history }
  }
}

// Its padding is just for the versions that a halt would carry.
data StudyV2 { title: Title, history: History, room_for_halt: Frozen<List<u8>>? = none }

pub StudyV2 is store.Row {
  version = 2

  fn upgrade(take old: StudyV1) -> StudyV2 {
    room_for_halt = padding(room_to_carry(old.history, 1))
    StudyV2 { room_for_halt, title: old.title, history: old.history }
  }
}

data StudyV1 { title: Title, history: History }
pub StudyV1 is store.Row

fn Study.make_room(edit self, now: Moment) {
  current = @history.governing(time.date(now)) else 1
  @room_for_halt = padding(room_to_file(@history, current) + room_to_carry(@history, current))
}

fn padding(size: Int) -> Frozen<List<u8>> { Frozen.of(List.filled(size, u8(0))) }

// The sizes below are in bytes of memory, and the scripts in test/ check that they're enough. This
// is that of the version's protocol, without its sessions and distractions.
fn halted_size(version: Version) -> Int {
  recruitment = version.protocol.recruitment
  1_000 + 128 * (recruitment.vulnerable_groups.size + recruitment.channels.size)
}

// A halt's protocol is saved as it was filed and as a version, and has the recruitment of whichever
// version governs by then. The rest is for its summary, and an idempotency key with its reply.
fn room_to_file(history: History, current: Size) -> Int {
  largest = history.versions[current - 1..].max_by(it => halted_size(it)) else return 0
  2 * halted_size(largest) + 3_500
}

// The last term is for the list of versions, which may move to a larger block.
fn room_to_carry(history: History, current: Size) -> Int {
  history.new_terms_after(current).sum(it => halted_size(it)) + 32 * history.latest()
}

// A study's id, and the amendment's number in that study.
pub type AmendmentKey = (Text, Int)

// `holding` is by study.
pub data AmendmentIndexes { open_since: store.Index<Moment>, holding: store.Index<Text> }

pub AmendmentIndexes is store.Indexes<AmendmentKey, Amendment> {
  fn add_keys(edit self, key: AmendmentKey, amendment: Amendment) {
    if amendment.closing is none { @open_since.add(amendment.filing.at) }
    if amendment.may_hold_back() { @holding.add(key.0) }
  }
}

// The researchers' own code for a participant, so that the service holds nobody's name.
pub type Code = Name

// `placed` is by study, and has those who take one of its places.
pub data ParticipantIndexes { placed: store.Index<Text> }

pub ParticipantIndexes is store.Indexes<(Text, Text), Participant> {
  fn add_keys(edit self, key: (Text, Text), participant: Participant) {
    if has_visit(participant.visits) { @placed.add(key.0) }
  }
}

// The tables are private, so a route can only read a row through access.stet.
pub type State {
  people: store.Table<Text, Person> = store.Table(),  // by account id
  studies: store.Table<Text, Study> = store.Table(),
  amendments: store.Table<AmendmentKey, Amendment, store.InMemory, AmendmentIndexes> =
    store.Table(),
  participants: store.Table<(Text, Text), Participant, store.InMemory, ParticipantIndexes> =
    store.Table(),  // by study and code
}

pub State is store.Tables

pub fn State.new() -> State { State {} }

pub const database = saved_state.Database<State>.new()

// The role of the ethics office's account in server/members.
pub const office_role = 1

pub State is saved_state.Stored {
  keeps_members = true

  fn rules(before: State, after: State, edit tx: Tx) {
    // A new table won't compile until it's listed here.
    State { people, studies, amendments, participants } = after
    role = before.role_of(tx.user_id)

    only_office = people.all_changes(before.people, (_, _, _) => tx.role >= office_role)
    kept_roles = tx.keeps_rule("only the ethics office gives out roles", only_office)
    proved require kept_roles

    studies_stay = studies.all_changes(before.studies, (_, was, now) => {
      now is not none and (was is not none or role is :researcher)
    })

    kept_studies = tx.keeps_rule("a researcher adds a study, and nobody removes it", studies_stay)
    proved require kept_studies

    only_insiders = studies.all_changes(before.studies, (_, _, _) => role is not :outsider)
      and amendments.all_changes(before.amendments, (_, _, _) => role is not :outsider)

    kept_outsiders_out = tx.keeps_rule("an outsider changes no study or amendment", only_insiders)
    proved require kept_outsiders_out

    filings_stay = amendments.all_changes(before.amendments, (_, was, now) => match (was, now) {
      (_, none) => false
      (none, some(new)) => role is :researcher and new.filing.author == tx.user_id
      (some(earlier), some(later)) => earlier.closing is none and earlier.filing == later.filing
    })

    kept_filings = tx.keeps_rule(
      "a researcher files an amendment as themselves, and it stays as filed and decided",
      filings_stay,
    )
    proved require kept_filings

    only_own_vote = amendments.all_changes(before.amendments, (_, was, now) => {
      changes_only_vote_of(tx.user_id, role, was, now)
    })

    kept_votes = tx.keeps_rule("only a member of the board casts their vote", only_own_vote)
    proved require kept_votes

    past_is_fixed = studies.all_changes(before.studies, (_, was, now) => {
      keeps_the_past(
        was?.history else History.new(),
        now?.history else History.new(),
        time.date(tx.now),
      )
    })

    kept_past = tx.keeps_rule("a version is never changed, removed or backdated", past_is_fixed)
    proved require kept_past

    signings_stay = participants.all_changes(before.participants, (_, was, now) => {
      earlier = was else Participant {}
      role is :researcher
        and not earlier.has_left
        and now is some(later)
        and later.signings.first_items(earlier.signings.size) == earlier.signings
    })

    kept_signings =
      tx.keeps_rule("a researcher records consent, and only adds to the record", signings_stay)
    proved require kept_signings

    visits_stay = participants.all_changes(before.participants, (_, was, now) => {
      only_adds_or_voids(was?.visits else [], now?.visits else [], tx)
    })

    kept_visits =
      tx.keeps_rule("a visit is recorded as it happens, and can only be voided", visits_stay)
    proved require kept_visits

    visits_approved = participants.all_changes(before.participants, ((id, _), was, now) => {
      earlier = was else Participant {}
      every at, visit in (now?.visits else []) {
        at < earlier.visits.size or after.approves(id, earlier, visit)
      }
    })

    kept_approval = tx.keeps_rule(
      "a visit has the governing version, a signing for its session and a place",
      visits_approved,
    )
    proved require kept_approval

    guard_quotas(before, after, edit tx)

    if not tx.skips_proof {
      proved require if before.is_valid() { after.is_valid() }
    }
  }
}

// A request may break these, and then gets 409 with the message.
fn guard_quotas(before: State, after: State, edit tx: Tx) {
  State { studies, amendments, participants, .. } = after
  few_signings = participants.all_changes(before.participants, ((id, _), _, now) => {
    participants.count_under(id) <= max_participants and (now?.signings.size else 0) <= 100
  })

  tx.guard_rule(
    "the quota of consent",
    few_signings,
    message: "The study has too many participants, or this one has signed too often.",
  )

  few_visits = participants.all_changes(before.participants, (_, _, now) => {
    (now?.visits.size else 0) <= max_visits
  })

  tx.guard_rule("the quota of visits", few_visits, message: "This participant has too many visits.")

  // Halts can't pile up, since only an approval gives a halted study a session to remove.
  few_amendments = amendments.all_changes(before.amendments, ((_, number), _, now) => {
    number <= 1_000 or now?.filing.is_halt() == true
  })

  tx.guard_rule(
    "the quota of amendments",
    few_amendments,
    message: "The study has too many amendments.",
  )
  tx.guard_rule(
    "the quota of studies",
    studies.size() <= 10_000,
    message: "There are too many studies.",
  )
}

fn changes_only_vote_of(user_id: Str, role: Role, was: Amendment?, now: Amendment?) -> Bool {
  (earlier, later) = (was?.votes else Map(), now?.votes else Map())
  (earlier.keys() + later.keys()).all(voter => {
    earlier.get(voter) == later.get(voter) or (voter == user_id and role is :reviewer | :chair)
  })
}

fn keeps_the_past(was: History, now: History, today: time.Date) -> Bool {
  kept = was.versions.size
  now.versions.first_items(kept) == was.versions
    and now.versions[kept..].all(version => version.starts_on >= today)
}

fn only_adds_or_voids(was: [Visit], now: [Visit], tx: Tx) -> Bool {
  now.size >= was.size and every at, visit in now {
    match was.get(at) {
      some(earlier) => visit == earlier or is_voiding(earlier, visit, tx)
      none => visit.recorded_by == tx.user_id and visit.at == tx.now and visit.voided is none
    }
  }
}

fn is_voiding(was: Visit, now: Visit, tx: Tx) -> Bool {
  Visit { ..now, voided: none } == was
    and now.voided is some(voiding)
    and voiding.by == tx.user_id
    and voiding.at == tx.now
    and time.date(tx.now) <= was.date()
}

// `participant` is as they were before the visit, which this state has.
fn State.approves(self, id: Str, participant: Participant, visit: Visit) -> Bool {
  history = @studies.get(id)?.history else return false
  if history.governing(time.date(visit.at)) != visit.version { return false }

  study = history.version(visit.version).protocol
  session = study.sessions.get(visit.session) else return false
  is_signed_for = participant.signings.any(signing => {
    signing.forms.has(:sessions)
      and history.versions.get(signing.version - 1) is some(signed)
      and signed.protocol.sessions.get(visit.session) == session
  })

  is_signed_for
    and (has_visit(participant.visits) or @count_places(id) <= study.recruitment.participants)
}

// There's one chair, so appointing another makes the last one an ordinary reviewer.
pub fn State.appoint(edit self, id: Str, take person: Person) {
  spec role = (old person).role
  claim @role_of(id) == role
  claim every other: Text {
    was = (old self).role_of(other)
    other == id
      or @role_of(other) == if role is :chair and was is :chair { Role.reviewer } else { was }
  }

  if person.role is :chair {
    for (other_id, other) in @people.all().to_list() {
      if other.role is :chair { @people.put(other_id, Person { ..other, role: :reviewer }) }
    }
  }

  @people.put(id, person)
}

pub fn State.board(self) -> Board {
  claim every id: Text {
    result.members.has(id) == (@role_of(id) is :reviewer | :chair)
  }

  claim match result.chair {
    some(id) => @role_of(id) is :chair
    none => every id: Text { @role_of(id) is not :chair }
  }

  var board = Board { members: Set(), chair: none }
  for (id, person) in @people.all().to_list() {
    if person.role is :reviewer | :chair { board.members.add(id) }
    if person.role is :chair { board.chair = id }
  }

  board
}

// `history` is the study's.
fn State.holds(self, id: Str, history: History) -> Holds {
  claim every proposal: Proposal {
    result.spec_covers(proposal, history) == @is_held(id, proposal, history)
  }

  keys = @amendments.all_with_key(it => it.holding, id).keys()
  holding = keys.map(key => @amendments.get(key) else panic("an index only has rows that exist"))
  prove every key in keys { key.0 == id }
  prove every number: Int {
    if @amendments.row((id, number)) is some(other) and other.may_hold_back() {
      keys.has((id, number))
    }
  }

  holds_from(holding, history, @board())
}

// One of the holds applies to this proposal, by the study's stored amendments.
spec fn State.is_held(self, id: Str, proposal: Proposal, history: History) -> Bool {
  is_held_by_versions(proposal, history) or any number: Int {
    @amendments.row((id, number)) is some(other) and is_held_by(other, proposal, history, @board())
  }
}

// Returns the new study's id.
pub fn State.add_study(edit self, edit tx: Tx, title: Title) -> Text {
  @check_researcher(tx)
  id = tx.new_id()
  @studies.insert(id, Study { title, history: History.new() })
  id
}

// Returns the new amendment's number.
pub fn State.file(
  edit self,
  tx: Tx,
  id: Str,
  summary: Str,
  take proposal: Proposal,
  is_urgent: Bool,
) -> Int {
  // The caller's proposal is filed under a new number, dated now, and all of the outcome is saved.
  claim if succeeds {
    (old @amendments).row((id, result)) is none
      and (old @studies).row(id) is some(was)
      and after_filing(was.history, Filing {
        number: result,
        author: tx.user_id,
        at: tx.now,
        summary,
        proposal: old proposal,
        is_urgent,
      }) returns (filed, history)
      and identical(@amendments.row((id, result)), some(filed))
      and @studies.row(id) is some(now)
      and identical(now.history, history)
  }

  @check_researcher(tx)
  var study = error.found(@studies.get(id))
  number = @amendments.count_under(id) + 1
  filing = Filing { number, author: tx.user_id, at: tx.now, summary, proposal, is_urgent }
  is_halt = filing.is_halt()
  @amendments.insert((id, number), review.file(edit study.history, filing))
  if is_urgent {
    if is_halt { study.room_for_halt = none } else { study.make_room(tx.now) }
    @studies.put(id, study)
  }

  number
}

// Returns the new amendment's number.
pub fn State.file_cancellation(edit self, tx: Tx, id: Str, summary: Str) -> Int {
  // It proposes today's protocol onto the stored versions, and changes none of them.
  claim if succeeds {
    (old @studies).row(id) is some(study)
      and identical(@studies.row(id), some(study))
      and study.history.has_waiting(time.date(tx.now))
      and @amendments.row((id, result)) is some(filed)
      and filed.closing is none
      and not filed.filing.is_urgent
      and study.history.is_fresh_cancellation(filed.filing.proposal, time.date(tx.now))
  }

  @check_researcher(tx)
  proposal = error.found(@studies.get(id)).history.cancellation(time.date(tx.now))
  @file(tx, id, summary, proposal, false)
}

pub fn State.vote(edit self, tx: Tx, id: Str, number: Int, vote: Vote) {
  // The caller votes, now, before the board as it's stored, and all of the outcome is saved.
  proved require vote.at == tx.now
  claim if (old @studies).row(id) is some(was)
      and (old @amendments).row((id, number)) is some(open)
      and after_vote(
        open,
        was.history,
        (old self).board(),
        (old self).holds(id, was.history),
        tx.user_id,
        vote,
      ) returns (voted, history) {
    succeeds
      and identical(@amendments.row((id, number)), some(voted))
      and @studies.row(id) is some(now)
      and identical(now.history, history)
  } else {
    fails
  }

  // The chair alone neither overturns the board nor gets ahead of it.
  claim if succeeds
      and @amendments.row((id, number)) is some(voted)
      and voted.closing?.outcome is some(:approved(:chair) | :rejected(:chair))
      and not voted.filing.is_urgent {
    (old @studies).row(id) is some(was)
      and not (old self).is_held(id, voted.filing.proposal, was.history)
  }

  // Whatever the holds say, the chair alone starts nothing before the date of the board's last
  // version, and calls off no version of the board's that's in the timeline.
  claim if succeeds
      and @amendments.row((id, number)) is some(voted)
      and voted.closing?.outcome is some(:approved(:chair))
      and not voted.filing.is_urgent {
    (old @studies).row(id) is some(was)
      and @studies.row(id)?.history.versions.last() is some(added)
      and was.history.board_starts_by(added.starts_on)
      and if voted.filing.proposal.keeps is not none {
        was.history.board_starts_by(time.date(tx.now))
          and not was.history.has_board_version_waiting(time.date(tx.now))
      }
  }

  var study = error.found(@studies.get(id)), amendment = error.found(@amendments.get((id, number)))
  holds = @holds(id, study.history)
  amendment.vote(edit study.history, @board(), holds, tx.user_id, vote)
  @amendments.put((id, number), amendment)

  // A study's row has all of its versions, so it's only written by the deciding vote.
  if amendment.closing is not none {
    study.make_room(tx.now)
    @studies.put(id, study)
  }
}

// A claim can't call a function that edits its arguments, so it calls these.
fn after_vote(
  take amendment: Amendment,
  take history: History,
  board: Board,
  holds: Holds,
  voter: Str,
  vote: Vote,
) -> (Amendment, History) {
  amendment.vote(edit history, board, holds, voter, vote)
  (amendment, history)
}

fn after_filing(take history: History, filing: Filing) -> (Amendment, History) {
  amendment = review.file(edit history, filing)
  (amendment, history)
}

fn after_check_in(
  take participant: Participant,
  history: History,
  places_taken: Int,
  visit: Visit,
) -> Participant {
  admission.check_in(edit participant, history, places_taken, visit)
  participant
}

// Any researcher may withdraw an amendment, since its author may have left.
pub fn State.withdraw(edit self, tx: Tx, id: Str, number: Int) {
  @check_researcher(tx)
  var amendment = error.found(@amendments.get((id, number)))
  amendment.withdraw(tx.user_id, tx.now)
  @amendments.put((id, number), amendment)
}

// A participant's first signing enrolls them.
pub fn State.record_signing(
  edit self,
  tx: Tx,
  id: Str,
  code: Code,
  version: Size,
  forms: Set<Form>,
) {
  // It adds just what was asked for, and to nobody else's record.
  claim if succeeds {
    earlier = (old @participants).row((id, code))?.signings else []
    @participants.differs_only_at(old @participants, (id, code))
      and @participants.row((id, code)) is some(later)
      and later.signings
        == earlier + [Signing { version, forms, recorded_by: tx.user_id, at: tx.now }]
  }

  @check_researcher(tx)
  if not 1 <= version <= error.found(@studies.get(id)).history.latest() {
    fail error.bad_request("The study has no such version.", code: "unknown_version")
  }

  var participant = @participants.get((id, code)) else Participant {}
  if participant.has_left {
    fail error.conflict("This participant has left.", code: "has_left")
  }

  participant.signings.push(Signing { version, forms, recorded_by: tx.user_id, at: tx.now })
  @participants.put((id, code), participant)
}

pub fn State.record_departure(edit self, tx: Tx, id: Str, code: Code) {
  claim if succeeds { @participants.row((id, code))?.has_left == true }

  @check_researcher(tx)
  participant = error.found(@participants.get((id, code)))
  if not participant.has_left {
    @participants.put((id, code), Participant { ..participant, has_left: true })
  }
}

fn State.count_places(self, id: Str) -> Int {
  // It counts just those of this study who have a visit that isn't void.
  spec placed = @participants.rows_with(it => it.placed, id)
  claim result == min(placed.size(), 1 << 50)
  claim every key: (Text, Text) {
    (placed.get(key) is not none)
      == (key.0 == id and @participants.row(key) is some(row) and has_begun(row.visits))
  }

  @participants.count_by(it => it.placed, id)
}

pub fn State.record_visit(edit self, tx: Tx, id: Str, code: Code, session: Name, version: Size) {
  // The caller checks them in, now, by the study's stored versions and places, and nobody else's
  // record changes.
  claim if (old self).role_of(tx.user_id) is :researcher
      and (old @studies).row(id) is some(study)
      and (old @participants).row((id, code)) is some(was)
      and after_check_in(was, study.history, (old self).count_places(id), Visit {
        session,
        version,
        recorded_by: tx.user_id,
        at: tx.now,
      }) returns checked_in {
    succeeds
      and identical(@participants.row((id, code)), some(checked_in))
      and @participants.differs_only_at(old @participants, (id, code))
  } else {
    fails
  }

  @check_researcher(tx)
  history = error.found(@studies.get(id)).history
  var participant = error.found(@participants.get((id, code)))
  visit = Visit { session, version, recorded_by: tx.user_id, at: tx.now }
  admission.check_in(edit participant, history, @count_places(id), visit)
  @participants.put((id, code), participant)
}

// Any researcher may void a visit, whoever recorded it.
pub fn State.void_visit(edit self, tx: Tx, id: Str, code: Code, number: Int, reason: Reason) {
  @check_researcher(tx)
  var participant = error.found(@participants.get((id, code)))
  admission.void(edit participant, number, Voiding { by: tx.user_id, at: tx.now, reason })
  @participants.put((id, code), participant)
}
