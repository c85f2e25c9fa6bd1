// The stored tables. The parts in state/ have the rest. The first line of them says who may do what
// and what every write has to keep true, the second has the operations that the routes call, and
// the third is about how a study is stored.
part state/access, state/rules, state/quotas, state/validity
part state/roles, state/amending, state/attending
part state/halt_room, state/saved

import time
import server/saved_state { Tx }
import server/store
import ./admission { Obstacle }
import ./allowance { stayed_within_approval }
import ./attendance { Reason, Visit, Voiding, has_begun, has_visit, max_visits }
import ./consent { Form, Participant, Signing }
import ./history { History, Proposal, Version }
import ./holds { Holds, holds_from, is_held_by, is_held_by_versions }
import ./protocol { Name, max_participants }
import ./review { Amendment, Board, Filing, Vote }

// The tables are private, so a route can only read a row through state/access.stet.
pub type State {
  people: store.Table<Text, Person> = store.Table(),  // by account id
  studies: store.Table<Text, Study> = store.Table(),
  amendments: store.Table<AmendmentKey, Amendment, store.InMemory, AmendmentIndexes> =
    store.Table(),
  participants: store.Table<(Text, Text), Participant, store.InMemory, ParticipantIndexes> =
    store.Table(),  // by study and code
}

pub State is store.Tables

pub fn State.new() -> State { State {} }

pub const database = saved_state.Database<State>.new()

// Someone has one role, so nobody both runs studies and reviews them. An outsider may do nothing.
pub type Role = outsider | researcher | reviewer | chair

// The role of the ethics office's account in server/members.
pub const office_role = 1

// A person's row is never removed, since amendments and votes refer to it.
pub data Person { name: Text, role: Role }

pub type Title = Text where not it.is_blank() and it.size <= 200, "must have 1 to 200 bytes"

// A full store only takes a change that frees about as much as it adds. So `room_for_halt` is
// padding that takes up at least as much as a halt would add, until a halt frees it.
pub data Study { title: Title, history: History, room_for_halt: Frozen<List<u8>>? = none }

// A study's id, and the amendment's number in that study.
pub type AmendmentKey = (Text, Int)

// `holding` is by study.
pub data AmendmentIndexes { open_since: store.Index<Moment>, holding: store.Index<Text> }

pub AmendmentIndexes is store.Indexes<AmendmentKey, Amendment> {
  fn add_keys(edit self, key: AmendmentKey, amendment: Amendment) {
    if amendment.closing is none { @open_since.add(amendment.filing.at) }
    if amendment.may_hold_back() { @holding.add(key.0) }
  }
}

// The researchers' own code for a participant, so that the service holds nobody's name.
pub type Code = Name

// `placed` is by study, and has those who take one of its places.
pub data ParticipantIndexes { placed: store.Index<Text> }

pub ParticipantIndexes is store.Indexes<(Text, Text), Participant> {
  fn add_keys(edit self, key: (Text, Text), participant: Participant) {
    if has_visit(participant.visits) { @placed.add(key.0) }
  }
}
