// Who may see and do what. The service is for one research group and its board, so everyone who
// has a role sees every study.
part of state

import error
import server/http

fn State.role_of(self, id: Str) -> Role {
  // The rules and the routes both call this, so only this claim would notice a mistake in it.
  claim result == (@people.get(id)?.role else :outsider)

  person = @people.get(id) else return :outsider
  person.role
}

// Proof that the caller has a role. Every read of a study takes one.
pub check Viewer {}

pub fn State.viewer(self, user_id: Str) -> Viewer {
  claim succeeds == (@role_of(user_id) is not :outsider)

  if @role_of(user_id) is :outsider {
    fail error.forbidden("The ethics office hasn't given you a role.", code: "no_role")
  }

  Viewer {}
}

fn State.check_researcher(self, tx: Tx) {
  if @role_of(tx.user_id) is not :researcher {
    fail error.forbidden("Only a researcher can do this.", code: "not_researcher")
  }
}

// A route on a study begins with one of these four calls. An outsider gets the same refusal from
// each in any two states, so the refusal says nothing about what's stored.
pub fn refusals_reveal_nothing(
  edit a: State,
  edit b: State,
  edit tx: Tx,
  title: Title,
  id: Str,
  code: Code,
  signing: Signing,
) -> ProofOnly<Bool> fails nothing {
  claim result

  if a.role_of(tx.user_id) is not :outsider or b.role_of(tx.user_id) is not :outsider {
    return proof_only(true)
  }

  from_a = refusals(edit a, edit tx, title, id, code, signing)
  from_b = refusals(edit b, edit tx, title, id, code, signing)
  proof_only(identical(from_a, from_b) and every refusal in from_a { refusal is not none })
}

fn refusals(
  edit state: State,
  edit tx: Tx,
  title: Title,
  id: Str,
  code: Code,
  signing: Signing,
) -> [error.Error?; 4] {
  [
    refusal_of(() => { _ = state.viewer(tx.user_id) }),
    refusal_of(() => { _ = state.add_study(edit tx, title) }),
    refusal_of(() => state.record_signing(tx, id, code, signing.version, signing.forms)),
    refusal_of(() => state.record_departure(tx, id, code)),
  ]
}

fn refusal_of(action: fn() fails error.Error) -> error.Error? {
  action() catch refusal { return refusal }
  none
}

pub type Rows<K: store.SavedKey, V: Copy + Owned> = store.Iter<K, V, store.InMemory>

// The office sees who has which role, but needs a role of its own to see a study.
pub fn State.all_people(self, caller: http.SignedIn<Text>) -> Rows<Text, Person> {
  if caller.role < office_role { _ = @viewer(caller.id) }
  @people.all()
}

pub fn State.all_studies(self, _viewer: Viewer) -> Rows<Text, Study> { @studies.all() }
pub fn State.study(self, _viewer: Viewer, id: Str) -> Study { error.found(@studies.get(id)) }

// What a study's amendments are routed by.
pub data Routing { history: History, board: Board, holds: Holds }

pub fn State.routing(self, viewer: Viewer, id: Str) -> Routing {
  // A status is worked out with the same holds as a vote.
  claim if succeeds {
    every proposal: Proposal {
      result.holds.spec_covers(proposal, result.history) == @is_held(id, proposal, result.history)
    }
  }

  history = @study(viewer, id).history
  Routing { holds: @holds(id, history), board: @board(), history }
}

pub fn State.amendments_of(self, _viewer: Viewer, id: Str) -> Rows<AmendmentKey, Amendment> {
  from self

  @amendments.all().under(id)
}

pub type OpenAmendments = store.Iter<AmendmentKey, Amendment, store.InMemory, store.ByIndex<Moment>>

// Those of every study, oldest first.
pub fn State.open_amendments(self, _viewer: Viewer) -> OpenAmendments {
  @amendments.all_by(it => it.open_since)
}

pub fn State.amendment(self, _viewer: Viewer, id: Str, number: Int) -> Amendment {
  error.found(@amendments.get((id, number)))
}

pub fn State.participants_of(self, _viewer: Viewer, id: Str) -> Rows<(Text, Text), Participant> {
  from self

  @participants.all().under(id)
}

pub fn State.participant(self, _viewer: Viewer, id: Str, code: Code) -> Participant {
  error.found(@participants.get((id, code)))
}

pub fn State.places_taken(self, _viewer: Viewer, id: Str) -> Int { @count_places(id) }

pub fn State.name_of(self, _viewer: Viewer, user_id: Str) -> Text {
  (@people.get(user_id) else panic("only a person with a row can file or vote")).name
}
