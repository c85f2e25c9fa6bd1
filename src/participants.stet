// The routes for recording consent, and for finding who may take part or has to sign again.
import format { Flat }
import json { Json }
import time { Date }
import server/http { Request, Response, SignedIn }
import server/verbs { Verbs }
import ./admission { may_visit }
import ./attendance { sessions_left }
import ./consent { Form, Participant }
import ./history { History }
import ./paging { Page, Paging }
import ./protocol { Name }
import ./state { database, Code, State, Viewer }
import ./versions { OnDate, governing_or_404 }
import ./visits { VisitReply, visit_reply }

pub fn add_routes(edit router: http.Router<Text>) {
  router.write("POST /studies/:id/participants/:code/signings", sign)
  router.write("POST /studies/:id/participants/:code/departure", leave)
  router.read("GET /studies/:id/participants", list)
  router.read("GET /studies/:id/participants/:code", show)
  router.read("GET /studies/:id/consent-due", list_due)
}

type Forms = Set<Form> where not it.is_empty(), "must name a form"
data NewSigning is Json { version: Size, forms: Forms }

fn sign(
  caller: SignedIn<Text>,
  request: Request,
  id: Str,
  code: Code,
  new: NewSigning,
) -> Response {
  database.write(request, caller, (state, tx) => {
    state.record_signing(tx, id, code, new.version, new.forms)
    http.empty(204)
  })
}

fn leave(caller: SignedIn<Text>, request: Request, id: Str, code: Code) -> Response {
  database.write(request, caller, (state, tx) => {
    state.record_departure(tx, id, code)
    http.empty(204)
  })
}

// Someone who has left isn't asked to sign anything.
fn must_sign(participant: Participant, history: History, version: Size) -> List<Form> {
  require 1 <= version <= history.versions.size
  claim lists_forms_due(result, participant, history, version)

  if participant.has_left { return [] }
  consent.forms_due(participant, history, history.version(version).protocol)
}

spec fn lists_forms_due(
  forms: [Form],
  participant: Participant,
  history: History,
  number: Int,
) -> Bool {
  history.versions.get(number - 1) is some(version) and every form: Form {
    forms.has(form)
      == (not participant.has_left and consent.is_due(form, participant, history, version.protocol))
  }
}

// A participant in a list. `version` is the one that governs the date that was asked about.
data Listing is Json {
  code: Text,
  version: Int,
  may_take_part: Bool,
  has_left: Bool,
  must_sign: List<Form>,
  sessions_left: List<Name>,
  may_visit: List<Name>,
}

fn listing(
  code: Str,
  participant: Participant,
  history: History,
  places_taken: Int,
  date: Date,
) -> Listing {
  claim if succeeds { result.describes(participant, history, date) }

  version = governing_or_404(history, date)
  study = history.version(version).protocol
  forms = must_sign(participant, history, version)
  Listing {
    code,
    version,
    may_take_part: forms.is_empty()
      and not participant.has_left
      and not participant.is_done_with(study),
    has_left: participant.has_left,
    must_sign: forms,
    sessions_left: sessions_left(participant.visits, study),
    may_visit: may_visit(participant, history, places_taken, date),
  }
}

// Someone may take part exactly if they're still in the study, haven't finished it, and have signed
// for all that the version of that date asks of them.
spec fn Listing.describes(self, participant: Participant, history: History, date: Date) -> Bool {
  history.governs(@version, date)
    and lists_forms_due(@must_sign, participant, history, @version)
    and @may_take_part
      == (not participant.has_left
        and not consent.has_finished(participant, history.versions[@version - 1].protocol)
        and consent.has_consented(participant, history, history.versions[@version - 1].protocol))
}

fn list(
  caller: SignedIn<Text>,
  request: Request,
  id: Str,
  query: OnDate,
  paging: Paging,
) -> Page<Listing> {
  date = query.date()
  database.read(request, state => {
    viewer = state.viewer(caller.id)
    (history, places_taken) = (state.study(viewer, id).history, state.places_taken(viewer, id))
    _ = governing_or_404(history, date)  // even if the page is empty
    rows = state.participants_of(viewer, id)
    Page.of(rows.page(paging.from, paging.limit, ((_, code), participant) => {
      listing(code, participant, history, places_taken, date)
    }))
  })
}

data SigningReply { version: Int, forms: Set<Form>, recorded_by: Text, at: Moment }

data ParticipantReply is Json {
  listing: Flat<Listing>,
  signings: List<SigningReply>,
  visits: List<VisitReply>,
}

fn show(
  caller: SignedIn<Text>,
  request: Request,
  id: Str,
  code: Code,
  query: OnDate,
) -> ParticipantReply {
  date = query.date()
  database.read(request, state => participant_reply(state, state.viewer(caller.id), id, code, date))
}

fn participant_reply(
  state: State,
  viewer: Viewer,
  id: Str,
  code: Code,
  date: Date,
) -> ParticipantReply {
  claim if succeeds {
    (history, participant) = (state.study(viewer, id).history, state.participant(viewer, id, code))
    result.listing.value.describes(participant, history, date)
  }

  (history, participant) = (state.study(viewer, id).history, state.participant(viewer, id, code))
  ParticipantReply {
    listing: Flat(listing(code, participant, history, state.places_taken(viewer, id), date)),
    signings: participant.signings.map(it => SigningReply {
      version: it.version,
      forms: it.forms,
      recorded_by: state.name_of(viewer, it.recorded_by),
      at: it.at,
    }),
    visits: List.filled_by(participant.visits.size, at => {
      visit_reply(state, viewer, participant.visits, at + 1)
    }),
  }
}

data DueReply is Json { code: Text, version: Int, must_sign: List<Form> }

fn list_due(
  caller: SignedIn<Text>,
  request: Request,
  id: Str,
  query: OnDate,
  paging: Paging,
) -> Page<DueReply> {
  date = query.date()
  database.read(request, state => {
    viewer = state.viewer(caller.id)
    history = state.study(viewer, id).history
    version = governing_or_404(history, date)
    rows = state.participants_of(viewer, id)
    Page.of(rows.page(paging.from, paging.limit, ((_, code), participant) => {
      forms = must_sign(participant, history, version)
      if forms.is_empty() { none } else { DueReply { code, version, must_sign: forms } }
    }))
  })
}
