// The routes for filing and deciding amendments.
import error
import json { Json }
import time { Date }
import server/http { Created, Reply, Request, Response, SignedIn }
import server/verbs { Verbs }
import ./amendment_replies {
  AmendmentReply, ConflictReply, Listing, amendment_reply, conflict_replies, listing,
}
import ./history { History, Proposal }
import ./paging { Page, Paging }
import ./protocol { Flaw, Protocol }
import ./refusal { Refusal }
import ./review { Decision, Vote }
import ./state { database, Routing }

pub fn add_routes(edit router: http.Router<Text>) {
  router.write("POST /studies/:id/amendments", file)
  router.write("POST /studies/:id/cancellation", file_cancellation)
  router.read("GET /agenda", list_open)
  router.read("GET /studies/:id/amendments", list)
  router.read("GET /studies/:id/amendments/:number", show)
  router.write("POST /studies/:id/amendments/:number/votes", vote)
  router.write("POST /studies/:id/amendments/:number/withdrawal", withdraw)
}

type Summary = Text where not it.is_blank() and it.size <= 2_000, "must have 1 to 2000 bytes"

data NewAmendment is Json {
  summary: Summary,
  based_on: Size,
  protocol: Protocol,
  not_before: Date?,
  urgent: Bool = false,
}

// An error like any other, which also names the fields.
data ConflictError is Json { error: Text, message: Text, conflicts: List<ConflictReply> }

fn refusal_with_conflicts(refusal: Refusal, proposal: Proposal, history: History) -> Response {
  found = if refusal is :conflict {
    history.conflicts(proposal)
  } else {
    history.reductions_undone_by(proposal)
  }

  http.json(refusal.status, json.encode(ConflictError {
    error: "{refusal}",
    message: "{refusal.message}",
    conflicts: conflict_replies(found, history),
  }))
}

fn file(caller: SignedIn<Text>, request: Request, id: Str, new: NewAmendment) -> Response {
  proposal = Proposal { based_on: new.based_on, protocol: new.protocol, not_before: new.not_before }
  database.write(request, caller, (state, tx) => {
    viewer = state.viewer(tx.user_id)
    number = state.file(tx, id, new.summary, proposal, new.urgent) catch e {
      match e {
        Refusal(refusal) if refusal is :conflict | :undoes_reduction =>
          return refusal_with_conflicts(refusal, proposal, state.study(viewer, id).history)
        Refusal(refusal) => fail refusal.error()
        Flaw(flaw) => fail flaw.error()
        error.Error(other) => fail other
      }
    }

    if state.amendment(viewer, id, number).filing.is_halt() { tx.allow_when_full() }
    Created(amendment_reply(state, viewer, id, number, time.date(tx.now))).respond()
  })
}

data NewCancellation is Json { summary: Summary }

fn file_cancellation(
  caller: SignedIn<Text>,
  request: Request,
  id: Str,
  new: NewCancellation,
) -> Response {
  database.write(request, caller, (state, tx) => {
    viewer = state.viewer(tx.user_id)
    number = state.file_cancellation(tx, id, new.summary) catch e {
      match e {
        Refusal(refusal) => fail refusal.error()
        Flaw(flaw) => fail flaw.error()
        error.Error(other) => fail other
      }
    }

    Created(amendment_reply(state, viewer, id, number, time.date(tx.now))).respond()
  })
}

fn list(caller: SignedIn<Text>, request: Request, id: Str, paging: Paging) -> Page<Listing> {
  today = time.date(Clock.now())
  database.read(request, state => {
    viewer = state.viewer(caller.id)
    routing = state.routing(viewer, id)
    Page.of(state.amendments_of(viewer, id).page(paging.from, paging.limit, (_, amendment) => {
      listing(id, amendment, routing, today)
    }))
  })
}

fn list_open(caller: SignedIn<Text>, request: Request, paging: Paging) -> Page<Listing> {
  today = time.date(Clock.now())
  database.read(request, state => {
    viewer = state.viewer(caller.id)
    var by_study = Map<Text, Routing>()
    Page.of(state.open_amendments(viewer).page(paging.from, paging.limit, ((id, _), amendment) => {
      routing = by_study.get_or_insert_by(id, () => state.routing(viewer, id))
      listing(id, amendment, routing, today)
    }))
  })
}

fn show(caller: SignedIn<Text>, request: Request, id: Str, number: Int) -> AmendmentReply {
  today = time.date(Clock.now())
  database.read(
    request,
    state => amendment_reply(state, state.viewer(caller.id), id, number, today),
  )
}

type Comment = Text where it.size <= 2_000
data Ballot is Json { decision: Decision, onto: Size, comment: Comment = "" }

fn vote(
  caller: SignedIn<Text>,
  request: Request,
  id: Str,
  number: Int,
  ballot: Ballot,
) -> Response {
  Ballot { decision, onto, comment } = ballot
  database.write(request, caller, (state, tx) => {
    viewer = state.viewer(tx.user_id)
    state.vote(tx, id, number, Vote {
      decision,
      onto,
      comment,
      at: tx.now,
    }) catch Refusal(refusal) {
      fail refusal.error()
    }

    http.json_of(200, amendment_reply(state, viewer, id, number, time.date(tx.now)))
  })
}

fn withdraw(caller: SignedIn<Text>, request: Request, id: Str, number: Int) -> Response {
  database.write(request, caller, (state, tx) => {
    viewer = state.viewer(tx.user_id)
    state.withdraw(tx, id, number) catch Refusal(refusal) { fail refusal.error() }
    http.json_of(200, amendment_reply(state, viewer, id, number, time.date(tx.now)))
  })
}
