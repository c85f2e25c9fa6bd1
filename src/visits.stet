// The routes for recording and voiding visits.
import error
import json { Json }
import time { Date }
import server/http { Created, Reply, Request, Response, SignedIn }
import server/verbs { Verbs }
import ./admission { Obstacle, OverApproved }
import ./allowance { Tally }
import ./attendance { Reason, Visit }
import ./protocol { Name }
import ./state { database, Code, State, Viewer }

pub fn add_routes(edit router: http.Router<Text>) {
  router.write("POST /studies/:id/participants/:code/visits", check_in)
  router.write("POST /studies/:id/participants/:code/visits/:number/voiding", void)
}

pub data VoidingReply { by: Text, at: Moment, reason: Text }

pub data VisitReply {
  number: Int,
  date: Date,
  session: Text,
  version: Int,
  recorded_by: Text,
  at: Moment,
  voided: VoidingReply?,
}

pub VisitReply is Json { writes_null = true }

pub fn visit_reply(state: State, viewer: Viewer, visits: [Visit], number: Int) -> VisitReply {
  visit = visits[number - 1]
  VisitReply {
    number,
    date: visit.date(),
    session: visit.session,
    version: visit.version,
    recorded_by: state.name_of(viewer, visit.recorded_by),
    at: visit.at,
    voided: visit.voided.map(it => {
      VoidingReply { by: state.name_of(viewer, it.by), at: it.at, reason: it.reason }
    }),
  }
}

data NewVisit is Json { session: Name, version: Size }

// An error like any other, which also lists the measures.
data OverApprovedError is Json {
  error: Text = "over_approved",
  message: Text = "This participant's visits would add up to more than was approved.",
  measures: List<Tally>,
}

fn check_in(
  caller: SignedIn<Text>,
  request: Request,
  id: Str,
  code: Code,
  new: NewVisit,
) -> Response {
  database.write(request, caller, (state, tx) => {
    viewer = state.viewer(tx.user_id)
    state.record_visit(tx, id, code, new.session, new.version) catch e {
      match e {
        OverApproved(over) =>
          return http.json(409, json.encode(OverApprovedError { measures: over.measures }))
        Obstacle(obstacle) => fail obstacle.error()
        error.Error(other) => fail other
      }
    }

    visits = state.participant(viewer, id, code).visits
    Created(visit_reply(state, viewer, visits, visits.size)).respond()
  })
}

data NewVoiding is Json { reason: Reason }

fn void(
  caller: SignedIn<Text>,
  request: Request,
  id: Str,
  code: Code,
  number: Int,
  new: NewVoiding,
) -> Response {
  database.write(request, caller, (state, tx) => {
    viewer = state.viewer(tx.user_id)
    state.void_visit(tx, id, code, number, new.reason)
    visits = state.participant(viewer, id, code).visits
    http.json_of(200, visit_reply(state, viewer, visits, number))
  })
}
