// The routes for recording visits.
import json { Json }
import time { Date }
import server/http { Created, Reply, Request, Response, SignedIn }
import server/verbs { Verbs }
import ./admission { Obstacle }
import ./attendance { Visit }
import ./protocol { Name }
import ./state { database, Code, State, Viewer }

pub fn add_routes(edit router: http.Router<Text>) {
  router.write("POST /studies/:id/participants/:code/visits", check_in)
}

pub data VisitReply {
  number: Int,
  date: Date,
  session: Text,
  version: Int,
  recorded_by: Text,
  at: Moment,
}

pub VisitReply is Json

pub fn visit_reply(state: State, viewer: Viewer, visits: [Visit], number: Int) -> VisitReply {
  visit = visits[number - 1]
  VisitReply {
    number,
    date: visit.date(),
    session: visit.session,
    version: visit.version,
    recorded_by: state.name_of(viewer, visit.recorded_by),
    at: visit.at,
  }
}

data NewVisit is Json { session: Name, version: Size }

fn check_in(
  caller: SignedIn<Text>,
  request: Request,
  id: Str,
  code: Code,
  new: NewVisit,
) -> Response {
  database.write(request, caller, (state, tx) => {
    viewer = state.viewer(tx.user_id)
    state.record_visit(tx, id, code, new.session, new.version) catch Obstacle(obstacle) {
      fail obstacle.error()
    }

    visits = state.participant(viewer, id, code).visits
    Created(visit_reply(state, viewer, visits, visits.size)).respond()
  })
}
