// The routes for studies.
import json { Json }
import server/http { Created, Reply, Request, Response, SignedIn }
import server/verbs { Verbs }
import ./paging { Page, Paging }
import ./state { database, State, Study, Title, Viewer }

pub fn add_routes(edit router: http.Router<Text>) {
  router.write("POST /studies", create)
  router.read("GET /studies", list)
  router.read("GET /studies/:id", show)
}

data NewStudy is Json { title: Title }

data StudyReply is Json {
  id: Text,
  title: Text,
  latest_version: Int,
  baseline_version: Int,
  places_taken: Int,
}

fn study_reply(state: State, viewer: Viewer, id: Str, study: Study) -> StudyReply {
  Study { title, history, .. } = study
  StudyReply {
    id,
    title,
    latest_version: history.latest(),
    baseline_version: history.baseline,
    places_taken: state.places_taken(viewer, id),
  }
}

fn create(caller: SignedIn<Text>, request: Request, new: NewStudy) -> Response {
  database.write(request, caller, (state, tx) => {
    id = state.add_study(edit tx, new.title)
    viewer = state.viewer(tx.user_id)
    Created(study_reply(state, viewer, id, state.study(viewer, id))).respond()
  })
}

fn list(caller: SignedIn<Text>, request: Request, paging: Paging) -> Page<StudyReply> {
  database.read(request, state => {
    viewer = state.viewer(caller.id)
    rows = state.all_studies(viewer)
    Page.of(
      rows.page(paging.from, paging.limit, (id, study) => study_reply(state, viewer, id, study))
    )
  })
}

fn show(caller: SignedIn<Text>, request: Request, id: Str) -> StudyReply {
  database.read(request, state => {
    viewer = state.viewer(caller.id)
    study_reply(state, viewer, id, state.study(viewer, id))
  })
}
