// The routes for studies.
import json { Json }
import server/http { Created, Reply, Request, Response, SignedIn }
import server/verbs { Verbs }
import ./paging { Page, Paging }
import ./state { database, Study, Title }

pub fn add_routes(edit router: http.Router<Text>) {
  router.write("POST /studies", create)
  router.read("GET /studies", list)
  router.read("GET /studies/:id", show)
}

data NewStudy is Json { title: Title }
data StudyReply is Json { id: Text, title: Text, latest_version: Int, baseline_version: Int }

fn study_reply(id: Str, study: Study) -> StudyReply {
  Study { title, history, .. } = study
  StudyReply { id, title, latest_version: history.latest(), baseline_version: history.baseline }
}

fn create(caller: SignedIn<Text>, request: Request, new: NewStudy) -> Response {
  database.write(request, caller, (state, tx) => {
    id = state.add_study(edit tx, new.title)
    Created(study_reply(id, state.study(state.viewer(tx.user_id), id))).respond()
  })
}

fn list(caller: SignedIn<Text>, request: Request, paging: Paging) -> Page<StudyReply> {
  database.read(request, state => {
    Page.of(state.all_studies(state.viewer(caller.id)).page(paging.from, paging.limit, study_reply))
  })
}

fn show(caller: SignedIn<Text>, request: Request, id: Str) -> StudyReply {
  database.read(request, state => study_reply(id, state.study(state.viewer(caller.id), id)))
}
