// The routes by which the ethics office lets people in.
import error
import json { Json }
import server/http { Request, Response, SignedIn, Staff }
import server/verbs { Verbs }
import ./paging { Page, Paging }
import ./state { database, Person, Role }

pub fn add_routes(edit router: http.Router<Text>) {
  router.read("GET /people", list)
  router.write("PUT /people/:name", appoint)
}

data Appointment is Json { role: Role }
data PersonReply is Json { name: Text, role: Role }

fn list(caller: SignedIn<Text>, request: Request, paging: Paging) -> Page<PersonReply> {
  database.read(request, state => {
    Page.of(state.all_people(caller).page(paging.from, paging.limit, (_, person) => {
      PersonReply { name: person.name, role: person.role }
    }))
  })
}

fn appoint(caller: Staff<Text>, request: Request, name: Str, wanted: Appointment) -> Response {
  database.write(request, caller, (state, tx) => {
    member = error.found(tx.members.by_name(name))
    state.appoint(member.id, Person { name: member.name, role: wanted.role })

    // Otherwise someone who has lost their role could repeat a request to see its reply again.
    if wanted.role is :outsider { tx.withhold_stored_responses(member.id) }
    http.json_of(200, PersonReply { name: member.name, role: wanted.role })
  })
}
