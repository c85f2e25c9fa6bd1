// The routes by which the ethics office lets people in.
import error
import json { Json }
import server/http { Request, Response, Staff }
import server/verbs { Verbs }
import ./state { database, Person, Role }

pub fn add_routes(edit router: http.Router<Text>) { router.write("PUT /people/:name", appoint) }

data Appointment is Json { role: Role }
data PersonReply is Json { name: Text, role: Role }

fn appoint(caller: Staff<Text>, request: Request, name: Str, wanted: Appointment) -> Response {
  database.write(request, caller, (state, tx) => {
    member = error.found(tx.members.by_name(name))
    state.appoint(member.id, Person { name: member.name, role: wanted.role })

    // Otherwise someone who has lost their role could repeat a request to see its reply again.
    if wanted.role is :outsider { tx.withhold_stored_responses(member.id) }
    http.json_of(200, PersonReply { name: member.name, role: wanted.role })
  })
}
