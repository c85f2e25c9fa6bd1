// Fills stores on the built server, and checks that a researcher can still log in and halt a study
// after a restart.
import exec
import json
import web
import ../src/protocol { Protocol }
import ./lab {
  Draft, enter, halt, hire_lab, largest_protocol, running_study, small_protocol, start_small,
}

data Staff { ann: web.Client, cy: web.Client, di: web.Client }

// Returns none if the store has no room for it.
fn post(client: web.Client, path: Url, body: Str) -> List<u8>? {
  request = web.Request { method: "POST", body: :bytes("application/json", body) }
  :response(response) = client.send(path, request) else panic("a write got no reply")
  if response.status == 507 { return none }
  if response.status >= 300 {
    panic("a write was neither saved nor refused for lack of room")
  }

  response.body
}

// Adds a study, with this many changes of base pay that the chair has approved. Returns its id, or
// none once the store is full.
fn Staff.add_amended(self, first: Protocol, changes: Int) -> Text? {
  id = json.parse(try post(@ann, "/studies", `{"title":"Filler"}`)).at("id").text()
  var draft = Draft { summary: "a", based_on: 0, protocol: first, urgent: false }
  for onto in 0..=changes {
    draft.based_on = onto
    draft.protocol.payment.base_cents += 1
    _ = try post(@ann, "/studies/{id}/amendments", json.encode(draft))

    votes: Url = "/studies/{id}/amendments/{onto + 1}/votes"
    ballot = json.object().put("decision", "approve").put("onto", onto).finish()
    _ = try post(@cy, votes, ballot)
    if onto == 0 { _ = try post(@di, votes, ballot) }
  }

  id
}

// Calls `add` until the store is full, and halts one study before a restart and one after it.
fn check_restart<E>(folder: Setting, memory: Setting, add: fn(Staff) -> Text? fails E) {
  var server = start_small(folder, memory)
  (ann, cy, di) = hire_lab()
  (board, usual) = ([copy cy, copy di], small_protocol())
  staff = Staff { ann: copy ann, cy, di }
  (first, second) = (running_study(ann, board, usual), running_study(ann, board, usual))
  while add(staff) is not none {}
  _ = halt(ann, first, usual, "s")

  _ = exec.stop(server, :term, 30s)
  server = start_small(folder, memory)
  _ = halt(enter("/login", "ann"), second, usual, "s")
  _ = exec.stop(server, :kill, 0s)
}

fn main() {
  largest = largest_protocol(1_000_000, 1_440)
  check_restart("largest", "512M", staff => staff.add_amended(largest, 20))
}
