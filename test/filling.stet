// Fills a store on the built server, and checks that a researcher can still log in and halt a study
// after a restart.
import exec
import io
import json
import web
import ../src/protocol { Block, Distraction, Protocol }
import ./lab { Draft, enter, halt, hire_lab, names_of, running_study, small_protocol, start_small }

pub data Staff { ann: web.Client, cy: web.Client, di: web.Client }

// Returns none if the store has no room for it.
fn post(client: web.Client, path: Url, body: Str) -> List<u8>? {
  request = web.Request { method: "POST", body: :bytes("application/json", body) }
  :response(response) = client.send(path, request) else panic("a write got no reply")
  if response.status == 507 { return none }
  if response.status >= 300 {
    panic("a write was neither saved nor refused for lack of room")
  }

  response.body
}

// Adds a study, with this many changes of base pay that the chair has approved. Returns its id, or
// none once the store is full.
pub fn Staff.add_amended(self, first: Protocol, changes: Int) -> Text? {
  id = json.parse(try post(@ann, "/studies", `{"title":"Filler"}`)).at("id").text()
  var draft = Draft { summary: "a", based_on: 0, protocol: first, urgent: false }
  for onto in 0..=changes {
    draft.based_on = onto
    draft.protocol.payment.base_cents += 1
    _ = try post(@ann, "/studies/{id}/amendments", json.encode(draft))

    votes: Url = "/studies/{id}/amendments/{onto + 1}/votes"
    ballot = json.object().put("decision", "approve").put("onto", onto).finish()
    _ = try post(@cy, votes, ballot)
    if onto == 0 { _ = try post(@di, votes, ballot) }
  }

  id
}

// Adds a study with this many participants, who have each signed twice and had a visit. Returns its
// id, or none once the store is full.
pub fn Staff.add_attended(self, participants: Int) -> Text? {
  var protocol = small_protocol()
  protocol.recruitment.participants = participants
  id = try @add_amended(protocol, 0)
  signing = `{"version":1,"forms":["sessions","distractions","payment"]}`
  for code in 0..participants {
    for _ in 0..2 {
      _ = try post(@ann, "/studies/{id}/participants/{code}/signings", signing)
    }

    _ = try post(
      @ann,
      "/studies/{id}/participants/{code}/visits",
      `{"session":"night","version":1}`,
    )
  }

  id
}

// It has this many each of sessions, distractions, groups and channels.
pub fn protocol_of(count: Int, name_bytes: Int, blocks: Int) -> Protocol {
  names = names_of(count, name_bytes)
  session = List.filled(blocks, Block { kind: :drive, minutes: 10 })
  Protocol {
    ..small_protocol(names, names),
    sessions: Map.of(names, name => (name, session)),
    distractions: Map.of(names, name => (name, Distraction { intensity: 1, minutes: 1 })),
  }
}

// Calls `add` until the store is full, and halts one study before a restart and one after it.
pub fn check_restart<E>(memory: Setting, add: fn(Staff) -> Text? fails E) {
  var server = start_small("data", memory)
  (ann, cy, di) = hire_lab()
  (board, usual) = ([copy cy, copy di], small_protocol())
  staff = Staff { ann: copy ann, cy, di }
  (first, second) = (running_study(ann, board, usual), running_study(ann, board, usual))
  while add(staff) is not none {}
  _ = halt(ann, first, usual, "s")

  _ = exec.stop(server, :term, 30s)
  server = start_small("data", memory)
  _ = halt(enter("/login", "ann"), second, usual, "s")
  _ = exec.stop(server, :kill, 0s)
  io.remove_tree("data")
}
