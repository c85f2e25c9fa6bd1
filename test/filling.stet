// Fills a store on the built server, and checks that a researcher can still log in and halt a study
// after a restart.
import exec
import io
import json
import web
import ../src/protocol { Protocol }
import ./lab { Draft, Staff, approval, enter, hire_staff, signing, start_small }
import ./protocols { small_protocol }

// Returns none if the store has no room for it.
fn post(client: web.Client, path: Url, body: Str) -> List<u8>? {
  request = web.Request { method: "POST", body: :bytes("application/json", body) }
  :response(response) = client.send(path, request) else panic("a write got no reply")
  if response.status == 507 { return none }
  if response.status >= 300 {
    panic("a write was neither saved nor refused for lack of room")
  }

  response.body
}

// Adds a study, with this many changes of base pay that the chair has approved. Returns its id, or
// none once the store is full.
pub fn add_amended(staff: Staff, first: Protocol, changes: Int) -> Text? {
  id = json.parse(try post(staff.ann, "/studies", `{"title":"Filler"}`)).at("id").text()
  var draft = Draft { summary: "a", based_on: 0, protocol: first }
  for onto in 0..=changes {
    draft.based_on = onto
    draft.protocol.payment.base_cents += 1
    _ = try post(staff.ann, "/studies/{id}/amendments", json.encode(draft))

    votes: Url = "/studies/{id}/amendments/{onto + 1}/votes"
    _ = try post(staff.cy, votes, approval(onto))
    if onto == 0 { _ = try post(staff.di, votes, approval(onto)) }
  }

  id
}

// Adds a study with this many participants, who have each signed twice and had a visit. Returns its
// id, or none once the store is full.
pub fn add_attended(staff: Staff, participants: Int) -> Text? {
  var protocol = small_protocol()
  protocol.recruitment.participants = participants
  id = try add_amended(staff, protocol, 0)
  for code in 0..participants {
    for _ in 0..2 {
      _ = try post(staff.ann, "/studies/{id}/participants/{code}/signings", signing)
    }

    _ = try post(
      staff.ann,
      "/studies/{id}/participants/{code}/visits",
      `{"session":"night","version":1}`,
    )
  }

  id
}

// Calls `add` until the store is full, and halts one study before a restart and one after it.
pub fn check_restart<E>(memory: Setting, add: fn(Staff) -> Text? fails E) {
  var server = start_small("data", memory)
  var staff = hire_staff()
  usual = small_protocol()
  (first, second) = (staff.running_study(usual), staff.running_study(usual))
  while add(staff) is not none {}
  _ = staff.halt(first, usual, "s")

  _ = exec.stop(server, :term, 30s)
  server = start_small("data", memory)
  staff.ann = enter("/login", "ann")
  _ = staff.halt(second, usual, "s")
  _ = exec.stop(server, :kill, 0s)
  io.remove_tree("data")
}
