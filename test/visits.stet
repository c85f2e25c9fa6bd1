// Has the built server check in as many people as a study can have, under the largest protocol, and
// fills 20 of their records. Then it reads them back after a kill.
import exec
import json
import tasks
import time
import web
import ./lab {
  add_study, approve, expect_items, file, hire_lab, largest_protocol, participants, send, start,
}

const quota = 100

fn check_in(ann: web.Client, id: Str, code: Str) {
  visit = json.object().put("session", 0.zero_pad(40)).put("version", 1).finish()
  _ = send(ann, "POST", "/studies/{id}/participants/{code}/visits", visit)
}

fn sign(ann: web.Client, id: Str, code: Str) {
  signing = `{"version":1,"forms":["sessions","distractions","payment"]}`
  _ = send(ann, "POST", "/studies/{id}/participants/{code}/signings", signing)
}

// Leaves room for one more signing and one more visit.
fn fill_record(ann: web.Client, id: Str, code: Str) {
  voiding = json.object().put("reason", "a".repeat(200)).finish()
  for number in 1..quota {
    sign(ann, id, code)
    check_in(ann, id, code)
    _ = send(ann, "POST", "/studies/{id}/participants/{code}/visits/{number}/voiding", voiding)
  }
}

fn main() {
  // A visit can't be voided after midnight, so this keeps clear of it.
  if time.date(Clock.now()) != time.date(Clock.now() + 1m) { _ = tasks.sleep(1m) }

  var server = start()
  (ann, cy, di) = hire_lab()
  id = add_study(ann)
  file(ann, id, 0, largest_protocol(1, 1_440))
  for voter in [cy, di] { approve(voter, id, 1, 0) }

  _ = tasks.map_index(
    20,
    worker => for number in worker..participants by 20 {
      code = number.zero_pad(40)
      if number < 20 { fill_record(ann, id, code) }
      sign(ann, id, code)
      check_in(ann, id, code)
    },
  )

  _ = exec.stop(server, :kill, 0s)
  server = start()
  places = json.parse(ann.get("/studies/{id}").body).at("places_taken").int()
  if places != participants { panic("{places} places are taken") }

  visits = json.parse(ann.get("/studies/{id}/participants/{0.zero_pad(40)}").body)
    .at("visits")
    .items()
    .count()
  if visits != quota { panic("a full record has {visits} visits") }

  expect_items(ann, "/studies/{id}/participants?limit=200&on=9999-12-31", 200)
  expect_items(ann, "/studies/{id}/consent-due?limit=200", 0)
  _ = exec.stop(server, :kill, 0s)
}
