// Has the built server check in as many people as a study can have, under the largest protocol, and
// fills 20 of their records. Then it reads them back after a kill.
import exec
import json
import tasks
import time
import ./lab { Staff, expect_items, hire_staff, max_participants, max_visits, send, start }
import ./protocols { largest_protocol }

fn check_in(staff: Staff, id: Str, code: Str) {
  visit = json.object().put("session", 0.zero_pad(40)).put("version", 1).finish()
  _ = send(staff.ann, "POST", "/studies/{id}/participants/{code}/visits", visit)
}

// Leaves room for one more signing and one more visit.
fn fill_record(staff: Staff, id: Str, code: Str) {
  voiding = json.object().put("reason", "a".repeat(200)).finish()
  for number in 1..max_visits {
    staff.sign(id, code)
    check_in(staff, id, code)
    _ = send(
      staff.ann,
      "POST",
      "/studies/{id}/participants/{code}/visits/{number}/voiding",
      voiding,
    )
  }
}

fn main() {
  // A visit can't be voided after midnight, so this keeps clear of it.
  if time.date(Clock.now()) != time.date(Clock.now() + 1m) { _ = tasks.sleep(1m) }

  var server = start()
  staff = hire_staff()
  id = staff.running_study(largest_protocol(1, 1_440))

  _ = tasks.map_index(
    20,
    worker => for number in worker..max_participants by 20 {
      code = number.zero_pad(40)
      if number < 20 { fill_record(staff, id, code) }
      staff.sign(id, code)
      check_in(staff, id, code)
    },
  )

  _ = exec.stop(server, :kill, 0s)
  server = start()
  places = json.parse(staff.ann.get("/studies/{id}").body).at("places_taken").int()
  if places != max_participants { panic("{places} places are taken") }

  visits = json.parse(staff.ann.get("/studies/{id}/participants/{0.zero_pad(40)}").body)
    .at("visits")
    .items()
    .count()
  if visits != max_visits { panic("a full record has {visits} visits") }

  expect_items(staff.ann, "/studies/{id}/participants?limit=200&on=9999-12-31", 200)
  expect_items(staff.ann, "/studies/{id}/consent-due?limit=200", 0)
  _ = exec.stop(server, :kill, 0s)
}
