// Has the built server call off as many amendments as a study can have waiting, each with the
// largest protocol. Then it reads the study back after a kill. Approving them all takes a minute.
import exec
import json
import time
import ../test/lab { Draft, add_study, approve, file, hire_lab, largest_protocol, send, start }

const quota = 1_000

fn main() {
  var server = start()
  (ann, cy, di) = hire_lab()
  id = add_study(ann)
  file(ann, id, 0, largest_protocol(1_000_000, 1_440))
  approve(cy, id, 1, 0)
  approve(di, id, 1, 0)

  not_before = time.date(Clock.now()).plus_days(180)
  for based_on in 1..quota - 1 {
    protocol = largest_protocol(1_000_000 + based_on, 1_440)
    draft = Draft { summary: "a", based_on, protocol, urgent: false, not_before }
    _ = send(ann, "POST", "/studies/{id}/amendments", json.encode(draft))
    approve(cy, id, based_on + 1, based_on)
  }

  summary = json.object().put("summary", "a".repeat(2_000)).finish()
  _ = send(ann, "POST", "/studies/{id}/cancellation", summary)
  approve(cy, id, quota, quota - 1)

  _ = exec.stop(server, :kill, 0s)
  server = start()
  cancellation = json.parse(ann.get("/studies/{id}/amendments/{quota}").body)
  called_off = cancellation.at("displaced_amendments").items().count()
  if called_off != quota - 2 { panic("{called_off} amendments were called off") }

  page = json.parse(ann.get("/studies/{id}/amendments?limit=200").body)
  displaced = page.at("items").items().filter(it => it.at("status").text() == "displaced").size
  if displaced != 199 { panic("the first page has {displaced} displaced amendments") }

  last = json.parse(ann.get("/studies/{id}/governing?on=9999-12-31").body)
  if last.at("protocol").at("payment").at("base_cents").int() != 1_000_000 {
    panic("a raise that was called off governs")
  }

  _ = exec.stop(server, :kill, 0s)
}
