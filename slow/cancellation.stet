// Has the built server call off as many amendments as a study can have waiting, each with the
// largest protocol. Then it reads the study back after a kill. Approving them all takes a minute.
import exec
import json
import time
import ../test/lab { Draft, approve, hire_staff, longest_summary, max_amendments, send, start }
import ../test/protocols { largest_protocol }

fn main() {
  var server = start()
  staff = hire_staff()
  id = staff.running_study(largest_protocol(1_000_000, 1_440))

  not_before = time.date(Clock.now()).plus_days(180)
  for based_on in 1..max_amendments - 1 {
    protocol = largest_protocol(1_000_000 + based_on, 1_440)
    staff.file(id, Draft { summary: "a", based_on, protocol, not_before })
    approve(staff.cy, id, based_on + 1, based_on)
  }

  summary = json.object().put("summary", longest_summary).finish()
  _ = send(staff.ann, "POST", "/studies/{id}/cancellation", summary)
  approve(staff.cy, id, max_amendments, max_amendments - 1)

  _ = exec.stop(server, :kill, 0s)
  server = start()
  cancellation = json.parse(staff.ann.get("/studies/{id}/amendments/{max_amendments}").body)
  called_off = cancellation.at("displaced_amendments").items().count()
  if called_off != max_amendments - 2 { panic("{called_off} amendments were called off") }

  page = json.parse(staff.ann.get("/studies/{id}/amendments?limit=200").body)
  displaced = page.at("items").items().filter(it => it.at("status").text() == "displaced").size
  if displaced != 199 { panic("the first page has {displaced} displaced amendments") }

  last = json.parse(staff.ann.get("/studies/{id}/governing?on=9999-12-31").body)
  if last.at("protocol").at("payment").at("base_cents").int() != 1_000_000 {
    panic("a raise that was called off governs")
  }

  _ = exec.stop(server, :kill, 0s)
}
