// What the scenes in this folder share. Each runs the real server on a simulated network, disk and
// clock. A `day` is counted from day 0, on which every scene begins.
import json
import time
import server/scenarios { Reply, TestClient, anonymous, as_user }
import ../protocol { Protocol }
import ../samples { on_day, one_drive, sample, two_drives }

// ## People

fn enter(path: Str, name: Str) -> TestClient {
  as_user(name).with_login(anonymous().post(path, "name={name}&password={name}+password", :form))
}

pub fn sign_up(name: Str) -> TestClient { enter("/join", name) }
pub fn log_in(name: Str) -> TestClient { enter("/login", name) }

pub fn give_role(by: TestClient, name: Str, role: Str) -> Reply {
  by.put("/people/{name}", json.object().put("role", role).finish())
}

pub fn hire(office: TestClient, name: Str, role: Str) -> TestClient {
  client = sign_up(name)
  expect give_role(office, name, role).status() == 200
  client
}

// Returns the new study's path.
pub fn add_study(by: TestClient, title: Str) -> Text {
  "/studies/{by.post("/studies", json.object().put("title", title).finish()).text_at("id")}"
}

// ## Replies

pub fn is_refused(reply: Reply, status: Int, code: Str) -> Bool {
  reply.status() == status and reply.text_at("error") == code
}

pub fn statuses(list: Reply) -> List<Text> {
  List.filled_by(list.int_at("items.size"), i => list.text_at("items.{i}.status"))
}

// ## A lab to start from

// Ann and Bo are researchers, Cy is the chair, and Di and Ed are the rest of the board. `study` is
// the path of their study. A helper calls as someone who may, unless it's told who with `by`.
pub data Lab {
  office: TestClient,
  ann: TestClient,
  bo: TestClient,
  cy: TestClient,
  di: TestClient,
  ed: TestClient,
  study: Text,
}

pub fn new_lab() -> Lab {
  office = log_in("office")
  ann = hire(office, "ann", "researcher")
  Lab {
    bo: hire(office, "bo", "researcher"),
    cy: hire(office, "cy", "chair"),
    di: hire(office, "di", "reviewer"),
    ed: hire(office, "ed", "reviewer"),
    study: add_study(ann, "Texting"),
    office,
    ann,
  }
}

// The board approved `first` as amendment 1 and version 1, on day 0.
pub fn running_lab(first: Protocol = sample()) -> Lab {
  lab = new_lab()
  _ = lab.file(0, first)
  expect lab.vote(lab.di, 1, 0).text_at("status") == "awaiting_board"
  expect lab.vote(lab.ed, 1, 0).int_at("version") == 1
  lab
}

// Version 1 has two places and two drives: `a` of 60 minutes, and `b` of 40. p1, p2 and p3 have
// signed for it.
pub fn signed_lab() -> Lab {
  lab = running_lab(two_drives())
  for code in ["p1", "p2", "p3"] { _ = lab.sign(code, 1, `["sessions","payment"]`) }
  lab
}

// Version 1 is one drive. The chair has approved a raise from `day`, as amendment and version 2.
pub fn lab_with_raise(day: Int = 180) -> Lab {
  lab = running_lab(one_drive())
  expect lab.decide(one_drive(cents: 5_500), [lab.cy], day: day) == "approved"
  lab
}

// The same people, at work on the study that has this path.
pub fn Lab.on_study(self, study: Str) -> Lab { Lab { ..self, study } }

// ## Amendments

pub data Draft {
  based_on: Int,
  protocol: Protocol,
  summary: Text = "A change",
  not_before: time.Date? = none,
  urgent: Bool = false,
}

pub Draft is json.Json

pub fn Lab.send(self, by: TestClient, draft: Draft) -> Reply {
  by.post("{@study}/amendments", json.encode(draft))
}

pub fn Lab.file(self, based_on: Int, protocol: Protocol) -> Reply {
  @send(@ann, Draft { based_on, protocol })
}

pub fn Lab.file_urgent(self, based_on: Int, protocol: Protocol) -> Reply {
  @send(@bo, Draft { based_on, protocol, urgent: true })
}

pub fn Lab.cancel(self, summary: Str = "Not needed", by: TestClient? = none) -> Reply {
  (by else @ann).post("{@study}/cancellation", json.object().put("summary", summary).finish())
}

pub fn Lab.vote(self, by: TestClient, number: Int, onto: Int, decision: Str = "approve") -> Reply {
  ballot = json.object().put("decision", decision).put("onto", onto).finish()
  by.post("{@study}/amendments/{number}/votes", ballot)
}

pub fn Lab.withdraw(self, by: TestClient, number: Int) -> Reply {
  by.post("{@study}/amendments/{number}/withdrawal", "")
}

// Files a change to the latest version, and has each of `voters` vote on it. Returns its status.
pub fn Lab.decide(
  self,
  protocol: Protocol,
  voters: [TestClient],
  decision: Str = "approve",
  day: Int = 0,
) -> Text {
  latest = @latest_version()
  number =
    @send(@ann, Draft { based_on: latest, protocol, not_before: on_day(day) }).int_at("number")
  for voter in voters { _ = @vote(voter, number, latest, decision) }
  @status(number)
}

pub fn Lab.amendment(self, number: Int) -> Reply { @di.get("{@study}/amendments/{number}") }

pub fn Lab.status(self, number: Int) -> Text { @amendment(number).text_at("status") }

// ## Versions

pub fn Lab.version(self, number: Int) -> Reply { @bo.get("{@study}/versions/{number}") }
pub fn Lab.latest_version(self) -> Int { @ann.get(@study).int_at("latest_version") }
pub fn Lab.baseline_version(self) -> Int { @ann.get(@study).int_at("baseline_version") }

pub fn Lab.governing(self, day: Int) -> Int {
  @bo.get("{@study}/governing?on={on_day(day)}").int_at("number")
}

pub fn Lab.timeline(self) -> Text { @bo.get("{@study}/timeline").json_at("periods") }

// Each period of the timeline, as its version, its first day and its protocol.
pub fn Lab.periods(self) -> List<(Int, Int, Protocol)> {
  timeline = @bo.get("{@study}/timeline")
  List.filled_by(timeline.int_at("periods.size"), i => {
    number = timeline.int_at("periods.{i}.version")
    start = json.decode<time.Date>(timeline.json_at("periods.{i}.starts_on"))
    protocol = json.decode<Protocol>(@version(number).json_at("protocol"))
    (number, Int(time.days_between(on_day(0), start)), protocol)
  })
}

// ## Participants

const all_forms = `["sessions","distractions","payment"]`

pub fn Lab.sign(self, code: Str, version: Int, forms: Str = all_forms) -> Reply {
  @bo.post("{@study}/participants/{code}/signings", "\{\"version\":{version},\"forms\":{forms}}")
}

pub fn Lab.leave(self, code: Str) {
  expect @bo.post("{@study}/participants/{code}/departure", "").status() == 204
}

pub fn Lab.check_in(
  self,
  code: Str,
  session: Str,
  version: Int = 1,
  by: TestClient? = none,
) -> Reply {
  visit = json.object().put("session", session).put("version", version).finish()
  (by else @bo).post("{@study}/participants/{code}/visits", visit)
}

pub fn Lab.void(
  self,
  code: Str,
  number: Int,
  reason: Str = "A mistake",
  by: TestClient? = none,
) -> Reply {
  voiding = json.object().put("reason", reason).finish()
  (by else @ann).post("{@study}/participants/{code}/visits/{number}/voiding", voiding)
}

pub fn Lab.participant(self, code: Str, day: Int) -> Reply {
  @di.get("{@study}/participants/{code}?on={on_day(day)}")
}

// Their `must_sign` and `may_take_part`.
pub fn Lab.consent(self, code: Str, day: Int) -> (Text, Text) {
  participant = @participant(code, day)
  (participant.json_at("must_sign"), participant.json_at("may_take_part"))
}

// Their `sessions_left` and `may_visit`.
pub fn Lab.sessions(self, code: Str, day: Int) -> (Text, Text) {
  participant = @participant(code, day)
  (participant.json_at("sessions_left"), participant.json_at("may_visit"))
}

pub fn Lab.due(self, day: Int) -> Text {
  @bo.get("{@study}/consent-due?on={on_day(day)}").json_at("items")
}

pub fn Lab.places_taken(self) -> Int { @di.get(@study).int_at("places_taken") }
