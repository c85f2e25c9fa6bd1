// These tests run the real server on a simulated network, disk and clock.
import json
import tasks
import time
import server/access_test { Customer }
import server/request_search
import server/scenarios { Reply, TestClient, anonymous, as_user, move_clock, power_loss, start }
import server/two_worlds
import ./protocol { Protocol }
import ./samples {
  drive, driving_for, edited, night_study, on_day, one_drive, paying, sample, sample_with, task,
  two_drives, with_children, with_drives, without_sessions,
}

fn with_server(scene: fn()) {
  scenarios.run(main, settings: ["OFFICE_NAME=office", "OFFICE_PASSWORD=office password"], scene)
}

fn enter(path: Str, name: Str) -> TestClient {
  as_user(name).with_login(anonymous().post(path, "name={name}&password={name}+password", :form))
}

fn sign_up(name: Str) -> TestClient { enter("/join", name) }
fn log_in(name: Str) -> TestClient { enter("/login", name) }

fn give_role(by: TestClient, name: Str, role: Str) -> Reply {
  by.put("/people/{name}", json.object().put("role", role).finish())
}

test "only the office gives out roles" with scenarios {
  with_server(() => {
    (office, ann) = (log_in("office"), sign_up("ann"))
    expect give_role(ann, "ann", "chair").status() == 403
    expect give_role(anonymous(), "ann", "chair").status() == 401
    expect give_role(office, "nobody", "chair").status() == 404
    expect give_role(office, "ann", "queen").status() == 400
    expect give_role(office, "Ann", "chair").body == `{"name":"ann","role":"chair"}`
  })
}

fn hire(office: TestClient, name: Str, role: Str) -> TestClient {
  client = sign_up(name)
  expect give_role(office, name, role).status() == 200
  client
}

// Returns the new study's path.
fn add_study(by: TestClient, title: Str) -> Text {
  "/studies/{by.post("/studies", json.object().put("title", title).finish()).text_at("id")}"
}

test "researchers add studies, which only people with a role see" with scenarios {
  with_server(() => {
    office = log_in("office")
    (ann, cy, zed) =
      (hire(office, "ann", "researcher"), hire(office, "cy", "chair"), sign_up("zed"))
    id = ann.post("/studies", `{"title":"Texting"}`).text_at("id")
    expect ann.post("/studies", `{"title":" "}`).status() == 400
    expect cy.post("/studies", `{"title":"Mine"}`).status() == 403
    expect cy.get("/studies/{id}").text_at("title") == "Texting"
    expect cy.get("/studies/other").status() == 404
    expect office.get("/people").int_at("items.size") == 2

    expect give_role(office, "ann", "outsider").status() == 200
    for outsider in [ann, zed] {
      expect outsider.get("/people").status() == 403
      expect outsider.get("/studies").status() == 403
      expect outsider.get("/studies/{id}").status() == 403
    }
  })
}

test "a list comes in pages" with scenarios {
  with_server(() => {
    ann = hire(log_in("office"), "ann", "researcher")
    for title in ["a", "b", "c"] { _ = add_study(ann, title) }

    first = ann.get("/studies?limit=2")
    second = ann.get("/studies?limit=2&from={first.text_at("next")}")
    expect first.int_at("items.size") == 2 and second.int_at("items.size") == 1
    expect second.text_at("items.0.title") == "c" and second.json_at("next") == "null"
  })
}

test "a title has at most 200 bytes, and a page has 1 to 200 items" with scenarios {
  with_server(() => {
    ann = hire(log_in("office"), "ann", "researcher")
    for (title, status) in [("é".repeat(100), 201), ("é".repeat(100) + "e", 400)] {
      expect ann.post("/studies", json.object().put("title", title).finish()).status() == status
    }

    expect [0, 1, 200, 201].map(limit => ann.get("/studies?limit={limit}").status())
      == [400, 200, 200, 400]
  })
}

test "logging out ends one token, and leaves the other" with scenarios {
  with_server(() => {
    _ = hire(log_in("office"), "ann", "researcher")
    (first, second) = (log_in("ann"), log_in("ann"))
    expect first.post("/logout", "").status() == 204
    expect first.get("/studies").status() == 401 and second.get("/studies").status() == 200
  })
}

// Ann and Bo are researchers, Cy is the chair, and Di and Ed are the rest of the board. `study` is
// the path of their study.
type Lab {
  office: TestClient,
  ann: TestClient,
  bo: TestClient,
  cy: TestClient,
  di: TestClient,
  ed: TestClient,
  study: Text,
}

fn new_lab() -> Lab {
  office = log_in("office")
  ann = hire(office, "ann", "researcher")
  Lab {
    bo: hire(office, "bo", "researcher"),
    cy: hire(office, "cy", "chair"),
    di: hire(office, "di", "reviewer"),
    ed: hire(office, "ed", "reviewer"),
    study: add_study(ann, "Texting"),
    office,
    ann,
  }
}

// The same people, at work on the study that has this path.
fn Lab.on_study(self, study: Str) -> Lab { Lab { ..self, study } }

data Draft is json.Json {
  based_on: Int,
  protocol: Protocol,
  summary: Text = "A change",
  not_before: time.Date? = none,
  urgent: Bool = false,
}

fn Lab.send(self, by: TestClient, draft: Draft) -> Reply {
  by.post("{@study}/amendments", json.encode(draft))
}

fn Lab.file(self, based_on: Int, protocol: Protocol) -> Reply {
  @send(@ann, Draft { based_on, protocol })
}

fn Lab.amendment(self, number: Int) -> Reply { @di.get("{@study}/amendments/{number}") }

fn Lab.withdraw(self, by: TestClient, number: Int) -> Reply {
  by.post("{@study}/amendments/{number}/withdrawal", "")
}

fn Lab.latest_version(self) -> Int { @ann.get(@study).int_at("latest_version") }
fn Lab.baseline_version(self) -> Int { @ann.get(@study).int_at("baseline_version") }

fn is_refused(reply: Reply, status: Int, code: Str) -> Bool {
  reply.status() == status and reply.text_at("error") == code
}

test "a study's first proposal goes to the full board, with its burden" with scenarios {
  with_server(() => {
    lab = new_lab()
    filed = lab.file(0, sample())
    expect filed.status() == 201 and filed.body == lab.amendment(1).body
    expect filed.text_at("status") == "awaiting_board" and filed.text_at("author") == "ann"
    expect filed.int_at("review.quorum") == 2
    expect filed.int_at("review.burden.driving_minutes") == 100
    expect filed.int_at("review.burden.longest_stretch_minutes") == 40
    expect lab.amendment(2).status() == 404
  })
}

test "a bad proposal is refused, and so is one from the board" with scenarios {
  with_server(() => {
    lab = new_lab()
    expect is_refused(lab.file(1, sample()), 400, "unknown_base")
    expect is_refused(
      lab.file(0, sample_with(it => it.recruitment.max_age = 5)),
      400,
      "empty_age_range",
    )
    expect is_refused(
      lab.send(lab.cy, Draft { based_on: 0, protocol: sample() }),
      403,
      "not_researcher",
    )
    expect lab.file(-1, sample()).status() == 400
    expect lab.amendment(1).status() == 404
  })
}

fn Lab.vote(self, by: TestClient, number: Int, onto: Int, decision: Str = "approve") -> Reply {
  ballot = json.object().put("decision", decision).put("onto", onto).finish()
  by.post("{@study}/amendments/{number}/votes", ballot)
}

// The board approved `first` as amendment 1 and version 1, on day 0.
fn running_lab(first: Protocol = sample()) -> Lab {
  lab = new_lab()
  _ = lab.file(0, first)
  expect lab.vote(lab.di, 1, 0).text_at("status") == "awaiting_board"
  expect lab.vote(lab.ed, 1, 0).int_at("version") == 1
  lab
}

test "small amendments go to the chair until together they cross a limit" with scenarios {
  with_server(() => {
    lab = running_lab()
    for number in 2..=3 {
      expect lab.file(number - 1, driving_for(90 + number * 10)).text_at("status")
        == "awaiting_chair"
      expect lab.vote(lab.cy, number, number - 1).text_at("closed.route") == "chair"
    }

    third = lab.file(3, driving_for(121))
    expect third.text_at("status") == "awaiting_board"
    expect third.json_at("review.drift.0")
      == `{"measure":"driving_minutes","baseline":100,"proposed":121,"limit":20,"crossed":true}`
    expect third.json_at("review.forms_to_sign_again") == `["sessions"]`
    expect lab.vote(lab.cy, 4, 3).text_at("status") == "awaiting_board"
    expect lab.vote(lab.di, 4, 3).text_at("closed.route") == "board"

    expect lab.baseline_version() == 4
    expect lab.file(4, driving_for(130)).text_at("status") == "awaiting_chair"
  })
}

test "a parallel amendment is merged, and routed by what the merge adds up to" with scenarios {
  with_server(() => {
    lab = running_lab()
    _ = lab.file(1, driving_for(115))
    longer_day = sample_with(it => it.sessions["day"][3].minutes = 40)
    expect lab.file(1, longer_day).text_at("status") == "awaiting_chair"

    _ = lab.vote(lab.cy, 2, 1)
    expect lab.status(3) == "awaiting_board"
    expect lab.amendment(3).int_at("review.burden.driving_minutes") == 125
    expect is_refused(lab.vote(lab.cy, 3, 1), 409, "stale_vote")
  })
}

test "an amendment to a field that another has changed has to be proposed again" with scenarios {
  with_server(() => {
    lab = running_lab()
    for cents in [5_100, 5_200] { _ = lab.file(1, paying(cents)) }
    _ = lab.vote(lab.cy, 2, 1)

    conflicts = `[{"field":"payment.base_cents","version":2,"amendment":2}]`
    expect lab.status(3) == "conflict"
    expect lab.amendment(3).json_at("conflicts") == conflicts
    expect is_refused(lab.vote(lab.cy, 3, 2), 409, "conflict")

    late = lab.file(1, paying(5_300))
    expect is_refused(late, 409, "conflict") and late.json_at("conflicts") == conflicts

    expect is_refused(lab.withdraw(lab.cy, 3), 403, "not_researcher")
    expect lab.withdraw(lab.bo, 3).text_at("status") == "withdrawn"
    expect lab.file(2, paying(5_200)).text_at("status") == "awaiting_chair"
  })
}

test "a second first proposal conflicts once the board has approved the other" with scenarios {
  with_server(() => {
    lab = new_lab()
    for minutes in [100, 120] { _ = lab.file(0, one_drive(minutes)) }
    for voter in [lab.di, lab.ed] { _ = lab.vote(voter, 1, 0) }

    second = lab.amendment(2)
    expect second.text_at("status") == "conflict" and second.json_at("review") == "null"
    expect second.json_at("conflicts") == "[]" and second.json_at("changed_fields") == "[]"
    expect is_refused(lab.vote(lab.cy, 2, 1), 409, "conflict")

    withdrawn = lab.withdraw(lab.bo, 2)
    expect withdrawn.json_at("version") == "null" and withdrawn.text_at("closed.by") == "bo"
    expect not withdrawn.json_at("closed").contains("route")
  })
}

test "a reviewer sees what changes, when it would start, and the votes so far" with scenarios {
  with_server(() => {
    lab = running_lab()
    filed =
      lab.send(lab.ann, Draft { based_on: 1, protocol: paying(5_500), not_before: on_day(19) })
    expect filed.json_at("changed_fields") == `["payment.base_cents"]`
    expect filed.text_at("review.starts_on") == "2027-03-20"
    expect lab.vote(lab.cy, 2, 1, "refer").text_at("status") == "awaiting_board"

    ballot = `{"decision":"reject","onto":1,"comment":"Too much"}`
    voted = lab.di.post("{lab.study}/amendments/2/votes", ballot)
    expect (voted.int_at("review.approvals"), voted.int_at("review.rejections")) == (0, 1)
    expect voted.text_at("votes.1.voter") == "di" and voted.text_at("votes.1.comment") == "Too much"
  })
}

test "a vote's comment has at most 2,000 bytes" with scenarios {
  with_server(() => {
    lab = running_lab(one_drive())
    _ = lab.file(1, one_drive(130))
    for (comment, status, votes) in [
      ("é".repeat(1_000) + "e", 400, 0),
      ("é".repeat(1_000), 200, 1),
    ] {
      ballot = json.object().put("decision", "approve").put("onto", 1).put("comment", comment)
      expect lab.di.post("{lab.study}/amendments/2/votes", ballot.finish()).status() == status
      expect lab.amendment(2).int_at("votes.size") == votes
    }
  })
}

test "an amendment that doesn't fit with a parallel one takes no votes" with scenarios {
  with_server(() => {
    lab = running_lab()
    _ = lab.file(1, sample_with(it => it.recruitment.min_age = 50))
    _ = lab.file(1, sample_with(it => it.recruitment.max_age = 40))
    for voter in [lab.di, lab.ed] { _ = lab.vote(voter, 2, 1) }

    expect lab.status(3) == "flawed_merge"
    expect is_refused(lab.vote(lab.di, 3, 2), 409, "flawed_merge")
  })
}

test "only those on the board now vote, and not on their own amendments" with scenarios {
  with_server(() => {
    lab = running_lab()
    _ = lab.file(1, driving_for(130))
    expect is_refused(lab.vote(lab.bo, 2, 1), 403, "not_on_board")
    expect is_refused(lab.vote(lab.office, 2, 1), 403, "no_role")
    _ = lab.vote(lab.di, 2, 1)

    _ = give_role(lab.office, "di", "researcher")
    _ = give_role(lab.office, "ann", "reviewer")
    expect is_refused(lab.vote(lab.ann, 2, 1), 403, "own_amendment")
    expect lab.vote(lab.ed, 2, 1).int_at("review.approvals") == 1
    expect lab.amendment(2).text_at("votes.0.voter") == "di"
  })
}

test "of two rival amendments that are approved at once, only one takes effect" with scenarios {
  with_server(() => {
    lab = running_lab()
    _ = lab.file(1, paying(9_000))
    _ = lab.file(1, paying(5_100))
    _ = lab.vote(lab.di, 2, 1)
    statuses = simulate(only: [], () => tasks.map_index(2, i => {
      lab.vote(if i == 0 { lab.ed } else { lab.cy }, 2 + i, 1).status()
    }))

    expect statuses.sorted() == [200, 409]
    expect lab.latest_version() == 2
  })
}

fn Lab.governing(self, day: Int) -> Int {
  @bo.get("{@study}/governing?on={on_day(day)}").int_at("number")
}

fn Lab.timeline(self) -> Text { @bo.get("{@study}/timeline").json_at("periods") }

test "each date from the first approval on has one version" with scenarios {
  with_server(() => {
    lab = running_lab()
    for number in 2..=3 {
      _ = lab.file(number - 1, paying(5_000 + number))
      _ = lab.vote(lab.cy, number, number - 1)
    }

    _ = lab.send(lab.ann, Draft { based_on: 1, protocol: driving_for(110), not_before: on_day(19) })
    _ = lab.vote(lab.cy, 4, 3)

    expect is_refused(lab.bo.get("{lab.study}/governing?on={on_day(-1)}"), 404, "not_approved")
    expect lab.bo.get("{lab.study}/governing?on=2027-02-30").status() == 400
    expect [0, 1, 18, 19].map(day => lab.governing(day)) == [1, 3, 3, 4]
    expect lab.bo.get("{lab.study}/governing?on=9999-12-31").int_at("number") == 4
    expect lab.timeline()
      == `[{"version":1,"starts_on":"2027-03-01","ends_before":"2027-03-02"},`
        + `{"version":3,"starts_on":"2027-03-02","ends_before":"2027-03-20"},`
        + `{"version":4,"starts_on":"2027-03-20","ends_before":null}]`

    expect lab.bo.get("{lab.study}/governing").int_at("number") == 1
    move_clock(24h)
    expect lab.bo.get("{lab.study}/governing").int_at("number") == 3
  })
}

test "two small amendments that are approved at once can't cross a limit together" with scenarios {
  with_server(() => {
    lab = running_lab()
    _ = lab.file(1, driving_for(115))
    _ = lab.file(1, sample_with(it => it.sessions["day"][3].minutes = 40))
    codes = simulate(only: [], () => tasks.map_index(2, i => lab.vote(lab.cy, 2 + i, 1).status()))

    expect codes.sorted() == [200, 409]
    for i, code in codes {
      expect lab.status(2 + i) == if code == 200 { "approved" } else { "awaiting_board" }
    }
  })
}

test "an approval, a withdrawal and an urgent cut that race leave the cut in force" with scenarios {
  with_server(() => {
    lab = running_lab()
    _ = lab.file(1, paying(5_500))
    codes = simulate(only: [], () => tasks.map_index(3, i => match i {
      0 => lab.vote(lab.cy, 2, 1).status()
      1 => lab.withdraw(lab.ann, 2).status()
      else => lab.file_urgent(1, driving_for(90)).status()
    }))

    expect codes == [200, 409, 201] or codes == [409, 200, 201]
    (status, cut, next) = if codes[0] == 200 { ("approved", 3, 4) } else { ("withdrawn", 2, 2) }
    expect lab.status(2) == status
    expect lab.amendment(3).int_at("version") == cut
    expect [0, 1].map(day => lab.governing(day)) == [cut, next]
  })
}

test "a version shows its merged protocol, and its drift when it was approved" with scenarios {
  with_server(() => {
    lab = running_lab()
    _ = lab.file(1, paying(5_500))
    _ = lab.file(1, driving_for(110))
    for number in 2..=3 { _ = lab.vote(lab.cy, number, number - 1) }

    version = lab.version(3)
    expect json.decode<Protocol>(version.json_at("protocol"))
      == edited(driving_for(110), it => it.payment.base_cents = 5_500)
    expect version.text_at("basis") == "chair" and version.int_at("baseline_version") == 1
    expect version.int_at("drift.size") == 3
    for missing in [-1, 0, 4] { expect lab.version(missing).status() == 404 }
  })
}

fn statuses(list: Reply) -> List<Text> {
  List.filled_by(list.int_at("items.size"), i => list.text_at("items.{i}.status"))
}

test "the agenda has every study's open amendments, oldest first" with scenarios {
  with_server(() => {
    lab = running_lab()
    other = lab.bo.post("/studies", `{"title":"Fatigue"}`).text_at("id")
    _ = lab.bo.post("/studies/{other}/amendments", json.encode(Draft {
      based_on: 0,
      protocol: sample(),
    }))

    move_clock(1h)
    for cents in [5_100, 5_200] { _ = lab.file(1, paying(cents)) }
    _ = lab.vote(lab.cy, 2, 1, "reject")

    expect statuses(lab.cy.get("/agenda")) == ["awaiting_board", "awaiting_chair"]
    expect lab.cy.get("/agenda").text_at("items.0.study") == other
    expect statuses(lab.cy.get("{lab.study}/amendments"))
      == ["approved", "rejected", "awaiting_chair"]
  })
}

fn Lab.file_urgent(self, based_on: Int, protocol: Protocol) -> Reply {
  @send(@bo, Draft { based_on, protocol, urgent: true })
}

test "an urgent reduction governs at once, displaces what was waiting, and is then reviewed"
    with scenarios {
  with_server(() => {
    lab = running_lab()
    _ = lab.send(lab.ann, Draft { based_on: 1, protocol: driving_for(110), not_before: on_day(19) })
    _ = lab.vote(lab.cy, 2, 1)
    move_clock(24h)
    expect is_refused(lab.file_urgent(1, driving_for(101)), 409, "not_a_reduction")
    expect is_refused(lab.file_urgent(2, driving_for(70)), 409, "not_governing")

    cut = lab.file_urgent(1, driving_for(70))
    expect cut.int_at("version") == 3 and cut.json_at("displaced_amendments") == "[2]"
    expect cut.text_at("status") == "awaiting_board" and cut.json_at("conflicts") == "[]"
    expect cut.text_at("review.starts_on") == "2027-03-02"
    expect lab.status(2) == "displaced"
    expect [0, 1, 19].map(day => lab.governing(day)) == [1, 3, 3]
    expect lab.cy.get("/agenda").json_at("items.0.urgent") == "true"

    _ = lab.vote(lab.di, 3, 1)
    expect lab.vote(lab.ed, 3, 1).text_at("status") == "approved"
    expect lab.baseline_version() == 3
  })
}

// Files a change to the latest version, and has each of `voters` vote on it. Returns its status.
fn Lab.decide(
  self,
  protocol: Protocol,
  voters: [TestClient],
  decision: Str = "approve",
  day: Int = 0,
) -> Text {
  latest = @latest_version()
  number =
    @send(@ann, Draft { based_on: latest, protocol, not_before: on_day(day) }).int_at("number")
  for voter in voters { _ = @vote(voter, number, latest, decision) }
  @status(number)
}

fn Lab.status(self, number: Int) -> Text { @amendment(number).text_at("status") }
fn Lab.version(self, number: Int) -> Reply { @bo.get("{@study}/versions/{number}") }

// Each period of the timeline, as its version, its first day and its protocol.
fn Lab.periods(self) -> List<(Int, Int, Protocol)> {
  timeline = @bo.get("{@study}/timeline")
  List.filled_by(timeline.int_at("periods.size"), i => {
    number = timeline.int_at("periods.{i}.version")
    start = json.decode<time.Date>(timeline.json_at("periods.{i}.starts_on"))
    protocol = json.decode<Protocol>(@version(number).json_at("protocol"))
    (number, Int(time.days_between(on_day(0), start)), protocol)
  })
}

fn for_adults(study: Protocol) -> Protocol {
  edited(study, it => {
    it.recruitment.min_age = 18
    it.recruitment.vulnerable_groups.clear()
  })
}

test "an urgent cut carries forward the pay and recruitment that the board approved"
    with scenarios {
  with_server(() => {
    lab = running_lab(night_study())
    expect lab.decide(for_adults(night_study(cents: 9_000)), [lab.di, lab.ed]) == "approved"
    cut = lab.file_urgent(1, night_study(49))
    expect lab.periods()
      == [(3, 0, night_study(49)), (4, 1, for_adults(night_study(49, cents: 9_000)))]
    expect cut.int_at("version") == 3 and cut.json_at("displaced_amendments") == "[]"
    expect lab.status(2) == "approved"

    carried = lab.version(4)
    expect carried.text_at("basis") == "carried"
    expect (carried.int_at("amendment"), carried.int_at("baseline_version")) == (3, 2)

    for voter in [lab.di, lab.ed] { _ = lab.vote(voter, 3, 1) }
    expect lab.status(3) == "approved" and lab.baseline_version() == 3
    expect lab.file(4, night_study(49, cents: 6_001)).text_at("status") == "awaiting_board"
  })
}

test "a cut carries each change of pay to its date, and so does a halt after it" with scenarios {
  with_server(() => {
    lab = running_lab(night_study())
    _ = lab.decide(night_study(cents: 6_500), [lab.cy], day: 10)
    _ = lab.decide(night_study(55, cents: 6_500), [lab.cy], day: 15)
    _ = lab.decide(night_study(55, cents: 7_000), [lab.cy], day: 20)

    cut = lab.file_urgent(1, night_study(49))
    expect lab.periods() == [
      (5, 0, night_study(49)),
      (6, 10, night_study(49, cents: 6_500)),
      (7, 20, night_study(49, cents: 7_000)),
    ]
    expect cut.text_at("status") == "awaiting_chair"
      and cut.json_at("displaced_amendments") == "[3]"
    expect [2, 3, 4].map(number => lab.status(number)) == ["approved", "displaced", "approved"]

    halt = lab.file_urgent(5, without_sessions(night_study()))
    expect lab.periods() == [
      (8, 0, without_sessions(night_study())),
      (9, 10, without_sessions(night_study(cents: 6_500))),
      (10, 20, without_sessions(night_study(cents: 7_000))),
    ]
    expect halt.json_at("displaced_amendments") == "[]"
    _ = lab.vote(lab.cy, 5, 1)
    expect [2, 3, 4, 5].map(number => lab.status(number))
      == ["approved", "displaced", "approved", "approved"]
  })
}

test "an amendment to pay that a cut carried has to be filed again" with scenarios {
  with_server(() => {
    lab = running_lab(one_drive())
    expect lab.decide(one_drive(cents: 5_500), [lab.cy], day: 10) == "approved"
    _ = lab.file(2, one_drive(cents: 5_600))
    expect lab.file_urgent(1, one_drive(99)).int_at("version") == 3
    expect lab.periods() == [(3, 0, one_drive(99)), (4, 10, one_drive(99, 5_500))]

    expect lab.status(3) == "conflict"
    expect lab.amendment(3).json_at("conflicts")
      == `[{"field":"payment.base_cents","version":3,"amendment":4}]`

    expect lab.decide(one_drive(99, 5_600), [lab.cy]) == "approved"
    expect [9, 10].map(day => lab.governing(day)) == [3, 5]
    expect lab.periods() == [(3, 0, one_drive(99)), (5, 10, one_drive(99, 5_600))]
  })
}

test "a cut that the board approves late is the baseline, and the chair's newer version stays"
    with scenarios {
  with_server(() => {
    lab = running_lab(one_drive())
    expect lab.file_urgent(1, one_drive(90)).int_at("version") == 2
    expect lab.decide(one_drive(115), [lab.cy]) == "approved"
    _ = lab.vote(lab.cy, 2, 1, "refer")
    for voter in [lab.di, lab.ed] { _ = lab.vote(voter, 2, 1) }

    expect lab.status(2) == "approved" and lab.baseline_version() == 2
    expect lab.periods() == [(2, 0, one_drive(90)), (3, 1, one_drive(115))]
    expect lab.file(3, one_drive(115, 5_100)).text_at("status") == "awaiting_board"
  })
}

test "once a cut has come before the board's version, the board takes the next amendment"
    with scenarios {
  with_server(() => {
    lab = running_lab(night_study())
    _ = lab.decide(night_study(100, 30, 100), [lab.di, lab.ed], day: 150)
    _ = lab.file_urgent(1, night_study(49))
    for voter in [lab.di, lab.ed] { _ = lab.vote(voter, 3, 1, "reject") }
    expect lab.status(3) == "rejected" and lab.latest_version() == 3

    expect lab.file(3, night_study(107, 30, 108)).text_at("status") == "awaiting_board"
    expect lab.vote(lab.cy, 4, 3).text_at("status") == "awaiting_board"
    expect lab.vote(lab.di, 4, 3).text_at("status") == "approved"
    expect lab.file(4, night_study(107, 30, 108, 6_100)).text_at("status") == "awaiting_chair"
  })
}

test "the chair can't undo a cut that the board has yet to review" with scenarios {
  with_server(() => {
    lab = running_lab(night_study())
    expect lab.file(1, night_study(cents: 6_100)).text_at("status") == "awaiting_chair"
    cut = lab.file_urgent(1, edited(night_study(), it => it.sessions["night"] = [drive(50)]))
    expect cut.text_at("status") == "awaiting_board"
    expect lab.file(2, night_study()).text_at("status") == "awaiting_board"
    expect lab.vote(lab.cy, 4, 2).text_at("status") == "awaiting_board"

    // Another study's amendment isn't held up.
    other = lab.on_study(add_study(lab.bo, "Fatigue"))
    _ = other.decide(sample(), [lab.di, lab.ed])
    _ = other.file(1, paying(5_100))
    expect statuses(lab.cy.get("/agenda"))
      == ["awaiting_board", "awaiting_board", "awaiting_board", "awaiting_chair"]
    expect statuses(lab.cy.get("{lab.study}/amendments"))
      == ["approved", "awaiting_board", "awaiting_board", "awaiting_board"]

    for voter in [lab.di, lab.ed] { _ = lab.vote(voter, 3, 1, "reject") }
    expect lab.status(4) == "awaiting_chair"
    expect lab.status(2) == "awaiting_board"  // It merges into the cut, which is past the limits.
  })
}

test "an amendment that was filed before a cut is held once the chair refers that cut"
    with scenarios {
  with_server(() => {
    lab = running_lab(night_study())
    _ = lab.file(1, night_study(cents: 6_100))
    _ = lab.file_urgent(1, night_study(49))
    expect lab.status(2) == "awaiting_chair"
    _ = lab.vote(lab.cy, 3, 1, "refer")
    expect lab.status(2) == "awaiting_board"

    for voter in [lab.di, lab.ed] { _ = lab.vote(voter, 3, 1) }
    expect lab.vote(lab.cy, 2, 2).text_at("closed.route") == "chair"
  })
}

test "a field that the board rejected a change to is the board's, until it approves one"
    with scenarios {
  with_server(() => {
    lab = running_lab(night_study())
    _ = lab.decide(night_study(cents: 5_000), [lab.cy], "refer")
    for voter in [lab.di, lab.ed] { _ = lab.vote(voter, 2, 1, "reject") }

    expect lab.file(1, night_study(cents: 5_001)).text_at("status") == "awaiting_board"
    larger = edited(night_study(), it => it.recruitment.participants = 44)
    expect lab.file(1, larger).text_at("status") == "awaiting_chair"

    for voter in [lab.di, lab.ed] { _ = lab.vote(voter, 3, 1) }
    expect lab.status(3) == "approved"
    expect lab.file(2, night_study(cents: 5_100)).text_at("status") == "awaiting_chair"
  })
}

test "of the board's rejection and the chair's approval that race, only one decides"
    with scenarios {
  with_server(() => {
    lab = running_lab()
    for cents in [1_000, 4_900] { _ = lab.file(1, paying(cents)) }
    _ = lab.vote(lab.di, 2, 1, "reject")
    _ = simulate(only: [], () => tasks.map_index(2, i => {
      if i == 0 {
        lab.vote(lab.ed, 2, 1, "reject").status()
      } else {
        lab.vote(lab.cy, 3, 1).status()
      }
    }))

    found = [2, 3].map(number => lab.status(number))
    expect found == ["rejected", "awaiting_board"] or found == ["conflict", "approved"]
  })
}

test "an urgent change can't take away more rest than work" with scenarios {
  with_server(() => {
    lab = running_lab(night_study())
    for refused in [night_study(49, 10), night_study(49, 28), night_study(50, 60)] {
      expect is_refused(lab.file_urgent(1, refused), 409, "not_a_reduction")
    }

    expect lab.file_urgent(1, night_study(49, 29)).status() == 201
  })
}

test "an urgent change can't take away rest that a waiting version adds" with scenarios {
  with_server(() => {
    lab = running_lab(night_study())
    _ = lab.decide(night_study(50, 40), [lab.cy])
    expect is_refused(lab.file_urgent(1, night_study(49)), 409, "undoes_reduction")
    expect lab.file_urgent(1, night_study(49, 39)).status() == 201
  })
}

test "a cut that would undo a waiting one is told where" with scenarios {
  with_server(() => {
    lab = running_lab(night_study())
    _ = lab.decide(night_study(45), [lab.cy])
    before = lab.periods()

    refused = lab.file_urgent(1, night_study(49))
    expect is_refused(refused, 409, "undoes_reduction")
    expect refused.json_at("conflicts") == `[{"field":"sessions.night","version":2,"amendment":2}]`
    expect lab.periods() == before and lab.amendment(3).status() == 404
  })
}

test "an amendment conflicts with an urgent cut that matches the version it's based on"
    with scenarios {
  with_server(() => {
    lab = running_lab(one_drive())
    _ = lab.decide(one_drive(90), [lab.cy], day: 30)
    expect lab.file(2, one_drive(110)).text_at("status") == "awaiting_chair"
    expect lab.file_urgent(1, one_drive(90)).int_at("version") == 3

    conflicts = `[{"field":"sessions.night","version":3,"amendment":4}]`
    expect lab.status(3) == "conflict" and lab.amendment(3).json_at("conflicts") == conflicts
    expect is_refused(lab.vote(lab.cy, 3, 3), 409, "conflict")
    expect lab.periods() == [(3, 0, one_drive(90))]

    late = lab.file(2, one_drive(110))
    expect is_refused(late, 409, "conflict") and late.json_at("conflicts") == conflicts
    expect lab.file(3, one_drive(110)).status() == 201
    expect lab.file(2, one_drive(90, 5_500)).status() == 201
  })
}

test "an amendment doesn't conflict with an urgent cut to another session" with scenarios {
  with_server(() => {
    lab = running_lab(two_drives())
    _ = lab.decide(two_drives(a: 55), [lab.cy], day: 30)
    _ = lab.file(2, two_drives(55, 42))
    _ = lab.file_urgent(1, two_drives(a: 55))
    expect lab.vote(lab.cy, 3, 3).text_at("status") == "approved"
    expect lab.periods() == [(3, 0, two_drives(a: 55)), (4, 1, two_drives(55, 42))]
  })
}

test "an approval that races an urgent cut to the same field leaves the cut in force"
    with scenarios {
  with_server(() => {
    lab = running_lab(one_drive())
    _ = lab.decide(one_drive(90), [lab.cy], day: 30)
    _ = lab.file(2, one_drive(110))
    codes = simulate(only: [], () => tasks.map_index(3, i => {
      reply = if i == 0 { lab.file_urgent(1, one_drive(90)) } else { lab.vote(lab.cy, 3, 1 + i) }
      reply.status()
    }))

    expect codes[0] == 201 and codes[2] == 409
    expect lab.status(3) == if codes[1] == 200 { "displaced" } else { "conflict" }
    expect lab.periods().map(it => it.2) == [one_drive(90)]
  })
}

// The sample, with these many minutes off its two sessions and its distraction.
fn sample_less(minutes: [Int]) -> Protocol {
  sample_with(it => {
    it.sessions["day"][1].minutes -= minutes[0]
    it.sessions["night"][0].minutes -= minutes[1]
    it.distractions["texting"].minutes -= minutes[2]
  })
}

test "a refused cut lists each field at fault, with the first version that would govern"
    with scenarios {
  // Each field is lighter than in the cut from version 3 on, from version 4 on, or in neither.
  lighter_from = List.filled_by(3, _ => each(3, 4, 5))
  with_server(() => {
    lab = running_lab()
    _ = lab.file(1, paying(1))  // This stays open, so amendments and versions differ in number.
    _ = lab.decide(sample_less([3, 3, 3]), [lab.cy], day: 5)  // Version 3 replaces this.
    for (version, day) in [(3, 5), (4, 10)] {
      minutes = lighter_from.map(first => if first <= version { 2 } else { 0 })
      _ = lab.decide(
        edited(sample_less(minutes), it => it.payment.base_cents += version),
        [lab.cy],
        day: day,
      )
    }

    var expected = List<Text>()
    for i, field in ["sessions.day", "sessions.night", "distractions.texting"] {
      version = lighter_from[i]
      if version <= 4 {
        expected.push(
          json.object()
            .put("field", field)
            .put("version", version)
            .put("amendment", version + 1)
            .finish()
        )
      }
    }

    cut = lab.file_urgent(1, sample_less([1, 1, 1]))
    expect cut.status() == if expected.is_empty() { 201 } else { 409 }
    expect cut.json_at("conflicts") == "[{expected.join(",")}]"
  })
}

fn with_screening(study: Protocol) -> Protocol {
  edited(study, it => it.sessions["screening"] = [drive(10)])
}

fn from_age(min_age: Int, study: Protocol) -> Protocol {
  edited(study, it => it.recruitment.min_age = min_age)
}

// The board has approved each of `waiting` from day 30.
fn lab_awaiting(waiting: [Protocol]) -> Lab {
  lab = running_lab(one_drive())
  for protocol in waiting {
    expect lab.decide(protocol, [lab.cy], "refer", day: 30) == "awaiting_board"
    number = lab.latest_version() + 1
    for voter in [lab.di, lab.ed] { _ = lab.vote(voter, number, number - 1) }
    expect lab.status(number) == "approved"
  }

  lab
}

test "only a halt drops a session that's waiting along with more vulnerable recruits"
    with scenarios {
  (children, screening) = (with_children(one_drive()), with_screening(one_drive()))
  waiting: List<Protocol> = match each(0..5) {
    0 => [from_age(12, with_children(screening))]
    1 => [from_age(17, screening)]
    2 => [edited(children, it => it.sessions["night"] = [task(10), drive(100)])]
    3 => [children, with_children(screening)]
    else => [screening, with_children(screening)]
  }

  with_server(() => {
    lab = lab_awaiting(waiting)
    before = lab.periods()
    refused = lab.file_urgent(1, one_drive(99))
    expect is_refused(refused, 409, "drops_safeguard") and refused.contains("can still be halted")
    expect lab.periods() == before and lab.amendment(waiting.size + 2).status() == 404

    expect is_refused(lab.file_urgent(1, one_drive(101)), 409, "not_a_reduction")
    expect lab.file_urgent(1, without_sessions(one_drive())).status() == 201
  })
}

test "a cut goes ahead of a new session alone, or of more vulnerable recruits alone"
    with scenarios {
  (waiting, cut, carried) = each(
    (with_screening(one_drive()), 99, false),
    (from_age(21, with_screening(one_drive())), 99, true),
    (with_children(one_drive()), 99, true),
    (with_children(one_drive(60)), 50, true),
  )

  with_server(() => {
    lab = lab_awaiting([waiting])
    if cut == 50 {
      expect is_refused(lab.file_urgent(1, one_drive(99)), 409, "undoes_reduction")
    }

    expect lab.file_urgent(1, one_drive(cut)).status() == 201

    later = Protocol { ..one_drive(cut), recruitment: waiting.recruitment }
    expect lab.periods().last() == if carried { (4, 30, later) } else { (3, 0, later) }
  })
}

test "a safeguard counts only in a period of the timeline that has the new recruits"
    with scenarios {
  with_server(() => {
    (children, screening) = (with_children(one_drive()), with_screening(one_drive()))
    lab = lab_awaiting([with_children(screening), screening])
    expect lab.decide(children, [lab.di, lab.ed], day: 40) == "approved"
    expect lab.file_urgent(1, one_drive(99)).status() == 201
  })
}

test "a cut that would undo a later reduction is told that, before it's told of a safeguard"
    with scenarios {
  with_server(() => {
    lab = lab_awaiting([with_children(with_screening(one_drive()))])
    expect lab.decide(one_drive(60), [lab.di, lab.ed], day: 40) == "approved"
    expect is_refused(lab.file_urgent(1, one_drive(99)), 409, "undoes_reduction")
    expect is_refused(lab.file_urgent(1, one_drive(50)), 409, "drops_safeguard")
  })
}

test "a study that has had 1,000 amendments can be halted, and the halt reviewed" with scenarios {
  with_server(() => {
    lab = running_lab()
    for _ in 2..=1_000 { expect lab.file(1, paying(5_500)).status() == 201 }
    expect lab.file_urgent(1, driving_for(90)).status() == 409

    expect lab.file_urgent(1, without_sessions(sample())).status() == 201
    expect lab.governing(0) == 2
    expect is_refused(lab.file_urgent(2, without_sessions(sample())), 400, "no_change")
    _ = lab.vote(lab.di, 1_001, 1)
    expect lab.vote(lab.ed, 1_001, 1).text_at("status") == "approved"
  })
}

const all_forms = `["sessions","distractions","payment"]`

fn Lab.sign(self, code: Str, version: Int, forms: Str = all_forms) -> Reply {
  @bo.post("{@study}/participants/{code}/signings", "\{\"version\":{version},\"forms\":{forms}}")
}

fn Lab.due(self, day: Int) -> Text {
  @bo.get("{@study}/consent-due?on={on_day(day)}").json_at("items")
}

test "those still in a study sign again just the forms that have changed" with scenarios {
  with_server(() => {
    lab = running_lab()
    for code in ["p1", "p2", "p3"] { expect lab.sign(code, 1).status() == 204 }
    for _ in 0..2 { lab.leave("p3") }

    _ = lab.file(1, paying(5_500))
    _ = lab.vote(lab.cy, 2, 1)
    _ = lab.sign("p1", 2, `["payment"]`)

    expect lab.due(0) == "[]"
    expect lab.due(1) == `[{"code":"p2","version":2,"must_sign":["payment"]}]`
    move_clock(24h)
    expect ["p1", "p2", "p3"].map(code => {
      lab.bo.get("{lab.study}/participants/{code}").json_at("may_take_part")
    }) == ["true", "false", "false"]
  })
}

test "a signing covers just the forms that it names, on the date that's asked about"
    with scenarios {
  with_server(() => {
    lab = running_lab()
    _ = lab.file(1, paying(5_500))
    _ = lab.vote(lab.cy, 2, 1)
    path = "{lab.study}/participants/p1"

    _ = lab.sign("p1", 1, `["payment"]`)
    expect lab.bo.get(path).json_at("must_sign") == `["sessions","distractions"]`
    _ = lab.sign("p1", 1, `["sessions","distractions"]`)
    expect lab.bo.get(path).json_at("may_take_part") == "true"

    tomorrow = lab.bo.get("{path}?on={on_day(1)}")
    expect tomorrow.int_at("version") == 2 and tomorrow.json_at("must_sign") == `["payment"]`
    expect tomorrow.json_at("may_take_part") == "false" and tomorrow.json_at("has_left") == "false"

    lab.leave("p1")
    expect lab.bo.get(path).json_at("has_left") == "true"
  })
}

test "a signing needs a researcher, a version, a form and someone who hasn't left" with scenarios {
  with_server(() => {
    lab = running_lab()
    for version in [0, 2] {
      expect is_refused(lab.sign("p1", version), 400, "unknown_version")
    }

    for forms in ["[]", `["waiver"]`] { expect lab.sign("p1", 1, forms).status() == 400 }
    expect lab.sign("P1", 1).status() == 404
    path = "{lab.study}/participants/p1"
    expect lab.cy.post("{path}/signings", `{"version":1,"forms":["payment"]}`).status() == 403
    expect lab.bo.get(path).status() == 404

    _ = lab.sign("p1", 1)
    lab.leave("p1")
    expect is_refused(lab.sign("p1", 1), 409, "has_left")
  })
}

// Version 1 has two places and two drives: `a` of 60 minutes, and `b` of 40. p1, p2 and p3 have
// signed for it.
fn signed_lab() -> Lab {
  lab = running_lab(two_drives())
  for code in ["p1", "p2", "p3"] { _ = lab.sign(code, 1, `["sessions","payment"]`) }
  lab
}

fn Lab.check_in(self, code: Str, session: Str, version: Int = 1, by: TestClient? = none) -> Reply {
  visit = json.object().put("session", session).put("version", version).finish()
  (by else @bo).post("{@study}/participants/{code}/visits", visit)
}

fn Lab.participant(self, code: Str, day: Int) -> Reply {
  @di.get("{@study}/participants/{code}?on={on_day(day)}")
}

// Their `must_sign` and `may_take_part`.
fn Lab.consent(self, code: Str, day: Int) -> (Text, Text) {
  participant = @participant(code, day)
  (participant.json_at("must_sign"), participant.json_at("may_take_part"))
}

// Their `sessions_left` and `may_visit`.
fn Lab.sessions(self, code: Str, day: Int) -> (Text, Text) {
  participant = @participant(code, day)
  (participant.json_at("sessions_left"), participant.json_at("may_visit"))
}

fn Lab.leave(self, code: Str) {
  expect @bo.post("{@study}/participants/{code}/departure", "").status() == 204
}

test "a participant has each session once, and one a day" with scenarios {
  with_server(() => {
    lab = signed_lab()
    first = lab.check_in("p1", "a")
    expect first.status() == 201 and first.int_at("number") == 1 and first.int_at("version") == 1
    expect ["date", "session", "recorded_by"].map(field => first.text_at(field))
      == ["2027-03-01", "a", "bo"]
    expect first.text_at("at").starts_with("2027-03-01T09:") and first.json_at("voided") == "null"

    expect is_refused(lab.check_in("p1", "a"), 409, "already_done")
    expect is_refused(lab.check_in("p1", "b"), 409, "visited_today")
    expect is_refused(lab.check_in("p1", "c"), 409, "unknown_session")
    expect is_refused(lab.check_in("p1", "b", 2), 409, "not_governing")
    expect lab.check_in("p9", "a").status() == 404
    expect is_refused(lab.check_in("p2", "a", by: lab.di), 403, "not_researcher")
    expect lab.sessions("p1", 0) == (`["b"]`, "[]") and lab.sessions("p1", 1) == (`["b"]`, `["b"]`)

    move_clock(24h)
    second = lab.check_in("p1", "b")
    expect second.int_at("number") == 2 and second.text_at("date") == "2027-03-02"
    expect lab.participant("p1", 0).json_at("visits") == "[{first.body},{second.body}]"
    expect lab.consent("p1", 1) == ("[]", "false") and lab.sessions("p1", 1) == ("[]", "[]")
  })
}

test "a check-in needs a session's name, a version, every form and someone who hasn't left"
    with scenarios {
  with_server(() => {
    lab = signed_lab()
    expect lab.check_in("p1", "A").status() == 400 and lab.check_in("p1", "a", -1).status() == 400
    expect is_refused(lab.check_in("p1", "a", 0), 409, "not_governing")

    _ = lab.sign("p4", 1, `["sessions"]`)
    expect is_refused(lab.check_in("p4", "a"), 409, "consent_due")
    lab.leave("p4")
    expect is_refused(lab.check_in("p4", "c", 2), 409, "has_left")
    expect lab.participant("p4", 0).json_at("visits") == "[]"
  })
}

fn Lab.places_taken(self) -> Int { @di.get(@study).int_at("places_taken") }

test "a first visit takes one of the study's places, and keeps it after leaving" with scenarios {
  with_server(() => {
    lab = signed_lab()
    expect lab.places_taken() == 0
    for code in ["p1", "p2"] { expect lab.check_in(code, "a").status() == 201 }
    expect is_refused(lab.check_in("p3", "a"), 409, "study_full")
    lab.leave("p1")
    expect is_refused(lab.check_in("p3", "a"), 409, "study_full")
    expect lab.consent("p3", 0) == ("[]", "true") and lab.sessions("p3", 0) == (`["a","b"]`, "[]")

    expect lab.ann.post("/studies", `{"title":"Fatigue"}`).int_at("places_taken") == 0
    studies = lab.ann.get("/studies")
    expect [0, 1].map(i => studies.int_at("items.{i}.places_taken")) == [2, 0]
  })
}

test "of three people who check in at once, two get the two places" with scenarios {
  with_server(() => {
    lab = signed_lab()
    codes =
      simulate(only: [], () => tasks.map_index(3, i => lab.check_in("p{i + 1}", "a").status()))
    expect codes.sorted() == [201, 201, 409] and lab.places_taken() == 2
  })
}

test "someone who is checked in three times at once has one visit" with scenarios {
  with_server(() => {
    lab = signed_lab()
    codes = simulate(only: [], () => tasks.map_index(3, i => {
      lab.check_in("p1", if i == 0 { "b" } else { "a" }).status()
    }))

    expect codes.sorted() == [201, 409, 409] and lab.participant("p1", 0).int_at("visits.size") == 1
  })
}

fn Lab.void(
  self,
  code: Str,
  number: Int,
  reason: Str = "A mistake",
  by: TestClient? = none,
) -> Reply {
  voiding = json.object().put("reason", reason).finish()
  (by else @ann).post("{@study}/participants/{code}/visits/{number}/voiding", voiding)
}

test "a void visit stays listed, and gives up its place" with scenarios {
  with_server(() => {
    lab = signed_lab()
    for code in ["p1", "p2"] { _ = lab.check_in(code, "a") }
    lab.leave("p1")

    voided = lab.void("p2", 1)
    expect voided.status() == 200 and voided.text_at("recorded_by") == "bo"
    expect voided.text_at("voided.by") == "ann" and voided.text_at("voided.reason") == "A mistake"
    expect voided.text_at("voided.at").starts_with("2027-03-01T09:")
    expect lab.participant("p2", 0).json_at("visits") == "[{voided.body}]"

    expect lab.places_taken() == 1 and lab.check_in("p3", "a").status() == 201
    expect is_refused(lab.check_in("p2", "a"), 409, "study_full")
    for code in ["p1", "p2"] { expect is_refused(lab.void(code, 1), 409, "cannot_void") }
    move_clock(24h)
    expect is_refused(lab.void("p3", 1), 409, "cannot_void")
  })
}

test "a voiding needs a researcher, a visit and a reason of 1 to 200 bytes" with scenarios {
  with_server(() => {
    lab = signed_lab()
    _ = lab.check_in("p1", "a")
    expect is_refused(lab.void("p1", 1, by: lab.di), 403, "not_researcher")
    for number in [Int.min_value(), 0, 2] { expect lab.void("p1", number).status() == 404 }
    expect lab.void("p9", 1).status() == 404
    for reason in ["", "é".repeat(100) + "e"] { expect lab.void("p1", 1, reason).status() == 400 }
    expect lab.void("p1", 1, "é".repeat(100)).status() == 200
  })
}

test "void visits count toward a quota of 100" with scenarios {
  with_server(() => {
    lab = signed_lab()
    for number in 1..=100 {
      expect lab.check_in("p1", "a").int_at("number") == number
      expect lab.void("p1", number).status() == 200
    }

    expect lab.check_in("p1", "a").status() == 409 and lab.places_taken() == 0
    expect lab.sessions("p1", 0) == (`["a","b"]`, "[]")
  })
}

test "a place that's given up as two people check in goes to one of them at most" with scenarios {
  with_server(() => {
    lab = signed_lab()
    _ = lab.sign("p4", 1)
    for code in ["p1", "p2"] { _ = lab.check_in(code, "a") }
    codes = simulate(only: [], () => tasks.map_index(4, i => {
      if i < 2 { lab.void("p1", 1).status() } else { lab.check_in("p{i + 1}", "a").status() }
    }))

    expect codes[..2].sorted() == [200, 409] and codes[2..].has(409)
    expect lab.places_taken() == 1 + codes.count(code => code == 201)
  })
}

test "a change to a session is signed for only by those who have yet to have it" with scenarios {
  with_server(() => {
    lab = signed_lab()
    _ = lab.check_in("p1", "a")
    expect lab.file(1, two_drives(a: 61)).json_at("review.forms_to_sign_again") == `["sessions"]`
    expect lab.vote(lab.cy, 2, 1).text_at("status") == "approved"

    move_clock(24h)
    expect lab.due(1)
      == `[{"code":"p2","version":2,"must_sign":["sessions"]},`
        + `{"code":"p3","version":2,"must_sign":["sessions"]}]`
    expect lab.check_in("p1", "b", 2).status() == 201
    expect is_refused(lab.check_in("p2", "b", 2), 409, "consent_due")
  })
}

test "sessions that were signed for in two versions count together, once one has been had"
    with scenarios {
  with_server(() => {
    lab = running_lab(with_drives([("a", 50)]))
    for code in ["p1", "p2"] { _ = lab.sign(code, 1, `["sessions","payment"]`) }
    expect lab.check_in("p1", "a").status() == 201
    expect lab.decide(with_drives([("b", 50)]), [lab.cy], day: 1) == "approved"
    for code in ["p1", "p2"] { _ = lab.sign(code, 2, `["sessions","payment"]`) }
    expect lab.decide(two_drives(50, 50), [lab.di, lab.ed], day: 2) == "approved"

    move_clock(2 * 24h)
    expect lab.consent("p1", 2) == ("[]", "true") and lab.check_in("p1", "b", 3).status() == 201
    expect lab.consent("p2", 2) == (`["sessions"]`, "false")
  })
}

test "before a first version starts, people can sign for it, but can't visit" with scenarios {
  with_server(() => {
    lab = new_lab()
    expect lab.decide(one_drive(), [lab.di, lab.ed], day: 5) == "approved"
    expect is_refused(lab.bo.get("{lab.study}/governing"), 404, "not_approved")
    expect lab.sign("p1", 1, `["sessions","payment"]`).status() == 204
    expect is_refused(lab.check_in("p1", "night"), 409, "not_governing")
    expect is_refused(lab.file_urgent(1, one_drive(90)), 409, "not_governing")
    expect lab.participant("p1", 5).json_at("may_visit") == `["night"]`
  })
}

test "a visit keeps its version when an urgent cut comes later that day" with scenarios {
  with_server(() => {
    lab = signed_lab()
    _ = lab.check_in("p1", "a")
    _ = lab.file_urgent(1, two_drives(a: 30))
    expect lab.participant("p1", 0).int_at("visits.0.version") == 1
    expect is_refused(lab.check_in("p2", "a", 1), 409, "not_governing")
    expect is_refused(lab.check_in("p2", "a", 2), 409, "consent_due")

    move_clock(24h)
    expect lab.check_in("p1", "b", 2).status() == 201
  })
}

test "a halt leaves nothing to sign for someone who has begun" with scenarios {
  with_server(() => {
    lab = signed_lab()
    _ = lab.check_in("p1", "a")
    _ = lab.file_urgent(1, without_sessions(two_drives()))
    expect lab.consent("p1", 0) == ("[]", "false")
    expect lab.consent("p2", 0) == (`["sessions"]`, "false")
    expect is_refused(lab.check_in("p2", "a", 2), 409, "unknown_session")
  })
}

test "a check-in that races a halt is under the version from before it, or is refused"
    with scenarios {
  with_server(() => {
    lab = signed_lab()
    replies = simulate(only: [], () => tasks.map_index(2, i => {
      if i == 0 {
        lab.check_in("p1", "a")
      } else {
        lab.file_urgent(1, without_sessions(two_drives()))
      }
    }))

    expect replies[1].status() == 201
    if replies[0].status() == 201 {
      expect json.decode<Moment>(replies[0].json_at("at"))
        <= json.decode<Moment>(replies[1].json_at("filed_at"))
    } else {
      expect is_refused(replies[0], 409, "not_governing") and lab.places_taken() == 0
    }
  })
}

test "nobody has the longer session of each of two versions" with scenarios {
  with_server(() => {
    lab = signed_lab()
    _ = lab.check_in("p1", "a")
    _ = lab.decide(two_drives(50, 50), [lab.cy], "refer")
    for voter in [lab.di, lab.ed] { _ = lab.vote(voter, 2, 1) }

    move_clock(24h)
    expect is_refused(lab.check_in("p1", "b", 2), 409, "consent_due")
    _ = lab.sign("p1", 2)
    refused = lab.check_in("p1", "b", 2)
    expect is_refused(refused, 409, "over_approved")
    expect refused.json_at("measures")
      == `[{"measure":"driving_minutes","total":110,"limit":100},`
        + `{"measure":"working_minutes","total":110,"limit":100}]`
    expect lab.participant("p1", 1).int_at("visits.size") == 1
    expect lab.sessions("p1", 1) == (`["b"]`, "[]")
  })
}

test "renaming a session doesn't let anyone have it twice" with scenarios {
  with_server(() => {
    lab = signed_lab()
    _ = lab.check_in("p1", "a")
    move_clock(24h)
    _ = lab.check_in("p1", "b")
    expect lab.decide(with_drives([("z", 60), ("b", 40)]), [lab.cy]) == "approved"

    move_clock(24h)
    _ = lab.sign("p1", 2)
    refused = lab.check_in("p1", "z", 2)
    expect is_refused(refused, 409, "over_approved")
    expect refused.json_at("measures")
      == `[{"measure":"sessions","total":3,"limit":2},`
        + `{"measure":"driving_minutes","total":160,"limit":100},`
        + `{"measure":"working_minutes","total":160,"limit":100}]`
  })
}

test "a participant's sessions are listed in byte order" with scenarios {
  with_server(() => {
    lab = running_lab(with_drives([("b", 1), ("_", 1), ("9", 1), ("10", 1), ("-", 1)]))
    _ = lab.sign("p1", 1)
    expect lab.sessions("p1", 0) == (`["-","10","9","_","b"]`, `["-","10","9","_","b"]`)
  })
}

test "those who have begun go on when fewer people are approved, and everyone is listed"
    with scenarios {
  with_server(() => {
    lab = signed_lab()
    for code in ["p1", "p2"] { _ = lab.check_in(code, "a") }
    lab.leave("p3")
    for_one = edited(two_drives(), it => it.recruitment.participants = 1)
    expect lab.decide(for_one, [lab.di, lab.ed]) == "approved"

    move_clock(24h)
    begun = `"version":2,"may_take_part":true,"has_left":false,"must_sign":[],`
      + `"sessions_left":["b"],"may_visit":["b"]`
    gone = `"version":2,"may_take_part":false,"has_left":true,"must_sign":[],`
      + `"sessions_left":["a","b"],"may_visit":[]`
    expect lab.di.get("{lab.study}/participants").json_at("items")
      == `[{"code":"p1",` + begun + `},{"code":"p2",` + begun + `},{"code":"p3",` + gone + `}]`

    for code in ["p1", "p2"] { expect lab.check_in(code, "b", 2).status() == 201 }
    expect lab.places_taken() == 2
  })
}

test "the list of participants comes in pages by code, for a date that has a version"
    with scenarios {
  with_server(() => {
    lab = running_lab(two_drives())
    path = "{lab.study}/participants"
    expect is_refused(lab.di.get("{path}?on={on_day(-1)}"), 404, "not_approved")
    expect lab.di.get("{path}?on=2027-02-30").status() == 400
    expect lab.di.get("/studies/other/participants").status() == 404

    for code in ["p2", "p10", "p1"] { _ = lab.sign(code, 1) }
    _ = lab.check_in("p2", "a")
    first = lab.di.get("{path}?limit=2")
    second = lab.di.get("{path}?limit=2&on={on_day(1)}&from={first.text_at("next")}")
    expect [0, 1].map(i => first.text_at("items.{i}.code")) == ["p1", "p10"]
    expect second.text_at("items.0.code") == "p2" and second.json_at("items.0.may_visit") == `["b"]`
    expect second.int_at("items.size") == 1 and second.json_at("next") == "null"
  })
}

fn Lab.cancel(self, summary: Str = "Not needed", by: TestClient? = none) -> Reply {
  (by else @ann).post("{@study}/cancellation", json.object().put("summary", summary).finish())
}

// Version 1 is one drive. The chair has approved a raise from `day`, as amendment and version 2.
fn lab_with_raise(day: Int = 180) -> Lab {
  lab = running_lab(one_drive())
  expect lab.decide(one_drive(cents: 5_500), [lab.cy], day: day) == "approved"
  lab
}

test "a cancellation calls off a raise, and the next approval doesn't wait for it" with scenarios {
  with_server(() => {
    lab = lab_with_raise()
    filed = lab.cancel()
    expect filed.int_at("number") == 3 and filed.text_at("status") == "awaiting_chair"
    expect filed.json_at("cancellation") == "true" and filed.int_at("based_on") == 2
    expect filed.json_at("changed_fields") == `["payment.base_cents"]`
    expect filed.text_at("review.starts_on") == "{on_day(1)}"
    expect filed.json_at("displaced_amendments") == "[]" and lab.status(2) == "approved"

    expect lab.vote(lab.cy, 3, 2).json_at("displaced_amendments") == "[2]"
    expect lab.periods() == [(1, 0, one_drive()), (3, 1, one_drive())]
    expect [1, 2, 3].map(number => lab.status(number)) == ["approved", "displaced", "approved"]
    expect lab.version(2).int_at("protocol.payment.base_cents") == 5_500
    expect lab.version(2).text_at("starts_on") == "{on_day(180)}"

    expect lab.decide(one_drive(105), [lab.cy]) == "approved"
    expect lab.periods() == [(1, 0, one_drive()), (4, 1, one_drive(105))]
  })
}

test "a cancellation calls off what a halt carried, so that the study can restart" with scenarios {
  with_server(() => {
    (lab, halt) = (lab_with_raise(), without_sessions(one_drive()))
    _ = lab.file_urgent(1, halt)
    for voter in [lab.di, lab.ed] { _ = lab.vote(voter, 3, 1) }

    expect json.decode<Protocol>(lab.cancel().json_at("proposed")) == halt
    approved = lab.vote(lab.cy, 4, 4)
    expect approved.int_at("version") == 5 and approved.json_at("displaced_amendments") == "[2]"
    expect [2, 3].map(number => lab.status(number)) == ["displaced", "approved"]
    expect lab.amendment(3).json_at("displaced_amendments") == "[]"

    expect lab.decide(one_drive(), [lab.di, lab.ed]) == "approved"
    expect lab.periods() == [(3, 0, halt), (6, 1, one_drive())]
  })
}

test "after a cancellation, only those who signed for what was called off sign again"
    with scenarios {
  with_server(() => {
    lab = running_lab(one_drive())
    _ = lab.decide(one_drive(110), [lab.cy], day: 1)
    _ = lab.decide(one_drive(110, 5_500), [lab.cy], day: 10)
    for (code, version) in [("p1", 1), ("p2", 3)] {
      _ = lab.sign(code, version, `["sessions","payment"]`)
    }

    _ = lab.cancel()
    expect lab.vote(lab.cy, 4, 3).json_at("displaced_amendments") == "[2,3]"
    for day in [1, 10] {
      expect lab.governing(day) == 4
      expect lab.due(day) == `[{"code":"p2","version":4,"must_sign":["sessions","payment"]}]`
    }

    expect lab.participant("p2", 1).int_at("signings.0.version") == 3
    move_clock(24h)
    expect is_refused(lab.check_in("p1", "night", 2), 409, "not_governing")
    expect lab.check_in("p1", "night", 4).status() == 201
  })
}

test "a cancellation lists amendments by number, and none whose version has started"
    with scenarios {
  with_server(() => {
    lab = lab_with_raise(1)
    _ = lab.file(2, one_drive(105, 5_500))
    _ = lab.decide(one_drive(cents: 5_600), [lab.cy], day: 10)
    _ = lab.vote(lab.cy, 3, 3)

    move_clock(24h)
    _ = lab.cancel()
    expect lab.vote(lab.cy, 5, 4).json_at("displaced_amendments") == "[3,4]"
    expect statuses(lab.cy.get("{lab.study}/amendments"))
      == ["approved", "approved", "displaced", "displaced", "approved"]
  })
}

test "what a cancellation called off stays so, when it's displaced on the same day" with scenarios {
  with_server(() => {
    lab = running_lab(one_drive())
    _ = lab.decide(one_drive(110, 5_500), [lab.cy], day: 10)
    _ = lab.cancel()
    _ = lab.vote(lab.cy, 3, 2)

    if each(true, false) {
      expect lab.file_urgent(1, one_drive(90)).json_at("displaced_amendments") == "[3]"
      expect lab.periods() == [(4, 0, one_drive(90))]
    } else {
      _ = lab.cancel()
      expect lab.vote(lab.cy, 4, 3).json_at("displaced_amendments") == "[2,3]"
      expect lab.periods() == [(1, 0, one_drive()), (4, 1, one_drive())]
    }

    expect [2, 3].map(number => lab.status(number)) == ["displaced", "displaced"]
    expect lab.amendment(3).json_at("displaced_amendments") == "[2]"
  })
}

test "a cancellation needs a version that governs today, and a later one" with scenarios {
  with_server(() => {
    lab = new_lab()
    expect is_refused(lab.cancel(), 409, "nothing_to_cancel")
    expect lab.decide(one_drive(), [lab.di, lab.ed], day: each(0, 5)) == "approved"
    expect is_refused(lab.cancel(), 409, "nothing_to_cancel")
    expect is_refused(lab.cancel(by: lab.di), 403, "not_researcher")
    expect lab.amendment(2).status() == 404
  })
}

test "a cancellation needs a researcher, a study and just a summary" with scenarios {
  with_server(() => {
    lab = lab_with_raise()
    expect is_refused(lab.cancel(by: lab.di), 403, "not_researcher")
    expect lab.on_study("/studies/other").cancel().status() == 404
    for summary in [" ", "a".repeat(2_001)] { expect lab.cancel(summary).status() == 400 }
    expect lab.ann.post("{lab.study}/cancellation", `{"summary":"a","urgent":true}`).status() == 400

    filed = lab.cancel()
    expect filed.status() == 201 and filed.body == lab.amendment(3).body
    expect filed.text_at("summary") == "Not needed" and filed.text_at("author") == "ann"
    expect lab.amendment(2).json_at("cancellation") == "false"
    list = lab.di.get("{lab.study}/amendments")
    expect [0, 1, 2].map(i => list.json_at("items.{i}.cancellation")) == ["false", "false", "true"]
    expect lab.di.get("/agenda").json_at("items.0.cancellation") == "true"
  })
}

test "a cancellation is outdated once a waiting version starts" with scenarios {
  with_server(() => {
    lab = lab_with_raise(2)
    _ = lab.cancel()
    move_clock(24h)
    expect lab.status(3) == "awaiting_chair"
    expect lab.amendment(3).text_at("review.starts_on") == "{on_day(2)}"

    move_clock(24h)
    expect lab.status(3) == "outdated" and lab.amendment(3).json_at("review") == "null"
    expect statuses(lab.cy.get("/agenda")) == ["outdated"]
    for decision in ["approve", "reject", "refer"] {
      expect is_refused(lab.vote(lab.cy, 3, 2, decision), 409, "outdated")
    }

    expect is_refused(lab.vote(lab.cy, 3, 1), 409, "stale_vote")
    expect is_refused(lab.vote(lab.di, 3, 2), 403, "chair_only")
    expect lab.amendment(3).json_at("votes") == "[]"

    expect lab.withdraw(lab.bo, 3).text_at("status") == "withdrawn"
    expect statuses(lab.cy.get("/agenda")).is_empty()
    expect is_refused(lab.vote(lab.cy, 3, 2), 409, "closed")
  })
}

test "a cancellation of the board's version is outdated for every voter once that starts"
    with scenarios {
  with_server(() => {
    lab = running_lab(one_drive())
    expect lab.decide(one_drive(130), [lab.di, lab.ed], day: 2) == "approved"
    expect lab.cancel().text_at("status") == "awaiting_board"

    move_clock(2 * 24h)
    expect lab.status(3) == "outdated"
    for voter in [lab.di, lab.cy] { expect is_refused(lab.vote(voter, 3, 2), 409, "outdated") }
    expect lab.governing(2) == 2
  })
}

test "a cancellation that's outdated by a new version, or rejected, calls nothing off"
    with scenarios {
  with_server(() => {
    lab = lab_with_raise()
    _ = lab.cancel()
    expect lab.decide(one_drive(105, 5_500), [lab.cy]) == "approved"
    expect lab.status(3) == "outdated"

    expect lab.cancel().int_at("number") == 5
    expect lab.vote(lab.cy, 5, 3, "reject").text_at("status") == "rejected"
    expect lab.periods() == [(1, 0, one_drive()), (3, 180, one_drive(105, 5_500))]
    expect statuses(lab.cy.get("{lab.study}/amendments"))
      == ["approved", "approved", "outdated", "approved", "rejected"]
  })
}

test "a cancellation doesn't conflict with a newer version, or undo an urgent cut" with scenarios {
  with_server(() => {
    lab = lab_with_raise()
    _ = lab.cancel()
    if each(true, false) {
      expect lab.decide(one_drive(cents: 5_600), [lab.cy]) == "approved"
    } else {
      expect lab.file_urgent(1, one_drive(90)).status() == 201
    }

    outdated = lab.amendment(3)
    expect outdated.text_at("status") == "outdated"
    expect outdated.json_at("review") == "null" and outdated.json_at("conflicts") == "[]"
    for onto in [2, lab.latest_version()] {
      expect is_refused(lab.vote(lab.cy, 3, onto), 409, "outdated")
    }
  })
}

test "a cancellation that changes no field still calls off what comes between" with scenarios {
  with_server(() => {
    lab = lab_with_raise(10)
    _ = lab.decide(one_drive(), [lab.cy], day: 20)
    filed = lab.cancel()
    expect filed.status() == 201 and filed.json_at("changed_fields") == "[]"
    expect lab.vote(lab.cy, 4, 3).text_at("status") == "approved"
    expect lab.periods() == [(1, 0, one_drive()), (4, 1, one_drive())]
  })
}

test "the chair alone can't call off a change that the board approved, however small"
    with scenarios {
  with_server(() => {
    lab = running_lab(one_drive())
    waiting = each(one_drive(50), one_drive(cents: 9_000), one_drive(cents: 6_250))
    expect lab.decide(waiting, [lab.di, lab.ed], day: 180) == "approved"
    expect lab.cancel().text_at("status") == "awaiting_board"
    expect lab.vote(lab.cy, 3, 2).text_at("status") == "awaiting_board"

    expect lab.vote(lab.di, 3, 2).json_at("displaced_amendments") == "[2]"
    expect lab.periods() == [(1, 0, one_drive()), (3, 1, one_drive())]
    expect lab.baseline_version() == 3
  })
}

test "the chair alone can't start the board's change early by calling it off" with scenarios {
  with_server(() => {
    lab = running_lab(one_drive())
    expect lab.decide(with_children(one_drive(115)), [lab.di, lab.ed], day: 180) == "approved"
    expect lab.cancel().text_at("status") == "awaiting_board"
    expect lab.vote(lab.cy, 3, 2).text_at("status") == "awaiting_board"
    expect lab.vote(lab.di, 3, 2).int_at("version") == 3
    expect lab.baseline_version() == 3

    expect lab.file(3, one_drive(110)).text_at("status") == "awaiting_chair"
    expect lab.file(3, with_children(one_drive(110))).text_at("status") == "awaiting_board"
  })
}

test "the chair alone can't call off the board's pause, though that changes no field"
    with scenarios {
  with_server(() => {
    lab = running_lab(one_drive())
    _ = lab.decide(without_sessions(one_drive()), [lab.di, lab.ed], day: 10)
    _ = lab.decide(one_drive(), [lab.di, lab.ed], day: 20)
    filed = lab.cancel()
    expect filed.json_at("changed_fields") == "[]" and filed.text_at("status") == "awaiting_board"
  })
}

test "a cancellation is the chair's again once the board's version has started" with scenarios {
  with_server(() => {
    lab = running_lab(one_drive())
    _ = lab.decide(one_drive(130), [lab.di, lab.ed], day: 1)
    _ = lab.decide(one_drive(130, 5_500), [lab.cy], day: 180)
    move_clock(24h)
    expect lab.cancel().text_at("status") == "awaiting_chair"
    expect lab.vote(lab.cy, 4, 3).json_at("displaced_amendments") == "[3]"
    expect lab.file(4, one_drive(131)).text_at("status") == "awaiting_chair"
  })
}

test "a cancellation goes to the board if it's referred, or the board rejected one like it"
    with scenarios {
  with_server(() => {
    lab = lab_with_raise()
    _ = lab.cancel()
    expect lab.vote(lab.cy, 3, 2, "refer").text_at("status") == "awaiting_board"
    for voter in [lab.di, lab.ed] { _ = lab.vote(voter, 3, 2, "reject") }
    expect lab.status(3) == "rejected" and lab.status(2) == "approved"

    _ = lab.cancel()
    expect lab.vote(lab.cy, 4, 2).text_at("status") == "awaiting_board"
  })
}

test "once the board has rejected a cancellation, it takes the others until it approves a change"
    with scenarios {
  with_server(() => {
    lab = lab_with_raise(10)
    _ = lab.decide(one_drive(), [lab.cy], day: 20)
    _ = (lab.cancel(), lab.cancel(), lab.vote(lab.cy, 4, 3, "refer"))
    expect lab.status(5) == "awaiting_chair"
    for voter in [lab.di, lab.ed] { _ = lab.vote(voter, 4, 3, "reject") }

    expect lab.vote(lab.cy, 5, 3).text_at("status") == "awaiting_board"
    expect lab.cancel().text_at("status") == "awaiting_board"
    expect lab.decide(one_drive(105), [lab.cy]) == "approved"
    expect lab.cancel().text_at("status") == "awaiting_board"

    expect lab.decide(one_drive(130), [lab.di, lab.ed]) == "approved"
    _ = lab.decide(one_drive(130, 5_100), [lab.cy], day: 30)
    move_clock(20 * 24h)
    expect lab.cancel().text_at("status") == "awaiting_chair"
  })
}

test "a cancellation is held while a cut awaits the board" with scenarios {
  with_server(() => {
    lab = lab_with_raise()
    _ = lab.file_urgent(1, one_drive(99))
    expect lab.cancel().text_at("status") == "awaiting_chair"
    _ = lab.vote(lab.cy, 3, 1, "refer")
    expect lab.vote(lab.cy, 4, 4).text_at("status") == "awaiting_board"
  })
}

test "a cancellation that races a halt never restarts the study" with scenarios {
  with_server(() => {
    (lab, halt) = (lab_with_raise(), without_sessions(one_drive()))
    _ = lab.cancel()
    replies = simulate(only: [], () => tasks.map_index(2, i => {
      if i == 0 { lab.vote(lab.cy, 3, 2) } else { lab.file_urgent(1, halt) }
    }))

    expect replies[1].status() == 201
    if replies[0].status() == 200 {
      expect lab.periods() == [(4, 0, halt)]
    } else {
      expect lab.status(3) == "outdated"
      expect lab.periods() == [(3, 0, halt), (4, 180, without_sessions(one_drive(cents: 5_500)))]
    }
  })
}

test "of a cancellation and another amendment that are approved at once, one takes effect"
    with scenarios {
  with_server(() => {
    lab = lab_with_raise()
    _ = (lab.cancel(), lab.file(2, one_drive(105, 5_500)))
    codes = simulate(only: [], () => tasks.map_index(2, i => lab.vote(lab.cy, 3 + i, 2).status()))

    expect codes.sorted() == [200, 409]
    expect [2, 3, 4].map(number => lab.status(number))
      == if codes[0] == 200 {
        ["displaced", "approved", "awaiting_chair"]
      } else {
        ["approved", "outdated", "approved"]
      }
  })
}

test "cancellations outlast a power loss, whether they're open or approved" with scenarios {
  with_server(() => {
    lab = lab_with_raise()
    _ = (lab.cancel(), lab.cancel(), lab.vote(lab.cy, 3, 2), lab.cancel())
    power_loss()
    start([])
    expect statuses(lab.cy.get("{lab.study}/amendments"))
      == ["approved", "displaced", "approved", "outdated", "awaiting_chair"]
  })
}

test "a cancellation counts toward the quota of amendments" with scenarios {
  with_server(() => {
    lab = lab_with_raise()
    for number in 3..=1_000 { expect lab.cancel().int_at("number") == number }
    expect lab.cancel().status() == 409 and lab.file(2, one_drive()).status() == 409
  })
}

// This runs many times, each with a crash, a power loss or a disk fault at another point.
test "whatever fails, an approval and its version are saved together, and once" with scenarios {
  with_server(() => {
    lab = running_lab()
    _ = lab.file(1, paying(5_500))
    chair = lab.cy.with_header("idempotency-key", "vote")
    reply = simulate(() => lab.vote(chair, 2, 1))

    is_approved = lab.status(2) == "approved"
    expect is_approved or reply.end is not :status(200)
    expect lab.latest_version() == if is_approved { 2 } else { 1 }

    expect lab.vote(chair, 2, 1).int_at("version") == 2
    expect lab.latest_version() == 2
  })
}

test "whatever fails, a visit and its place are saved together, and once" with scenarios {
  with_server(() => {
    lab = signed_lab()
    bo = lab.bo.with_header("idempotency-key", "visit")
    reply = simulate(() => lab.check_in("p1", "a", by: bo))

    visits = lab.participant("p1", 0).int_at("visits.size")
    expect visits == 1 or reply.end is not :status(201)
    expect lab.places_taken() == visits

    expect lab.check_in("p1", "a", by: bo).int_at("number") == 1
    expect lab.places_taken() == 1
  })
}

test "a study's whole record outlasts a power loss" with scenarios {
  with_server(() => {
    lab = running_lab()
    _ = lab.sign("p1", 1)
    _ = (lab.check_in("p1", "night"), lab.void("p1", 1))
    expect lab.check_in("p1", "day").int_at("number") == 2
    _ = lab.file_urgent(1, driving_for(70))
    _ = lab.vote(lab.di, 2, 1)
    paths = ["", "/amendments/2", "/versions/2", "/timeline", "/consent-due", "/participants/p1"]
    before = paths.map(path => lab.ann.get("{lab.study}{path}").body)

    power_loss()
    start([])
    expect paths.map(path => lab.ann.get("{lab.study}{path}").body) == before
  })
}

test "an outsider can't tell that a study has an amendment, a version or a participant"
    with scenarios {
  set_time_limit(3m)
  two_worlds.run(
    with_server,
    worlds => {
      lab = new_lab()
      (zed, former) = (sign_up("zed"), hire(lab.office, "former", "researcher"))
      _ = give_role(lab.office, "former", "outsider")
      _ = worlds.secretly(owner: lab.ann, outsiders: [zed, former, anonymous()], () => {
        filed = lab.file(0, sample())
        for voter in [lab.di, lab.ed] { _ = lab.vote(voter, 1, 0) }
        expect lab.sign("p1", 1).status() == 204
        expect lab.check_in("p1", "day").status() == 201
        _ = lab.file(1, paying(5_500))
        expect lab.vote(lab.cy, 2, 1).status() == 200
        filed
      })

      _ = lab.vote(zed, 1, 0)
      _ = lab.withdraw(zed, 1)
      _ = zed.post("{lab.study}/participants/p1/departure", "")
      _ = lab.check_in("p1", "night", by: zed)
      _ = lab.cancel(by: zed)
    },
    except: ["POST /studies/:id/participants/:code/visits/:number/voiding"],
  )
}

// Voiding has a small scene of its own. With all the ids and words of the one above, there are more
// requests to try on it than a test can record.
test "an outsider can't tell that a participant has a visit to void" with scenarios {
  set_time_limit(3m)
  two_worlds.run(with_server, worlds => {
    (lab, zed) = (running_lab(two_drives()), sign_up("zed"))
    _ = lab.sign("p1", 1)
    _ = worlds.secretly(owner: lab.ann, outsiders: [zed], () => lab.check_in("p1", "a"))
    _ = lab.void("p1", 1, by: zed)
    _ = lab.cancel(by: zed)
  })
}

test "someone who has lost their role can't repeat a request to see its reply" with scenarios {
  with_server(() => {
    lab = running_lab()
    (ann, draft) = (
      lab.ann.with_header("idempotency-key", "once"),
      Draft { based_on: 1, protocol: paying(5_500) },
    )
    for _ in 0..2 { expect lab.send(ann, draft).int_at("number") == 2 }

    _ = give_role(lab.office, "ann", "outsider")
    expect not lab.send(ann, draft).contains("texting")
  })
}

fn with_board(scene: fn()) {
  with_server(() => {
    office = log_in("office")
    _ = (hire(office, "cy", "chair"), hire(office, "di", "reviewer"))
    scene()
  })
}

// Sends each route a request that works, and leaves an amendment open on each route of review.
// The next two tests start from those requests.
fn set_up_customer(name: Str) -> Customer {
  office = log_in("office")
  researcher = hire(office, name, "researcher")
  (chair, reviewer) = (log_in("cy"), log_in("di"))
  (stranger, former) = (sign_up("{name}-stranger"), hire(office, "{name}-former", "researcher"))
  _ = give_role(office, "{name}-former", "outsider")
  _ = log_in(name).post("/logout", "")

  lab = Lab {
    office,
    ann: researcher,
    bo: researcher,
    cy: chair,
    di: reviewer,
    ed: reviewer,
    study: add_study(researcher, name),
  }

  _ = lab.file(0, sample())
  for voter in [chair, reviewer] { _ = lab.vote(voter, 1, 0) }
  for code in ["p1", "p2"] { _ = lab.sign(code, 1) }
  lab.leave("p2")
  _ = (lab.check_in("p1", "night"), lab.void("p1", 1), lab.check_in("p1", "day"))
  _ = lab.file_urgent(1, driving_for(90))
  for cents in [5_100, 9_000, 5_200] { _ = lab.file(1, paying(cents)) }
  _ = lab.withdraw(researcher, 5)
  wider = sample_with(it => {
    it.distractions["radio"] = it.distractions["texting"]
    it.recruitment.vulnerable_groups = Set.of(["novices", "students"])
    it.recruitment.channels = Set.of(["email", "posters"])
  })

  _ = lab.send(researcher, Draft { based_on: 2, protocol: wider, not_before: on_day(19) })

  other = lab.on_study(add_study(researcher, name))
  _ = other.decide(one_drive(), [chair, reviewer])
  _ = other.decide(one_drive(cents: 5_500), [chair], day: 180)
  expect other.cancel().status() == 201

  closed_routes = "/* except /join /login /logout /healthz"
  Customer {
    people: [researcher, stranger, former],
    staff: [office, chair, reviewer],
    staff_only: ["PUT /people/:name"],
    refused: [
      (stranger, closed_routes),
      (former, closed_routes),
      (researcher, "POST /studies/:id/amendments/:number/votes"),
      (reviewer, "POST /studies/* except /studies/:id/amendments/:number/votes"),
    ],
  }
}

test "each route refuses those whose role doesn't allow it" with scenarios {
  set_time_limit(5m)
  access_test.run(with_board, set_up_customer, [:shared("/*")])
}

// This fails if a generated request breaks a rule in state/rules.stet, panics or gets a 500.
test "no sequence of requests breaks a rule" (seed: request_search.Seed) with scenarios {
  request_search.run(with_board, seed, set_up_customer)
}
