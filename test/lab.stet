// What the scripts share: a running server, its staff, and the requests that they send.
//
// A script runs in an empty folder, with the program's path in PROGRAM, a free port in PORT, and
// its address in URL.
import exec
import json { Json }
import settings
import time
import web
import ../src/protocol { Protocol }
import ./protocols { largest_protocol, without_sessions }

// The quotas, as README.md gives them.
pub const max_participants = 10_000
pub const max_amendments = 1_000
pub const max_visits = 100

// ## The server

// Starts the server, and waits until it says that it's ready.
pub fn start(extra: List<exec.EnvVar> = []) -> exec.Child {
  program = settings.program("PROGRAM") else panic("PROGRAM isn't set")
  options = exec.Start {
    output: :pipe,
    overrides: exec.any_environment(),
    settings: [
      exec.EnvVar { name: "OFFICE_NAME", value: "office" },
      exec.EnvVar { name: "OFFICE_PASSWORD", value: password },
    ] + extra,
  }

  :started(server) = exec.start(program, options) else panic("the server didn't start")
  if Exec.stream(server, :output)?.next() is none { panic("the server didn't start") }
  server
}

pub fn start_small(folder: Setting, memory: Setting) -> exec.Child {
  start([
    exec.EnvVar { name: "DATA", value: folder },
    exec.EnvVar { name: "STET_MEMORY", value: memory },
  ])
}

// ## Its staff

// Ann is a researcher. Cy, who is the chair, and Di are the board.
pub data Staff { ann: web.Client, cy: web.Client, di: web.Client }

pub fn hire_staff() -> Staff {
  office = enter("/login", "office")
  Staff {
    ann: hire(office, "ann", "researcher"),
    cy: hire(office, "cy", "chair"),
    di: hire(office, "di", "reviewer"),
  }
}

fn hire(office: web.Client, name: Str, role: Str) -> web.Client {
  client = enter("/join", name)
  _ = send(office, "PUT", "/people/{name}", json.object().put("role", role).finish())
  client
}

const password = "a long password"

data Joined is Json { token: Text }

pub fn enter(path: Url, name: Str) -> web.Client {
  url = settings.url("URL") else panic("URL isn't set")
  var client = web.Client { site: web.site(url) }
  login = json.object().put("name", name).put("password", password).finish()
  client.auth = web.bearer_from_secret(client.post_json<Joined>(path, login).token, url)
  client
}

// ## Requests

// This fails if the request is refused, and so does each function that calls it.
pub fn send(client: web.Client, method: Str, path: Url, body: Str) -> List<u8> {
  client.request(path, web.Request { method, body: :bytes("application/json", body) }).body
}

pub fn expect_items(client: web.Client, path: Url, count: Int) {
  found = json.parse(client.get(path).body).at("items").items().count()
  if found != count { panic("a list has {found} items, and not {count}") }
}

pub const longest_summary = "a".repeat(2_000)

pub data Draft {
  summary: Text = longest_summary,
  based_on: Int,
  protocol: Protocol,
  urgent: Bool = false,
  not_before: time.Date? = none,
}

pub Draft is Json

pub fn approval(onto: Int) -> Text {
  json.object().put("decision", "approve").put("onto", onto).finish()
}

pub const signing = `{"version":1,"forms":["sessions","distractions","payment"]}`

pub fn Staff.add_study(self) -> Text {
  json.parse(send(@ann, "POST", "/studies", `{"title":"Largest"}`)).at("id").text()
}

pub fn Staff.file(self, id: Str, draft: Draft) {
  _ = send(@ann, "POST", "/studies/{id}/amendments", json.encode(draft))
}

pub fn approve(voter: web.Client, id: Str, number: Int, onto: Int) {
  _ = send(voter, "POST", "/studies/{id}/amendments/{number}/votes", approval(onto))
}

pub fn Staff.approve_as_board(self, id: Str, number: Int, onto: Int) {
  approve(@cy, id, number, onto)
  approve(@di, id, number, onto)
}

// Adds a study, has the board approve its first version, and returns its id.
pub fn Staff.running_study(self, protocol: Protocol) -> Text {
  id = @add_study()
  @file(id, Draft { based_on: 0, protocol })
  @approve_as_board(id, 1, 0)
  id
}

pub fn Staff.sign(self, id: Str, code: Str) {
  _ = send(@ann, "POST", "/studies/{id}/participants/{code}/signings", signing)
}

// Halts a study whose first version is `running`, and returns the reply.
pub fn Staff.halt(self, id: Str, running: Protocol, summary: Str, key: Str = "") -> List<u8> {
  draft = Draft { summary, based_on: 1, protocol: without_sessions(running), urgent: true }
  var client = copy @ann
  if not key.is_empty() { client.headers.push(("idempotency-key", key)) }
  send(client, "POST", "/studies/{id}/amendments", json.encode(draft))
}

// Files first proposals in these studies, until the store has refused ten in a row.
pub fn Staff.fill_store(self, ids: [Text]) {
  draft = Draft { summary: "a", based_on: 0, protocol: largest_protocol(1, 1_440) }
  request = web.Request { method: "POST", body: :bytes("application/json", json.encode(draft)) }
  var refused = 0
  for id in ids {
    for _ in 0..max_amendments {
      match @ann.send("/studies/{id}/amendments", request).status() {
        some(201) => refused = 0
        some(507) => refused += 1
        some(409) => break  // It has reached its quota.
        else => panic("a filing was neither saved nor refused for lack of room")
      }

      if refused == 10 { return }
    }
  }

  panic("the store never filled")
}
