// What the scripts share: a running server, its staff, and the largest protocol.
//
// A script runs in an empty folder, with the program's path in PROGRAM, a free port in PORT, and
// its address in URL.
import exec
import json { Json }
import settings
import time
import web
import ../src/protocol { Block, Distraction, Name, Payment, Protocol, Recruitment }

const password = "a long password"
pub const participants = 10_000
pub const amendments = 1_000

// Starts the server, and waits until it says that it's ready.
pub fn start(extra: List<exec.EnvVar> = []) -> exec.Child {
  program = settings.program("PROGRAM") else panic("PROGRAM isn't set")
  options = exec.Start {
    output: :pipe,
    overrides: exec.any_environment(),
    settings: [
      exec.EnvVar { name: "OFFICE_NAME", value: "office" },
      exec.EnvVar { name: "OFFICE_PASSWORD", value: "a long password" },
    ] + extra,
  }

  :started(server) = exec.start(program, options) else panic("the server didn't start")
  if Exec.stream(server, :output)?.next() is none { panic("the server didn't start") }
  server
}

pub fn start_small(folder: Setting, memory: Setting) -> exec.Child {
  start([
    exec.EnvVar { name: "DATA", value: folder },
    exec.EnvVar { name: "STET_MEMORY", value: memory },
  ])
}

data Joined is Json { token: Text }

pub fn enter(path: Url, name: Str) -> web.Client {
  url = settings.url("URL") else panic("URL isn't set")
  var client = web.Client { site: web.site(url) }
  login = json.object().put("name", name).put("password", password).finish()
  client.auth = web.bearer_from_secret(client.post_json<Joined>(path, login).token, url)
  client
}

pub fn send(client: web.Client, method: Str, path: Url, body: Str) -> List<u8> {
  client.request(path, web.Request { method, body: :bytes("application/json", body) }).body
}

fn hire(office: web.Client, name: Str, role: Str) -> web.Client {
  client = enter("/join", name)
  _ = send(office, "PUT", "/people/{name}", json.object().put("role", role).finish())
  client
}

pub fn largest_protocol(base_cents: Int, last_drive_minutes: Int) -> Protocol {
  names = names_of(20, 40)
  session = List.filled_by(40, i => {
    Block { kind: :drive, minutes: if i == 39 { last_drive_minutes } else { 1_440 } }
  })

  Protocol {
    sessions: Map.of(names, name => (name, session)),
    distractions: Map.of(names, name => (name, Distraction { intensity: 5, minutes: 1_000_000 })),
    payment: Payment { base_cents, bonus_cents: 100_000_000 },
    recruitment: Recruitment {
      participants,
      min_age: 0,
      max_age: 150,
      vulnerable_groups: Set.of(names),
      channels: Set.of(names),
    },
  }
}

pub fn without_sessions(study: Protocol) -> Protocol {
  Protocol { ..study, sessions: Map(), distractions: Map() }
}

// One drive, with this recruitment.
pub fn small_protocol(groups: [Name] = [], channels: [Name] = ["posters"]) -> Protocol {
  Protocol {
    sessions: Map.of_pairs([("night", [Block { kind: :drive, minutes: 100 }])]),
    distractions: Map(),
    payment: Payment { base_cents: 5_000, bonus_cents: 0 },
    recruitment: Recruitment {
      participants: 40,
      min_age: 18,
      max_age: 60,
      vulnerable_groups: Set.of(groups),
      channels: Set.of(channels),
    },
  }
}

pub fn names_of(count: Int, bytes: Int) -> List<Name> {
  List.filled_by(count, i => Name.of(i.zero_pad(bytes)) else panic("digits are a name"))
}

pub data Draft {
  summary: Text,
  based_on: Int,
  protocol: Protocol,
  urgent: Bool,
  not_before: time.Date? = none,
}

pub Draft is Json

pub fn file(ann: web.Client, id: Str, based_on: Int, protocol: Protocol, urgent: Bool = false) {
  draft = Draft { summary: "a".repeat(2_000), based_on, protocol, urgent }
  _ = send(ann, "POST", "/studies/{id}/amendments", json.encode(draft))
}

pub fn approve(voter: web.Client, id: Str, number: Int, onto: Int) {
  ballot = json.object().put("decision", "approve").put("onto", onto).finish()
  _ = send(voter, "POST", "/studies/{id}/amendments/{number}/votes", ballot)
}

pub fn expect_items(client: web.Client, path: Url, count: Int) {
  found = json.parse(client.get(path).body).at("items").items().count()
  if found != count { panic("a list has {found} items, and not {count}") }
}

// Returns a researcher, the chair and a reviewer.
pub fn hire_lab() -> (web.Client, web.Client, web.Client) {
  office = enter("/login", "office")
  (hire(office, "ann", "researcher"), hire(office, "cy", "chair"), hire(office, "di", "reviewer"))
}

pub fn add_study(ann: web.Client) -> Text {
  json.parse(send(ann, "POST", "/studies", `{"title":"Largest"}`)).at("id").text()
}

// Adds a study, has the board approve its first version, and returns its id.
pub fn running_study(ann: web.Client, board: [web.Client], protocol: Protocol) -> Text {
  id = add_study(ann)
  file(ann, id, 0, protocol)
  for voter in board { approve(voter, id, 1, 0) }
  id
}

// Halts a study whose first version is `running`, and returns the reply. This fails if it's
// refused.
pub fn halt(ann: web.Client, id: Str, running: Protocol, summary: Str, key: Str = "") -> List<u8> {
  draft = Draft { summary, based_on: 1, protocol: without_sessions(running), urgent: true }
  var client = copy ann
  if not key.is_empty() { client.headers.push(("idempotency-key", key)) }
  send(client, "POST", "/studies/{id}/amendments", json.encode(draft))
}

// Files first proposals in these studies, until the store has refused ten in a row.
pub fn fill_store(ann: web.Client, ids: [Text]) {
  draft = Draft { summary: "a", based_on: 0, protocol: largest_protocol(1, 1_440), urgent: false }
  request = web.Request { method: "POST", body: :bytes("application/json", json.encode(draft)) }
  var refused = 0
  for id in ids {
    for _ in 0..amendments {
      match ann.send("/studies/{id}/amendments", request).status() {
        some(201) => refused = 0
        some(507) => refused += 1
        some(409) => break  // It has reached its quota.
        else => panic("a filing was neither saved nor refused for lack of room")
      }

      if refused == 10 { return }
    }
  }

  panic("the store never filled")
}
