// What the scripts share: a running server, its staff, and the largest protocol.
//
// A script runs in an empty folder, with the program's path in PROGRAM, a free port in PORT, and
// its address in URL.
import exec
import json { Json }
import settings
import time
import web
import ../src/protocol { Block, Distraction, Name, Payment, Protocol, Recruitment }

const password = "a long password"
pub const participants = 10_000

// Starts the server, and waits until it says that it's ready.
pub fn start(extra: List<exec.EnvVar> = []) -> exec.Child {
  program = settings.program("PROGRAM") else panic("PROGRAM isn't set")
  options = exec.Start {
    output: :pipe,
    overrides: exec.any_environment(),
    settings: [
      exec.EnvVar { name: "OFFICE_NAME", value: "office" },
      exec.EnvVar { name: "OFFICE_PASSWORD", value: "a long password" },
    ] + extra,
  }

  :started(server) = exec.start(program, options) else panic("the server didn't start")
  if Exec.stream(server, :output)?.next() is none { panic("the server didn't start") }
  server
}

data Joined is Json { token: Text }

fn enter(path: Url, name: Str) -> web.Client {
  url = settings.url("URL") else panic("URL isn't set")
  var client = web.Client { site: web.site(url) }
  login = json.object().put("name", name).put("password", password).finish()
  client.auth = web.bearer_from_secret(client.post_json<Joined>(path, login).token, url)
  client
}

pub fn send(client: web.Client, method: Str, path: Url, body: Str) -> List<u8> {
  client.request(path, web.Request { method, body: :bytes("application/json", body) }).body
}

fn hire(office: web.Client, name: Str, role: Str) -> web.Client {
  client = enter("/join", name)
  _ = send(office, "PUT", "/people/{name}", json.object().put("role", role).finish())
  client
}

pub fn largest_protocol(base_cents: Int, last_drive_minutes: Int) -> Protocol {
  names = List.filled_by(20, i => Name.of(i.zero_pad(40)) else panic("digits are a name"))
  session = List.filled_by(40, i => {
    Block { kind: :drive, minutes: if i == 39 { last_drive_minutes } else { 1_440 } }
  })

  Protocol {
    sessions: Map.of(names, name => (name, session)),
    distractions: Map.of(names, name => (name, Distraction { intensity: 5, minutes: 1_000_000 })),
    payment: Payment { base_cents, bonus_cents: 100_000_000 },
    recruitment: Recruitment {
      participants,
      min_age: 0,
      max_age: 150,
      vulnerable_groups: Set.of(names),
      channels: Set.of(names),
    },
  }
}

pub data Draft {
  summary: Text,
  based_on: Int,
  protocol: Protocol,
  urgent: Bool,
  not_before: time.Date? = none,
}

pub Draft is Json

pub fn file(ann: web.Client, id: Str, based_on: Int, protocol: Protocol, urgent: Bool = false) {
  draft = Draft { summary: "a".repeat(2_000), based_on, protocol, urgent }
  _ = send(ann, "POST", "/studies/{id}/amendments", json.encode(draft))
}

pub fn approve(voter: web.Client, id: Str, number: Int, onto: Int) {
  ballot = json.object().put("decision", "approve").put("onto", onto).finish()
  _ = send(voter, "POST", "/studies/{id}/amendments/{number}/votes", ballot)
}

pub fn expect_items(client: web.Client, path: Url, count: Int) {
  found = json.parse(client.get(path).body).at("items").items().count()
  if found != count { panic("a list has {found} items, and not {count}") }
}

// Returns a researcher, the chair and a reviewer.
pub fn hire_lab() -> (web.Client, web.Client, web.Client) {
  office = enter("/login", "office")
  (hire(office, "ann", "researcher"), hire(office, "cy", "chair"), hire(office, "di", "reviewer"))
}

pub fn add_study(ann: web.Client) -> Text {
  json.parse(send(ann, "POST", "/studies", `{"title":"Largest"}`)).at("id").text()
}
