// Who may call each route, and what the others can learn from being refused.
import server/access_test { Customer }
import server/request_search
import server/scenarios { anonymous }
import server/two_worlds
import ../main { with_server }
import ../samples { driving_for, on_day, one_drive, paying, sample, sample_with, two_drives }
import ./lab { Draft, Lab, add_study, give_role, hire, log_in, new_lab, running_lab, sign_up }

test "only the office gives out roles" with scenarios {
  with_server(() => {
    (office, ann) = (log_in("office"), sign_up("ann"))
    expect give_role(ann, "ann", "chair").status() == 403
    expect give_role(anonymous(), "ann", "chair").status() == 401
    expect give_role(office, "nobody", "chair").status() == 404
    expect give_role(office, "ann", "queen").status() == 400
    expect give_role(office, "Ann", "chair").body == `{"name":"ann","role":"chair"}`
  })
}

test "logging out ends one token, and leaves the other" with scenarios {
  with_server(() => {
    _ = hire(log_in("office"), "ann", "researcher")
    (first, second) = (log_in("ann"), log_in("ann"))
    expect first.post("/logout", "").status() == 204
    expect first.get("/studies").status() == 401 and second.get("/studies").status() == 200
  })
}

test "someone who has lost their role can't repeat a request to see its reply" with scenarios {
  with_server(() => {
    lab = running_lab()
    (ann, draft) = (
      lab.ann.with_header("idempotency-key", "once"),
      Draft { based_on: 1, protocol: paying(5_500) },
    )
    for _ in 0..2 { expect lab.send(ann, draft).int_at("number") == 2 }

    _ = give_role(lab.office, "ann", "outsider")
    expect not lab.send(ann, draft).contains("texting")
  })
}

test "an outsider can't tell that a study has an amendment, a version or a participant"
    with scenarios {
  set_time_limit(3m)
  two_worlds.run(
    with_server,
    worlds => {
      lab = new_lab()
      (zed, former) = (sign_up("zed"), hire(lab.office, "former", "researcher"))
      _ = give_role(lab.office, "former", "outsider")
      _ = worlds.secretly(owner: lab.ann, outsiders: [zed, former, anonymous()], () => {
        filed = lab.file(0, sample())
        for voter in [lab.di, lab.ed] { _ = lab.vote(voter, 1, 0) }
        expect lab.sign("p1", 1).status() == 204
        expect lab.check_in("p1", "day").status() == 201
        _ = lab.file(1, paying(5_500))
        expect lab.vote(lab.cy, 2, 1).status() == 200
        filed
      })

      _ = lab.vote(zed, 1, 0)
      _ = lab.withdraw(zed, 1)
      _ = zed.post("{lab.study}/participants/p1/departure", "")
      _ = lab.check_in("p1", "night", by: zed)
      _ = lab.cancel(by: zed)
    },
    except: ["POST /studies/:id/participants/:code/visits/:number/voiding"],
  )
}

// Voiding has a small scene of its own. With all the ids and words of the one above, there are more
// requests to try on it than a test can record.
test "an outsider can't tell that a participant has a visit to void" with scenarios {
  set_time_limit(3m)
  two_worlds.run(with_server, worlds => {
    (lab, zed) = (running_lab(two_drives()), sign_up("zed"))
    _ = lab.sign("p1", 1)
    _ = worlds.secretly(owner: lab.ann, outsiders: [zed], () => lab.check_in("p1", "a"))
    _ = lab.void("p1", 1, by: zed)
    _ = lab.cancel(by: zed)
  })
}

fn with_board(scene: fn()) {
  with_server(() => {
    office = log_in("office")
    _ = (hire(office, "cy", "chair"), hire(office, "di", "reviewer"))
    scene()
  })
}

// Sends each route a request that works, and leaves an amendment open on each route of review.
// The next two tests start from those requests.
fn set_up_customer(name: Str) -> Customer {
  office = log_in("office")
  researcher = hire(office, name, "researcher")
  (chair, reviewer) = (log_in("cy"), log_in("di"))
  (stranger, former) = (sign_up("{name}-stranger"), hire(office, "{name}-former", "researcher"))
  _ = give_role(office, "{name}-former", "outsider")
  _ = log_in(name).post("/logout", "")

  lab = Lab {
    office,
    ann: researcher,
    bo: researcher,
    cy: chair,
    di: reviewer,
    ed: reviewer,
    study: add_study(researcher, name),
  }

  _ = lab.file(0, sample())
  for voter in [chair, reviewer] { _ = lab.vote(voter, 1, 0) }
  for code in ["p1", "p2"] { _ = lab.sign(code, 1) }
  lab.leave("p2")
  _ = (lab.check_in("p1", "night"), lab.void("p1", 1), lab.check_in("p1", "day"))
  _ = lab.file_urgent(1, driving_for(90))
  for cents in [5_100, 9_000, 5_200] { _ = lab.file(1, paying(cents)) }
  _ = lab.withdraw(researcher, 5)
  wider = sample_with(it => {
    it.distractions["radio"] = it.distractions["texting"]
    it.recruitment.vulnerable_groups = Set.of(["novices", "students"])
    it.recruitment.channels = Set.of(["email", "posters"])
  })

  _ = lab.send(researcher, Draft { based_on: 2, protocol: wider, not_before: on_day(19) })

  other = lab.on_study(add_study(researcher, name))
  _ = other.decide(one_drive(), [chair, reviewer])
  _ = other.decide(one_drive(cents: 5_500), [chair], day: 180)
  expect other.cancel().status() == 201

  closed_routes = "/* except /join /login /logout /healthz"
  Customer {
    people: [researcher, stranger, former],
    staff: [office, chair, reviewer],
    staff_only: ["PUT /people/:name"],
    refused: [
      (stranger, closed_routes),
      (former, closed_routes),
      (researcher, "POST /studies/:id/amendments/:number/votes"),
      (reviewer, "POST /studies/* except /studies/:id/amendments/:number/votes"),
    ],
  }
}

test "each route refuses those whose role doesn't allow it" with scenarios {
  set_time_limit(5m)
  access_test.run(with_board, set_up_customer, [:shared("/*")])
}

// This fails if a generated request breaks a rule in state/rules.stet, panics or gets a 500.
test "no sequence of requests breaks a rule" (seed: request_search.Seed) with scenarios {
  request_search.run(with_board, seed, set_up_customer)
}
