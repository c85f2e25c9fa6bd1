// Checking participants in, and holding their visits to what was approved.
import json
import tasks
import server/scenarios { move_clock }
import ../main { with_server }
import ../samples { edited, on_day, two_drives, with_drives, without_sessions }
import ./lab { is_refused, running_lab, signed_lab }

// ## Checking in

test "a participant has each session once, and one a day" with scenarios {
  with_server(() => {
    lab = signed_lab()
    first = lab.check_in("p1", "a")
    expect first.status() == 201 and first.int_at("number") == 1 and first.int_at("version") == 1
    expect ["date", "session", "recorded_by"].map(field => first.text_at(field))
      == ["2027-03-01", "a", "bo"]
    expect first.text_at("at").starts_with("2027-03-01T09:") and first.json_at("voided") == "null"

    expect is_refused(lab.check_in("p1", "a"), 409, "already_done")
    expect is_refused(lab.check_in("p1", "b"), 409, "visited_today")
    expect is_refused(lab.check_in("p1", "c"), 409, "unknown_session")
    expect is_refused(lab.check_in("p1", "b", 2), 409, "not_governing")
    expect lab.check_in("p9", "a").status() == 404
    expect is_refused(lab.check_in("p2", "a", by: lab.di), 403, "not_researcher")
    expect lab.sessions("p1", 0) == (`["b"]`, "[]") and lab.sessions("p1", 1) == (`["b"]`, `["b"]`)

    move_clock(24h)
    second = lab.check_in("p1", "b")
    expect second.int_at("number") == 2 and second.text_at("date") == "2027-03-02"
    expect lab.participant("p1", 0).json_at("visits") == "[{first.body},{second.body}]"
    expect lab.consent("p1", 1) == ("[]", "false") and lab.sessions("p1", 1) == ("[]", "[]")
  })
}

test "a check-in needs a session's name, a version, every form and someone who hasn't left"
    with scenarios {
  with_server(() => {
    lab = signed_lab()
    expect lab.check_in("p1", "A").status() == 400 and lab.check_in("p1", "a", -1).status() == 400
    expect is_refused(lab.check_in("p1", "a", 0), 409, "not_governing")

    _ = lab.sign("p4", 1, `["sessions"]`)
    expect is_refused(lab.check_in("p4", "a"), 409, "consent_due")
    lab.leave("p4")
    expect is_refused(lab.check_in("p4", "c", 2), 409, "has_left")
    expect lab.participant("p4", 0).json_at("visits") == "[]"
  })
}

test "someone who is checked in three times at once has one visit" with scenarios {
  with_server(() => {
    lab = signed_lab()
    codes = simulate(only: [], () => tasks.map_index(3, i => {
      lab.check_in("p1", if i == 0 { "b" } else { "a" }).status()
    }))

    expect codes.sorted() == [201, 409, 409] and lab.participant("p1", 0).int_at("visits.size") == 1
  })
}

test "a visit keeps its version when an urgent cut comes later that day" with scenarios {
  with_server(() => {
    lab = signed_lab()
    _ = lab.check_in("p1", "a")
    _ = lab.file_urgent(1, two_drives(a: 30))
    expect lab.participant("p1", 0).int_at("visits.0.version") == 1
    expect is_refused(lab.check_in("p2", "a", 1), 409, "not_governing")
    expect is_refused(lab.check_in("p2", "a", 2), 409, "consent_due")

    move_clock(24h)
    expect lab.check_in("p1", "b", 2).status() == 201
  })
}

test "a check-in that races a halt is under the version from before it, or is refused"
    with scenarios {
  with_server(() => {
    lab = signed_lab()
    replies = simulate(only: [], () => tasks.map_index(2, i => {
      if i == 0 {
        lab.check_in("p1", "a")
      } else {
        lab.file_urgent(1, without_sessions(two_drives()))
      }
    }))

    expect replies[1].status() == 201
    if replies[0].status() == 201 {
      expect json.decode<Moment>(replies[0].json_at("at"))
        <= json.decode<Moment>(replies[1].json_at("filed_at"))
    } else {
      expect is_refused(replies[0], 409, "not_governing") and lab.places_taken() == 0
    }
  })
}

test "nobody has the longer session of each of two versions" with scenarios {
  with_server(() => {
    lab = signed_lab()
    _ = lab.check_in("p1", "a")
    _ = lab.decide(two_drives(50, 50), [lab.cy], "refer")
    for voter in [lab.di, lab.ed] { _ = lab.vote(voter, 2, 1) }

    move_clock(24h)
    expect is_refused(lab.check_in("p1", "b", 2), 409, "consent_due")
    _ = lab.sign("p1", 2)
    refused = lab.check_in("p1", "b", 2)
    expect is_refused(refused, 409, "over_approved")
    expect refused.json_at("measures")
      == `[{"measure":"driving_minutes","total":110,"limit":100},`
        + `{"measure":"working_minutes","total":110,"limit":100}]`
    expect lab.participant("p1", 1).int_at("visits.size") == 1
    expect lab.sessions("p1", 1) == (`["b"]`, "[]")
  })
}

test "renaming a session doesn't let anyone have it twice" with scenarios {
  with_server(() => {
    lab = signed_lab()
    _ = lab.check_in("p1", "a")
    move_clock(24h)
    _ = lab.check_in("p1", "b")
    expect lab.decide(with_drives([("z", 60), ("b", 40)]), [lab.cy]) == "approved"

    move_clock(24h)
    _ = lab.sign("p1", 2)
    refused = lab.check_in("p1", "z", 2)
    expect is_refused(refused, 409, "over_approved")
    expect refused.json_at("measures")
      == `[{"measure":"sessions","total":3,"limit":2},`
        + `{"measure":"driving_minutes","total":160,"limit":100},`
        + `{"measure":"working_minutes","total":160,"limit":100}]`
  })
}

// ## Places

test "a first visit takes one of the study's places, and keeps it after leaving" with scenarios {
  with_server(() => {
    lab = signed_lab()
    expect lab.places_taken() == 0
    for code in ["p1", "p2"] { expect lab.check_in(code, "a").status() == 201 }
    expect is_refused(lab.check_in("p3", "a"), 409, "study_full")
    lab.leave("p1")
    expect is_refused(lab.check_in("p3", "a"), 409, "study_full")
    expect lab.consent("p3", 0) == ("[]", "true") and lab.sessions("p3", 0) == (`["a","b"]`, "[]")

    expect lab.ann.post("/studies", `{"title":"Fatigue"}`).int_at("places_taken") == 0
    studies = lab.ann.get("/studies")
    expect [0, 1].map(i => studies.int_at("items.{i}.places_taken")) == [2, 0]
  })
}

test "of three people who check in at once, two get the two places" with scenarios {
  with_server(() => {
    lab = signed_lab()
    codes =
      simulate(only: [], () => tasks.map_index(3, i => lab.check_in("p{i + 1}", "a").status()))
    expect codes.sorted() == [201, 201, 409] and lab.places_taken() == 2
  })
}

test "a place that's given up as two people check in goes to one of them at most" with scenarios {
  with_server(() => {
    lab = signed_lab()
    _ = lab.sign("p4", 1)
    for code in ["p1", "p2"] { _ = lab.check_in(code, "a") }
    codes = simulate(only: [], () => tasks.map_index(4, i => {
      if i < 2 { lab.void("p1", 1).status() } else { lab.check_in("p{i + 1}", "a").status() }
    }))

    expect codes[..2].sorted() == [200, 409] and codes[2..].has(409)
    expect lab.places_taken() == 1 + codes.count(code => code == 201)
  })
}

test "those who have begun go on when fewer people are approved, and everyone is listed"
    with scenarios {
  with_server(() => {
    lab = signed_lab()
    for code in ["p1", "p2"] { _ = lab.check_in(code, "a") }
    lab.leave("p3")
    for_one = edited(two_drives(), it => it.recruitment.participants = 1)
    expect lab.decide(for_one, [lab.di, lab.ed]) == "approved"

    move_clock(24h)
    begun = `"version":2,"may_take_part":true,"has_left":false,"must_sign":[],`
      + `"sessions_left":["b"],"may_visit":["b"]`
    gone = `"version":2,"may_take_part":false,"has_left":true,"must_sign":[],`
      + `"sessions_left":["a","b"],"may_visit":[]`
    expect lab.di.get("{lab.study}/participants").json_at("items")
      == `[{"code":"p1",` + begun + `},{"code":"p2",` + begun + `},{"code":"p3",` + gone + `}]`

    for code in ["p1", "p2"] { expect lab.check_in(code, "b", 2).status() == 201 }
    expect lab.places_taken() == 2
  })
}

// ## Voiding

test "a void visit stays listed, and gives up its place" with scenarios {
  with_server(() => {
    lab = signed_lab()
    for code in ["p1", "p2"] { _ = lab.check_in(code, "a") }
    lab.leave("p1")

    voided = lab.void("p2", 1)
    expect voided.status() == 200 and voided.text_at("recorded_by") == "bo"
    expect voided.text_at("voided.by") == "ann" and voided.text_at("voided.reason") == "A mistake"
    expect voided.text_at("voided.at").starts_with("2027-03-01T09:")
    expect lab.participant("p2", 0).json_at("visits") == "[{voided.body}]"

    expect lab.places_taken() == 1 and lab.check_in("p3", "a").status() == 201
    expect is_refused(lab.check_in("p2", "a"), 409, "study_full")
    for code in ["p1", "p2"] { expect is_refused(lab.void(code, 1), 409, "cannot_void") }
    move_clock(24h)
    expect is_refused(lab.void("p3", 1), 409, "cannot_void")
  })
}

test "a voiding needs a researcher, a visit and a reason of 1 to 200 bytes" with scenarios {
  with_server(() => {
    lab = signed_lab()
    _ = lab.check_in("p1", "a")
    expect is_refused(lab.void("p1", 1, by: lab.di), 403, "not_researcher")
    for number in [Int.min_value(), 0, 2] { expect lab.void("p1", number).status() == 404 }
    expect lab.void("p9", 1).status() == 404
    for reason in ["", "é".repeat(100) + "e"] { expect lab.void("p1", 1, reason).status() == 400 }
    expect lab.void("p1", 1, "é".repeat(100)).status() == 200
  })
}

test "void visits count toward a quota of 100" with scenarios {
  with_server(() => {
    lab = signed_lab()
    for number in 1..=100 {
      expect lab.check_in("p1", "a").int_at("number") == number
      expect lab.void("p1", number).status() == 200
    }

    expect lab.check_in("p1", "a").status() == 409 and lab.places_taken() == 0
    expect lab.sessions("p1", 0) == (`["a","b"]`, "[]")
  })
}

// ## Lists

test "a participant's sessions are listed in byte order" with scenarios {
  with_server(() => {
    lab = running_lab(with_drives([("b", 1), ("_", 1), ("9", 1), ("10", 1), ("-", 1)]))
    _ = lab.sign("p1", 1)
    expect lab.sessions("p1", 0) == (`["-","10","9","_","b"]`, `["-","10","9","_","b"]`)
  })
}

test "the list of participants comes in pages by code, for a date that has a version"
    with scenarios {
  with_server(() => {
    lab = running_lab(two_drives())
    path = "{lab.study}/participants"
    expect is_refused(lab.di.get("{path}?on={on_day(-1)}"), 404, "not_approved")
    expect lab.di.get("{path}?on=2027-02-30").status() == 400
    expect lab.di.get("/studies/other/participants").status() == 404

    for code in ["p2", "p10", "p1"] { _ = lab.sign(code, 1) }
    _ = lab.check_in("p2", "a")
    first = lab.di.get("{path}?limit=2")
    second = lab.di.get("{path}?limit=2&on={on_day(1)}&from={first.text_at("next")}")
    expect [0, 1].map(i => first.text_at("items.{i}.code")) == ["p1", "p10"]
    expect second.text_at("items.0.code") == "p2" and second.json_at("items.0.may_visit") == `["b"]`
    expect second.int_at("items.size") == 1 and second.json_at("next") == "null"
  })
}
