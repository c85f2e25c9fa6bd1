// Calling off the versions that are waiting to start. holds.tests has when that needs the board.
import json
import tasks
import server/scenarios { move_clock }
import ../main { with_server }
import ../protocol { Protocol }
import ../samples { on_day, one_drive, without_sessions }
import ./lab { is_refused, lab_with_raise, new_lab, running_lab, statuses }

// ## Filing one

test "a cancellation needs a version that governs today, and a later one" with scenarios {
  with_server(() => {
    lab = new_lab()
    expect is_refused(lab.cancel(), 409, "nothing_to_cancel")
    expect lab.decide(one_drive(), [lab.di, lab.ed], day: each(0, 5)) == "approved"
    expect is_refused(lab.cancel(), 409, "nothing_to_cancel")
    expect is_refused(lab.cancel(by: lab.di), 403, "not_researcher")
    expect lab.amendment(2).status() == 404
  })
}

test "a cancellation needs a researcher, a study and just a summary" with scenarios {
  with_server(() => {
    lab = lab_with_raise()
    expect is_refused(lab.cancel(by: lab.di), 403, "not_researcher")
    expect lab.on_study("/studies/other").cancel().status() == 404
    for summary in [" ", "a".repeat(2_001)] { expect lab.cancel(summary).status() == 400 }
    expect lab.ann.post("{lab.study}/cancellation", `{"summary":"a","urgent":true}`).status() == 400

    filed = lab.cancel()
    expect filed.status() == 201 and filed.body == lab.amendment(3).body
    expect filed.text_at("summary") == "Not needed" and filed.text_at("author") == "ann"
    expect lab.amendment(2).json_at("cancellation") == "false"
    list = lab.di.get("{lab.study}/amendments")
    expect [0, 1, 2].map(i => list.json_at("items.{i}.cancellation")) == ["false", "false", "true"]
    expect lab.di.get("/agenda").json_at("items.0.cancellation") == "true"
  })
}

test "a cancellation counts toward the quota of amendments" with scenarios {
  with_server(() => {
    lab = lab_with_raise()
    for number in 3..=1_000 { expect lab.cancel().int_at("number") == number }
    expect lab.cancel().status() == 409 and lab.file(2, one_drive()).status() == 409
  })
}

// ## What it calls off

test "a cancellation calls off a raise, and the next approval doesn't wait for it" with scenarios {
  with_server(() => {
    lab = lab_with_raise()
    filed = lab.cancel()
    expect filed.int_at("number") == 3 and filed.text_at("status") == "awaiting_chair"
    expect filed.json_at("cancellation") == "true" and filed.int_at("based_on") == 2
    expect filed.json_at("changed_fields") == `["payment.base_cents"]`
    expect filed.text_at("review.starts_on") == "{on_day(1)}"
    expect filed.json_at("displaced_amendments") == "[]" and lab.status(2) == "approved"

    expect lab.vote(lab.cy, 3, 2).json_at("displaced_amendments") == "[2]"
    expect lab.periods() == [(1, 0, one_drive()), (3, 1, one_drive())]
    expect [1, 2, 3].map(number => lab.status(number)) == ["approved", "displaced", "approved"]
    expect lab.version(2).int_at("protocol.payment.base_cents") == 5_500
    expect lab.version(2).text_at("starts_on") == "{on_day(180)}"

    expect lab.decide(one_drive(105), [lab.cy]) == "approved"
    expect lab.periods() == [(1, 0, one_drive()), (4, 1, one_drive(105))]
  })
}

test "a cancellation calls off what a halt carried, so that the study can restart" with scenarios {
  with_server(() => {
    (lab, halt) = (lab_with_raise(), without_sessions(one_drive()))
    _ = lab.file_urgent(1, halt)
    for voter in [lab.di, lab.ed] { _ = lab.vote(voter, 3, 1) }

    expect json.decode<Protocol>(lab.cancel().json_at("proposed")) == halt
    approved = lab.vote(lab.cy, 4, 4)
    expect approved.int_at("version") == 5 and approved.json_at("displaced_amendments") == "[2]"
    expect [2, 3].map(number => lab.status(number)) == ["displaced", "approved"]
    expect lab.amendment(3).json_at("displaced_amendments") == "[]"

    expect lab.decide(one_drive(), [lab.di, lab.ed]) == "approved"
    expect lab.periods() == [(3, 0, halt), (6, 1, one_drive())]
  })
}

test "a cancellation that changes no field still calls off what comes between" with scenarios {
  with_server(() => {
    lab = lab_with_raise(10)
    _ = lab.decide(one_drive(), [lab.cy], day: 20)
    filed = lab.cancel()
    expect filed.status() == 201 and filed.json_at("changed_fields") == "[]"
    expect lab.vote(lab.cy, 4, 3).text_at("status") == "approved"
    expect lab.periods() == [(1, 0, one_drive()), (4, 1, one_drive())]
  })
}

test "after a cancellation, only those who signed for what was called off sign again"
    with scenarios {
  with_server(() => {
    lab = running_lab(one_drive())
    _ = lab.decide(one_drive(110), [lab.cy], day: 1)
    _ = lab.decide(one_drive(110, 5_500), [lab.cy], day: 10)
    for (code, version) in [("p1", 1), ("p2", 3)] {
      _ = lab.sign(code, version, `["sessions","payment"]`)
    }

    _ = lab.cancel()
    expect lab.vote(lab.cy, 4, 3).json_at("displaced_amendments") == "[2,3]"
    for day in [1, 10] {
      expect lab.governing(day) == 4
      expect lab.due(day) == `[{"code":"p2","version":4,"must_sign":["sessions","payment"]}]`
    }

    expect lab.participant("p2", 1).int_at("signings.0.version") == 3
    move_clock(24h)
    expect is_refused(lab.check_in("p1", "night", 2), 409, "not_governing")
    expect lab.check_in("p1", "night", 4).status() == 201
  })
}

test "a cancellation lists amendments by number, and none whose version has started"
    with scenarios {
  with_server(() => {
    lab = lab_with_raise(1)
    _ = lab.file(2, one_drive(105, 5_500))
    _ = lab.decide(one_drive(cents: 5_600), [lab.cy], day: 10)
    _ = lab.vote(lab.cy, 3, 3)

    move_clock(24h)
    _ = lab.cancel()
    expect lab.vote(lab.cy, 5, 4).json_at("displaced_amendments") == "[3,4]"
    expect statuses(lab.cy.get("{lab.study}/amendments"))
      == ["approved", "approved", "displaced", "displaced", "approved"]
  })
}

test "what a cancellation called off stays so, when it's displaced on the same day" with scenarios {
  with_server(() => {
    lab = running_lab(one_drive())
    _ = lab.decide(one_drive(110, 5_500), [lab.cy], day: 10)
    _ = lab.cancel()
    _ = lab.vote(lab.cy, 3, 2)

    if each(true, false) {
      expect lab.file_urgent(1, one_drive(90)).json_at("displaced_amendments") == "[3]"
      expect lab.periods() == [(4, 0, one_drive(90))]
    } else {
      _ = lab.cancel()
      expect lab.vote(lab.cy, 4, 3).json_at("displaced_amendments") == "[2,3]"
      expect lab.periods() == [(1, 0, one_drive()), (4, 1, one_drive())]
    }

    expect [2, 3].map(number => lab.status(number)) == ["displaced", "displaced"]
    expect lab.amendment(3).json_at("displaced_amendments") == "[2]"
  })
}

// ## When it's outdated

test "a cancellation is outdated once a waiting version starts" with scenarios {
  with_server(() => {
    lab = lab_with_raise(2)
    _ = lab.cancel()
    move_clock(24h)
    expect lab.status(3) == "awaiting_chair"
    expect lab.amendment(3).text_at("review.starts_on") == "{on_day(2)}"

    move_clock(24h)
    expect lab.status(3) == "outdated" and lab.amendment(3).json_at("review") == "null"
    expect statuses(lab.cy.get("/agenda")) == ["outdated"]
    for decision in ["approve", "reject", "refer"] {
      expect is_refused(lab.vote(lab.cy, 3, 2, decision), 409, "outdated")
    }

    expect is_refused(lab.vote(lab.cy, 3, 1), 409, "stale_vote")
    expect is_refused(lab.vote(lab.di, 3, 2), 403, "chair_only")
    expect lab.amendment(3).json_at("votes") == "[]"

    expect lab.withdraw(lab.bo, 3).text_at("status") == "withdrawn"
    expect statuses(lab.cy.get("/agenda")).is_empty()
    expect is_refused(lab.vote(lab.cy, 3, 2), 409, "closed")
  })
}

test "a cancellation of the board's version is outdated for every voter once that starts"
    with scenarios {
  with_server(() => {
    lab = running_lab(one_drive())
    expect lab.decide(one_drive(130), [lab.di, lab.ed], day: 2) == "approved"
    expect lab.cancel().text_at("status") == "awaiting_board"

    move_clock(2 * 24h)
    expect lab.status(3) == "outdated"
    for voter in [lab.di, lab.cy] { expect is_refused(lab.vote(voter, 3, 2), 409, "outdated") }
    expect lab.governing(2) == 2
  })
}

test "a cancellation that's outdated by a new version, or rejected, calls nothing off"
    with scenarios {
  with_server(() => {
    lab = lab_with_raise()
    _ = lab.cancel()
    expect lab.decide(one_drive(105, 5_500), [lab.cy]) == "approved"
    expect lab.status(3) == "outdated"

    expect lab.cancel().int_at("number") == 5
    expect lab.vote(lab.cy, 5, 3, "reject").text_at("status") == "rejected"
    expect lab.periods() == [(1, 0, one_drive()), (3, 180, one_drive(105, 5_500))]
    expect statuses(lab.cy.get("{lab.study}/amendments"))
      == ["approved", "approved", "outdated", "approved", "rejected"]
  })
}

test "a cancellation doesn't conflict with a newer version, or undo an urgent cut" with scenarios {
  with_server(() => {
    lab = lab_with_raise()
    _ = lab.cancel()
    if each(true, false) {
      expect lab.decide(one_drive(cents: 5_600), [lab.cy]) == "approved"
    } else {
      expect lab.file_urgent(1, one_drive(90)).status() == 201
    }

    outdated = lab.amendment(3)
    expect outdated.text_at("status") == "outdated"
    expect outdated.json_at("review") == "null" and outdated.json_at("conflicts") == "[]"
    for onto in [2, lab.latest_version()] {
      expect is_refused(lab.vote(lab.cy, 3, onto), 409, "outdated")
    }
  })
}

test "a cancellation that races a halt never restarts the study" with scenarios {
  with_server(() => {
    (lab, halt) = (lab_with_raise(), without_sessions(one_drive()))
    _ = lab.cancel()
    replies = simulate(only: [], () => tasks.map_index(2, i => {
      if i == 0 { lab.vote(lab.cy, 3, 2) } else { lab.file_urgent(1, halt) }
    }))

    expect replies[1].status() == 201
    if replies[0].status() == 200 {
      expect lab.periods() == [(4, 0, halt)]
    } else {
      expect lab.status(3) == "outdated"
      expect lab.periods() == [(3, 0, halt), (4, 180, without_sessions(one_drive(cents: 5_500)))]
    }
  })
}

test "of a cancellation and another amendment that are approved at once, one takes effect"
    with scenarios {
  with_server(() => {
    lab = lab_with_raise()
    _ = (lab.cancel(), lab.file(2, one_drive(105, 5_500)))
    codes = simulate(only: [], () => tasks.map_index(2, i => lab.vote(lab.cy, 3 + i, 2).status()))

    expect codes.sorted() == [200, 409]
    expect [2, 3, 4].map(number => lab.status(number))
      == if codes[0] == 200 {
        ["displaced", "approved", "awaiting_chair"]
      } else {
        ["approved", "outdated", "approved"]
      }
  })
}
