// Signing forms, and who has to sign which of them again.
import server/scenarios { move_clock }
import ../main { with_server }
import ../samples { on_day, one_drive, paying, two_drives, with_drives, without_sessions }
import ./lab { is_refused, new_lab, running_lab, signed_lab }

test "a signing needs a researcher, a version, a form and someone who hasn't left" with scenarios {
  with_server(() => {
    lab = running_lab()
    for version in [0, 2] {
      expect is_refused(lab.sign("p1", version), 400, "unknown_version")
    }

    for forms in ["[]", `["waiver"]`] { expect lab.sign("p1", 1, forms).status() == 400 }
    expect lab.sign("P1", 1).status() == 404
    path = "{lab.study}/participants/p1"
    expect lab.cy.post("{path}/signings", `{"version":1,"forms":["payment"]}`).status() == 403
    expect lab.bo.get(path).status() == 404

    _ = lab.sign("p1", 1)
    lab.leave("p1")
    expect is_refused(lab.sign("p1", 1), 409, "has_left")
  })
}

test "a signing covers just the forms that it names, on the date that's asked about"
    with scenarios {
  with_server(() => {
    lab = running_lab()
    _ = lab.file(1, paying(5_500))
    _ = lab.vote(lab.cy, 2, 1)
    path = "{lab.study}/participants/p1"

    _ = lab.sign("p1", 1, `["payment"]`)
    expect lab.bo.get(path).json_at("must_sign") == `["sessions","distractions"]`
    _ = lab.sign("p1", 1, `["sessions","distractions"]`)
    expect lab.bo.get(path).json_at("may_take_part") == "true"

    tomorrow = lab.bo.get("{path}?on={on_day(1)}")
    expect tomorrow.int_at("version") == 2 and tomorrow.json_at("must_sign") == `["payment"]`
    expect tomorrow.json_at("may_take_part") == "false" and tomorrow.json_at("has_left") == "false"

    lab.leave("p1")
    expect lab.bo.get(path).json_at("has_left") == "true"
  })
}

test "those still in a study sign again just the forms that have changed" with scenarios {
  with_server(() => {
    lab = running_lab()
    for code in ["p1", "p2", "p3"] { expect lab.sign(code, 1).status() == 204 }
    for _ in 0..2 { lab.leave("p3") }

    _ = lab.file(1, paying(5_500))
    _ = lab.vote(lab.cy, 2, 1)
    _ = lab.sign("p1", 2, `["payment"]`)

    expect lab.due(0) == "[]"
    expect lab.due(1) == `[{"code":"p2","version":2,"must_sign":["payment"]}]`
    move_clock(24h)
    expect ["p1", "p2", "p3"].map(code => {
      lab.bo.get("{lab.study}/participants/{code}").json_at("may_take_part")
    }) == ["true", "false", "false"]
  })
}

test "before a first version starts, people can sign for it, but can't visit" with scenarios {
  with_server(() => {
    lab = new_lab()
    expect lab.decide(one_drive(), [lab.di, lab.ed], day: 5) == "approved"
    expect is_refused(lab.bo.get("{lab.study}/governing"), 404, "not_approved")
    expect lab.sign("p1", 1, `["sessions","payment"]`).status() == 204
    expect is_refused(lab.check_in("p1", "night"), 409, "not_governing")
    expect is_refused(lab.file_urgent(1, one_drive(90)), 409, "not_governing")
    expect lab.participant("p1", 5).json_at("may_visit") == `["night"]`
  })
}

test "a change to a session is signed for only by those who have yet to have it" with scenarios {
  with_server(() => {
    lab = signed_lab()
    _ = lab.check_in("p1", "a")
    expect lab.file(1, two_drives(a: 61)).json_at("review.forms_to_sign_again") == `["sessions"]`
    expect lab.vote(lab.cy, 2, 1).text_at("status") == "approved"

    move_clock(24h)
    expect lab.due(1)
      == `[{"code":"p2","version":2,"must_sign":["sessions"]},`
        + `{"code":"p3","version":2,"must_sign":["sessions"]}]`
    expect lab.check_in("p1", "b", 2).status() == 201
    expect is_refused(lab.check_in("p2", "b", 2), 409, "consent_due")
  })
}

test "sessions that were signed for in two versions count together, once one has been had"
    with scenarios {
  with_server(() => {
    lab = running_lab(with_drives([("a", 50)]))
    for code in ["p1", "p2"] { _ = lab.sign(code, 1, `["sessions","payment"]`) }
    expect lab.check_in("p1", "a").status() == 201
    expect lab.decide(with_drives([("b", 50)]), [lab.cy], day: 1) == "approved"
    for code in ["p1", "p2"] { _ = lab.sign(code, 2, `["sessions","payment"]`) }
    expect lab.decide(two_drives(50, 50), [lab.di, lab.ed], day: 2) == "approved"

    move_clock(2 * 24h)
    expect lab.consent("p1", 2) == ("[]", "true") and lab.check_in("p1", "b", 3).status() == 201
    expect lab.consent("p2", 2) == (`["sessions"]`, "false")
  })
}

test "a halt leaves nothing to sign for someone who has begun" with scenarios {
  with_server(() => {
    lab = signed_lab()
    _ = lab.check_in("p1", "a")
    _ = lab.file_urgent(1, without_sessions(two_drives()))
    expect lab.consent("p1", 0) == ("[]", "false")
    expect lab.consent("p2", 0) == (`["sessions"]`, "false")
    expect is_refused(lab.check_in("p2", "a", 2), 409, "unknown_session")
  })
}
