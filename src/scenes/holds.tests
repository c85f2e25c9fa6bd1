// The five holds, which send a small amendment to the board.
import tasks
import server/scenarios { move_clock }
import ../main { with_server }
import ../samples {
  drive, edited, night_study, one_drive, paying, sample, with_children, without_sessions,
}
import ./lab { add_study, lab_with_raise, running_lab, statuses }

// ## Unreviewed cut

test "the chair can't undo a cut that the board has yet to review" with scenarios {
  with_server(() => {
    lab = running_lab(night_study())
    expect lab.file(1, night_study(cents: 6_100)).text_at("status") == "awaiting_chair"
    cut = lab.file_urgent(1, edited(night_study(), it => it.sessions["night"] = [drive(50)]))
    expect cut.text_at("status") == "awaiting_board"
    expect lab.file(2, night_study()).text_at("status") == "awaiting_board"
    expect lab.vote(lab.cy, 4, 2).text_at("status") == "awaiting_board"

    // Another study's amendment isn't held up.
    other = lab.on_study(add_study(lab.bo, "Fatigue"))
    _ = other.decide(sample(), [lab.di, lab.ed])
    _ = other.file(1, paying(5_100))
    expect statuses(lab.cy.get("/agenda"))
      == ["awaiting_board", "awaiting_board", "awaiting_board", "awaiting_chair"]
    expect statuses(lab.cy.get("{lab.study}/amendments"))
      == ["approved", "awaiting_board", "awaiting_board", "awaiting_board"]

    for voter in [lab.di, lab.ed] { _ = lab.vote(voter, 3, 1, "reject") }
    expect lab.status(4) == "awaiting_chair"
    expect lab.status(2) == "awaiting_board"  // It merges into the cut, which is past the limits.
  })
}

test "an amendment that was filed before a cut is held once the chair refers that cut"
    with scenarios {
  with_server(() => {
    lab = running_lab(night_study())
    _ = lab.file(1, night_study(cents: 6_100))
    _ = lab.file_urgent(1, night_study(49))
    expect lab.status(2) == "awaiting_chair"
    _ = lab.vote(lab.cy, 3, 1, "refer")
    expect lab.status(2) == "awaiting_board"

    for voter in [lab.di, lab.ed] { _ = lab.vote(voter, 3, 1) }
    expect lab.vote(lab.cy, 2, 2).text_at("closed.route") == "chair"
  })
}

test "a cancellation is held while a cut awaits the board" with scenarios {
  with_server(() => {
    lab = lab_with_raise()
    _ = lab.file_urgent(1, one_drive(99))
    expect lab.cancel().text_at("status") == "awaiting_chair"
    _ = lab.vote(lab.cy, 3, 1, "refer")
    expect lab.vote(lab.cy, 4, 4).text_at("status") == "awaiting_board"
  })
}

// ## Overtaken board

test "once a cut has come before the board's version, the board takes the next amendment"
    with scenarios {
  with_server(() => {
    lab = running_lab(night_study())
    _ = lab.decide(night_study(100, 30, 100), [lab.di, lab.ed], day: 150)
    _ = lab.file_urgent(1, night_study(49))
    for voter in [lab.di, lab.ed] { _ = lab.vote(voter, 3, 1, "reject") }
    expect lab.status(3) == "rejected" and lab.latest_version() == 3

    expect lab.file(3, night_study(107, 30, 108)).text_at("status") == "awaiting_board"
    expect lab.vote(lab.cy, 4, 3).text_at("status") == "awaiting_board"
    expect lab.vote(lab.di, 4, 3).text_at("status") == "approved"
    expect lab.file(4, night_study(107, 30, 108, 6_100)).text_at("status") == "awaiting_chair"
  })
}

// ## Waiting board version

test "the chair alone can't call off a change that the board approved, however small"
    with scenarios {
  with_server(() => {
    lab = running_lab(one_drive())
    waiting = each(one_drive(50), one_drive(cents: 9_000), one_drive(cents: 6_250))
    expect lab.decide(waiting, [lab.di, lab.ed], day: 180) == "approved"
    expect lab.cancel().text_at("status") == "awaiting_board"
    expect lab.vote(lab.cy, 3, 2).text_at("status") == "awaiting_board"

    expect lab.vote(lab.di, 3, 2).json_at("displaced_amendments") == "[2]"
    expect lab.periods() == [(1, 0, one_drive()), (3, 1, one_drive())]
    expect lab.baseline_version() == 3
  })
}

test "the chair alone can't start the board's change early by calling it off" with scenarios {
  with_server(() => {
    lab = running_lab(one_drive())
    expect lab.decide(with_children(one_drive(115)), [lab.di, lab.ed], day: 180) == "approved"
    expect lab.cancel().text_at("status") == "awaiting_board"
    expect lab.vote(lab.cy, 3, 2).text_at("status") == "awaiting_board"
    expect lab.vote(lab.di, 3, 2).int_at("version") == 3
    expect lab.baseline_version() == 3

    expect lab.file(3, one_drive(110)).text_at("status") == "awaiting_chair"
    expect lab.file(3, with_children(one_drive(110))).text_at("status") == "awaiting_board"
  })
}

test "the chair alone can't call off the board's pause, though that changes no field"
    with scenarios {
  with_server(() => {
    lab = running_lab(one_drive())
    _ = lab.decide(without_sessions(one_drive()), [lab.di, lab.ed], day: 10)
    _ = lab.decide(one_drive(), [lab.di, lab.ed], day: 20)
    filed = lab.cancel()
    expect filed.json_at("changed_fields") == "[]" and filed.text_at("status") == "awaiting_board"
  })
}

test "a cancellation is the chair's again once the board's version has started" with scenarios {
  with_server(() => {
    lab = running_lab(one_drive())
    _ = lab.decide(one_drive(130), [lab.di, lab.ed], day: 1)
    _ = lab.decide(one_drive(130, 5_500), [lab.cy], day: 180)
    move_clock(24h)
    expect lab.cancel().text_at("status") == "awaiting_chair"
    expect lab.vote(lab.cy, 4, 3).json_at("displaced_amendments") == "[3]"
    expect lab.file(4, one_drive(131)).text_at("status") == "awaiting_chair"
  })
}

// ## Rejected cancellation

test "a cancellation goes to the board if it's referred, or the board rejected one like it"
    with scenarios {
  with_server(() => {
    lab = lab_with_raise()
    _ = lab.cancel()
    expect lab.vote(lab.cy, 3, 2, "refer").text_at("status") == "awaiting_board"
    for voter in [lab.di, lab.ed] { _ = lab.vote(voter, 3, 2, "reject") }
    expect lab.status(3) == "rejected" and lab.status(2) == "approved"

    _ = lab.cancel()
    expect lab.vote(lab.cy, 4, 2).text_at("status") == "awaiting_board"
  })
}

test "once the board has rejected a cancellation, it takes the others until it approves a change"
    with scenarios {
  with_server(() => {
    lab = lab_with_raise(10)
    _ = lab.decide(one_drive(), [lab.cy], day: 20)
    _ = (lab.cancel(), lab.cancel(), lab.vote(lab.cy, 4, 3, "refer"))
    expect lab.status(5) == "awaiting_chair"
    for voter in [lab.di, lab.ed] { _ = lab.vote(voter, 4, 3, "reject") }

    expect lab.vote(lab.cy, 5, 3).text_at("status") == "awaiting_board"
    expect lab.cancel().text_at("status") == "awaiting_board"
    expect lab.decide(one_drive(105), [lab.cy]) == "approved"
    expect lab.cancel().text_at("status") == "awaiting_board"

    expect lab.decide(one_drive(130), [lab.di, lab.ed]) == "approved"
    _ = lab.decide(one_drive(130, 5_100), [lab.cy], day: 30)
    move_clock(20 * 24h)
    expect lab.cancel().text_at("status") == "awaiting_chair"
  })
}

// ## Rejected field

test "a field that the board rejected a change to is the board's, until it approves one"
    with scenarios {
  with_server(() => {
    lab = running_lab(night_study())
    _ = lab.decide(night_study(cents: 5_000), [lab.cy], "refer")
    for voter in [lab.di, lab.ed] { _ = lab.vote(voter, 2, 1, "reject") }

    expect lab.file(1, night_study(cents: 5_001)).text_at("status") == "awaiting_board"
    larger = edited(night_study(), it => it.recruitment.participants = 44)
    expect lab.file(1, larger).text_at("status") == "awaiting_chair"

    for voter in [lab.di, lab.ed] { _ = lab.vote(voter, 3, 1) }
    expect lab.status(3) == "approved"
    expect lab.file(2, night_study(cents: 5_100)).text_at("status") == "awaiting_chair"
  })
}

test "of the board's rejection and the chair's approval that race, only one decides"
    with scenarios {
  with_server(() => {
    lab = running_lab()
    for cents in [1_000, 4_900] { _ = lab.file(1, paying(cents)) }
    _ = lab.vote(lab.di, 2, 1, "reject")
    _ = simulate(only: [], () => tasks.map_index(2, i => {
      if i == 0 {
        lab.vote(lab.ed, 2, 1, "reject").status()
      } else {
        lab.vote(lab.cy, 3, 1).status()
      }
    }))

    found = [2, 3].map(number => lab.status(number))
    expect found == ["rejected", "awaiting_board"] or found == ["conflict", "approved"]
  })
}
