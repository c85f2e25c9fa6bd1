// Urgent changes, which are also called cuts.
import json
import tasks
import server/scenarios { move_clock }
import ../main { with_server }
import ../protocol { Protocol }
import ../samples {
  drive, driving_for, edited, night_study, on_day, one_drive, paying, sample, sample_with, task,
  with_children, without_sessions,
}
import ./lab { Draft, Lab, is_refused, running_lab }

// ## Taking effect, and the later review

test "an urgent reduction governs at once, displaces what was waiting, and is then reviewed"
    with scenarios {
  with_server(() => {
    lab = running_lab()
    _ = lab.send(lab.ann, Draft { based_on: 1, protocol: driving_for(110), not_before: on_day(19) })
    _ = lab.vote(lab.cy, 2, 1)
    move_clock(24h)
    expect is_refused(lab.file_urgent(1, driving_for(101)), 409, "not_a_reduction")
    expect is_refused(lab.file_urgent(2, driving_for(70)), 409, "not_governing")

    cut = lab.file_urgent(1, driving_for(70))
    expect cut.int_at("version") == 3 and cut.json_at("displaced_amendments") == "[2]"
    expect cut.text_at("status") == "awaiting_board" and cut.json_at("conflicts") == "[]"
    expect cut.text_at("review.starts_on") == "2027-03-02"
    expect lab.status(2) == "displaced"
    expect [0, 1, 19].map(day => lab.governing(day)) == [1, 3, 3]
    expect lab.cy.get("/agenda").json_at("items.0.urgent") == "true"

    _ = lab.vote(lab.di, 3, 1)
    expect lab.vote(lab.ed, 3, 1).text_at("status") == "approved"
    expect lab.baseline_version() == 3
  })
}

test "a cut that the board approves late is the baseline, and the chair's newer version stays"
    with scenarios {
  with_server(() => {
    lab = running_lab(one_drive())
    expect lab.file_urgent(1, one_drive(90)).int_at("version") == 2
    expect lab.decide(one_drive(115), [lab.cy]) == "approved"
    _ = lab.vote(lab.cy, 2, 1, "refer")
    for voter in [lab.di, lab.ed] { _ = lab.vote(voter, 2, 1) }

    expect lab.status(2) == "approved" and lab.baseline_version() == 2
    expect lab.periods() == [(2, 0, one_drive(90)), (3, 1, one_drive(115))]
    expect lab.file(3, one_drive(115, 5_100)).text_at("status") == "awaiting_board"
  })
}

test "an approval, a withdrawal and an urgent cut that race leave the cut in force" with scenarios {
  with_server(() => {
    lab = running_lab()
    _ = lab.file(1, paying(5_500))
    codes = simulate(only: [], () => tasks.map_index(3, i => match i {
      0 => lab.vote(lab.cy, 2, 1).status()
      1 => lab.withdraw(lab.ann, 2).status()
      else => lab.file_urgent(1, driving_for(90)).status()
    }))

    expect codes == [200, 409, 201] or codes == [409, 200, 201]
    (status, cut, next) = if codes[0] == 200 { ("approved", 3, 4) } else { ("withdrawn", 2, 2) }
    expect lab.status(2) == status
    expect lab.amendment(3).int_at("version") == cut
    expect [0, 1].map(day => lab.governing(day)) == [cut, next]
  })
}

test "a study that has had 1,000 amendments can be halted, and the halt reviewed" with scenarios {
  with_server(() => {
    lab = running_lab()
    for _ in 2..=1_000 { expect lab.file(1, paying(5_500)).status() == 201 }
    expect lab.file_urgent(1, driving_for(90)).status() == 409

    expect lab.file_urgent(1, without_sessions(sample())).status() == 201
    expect lab.governing(0) == 2
    expect is_refused(lab.file_urgent(2, without_sessions(sample())), 400, "no_change")
    _ = lab.vote(lab.di, 1_001, 1)
    expect lab.vote(lab.ed, 1_001, 1).text_at("status") == "approved"
  })
}

// ## What counts as a reduction

test "an urgent change can't take away more rest than work" with scenarios {
  with_server(() => {
    lab = running_lab(night_study())
    for refused in [night_study(49, 10), night_study(49, 28), night_study(50, 60)] {
      expect is_refused(lab.file_urgent(1, refused), 409, "not_a_reduction")
    }

    expect lab.file_urgent(1, night_study(49, 29)).status() == 201
  })
}

test "an urgent change can't take away rest that a waiting version adds" with scenarios {
  with_server(() => {
    lab = running_lab(night_study())
    _ = lab.decide(night_study(50, 40), [lab.cy])
    expect is_refused(lab.file_urgent(1, night_study(49)), 409, "undoes_reduction")
    expect lab.file_urgent(1, night_study(49, 39)).status() == 201
  })
}

test "a cut that would undo a waiting one is told where" with scenarios {
  with_server(() => {
    lab = running_lab(night_study())
    _ = lab.decide(night_study(45), [lab.cy])
    before = lab.periods()

    refused = lab.file_urgent(1, night_study(49))
    expect is_refused(refused, 409, "undoes_reduction")
    expect refused.json_at("conflicts") == `[{"field":"sessions.night","version":2,"amendment":2}]`
    expect lab.periods() == before and lab.amendment(3).status() == 404
  })
}

// The sample, with these many minutes off its two sessions and its distraction.
fn sample_less(minutes: [Int]) -> Protocol {
  sample_with(it => {
    it.sessions["day"][1].minutes -= minutes[0]
    it.sessions["night"][0].minutes -= minutes[1]
    it.distractions["texting"].minutes -= minutes[2]
  })
}

test "a refused cut lists each field at fault, with the first version that would govern"
    with scenarios {
  // Each field is lighter than in the cut from version 3 on, from version 4 on, or in neither.
  lighter_from = List.filled_by(3, _ => each(3, 4, 5))
  with_server(() => {
    lab = running_lab()
    _ = lab.file(1, paying(1))  // This stays open, so amendments and versions differ in number.
    _ = lab.decide(sample_less([3, 3, 3]), [lab.cy], day: 5)  // Version 3 replaces this.
    for (version, day) in [(3, 5), (4, 10)] {
      minutes = lighter_from.map(first => if first <= version { 2 } else { 0 })
      _ = lab.decide(
        edited(sample_less(minutes), it => it.payment.base_cents += version),
        [lab.cy],
        day: day,
      )
    }

    var expected = List<Text>()
    for i, field in ["sessions.day", "sessions.night", "distractions.texting"] {
      version = lighter_from[i]
      if version <= 4 {
        expected.push(
          json.object()
            .put("field", field)
            .put("version", version)
            .put("amendment", version + 1)
            .finish()
        )
      }
    }

    cut = lab.file_urgent(1, sample_less([1, 1, 1]))
    expect cut.status() == if expected.is_empty() { 201 } else { 409 }
    expect cut.json_at("conflicts") == "[{expected.join(",")}]"
  })
}

// ## Carrying pay and recruitment forward

fn for_adults(study: Protocol) -> Protocol {
  edited(study, it => {
    it.recruitment.min_age = 18
    it.recruitment.vulnerable_groups.clear()
  })
}

test "an urgent cut carries forward the pay and recruitment that the board approved"
    with scenarios {
  with_server(() => {
    lab = running_lab(night_study())
    expect lab.decide(for_adults(night_study(cents: 9_000)), [lab.di, lab.ed]) == "approved"
    cut = lab.file_urgent(1, night_study(49))
    expect lab.periods()
      == [(3, 0, night_study(49)), (4, 1, for_adults(night_study(49, cents: 9_000)))]
    expect cut.int_at("version") == 3 and cut.json_at("displaced_amendments") == "[]"
    expect lab.status(2) == "approved"

    carried = lab.version(4)
    expect carried.text_at("basis") == "carried"
    expect (carried.int_at("amendment"), carried.int_at("baseline_version")) == (3, 2)

    for voter in [lab.di, lab.ed] { _ = lab.vote(voter, 3, 1) }
    expect lab.status(3) == "approved" and lab.baseline_version() == 3
    expect lab.file(4, night_study(49, cents: 6_001)).text_at("status") == "awaiting_board"
  })
}

test "a cut carries each change of pay to its date, and so does a halt after it" with scenarios {
  with_server(() => {
    lab = running_lab(night_study())
    _ = lab.decide(night_study(cents: 6_500), [lab.cy], day: 10)
    _ = lab.decide(night_study(55, cents: 6_500), [lab.cy], day: 15)
    _ = lab.decide(night_study(55, cents: 7_000), [lab.cy], day: 20)

    cut = lab.file_urgent(1, night_study(49))
    expect lab.periods() == [
      (5, 0, night_study(49)),
      (6, 10, night_study(49, cents: 6_500)),
      (7, 20, night_study(49, cents: 7_000)),
    ]
    expect cut.text_at("status") == "awaiting_chair"
      and cut.json_at("displaced_amendments") == "[3]"
    expect [2, 3, 4].map(number => lab.status(number)) == ["approved", "displaced", "approved"]

    halt = lab.file_urgent(5, without_sessions(night_study()))
    expect lab.periods() == [
      (8, 0, without_sessions(night_study())),
      (9, 10, without_sessions(night_study(cents: 6_500))),
      (10, 20, without_sessions(night_study(cents: 7_000))),
    ]
    expect halt.json_at("displaced_amendments") == "[]"
    _ = lab.vote(lab.cy, 5, 1)
    expect [2, 3, 4, 5].map(number => lab.status(number))
      == ["approved", "displaced", "approved", "approved"]
  })
}

test "an amendment to pay that a cut carried has to be filed again" with scenarios {
  with_server(() => {
    lab = running_lab(one_drive())
    expect lab.decide(one_drive(cents: 5_500), [lab.cy], day: 10) == "approved"
    _ = lab.file(2, one_drive(cents: 5_600))
    expect lab.file_urgent(1, one_drive(99)).int_at("version") == 3
    expect lab.periods() == [(3, 0, one_drive(99)), (4, 10, one_drive(99, 5_500))]

    expect lab.status(3) == "conflict"
    expect lab.amendment(3).json_at("conflicts")
      == `[{"field":"payment.base_cents","version":3,"amendment":4}]`

    expect lab.decide(one_drive(99, 5_600), [lab.cy]) == "approved"
    expect [9, 10].map(day => lab.governing(day)) == [3, 5]
    expect lab.periods() == [(3, 0, one_drive(99)), (5, 10, one_drive(99, 5_600))]
  })
}

// ## Safeguards

fn with_screening(study: Protocol) -> Protocol {
  edited(study, it => it.sessions["screening"] = [drive(10)])
}

fn from_age(min_age: Int, study: Protocol) -> Protocol {
  edited(study, it => it.recruitment.min_age = min_age)
}

// The board has approved each of `waiting` from day 30.
fn lab_awaiting(waiting: [Protocol]) -> Lab {
  lab = running_lab(one_drive())
  for protocol in waiting {
    expect lab.decide(protocol, [lab.cy], "refer", day: 30) == "awaiting_board"
    number = lab.latest_version() + 1
    for voter in [lab.di, lab.ed] { _ = lab.vote(voter, number, number - 1) }
    expect lab.status(number) == "approved"
  }

  lab
}

test "only a halt drops a session that's waiting along with more vulnerable recruits"
    with scenarios {
  (children, screening) = (with_children(one_drive()), with_screening(one_drive()))
  waiting: List<Protocol> = match each(0..5) {
    0 => [from_age(12, with_children(screening))]
    1 => [from_age(17, screening)]
    2 => [edited(children, it => it.sessions["night"] = [task(10), drive(100)])]
    3 => [children, with_children(screening)]
    else => [screening, with_children(screening)]
  }

  with_server(() => {
    lab = lab_awaiting(waiting)
    before = lab.periods()
    refused = lab.file_urgent(1, one_drive(99))
    expect is_refused(refused, 409, "drops_safeguard") and refused.contains("can still be halted")
    expect lab.periods() == before and lab.amendment(waiting.size + 2).status() == 404

    expect is_refused(lab.file_urgent(1, one_drive(101)), 409, "not_a_reduction")
    expect lab.file_urgent(1, without_sessions(one_drive())).status() == 201
  })
}

test "a cut goes ahead of a new session alone, or of more vulnerable recruits alone"
    with scenarios {
  (waiting, cut, carried) = each(
    (with_screening(one_drive()), 99, false),
    (from_age(21, with_screening(one_drive())), 99, true),
    (with_children(one_drive()), 99, true),
    (with_children(one_drive(60)), 50, true),
  )

  with_server(() => {
    lab = lab_awaiting([waiting])
    if cut == 50 {
      expect is_refused(lab.file_urgent(1, one_drive(99)), 409, "undoes_reduction")
    }

    expect lab.file_urgent(1, one_drive(cut)).status() == 201

    later = Protocol { ..one_drive(cut), recruitment: waiting.recruitment }
    expect lab.periods().last() == if carried { (4, 30, later) } else { (3, 0, later) }
  })
}

test "a safeguard counts only in a period of the timeline that has the new recruits"
    with scenarios {
  with_server(() => {
    (children, screening) = (with_children(one_drive()), with_screening(one_drive()))
    lab = lab_awaiting([with_children(screening), screening])
    expect lab.decide(children, [lab.di, lab.ed], day: 40) == "approved"
    expect lab.file_urgent(1, one_drive(99)).status() == 201
  })
}

test "a cut that would undo a later reduction is told that, before it's told of a safeguard"
    with scenarios {
  with_server(() => {
    lab = lab_awaiting([with_children(with_screening(one_drive()))])
    expect lab.decide(one_drive(60), [lab.di, lab.ed], day: 40) == "approved"
    expect is_refused(lab.file_urgent(1, one_drive(99)), 409, "undoes_reduction")
    expect is_refused(lab.file_urgent(1, one_drive(50)), 409, "drops_safeguard")
  })
}
