// Amendments that are written in parallel, and either merge or conflict.
import tasks
import server/scenarios
import ../main { with_server }
import ../samples { driving_for, one_drive, paying, sample_with, two_drives }
import ./lab { is_refused, new_lab, running_lab }

test "a parallel amendment is merged, and routed by what the merge adds up to" with scenarios {
  with_server(() => {
    lab = running_lab()
    _ = lab.file(1, driving_for(115))
    longer_day = sample_with(it => it.sessions["day"][3].minutes = 40)
    expect lab.file(1, longer_day).text_at("status") == "awaiting_chair"

    _ = lab.vote(lab.cy, 2, 1)
    expect lab.status(3) == "awaiting_board"
    expect lab.amendment(3).int_at("review.burden.driving_minutes") == 125
    expect is_refused(lab.vote(lab.cy, 3, 1), 409, "stale_vote")
  })
}

test "an amendment to a field that another has changed has to be proposed again" with scenarios {
  with_server(() => {
    lab = running_lab()
    for cents in [5_100, 5_200] { _ = lab.file(1, paying(cents)) }
    _ = lab.vote(lab.cy, 2, 1)

    conflicts = `[{"field":"payment.base_cents","version":2,"amendment":2}]`
    expect lab.status(3) == "conflict"
    expect lab.amendment(3).json_at("conflicts") == conflicts
    expect is_refused(lab.vote(lab.cy, 3, 2), 409, "conflict")

    late = lab.file(1, paying(5_300))
    expect is_refused(late, 409, "conflict") and late.json_at("conflicts") == conflicts

    expect is_refused(lab.withdraw(lab.cy, 3), 403, "not_researcher")
    expect lab.withdraw(lab.bo, 3).text_at("status") == "withdrawn"
    expect lab.file(2, paying(5_200)).text_at("status") == "awaiting_chair"
  })
}

test "a second first proposal conflicts once the board has approved the other" with scenarios {
  with_server(() => {
    lab = new_lab()
    for minutes in [100, 120] { _ = lab.file(0, one_drive(minutes)) }
    for voter in [lab.di, lab.ed] { _ = lab.vote(voter, 1, 0) }

    second = lab.amendment(2)
    expect second.text_at("status") == "conflict" and second.json_at("review") == "null"
    expect second.json_at("conflicts") == "[]" and second.json_at("changed_fields") == "[]"
    expect is_refused(lab.vote(lab.cy, 2, 1), 409, "conflict")

    withdrawn = lab.withdraw(lab.bo, 2)
    expect withdrawn.json_at("version") == "null" and withdrawn.text_at("closed.by") == "bo"
    expect not withdrawn.json_at("closed").contains("route")
  })
}

test "an amendment that doesn't fit with a parallel one takes no votes" with scenarios {
  with_server(() => {
    lab = running_lab()
    _ = lab.file(1, sample_with(it => it.recruitment.min_age = 50))
    _ = lab.file(1, sample_with(it => it.recruitment.max_age = 40))
    for voter in [lab.di, lab.ed] { _ = lab.vote(voter, 2, 1) }

    expect lab.status(3) == "flawed_merge"
    expect is_refused(lab.vote(lab.di, 3, 2), 409, "flawed_merge")
  })
}

test "of two rival amendments that are approved at once, only one takes effect" with scenarios {
  with_server(() => {
    lab = running_lab()
    _ = lab.file(1, paying(9_000))
    _ = lab.file(1, paying(5_100))
    _ = lab.vote(lab.di, 2, 1)
    statuses = simulate(only: [], () => tasks.map_index(2, i => {
      lab.vote(if i == 0 { lab.ed } else { lab.cy }, 2 + i, 1).status()
    }))

    expect statuses.sorted() == [200, 409]
    expect lab.latest_version() == 2
  })
}

test "two small amendments that are approved at once can't cross a limit together" with scenarios {
  with_server(() => {
    lab = running_lab()
    _ = lab.file(1, driving_for(115))
    _ = lab.file(1, sample_with(it => it.sessions["day"][3].minutes = 40))
    codes = simulate(only: [], () => tasks.map_index(2, i => lab.vote(lab.cy, 2 + i, 1).status()))

    expect codes.sorted() == [200, 409]
    for i, code in codes {
      expect lab.status(2 + i) == if code == 200 { "approved" } else { "awaiting_board" }
    }
  })
}

test "an amendment conflicts with an urgent cut that matches the version it's based on"
    with scenarios {
  with_server(() => {
    lab = running_lab(one_drive())
    _ = lab.decide(one_drive(90), [lab.cy], day: 30)
    expect lab.file(2, one_drive(110)).text_at("status") == "awaiting_chair"
    expect lab.file_urgent(1, one_drive(90)).int_at("version") == 3

    conflicts = `[{"field":"sessions.night","version":3,"amendment":4}]`
    expect lab.status(3) == "conflict" and lab.amendment(3).json_at("conflicts") == conflicts
    expect is_refused(lab.vote(lab.cy, 3, 3), 409, "conflict")
    expect lab.periods() == [(3, 0, one_drive(90))]

    late = lab.file(2, one_drive(110))
    expect is_refused(late, 409, "conflict") and late.json_at("conflicts") == conflicts
    expect lab.file(3, one_drive(110)).status() == 201
    expect lab.file(2, one_drive(90, 5_500)).status() == 201
  })
}

test "an amendment doesn't conflict with an urgent cut to another session" with scenarios {
  with_server(() => {
    lab = running_lab(two_drives())
    _ = lab.decide(two_drives(a: 55), [lab.cy], day: 30)
    _ = lab.file(2, two_drives(55, 42))
    _ = lab.file_urgent(1, two_drives(a: 55))
    expect lab.vote(lab.cy, 3, 3).text_at("status") == "approved"
    expect lab.periods() == [(3, 0, two_drives(a: 55)), (4, 1, two_drives(55, 42))]
  })
}

test "an approval that races an urgent cut to the same field leaves the cut in force"
    with scenarios {
  with_server(() => {
    lab = running_lab(one_drive())
    _ = lab.decide(one_drive(90), [lab.cy], day: 30)
    _ = lab.file(2, one_drive(110))
    codes = simulate(only: [], () => tasks.map_index(3, i => {
      reply = if i == 0 { lab.file_urgent(1, one_drive(90)) } else { lab.vote(lab.cy, 3, 1 + i) }
      reply.status()
    }))

    expect codes[0] == 201 and codes[2] == 409
    expect lab.status(3) == if codes[1] == 200 { "displaced" } else { "conflict" }
    expect lab.periods().map(it => it.2) == [one_drive(90)]
  })
}
