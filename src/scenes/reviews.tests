// Filing an amendment, and how the chair or the board decides it.
import json
import server/scenarios { move_clock }
import ../main { with_server }
import ../samples { driving_for, on_day, one_drive, paying, sample, sample_with }
import ./lab { Draft, give_role, is_refused, new_lab, running_lab, statuses }

test "a study's first proposal goes to the full board, with its burden" with scenarios {
  with_server(() => {
    lab = new_lab()
    filed = lab.file(0, sample())
    expect filed.status() == 201 and filed.body == lab.amendment(1).body
    expect filed.text_at("status") == "awaiting_board" and filed.text_at("author") == "ann"
    expect filed.int_at("review.quorum") == 2
    expect filed.int_at("review.burden.driving_minutes") == 100
    expect filed.int_at("review.burden.longest_stretch_minutes") == 40
    expect lab.amendment(2).status() == 404
  })
}

test "a bad proposal is refused, and so is one from the board" with scenarios {
  with_server(() => {
    lab = new_lab()
    expect is_refused(lab.file(1, sample()), 400, "unknown_base")
    expect is_refused(
      lab.file(0, sample_with(it => it.recruitment.max_age = 5)),
      400,
      "empty_age_range",
    )
    expect is_refused(
      lab.send(lab.cy, Draft { based_on: 0, protocol: sample() }),
      403,
      "not_researcher",
    )
    expect lab.file(-1, sample()).status() == 400
    expect lab.amendment(1).status() == 404
  })
}

test "small amendments go to the chair until together they cross a limit" with scenarios {
  with_server(() => {
    lab = running_lab()
    for number in 2..=3 {
      expect lab.file(number - 1, driving_for(90 + number * 10)).text_at("status")
        == "awaiting_chair"
      expect lab.vote(lab.cy, number, number - 1).text_at("closed.route") == "chair"
    }

    third = lab.file(3, driving_for(121))
    expect third.text_at("status") == "awaiting_board"
    expect third.json_at("review.drift.0")
      == `{"measure":"driving_minutes","baseline":100,"proposed":121,"limit":20,"crossed":true}`
    expect third.json_at("review.forms_to_sign_again") == `["sessions"]`
    expect lab.vote(lab.cy, 4, 3).text_at("status") == "awaiting_board"
    expect lab.vote(lab.di, 4, 3).text_at("closed.route") == "board"

    expect lab.baseline_version() == 4
    expect lab.file(4, driving_for(130)).text_at("status") == "awaiting_chair"
  })
}

test "a reviewer sees what changes, when it would start, and the votes so far" with scenarios {
  with_server(() => {
    lab = running_lab()
    filed =
      lab.send(lab.ann, Draft { based_on: 1, protocol: paying(5_500), not_before: on_day(19) })
    expect filed.json_at("changed_fields") == `["payment.base_cents"]`
    expect filed.text_at("review.starts_on") == "2027-03-20"
    expect lab.vote(lab.cy, 2, 1, "refer").text_at("status") == "awaiting_board"

    ballot = `{"decision":"reject","onto":1,"comment":"Too much"}`
    voted = lab.di.post("{lab.study}/amendments/2/votes", ballot)
    expect (voted.int_at("review.approvals"), voted.int_at("review.rejections")) == (0, 1)
    expect voted.text_at("votes.1.voter") == "di" and voted.text_at("votes.1.comment") == "Too much"
  })
}

test "a vote's comment has at most 2,000 bytes" with scenarios {
  with_server(() => {
    lab = running_lab(one_drive())
    _ = lab.file(1, one_drive(130))
    for (comment, status, votes) in [
      ("é".repeat(1_000) + "e", 400, 0),
      ("é".repeat(1_000), 200, 1),
    ] {
      ballot = json.object().put("decision", "approve").put("onto", 1).put("comment", comment)
      expect lab.di.post("{lab.study}/amendments/2/votes", ballot.finish()).status() == status
      expect lab.amendment(2).int_at("votes.size") == votes
    }
  })
}

test "only those on the board now vote, and not on their own amendments" with scenarios {
  with_server(() => {
    lab = running_lab()
    _ = lab.file(1, driving_for(130))
    expect is_refused(lab.vote(lab.bo, 2, 1), 403, "not_on_board")
    expect is_refused(lab.vote(lab.office, 2, 1), 403, "no_role")
    _ = lab.vote(lab.di, 2, 1)

    _ = give_role(lab.office, "di", "researcher")
    _ = give_role(lab.office, "ann", "reviewer")
    expect is_refused(lab.vote(lab.ann, 2, 1), 403, "own_amendment")
    expect lab.vote(lab.ed, 2, 1).int_at("review.approvals") == 1
    expect lab.amendment(2).text_at("votes.0.voter") == "di"
  })
}

test "the agenda has every study's open amendments, oldest first" with scenarios {
  with_server(() => {
    lab = running_lab()
    other = lab.bo.post("/studies", `{"title":"Fatigue"}`).text_at("id")
    _ = lab.bo.post("/studies/{other}/amendments", json.encode(Draft {
      based_on: 0,
      protocol: sample(),
    }))

    move_clock(1h)
    for cents in [5_100, 5_200] { _ = lab.file(1, paying(cents)) }
    _ = lab.vote(lab.cy, 2, 1, "reject")

    expect statuses(lab.cy.get("/agenda")) == ["awaiting_board", "awaiting_chair"]
    expect lab.cy.get("/agenda").text_at("items.0.study") == other
    expect statuses(lab.cy.get("{lab.study}/amendments"))
      == ["approved", "rejected", "awaiting_chair"]
  })
}
