import ./samples { on_day }

fn visit_on(day: Int, session: Str) -> Visit {
  Visit { session, version: 1, recorded_by: "ann", at: on_day(day).start_of_day() }
}

fn voiding_on(day: Int) -> Voiding {
  Voiding { by: "ann", at: on_day(day).start_of_day(), reason: "A mistake" }
}

test "setting the clock back doesn't reopen a visit that has a later one" {
  var participant = Participant { visits: [visit_on(0, "a"), visit_on(1, "b")] }
  expect void(edit participant, 1, voiding_on(0)) fails error.Error { status: 409, .. }
  for number in [2, 1] { void(edit participant, number, voiding_on(0)) }
  expect not has_visit(participant.visits)
}
