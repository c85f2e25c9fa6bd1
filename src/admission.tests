import ./samples { march, visit_for, voiding_on }

test "setting the clock back doesn't reopen a visit that has a later one" {
  var participant = Participant { visits: [visit_for("a", march(1)), visit_for("b", march(2))] }
  expect void(edit participant, 1, voiding_on(march(1))) fails error.Error { status: 409, .. }
  for number in [2, 1] { void(edit participant, number, voiding_on(march(1))) }
  expect not has_visit(participant.visits)
}
