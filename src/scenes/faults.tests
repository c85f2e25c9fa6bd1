// What survives crashes, power losses and disk faults.
import server/scenarios { power_loss, start }
import ../main { with_server }
import ../samples { driving_for, paying }
import ./lab { lab_with_raise, running_lab, signed_lab, statuses }

// This runs many times, each with a crash, a power loss or a disk fault at another point.
test "whatever fails, an approval and its version are saved together, and once" with scenarios {
  with_server(() => {
    lab = running_lab()
    _ = lab.file(1, paying(5_500))
    chair = lab.cy.with_header("idempotency-key", "vote")
    reply = simulate(() => lab.vote(chair, 2, 1))

    is_approved = lab.status(2) == "approved"
    expect is_approved or reply.end is not :status(200)
    expect lab.latest_version() == if is_approved { 2 } else { 1 }

    expect lab.vote(chair, 2, 1).int_at("version") == 2
    expect lab.latest_version() == 2
  })
}

test "whatever fails, a visit and its place are saved together, and once" with scenarios {
  with_server(() => {
    lab = signed_lab()
    bo = lab.bo.with_header("idempotency-key", "visit")
    reply = simulate(() => lab.check_in("p1", "a", by: bo))

    visits = lab.participant("p1", 0).int_at("visits.size")
    expect visits == 1 or reply.end is not :status(201)
    expect lab.places_taken() == visits

    expect lab.check_in("p1", "a", by: bo).int_at("number") == 1
    expect lab.places_taken() == 1
  })
}

test "a study's whole record outlasts a power loss" with scenarios {
  with_server(() => {
    lab = running_lab()
    _ = lab.sign("p1", 1)
    _ = (lab.check_in("p1", "night"), lab.void("p1", 1))
    expect lab.check_in("p1", "day").int_at("number") == 2
    _ = lab.file_urgent(1, driving_for(70))
    _ = lab.vote(lab.di, 2, 1)
    paths = ["", "/amendments/2", "/versions/2", "/timeline", "/consent-due", "/participants/p1"]
    before = paths.map(path => lab.ann.get("{lab.study}{path}").body)

    power_loss()
    start([])
    expect paths.map(path => lab.ann.get("{lab.study}{path}").body) == before
  })
}

test "cancellations outlast a power loss, whether they're open or approved" with scenarios {
  with_server(() => {
    lab = lab_with_raise()
    _ = (lab.cancel(), lab.cancel(), lab.vote(lab.cy, 3, 2), lab.cancel())
    power_loss()
    start([])
    expect statuses(lab.cy.get("{lab.study}/amendments"))
      == ["approved", "displaced", "approved", "outdated", "awaiting_chair"]
  })
}
