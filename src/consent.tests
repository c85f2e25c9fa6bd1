import ./history { Proposal }
import ./samples {
  driving_for, march, paying, sample, sample_with, two_drives, visit_for, voided, with_drives,
}

fn outdated_by(change: fn(edit Protocol)) -> List<Form> {
  outdated_forms(sample(), sample_with(change))
}

expect outdated_by(it => it.sessions["day"][2].minutes = 20) == [:sessions]
expect outdated_by(it => it.distractions["texting"].intensity = 1) == [:distractions]
expect outdated_by(it => it.payment.bonus_cents = 0) == [:payment]
expect outdated_by(it => it.recruitment.participants = 80).is_empty()
expect outdated_by(it => it.distractions.clear()).is_empty()

// Version 1 is the sample, and version 2 pays more.
fn due_after(signed: [(Size, Form)], current: Protocol) -> List<Form> {
  var history = History.new()
  history.approve(Proposal { based_on: 0, protocol: sample() }, 1, :board, march(1))
  history.approve(Proposal { based_on: 1, protocol: paying(5_500) }, 2, :chair, march(1))
  signings = signed.map(((version, form)) => {
    Signing { version, forms: Set.of([form]), recorded_by: "ann", at: Moment.epoch() }
  })

  forms_due(Participant { signings }, history, current)
}

test "a form is due until it's signed for a version in which it says the same" {
  expect due_after([], sample()) == [:sessions, :distractions, :payment]
  expect due_after([(1, :sessions), (1, :payment)], sample()) == [:distractions]
  expect due_after([(1, :sessions), (1, :payment)], paying(5_500)) == [:distractions, :payment]
  expect due_after([(2, :sessions), (2, :distractions), (2, :payment)], sample()) == [:payment]
}

test "signing ahead leaves today's consent in place" {
  current = each(sample(), paying(5_500))
  expect due_after([(1, :sessions), (1, :distractions), (1, :payment), (2, :payment)], current)
    .is_empty()
}

// They've signed every form for `two_drives()`.
fn due_after_visits(visits: List<Visit>, current: Protocol) -> List<Form> {
  var history = History.new()
  history.approve(Proposal { based_on: 0, protocol: two_drives() }, 1, :board, march(1))
  signing = Signing { version: 1, forms: Set.of(Form.all), recorded_by: "ann", at: Moment.epoch() }
  forms_due(Participant { signings: [signing], visits }, history, current)
}

test "the sessions that someone has had are left out of both versions" {
  had_a = [visit_for("a")]
  expect due_after_visits(had_a, two_drives(a: 61)).is_empty()
  expect due_after_visits(had_a, with_drives([("b", 40)])).is_empty()
  expect due_after_visits(had_a, two_drives(b: 39)) == [:sessions]
  expect due_after_visits(had_a, with_drives([("b", 40), ("c", 1)])) == [:sessions]
  expect due_after_visits([visit_for("c")], with_drives([("b", 40)])) == [:sessions]
}

test "someone who has had every session signs nothing, unless their visit is void" {
  var only_a = with_drives([("a", 60)])
  only_a.payment.base_cents += 1
  expect due_after_visits([visit_for("a")], only_a).is_empty()
  expect due_after_visits([voided(visit_for("a"))], only_a) == [:sessions, :payment]
}
