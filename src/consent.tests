import ./history { Proposal }
import ./samples { driving_for, march, paying, sample, sample_with }

fn outdated_by(change: fn(edit Protocol)) -> List<Form> {
  outdated_forms(sample(), sample_with(change))
}

expect outdated_by(it => it.sessions["day"][2].minutes = 20) == [:sessions]
expect outdated_by(it => it.distractions["texting"].intensity = 1) == [:distractions]
expect outdated_by(it => it.payment.bonus_cents = 0) == [:payment]
expect outdated_by(it => it.recruitment.participants = 80).is_empty()
expect outdated_by(it => it.distractions.clear()).is_empty()

// Version 1 is the sample, and version 2 pays more.
fn due_after(signed: [(Size, Form)], current: Protocol) -> List<Form> {
  var history = History.new()
  history.approve(Proposal { based_on: 0, protocol: sample() }, 1, :board, march(1))
  history.approve(Proposal { based_on: 1, protocol: paying(5_500) }, 2, :chair, march(1))
  signings = signed.map(((version, form)) => {
    Signing { version, forms: Set.of([form]), recorded_by: "ann", at: Moment.epoch() }
  })

  forms_due(Participant { signings }, history, current)
}

test "a form is due until it's signed for a version in which it says the same" {
  expect due_after([], sample()) == [:sessions, :distractions, :payment]
  expect due_after([(1, :sessions), (1, :payment)], sample()) == [:distractions]
  expect due_after([(1, :sessions), (1, :payment)], paying(5_500)) == [:distractions, :payment]
  expect due_after([(2, :sessions), (2, :distractions), (2, :payment)], sample()) == [:payment]
}

test "signing ahead leaves today's consent in place" {
  current = each(sample(), paying(5_500))
  expect due_after([(1, :sessions), (1, :distractions), (1, :payment), (2, :payment)], current)
    .is_empty()
}
