// Consent forms, and who has to sign which of them again.
import ./attendance { Visit, has_begun, has_had, has_visit, sessions_had }
import ./history { History }
import ./protocol { Name, Protocol }

// Each form describes one part of the protocol. None describes recruitment, which doesn't change
// what happens to someone who has already joined.
pub type Form = sessions | distractions | payment

fn is_needed(form: Form, study: Protocol) -> Bool {
  form is not :distractions or not study.distractions.is_empty()
}

// The sessions in `had` are over, so a change to them doesn't matter.
fn says_the_same(form: Form, a: Protocol, b: Protocol, had: Set<Name> = Set()) -> Bool {
  match form {
    :sessions => a.sessions.all((name, it) => had.has(name) or b.sessions.get(name) == it)
      and b.sessions.all((name, _) => had.has(name) or a.sessions.has(name))
    :distractions => a.distractions == b.distractions
    :payment => a.payment == b.payment
  }
}

// The forms that someone who signed for `signed` has to sign again to take part under `current`.
pub fn outdated_forms(signed: Protocol, current: Protocol) -> List<Form> {
  claim lists_what_changed(result, signed, current)

  Form.all.filter(form => is_needed(form, current) and not says_the_same(form, signed, current))
}

pub spec fn lists_what_changed(forms: [Form], signed: Protocol, current: Protocol) -> Bool {
  forms.has(:sessions) == (signed.sessions != current.sessions)
    and forms.has(:payment) == (signed.payment != current.payment)
    and forms.has(:distractions)
      == (current.distractions.size > 0 and signed.distractions != current.distractions)
}

// The forms were those of `version`. `recorded_by` is a researcher's account id.
pub data Signing { version: Size, forms: Set<Form>, recorded_by: Text, at: Moment }

// Earlier signings are kept, so signing ahead for the next version leaves today's consent in place.
// A visit's number is its place in `visits`, from 1.
pub data Participant {
  signings: List<Signing> = [],
  has_left: Bool = false,
  visits: List<Visit> = [],
}

// Whether they've had a visit, and `current` has no session left for them.
pub fn Participant.is_done_with(self, current: Protocol) -> Bool {
  claim result == has_finished(self, current)

  had = sessions_had(@visits)
  has_visit(@visits) and current.sessions.all((name, _) => had.has(name))
}

pub spec fn has_finished(participant: Participant, current: Protocol) -> Bool {
  has_begun(participant.visits)
    and every name, _ in current.sessions { has_had(participant.visits, name) }
}

// The forms that a participant has yet to sign, to take part under `current`.
pub fn forms_due(participant: Participant, history: History, current: Protocol) -> List<Form> {
  require every signing in participant.signings { 1 <= signing.version <= history.versions.size }
  claim every form: Form {
    result.has(form) == is_due(form, participant, history, current)
  }

  if participant.is_done_with(current) { return [] }
  had = sessions_had(participant.visits)
  Form.all.filter(form => {
    is_needed(form, current) and not participant.signings.any(signing => {
      signing.forms.has(form)
        and says_the_same(form, history.version(signing.version).protocol, current, had)
    })
  })
}

pub spec fn is_due(
  form: Form,
  participant: Participant,
  history: History,
  current: Protocol,
) -> Bool {
  not has_finished(participant, current) and is_unsigned(form, participant, history, current)
}

spec fn is_unsigned(
  form: Form,
  participant: Participant,
  history: History,
  current: Protocol,
) -> Bool {
  match form {
    :sessions =>
      not has_signed(participant, history, form, it => has_same_left(participant, it, current))
    :payment => not has_signed(participant, history, form, it => it.payment == current.payment)
    :distractions => current.distractions.size > 0
      and not has_signed(participant, history, form, it => it.distractions == current.distractions)
  }
}

spec fn has_same_left(participant: Participant, a: Protocol, b: Protocol) -> Bool {
  every name: Name {
    has_had(participant.visits, name) or a.sessions.get(name) == b.sessions.get(name)
  }
}

// Someone who has finished has no form due, but that doesn't mean that they've consented.
pub spec fn has_consented(participant: Participant, history: History, current: Protocol) -> Bool {
  not is_unsigned(:sessions, participant, history, current)
    and not is_unsigned(:distractions, participant, history, current)
    and not is_unsigned(:payment, participant, history, current)
}

// What a reviewer is told is enough. Someone who had consented to one version, and signs the listed
// forms for another, has consented to that one too.
pub proof fn signing_again_is_enough(
  participant: Participant,
  later: Participant,
  history: History,
  was: Protocol,
  signing: Signing,
) {
  require has_consented(participant, history, was), later.signings.has(signing)
  require every earlier in participant.signings { later.signings.has(earlier) }
  require every name: Name {
    if has_had(participant.visits, name) { has_had(later.visits, name) }
  }

  claim if history.versions.get(signing.version - 1) is some(version)
      and outdated_forms(was, version.protocol).all(form => signing.forms.has(form)) {
    has_consented(later, history, version.protocol)
  }
}

spec fn has_signed(
  participant: Participant,
  history: History,
  form: Form,
  fits: fn(Protocol) -> Bool,
) -> Bool {
  any signing in participant.signings {
    signing.forms.has(form)
      and history.versions.get(signing.version - 1) is some(version)
      and fits(version.protocol)
  }
}
