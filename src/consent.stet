// Consent forms, and who has to sign which of them again.
import ./history { History }
import ./protocol { Protocol }

// Each form describes one part of the protocol. None describes recruitment, which doesn't change
// what happens to someone who has already joined.
pub type Form = sessions | distractions | payment

fn is_needed(form: Form, study: Protocol) -> Bool {
  form is not :distractions or not study.distractions.is_empty()
}

fn says_the_same(form: Form, a: Protocol, b: Protocol) -> Bool {
  match form {
    :sessions => a.sessions == b.sessions
    :distractions => a.distractions == b.distractions
    :payment => a.payment == b.payment
  }
}

// The forms that someone who signed for `signed` has to sign again to take part under `current`.
pub fn outdated_forms(signed: Protocol, current: Protocol) -> List<Form> {
  Form.all.filter(form => is_needed(form, current) and not says_the_same(form, signed, current))
}

// The forms were those of `version`. `recorded_by` is a researcher's account id.
pub data Signing { version: Size, forms: Set<Form>, recorded_by: Text, at: Moment }

// Earlier signings are kept, so signing ahead for the next version leaves today's consent in place.
pub data Participant { signings: List<Signing> = [], has_left: Bool = false }

// The forms that a participant has yet to sign, to take part under `current`.
pub fn forms_due(participant: Participant, history: History, current: Protocol) -> List<Form> {
  require every signing in participant.signings { 1 <= signing.version <= history.versions.size }
  claim result.has(:sessions) == not has_signed(
    participant,
    history,
    :sessions,
    signed => signed.sessions == current.sessions,
  )
  claim result.has(:payment)
    == not has_signed(participant, history, :payment, signed => signed.payment == current.payment)
  claim result.has(:distractions)
    == (current.distractions.size > 0
      and not has_signed(
        participant,
        history,
        :distractions,
        signed => signed.distractions == current.distractions,
      ))

  Form.all.filter(form => {
    is_needed(form, current) and not participant.signings.any(signing => {
      signing.forms.has(form)
        and says_the_same(form, history.version(signing.version).protocol, current)
    })
  })
}

spec fn has_signed(
  participant: Participant,
  history: History,
  form: Form,
  fits: fn(Protocol) -> Bool,
) -> Bool {
  any signing in participant.signings {
    signing.forms.has(form)
      and history.versions.get(signing.version - 1) is some(version)
      and fits(version.protocol)
  }
}
