// Comparing and merging protocols, a field at a time.
import ./protocol { Name, Protocol }

// The smallest things that two amendments can change independently.
pub type Field =
  | session(Name)
  | distraction(Name)
  | base_cents
  | bonus_cents
  | participants
  | min_age
  | max_age
  | vulnerable_groups
  | channels

const fixed_fields: List<Field> = [
  :base_cents,
  :bonus_cents,
  :participants,
  :min_age,
  :max_age,
  :vulnerable_groups,
  :channels,
]

// Where the field is in a protocol's JSON.
pub fn Field.path(self) -> Text {
  match self {
    :session(name) => "sessions.{name}"
    :distraction(name) => "distractions.{name}"
    :base_cents | :bonus_cents => "payment.{self}"
    :participants | :min_age | :max_age | :vulnerable_groups | :channels => "recruitment.{self}"
  }
}

// Adding or removing a session or a distraction counts as changing it.
pub fn differs(a: Protocol, b: Protocol, field: Field) -> Bool {
  match field {
    :session(name) => a.sessions.get(name) != b.sessions.get(name)
    :distraction(name) => a.distractions.get(name) != b.distractions.get(name)
    :base_cents => a.payment.base_cents != b.payment.base_cents
    :bonus_cents => a.payment.bonus_cents != b.payment.bonus_cents
    :participants => a.recruitment.participants != b.recruitment.participants
    :min_age => a.recruitment.min_age != b.recruitment.min_age
    :max_age => a.recruitment.max_age != b.recruitment.max_age
    :vulnerable_groups => a.recruitment.vulnerable_groups != b.recruitment.vulnerable_groups
    :channels => a.recruitment.channels != b.recruitment.channels
  }
}

pub fn changed_fields(base: Protocol, proposed: Protocol) -> List<Field> {
  claim every field: Field { result.has(field) == differs(base, proposed, field) }
  claim result.is_empty() == (base == proposed) by {
    if result.is_empty() {
      fields_cover_a_protocol(base, proposed)
    } else {
      prove result.has(result[0])
    }
  }

  sessions = names_in(base.sessions, proposed.sessions).map(name => Field.session(name))
  distractions =
    names_in(base.distractions, proposed.distractions).map(name => Field.distraction(name))
  fields = sessions + distractions + fixed_fields
  prove every field: Field {
    if differs(base, proposed, field) { fields.has(field) }
  } by {
    cases field
  }

  fields.filter(field => differs(base, proposed, field))
}

fn names_in<V>(a: Map<Name, V>, b: Map<Name, V>) -> List<Name> {
  claim every name: Name { result.has(name) == (a.has(name) or b.has(name)) }

  a.keys() + b.keys().filter(name => not a.has(name))
}

// Makes the changes from `base` to `proposed` in `latest`. Where both have changed a field, this
// takes `proposed`'s value, so the caller has to rule that out first.
pub fn merged(base: Protocol, proposed: Protocol, latest: Protocol) -> Protocol {
  claim every field: Field {
    not differs(result, if differs(base, proposed, field) { proposed } else { latest }, field)
  }

  var study = copy latest
  fields = changed_fields(base, proposed)
  for done, field in fields {
    invariant every other: Field {
      not differs(study, if fields[..done].has(other) { proposed } else { latest }, other)
    }

    copy_field(edit study, proposed, field)
  }

  study
}

fn copy_field(edit to: Protocol, source: Protocol, field: Field) {
  match field {
    :session(name) => copy_entry(edit to.sessions, source.sessions, name)
    :distraction(name) => copy_entry(edit to.distractions, source.distractions, name)
    :base_cents => to.payment.base_cents = source.payment.base_cents
    :bonus_cents => to.payment.bonus_cents = source.payment.bonus_cents
    :participants => to.recruitment.participants = source.recruitment.participants
    :min_age => to.recruitment.min_age = source.recruitment.min_age
    :max_age => to.recruitment.max_age = source.recruitment.max_age
    :vulnerable_groups => to.recruitment.vulnerable_groups = source.recruitment.vulnerable_groups
    :channels => to.recruitment.channels = source.recruitment.channels
  }
}

fn copy_entry<V: Copy + Owned>(edit to: Map<Name, V>, source: Map<Name, V>, name: Name) {
  if source.get(name) is some(value) {
    to[name] = value
  } else {
    to.retain((key, _) => key != name)
  }
}

// A field that's added to Protocol and not to Field would be dropped by a merge. This notices.
pub proof fn fields_cover_a_protocol(a: Protocol, b: Protocol) {
  require every field: Field { not differs(a, b, field) }
  claim a == b

  prove every name: Name { a.sessions.get(name) == b.sessions.get(name) } by {
    prove not differs(a, b, :session(name))
  }

  prove every name: Name { a.distractions.get(name) == b.distractions.get(name) } by {
    prove not differs(a, b, :distraction(name))
  }

  prove not differs(a, b, :base_cents) and not differs(a, b, :bonus_cents)
  prove not differs(a, b, :participants) and not differs(a, b, :vulnerable_groups)
  prove not differs(a, b, :min_age) and not differs(a, b, :max_age) and not differs(a, b, :channels)
}

// If two protocols differ in a field, a third differs from at least one of them.
pub proof fn one_of_two_differs(a: Protocol, b: Protocol, third: Protocol, field: Field) {
  claim differs(a, b, field) == differs(b, a, field)
  claim if differs(a, b, field) { differs(third, a, field) or differs(third, b, field) }
}
