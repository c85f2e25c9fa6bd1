// The record of which sessions a participant has had.
import time { Date }
import ./protocol { Name, Protocol }

pub const max_visits = 100

pub type Reason = Text where 1 <= it.size <= 200, "must have 1 to 200 bytes"

// `by` and `recorded_by` are researchers' account ids.
pub data Voiding { by: Text, at: Moment, reason: Reason }

// The session was run as `version` has it.
pub data Visit {
  session: Name,
  version: Size,
  recorded_by: Text,
  at: Moment,
  voided: Voiding? = none,
}

pub fn Visit.date(self) -> Date { time.date(@at) }

// A void visit stays on the record, but counts toward nothing except `max_visits`.
pub fn Visit.counts(self) -> Bool { @voided is none }

pub fn has_visit(visits: [Visit]) -> Bool { visits.any(visit => visit.counts()) }

pub fn sessions_had(visits: [Visit]) -> Set<Name> {
  claim every name: Name { result.has(name) == has_had(visits, name) }

  var had = Set<Name>()
  for visit in visits {
    if visit.counts() { had.add(visit.session) }
  }

  had
}

// In byte order.
pub fn sessions_left(visits: [Visit], study: Protocol) -> List<Name> {
  claim result.is_sorted() and every name: Name {
    result.has(name) == (study.sessions.has(name) and not has_had(visits, name))
  }

  had = sessions_had(visits)
  study.sessions.keys().filter(name => not had.has(name)).sorted()
}

pub fn has_visit_on(visits: [Visit], date: Date) -> Bool {
  visits.any(visit => visit.counts() and visit.date() == date)
}

// What the claims mean by these, so that a slip in the functions above is noticed.
pub spec fn has_begun(visits: [Visit]) -> Bool {
  any visit in visits { visit.voided is none }
}

pub spec fn has_had(visits: [Visit], session: Name) -> Bool {
  any visit in visits { visit.voided is none and visit.session == session }
}
