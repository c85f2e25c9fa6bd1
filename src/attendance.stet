// The record of which sessions a participant has had.
import time { Date }
import ./protocol { Name }

// The session was run as `version` has it. `recorded_by` is a researcher's account id.
pub data Visit { session: Name, version: Size, recorded_by: Text, at: Moment }

pub fn Visit.date(self) -> Date { time.date(@at) }

pub fn has_visit(visits: [Visit]) -> Bool { not visits.is_empty() }

pub fn sessions_had(visits: [Visit]) -> Set<Name> { Set.of(visits.map(visit => visit.session)) }

pub fn has_visit_on(visits: [Visit], date: Date) -> Bool {
  visits.any(visit => visit.date() == date)
}
