// What one participant's visits may add up to. Without this, someone who had the longer sessions
// of several versions could do more than any one of them allows.
import json { Json }
import ./attendance { Visit, has_begun }
import ./burden { time_driving, time_working, total_driving, total_working, working_minutes }
import ./history { History }
import ./protocol { Name, Protocol, Session, driving_in }

pub type Measure = sessions | driving_minutes | working_minutes

// `total` is what some visits add up to, and `limit` is the highest total among their versions.
pub data Tally { measure: Measure, total: Int, limit: Int }
pub Tally is Json

fn Measure.amount_in(self, session: Session) -> Int {
  claim result == size_of(self, session)

  match self {
    :sessions => 1
    :driving_minutes => driving_in(session)
    :working_minutes => working_minutes(session)
  }
}

fn Measure.total_in(self, study: Protocol) -> Int {
  claim result == approved(self, study)

  study.sessions.values().sum(session => @amount_in(session))
}

// With one more visit, whose version has the protocol `study`.
fn Tally.plus(self, study: Protocol, name: Name) -> Tally {
  session = study.sessions.get(name) else panic("a visit's version has its session")
  Tally {
    measure: @measure,
    total: @total + @measure.amount_in(session),
    limit: max(@limit, @measure.total_in(study)),
  }
}

fn tally_of(measure: Measure, visits: [Visit], history: History) -> Tally {
  claim result.measure == measure and result.is_for(visits, history)

  var tally = Tally { measure, total: 0, limit: 0 }
  for visit in visits {
    if visit.counts() {
      tally = tally.plus(history.version(visit.version).protocol, visit.session)
    }
  }

  tally
}

pub fn tallies_of(visits: [Visit], history: History) -> List<Tally> {
  claim every study: Protocol {
    every name: Name {
      have_room(result, study, name) == leave_room(visits, history, study, name)
    }
  }

  Measure.all.map(measure => tally_of(measure, visits, history))
}

// Those that would be over their limits after a visit for this session of `study`.
pub fn excesses(tallies: [Tally], study: Protocol, session: Name) -> List<Tally> {
  claim if study.sessions.has(session) { result.is_empty() == have_room(tallies, study, session) }

  tallies.map(tally => tally.plus(study, session)).filter(tally => tally.total > tally.limit)
}

// ## What the claims mean

// These don't call the code's helpers, so that a slip in one of those is noticed.
spec fn size_of(measure: Measure, session: Session) -> Int {
  match measure {
    :sessions => 1
    :driving_minutes => time_driving(session)
    :working_minutes => time_working(session)
  }
}

spec fn approved(measure: Measure, study: Protocol) -> Int {
  match measure {
    :sessions => study.sessions.size
    :driving_minutes => total_driving(study)
    :working_minutes => total_working(study)
  }
}

spec fn spent_on(measure: Measure, visit: Visit, history: History) -> Int {
  version = history.versions.get(visit.version - 1) else return 0
  session = version.protocol.sessions.get(visit.session) else return 0
  if visit.voided is none { size_of(measure, session) } else { 0 }
}

spec fn total_of(measure: Measure, visits: [Visit], history: History) -> Int {
  visits.sum(visit => spent_on(measure, visit, history))
}

spec fn allowed_by(measure: Measure, visit: Visit, history: History) -> Int {
  version = history.versions.get(visit.version - 1) else return 0
  if visit.voided is none { approved(measure, version.protocol) } else { 0 }
}

spec fn Tally.is_for(self, visits: [Visit], history: History) -> Bool {
  @total == total_of(@measure, visits, history)
    and @limit >= 0
    and every visit in visits { allowed_by(@measure, visit, history) <= @limit }
    and (@limit == 0 or any visit in visits { allowed_by(@measure, visit, history) == @limit })
}

pub spec fn have_room(tallies: [Tally], study: Protocol, name: Name) -> Bool {
  opaque
  study.sessions.get(name) is some(session) and every tally in tallies {
    tally.total + size_of(tally.measure, session)
      <= max(tally.limit, approved(tally.measure, study))
  }
}

// Whether these visits leave room for one more, for this session of `study`.
pub spec fn leave_room(visits: [Visit], history: History, study: Protocol, name: Name) -> Bool {
  opaque
  study.sessions.get(name) is some(session) and every measure: Measure {
    total = total_of(measure, visits, history) + size_of(measure, session)
    total <= approved(measure, study)
      or any visit in visits { total <= allowed_by(measure, visit, history) }
  }
}

// In each measure, one of the visits' versions has a total that's as high as theirs.
pub spec fn are_within_approval(visits: [Visit], history: History) -> Bool {
  not has_begun(visits) or every measure: Measure {
    any visit in visits {
      total_of(measure, visits, history) <= allowed_by(measure, visit, history)
    }
  }
}

// They were within it after each visit too, so the last can be voided.
pub spec fn stayed_within_approval(visits: [Visit], history: History) -> Bool {
  opaque
  every visit in visits { 1 <= visit.version <= history.versions.size }
    and every end in 0..=visits.size { are_within_approval(visits[..end], history) }
}

pub proof fn later_versions_change_nothing(visits: [Visit], before: History, after: History) {
  about stayed_within_approval(visits, before), stayed_within_approval(visits, after)
  claim if stayed_within_approval(visits, before)
      and after.versions.size >= before.versions.size
      and every at, version in before.versions { identical(after.versions[at], version) } {
    stayed_within_approval(visits, after)
  }
}
