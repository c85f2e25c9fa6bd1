// What one participant's visits may add up to. Without this, someone who had the longer sessions
// of several versions could do more than any one of them allows.
import json { Json }
import ./attendance { Visit }
import ./burden { working_minutes }
import ./history { History }
import ./protocol { Name, Protocol, Session, driving_in }

pub type Measure = sessions | driving_minutes | working_minutes

// `total` is what some visits add up to, and `limit` is the highest total among their versions.
pub data Tally { measure: Measure, total: Int, limit: Int }
pub Tally is Json

fn Measure.amount_in(self, session: Session) -> Int {
  match self {
    :sessions => 1
    :driving_minutes => driving_in(session)
    :working_minutes => working_minutes(session)
  }
}

fn Measure.total_in(self, study: Protocol) -> Int {
  var total = 0
  for _, session in study.sessions { total += @amount_in(session) }
  total
}

// With one more visit, whose version has the protocol `study`.
fn Tally.plus(self, study: Protocol, name: Name) -> Tally {
  session = study.sessions.get(name) else panic("a visit's version has its session")
  Tally {
    measure: @measure,
    total: @total + @measure.amount_in(session),
    limit: max(@limit, @measure.total_in(study)),
  }
}

fn tally_of(measure: Measure, visits: [Visit], history: History) -> Tally {
  var tally = Tally { measure, total: 0, limit: 0 }
  for visit in visits {
    if visit.counts() {
      tally = tally.plus(history.version(visit.version).protocol, visit.session)
    }
  }

  tally
}

pub fn tallies_of(visits: [Visit], history: History) -> List<Tally> {
  Measure.all.map(measure => tally_of(measure, visits, history))
}

// Those that would be over their limits after a visit for this session of `study`.
pub fn excesses(tallies: [Tally], study: Protocol, session: Name) -> List<Tally> {
  tallies.map(tally => tally.plus(study, session)).filter(tally => tally.total > tally.limit)
}
