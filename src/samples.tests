// Protocols, dates and visits for the other tests to start from.
import time
import ./attendance { Visit, Voiding }
import ./protocol { Block, BlockMinutes, Distraction, Name, Payment, Protocol, Recruitment }

pub fn drive(minutes: BlockMinutes) -> Block { Block { kind: :drive, minutes } }
pub fn task(minutes: BlockMinutes) -> Block { Block { kind: :task, minutes } }
pub fn rest(minutes: BlockMinutes) -> Block { Block { kind: :rest, minutes } }

// 100 minutes of driving in two sessions, and at most 40 without a rest.
pub fn sample() -> Protocol {
  var study = Protocol {
    sessions: Map(),
    distractions: Map(),
    payment: Payment { base_cents: 5_000, bonus_cents: 1_000 },
    recruitment: Recruitment {
      participants: 40,
      min_age: 18,
      max_age: 60,
      vulnerable_groups: Set(),
      channels: Set(),
    },
  }

  study.sessions["day"] = [task(10), drive(30), rest(15), drive(30)]
  study.sessions["night"] = [drive(20), rest(10), drive(20)]
  study.distractions["texting"] = Distraction { intensity: 3, minutes: 20 }
  study
}

pub fn edited(take study: Protocol, change: fn(edit Protocol)) -> Protocol {
  change(edit study)
  study
}

pub fn sample_with(change: fn(edit Protocol)) -> Protocol { edited(sample(), change) }

// The sample, with this many minutes of driving in all. Only its night session differs.
pub fn driving_for(minutes: Int) -> Protocol {
  night = minutes - 60
  sample_with(it => it.sessions["night"] = [drive(night / 2), rest(10), drive(night - night / 2)])
}

pub fn paying(cents: Int) -> Protocol { sample_with(it => it.payment.base_cents = cents) }

// A study that recruits minors, and has one session: a drive, a rest and another drive.
pub fn night_study(
  first: Int = 50,
  pause: Int = 30,
  second: Int = 50,
  cents: Int = 6_000,
) -> Protocol {
  sample_with(it => {
    it.sessions.clear()
    it.sessions["night"] = [drive(first), rest(pause), drive(second)]
    it.distractions["texting"].minutes = 10
    it.payment.base_cents = cents
    it.recruitment.min_age = 16
    it.recruitment.vulnerable_groups = Set.of(["minors"])
  })
}

// A study of two people with no distractions, in which each session is one drive.
pub fn with_drives(drives: [(Name, Int)]) -> Protocol {
  sample_with(it => {
    it.sessions = Map.of(drives, ((name, minutes)) => (name, [drive(minutes)]))
    it.distractions.clear()
    it.recruitment.participants = 2
  })
}

pub fn two_drives(a: Int = 60, b: Int = 40) -> Protocol { with_drives([("a", a), ("b", b)]) }

pub fn one_drive(minutes: Int = 100, cents: Int = 5_000) -> Protocol {
  edited(with_drives([("night", minutes)]), it => it.payment.base_cents = cents)
}

pub fn without_sessions(study: Protocol) -> Protocol {
  Protocol { ..study, sessions: Map(), distractions: Map() }
}

pub fn with_children(study: Protocol) -> Protocol {
  edited(study, it => it.recruitment.vulnerable_groups = Set.of(["children"]))
}

// A date in March 2027.
pub fn march(day: Int) -> time.Date { time.Date.of(2027, 3, day) else panic("March has 31 days") }

// Day 0 is March 1. Scenes count all of their days from there.
pub fn on_day(day: Int) -> time.Date { march(1).plus_days(day) else panic("it's in the calendar") }

// It's under version 1.
pub fn visit_for(session: Name, on: time.Date = march(1)) -> Visit {
  Visit { session, version: 1, recorded_by: "researcher", at: on.start_of_day() }
}

pub fn voiding_on(date: time.Date, by: Str = "researcher") -> Voiding {
  Voiding { by, at: date.start_of_day(), reason: "A mistake" }
}

// It was voided on its own day.
pub fn voided(visit: Visit, by: Str = "researcher") -> Visit {
  Visit { ..visit, voided: voiding_on(time.date(visit.at), by) }
}
