// Who may be checked in for a session, and when that can be taken back.
import error
import time { Date }
import ./allowance {
  Tally, are_within_approval, excesses, leave_room, stayed_within_approval, tallies_of,
}
import ./attendance {
  Visit, Voiding, has_begun, has_had, has_visit, has_visit_on, max_visits, sessions_had,
  sessions_left,
}
import ./consent { Participant, forms_due, has_consented }
import ./history { History }
import ./protocol { Name, Protocol }

// Why a visit isn't recorded. The first stops a signing too. A case's name is its error code.
pub table Obstacle | message: error.Sentence {
  has_left         | "This participant has left."
  not_governing    | "That version doesn't govern today."
  unknown_session  | "That version has no such session."
  already_done     | "This participant has had that session."
  visited_today    | "This participant has had a visit today."
  consent_due      | "This participant has a form to sign first."
  study_full       | "Every place that was approved is taken."
}

pub fn Obstacle.error(self) -> error.Error { error.conflict(@message, code: "{self}") }

// The last reason to refuse a visit. `measures` are those that it would take over their limits.
pub data OverApproved { measures: List<Tally> }

pub fn check_in(edit participant: Participant, history: History, places_taken: Int, visit: Visit) {
  claim match first_obstacle(
    old participant,
    history,
    places_taken,
    time.date(visit.at),
    visit.session,
    visit.version,
  ) {
    some(obstacle) => fails Obstacle(found) and found == obstacle
    none => if leave_room(
      old participant.visits,
      history,
      history.versions[visit.version - 1].protocol,
      visit.session,
    ) {
      succeeds
    } else {
      fails OverApproved(_)
    }
  }

  claim if succeeds {
    identical(participant, Participant { ..old participant, visits: participant.visits })
      and participant.visits == old participant.visits + [visit]
  }

  claim if succeeds and visit.voided is none { are_within_approval(participant.visits, history) }
  claim if succeeds
      and visit.voided is none
      and stayed_within_approval(old participant.visits, history) {
    stayed_within_approval(participant.visits, history)
  }

  if participant.has_left { fail Obstacle.has_left }
  if history.governing(visit.date()) != visit.version { fail Obstacle.not_governing }

  study = history.version(visit.version).protocol
  if not study.sessions.has(visit.session) { fail Obstacle.unknown_session }
  if sessions_had(participant.visits).has(visit.session) { fail Obstacle.already_done }
  if obstacle_on(visit.date(), participant, history, study, places_taken) is some(obstacle) {
    fail obstacle
  }

  measures = excesses(tallies_of(participant.visits, history), study, visit.session)
  if not measures.is_empty() { fail OverApproved { measures } }

  participant.visits.push(visit)
}

// The first seven reasons to refuse a check-in, as README.md lists them.
spec fn first_obstacle(
  participant: Participant,
  history: History,
  places_taken: Int,
  date: Date,
  session: Name,
  version: Int,
) -> Obstacle? {
  if participant.has_left { return :has_left }
  if not history.governs(version, date) { return :not_governing }

  (study, visits) = (history.versions[version - 1].protocol, participant.visits)
  if not study.sessions.has(session) { return :unknown_session }
  if has_had(visits, session) { return :already_done }
  if any visit in visits { visit.voided is none and time.date(visit.at) == date } {
    return :visited_today
  }

  if not has_consented(participant, history, study) { return :consent_due }
  if not has_begun(visits) and places_taken >= study.recruitment.participants { return :study_full }
  none
}

// What stands in the way of every session. `study` is the protocol that governs the date.
fn obstacle_on(
  date: Date,
  participant: Participant,
  history: History,
  study: Protocol,
  places_taken: Int,
) -> Obstacle? {
  claim every version: Int {
    every session: Name {
      if not participant.has_left
          and history.governs(version, date)
          and identical(study, history.versions[version - 1].protocol.value)
          and study.sessions.has(session)
          and not has_had(participant.visits, session) {
        result == first_obstacle(participant, history, places_taken, date, session, version)
      }
    }
  }

  if has_visit_on(participant.visits, date) { return :visited_today }
  if not forms_due(participant, history, study).is_empty() { return :consent_due }
  if not has_visit(participant.visits) and places_taken >= study.recruitment.participants {
    return :study_full
  }

  none
}

// The sessions for which a check-in on that date would be accepted, in byte order.
pub fn may_visit(
  participant: Participant,
  history: History,
  places_taken: Int,
  date: Date,
) -> List<Name> {
  claim every name: Name {
    result.has(name)
      == (participant.visits.size < 100 and any at, version in history.versions {
        first_obstacle(participant, history, places_taken, date, name, at + 1) is none
          and leave_room(participant.visits, history, version.protocol, name)
      })
  }

  version = history.governing(date) else return []
  study = history.version(version).protocol
  if participant.has_left
      or participant.visits.size >= max_visits
      or obstacle_on(date, participant, history, study, places_taken) is not none {
    return []
  }

  tallies = tallies_of(participant.visits, history)
  sessions_left(participant.visits, study).filter(name => excesses(tallies, study, name).is_empty())
}

pub fn void(edit participant: Participant, number: Int, voiding: Voiding) {
  spec was = old participant.visits
  claim succeeds
    == (was.get(number - 1) is some(visit)
      and visit.voided is none
      and time.date(voiding.at) <= time.date(visit.at)
      and not old participant.has_left
      and every later in number..was.size { was[later].voided is not none })

  claim if succeeds {
    identical(participant, Participant { ..old participant, visits: participant.visits })
      and participant.visits
        == was.with_item_at(number - 1, Visit { ..was[number - 1], voided: voiding })
  }

  claim every history: History {
    if stayed_within_approval(was, history) { stayed_within_approval(participant.visits, history) }
  }

  if not 1 <= number <= participant.visits.size { fail error.not_found() }
  visit = participant.visits[number - 1]

  // A later visit shows that the day is over, even if the clock has been set back. It may have been
  // allowed only because of this one's version.
  is_day_over = time.date(voiding.at) > visit.date() or has_visit(participant.visits[number..])
  if not visit.counts() or is_day_over or participant.has_left {
    fail error.conflict(
      "This visit is void, its day is over, or the participant has left.",
      code: "cannot_void",
    )
  }

  participant.visits[number - 1].voided = voiding
}
