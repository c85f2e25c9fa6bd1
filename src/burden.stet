// How much a protocol asks of one participant.
import json { Json }
import ./protocol { Block, Distraction, Protocol, Session }

pub const shortest_rest_minutes = 10

// Working time is driving and tasks. The load is each distraction's minutes times its intensity.
pub data Burden is Json {
  sessions: Int,
  driving_minutes: Int,
  working_minutes: Int,
  longest_session_minutes: Int,
  longest_stretch_minutes: Int,
  distraction_load: Int,
}

pub fn burden_of(study: Protocol) -> Burden {
  sessions = study.sessions.values()
  Burden {
    sessions: sessions.size,
    driving_minutes: study.driving_minutes(),
    working_minutes: sessions.sum(session => working_minutes(session)),
    longest_session_minutes: sessions.map(session => working_minutes(session)).max() else 0,
    longest_stretch_minutes: sessions.map(session => longest_stretch(session)).max() else 0,
    distraction_load: study.distractions.values().sum(it => it.minutes * it.intensity),
  }
}

fn working_minutes(session: Session) -> Int { session.sum(block => block.working()) }

// The most minutes of work between two rests. A pause that's too short to be a rest doesn't end a
// stretch, or add to it.
fn longest_stretch(session: Session) -> Int {
  claim every end in 0..=session.size { work_since_rest(session[..end]) <= result }
  claim any end in 0..=session.size { work_since_rest(session[..end]) == result }

  var longest = 0, current = 0
  for at, block in session {
    invariant current == work_since_rest(session[..at])
    invariant every end in 0..=at { work_since_rest(session[..end]) <= longest }
    invariant any end in 0..=at { work_since_rest(session[..end]) == longest }

    is_rest = block.kind is :rest and block.minutes >= shortest_rest_minutes
    current = if is_rest { 0 } else { current + block.working() }
    longest = max(longest, current)
  }

  longest
}

// How long someone who has just finished these blocks has worked since they last rested.
spec fn work_since_rest(blocks: [Block]) -> Int {
  last = blocks.last() else return 0
  earlier = work_since_rest(blocks[..blocks.size - 1])
  match last.kind {
    :drive | :task => earlier + last.minutes
    :rest => if last.minutes >= 10 { 0 } else { earlier }
  }
}
