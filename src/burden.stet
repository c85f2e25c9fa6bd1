// How much a protocol asks of one participant.
import json { Json }
import ./merge { Field }
import ./protocol { Activity, Block, Distraction, Name, Protocol, Session, driving_in }

pub const shortest_rest_minutes = 10

// Working time is driving and tasks. The load is each distraction's minutes times its intensity.
pub data Burden is Json {
  sessions: Int,
  driving_minutes: Int,
  working_minutes: Int,
  longest_session_minutes: Int,
  longest_stretch_minutes: Int,
  distraction_load: Int,
}

pub fn burden_of(study: Protocol) -> Burden {
  // The claims on drift all call this, so only these would notice a mistake in it.
  claim result.sessions == study.sessions.size
  claim result.driving_minutes == total_driving(study)
  claim result.working_minutes == total_working(study)
  claim is_largest(result.longest_session_minutes, study, it => time_working(it))
  claim is_largest(result.longest_stretch_minutes, study, it => longest_stretch(it))
  claim result.distraction_load == total_load(study)

  sessions = study.sessions.values()
  Burden {
    sessions: sessions.size,
    driving_minutes: study.driving_minutes(),
    working_minutes: sessions.sum(session => working_minutes(session)),
    longest_session_minutes: largest(study, session => working_minutes(session)),
    longest_stretch_minutes: largest(study, session => longest_stretch(session)),
    distraction_load: study.distractions.values().sum(it => it.minutes * it.intensity),
  }
}

// The measures as README.md defines them. These don't call the code's helpers, so that a slip in
// one of those is noticed.
pub spec fn total_driving(study: Protocol) -> Int {
  study.sessions.values().sum(it => time_driving(it))
}

pub spec fn total_working(study: Protocol) -> Int {
  study.sessions.values().sum(it => time_working(it))
}

spec fn total_load(study: Protocol) -> Int {
  study.distractions.values().sum(it => it.minutes * it.intensity)
}

pub spec fn time_driving(blocks: [Block]) -> Int { time_spent(blocks, :drive) }

pub spec fn time_working(blocks: [Block]) -> Int {
  time_spent(blocks, :drive) + time_spent(blocks, :task)
}

spec fn time_spent(blocks: [Block], kind: Activity) -> Int {
  blocks.sum(block => if block.kind == kind { block.minutes } else { 0 })
}

spec fn is_largest(most: Int, study: Protocol, minutes: fn(Session) -> Int) -> Bool {
  if study.sessions.is_empty() { return most == 0 }
  every _, session in study.sessions { minutes(session) <= most }
    and any _, session in study.sessions { minutes(session) == most }
}

fn largest(study: Protocol, minutes: pure fn(Session) -> Int) -> Int {
  claim result >= 0 and every _, session in study.sessions { minutes(session) <= result }
  claim result == 0 or any _, session in study.sessions { minutes(session) == result }

  var most = 0
  for _, session in study.sessions { most = max(most, minutes(session)) }
  most
}

pub fn working_minutes(session: Session) -> Int {
  claim result == time_working(session)

  session.sum(block => block.working())
}

// This counts every rest block, even one that's too short to end a stretch.
fn resting_minutes(session: Session) -> Int {
  claim result == time_spent(session, :rest)

  session.sum(block => if block.kind is :rest { block.minutes } else { 0 })
}

// The most minutes of work between two rests. A pause that's too short to be a rest doesn't end a
// stretch, or add to it.
fn longest_stretch(session: Session) -> Int {
  claim every end in 0..=session.size { work_since_rest(session[..end]) <= result }
  claim any end in 0..=session.size { work_since_rest(session[..end]) == result }

  var longest = 0, current = 0
  for at, block in session {
    invariant current == work_since_rest(session[..at])

    is_rest = block.kind is :rest and block.minutes >= shortest_rest_minutes
    current = if is_rest { 0 } else { current + block.working() }
    longest = max(longest, current)
  }

  longest
}

// How long someone who has just finished these blocks has worked since they last rested.
spec fn work_since_rest(blocks: [Block]) -> Int {
  last = blocks.last() else return 0
  earlier = work_since_rest(blocks[..blocks.size - 1])
  match last.kind {
    :drive | :task => earlier + last.minutes
    :rest => if last.minutes >= 10 { 0 } else { earlier }
  }
}

// ## Reductions

// Whether going from `was` to `now` reduces the burden, and does nothing else. Each session and
// distraction is compared by itself, since a participant who has only one session left gains
// nothing from a cut in another.
pub fn is_reduction(was: Protocol, now: Protocol) -> Bool {
  claim result == spec_is_reduction(was, now)
  claim if result { has_no_higher_burden(was, now) }

  was.payment == now.payment
    and was.recruitment == now.recruitment
    and has_nothing_heavier(was, now)
    and has_something_lighter(was, now)
}

// More rest doesn't count, unless it shortens the longest stretch.
fn has_something_lighter(was: Protocol, now: Protocol) -> Bool {
  was.sessions.any((name, earlier) => {
    not (now.sessions.get(name) is some(session) and has_no_more_work(session, earlier))
  }) or was.distractions.any((name, earlier) => not distraction_fits(now, name, earlier))
}

pub fn has_nothing_heavier(was: Protocol, now: Protocol) -> Bool {
  claim result == spec_has_nothing_heavier(was, now)
  claim if result { has_no_higher_burden(was, now) }

  sessions_fit = has_no_heavier_session(was, now)
  distractions_fit = now.distractions.all((name, it) => distraction_fits(was, name, it))
  if not (sessions_fit and distractions_fit) { return false }
  proof smaller_total(now.sessions, was.sessions, it => time_driving(it))
  proof smaller_total(now.sessions, was.sessions, it => time_working(it))
  proof smaller_total(now.distractions, was.distractions, it => it.minutes * it.intensity)
  true
}

pub fn has_no_heavier_session(was: Protocol, now: Protocol) -> Bool {
  claim result == spec_has_no_heavier_session(was, now)

  now.sessions.all((name, session) => session_fits(was, name, session))
}

// Whether `now` has this session or distraction, and `was` lacks it or has it in a lighter form.
pub fn is_heavier_in(was: Protocol, now: Protocol, field: Field) -> Bool {
  match field {
    :session(name) => now.sessions.get(name) is some(it) and not session_fits(was, name, it)
    :distraction(name) =>
      now.distractions.get(name) is some(it) and not distraction_fits(was, name, it)
    else => false
  }
}

// Whether `was` has a session of this name that's at least as heavy.
fn session_fits(was: Protocol, name: Name, session: Session) -> Bool {
  earlier = was.sessions.get(name) else return false
  rest_lost = resting_minutes(earlier) - resting_minutes(session)
  work_lost = working_minutes(earlier) - working_minutes(session)
  has_no_more_work(earlier, session) and rest_lost <= work_lost
}

fn has_no_more_work(earlier: Session, session: Session) -> Bool {
  driving_in(session) <= driving_in(earlier)
    and working_minutes(session) <= working_minutes(earlier)
    and longest_stretch(session) <= longest_stretch(earlier)
}

fn distraction_fits(was: Protocol, name: Name, distraction: Distraction) -> Bool {
  earlier = was.distractions.get(name) else return false
  distraction.intensity <= earlier.intensity and distraction.minutes <= earlier.minutes
}

// What a participant would ask of a change that nobody has reviewed.
pub spec fn spec_is_reduction(was: Protocol, now: Protocol) -> Bool {
  spec_has_something_lighter(was, now)
    and spec_has_nothing_heavier(was, now)
    and was.payment == now.payment
    and was.recruitment == now.recruitment
}

spec fn spec_has_something_lighter(was: Protocol, now: Protocol) -> Bool {
  lightens_a_session = any name, earlier in was.sessions {
    if now.sessions.get(name) is some(session) {
      time_driving(session) < time_driving(earlier)
        or time_working(session) < time_working(earlier)
        or longest_stretch(session) < longest_stretch(earlier)
    } else {
      true
    }
  }

  lightens_a_distraction = any name, earlier in was.distractions {
    if now.distractions.get(name) is some(distraction) {
      distraction.intensity < earlier.intensity or distraction.minutes < earlier.minutes
    } else {
      true
    }
  }

  lightens_a_session or lightens_a_distraction
}

// No session or distraction is new, or asks more in any way than it did.
pub spec fn spec_has_nothing_heavier(was: Protocol, now: Protocol) -> Bool {
  spec_has_no_heavier_session(was, now) and every name, distraction in now.distractions {
    was.distractions.get(name) is some(earlier)
      and distraction.intensity <= earlier.intensity
      and distraction.minutes <= earlier.minutes
  }
}

pub spec fn spec_has_no_heavier_session(was: Protocol, now: Protocol) -> Bool {
  every name, session in now.sessions {
    was.sessions.get(name) is some(earlier)
      and time_driving(session) <= time_driving(earlier)
      and time_working(session) <= time_working(earlier)
      and longest_stretch(session) <= longest_stretch(earlier)
      and time_spent(earlier, :rest) - time_spent(session, :rest)
        <= time_working(earlier) - time_working(session)
  }
}

pub spec fn has_no_higher_burden(was: Protocol, now: Protocol) -> Bool {
  now.sessions.size <= was.sessions.size
    and total_driving(now) <= total_driving(was)
    and total_working(now) <= total_working(was)
    and total_load(now) <= total_load(was)
    and every _, session in now.sessions {
      any _, earlier in was.sessions { time_working(session) <= time_working(earlier) }
        and any _, earlier in was.sessions { longest_stretch(session) <= longest_stretch(earlier) }
    }
}

// If each of `small`'s entries has one in `big` that counts for as much, so does their total.
proof fn smaller_total<V: Key + Copy>(
  small: Map<Name, V>,
  big: Map<Name, V>,
  amount: fn(V) -> Int,
) {
  require every _, value in big { amount(value) >= 0 }
  require every name, value in small {
    big.get(name) is some(other) and amount(value) <= amount(other)
  }

  claim small.values().sum(amount) <= big.values().sum(amount)

  smaller_sum(small.entry_list(), big.entry_list(), amount)
}

proof fn smaller_sum<V: Key + Copy>(
  small: [MapEntry<Name, V>],
  big: [MapEntry<Name, V>],
  amount: fn(V) -> Int,
) {
  require every entry in big { amount(entry.value) >= 0 }
  require every i in 0..small.size {
    every j in 0..i { small[j].key != small[i].key }
  }

  require every entry in small {
    any other in big {
      other.key == entry.key and amount(entry.value) <= amount(other.value)
    }
  }

  claim small.sum(entry => amount(entry.value)) <= big.sum(entry => amount(entry.value))

  last = small.last() else return
  at = big.find_where(other => other.key == last.key and amount(last.value) <= amount(other.value))
    else return
  smaller_sum(small[..small.size - 1], big.without(at), amount)
}
