// What a study does to its participants. Each version of a study has one protocol.
import error
import json { Json }

// Names are compared byte for byte, so they have just one spelling.
pub type Name = Text where is_name(it), "must be 1 to 40 of a-z, 0-9, _ and -"

fn is_name(text: Str) -> Bool {
  1 <= text.size <= 40 and text.bytes.all(byte => byte is 'a'..='z' | '0'..='9' | '_' | '-')
}

// A task is any work outside the simulator, such as a questionnaire.
pub type Activity = drive | task | rest
pub type BlockMinutes = Int where 1 <= it <= 1_440
pub data Block { kind: Activity, minutes: BlockMinutes }

// One visit to the lab.
pub type Session = List<Block> where 1 <= it.size <= 40

pub type Intensity = Int where 1 <= it <= 5
pub type Exposure = Int where 1 <= it <= 1_000_000

// `minutes` is how long a participant drives with this distraction, over the whole study.
pub data Distraction { intensity: Intensity, minutes: Exposure }

pub type Cents = Int where 0 <= it <= 100_000_000

// What one participant gets for the whole study. The bonus is the most that they can earn.
pub data Payment { base_cents: Cents, bonus_cents: Cents }

pub const max_participants = 10_000
pub type Headcount = Int where 1 <= it <= max_participants
pub type Age = Int where 0 <= it <= 150
pub type Names = Set<Name> where it.size <= 20

pub data Recruitment {
  participants: Headcount,
  min_age: Age,
  max_age: Age,
  vulnerable_groups: Names,
  channels: Names,
}

// No field has a default, so that a client who forgets one doesn't propose to empty it.
pub data Protocol {
  sessions: Map<Name, Session>,
  distractions: Map<Name, Distraction>,
  payment: Payment,
  recruitment: Recruitment,
}

pub Protocol is Json

// These aren't `where` clauses, because merging two sound protocols can give one that has a flaw.
pub table Flaw                 | message: error.Sentence {
  too_many_sessions            | "A study has at most 20 sessions."
  too_many_distractions        | "A study has at most 20 distractions."
  empty_age_range              | "min_age is above max_age."
  distraction_outlasts_driving | "A distraction lasts longer than all of the driving."
}

pub fn Flaw.error(self) -> error.Error { error.bad_request(@message, code: "{self}") }

pub fn Protocol.flaw(self) -> Flaw? {
  claim (result is none)
    == (@sessions.size <= 20
      and @distractions.size <= 20
      and @recruitment.min_age <= @recruitment.max_age
      and every _, distraction in @distractions { distraction.minutes <= @driving_minutes() })

  if @sessions.size > 20 { return :too_many_sessions }
  if @distractions.size > 20 { return :too_many_distractions }
  if @recruitment.min_age > @recruitment.max_age { return :empty_age_range }

  driving = @driving_minutes()
  if @distractions.any((_, it) => it.minutes > driving) { return :distraction_outlasts_driving }
  none
}

pub fn Block.driving(self) -> Int {
  if @kind is :drive { @minutes } else { 0 }
}

pub fn Block.working(self) -> Int {
  if @kind is :rest { 0 } else { @minutes }
}

pub fn driving_in(session: Session) -> Int { session.sum(block => block.driving()) }

pub fn Protocol.driving_minutes(self) -> Int {
  @sessions.values().sum(session => driving_in(session))
}
