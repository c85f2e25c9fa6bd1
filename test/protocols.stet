// The protocols that the scripts file.
import ../src/protocol { Block, Distraction, Name, Payment, Protocol, Recruitment }

pub fn largest_protocol(base_cents: Int, last_drive_minutes: Int) -> Protocol {
  names = names_of(20, 40)
  session = List.filled_by(40, i => {
    Block { kind: :drive, minutes: if i == 39 { last_drive_minutes } else { 1_440 } }
  })

  Protocol {
    sessions: Map.of(names, name => (name, session)),
    distractions: Map.of(names, name => (name, Distraction { intensity: 5, minutes: 1_000_000 })),
    payment: Payment { base_cents, bonus_cents: 100_000_000 },
    recruitment: Recruitment {
      participants: 10_000,
      min_age: 0,
      max_age: 150,
      vulnerable_groups: Set.of(names),
      channels: Set.of(names),
    },
  }
}

// One drive, with this recruitment.
pub fn small_protocol(groups: [Name] = [], channels: [Name] = ["posters"]) -> Protocol {
  Protocol {
    sessions: Map.of_pairs([("night", [Block { kind: :drive, minutes: 100 }])]),
    distractions: Map(),
    payment: Payment { base_cents: 5_000, bonus_cents: 0 },
    recruitment: Recruitment {
      participants: 40,
      min_age: 18,
      max_age: 60,
      vulnerable_groups: Set.of(groups),
      channels: Set.of(channels),
    },
  }
}

// It has this many each of sessions, distractions, groups and channels.
pub fn protocol_of(count: Int, name_bytes: Int, blocks: Int) -> Protocol {
  names = names_of(count, name_bytes)
  session = List.filled(blocks, Block { kind: :drive, minutes: 10 })
  Protocol {
    ..small_protocol(names, names),
    sessions: Map.of(names, name => (name, session)),
    distractions: Map.of(names, name => (name, Distraction { intensity: 1, minutes: 1 })),
  }
}

pub fn without_sessions(study: Protocol) -> Protocol {
  Protocol { ..study, sessions: Map(), distractions: Map() }
}

pub fn names_of(count: Int, bytes: Int) -> List<Name> {
  List.filled_by(count, i => Name.of(i.zero_pad(bytes)) else panic("digits are a name"))
}
