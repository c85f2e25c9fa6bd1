// The forms in which earlier releases saved a study, and how each is brought up to date.
part of state

// The upgrades can't know the date, so they make room for a halt from the first version on.
pub Study is store.Row {
  version = 3

  fn upgrade(take old: StudyV2) -> Study {
    room_for_halt = old.room_for_halt.map(it => padding(it.size + room_to_file(old.history, 1)))
    Study { room_for_halt, title: old.title, history: old.history }
  }
}

// Its padding is just for the versions that a halt would carry.
data StudyV2 { title: Title, history: History, room_for_halt: Frozen<List<u8>>? = none }

pub StudyV2 is store.Row {
  version = 2

  fn upgrade(take old: StudyV1) -> StudyV2 {
    room_for_halt = padding(room_to_carry(old.history, 1))
    StudyV2 { room_for_halt, title: old.title, history: old.history }
  }
}

data StudyV1 { title: Title, history: History }
pub StudyV1 is store.Row
