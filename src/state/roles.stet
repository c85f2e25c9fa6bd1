// Giving out roles, and who is then on the board.
part of state

// There's one chair, so appointing another makes the last one an ordinary reviewer.
pub fn State.appoint(edit self, id: Str, take person: Person) {
  spec role = (old person).role
  claim @role_of(id) == role
  claim every other: Text {
    was = (old self).role_of(other)
    other == id
      or @role_of(other) == if role is :chair and was is :chair { Role.reviewer } else { was }
  }

  if person.role is :chair {
    for (other_id, other) in @people.all().to_list() {
      if other.role is :chair { @people.put(other_id, Person { ..other, role: :reviewer }) }
    }
  }

  @people.put(id, person)
}

pub fn State.board(self) -> Board {
  claim every id: Text {
    result.members.has(id) == (@role_of(id) is :reviewer | :chair)
  }

  claim match result.chair {
    some(id) => @role_of(id) is :chair
    none => every id: Text { @role_of(id) is not :chair }
  }

  var board = Board { members: Set(), chair: none }
  for (id, person) in @people.all().to_list() {
    if person.role is :reviewer | :chair { board.members.add(id) }
    if person.role is :chair { board.chair = id }
  }

  board
}
