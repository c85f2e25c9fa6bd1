// Who may see and do what. The service is for one research group and its board, so everyone who
// has a role sees every study.
part of state

fn State.role_of(self, id: Str) -> Role {
  // The rules and the routes both call this, so only this claim would notice a mistake in it.
  claim result == (@people.get(id)?.role else :outsider)

  person = @people.get(id) else return :outsider
  person.role
}
