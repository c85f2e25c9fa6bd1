// The stored data, and the rules that every change to it has to follow. access.stet says who may
// see and do what.
part access

import server/saved_state { Tx }
import server/store
import ./history { History }

// Someone has one role, so nobody both runs studies and reviews them. An outsider may do nothing.
pub type Role = outsider | researcher | reviewer | chair

// A person's row is never removed, since amendments and votes refer to it.
pub data Person { name: Text, role: Role }

pub type Title = Text where not it.is_blank() and it.size <= 200, "must have 1 to 200 bytes"
pub data Study { title: Title, history: History }

// The tables are private, so a route can only reach a row through access.stet.
pub type State {
  people: store.Table<Text, Person> = store.Table(),  // by account id
  studies: store.Table<Text, Study> = store.Table(),
}

pub State is store.Tables

pub const database = saved_state.Database<State>.new()

// The role of the ethics office's account in server/members.
pub const office_role = 1

pub State is saved_state.Stored {
  keeps_members = true

  fn rules(before: State, after: State, edit tx: Tx) {
    // A new table won't compile until it's listed here.
    State { people, studies } = after
    role = before.role_of(tx.user_id)

    only_office = people.all_changes(before.people, (_, _, _) => tx.role >= office_role)
    tx.guard_rule("only the ethics office gives out roles", only_office)

    studies_stay = studies.all_changes(before.studies, (_, was, now) => {
      now is not none and (was is not none or role is :researcher)
    })

    kept_studies = tx.keeps_rule("a researcher adds a study, and nobody removes it", studies_stay)
    proved require kept_studies

    tx.guard_rule(
      "the quota of studies",
      studies.size() <= 10_000,
      message: "There are too many studies.",
    )
  }
}

// There's one chair, so appointing another makes the last one an ordinary reviewer.
pub fn State.appoint(edit self, id: Str, take person: Person) {
  if person.role is :chair {
    for (other_id, other) in @people.all().to_list() {
      if other.role is :chair { @people.put(other_id, Person { ..other, role: :reviewer }) }
    }
  }

  @people.put(id, person)
}

// Returns the new study's id.
pub fn State.add_study(edit self, edit tx: Tx, title: Title) -> Text {
  @check_researcher(tx)
  id = tx.new_id()
  @studies.insert(id, Study { title, history: History.new() })
  id
}
