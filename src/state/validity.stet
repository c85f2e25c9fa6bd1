// What's true of the stored rows taken together. `State.rules` has every route prove that it keeps
// this true, and nothing checks it as the server runs.
part of state

spec fn State.is_valid(self) -> Bool {
  @has_one_chair_at_most()
    and @versions_have_amendments()
    and @amendments_have_versions()
    and @baselines_are_not_carried()
    and @signings_have_versions()
    and @visits_are_within_approval()
}

pub proof fn new_state_is_valid() { claim State {}.is_valid() }

spec fn State.has_one_chair_at_most(self) -> Bool {
  every a: Text {
    every b: Text {
      if @people.row(a)?.role is some(:chair) and @people.row(b)?.role is some(:chair) { a == b }
    }
  }
}

// Each version comes from an amendment that was approved or is urgent. It's that amendment's first,
// unless an urgent one carried it.
spec fn State.versions_have_amendments(self) -> Bool {
  every id: Text {
    if @studies.row(id) is some(study) {
      every at, version in study.history.versions {
        @amendments.row((id, version.amendment)) is some(amendment)
          and took_effect(amendment)
          and if version.basis is :carried {
            amendment.filing.is_urgent and any earlier in 0..at {
              study.history.versions[earlier].amendment == version.amendment
            }
          } else {
            every earlier in 0..at {
              study.history.versions[earlier].amendment != version.amendment
            }
          }
      }
    }
  }
}

// No approval or urgent change is on record without its version.
spec fn State.amendments_have_versions(self) -> Bool {
  every key: AmendmentKey {
    if @amendments.row(key) is some(amendment) {
      amendment.filing.number == key.1
        and @studies.row(key.0) is some(study)
        and if took_effect(amendment) {
          any version in study.history.versions { version.amendment == key.1 }
        }
    }
  }
}

spec fn State.baselines_are_not_carried(self) -> Bool {
  every id: Text {
    if @studies.row(id) is some(study) {
      study.history.versions.get(study.history.baseline - 1)?.basis is not some(:carried)
    }
  }
}

spec fn took_effect(amendment: Amendment) -> Bool {
  amendment.filing.is_urgent or amendment.closing?.outcome is some(:approved(_))
}

spec fn State.signings_have_versions(self) -> Bool {
  every key: (Text, Text) {
    if @participants.row(key) is some(participant) {
      @studies.row(key.0) is some(study) and every signing in participant.signings {
        1 <= signing.version <= study.history.versions.size
      }
    }
  }
}

spec fn State.visits_are_within_approval(self) -> Bool {
  every key: (Text, Text) {
    if @participants.row(key) is some(participant) and @studies.row(key.0) is some(study) {
      stayed_within_approval(participant.visits, study.history)
    }
  }
}
