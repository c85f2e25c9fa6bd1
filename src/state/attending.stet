// Recording participants' consent, departures and visits.
part of state

// A participant's first signing enrolls them.
pub fn State.record_signing(
  edit self,
  tx: Tx,
  id: Str,
  code: Code,
  version: Size,
  forms: Set<Form>,
) {
  // It adds just what was asked for, and to nobody else's record.
  claim if succeeds {
    earlier = (old @participants).row((id, code))?.signings else []
    @participants.differs_only_at(old @participants, (id, code))
      and @participants.row((id, code)) is some(later)
      and later.signings
        == earlier + [Signing { version, forms, recorded_by: tx.user_id, at: tx.now }]
  }

  @check_researcher(tx)
  if not 1 <= version <= error.found(@studies.get(id)).history.latest() {
    fail error.bad_request("The study has no such version.", code: "unknown_version")
  }

  var participant = @participants.get((id, code)) else Participant {}
  if participant.has_left { fail Obstacle.has_left.error() }

  participant.signings.push(Signing { version, forms, recorded_by: tx.user_id, at: tx.now })
  @participants.put((id, code), participant)
}

pub fn State.record_departure(edit self, tx: Tx, id: Str, code: Code) {
  claim if succeeds { @participants.row((id, code))?.has_left == true }

  @check_researcher(tx)
  participant = error.found(@participants.get((id, code)))
  if not participant.has_left {
    @participants.put((id, code), Participant { ..participant, has_left: true })
  }
}

pub fn State.record_visit(edit self, tx: Tx, id: Str, code: Code, session: Name, version: Size) {
  // The caller checks them in, now, by the study's stored versions and places, and nobody else's
  // record changes.
  claim if (old self).role_of(tx.user_id) is :researcher
      and (old @studies).row(id) is some(study)
      and (old @participants).row((id, code)) is some(was)
      and after_check_in(was, study.history, (old self).count_places(id), Visit {
        session,
        version,
        recorded_by: tx.user_id,
        at: tx.now,
      }) returns checked_in {
    succeeds
      and identical(@participants.row((id, code)), some(checked_in))
      and @participants.differs_only_at(old @participants, (id, code))
  } else {
    fails
  }

  @check_researcher(tx)
  history = error.found(@studies.get(id)).history
  var participant = error.found(@participants.get((id, code)))
  visit = Visit { session, version, recorded_by: tx.user_id, at: tx.now }
  admission.check_in(edit participant, history, @count_places(id), visit)
  @participants.put((id, code), participant)
}

// Any researcher may void a visit, whoever recorded it.
pub fn State.void_visit(edit self, tx: Tx, id: Str, code: Code, number: Int, reason: Reason) {
  @check_researcher(tx)
  var participant = error.found(@participants.get((id, code)))
  admission.void(edit participant, number, Voiding { by: tx.user_id, at: tx.now, reason })
  @participants.put((id, code), participant)
}

fn State.count_places(self, id: Str) -> Int {
  // It counts just those of this study who have a visit that isn't void.
  spec placed = @participants.rows_with(it => it.placed, id)
  claim result == min(placed.size(), 1 << 50)
  claim every key: (Text, Text) {
    (placed.get(key) is not none)
      == (key.0 == id and @participants.row(key) is some(row) and has_begun(row.visits))
  }

  @participants.count_by(it => it.placed, id)
}

// A claim can't call a function that edits its arguments, so it calls this.
fn after_check_in(
  take participant: Participant,
  history: History,
  places_taken: Int,
  visit: Visit,
) -> Participant {
  admission.check_in(edit participant, history, places_taken, visit)
  participant
}
