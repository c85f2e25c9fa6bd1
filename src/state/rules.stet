// The rules that every write has to follow. One that's passed to `keeps_rule` is proved of each
// route, and checked on each write as well.
part of state

pub State is saved_state.Stored {
  keeps_members = true

  fn rules(before: State, after: State, edit tx: Tx) {
    // A new table won't compile until it's listed here.
    State { people, studies, amendments, participants } = after
    role = before.role_of(tx.user_id)

    only_office = people.all_changes(before.people, (_, _, _) => tx.role >= office_role)
    kept_roles = tx.keeps_rule("only the ethics office gives out roles", only_office)
    proved require kept_roles

    studies_stay = studies.all_changes(before.studies, (_, was, now) => {
      now is not none and (was is not none or role is :researcher)
    })

    kept_studies = tx.keeps_rule("a researcher adds a study, and nobody removes it", studies_stay)
    proved require kept_studies

    only_insiders = studies.all_changes(before.studies, (_, _, _) => role is not :outsider)
      and amendments.all_changes(before.amendments, (_, _, _) => role is not :outsider)

    kept_outsiders_out = tx.keeps_rule("an outsider changes no study or amendment", only_insiders)
    proved require kept_outsiders_out

    filings_stay = amendments.all_changes(before.amendments, (_, was, now) => match (was, now) {
      (_, none) => false
      (none, some(new)) => role is :researcher and new.filing.author == tx.user_id
      (some(earlier), some(later)) => earlier.closing is none and earlier.filing == later.filing
    })

    kept_filings = tx.keeps_rule(
      "a researcher files an amendment as themselves, and it stays as filed and decided",
      filings_stay,
    )
    proved require kept_filings

    only_own_vote = amendments.all_changes(before.amendments, (_, was, now) => {
      changes_only_vote_of(tx.user_id, role, was, now)
    })

    kept_votes = tx.keeps_rule("only a member of the board casts their vote", only_own_vote)
    proved require kept_votes

    past_is_fixed = studies.all_changes(before.studies, (_, was, now) => {
      keeps_the_past(
        was?.history else History.new(),
        now?.history else History.new(),
        time.date(tx.now),
      )
    })

    kept_past = tx.keeps_rule("a version is never changed, removed or backdated", past_is_fixed)
    proved require kept_past

    signings_stay = participants.all_changes(before.participants, (_, was, now) => {
      earlier = was else Participant {}
      role is :researcher
        and not earlier.has_left
        and now is some(later)
        and later.signings.first_items(earlier.signings.size) == earlier.signings
    })

    kept_signings =
      tx.keeps_rule("a researcher records consent, and only adds to the record", signings_stay)
    proved require kept_signings

    visits_stay = participants.all_changes(before.participants, (_, was, now) => {
      only_adds_or_voids(was?.visits else [], now?.visits else [], tx)
    })

    kept_visits =
      tx.keeps_rule("a visit is recorded as it happens, and can only be voided", visits_stay)
    proved require kept_visits

    visits_approved = participants.all_changes(before.participants, ((id, _), was, now) => {
      earlier = was else Participant {}
      every at, visit in (now?.visits else []) {
        at < earlier.visits.size or after.approves(id, earlier, visit)
      }
    })

    kept_approval = tx.keeps_rule(
      "a visit has the governing version, a signing for its session and a place",
      visits_approved,
    )
    proved require kept_approval

    guard_quotas(before, after, edit tx)

    if not tx.skips_proof {
      proved require if before.is_valid() { after.is_valid() }
    }
  }
}

fn changes_only_vote_of(user_id: Str, role: Role, was: Amendment?, now: Amendment?) -> Bool {
  (earlier, later) = (was?.votes else Map(), now?.votes else Map())
  (earlier.keys() + later.keys()).all(voter => {
    earlier.get(voter) == later.get(voter) or (voter == user_id and role is :reviewer | :chair)
  })
}

fn keeps_the_past(was: History, now: History, today: time.Date) -> Bool {
  kept = was.versions.size
  now.versions.first_items(kept) == was.versions
    and now.versions[kept..].all(version => version.starts_on >= today)
}

fn only_adds_or_voids(was: [Visit], now: [Visit], tx: Tx) -> Bool {
  now.size >= was.size and every at, visit in now {
    match was.get(at) {
      some(earlier) => visit == earlier or is_voiding(earlier, visit, tx)
      none => visit.recorded_by == tx.user_id and visit.at == tx.now and visit.voided is none
    }
  }
}

fn is_voiding(was: Visit, now: Visit, tx: Tx) -> Bool {
  Visit { ..now, voided: none } == was
    and now.voided is some(voiding)
    and voiding.by == tx.user_id
    and voiding.at == tx.now
    and time.date(tx.now) <= was.date()
}

// `participant` is as they were before the visit, which this state has.
fn State.approves(self, id: Str, participant: Participant, visit: Visit) -> Bool {
  history = @studies.get(id)?.history else return false
  if history.governing(time.date(visit.at)) != visit.version { return false }

  study = history.version(visit.version).protocol
  session = study.sessions.get(visit.session) else return false
  is_signed_for = participant.signings.any(signing => {
    signing.forms.has(:sessions)
      and history.versions.get(signing.version - 1) is some(signed)
      and signed.protocol.sessions.get(visit.session) == session
  })

  is_signed_for
    and (has_visit(participant.visits) or @count_places(id) <= study.recruitment.participants)
}
