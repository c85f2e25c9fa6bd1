// How many rows of each kind may be stored.
part of state

// The other two are `max_participants` and `max_visits`, which a protocol and `may_visit` need too.
const max_studies = 10_000
const max_amendments = 1_000  // in a study
const max_signings = 100      // for a participant

// A request may break these, and then gets 409 with the message.
fn guard_quotas(before: State, after: State, edit tx: Tx) {
  State { studies, amendments, participants, .. } = after
  few_signings = participants.all_changes(before.participants, ((id, _), _, now) => {
    participants.count_under(id) <= max_participants and (now?.signings.size else 0) <= max_signings
  })

  tx.guard_rule(
    "the quota of consent",
    few_signings,
    message: "The study has too many participants, or this one has signed too often.",
  )

  few_visits = participants.all_changes(before.participants, (_, _, now) => {
    (now?.visits.size else 0) <= max_visits
  })

  tx.guard_rule("the quota of visits", few_visits, message: "This participant has too many visits.")

  // Halts can't pile up, since only an approval gives a halted study a session to remove.
  few_amendments = amendments.all_changes(before.amendments, ((_, number), _, now) => {
    number <= max_amendments or now?.filing.is_halt() == true
  })

  tx.guard_rule(
    "the quota of amendments",
    few_amendments,
    message: "The study has too many amendments.",
  )
  tx.guard_rule(
    "the quota of studies",
    studies.size() <= max_studies,
    message: "There are too many studies.",
  )
}
