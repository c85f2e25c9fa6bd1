# Notes

## Open questions
None.

## Rules that must always hold
1. Small amendments that together cross a limit always go to the full board.
2. Two amendments to the same field never merge silently, even if one is urgent.
3. Exactly one approved version governs any date from a study's first approval on, and a day that's over never gets another.
4. An urgent change skips prior review only by reducing burden. It makes no session or distraction heavier on any date, and never alters the pay or recruitment of any date.
5. The full board has approved a version only if a quorum of its members voted for that very version, and nobody approves their own amendment.
6. Nobody counts as having consented to something other than what they signed.
7. Only people whom the ethics office has let in see or change a study.
8. Each approved or urgent amendment has exactly one version, apart from those that an urgent one carried, and no other amendment has any.
9. The chair alone never decides an amendment that was referred to the board, or closes the review of an urgent change that's past a limit, however small the board is.
10. The chair alone never decides an ordinary amendment that one of README.md's holds sends to the board.
11. Nothing that's waiting to start can stop a halt.
12. However a study is amended, nobody's visits add up to more sessions, driving or work than the highest total among those visits' versions.
13. Each visit was under the version that governed at that moment, by someone who had signed for that very session and had an approved place.
14. No visit is ever changed or removed, except that it may be voided.
15. Once a cancellation is approved, no version that was waiting ever governs, and no later date has anything but the protocol that governed at its approval, until another change is made.
16. A cancellation changes neither the day that it's approved nor any earlier day.
17. The chair alone never approves a cancellation that calls off a version that the board approved, or starts a version before the date of the board's last one.
18. No cut drops a new or heavier session that's waiting along with a new vulnerable group or a lower minimum age, unless it's a halt.
19. A full store takes a halt and a researcher's login, even after a restart, except where README.md says that it can't.

## Other rules
- The service is for one research group and one board. Someone has one role, and the office is trusted to give them out, even to itself. Appointing a chair makes the last one a reviewer. Accounts can't be deleted, since the record refers to them.
- The limits on drift are the same for every study.
- A rest ends a stretch if it's one block of at least 10 minutes, and so does the end of a session. Sessions are taken to be on separate days. Rests have no limit on drift, and more rest lightens a session only if it shortens the longest stretch.
- A pause of under 10 minutes counts toward a session's total rest. So an urgent change can't drop such a pause for free, but it may turn part of a long rest into short pauses.
- A quorum is more than half of the board, counting the chair, and at least two people. That many have to approve.
- A field is one session, one distraction, or one item of payment or recruitment. The order of sessions, groups and channels means nothing. Channels have no limit on drift.
- A field conflicts even if both amendments gave it the same value, or it has been changed back. It also conflicts if an urgent change that's newer than `based_on` changed it, even to the value that it has there. An amendment can't be edited: withdraw it, and file another on the latest version. Any researcher may withdraw one.
- A protocol is refused if `min_age` is above `max_age`, or a distraction lasts longer than all of the driving. It may have no sessions, which halts the study.
- An open amendment's route is worked out again whenever it's read or voted on. It goes to the board if there's no chair, the chair wrote it, or the chair has referred it.
- A hold applies to stored studies too, and to amendments that were filed before it began. An amendment that the board approves under a hold becomes the baseline, like any other. The chair's own rejection holds nothing, and nor does the board's rejection of an urgent change or of a first proposal.
- A version that the board rejected is never the baseline, and a displaced one that it approved stays the baseline. If the board approves an urgent cut late, the cut becomes the baseline unless a newer version is. Any version that the chair has approved since stays, though it may be past a limit from there.
- A vote lapses when another version comes first, and doesn't count while its voter is off the board. A voter may vote again until the amendment is decided, and only their latest vote is kept.
- The board has rejected an amendment once so many are against it that the rest are no quorum, and at least two have approved or rejected it. An author who has joined the board counts toward its size, but isn't one of the rest. Only a vote decides an amendment, and a change of roles doesn't.
- A first version starts on the day that it's approved, and a later one the next day. It also waits for its `not_before`, which is at most 366 days from filing, and for the version before it, even if that's the chair's or changed other fields. Only an urgent change or a cancellation gets ahead of a waiting version. Of two that start on one day, the newer governs all of it.
- An urgent change has to be based on the version that governs today, and can't be withdrawn. Its later review measures it from the baseline of the day it was filed. If that review rejects it, the lighter version goes on governing until an amendment replaces it.
- An urgent change is refused if it has a session or a distraction that a waiting version in the timeline lacks, or has in a lighter form, even if its totals are lower. So it has to include the waiting version's cuts.
- `drops_safeguard` doesn't look at what the cut keeps, or at distractions. Like any other refusal of a filing, it comes before those for a quota or a full store.
- Carried versions are numbered after the urgent one, by date, and have its `amendment` and `baseline_version`. Later approvals merge into them and wait for them, and another urgent change carries them again.
- An amendment that's based on a waiting version conflicts with a cut that carried it, if it changes a field that was carried. It has to be filed again on the latest version.
- An amendment whose changes were only to pay or recruitment stays `approved` when an urgent change comes before it. One that was stored as `displaced` before urgent changes carried anything stays so.
- A cancellation counts as an ordinary amendment for the limits, the holds and referrals, and becomes the baseline if the board approves it. Its changed fields and forms to sign again are those that differ from the latest version, and later amendments conflict with it as with any other.
- A cancellation that the board approved is an ordinary amendment too, so until its version starts the next day, another cancellation goes to the board.
- A vote on an outdated cancellation gets `outdated` if its `onto` is the cancellation's `based_on` or the latest version, and no other refusal applies.
- A cancellation lists every amendment whose own version is dated after the day of its approval, even one that was displaced already. An urgent change doesn't list one that had been called off.
- A cancellation's own version waits until the next day, so until then another cancellation or an urgent change can displace it like any other. What it called off stays called off.
- There are three consent forms: `sessions`, `distractions` and `payment`. Any change to what one describes, even a reduction, needs it signed again, unless the participant has signed those same terms before. A study with no distractions needs no form for them, and recruitment has none.
- Sessions that were each signed for needn't have been on one form. Someone who has signed for a version with only `a`, and for one with only `b`, may have `b` under a version that has both, once they've had `a`.
- `forms_to_sign_again` takes no account of visits.
- Consent on a past date isn't an audit. `on` picks the version, and all signings, visits, places and any departure count, even if they were recorded after that date.
- Consent can be recorded for any version, including one that hasn't started. A participant's departure is final.
- A check-in is for today, in UTC, and the visit keeps its version even if an urgent change comes later that day. A `session` that isn't a valid name gets 400.
- A first visit takes one of the version's places, and keeps it after the participant has left. Signing takes none. An amendment may approve fewer people than have begun, and those go on.
- Any researcher may void a visit, which keeps its number. If the clock is set back, a visit that has a later one still can't be voided, since rule 12 could be broken.
- Names of sessions, distractions, groups and channels, and participants' codes, are 1 to 40 of a-z, 0-9, _ and -.
- Quotas: 10,000 studies; 1,000 amendments and 10,000 participants in a study; 100 signings and 100 visits for a participant; 20 each of sessions, distractions, groups and channels; and 40 blocks of up to a day in a session. Withdrawn amendments count. Someone with 100 visits, even void ones, has an empty `may_visit`. A halt is taken even past the quota.
