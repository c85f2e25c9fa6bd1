# Notes

## Rules that must always hold
1. Small amendments that together cross a limit always go to the full board.
2. Two amendments to the same field never merge silently, even if one is urgent.
3. Exactly one approved version governs any date from the start of a study's first. A day that's over never gets another, and a cancellation doesn't change the day of its approval either.
4. The full board has approved a version only if a quorum of its members voted for that very version, and nobody votes on their own amendment.
5. However small the board is, the chair alone never decides an amendment that was referred, an ordinary one that's held, or the review of an urgent change that's past a limit. Nor does the chair alone call off a version that the board approved, or start a version before the date of the board's last one.
6. Each approved or urgent amendment has exactly one version, apart from those that an urgent one carried, and no other amendment has any.
7. An urgent change skips prior review only by reducing burden. It makes no session or distraction heavier on any date, and never alters the pay or recruitment of any date.
8. No cut drops a new or heavier session that's waiting along with a new vulnerable group or a lower minimum age, unless it's a halt.
9. Nothing that's waiting to start can stop a halt. A full store takes a halt and a researcher's login, even after a restart, except where README.md says that it can't.
10. Once a cancellation is approved, no version that was waiting ever governs, and no later date has anything but the protocol that governed at its approval, until another change is made.
11. Nobody counts as having consented to something other than what they signed.
12. However a study is amended, nobody's visits add up to more sessions, driving or work than the highest total among those visits' versions.
13. Each visit was under the version that governed at that moment, by someone who had signed for that very session and had an approved place.
14. No version, filing, decision, signing or visit is ever changed or removed, except that a visit may be voided.
15. Only people whom the ethics office has let in see or change a study.

## Other rules
### People
- The service is for one research group and one board. Someone has one role, and the office is trusted to give them out, even to itself. Appointing a chair makes the last one a reviewer.
- Accounts can't be deleted, since the record refers to them. One whose name has an @ can't be given a role. A new `OFFICE_NAME` adds a second office, and the first keeps its powers.
- Someone with no role gets the same refusal whatever is stored, so it tells them nothing about a study.
- Any researcher may withdraw an amendment or void a visit, whoever entered it.

### Protocols
- Names of sessions, distractions, groups and channels, and participants' codes, are 1 to 40 of a-z, 0-9, _ and -.
- A protocol is refused if `min_age` is above `max_age`, or a distraction lasts longer than all of the driving. It may have no sessions, even in an ordinary amendment.
- A field is one session, one distraction, or one item of payment or recruitment. The order of sessions, groups and channels means nothing.
- Only one block of at least 10 minutes' rest ends a stretch, or the end of a session, since sessions are taken to be on separate days. Rests and channels have no limit on drift.

### Merging and starting
- An approval makes a version from the latest one, with just the amendment's changes. An amendment can't be edited: withdraw it, and file another on the latest version.
- A field conflicts even if both amendments gave it the same value, or it has been changed back. It also conflicts if an urgent change that's newer than `based_on` changed it, even to the value that it has there, or carried a waiting change to it. Two first proposals always conflict, and list no fields.
- A first version starts on the day that it's approved, and a later one the next day. It also waits for its `not_before`, which is at most 366 days from filing, and for the version before it, even if that's the chair's, was carried or changed other fields. Only an urgent change or a cancellation gets ahead of a waiting version. Of two that start on one day, the newer governs all of it.

### Votes
- An open amendment's route is worked out again whenever it's read or voted on, from its merged protocol. So a hold applies even to one that was filed before the hold began. A referral can't be taken back.
- The chair's own rejection holds nothing, and nor does the board's rejection of an urgent change or of a first proposal.
- A vote lapses when another version comes first, and doesn't count while its voter is off the board. A voter may vote again until the amendment is decided, and only their latest vote is kept.
- The board has rejected an amendment once so many are against it that the rest are no quorum, and at least two have approved or rejected it. An author who has joined the board counts toward its size, but isn't one of the rest. Only a vote decides an amendment, so after a change of roles someone may have to vote again.
- Whatever the board approves becomes the baseline, even a held amendment or a cancellation, and stays so if it's displaced. What it rejects never does. A cut that it approves late becomes the baseline unless a newer version is. Any version that the chair has approved since that cut stays, though it may be past a limit from there.

### Urgent changes
- One has to be based on the version that governs today, and can't be withdrawn. Its review measures its own version from the baseline of the day that it was filed. If that review rejects it, it goes on governing until an amendment replaces it.
- A session is heavier if it has more driving, more work or a longer stretch, or if it loses more minutes of rest than of work. Only its total rest is compared, which includes pauses of under 10 minutes. More rest lightens it only by shortening the longest stretch.
- A cut gets `undoes_reduction` if it has a session or a distraction that a waiting version in the timeline lacks, or has in a lighter form, even if its totals are lower. `conflicts` lists each, with the first such version.
- A cut gets `drops_safeguard` only if the session and the more vulnerable recruits are in the same later period of the timeline, compared with today's version. What the cut keeps makes no difference, and nor do distractions. This comes after a cut's other refusals, and before those for a quota or a full store.
- A cut adds a version on each date on which the waiting pay or recruitment changes. Those have the `basis` `carried`, and the cut's sessions, distractions, `amendment` and `baseline_version`. They're numbered after it by date, need no vote, and never become the baseline. Another cut carries them again.

### Cancellations
- One is based on the latest version, and needn't change a field. It gets 409 `nothing_to_cancel` unless a version governs today and the timeline has a later one. Its changed fields and forms to sign again are those that differ from the latest version, and later amendments merge or conflict with it as with any other.
- An outdated one has no `review`, and stays on the agenda until it's withdrawn. A vote on it gets 409 `outdated`, if its `onto` is the cancellation's `based_on` or the latest version, and no other refusal applies.
- An approved one lists under `displaced_amendments`, by number, every amendment whose own version is dated after that day, even one that was displaced already. Those versions can still be read, but later approvals don't wait for them and a cut doesn't list them. Its own version waits until the next day like any other. So until then it can be displaced, which brings nothing back, and if the board approved it, it holds another cancellation.

### Consent
- Even a reduction needs its form signed again. A study with no distractions needs no form for them, and recruitment has none. A signing can be for any version that exists, including one that hasn't started.
- Someone has *finished* if they have a visit, and no session left in the version that governs the date. Those who have left or finished have nothing to sign. `may_take_part` is true of anyone else who has nothing to sign.
- Sessions that were each signed for needn't have been on one form. Someone who has signed for a version with only `a`, and for one with only `b`, may have `b` under a version that has both, once they've had `a`.
- `forms_to_sign_again` has the needed forms that differ from the version in `review.onto`, whatever anyone's visits are. That version may not have started, so those who signed for another may need more.
- Consent on a past date isn't an audit. `on` picks the version, and all signings, visits, places and any departure count, even if they were recorded after that date.

### Visits
- A visit keeps its version and that version's minutes, even if an urgent change comes later that day. A `session` that isn't a valid name gets 400. `over_approved` lists the `measures` that are over, each with its `measure`, `total` and `limit`.
- A first visit takes one of the version's places, and keeps it after the participant has left. Signing takes none. An amendment may approve fewer people than have begun, and those go on.
- `may_visit` has the sessions for which a check-in would be accepted, so it's empty for someone who is at the quota. It's in byte order, like `sessions_left`.
- A void visit stays listed under its number, and counts toward nothing but the quota. Voiding gets 409 `cannot_void` once the visit is void, its day is over, or the participant has left. If the clock is set back, a visit that has a later one still can't be voided, since rule 12 could be broken.

### Data from earlier releases
- If the chair alone called off the board's last version, that study has the hold for an overtaken board.
- A cut from a release that carried nothing displaces even an amendment that changed only pay or recruitment.
