# Reviews

## 2027-01-09, at edc9209
In the cases below, the board approved version 1 today, which is day 0. It has one session, `night` (drive 100), and base pay of 5000, unless the case says otherwise.

### What I tried
On the built server: odd JSON, dates, names and path numbers; outsiders and a repeated request; races for a cancellation and for the last places; paging through 10,000 participants and an agenda of 1,949; and restarts after a kill. I ran 500 random histories of amendments, cuts and cancellations against a separate check of dates, pay and `displaced`. I opened data from three earlier builds, the first release included, and nothing was lost. One simulated case ran a cut, carried pay, a cancellation and check-ins over eight days. Only the following went wrong.

### Bugs
**1. An amendment silently undoes an urgent cut to the same field, if the cut matches a waiting version.**
1. The chair approves a `night` of 90 from day 30, as amendment 2 and version 2.
2. File amendment 3, based on version 2, for a `night` of 110. It would start on day 30.
3. File amendment 4, urgent and based on version 1, for a `night` of 90. That brings the cut forward to today, as version 3.
4. The chair approves amendment 3, with `onto` 3.

*Right:* amendment 3 is `conflict` after step 3, and the vote gets 409. Amendments 3 and 4 both have `sessions.night` under `changed_fields`, and 3 was filed before the cut existed. SPEC.md says that two amendments to the same field never merge silently, and NOTES.md has no exception for equal values. With a cut to 89, it is `conflict`.

*Seen:* amendment 3 stays `awaiting_chair` with `conflicts` empty, and is approved. The cut lasts for one day, and `night` is 110 from day 1.

**2. A study that's within every quota can grow too large to cut.** This takes an extreme study. Use `largest_protocol` from test/lab.stet, and have the chair approve a different base pay from each of days 1 to 365. Then file urgent cuts, each taking one more minute off a drive. With 30 such dates, it takes 251 cuts.

*Right:* each is 201. It's a reduction, the study has under 400 of its 1,000 amendments, and the store isn't full (`STET_MEMORY=8G`).

*Seen:* the 20th cut gets 413 `too_large`, "a change can write at most 67108864 bytes". After 234 more small approvals, the chair's next one gets the same. A halt is still taken then, but the board's deciding vote on it gets 413. A cancellation and a restart went through afterward.

### For the owner to decide
README.md or NOTES.md allows each of these, but they could hurt someone. I saw each one.

1. **A cancellation lets the chair alone start a board's change early.** The board approves a `night` of 115 and the vulnerable group `children`, from day 180. The chair approves a cancellation, and then a `night` of 132 with `children`, which governs from day 1. The called-off version is still the baseline, so children are recruited 179 days before the board allowed, and drive 32% more than in any version that has governed. Without the cancellation, that waits for day 180. Should calling off a board's version start a hold, as an urgent change that comes before one does?
2. **The chair alone can call off a pause that the board approved, even after the board refuses to.** The board approves no sessions from day 10, and `night` again from day 20. A cancellation changes no field, so it's `awaiting_chair`. It's referred, and the board rejects it. The chair then approves a second one, and the pause is gone. This is NOTES.md's second open question, and it gets around the answer to the first.
3. **Some cancellations need the board, though the ticket says just the chair.** After the board approves pay of 7000 from day 180, a cancellation is `awaiting_board`. This is NOTES.md's first open question.
4. **A cancellation's `forms_to_sign_again` can be empty when people have to sign.** Pay is 5500 from day 10, and 5000 again from day 20. Someone has signed only for the first of those. The cancellation lists no forms, though `payment` is then due from them on day 10. `consent-due` does list them.
5. **A version can govern past a limit after a late review.** `night` is cut urgently to 90, the chair approves 115 while that's open, and the board then approves the cut. The baseline is now 90, and 115 governs from day 1.
6. **The hold after a rejection is easy to avoid.** Once the board has rejected a new session `x`, the same session named `y` is `awaiting_chair`. So is a referred amendment that's withdrawn after one vote against it, and filed again.
7. **An urgent change can make a visit harder without prior review.** Each of these was accepted: shortening two rests from 15 minutes to 10, with the difference moved after the last drive; making a rest 1,440 minutes long; and cutting a drive from 100 to 15 while keeping 15 minutes of a distraction, which then fills it. The first two also took one minute off a drive.
