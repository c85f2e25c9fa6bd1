# Reviews

## 2027-01-09, at edc9209
In the cases below, the board approved version 1 today, which is day 0. It has one session, `night` (drive 100), and base pay of 5000, unless the case says otherwise.

### What I tried
On the built server: odd JSON, dates, names and path numbers; outsiders and a repeated request; races for a cancellation and for the last places; paging through 10,000 participants and an agenda of 1,949; and restarts after a kill. I ran 500 random histories of amendments, cuts and cancellations against a separate check of dates, pay and `displaced`. I opened data from three earlier builds, the first release included, and nothing was lost. One simulated case ran a cut, carried pay, a cancellation and check-ins over eight days. Only the following went wrong.

### Bugs
**1. An amendment silently undoes an urgent cut to the same field, if the cut matches a waiting version.**
1. The chair approves a `night` of 90 from day 30, as amendment 2 and version 2.
2. File amendment 3, based on version 2, for a `night` of 110. It would start on day 30.
3. File amendment 4, urgent and based on version 1, for a `night` of 90. That brings the cut forward to today, as version 3.
4. The chair approves amendment 3, with `onto` 3.

*Right:* amendment 3 is `conflict` after step 3, and the vote gets 409. Amendments 3 and 4 both have `sessions.night` under `changed_fields`, and 3 was filed before the cut existed. SPEC.md says that two amendments to the same field never merge silently, and NOTES.md has no exception for equal values. With a cut to 89, it is `conflict`.

*Seen:* amendment 3 stays `awaiting_chair` with `conflicts` empty, and is approved. The cut lasts for one day, and `night` is 110 from day 1.

**2. A study that's within every quota can grow too large to cut.** This takes an extreme study. Use `largest_protocol` from test/lab.stet, and have the chair approve a different base pay from each of days 1 to 365. Then file urgent cuts, each taking one more minute off a drive. With 30 such dates, it takes 251 cuts.

*Right:* each is 201. It's a reduction, the study has under 400 of its 1,000 amendments, and the store isn't full (`STET_MEMORY=8G`).

*Seen:* the 20th cut gets 413 `too_large`, "a change can write at most 67108864 bytes". After 234 more small approvals, the chair's next one gets the same. A halt is still taken then, but the board's deciding vote on it gets 413. A cancellation and a restart went through afterward.

### For the owner to decide
README.md or NOTES.md allows each of these, but they could hurt someone. I saw each one.

1. **A cancellation lets the chair alone start a board's change early.** The board approves a `night` of 115 and the vulnerable group `children`, from day 180. The chair approves a cancellation, and then a `night` of 132 with `children`, which governs from day 1. The called-off version is still the baseline, so children are recruited 179 days before the board allowed, and drive 32% more than in any version that has governed. Without the cancellation, that waits for day 180. Should calling off a board's version start a hold, as an urgent change that comes before one does?
2. **The chair alone can call off a pause that the board approved, even after the board refuses to.** The board approves no sessions from day 10, and `night` again from day 20. A cancellation changes no field, so it's `awaiting_chair`. It's referred, and the board rejects it. The chair then approves a second one, and the pause is gone. This is NOTES.md's second open question, and it gets around the answer to the first.
3. **Some cancellations need the board, though the ticket says just the chair.** After the board approves pay of 7000 from day 180, a cancellation is `awaiting_board`. This is NOTES.md's first open question.
4. **A cancellation's `forms_to_sign_again` can be empty when people have to sign.** Pay is 5500 from day 10, and 5000 again from day 20. Someone has signed only for the first of those. The cancellation lists no forms, though `payment` is then due from them on day 10. `consent-due` does list them.
5. **A version can govern past a limit after a late review.** `night` is cut urgently to 90, the chair approves 115 while that's open, and the board then approves the cut. The baseline is now 90, and 115 governs from day 1.
6. **The hold after a rejection is easy to avoid.** Once the board has rejected a new session `x`, the same session named `y` is `awaiting_chair`. So is a referred amendment that's withdrawn after one vote against it, and filed again.
7. **An urgent change can make a visit harder without prior review.** Each of these was accepted: shortening two rests from 15 minutes to 10, with the difference moved after the last drive; making a rest 1,440 minutes long; and cutting a drive from 100 to 15 while keeping 15 minutes of a distraction, which then fills it. The first two also took one minute off a drive.

## 2027-01-09, at bba11e0
This looks where the review above didn't, and its cases begin the same way. The code hasn't changed since, so its bugs and gaps still stand.

### What I tried
On the built server: halts in a full store, before and after a restart; data files that were cut short, altered, removed, reached through a link or replaced while in use; a second server on the same data; odd account names, logging out and replacing the office's account; repeats after a change of role; and one list's cursor on another. No read or halt took a second, in a study of 230,946 versions, one with 300,000 signings or one with 990 rejections.

In a simulation, I ran 120 random studies for 25 days each, with power losses and changes to the board. All 45,000 or so replies matched a separate model of votes, holds, cuts, cancellations, consent and visits. Only the following went wrong.

### Bugs
Both need a store whose memory is full. NOTES.md says that a halt is taken then "if the request is short: a summary of 500 bytes fits", given at least 512 MB. I saw each with `STET_MEMORY=512M`, and with `1G`.

**1. Once a full store has been restarted, it refuses even the shortest halt.**
1. Set up the usual study, with `posters` as its one channel.
2. Fill the store with other studies, until a write gets 507. Each has 20 sessions of 40 blocks, 20 distractions, 20 groups and 20 channels, as `largest_protocol` in test/lab.stet does, and 20 changes of base pay that the chair has approved. It takes about 490 in 512 MB.
3. Stop the server, and start it with the same settings.
4. With a token from before, file an urgent change to the first study that has no sessions, and the summary `s`.

*Right:* 201, and the study is halted. The same halt of a like study was taken just before step 3.

*Seen:* 507 `memory`, "there's no room to save it". It was the same 90 seconds later, and after another restart. A researcher's `POST /login` also gets 507 now, though it worked before step 3. Both work once the server is started with more memory. A store that I filled with smaller protocols, of 6 sessions of 10 blocks, did take the halt after its restart.

**2. A full store refuses a short halt if the study names a few groups and channels, or the request has an `Idempotency-Key`.** Set up these three studies, with nothing waiting. Before each halt, fill the store as `fill_store` in test/run.stet does. There's no restart.

| The study's recruitment | Its halt |
|-|-|
| The groups `older_adults` and `novice_drivers`, and the channels `posters`, `university_email`, `social_media` and `driving_schools` | A summary of 500 bytes |
| Just the channel `posters` | The summary `Stop`, with the header `Idempotency-Key: k1` |
| 20 groups and 20 channels, each named in 40 bytes | The summary `x` |

*Right:* each is 201, since no summary is over 500 bytes.

*Seen:* each got 507 `memory` on four tries out of four, and version 1 went on governing. The first is taken with the summary `Stop`, and the second without its header, but the error suggests neither. The third has no shorter request, since leaving out its groups and channels is `not_a_reduction`. A study with 5 groups and 10 channels, named in 14 and 16 bytes, was also refused with a summary of 20 bytes.

### For the owner to decide
README.md and NOTES.md allow each of these or don't mention it, but they could hurt someone. I saw each one.

1. **An urgent cut can keep a board's new recruitment, and drop the safeguard that came with it.** In one amendment, the board approves a `screening` session, a `min_age` of 12 and the group `children`, from day 30. A researcher urgently cuts `night` to 99. From day 30, a carried version recruits children with no screening. Nobody voted on that, and the board's amendment shows as `displaced` though half of it takes effect.
2. **A lost or stolen office account can't be shut out.** No route changes a password, and a new `OFFICE_PASSWORD` is ignored without a warning. A new `OFFICE_NAME` adds a second office. After that one made the first an `outsider`, the first still made itself the chair, read a study and took the real chair's access away.
3. **Mistakes in consent can't be put right.** A signing that's recorded under the wrong code can't be voided, so it goes on counting as that person's consent. A departure under the wrong code is final, and the participant's record doesn't say who entered it or when.
4. **Two sessions can be minutes apart,** since days are in UTC, whose midnight is in working hours for much of the Americas and the Pacific. One participant was checked in at 23:58, and for a second session at 00:01. Another's check-in of 23:58 could no longer be voided at 00:01.
5. **When a hold ends, votes against an amendment stop counting.** On a board of five, two reject a small raise while a cut awaits the board. Once the board has approved the cut, the raise is `awaiting_chair`, and the chair approves it alone.
6. **The record of a decision can mislead.** On a board of five, two approve an amendment, and two others then lose their roles. The fifth votes to reject it, and it's `approved`, with that person under `closed.by`. And once the chair votes on an amendment that they referred, nothing in it shows the referral or its comment.
7. **Some large changes go to the chair with an empty `drift`.** One replaced 100 minutes of `radio` at intensity 1 with 20 more minutes of `texting` at intensity 5, where the board had seen one minute. Another made a rest of 15 minutes last 1,440.
8. **A mistyped query gets today's answer without a warning.** `governing?date=…`, `?On=…` and an empty `?on=` each get 200. And someone can join as `a@b`, which README.md rules out, but the office then gets 404 when it gives them a role.
