# Study Amendment Review

A driving simulator group needs ethics approval whenever it changes a study. This HTTP service takes each change, and sends a small one to the chair of the ethics board and a larger one to the full board. It measures a change from what the full board last approved, so a large one can't get through in small steps. It also keeps track of who has to sign a consent form again, and holds each participant's visits to what was approved.

These words are used throughout:
- A *protocol* describes a study: its sessions, distractions, payment and recruitment. An *amendment* proposes a protocol.
- A *version* is a protocol that was approved or is urgent, with a number and a start date. It *waits* until that date, and then *governs* until a newer one starts. The *timeline* says which version governs which dates.
- The *baseline* is the last version that the full board approved.
- An *urgent change*, or *cut*, is an amendment that only lightens the study. It governs at once, and is reviewed afterward. Any other amendment is *ordinary*.
- A *halt* is an urgent change that removes every session and distraction.
- A *cancellation* is an ordinary amendment that calls off the versions that are waiting.

## Run it

    stet build
    OFFICE_NAME=office OFFICE_PASSWORD='the office password' tmp/main

The server listens on 127.0.0.1:8080 (`HOST`, `PORT`), and keeps its data in data/ (`DATA`). The two `OFFICE_` settings create the ethics office's account. Anyone can join, but sees nothing until the office makes them a `researcher`, a `reviewer` or the `chair`. The reviewers and the chair are the board.

Run this in bash, in another window. The board approves a study, the chair approves a small change, and a second one of the same size goes to the board.

```sh
api() { curl -s -X "$2" "127.0.0.1:8080$3" -H "Authorization: Bearer $1" ${4:+--json "$4"}; echo; }
field() { sed "s/.*\"$1\":\"\([^\"]*\)\".*/\1/"; }
enter() { curl -s "127.0.0.1:8080/$1" -d "name=$2&password=the $2 password" | field token; }

office=$(enter login office) ann=$(enter join ann) cy=$(enter join cy) di=$(enter join di)
api $office PUT /people/ann '{"role":"researcher"}'
api $office PUT /people/cy '{"role":"chair"}'
api $office PUT /people/di '{"role":"reviewer"}'
study=/studies/$(api $ann POST /studies '{"title":"Texting at night"}' | field id)

# Proposes the whole protocol, based on version $1, with a second drive of $2 minutes.
propose() {
  api $ann POST $study/amendments '{"summary":"Set the second drive", "based_on":'$1', "protocol":{
    "sessions":{"night":[{"kind":"drive","minutes":40}, {"kind":"rest","minutes":10},
                         {"kind":"drive","minutes":'$2'}]},
    "distractions":{"texting":{"intensity":3,"minutes":15}},
    "payment":{"base_cents":5000,"bonus_cents":0},
    "recruitment":{"participants":40,"min_age":18,"max_age":60,
                   "vulnerable_groups":[],"channels":["posters"]}}}' | field status
}
approve() { api $1 POST $study/amendments/$2/votes '{"decision":"approve","onto":'$3'}' | field status; }

propose 0 20     # awaiting_board, as a first version always is
approve $cy 1 0  # awaiting_board
approve $di 1 0  # approved
api $ann POST $study/participants/p1/signings '{"version":1,"forms":["sessions","distractions","payment"]}'

propose 1 28     # awaiting_chair: 68 minutes of driving, where the board saw 60
approve $cy 2 1  # approved, from tomorrow
propose 2 36     # awaiting_board: the same step again, but 16 minutes in all
api $ann GET "$study/consent-due?on=2100-01-01"  # p1 must sign "sessions" again

api $ann POST $study/participants/p1/visits '{"session":"night","version":1}'
api $ann GET "$study/consent-due?on=2100-01-01"  # nobody, since p1 has now had that session
```

## Routes
Anyone with a role may read everything. A list takes a `limit`, and a `from` with the last page's `next`. Dates are in UTC, and `on` is today by default. An error is `{"error": code, "message": …}`.

| Route | Who | What |
|-|-|-|
| `POST /join`, `/login`, `/logout` | anyone | The first two take `name` and `password`, and return a `token` |
| `PUT /people/:name` | office | Sets a `role`. `outsider` takes it away |
| `GET /people` | | Who has which role. The office may read this too |
| `POST /studies` | researcher | Takes a `title` |
| `GET /studies`, `/studies/:id` | | Each has its `latest_version`, `baseline_version` and `places_taken` |
| `POST /studies/:id/amendments` | researcher | Takes `summary`, `based_on` and the whole `protocol`, and optionally `not_before` or `urgent` |
| `POST /studies/:id/cancellation` | researcher | Takes a `summary`, and files an amendment whose `cancellation` is true |
| `GET /agenda` | | Every open amendment, oldest first |
| `GET /studies/:id/amendments`, `…/:number` | | One amendment has its conflicts and votes, and under `review`, the merged protocol with its burden, drift and forms to sign again |
| `POST …/amendments/:number/votes` | board | Takes a `decision` (`approve`, `reject`, or the chair's `refer` to the board), the `review.onto` that the voter read, and optionally a `comment` |
| `POST …/amendments/:number/withdrawal` | researcher | Withdraws an open amendment |
| `GET /studies/:id/versions/:number`, `…/governing?on=` | | A version, with its burden and drift |
| `GET /studies/:id/timeline` | | Which version governs which dates |
| `POST …/participants/:code/signings` | researcher | Records the `forms` that were signed for a `version` |
| `POST …/participants/:code/departure` | researcher | Records that they've left the study |
| `POST …/participants/:code/visits` | researcher | Checks them in today, for a `session` of the `version` that's about to be run |
| `POST …/participants/:code/visits/:number/voiding` | researcher | Voids a visit that was a mistake, with a `reason` |
| `GET …/participants/:code?on=` | | Whether they `may_take_part`, what they `must_sign`, their `sessions_left`, which of those they `may_visit` on that date, and their `signings` and `visits` |
| `GET …/participants?on=` | | Everyone by code, without `signings` and `visits` |
| `GET …/consent-due?on=` | | Everyone who has forms to sign |

An amendment's `status` is `awaiting_chair`, `awaiting_board`, `approved`, `rejected` or `withdrawn`, or one of these:
- `conflict` means that a newer version changed one of the same fields, and `flawed_merge` that the two don't fit together. Otherwise parallel amendments are merged.
- `displaced` means that it was approved, but a cancellation called it off or an urgent change dropped its changes to sessions or distractions, before it could start.
- `outdated` means that it's an open cancellation, and a version has been added or has started since it was filed.

**Some things can't be undone.** A signing or a departure can't be taken back. A password can't be changed, and a new `OFFICE_PASSWORD` is ignored.

## Who decides an amendment
The chair may decide alone only if each measure is within this much of the baseline's, up or down. The limits are the same for every study.

| Measure | Limit |
|-|-|
| Number of sessions | 25% |
| Total driving, total work (`drive` and `task` blocks), and the longest session's work | 20% each |
| Longest stretch of work without a `rest` of 10 minutes | 15% |
| Distraction load: minutes times intensity (1 to 5), added up | 20% |
| Base pay, bonus, and number of participants | 20% each |
| Maximum age | 10% |
| Minimum age, a new or more intense distraction, or a new vulnerable group | any change |

The board decides the rest, and approves by a *quorum*, which is more than half of its members and at least two. It also decides an amendment if there's no chair, or the chair wrote it or has referred it.

Five *holds* send an ordinary amendment to the board, however small it is. They have the same names in src/holds.stet.
1. **Unreviewed cut.** Every amendment is held while an urgent change in its study is `awaiting_board`.
2. **Overtaken board.** Every amendment is held once an urgent change has come before a version that the board approved could start, until the board next approves an ordinary amendment.
3. **Waiting board version.** A cancellation is held while the last ordinary amendment that the board approved has yet to start.
4. **Rejected cancellation.** A cancellation is held once the board has rejected any other, until the board next approves an ordinary amendment.
5. **Rejected field.** An amendment is held if it changes a field that the board rejected an ordinary amendment to, until the board approves an ordinary amendment to that field.

## Urgent changes and cancellations
An urgent change has to lighten or remove a session or a distraction, make none heavier, and leave pay and recruitment alone. It drops the changes to sessions and distractions that are waiting, so it can't be heavier than those either. Waiting changes to pay and recruitment are *carried*, which means that they keep their dates.

A new or heavier session that's waiting along with a new vulnerable group or a lower `min_age` may be there to protect those people. It counts as a *safeguard*, and only a halt may drop it.

A cancellation proposes the protocol that governs today. Once it's approved, its version starts the next day, and the versions that were waiting never govern.

## Consent and visits
There are three consent forms: `sessions`, `distractions` and `payment`. A participant has to sign one again whenever what it describes changes, unless they've signed those same terms before. A change to a session that they've already had doesn't count.

A check-in gets 409 for the first of these that applies, and nothing is recorded:
1. `has_left`: the participant has left.
2. `not_governing`: that version doesn't govern today.
3. `unknown_session`: it has no such session.
4. `already_done`: they've had a session of that name, under any version.
5. `visited_today`: they've had a visit today.
6. `consent_due`: they have a form to sign.
7. `study_full`: it's their first visit, and as many people have a visit as that version approves.
8. `over_approved`: their visits would add up to more sessions, driving or work than any of those visits' versions has.

NOTES.md has the finer rules on all of this, and those that must always hold.

## Limits on size
- There can be 10,000 studies, each with 1,000 amendments and 10,000 participants, who can each have 100 signings and 100 visits. Withdrawn amendments and void visits count toward these quotas. A halt is taken even past the quota.
- A protocol can have 20 each of sessions, distractions, vulnerable groups and channels. A session can have 40 blocks, of up to a day each.
- A title or a reason can have 200 bytes, and a summary or a comment 2,000. A list's `limit` is 1 to 200.
- A study's versions can take up 64 MiB in all, which is about 7,500 versions of the largest protocol. Only carried versions make that many, as when 20 cuts each carry a year of daily pay changes. A cut or a deciding vote that would go past it gets 413 `too_large`. A halt was still taken when this was tried, but the board's deciding vote on it wasn't.

## When the store is full
The data is kept in memory. Once it takes three quarters of the limit (`STET_MEMORY`, or the machine's memory), a write that adds to it gets 507. People can still log in and a study can still be halted, even after a restart, except in the cases below. **If a halt or a login is refused, restart the server with twice the `STET_MEMORY`, and send it again.**
- **A study is too large to save in the memory that's left.** With 512 MB, one with 300 versions of the largest protocol can be halted, and one with 400 can't. While the store has such a study, another study's halt may get 500 `unsure`, and have to be sent again. With 128 MB, 20 such versions fit and 75 don't, and nor do a year's waiting changes, so give the server at least 512 MB.
- **The data takes more than three quarters of the limit as the server starts.** That happens if the limit was lowered, or an earlier release wrote the data. Upgrading can add 6 to 16 KB for each approved study, so raise the limit by twice that beforehand. From 76% of the limit, someone who has used 1,000 idempotency keys in a day has to send a halt without one. From about 77%, a researcher's login gets 507, though a halt with an earlier token still works. Further on, every request is refused, or the server doesn't start.

Once half of the memory is in use, a reply of over 2,000 bytes isn't kept. Repeating such a halt under its `Idempotency-Key` then gets 409 `already_done`, which means that it was taken. A full disk can refuse any write, until space is freed.

## What's proved, and what's tested
`stet prove` proves these:
- The chair decides an amendment alone exactly when it's within the limits and nothing above sends it to the board. Any other approval takes a quorum, and only a quorum moves the baseline.
- Once an amendment has taken effect, another that was written without it and changes one of its fields is never merged.
- Exactly one version governs each date from the first one's start, and a day that's over never gets another.
- An urgent change makes no session or distraction heavier on any date, and changes no date's pay or recruitment. Only a halt drops a safeguard, and no waiting version can stop a halt.
- An approved cancellation changes no day that has begun, and what it called off never governs.
- `may_take_part` is true exactly when someone hasn't left or finished, and has signed for what that date's version asks of them.
- Within the quota, a check-in is accepted exactly when none of the eight reasons applies. In a store that began empty, no amendment or voiding ever leaves someone's visits over what was approved.
- Only the office gives out roles, only the board votes, and only researchers add studies, file amendments and record consent and visits. No version, filing, decision or signing is ever changed or removed, and a visit can only be voided.

The proofs cover calls that return, and take the store, sign-in and the clock on trust. So the store may still refuse a request that the rules accept. The quotas aren't proved, but are checked on each write.

These are only tested, by `stet test --scripts`:
- Each route checks its caller before it shows anything, and passes on what the request said.
- The rest of each reply is right, including its drift figures, its conflicts and what was displaced.
- A voiding is saved, and a study that an earlier release stored reads back as it was.
- The data survives races, crashes and disk faults, and a study can reach its quotas with the largest protocol.
- A halt is taken past the quota and in a full store. The sizes at which the store refuses one, and the 64 MiB limit, were measured by hand.

The scripts in slow/ try the largest cancellation and more kinds of full store. They take minutes, so that command leaves them out.
