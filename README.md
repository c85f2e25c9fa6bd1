# Study Amendment Review

An HTTP service that reviews changes to driving simulator studies. It measures each amendment against the last version that the full ethics board approved, so a large change can't get through in small steps. Small changes go to the chair, and larger ones to a quorum. It merges parallel amendments, says which version governs each date, and lists who has to sign which consent form again. It records each visit, and holds it to what was approved.

## Run it

    stet build
    OFFICE_NAME=office OFFICE_PASSWORD='the office password' tmp/main

It listens on 127.0.0.1:8080 (`HOST`, `PORT`), and keeps its data in data/ (`DATA`). The two `OFFICE_` settings create the ethics office's account. Anyone can join, under a name without an @, but sees nothing until the office makes them a `researcher`, a `reviewer` or the `chair`. The last two are the board.

In another shell:

```sh
api() { curl -s -X "$2" "127.0.0.1:8080$3" -H "Authorization: Bearer $1" ${4:+--json "$4"}; echo; }
field() { sed "s/.*\"$1\":\"\([^\"]*\)\".*/\1/"; }
enter() { curl -s "127.0.0.1:8080/$1" -d "name=$2&password=the $2 password" | field token; }

office=$(enter login office) ann=$(enter join ann) cy=$(enter join cy) di=$(enter join di)
api $office PUT /people/ann '{"role":"researcher"}'
api $office PUT /people/cy '{"role":"chair"}'
api $office PUT /people/di '{"role":"reviewer"}'
study=/studies/$(api $ann POST /studies '{"title":"Texting at night"}' | field id)

# Proposes the whole protocol, based on version $1, with a second drive of $2 minutes.
propose() {
  api $ann POST $study/amendments '{"summary":"Set the second drive", "based_on":'$1', "protocol":{
    "sessions":{"night":[{"kind":"drive","minutes":40}, {"kind":"rest","minutes":10},
                         {"kind":"drive","minutes":'$2'}]},
    "distractions":{"texting":{"intensity":3,"minutes":15}},
    "payment":{"base_cents":5000,"bonus_cents":0},
    "recruitment":{"participants":40,"min_age":18,"max_age":60,
                   "vulnerable_groups":[],"channels":["posters"]}}}' | field status
}
approve() { api $1 POST $study/amendments/$2/votes '{"decision":"approve","onto":'$3'}' | field status; }

propose 0 20     # awaiting_board, as a first version always is
approve $cy 1 0  # awaiting_board
approve $di 1 0  # approved
api $ann POST $study/participants/p1/signings '{"version":1,"forms":["sessions","distractions","payment"]}'

propose 1 28     # awaiting_chair: 68 minutes of driving, where the board saw 60
approve $cy 2 1  # approved, from tomorrow
propose 2 36     # awaiting_board: the same step again, but 16 minutes in all
api $ann GET "$study/consent-due?on=2100-01-01"  # p1 must sign "sessions" again

api $ann POST $study/participants/p1/visits '{"session":"night","version":1}'
api $ann GET "$study/consent-due?on=2100-01-01"  # nobody, since p1 has now had that session
```

## Routes
Anyone with a role may read everything. Lists take `limit`, and `from` with the last page's `next`. `on` is a date in UTC, and today by default. An error is `{"error": code, "message": …}`.

| Route | Who | What |
|-|-|-|
| `POST /join`, `/login`, `/logout` | anyone | The first two take `name` and `password`, and return a `token` |
| `PUT /people/:name` | office | Sets a `role`. `outsider` takes it away |
| `GET /people` | | Who has which role. The office may read this too |
| `POST /studies` | researcher | Takes a `title` |
| `GET /studies`, `/studies/:id` | | Each has its `latest_version`, `baseline_version` and `places_taken` |
| `POST /studies/:id/amendments` | researcher | Takes `summary`, `based_on` and the whole `protocol`, and optionally `not_before` or `urgent` |
| `POST /studies/:id/cancellation` | researcher | Takes a `summary`, and files an amendment that calls off the versions that are waiting to start |
| `GET /agenda` | | Every open amendment, oldest first |
| `GET /studies/:id/amendments`, `…/:number` | | One amendment has its conflicts and votes, and under `review`, the merged protocol with its burden, drift and forms to sign again |
| `POST …/amendments/:number/votes` | board | Takes a `decision` (`approve`, `reject`, or the chair's `refer` to the board), the `review.onto` that the voter read, and optionally a `comment` |
| `POST …/amendments/:number/withdrawal` | researcher | Withdraws an open amendment |
| `GET /studies/:id/versions/:number`, `…/governing?on=` | | A version, with its burden and drift |
| `GET /studies/:id/timeline` | | Which version governs which dates |
| `POST …/participants/:code/signings` | researcher | Records the `forms` that were signed for a `version` |
| `POST …/participants/:code/departure` | researcher | Records that they've finished or withdrawn |
| `POST …/participants/:code/visits` | researcher | Checks them in today, for a `session` of the `version` that's about to be run |
| `POST …/participants/:code/visits/:number/voiding` | researcher | Voids a visit that was a mistake, with a `reason` of 1 to 200 bytes |
| `GET …/participants/:code?on=` | | Whether they `may_take_part`, what they `must_sign`, their `sessions_left`, which of those they `may_visit` on that date, and their `signings` and `visits` |
| `GET …/participants?on=` | | Everyone by code, without `signings` and `visits` |
| `GET …/consent-due?on=` | | Everyone who has forms to sign |

An amendment's `status` is `awaiting_chair`, `awaiting_board`, `conflict`, `flawed_merge` (it doesn't fit with a parallel change), `outdated` (only a cancellation), `approved`, `displaced` (a cancellation called it off, or an urgent change dropped its changes to sessions or distractions before they could start), `rejected` or `withdrawn`.

## Limits
The *baseline* is the last version that the full board approved. The chair may approve a version only if each measure is within this much of the baseline's, up or down.

| Measure | Limit |
|-|-|
| Number of sessions | 25% |
| Total driving, total work (`drive` and `task` blocks), and the longest session's work | 20% each |
| Longest stretch of work without a `rest` of 10 minutes | 15% |
| Distraction load: minutes times intensity (1 to 5), added up | 20% |
| Base pay, bonus, and number of participants | 20% each |
| Maximum age | 10% |
| Minimum age, a new or more intense distraction, or a new vulnerable group | any change |

An *ordinary* amendment is one that isn't urgent. These *holds* send it to the board, however small it is:
- while an urgent change in its study is `awaiting_board`;
- once an urgent change has come before a version that the board approved could start, until the board next approves an ordinary amendment in that study. The same goes for a study in which an earlier release let the chair call off such a version;
- if it's a cancellation, while the last ordinary amendment that the board approved has yet to start;
- if it's a cancellation and the board has rejected one, whatever their fields, until the board next approves an ordinary amendment;
- if it shares a changed field with an ordinary amendment that the board rejected, until the board approves an ordinary amendment to that field.

An `urgent` change governs from today, and is reviewed afterward by the same limits. It has to lighten or remove a session or a distraction, make none heavier, and leave pay and recruitment alone. A session is heavier if it has more driving, more work or a longer stretch, or if it loses more minutes of rest than of work. Only a session's total rest is compared, and not where its rests fall or how long each one is.

An urgent change drops the changes to sessions and distractions that are waiting to start, so none may be heavier than in any later period of the timeline either. If any is, the refusal is `undoes_reduction`, and its `conflicts` lists each one with the first version in the timeline that it's heavier than. Waiting changes to pay and recruitment keep their dates: on each one a version starts whose `basis` is `carried`, with the urgent change's sessions and distractions. Those need no vote, and never become the baseline.

So a cut could keep new recruitment, and drop the session that was to protect those people. The service can't tell what's a safeguard, so it has one rule. An urgent change gets 409 `drops_safeguard` if one later period of the timeline has both of these, compared with today's version:
- a new vulnerable group, or a lower `min_age`;
- a session that's new or heavier.

The refusals above come first. A *halt*, which removes every session and distraction, is never refused for this.

## Cancellations
A cancellation is an ordinary amendment whose `cancellation` is true. It's based on the latest version, and proposes the protocol that governs today, even if that changes no field. Unless a version governs today and the timeline has a later one, it gets 409 `nothing_to_cancel`. The chair decides it, unless the limits, a hold or a referral send it to the board like any other.

Once it's approved, its version starts tomorrow. The versions that were waiting never govern, though they can still be read. Each amendment whose own version was due to start after today is `displaced`, and the cancellation lists them by number under `displaced_amendments`. Later approvals merge into its version, and don't wait for those.

If the study gains a version or a waiting one starts before it's decided, it's `outdated`. It then has no `review`, a vote gets 409 `outdated`, and it stays on the agenda until it's withdrawn.

## Visits
A check-in gets 409 for the first of these that applies, and nothing is recorded:
1. `has_left`.
2. `not_governing`: that version doesn't govern today.
3. `unknown_session`: it has no such session.
4. `already_done`: they've had a session of that name, under any version.
5. `visited_today`: they've had a visit today.
6. `consent_due`: they have a form to sign.
7. `study_full`: it's their first visit, and as many people have a visit as that version approves.
8. `over_approved`: their visits, with this one, would add up to too many `sessions`, `driving_minutes` or `working_minutes`. Each visit has the minutes of its own version, and each limit is the highest total among those versions. `measures` lists those that are over, each with its `measure`, `total` and `limit`.

A void visit stays listed, and counts only toward a participant's quota of 100. Voiding gets 409 `cannot_void` once the visit is void, its day is over, or the participant has left.

## When the store is full
The data is kept in memory. Once it takes three quarters of the limit (`STET_MEMORY`, or the machine's memory), a write that adds to it gets 507. People can still log in and a study can still be halted, even after a restart, since each study keeps room for its halt. Once half of the memory is in use, a reply of over 2,000 bytes isn't kept, so repeating such a halt under its `Idempotency-Key` gets 409 `already_done`. That means that it was taken.

A full store can still refuse a halt or a login in the cases below. **If it does, restart the server with twice the `STET_MEMORY`, and send the halt again.**
- **The study is too large to save in the memory that's left.** With 512 MB, one with 300 versions of the largest protocol can be halted, and one with 400 can't. While the store has such a study, another study's halt may get 500 `unsure`, and have to be sent again. With 128 MB, 20 such versions fit and 75 don't, and nor do a year's waiting changes, so give the server at least 512 MB.
- **The data takes more than three quarters of the limit as the server starts.** That happens if the limit was lowered, or an earlier release wrote the data. Upgrading adds 6 to 16 KB for each approved study, so **raise the limit by twice that beforehand**. From about 77% of the limit, a researcher's login gets 507, though a halt with an earlier token still works. From 76%, someone who has used 1,000 idempotency keys in a day has to send it without one. Further on, every request is refused, or the server doesn't start.

A full disk can refuse any write, until space is freed.

NOTES.md has the finer rules and the open questions.

## What's proved, and what's tested
### Proved
**Burden.** Each of its six measures is what the table above says, and a version counts as small exactly when it's within those limits.

**Votes.** Filing an amendment and taking a vote are the only ways to make a version. Each acts as the caller, at the time of the write, and saves all of its outcome.
- The board is exactly those who are reviewers or the chair when the vote is cast. Only they vote, and never on their own amendment.
- The chair decides alone exactly when the merged version is within the limits of the baseline, none of the holds applies, the amendment hasn't been referred, and the chair didn't write it. The holds are those of the study's stored versions and amendments at the time of the vote. A referral can't be taken back.
- Otherwise a vote approves it exactly when most of the board, and at least two, have approved it as merged into the latest version. It rejects it exactly when at least two have approved or rejected it, and so many are against it that the rest who may vote are no quorum. Only a quorum's approval moves the baseline.
- One person never decides for the board, however small it is. If two or more may vote, the amendment is decided at the latest by the vote after which they've all approved or rejected it, as merged into the latest version. A change of roles decides nothing, so someone may have to vote again.
- An approval adds one version, unless the change was urgent and has one already. No other vote adds any. The protocol and burden that a reviewer is shown are those of the version that they'd approve.
- Except for a cancellation, the new version is the latest one plus just the amendment's changes. Each field that it changes has had the same value in every version since its `based_on`, and no urgent change since then has changed it. So once an amendment has taken effect, urgent or not, another that was written without it and changes one of its fields never merges.
- The functions that decide on a filing or a vote accept every one that meets the rules here and in NOTES.md.

**Dates.**
- A vote's version starts on the first day that it may: not before its `not_before` or the version before it, and not before tomorrow, or today if it's the first. A cancellation's starts tomorrow.
- Exactly one version governs each date from the first one's start, and the timeline gives the same one. A day that's over never gets another.

**Urgent changes.**
- One lightens or removes a session or a distraction of today's version, and keeps its pay and recruitment. On no date from today on does it bring in a session or a distraction, make one heavier, or raise a total. No date's pay or recruitment changes.
- The versions that it carries come after its own, by date. Each has its sessions, distractions, `amendment` and `baseline_version`, and other pay or recruitment than the one before.
- Unless it's a halt, it's refused if a later period has both more vulnerable recruits and a new or heavier session. So only a halt leaves a date that recruits such people without the session that was waiting for them.
- No waiting version can stop a halt. It's only tested that a halt is taken past the quotas, and in a full store.
- Its later review is decided as above, but on its own version and not a merge, and no hold applies to it. The chair alone may close it only if it's within the limits of the baseline of the day that it was filed. Neither filing one nor the chair's review moves the baseline, so a run of small cuts is measured as a whole.

**Cancellations.**
- The function that prepares a cancellation refuses exactly when no version governs today, or none is waiting in the timeline. A cancellation is based on the latest version and proposes today's protocol, and filing it changes no version.
- An open one is `outdated` exactly when a version has been added since it was filed, or a different version now governs. It then takes no vote.
- Approving one leaves today and each earlier day with the version that it had. Every later date gets the new version, which has today's protocol. Whatever is added afterward, no version that was waiting governs any date. A later amendment can still make the same changes.
- The chair alone approves one only if the last version that the board approved has started, and none of the board's is waiting in the timeline. Nor does any other approval of the chair's start before the date of the board's last version.

**Consent.**
- A needed form is due exactly when the participant hasn't left or finished, and hasn't signed it for a version in which it says the same, apart from the sessions that they've had. They've *finished* if they have a visit, and no session left in the version that governs the date. `may_take_part` is true exactly when they haven't left or finished, and no form is due.
- The forms that a reviewer is told must be signed again are exactly the needed ones that differ from the version in `review.onto`. Someone who had signed everything for that version needs no others, unless a visit of theirs is then voided. That version may not have started, so those who signed for another may need more.

**Visits.** Void visits don't count here, except toward the quota.
- Within the quota, a researcher's check-in is accepted exactly when none of the eight reasons applies, by the study's stored versions and places, and is otherwise refused for the first that does. It adds just that visit. The places taken are exactly the study's participants who have a visit.
- The function behind `may_visit` gives exactly the sessions for which a check-in would be accepted, quota included. The one behind `sessions_left` gives exactly those that they haven't had, in order.
- The function that decides on a voiding accepts it exactly when the visit isn't void, its day isn't over, and the participant has no later visit and hasn't left. It's only tested that the voiding is then saved.

**Every route, including any that's added.**
- Only the office gives out roles, only researchers add studies, file amendments and record consent and visits, people cast only their own votes, and an outsider changes no study or amendment. No version, filing, decision or signing is changed or removed. These are checked on each write as well.
- A visit is recorded as the caller, at the time of the write, under the version that then governs. The participant has signed the `sessions` form of a version that has that very session, and a first visit takes the study no further than its approved number of people. No visit is removed or changed, except that it may be voided once, before its day is over. These are checked on each write too.
- There's at most one chair. Each approved or urgent amendment has exactly one version of its own. The only other versions are those that an urgent one carried, and none of those is the baseline. Each signing is for a version that exists. However a study is amended, and whatever is voided, nobody's visits add up to more sessions, driving or work than the highest total among those visits' versions. These hold for a store that began empty, and aren't checked as the server runs.

**Outsiders.** The checks that begin each route on a study refuse anyone who has no role, in words that don't depend on what's stored.

### Where the proofs stop
They cover calls that return, and take the store, sign-in and the clock on trust. Most begin after a handler has read the request, and end before the reply becomes JSON. So the store may still refuse a request that the rules accept, as when it's full or a study's versions take more than 64 MiB (REVIEWS.md).

**Checked on each write, and not proved:** the quotas in NOTES.md.

**Only tested:**
- that handlers pass on what the request said, and that each route makes its check of the caller first;
- that `on` is today by default, and which participants the pages of `participants` and `consent-due` list;
- that a reply's `places_taken`, `sessions_left` and `may_visit` are worked out for the right study and date, the order of `may_visit`, and what's listed under `measures`;
- the figures in a drift report, what's listed under `conflicts`, whether an approval shows as `displaced`, what's listed under `displaced_amendments`, which refusal a vote on an outdated cancellation gets, that a `status` is worked out with the holds of its own study, and the rest of the replies;
- that a study which an earlier release stored reads back as it was, and keeps what was `displaced`;
- that a full store takes a halt, whatever its summary, recruitment or key, and with up to 365 versions to carry, and that it takes a login and a halt after a restart. The cases in which it can't were measured by hand;
- what survives races, crashes and disk faults, and a study with the largest protocol at its quotas. The largest cancellation, and restarts of stores that are full of smaller rows, are in slow/, which the gate doesn't run.
