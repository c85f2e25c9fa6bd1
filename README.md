# Study Amendment Review

An HTTP service that reviews changes to driving simulator studies. It measures each amendment against the last version that the full ethics board approved, so a large change can't get through in small steps. Small changes go to the chair, and larger ones to a quorum. It merges parallel amendments, says which version governs each date, and lists who has to sign which consent form again.

## Run it

    stet build
    OFFICE_NAME=office OFFICE_PASSWORD='the office password' tmp/main

It listens on 127.0.0.1:8080 (`HOST`, `PORT`), and keeps its data in data/ (`DATA`). The two `OFFICE_` settings create the ethics office's account. Anyone can join, under a name without an @, but sees nothing until the office makes them a `researcher`, a `reviewer` or the `chair`. The last two are the board.

In another shell:

```sh
api() { curl -s -X "$2" "127.0.0.1:8080$3" -H "Authorization: Bearer $1" ${4:+--json "$4"}; echo; }
field() { sed "s/.*\"$1\":\"\([^\"]*\)\".*/\1/"; }
enter() { curl -s "127.0.0.1:8080/$1" -d "name=$2&password=the $2 password" | field token; }

office=$(enter login office) ann=$(enter join ann) cy=$(enter join cy) di=$(enter join di)
api $office PUT /people/ann '{"role":"researcher"}'
api $office PUT /people/cy '{"role":"chair"}'
api $office PUT /people/di '{"role":"reviewer"}'
study=/studies/$(api $ann POST /studies '{"title":"Texting at night"}' | field id)

# Proposes the whole protocol, based on version $1, with a second drive of $2 minutes.
propose() {
  api $ann POST $study/amendments '{"summary":"Set the second drive", "based_on":'$1', "protocol":{
    "sessions":{"night":[{"kind":"drive","minutes":40}, {"kind":"rest","minutes":10},
                         {"kind":"drive","minutes":'$2'}]},
    "distractions":{"texting":{"intensity":3,"minutes":15}},
    "payment":{"base_cents":5000,"bonus_cents":0},
    "recruitment":{"participants":40,"min_age":18,"max_age":60,
                   "vulnerable_groups":[],"channels":["posters"]}}}' | field status
}
approve() { api $1 POST $study/amendments/$2/votes '{"decision":"approve","onto":'$3'}' | field status; }

propose 0 20     # awaiting_board, as a first version always is
approve $cy 1 0  # awaiting_board
approve $di 1 0  # approved
api $ann POST $study/participants/p1/signings '{"version":1,"forms":["sessions","distractions","payment"]}'

propose 1 28     # awaiting_chair: 68 minutes of driving, where the board saw 60
approve $cy 2 1  # approved, from tomorrow
propose 2 36     # awaiting_board: the same step again, but 16 minutes in all
api $ann GET "$study/consent-due?on=2100-01-01"  # p1 must sign "sessions" again
```

## Routes
Anyone with a role may read everything. Lists take `limit`, and `from` with the last page's `next`. `on` is a date in UTC, and today by default. An error is `{"error": code, "message": …}`.

| Route | Who | What |
|-|-|-|
| `POST /join`, `/login`, `/logout` | anyone | The first two take `name` and `password`, and return a `token` |
| `PUT /people/:name` | office | Sets a `role`. `outsider` takes it away |
| `GET /people` | | Who has which role. The office may read this too |
| `POST /studies` | researcher | Takes a `title` |
| `GET /studies`, `/studies/:id` | | Each has its `latest_version` and `baseline_version` |
| `POST /studies/:id/amendments` | researcher | Takes `summary`, `based_on` and the whole `protocol`, and optionally `not_before` or `urgent` |
| `GET /agenda` | | Every open amendment, oldest first |
| `GET /studies/:id/amendments`, `…/:number` | | One amendment has its conflicts and votes, and under `review`, the merged protocol with its burden, drift and forms to sign again |
| `POST …/amendments/:number/votes` | board | Takes a `decision` (`approve`, `reject`, or the chair's `refer` to the board), the `review.onto` that the voter read, and optionally a `comment` |
| `POST …/amendments/:number/withdrawal` | researcher | Withdraws an open amendment |
| `GET /studies/:id/versions/:number`, `…/governing?on=` | | A version, with its burden and drift |
| `GET /studies/:id/timeline` | | Which version governs which dates |
| `POST …/participants/:code/signings` | researcher | Records the `forms` that were signed for a `version` |
| `POST …/participants/:code/departure` | researcher | Records that they've finished or withdrawn |
| `GET …/participants/:code?on=`, `…/consent-due?on=` | | Whether one may take part, and everyone who has forms to sign |

An amendment's `status` is `awaiting_chair`, `awaiting_board`, `conflict`, `flawed_merge` (it doesn't fit with a parallel change), `approved`, `displaced` (an urgent change came before it could start), `rejected` or `withdrawn`.

## Limits
The *baseline* is the last version that the full board approved. The chair may approve a version only if each measure is within this much of the baseline's, up or down.

| Measure | Limit |
|-|-|
| Number of sessions | 25% |
| Total driving, total work (`drive` and `task` blocks), and the longest session's work | 20% each |
| Longest stretch of work without a `rest` of 10 minutes | 15% |
| Distraction load: minutes times intensity (1 to 5), added up | 20% |
| Base pay, bonus, and number of participants | 20% each |
| Maximum age | 10% |
| Minimum age, a new or more intense distraction, or a new vulnerable group | any change |

An `urgent` change governs from today, and is reviewed afterward by the same limits. It has to lighten or remove a session or a distraction, make none heavier, and leave pay and recruitment alone. NOTES.md has the finer rules and the open questions.

## What's proved, and what's tested
**Proved,** for the functions that file an amendment and take a vote, which are the only ways to add a version:
- A vote adds a version only if it's the chair's and the version is within the limits of the baseline, or if most of the board, and at least two, approved it as merged into the latest version. Only such a quorum moves the baseline, and an author can't vote.
- That version is the latest one with just the amendment's changes, and none of those is to a field that has changed since the version that the amendment was based on.
- Exactly one version governs each date from the first one's start. A new version never starts before today, and leaves earlier dates as they were.
- An urgent change raises no measure of burden for today or any later date, and keeps today's pay and recruitment.

It's also proved that the longest stretch of a session is calculated correctly, and that a needed form is due exactly when the participant hasn't signed it for a version in which it says the same.

**Checked on every write:** only the office gives out roles, only researchers file amendments and record consent, people cast only their own votes, and no version, filing, decision or signing is changed or removed.

**Only tested:** the burden's totals, which the proofs take as given; that an urgent change really lightens something; how its later review is routed; that good amendments do get approved, and rejections are counted properly; finding who is on the board, and today's date; who may read; the timeline and the other replies; and what survives races, crashes and disk faults.
