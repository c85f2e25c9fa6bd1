// The routes for a study's approved versions.
import error
import json { Json }
import time { Date }
import server/http { Request, SignedIn }
import server/verbs { Verbs }
import ./burden { Burden, burden_of }
import ./drift { Drift }
import ./history { Basis, History }
import ./protocol { Protocol }
import ./state { database }

pub fn add_routes(edit router: http.Router<Text>) {
  router.read("GET /studies/:id/versions/:number", show)
  router.read("GET /studies/:id/governing", show_governing)
  router.read("GET /studies/:id/timeline", show_timeline)
}

data VersionReply is Json {
  number: Int,
  amendment: Int,
  basis: Basis,
  starts_on: Date,
  baseline_version: Int,
  drift: List<Drift>,
  burden: Burden,
  protocol: Protocol,
}

fn version_reply(history: History, number: Int) -> VersionReply {
  version = history.version(number)
  VersionReply {
    number,
    amendment: version.amendment,
    basis: version.basis,
    starts_on: version.starts_on,
    baseline_version: version.baseline,
    drift: history.drift_from(version.baseline, version.protocol),
    burden: burden_of(version.protocol),
    protocol: version.protocol,
  }
}

fn show(caller: SignedIn<Text>, request: Request, id: Str, number: Int) -> VersionReply {
  database.read(request, state => {
    history = state.study(state.viewer(caller.id), id).history
    if not 1 <= number <= history.latest() { fail error.not_found() }
    version_reply(history, number)
  })
}

// The date is today unless it's given.
pub data OnDate { on: Date? }
pub OnDate is http.Query

pub fn OnDate.date(self) -> Date { @on else time.date(Clock.now()) }

pub fn governing_or_404(history: History, date: Date) -> Size {
  history.governing(date)
    else fail error.new(404, "The study had no approval on that date.", code: "not_approved")
}

fn show_governing(
  caller: SignedIn<Text>,
  request: Request,
  id: Str,
  query: OnDate,
) -> VersionReply {
  date = query.date()
  database.read(request, state => {
    history = state.study(state.viewer(caller.id), id).history
    version_reply(history, governing_or_404(history, date))
  })
}

// The last period has no end.
data Period { version: Int, starts_on: Date, ends_before: Date? }
data TimelineReply { periods: List<Period> }
Period is Json { writes_null = true }
TimelineReply is Json

// A version that a newer one replaced before its first day was over has no period.
fn periods(history: History) -> List<Period> {
  // A date is in a period just if that version governs it, and no such date is left out.
  claim every date: Date {
    every period in result { period.covers(date) == history.governs(period.version, date) }
  }

  claim every date: Date {
    if history.versions.first() is some(first) and first.starts_on <= date {
      any period in result { period.covers(date) }
    }
  }

  var found = List<Period>()
  for at, version in reverse history.versions {
    // The last period that was found has the earliest start of the versions that are done.
    invariant match found.last() {
      none => at == history.versions.size
      some(first) => every done in at..history.versions.size {
        first.starts_on <= history.versions[done].starts_on
      }
        and any done in at..history.versions.size {
          first.starts_on == history.versions[done].starts_on
        }
    }

    invariant every date: Date {
      every period in found { period.covers(date) == history.governs(period.version, date) }
    }

    invariant every date: Date {
      if found.last() is some(first) and first.starts_on <= date {
        any period in found { period.covers(date) }
      }
    }

    ends_before = found.last()?.starts_on
    if ends_before is some(end) and end <= version.starts_on { continue }
    found.push(Period { version: at + 1, starts_on: version.starts_on, ends_before })
  }

  found.reversed()
}

spec fn Period.covers(self, date: Date) -> Bool {
  @starts_on <= date and if @ends_before is some(end) { date < end }
}

fn show_timeline(caller: SignedIn<Text>, request: Request, id: Str) -> TimelineReply {
  database.read(request, state => {
    TimelineReply { periods: periods(state.study(state.viewer(caller.id), id).history) }
  })
}
