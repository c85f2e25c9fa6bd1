// Runs generated amendments through a History and through a plain model, which has two fields and
// writes each day's version in a calendar.
import ./history { Proposal, Route }
import ./samples { driving_for, edited, march }

type Steps = Int where -3 <= it <= 3
type Few = Int where 0 <= it <= 3

// A change is based on the version `behind` the latest. It moves the driving in steps of 5 minutes,
// and the pay in steps of 500 cents.
data Change { behind: Few, driving: Steps, pay: Steps, wait_days: Few }

// Few drawn urgent changes are accepted, so `cut` takes some minutes off today's version. `cancel`
// approves the last cancellation that was filed, and may file one first. `cut_early` has the board
// approve a cut for tomorrow, makes the same one urgently, and then tries another change.
type Step =
  | approve(Change, Route)
  | urgent(Change)
  | cut(Few)
  | cut_early(Few, Change)
  | file_cancellation
  | cancel(Bool, Route)
  | next_day

data Terms { driving: Int, pay: Int }

fn Terms.protocol(self) -> Protocol {
  edited(driving_for(@driving), it => it.payment.base_cents = @pay)
}

// Between these, the total is the only measure of driving that can cross a limit.
fn Terms.after(self, change: Change) -> Terms {
  Terms {
    driving: (@driving + change.driving * 5).clamp(70, 130),
    pay: (@pay + change.pay * 500).clamp(500, 10_000),
  }
}

const last_day = 31

// `calendar` has a version number for each day of March, at that day's index. `cancellation` is the
// last one that was filed, until a version is added or starts. `last_cut` is the last urgent
// version.
type Model {
  versions: List<Terms> = [Terms { driving: 100, pay: 5_000 }],
  seen: Terms = Terms { driving: 100, pay: 5_000 },
  calendar: List<Int> = List.filled(last_day + 1, 1),
  today: Int = 1,
  cancellation: Terms? = none,
  last_cut: Int = 0,
}

fn Model.add(edit self, terms: Terms, from_day: Int) {
  @cancellation = none
  @versions.push(terms)
  for day in from_day..=last_day { @calendar[day] = @versions.size }
}

fn Model.review(edit self, terms: Terms, by: Route) -> Bool {
  if by is :board { @seen = terms }
  (terms.driving - @seen.driving).abs() * 5 <= @seen.driving
    and (terms.pay - @seen.pay).abs() * 5 <= @seen.pay
}

fn Model.approve(edit self, based_on: Int, wanted: Terms, by: Route, not_before: Int) -> Bool {
  (base, since) = (@versions[based_on - 1], @versions[based_on..])
  var terms = copy @versions[@versions.size - 1]
  if wanted.driving != base.driving {
    if since.any(it => it.driving != base.driving) or @last_cut > based_on { return false }
    terms.driving = wanted.driving
  }

  if wanted.pay != base.pay {
    if since.any(it => it.pay != base.pay) { return false }
    terms.pay = wanted.pay
  }

  if not @review(terms, by) { return false }

  var start = max(@today + 1, not_before)
  while @calendar[start] != @versions.size { start += 1 }
  @add(terms, start)
  true
}

fn Model.apply_urgent(edit self, based_on: Int, wanted: Terms) -> Bool {
  base = @versions[based_on - 1]
  if @calendar[@today] != based_on or wanted.pay != base.pay or wanted.driving >= base.driving {
    return false
  }

  if @calendar[@today..].any(it => @versions[it - 1].driving < wanted.driving) { return false }
  pay_on = @calendar.map(it => @versions[it - 1].pay)
  @add(wanted, @today)
  @last_cut = @versions.size
  for day in @today + 1..=last_day {
    if pay_on[day] != pay_on[day - 1] { @add(Terms { ..wanted, pay: pay_on[day] }, day) }
  }

  true
}

fn Model.file_cancellation(edit self) -> Bool {
  current = @calendar[@today]
  if @calendar[@today..].all(it => it == current) { return false }
  @cancellation = @versions[current - 1]
  true
}

fn Model.cancel(edit self, by: Route) -> Bool {
  terms = @cancellation else return false
  if not @review(terms, by) { return false }
  @add(terms, @today + 1)
  true
}

fn file_cancellation(history: History, edit model: Model, edit filed: Proposal?) {
  var worked = true
  { filed = history.cancellation(march(model.today)) } catch _ { worked = false }
  expect worked == model.file_cancellation()
}

fn take_step(edit history: History, edit model: Model, edit filed: Proposal?, step: Step) {
  (based_on, change) = match step {
    :approve(change, _) | :urgent(change) => (max(model.versions.size - change.behind, 1), change)
    :cut(steps) =>
      (model.calendar[model.today], Change { behind: 0, driving: -steps, pay: 0, wait_days: 0 })
    :cut_early(steps, next) => {
      cut = Change { behind: 0, driving: -steps, pay: 0, wait_days: 0 }
      for part in [Step.approve(cut, :board), Step.cut(steps), Step.approve(next, :board)] {
        take_step(edit history, edit model, edit filed, part)
      }

      return
    }
    :file_cancellation => return file_cancellation(history, edit model, edit filed)
    :cancel(is_new, by) => {
      if is_new { file_cancellation(history, edit model, edit filed) }
      var worked = true
      history.approve(filed else return, 0, by, march(model.today)) catch _ { worked = false }
      expect worked == model.cancel(by)
      return
    }
    :next_day => {
      model.today += 1
      if model.calendar[model.today] != model.calendar[model.today - 1] {
        model.cancellation = none
      }

      return
    }
  }

  wanted = model.versions[based_on - 1].after(change)
  var proposal = Proposal { based_on, protocol: wanted.protocol() }, worked = true
  if step is :approve(_, by) {
    not_before = model.today + change.wait_days
    proposal.not_before = march(not_before)
    history.approve(proposal, 0, by, march(model.today)) catch _ { worked = false }
    expect worked == model.approve(based_on, wanted, by, not_before)
  } else {
    history.apply_urgent(proposal, 0, march(model.today)) catch _ { worked = false }
    expect worked == model.apply_urgent(based_on, wanted)
  }
}

test "a history and its timeline agree with a calendar" (steps: List<Step>) {
  var history = History.new(), model = Model {}, filed: Proposal? = none
  history.approve(Proposal { based_on: 0, protocol: model.seen.protocol() }, 0, :board, march(1))
  for step in steps.first_items(25) { take_step(edit history, edit model, edit filed, step) }

  expect history.latest() == model.versions.size
  for at, terms in model.versions {
    expect terms.protocol() == version_reply(history, at + 1).protocol
  }

  for day in 1..=last_day {
    date = march(day)
    covering = periods(history).filter(period => {
      period.starts_on <= date and not (period.ends_before is some(end) and end <= date)
    })

    expect covering.map(period => period.version) == [model.calendar[day]]
    expect history.governing(date) == model.calendar[day]
  }
}
