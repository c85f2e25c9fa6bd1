// Which approvals never took effect, because a cancellation or an urgent change came first.
part of history

// Whether this version is urgent, and came before an older one's `start`.
fn Version.overtakes(self, start: Date) -> Bool { @basis is :urgent and @starts_on < start }

// Whether this version is a cancellation's, and was approved before an older one's `start`. It
// starts on the day after its approval.
pub fn Version.calls_off(self, start: Date) -> Bool { @is_cancellation and @starts_on <= start }

pub fn History.is_displaced(self, number: Size) -> Bool {
  start = @version(number).starts_on
  @versions[number..].any(newer => newer.calls_off(start)) or @is_displaced_by_cut(number)
}

// Whether an urgent change dropped something that this version changed, before any cancellation
// called it off.
pub fn History.is_displaced_by_cut(self, number: Size) -> Bool {
  start = @version(number).starts_on
  first = @versions[number..].first_where(newer => newer.overtakes(start) or newer.calls_off(start))
    else return false
  if first.is_cancellation { return false }
  (was, now) = (@version(number - 1).protocol, @version(number).protocol)
  not first.carries_forward or was.sessions != now.sessions or was.distractions != now.distractions
}

// The amendments whose own versions were called off by the version `number`, by their numbers.
pub fn History.called_off_by(self, number: Size) -> List<Int> {
  cancellation = @version(number)
  @versions[..number - 1]
    .filter(it => it.basis is not :carried and cancellation.calls_off(it.starts_on))
    .map(it => Int(it.amendment))
    .sorted()
}
