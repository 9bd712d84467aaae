// The files that have changed since their last report, and how long each may go without another.
import ./schedule { quiet_time }
import ./tree { Stamp }

pub const patience = 5s

data Wait {
  deadline: MonotonicTime,
  last_change: MonotonicTime,
  overdue_stamp: Stamp? = none,  // How the file was when it was first found to be overdue.
}

pub type Unreported { waits: Map<Text, Wait> = Map() }
  // Nothing puts off a deadline, and only `forget` ends one.
  claim every method except [forget] {
    every name, wait in old @waits { @waits.get(name)?.deadline == wait.deadline }
  }

pub fn Unreported.new() -> Unreported { Unreported {} }

pub spec fn Unreported.is_overdue(self, name: Str, time: MonotonicTime) -> Bool {
  @waits.get(name) is some(wait) and wait.deadline <= time
}

// Whether the file has the deadline that it had before, if it had one.
pub spec fn Unreported.keeps_the_deadline(self, name: Str, before: Unreported) -> Bool {
  if before.waits.get(name) is some(wait) { @waits.get(name)?.deadline == wait.deadline }
}

pub fn Unreported.has(self, name: Str) -> Bool { @waits.has(name) }

pub fn Unreported.any(self, f: fn(Str) -> Bool) -> Bool { @waits.any((name, _) => f(name)) }

pub fn Unreported.has_stalled(self, name: Str, now: MonotonicTime) -> Bool {
  @waits.get(name) is some(wait) and now - wait.last_change >= quiet_time
}

pub fn Unreported.note_change(edit self, name: Str, now: MonotonicTime) {
  claim @has(name)
  claim (old self).has(name)
    or every time: MonotonicTime { @is_overdue(name, time) == (now + 5s <= time) }

  edit wait = @waits.get_or_insert(name, Wait { deadline: now + patience, last_change: now })
  wait.last_change = now
}

pub fn Unreported.forget(edit self, name: Str) {
  claim not @has(name)
  claim every other: Text {
    other == name or @waits.get(other) == (old @waits).get(other)
  }

  _ = @waits.swap_remove(name)
}

// Returns the names that `is_wanted` accepts, sorted.
pub fn Unreported.overdue(self, now: MonotonicTime, is_wanted: fn(Str) -> Bool) -> List<Text> {
  claim every name: Text {
    result.has(name) == (@is_overdue(name, now) and is_wanted(name))
  }

  @waits.filter((name, wait) => wait.deadline <= now and is_wanted(name)).keys().sorted()
}

// Whether an overdue file differs from how it was at the first of these calls.
pub fn Unreported.is_still_changing(edit self, name: Str, stamp: Stamp) -> Bool {
  claim result == ((old @waits).get(name)?.overdue_stamp is some(first) and first != stamp)
  claim if (old @waits).get(name) is some(wait) {
    @waits.get(name)?.overdue_stamp == (wait.overdue_stamp else stamp)
  }

  edit wait = @waits.get(name) else return false
  if wait.overdue_stamp is none { wait.overdue_stamp = stamp }
  wait.overdue_stamp != stamp
}

// It's in the past while a file is overdue, so that the watcher keeps looking at that file.
pub fn Unreported.next_deadline(self) -> MonotonicTime? {
  claim every _, wait in @waits { result is some(first) and first <= wait.deadline }

  @waits.map((_, wait) => wait.deadline).min()
}
