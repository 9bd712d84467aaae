// When to look at each path. One write causes many events, and they should lead to one report.

// Lets a writer that has closed a file rename it or set its mode first.
const settle_time = 200ms

// A file that hasn't been closed is looked at once it has been left alone for this long. There may
// never be a close, as for a hard link.
pub const quiet_time = 2s

// No event says that a failing disk or a busy parser has recovered.
const retry_time = 30s

type Cause =
  | unsettled  // The path has just changed or gone, and more may follow.
  | ready
  | retry

data Visit { due: MonotonicTime, cause: Cause }

pub type Schedule { visits: Map<Text, Visit> = Map() }
  // Only `take_due` ends a planned visit, and nothing puts off the visit to a finished file.
  claim every method except [take_due] {
    every name, visit in old @visits {
      @visits.has(name) and if visit.cause == :ready { @visits.get(name) == visit }
    }
  }

pub fn Schedule.plans(self, name: Str) -> Bool { @visits.has(name) }

// Whether the visit is being held back in case more follows. That's so for 2 s after a change that
// no close has ended, and for 0.2 s after a removal.
pub fn Schedule.is_waiting_for_quiet(self, name: Str, now: MonotonicTime) -> Bool {
  @visits.get(name) is some(visit) and visit.cause == :unsettled and now < visit.due
}

pub spec fn Schedule.is_due(self, name: Str, time: MonotonicTime) -> Bool {
  @visits.get(name) is some(visit) and visit.due <= time
}

pub spec fn Schedule.keeps_the_visits_of(self, before: Schedule) -> Bool {
  every name, _ in before.visits { @visits.has(name) }
}

// Whether the visit to `name` is the only one that differs from `before`.
pub spec fn Schedule.differs_only_at(self, name: Str, before: Schedule) -> Bool {
  every other: Text {
    other == name or @visits.get(other) == before.visits.get(other)
  }
}

spec fn Schedule.cause_of(self, name: Str) -> Cause? { @visits.get(name)?.cause }

pub fn Schedule.new() -> Schedule { Schedule {} }

// The file was created or written to, and more may follow. This doesn't put off the visit to a
// finished file, or one that's rewritten often enough would never be looked at.
pub fn Schedule.note_writing(edit self, name: Str, now: MonotonicTime) {
  claim @plans(name) and @differs_only_at(name, old self)
  claim (old self).cause_of(name) == :ready or @is_due(name, now + 2s)

  if @visits.get(name)?.cause == :ready { return }
  @visits[name] = Visit { due: now + quiet_time, cause: :unsettled }
}

// The file was closed, or renamed into place.
pub fn Schedule.note_finished(edit self, name: Str, now: MonotonicTime) {
  claim @plans(name) and @differs_only_at(name, old self)
  claim (old self).cause_of(name) == :ready or @is_due(name, now + 200ms)

  if @visits.get(name)?.cause == :ready { return }
  @visits[name] = Visit { due: now + settle_time, cause: :ready }
}

// The file may have gone. A write to a new one under its name puts off the visit.
pub fn Schedule.note_removal(edit self, name: Str, now: MonotonicTime) {
  claim @plans(name) and @differs_only_at(name, old self)
  claim (old self).cause_of(name) == :ready or @is_due(name, now + 200ms)

  if @visits.get(name)?.cause == :ready { return }
  @visits[name] = Visit { due: now + settle_time, cause: :unsettled }
}

// Something else calls for a look at the path, unless one is coming soon anyway.
pub fn Schedule.request(edit self, name: Str, now: MonotonicTime) {
  claim @plans(name) and @differs_only_at(name, old self)
  claim (old self).cause_of(name) is some(:unsettled | :ready) or @is_due(name, now)

  if @visits.get(name)?.cause is some(:unsettled | :ready) { return }
  @visits[name] = Visit { due: now, cause: :ready }
}

// The path has changed with no event. It may still be being written, or its events may be on their
// way. This puts off no visit but a retry, however often it's called.
pub fn Schedule.note_difference(edit self, name: Str, now: MonotonicTime) {
  claim @plans(name) and @differs_only_at(name, old self)
  claim if (old self).cause_of(name) is some(:unsettled | :ready) {
    identical(self, old self)
  } else {
    @is_due(name, now + 2s)
  }

  if @visits.get(name)?.cause is some(:unsettled | :ready) { return }
  @visits[name] = Visit { due: now + quiet_time, cause: :unsettled }
}

// The path couldn't be checked this time.
pub fn Schedule.retry_later(edit self, name: Str, now: MonotonicTime) {
  claim @plans(name) and @differs_only_at(name, old self)
  claim (old self).plans(name) or @is_due(name, now + 30s)

  if not @visits.has(name) {
    @visits[name] = Visit { due: now + retry_time, cause: :retry }
  }
}

// Removes and returns the paths whose time has come, sorted.
pub fn Schedule.take_due(edit self, now: MonotonicTime) -> List<Text> {
  // A planned visit is either handed out or kept.
  claim every name, visit in old @visits {
    if visit.due <= now {
      result.has(name) and not @visits.has(name)
    } else {
      @visits.get(name) == visit
    }
  }

  claim every name in result { (old self).is_due(name, now) }
  claim result.all_distinct(name => name)

  due = @visits.keys().filter(name => @visits[name].due <= now)
  @visits.retain((_, visit) => visit.due > now)
  due.sorted()
}

pub fn Schedule.next_due(self) -> MonotonicTime? {
  // Whoever waits until then oversleeps no visit, and has one to make.
  claim every _, visit in @visits { result is some(due) and due <= visit.due }
  claim if result is some(due) {
    any _, visit in @visits { visit.due == due }
  }

  @visits.map((_, visit) => visit.due).min()
}
