// When to look at each path. One write causes many events, and they should lead to one report.

// Lets a writer that has closed a file rename it or set its mode first.
const settle_time = 200ms

// A file that hasn't been closed is looked at once it has been left alone for this long. There may
// never be a close, as for a hard link.
const quiet_time = 2s

// No event says that a failing disk or a busy parser has recovered.
const retry_time = 30s

type Cause = being_written | ready | retry
data Visit { due: MonotonicTime, cause: Cause }

pub type Schedule { visits: Map<Text, Visit> = Map() }

pub fn Schedule.new() -> Schedule { Schedule {} }

// The file was created or written to, and more may follow. This doesn't put off the visit to a
// finished file, or one that's rewritten often enough would never be looked at.
pub fn Schedule.note_writing(edit self, name: Str, now: MonotonicTime) {
  if @visits.get(name)?.cause == :ready { return }
  @visits[name] = Visit { due: now + quiet_time, cause: :being_written }
}

// The file was closed, or renamed into place.
pub fn Schedule.note_finished(edit self, name: Str, now: MonotonicTime) {
  if @visits.get(name)?.cause == :ready { return }
  @visits[name] = Visit { due: now + settle_time, cause: :ready }
}

// Something else calls for a look at the path, unless one is coming soon anyway.
pub fn Schedule.request(edit self, name: Str, now: MonotonicTime) {
  if @visits.get(name)?.cause is some(:being_written | :ready) { return }
  @visits[name] = Visit { due: now, cause: :ready }
}

// The path couldn't be checked this time.
pub fn Schedule.retry_later(edit self, name: Str, now: MonotonicTime) {
  if not @visits.has(name) {
    @visits[name] = Visit { due: now + retry_time, cause: :retry }
  }
}

// Removes and returns the paths whose time has come, sorted.
pub fn Schedule.take_due(edit self, now: MonotonicTime) -> List<Text> {
  // A planned visit is either handed out or kept.
  claim every name, visit in old @visits {
    if visit.due <= now {
      result.has(name) and not @visits.has(name)
    } else {
      @visits.get(name) == visit
    }
  }

  due = @visits.keys().filter(name => @visits[name].due <= now)
  @visits.retain((_, visit) => visit.due > now)
  due.sorted()
}

pub fn Schedule.next_due(self) -> MonotonicTime? { @visits.map((_, visit) => visit.due).min() }
