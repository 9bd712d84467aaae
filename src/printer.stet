// Follows the published folder until it's stopped, and prints a line about each file that's new or
// has changed. Files that have no report to lose wait in a queue, so that they hold up no others.
import io
import ./ledger { Ledger }
import ./parser { Parser }
import ./queue { Queue }
import ./renames { Renames }
import ./schedule { quiet_time }
import ./tree { folders_above }
import ./unreported { patience }
import ./watcher { News, Watcher }

// The queue is served in turns of this long, and then to the end of the check that's under way.
const turn_time = 200ms

// Events come in batches, and a long turn can leave several. This long is enough to read them all.
const longest_catch_up = 50ms

type Printer {
  watcher: Watcher,
  reported: Set<Text> = Set(),  // The paths that a line has been printed for.
  queue: Queue = Queue.new(),
  // Until this time, the queue gives way to the changed files that have a report.
  queue_resumes: MonotonicTime = MonotonicTime.distant_past(),
  last_sweep_took: Duration = 0s,
}

// Runs until the folder can't be watched or a report can't be printed.
pub fn follow(top: Path, parser: Parser, renames: Renames) -> never {
  // The whole tree is looked at first.
  claim before Printer.visit_due(printer, _) {
    Printer.visit_due called or printer.watcher.schedule.plans("")
  }

  ledger.wait_for_baselines(top)
  var printer = Printer { watcher: Watcher.start(top, :published, parser, renames) }
  loop {
    printer.watcher.fail_if_stopped()
    printer.report_overdue(Clock.monotonic())
    printer.visit_due(Clock.monotonic())
    if printer.watcher.is_sweep_due() { printer.sweep() }
    if not printer.queue.is_empty() and not printer.is_giving_way(Clock.monotonic()) {
      printer.take_turn()
    }

    printer.catch_up_on_events()
  }
}

fn Printer.hear(edit self, take news: News) {
  // It prints the ledger's report on just what it heard.
  claim before io.write_stdout(data) {
    (old news).message is :report(outcome, stamp)
      and last Ledger.record(subject, heard, checked) returned report
      and subject == (old news).name
      and identical(heard, outcome)
      and checked == stamp
      and data == report.line().bytes
  }

  spec is_report = (old news).message is :report(_, _)
  claim io.write_stdout.calls.size == if is_report { 1 } else { 0 }
  claim if succeeds and is_report { @reported.has((old news).name) }
  claim never uses Stdout except [io.write_stdout]

  (name, message) = news.open()
  match message {
    :not_yet => {}
    :gone | :folder(_) => Ledger.forget(name)
    :report(outcome, stamp) => {
      io.write_stdout(Ledger.record(name, outcome, stamp).line())
      @reported.add(name)
    }
    :same_obstacle(_, _) => @reported.add(name)
  }
}

fn Printer.report_overdue(edit self, now: MonotonicTime) {
  // It looks at each file that's overdue, unless that's only waiting its turn, and at no other.
  claim every name: Text {
    if succeeds and (old @watcher).is_overdue(name, now) and not (old self).is_only_queued(name) {
      Watcher.report_if_unfinished(name: name) returned _
    }
  }

  claim before Watcher.report_if_unfinished(_, name, _, _) { (old @watcher).is_overdue(name, now) }
  claim @watcher.keeps_the_visits_of(old @watcher)

  overdue = @watcher.files.unreported.overdue(now, name => not @is_only_queued(name))
  for name in overdue {
    @hear(@watcher.report_if_unfinished(name, now, @sweep_delay()))
  }
}

// Whether the path is in the queue, and no change to it has been noticed since it was put there.
fn Printer.is_only_queued(self, name: Str) -> Bool {
  @queue.has(name) and not @watcher.schedule.plans(name)
}

fn Printer.visit_due(edit self, now: MonotonicTime) {
  // Each planned visit is made or queued if its time has come, and is kept if it hasn't.
  claim every name: Text {
    if succeeds and (old @watcher).schedule.is_due(name, now) {
      Watcher.visit(name: name) returned _
        or (@queue.has(name) and Printer.can_wait(name: name) returned true)
    }
  }

  claim @watcher.keeps_the_later_visits_of(old @watcher, now)

  // A path only leaves the queue for its visit.
  claim every name: Text {
    if succeeds and (old @queue).has(name) {
      @queue.has(name) or Watcher.visit(name: name) returned _
    }
  }

  due = @watcher.schedule.take_due(now)
  for name in due {
    if @can_wait(name) {
      @queue.add(name)
    } else {
      @queue.remove(name)
      @hear(@watcher.visit(name, @sweep_delay()))
    }
  }
}

// A path can wait if it has no report that may be wrong.
fn Printer.can_wait(self, name: Str) -> Bool {
  // No queue stands between a change and its check, if the file has a report to lose.
  claim if result and @reported.has(name) { Watcher.is_unchanged(name: name) returned true }

  not @reported.has(name)
    or (not @watcher.files.obstacles.has(name) and @watcher.is_unchanged(name))
}

fn Printer.is_giving_way(self, now: MonotonicTime) -> Bool {
  claim if result { now < @queue_resumes }

  now < @queue_resumes and @watcher.files.unreported.any(name => {
    is_same_upload = @watcher.files.has_called_unfinished(name)
      and @watcher.schedule.is_waiting_for_quiet(name, now)
    @reported.has(name) and not is_same_upload
  })
}

fn Printer.take_turn(edit self) {
  // It visits at least one path that's queued, and leaves the rest in the queue.
  claim if succeeds and not (old @queue).is_empty() { Watcher.visit returned _ }
  claim every name: Text {
    if succeeds and (old @queue).has(name) {
      @queue.has(name) or Watcher.visit(name: name) returned _
    }
  }

  claim @watcher.keeps_the_visits_of(old @watcher)

  end = Clock.monotonic() + turn_time
  while @queue.take_next() is some(name) {
    @hear(@watcher.visit(name, @sweep_delay()))
    if Clock.monotonic() >= end { break }
  }

  // A change may be noticed as late as the turn ran over, so it gets that long to lead to its line
  // before the next check can add to the delay. No line needs more than these two waits.
  now = Clock.monotonic()
  @queue_resumes = now + min(now - end, quiet_time + patience)
}

// With a queue it doesn't wait for events, but reads all that have come.
fn Printer.catch_up_on_events(edit self) {
  if @queue.is_empty() {
    _ = @watcher.note_next_changes(@watcher.next_task())
    return
  }

  end = Clock.monotonic() + longest_catch_up
  while @watcher.note_next_changes(Clock.monotonic()) and Clock.monotonic() < end {}
}

// A sweep after every turn could take longer than the queue itself.
fn Printer.sweep_delay(self) -> Duration {
  if @queue.is_empty() { 0s } else { @last_sweep_took * 10 }
}

fn Printer.sweep(edit self) {
  // It only leaves out a path that's queued and has no report yet.
  claim last tree.survey(top: old @watcher.top.path) returned found and every name, stamp in found {
    @watcher.has_swept(name, stamp, old @watcher)
      or (@queue.has(name) and not (old @reported).has(name))
  }

  start = Clock.monotonic()
  found = @watcher.sweep(
    known: Ledger.names() + @reported_below_the_queue(),
    is_coming: folder => @queue.has(folder),
    can_skip: name => @queue.has(name) and not @reported.has(name),
  )

  // A name that has gone may come back, and shouldn't then find itself at the back of a queue.
  if @queue.is_empty() { @reported.retain(name => found.has(name)) }
  @last_sweep_took = Clock.monotonic() - start
}

// A sweep doesn't enter a queued folder, but no report may wait for one.
fn Printer.reported_below_the_queue(self) -> List<Text> {
  if @queue.is_empty() { return [] }
  @reported.keys().filter(name => folders_above(name).any(folder => @queue.has(folder)))
}
