// For --once: gathers the first report on each file that's published at the start. Those are the
// awaited paths, and whatever happens to another is ignored.
import ./ledger { Ledger }
import ./parser { Parser }
import ./renames { Renames }
import ./reports { Report }
import ./tree
import ./watcher { News, Watcher }

type Collector { watcher: Watcher, reports: Map<Text, Report> = Map() }

pub fn collect(top: Path, parser: Parser, renames: Renames) -> Map<Text, Report> {
  // The whole tree is looked at first.
  claim before Collector.visit_due(collector, _) {
    Collector.visit_due called or collector.watcher.schedule.plans("")
  }

  var collector = Collector.start(top, parser, renames)
  loop {
    collector.watcher.fail_if_stopped()
    collector.report_overdue(Clock.monotonic())
    collector.visit_due(Clock.monotonic())
    if collector.watcher.has_caught_up() { return collector.reports }
    if collector.watcher.is_sweep_due() { _ = collector.watcher.sweep(known: []) }
    _ = collector.watcher.note_next_changes(collector.watcher.next_task())
  }
}

// Awaits each file that's there now, and each folder that can't be listed.
fn Collector.start(top: Path, parser: Parser, renames: Renames) -> Collector {
  claim if succeeds { result.watcher.schedule.plans("") }
  claim if succeeds {
    last tree.survey(top: top) returned found and every name, _ in found {
      result.watcher.awaits(name) and result.watcher.schedule.plans(name)
    }
  }

  found = tree.survey(top, [], folder => not tree.is_too_deep(top, folder))
  ledger.wait_for_baselines(top)
  var watcher = Watcher.start(top, :published, parser, renames)
  now = Clock.monotonic()
  for name, _ in found {
    // Without these the proof takes a quarter of a minute.
    invariant watcher.files.obstacles.is_empty() and watcher.schedule.plans("")
    invariant every path, _ in found {
      _rest.has(path) or (watcher.awaits(path) and watcher.schedule.plans(path))
    }

    watcher.files.await(name)
    watcher.schedule.request(name, now)
  }

  Collector { watcher }
}

fn Collector.hear(edit self, take news: News) {
  // It keeps the ledger's report on just what it heard.
  claim if (old news).message is :report(outcome, _) {
    last Ledger.judge(subject, heard) returned report
      and subject == (old news).name
      and identical(heard, outcome)
      and @reports.get(subject) == report
  } else {
    identical(@reports, old @reports)
  }

  (name, message) = news.open()
  match message {
    :not_yet | :gone | :same_obstacle(_, _) => {}
    :folder(paths) => for path in paths { @watcher.files.await(path) }
    :report(outcome, _) => @reports[name] = Ledger.judge(name, outcome)
  }
}

fn Collector.report_overdue(edit self, now: MonotonicTime) {
  // It looks at each awaited file that's overdue, and at no other.
  claim every name: Text {
    if succeeds and (old @watcher).is_overdue(name, now) {
      Watcher.report_if_unfinished(name: name) returned _
        or Watcher.awaits(name: name) returned false
    }
  }

  claim before Watcher.report_if_unfinished(watcher, name, _, _) {
    (old @watcher).is_overdue(name, now) and watcher.awaits(name)
  }

  claim @watcher.keeps_the_visits_of(old @watcher)

  overdue = @watcher.files.unreported.overdue(now, _ => true)
  for name in overdue {
    if @watcher.awaits(name) {
      @hear(@watcher.report_if_unfinished(name, now))
    } else {
      @watcher.files.drop_deadline(name)
    }
  }
}

fn Collector.visit_due(edit self, now: MonotonicTime) {
  // Each visit to an awaited path is made if its time has come, and is kept if it hasn't.
  claim every name: Text {
    if succeeds and (old @watcher).schedule.is_due(name, now) {
      Watcher.visit(name: name) returned _ or Watcher.awaits(name: name) returned false
    }
  }

  claim before Watcher.visit(watcher, name, _) { watcher.awaits(name) }
  claim @watcher.keeps_the_later_visits_of(old @watcher, now)

  due = @watcher.schedule.take_due(now)
  for name in due {
    if @watcher.awaits(name) { @hear(@watcher.visit(name)) } else { @watcher.files.forget(name) }
  }
}
