// Follows the approved folder. It gathers what it finds in a draft, puts that into effect all at
// once, and then prints each published image's line that now differs.
import io
import system
import unix { Change }
import ./approvals { Approvals }
import ./ledger { Ledger }
import ./parser { Parser }
import ./renames { Renames }
import ./reports { Outcome }
import ./top { Top }
import ./tree { Listing, Stamp, parent }
import ./unreported { patience }
import ./watcher { News, Watcher, is_followed_up }

// Changes to the approved folder that come this close together take effect together, so that
// swapping one file or folder for another causes no lines in between.
const gathering_time = 200ms

type Approver {
  watcher: Watcher,
  published: Path,
  draft: Approvals = Approvals.new(),
  due: MonotonicTime? = MonotonicTime.distant_past(),  // None while the ledger has the whole draft.
  first_deadline: MonotonicTime? = none,  // How long the first reports wait for a folder in doubt.
}

// Runs until the folder can't be watched, a report can't be printed, or it's canceled.
pub fn follow(top: Path, published: Path, parser: Parser, renames: Renames) -> never {
  // The whole tree is looked at first.
  claim before Approver.visit_due(approver, _) {
    Approver.visit_due called or approver.watcher.schedule.plans("")
  }

  var approver = Approver { watcher: Watcher.start(top, :approved, parser, renames), published }
  approver.watcher.files.await("")
  loop {
    approver.watcher.fail_if_stopped()
    approver.report_overdue(Clock.monotonic())
    approver.visit_due(Clock.monotonic())
    if approver.watcher.has_caught_up() { approver.update_approvals() }
    if approver.watcher.is_sweep_due() { _ = approver.watcher.sweep(known: approver.draft.paths()) }
    approver.note_next_changes()
  }
}

fn Approver.hear(edit self, take news: News) {
  // An approved file is usable exactly when it was found sound.
  claim if (old news).message is :report(outcome, _) {
    match outcome {
      :sound(manifest) => identical(@draft.usable((old news).name), some(manifest))
      else => @draft.usable((old news).name) is none
    }
  }

  (name, message) = news.open()
  match message {
    :not_yet => {}
    :gone => @withdraw(name)
    :folder(paths) => {
      // Until all of a folder's files are known, the wrong baselines could apply.
      for path in paths { @watcher.files.await(path) }
      @withdraw(name)
    }
    :report(outcome, stamp) => {
      @note(name, outcome, stamp)
      log_if_unusable(name, outcome)
    }
    // The stamp may now tell whether it's a folder.
    :same_obstacle(obstacle, stamp) => @note(name, :unchecked(obstacle.reason()), stamp)
  }
}

fn log_if_unusable(name: Str, outcome: Outcome) {
  reason: Text = match outcome {
    :sound(_) => return
    :malformed(flaw) => "{flaw}"
    :unchecked(why) => why
  }

  Log.line("digest-watcher: can't use the baseline {name}: {system.unquoted_line(reason)}")
}

fn Approver.withdraw(edit self, name: Str) {
  // Even a file that was never read may have a successor, so the folder above mustn't apply yet.
  claim @draft.may_have_files(parent(name))

  @clear(name)
  @draft.doubt(parent(name))
}

fn Approver.note(edit self, name: Str, outcome: Outcome, stamp: Stamp?) {
  @clear(name)
  match outcome {
    :sound(manifest) => @draft.add_file(name, manifest)
    :malformed(_) => @draft.add_file(name, none)
    :unchecked(_) => @draft.add_unchecked(name, stamp?.is_folder)
  }
}

fn Approver.clear(edit self, name: Str) {
  @draft.remove(name)
  if @due is none { @due = Clock.monotonic() + gathering_time }
}

fn Approver.report_overdue(edit self, now: MonotonicTime) {
  // It looks at each file that's overdue, and at no other.
  claim every name: Text {
    if succeeds and (old @watcher).is_overdue(name, now) {
      Watcher.report_if_unfinished(name: name) returned _
    }
  }

  claim before Watcher.report_if_unfinished(_, name, _, _) { (old @watcher).is_overdue(name, now) }
  claim @watcher.keeps_the_visits_of(old @watcher)

  overdue = @watcher.files.unreported.overdue(now, _ => true)
  for name in overdue { @hear(@watcher.report_if_unfinished(name, now)) }
}

fn Approver.visit_due(edit self, now: MonotonicTime) {
  // Each planned visit is made if its time has come, and is kept if it hasn't. Only a usable file
  // that hasn't changed is passed over.
  claim every name: Text {
    if succeeds and (old @watcher).schedule.is_due(name, now) {
      Watcher.visit(name: name) returned _ or Approver.is_still_approved(name: name) returned true
    }
  }

  claim @watcher.keeps_the_later_visits_of(old @watcher, now)

  due = @watcher.schedule.take_due(now)
  for name in due {
    if @is_still_approved(name) {
      @watcher.files.stop_awaiting(name)
    } else {
      @hear(@watcher.visit(name))
    }
  }
}

// After lost events, reading every approved file again would hold up the withdrawals.
fn Approver.is_still_approved(self, name: Str) -> Bool {
  claim if result { Watcher.is_unchanged(name: name) returned true }

  @draft.is_usable(name) and @watcher.is_unchanged(name)
}

fn Approver.note_next_changes(edit self) {
  // No event that the watch gave is dropped, and none cancels a visit.
  claim if succeeds {
    last Watcher.next_changes returned changes
      and every change in changes { is_followed_up(change, @watcher.schedule) }
  }

  claim if succeeds { Watcher.next_changes.calls.size == 1 }
  claim @watcher.keeps_the_visits_of(old @watcher)

  next_task = @watcher.next_task()
  changes = @watcher.next_changes(min(next_task, @due else next_task))
  now = Clock.monotonic()
  for done, change in changes {
    invariant every i in 0..done { is_followed_up(changes[i], @watcher.schedule) }

    @watcher.note(change, now)
    @note_withdrawals(change, now)
  }
}

// The watcher plans no visit to a file that goes, but an approved one has to stop applying. So does
// a folder that couldn't be read, once it can.
fn Approver.note_withdrawals(edit self, change: Change, now: MonotonicTime) {
  claim @watcher.keeps_the_visits_of(old @watcher)
  claim if change.kind is :removed | :moved_away and not change.is_folder {
    @watcher.schedule.plans(system.decode_file_name(change.name))
  }

  name = system.decode_file_name(change.name)
  has_gone = change.kind is :removed | :moved_away
  if change.is_folder and has_gone {
    known = @draft.paths_from(name)
    for path in known { @watcher.schedule.note_removal(path, now) }
  } else if has_gone {
    @watcher.schedule.note_removal(name, now)
  } else if change.is_folder and @watcher.files.obstacles.has(name) {
    @watcher.schedule.request(name, now)
  }
}

fn Approver.update_approvals(edit self) {
  // What was found under a path that now leads elsewhere never takes effect.
  claim before Approver.apply(_, _) { last Top.fail_if_moved returned _ }

  now = Clock.monotonic()
  if @due is some(due) and due <= now { @settle_doubts() }
  @watcher.top.fail_if_moved()
  @apply(now)
}

// The first reading took a while, and may have missed anything, so then every folder gets a look.
fn Approver.settle_doubts(edit self) {
  is_first = not Ledger.is_ready()
  var folders = Set.of(@draft.doubts()), done = 0
  while done < folders.size {
    subfolders = @look_into(copy folders.key_at(done))
    done += 1
    if is_first {
      folders.extend(subfolders.filter(folder => not @draft.is_unreadable(folder)))
    }
  }
}

// Reads the folder's new files before they can move on, and returns its subfolders.
fn Approver.look_into(edit self, folder: Str) -> List<Text> {
  // A folder only counts as empty if one listing, while it held still, found no file in it.
  claim before Approvals.settle(_, subject, is_complete) {
    subject == folder
      and if is_complete {
        any tree.list(_, listed, _) returned found {
          listed == folder and found.held_still and found.files.is_empty()
        }
      }
  }

  top = io.Folder.open_to_read(@watcher.top.path)
  listing = tree.list(top, folder, path => @draft.has_file(path)) catch _ {
    Listing { held_still: false }
  }

  for path in listing.files {
    if not @watcher.schedule.is_waiting_for_quiet(path, Clock.monotonic()) {
      @hear(@watcher.visit(path))
    }
  }

  @draft.settle(folder, listing.held_still and listing.files.is_empty())
  listing.folders
}

// Puts the draft into effect if it's due, and prints each line that now differs. A file that can't
// be looked at stays outdated, and is tried again at the next call.
fn Approver.apply(edit self, now: MonotonicTime) {
  // It only prints the ledger's new report on a file that it has just looked at.
  claim before io.write_stdout(data) {
    last Ledger.revise returned some(report) and data == report.line().bytes
  }

  claim before Ledger.revise(name, stamp) { last tree.stamp_of(name: name) returned some(stamp) }
  claim before Ledger.approve(approvals) { identical(approvals, old @draft) }
  claim never uses Stdout except [io.write_stdout]

  // It leaves out no file that's owed a report, unless that can't be looked at.
  claim after Ledger.outdated_names returned names {
    fails or every name in names {
      Ledger.revise(name: name) returned _ or tree.stamp_of(name: name) returned none
    }
  }

  claim after Ledger.revise returned some(report) {
    fails or any io.write_stdout(data) returned _ { data == report.line().bytes }
  }

  if @due is some(due) {
    if now < due { return }

    // A folder that's still in doubt is looked into again soon.
    is_settled = @draft.doubts().is_empty()
    @due = if is_settled { none } else { Clock.monotonic() + gathering_time }
    deadline = @first_deadline else (Clock.monotonic() + patience)
    @first_deadline = deadline
    if not is_settled and not Ledger.is_ready() and now < deadline { return }

    Ledger.approve(@draft)
  }

  outdated = Ledger.outdated_names()
  for name in outdated {
    stamp = tree.stamp_of(io.Folder.open_to_read(@published), name) else continue
    if Ledger.revise(name, stamp) is some(report) { io.write_stdout(report.line()) }
  }
}
