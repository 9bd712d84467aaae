// What's done with all that a watcher finds.
import io
import system
import ./approvals { Approvals }
import ./ledger { Ledger }
import ./reports { Outcome, Report }
import ./tree { Stamp, parent }
import ./unreported { patience }

pub type Listener =
  | printer
  | collector(reports: Map<Text, Report>)  // For --once.
  | approver(Approver)

// Changes to the approved folder that come this close together take effect together, so that
// swapping one file or folder for another causes no lines in between.
const gathering_time = 200ms

// Gathers what's found in the approved folder. `due` is none while the ledger has all of it.
pub data Approver {
  published: Path,
  draft: Approvals = Approvals.new(),
  due: MonotonicTime? = MonotonicTime.distant_past(),
  first_deadline: MonotonicTime? = none,  // How long the first reports wait for a folder in doubt.
}

// `stamp` is how the path was just before it was checked.
pub fn Listener.hear(edit self, name: Str, outcome: Outcome, stamp: Stamp?) {
  // A printer prints the ledger's report on just what it heard, and a collector keeps it.
  claim before io.write_stdout(data) {
    last Ledger.record(subject, heard, checked) returned report
      and subject == name
      and identical(heard, outcome)
      and checked == stamp
      and data == report.line().bytes
  }

  claim if self is :collector(reports) {
    last Ledger.judge(subject, heard) returned report
      and subject == name
      and identical(heard, outcome)
      and reports.get(name) == report
  }

  // An approved file is usable exactly when it was found sound.
  claim if self is :approver(approver) {
    match outcome {
      :sound(manifest) => identical(approver.draft.usable(name), some(manifest))
      else => approver.draft.usable(name) is none
    }
  }

  claim io.write_stdout.calls.size == if (old self) is :printer { 1 } else { 0 }
  claim never uses Stdout except [io.write_stdout]

  match edit self {
    :printer => io.write_stdout(Ledger.record(name, outcome, stamp).line())
    :collector(reports) => reports[name] = Ledger.judge(name, outcome)
    :approver(approver) => {
      approver.note(name, outcome, stamp)
      match outcome {
        :sound(_) => {}
        :malformed(flaw) => log_unusable(name, "{flaw}")
        :unchecked(reason) => log_unusable(name, reason)
      }
    }
  }
}

// The path still can't be checked, for the reason that was last given. That's not said again, but
// the stamp may now tell whether it's a folder.
pub fn Listener.hear_again(edit self, name: Str, reason: Str, stamp: Stamp?) {
  if edit self is :approver(approver) { approver.note(name, :unchecked(reason), stamp) }
}

// The path has gone, or is a folder that could be listed.
pub fn Listener.forget(edit self, name: Str) {
  match edit self {
    :printer => Ledger.forget(name)
    :collector(_) => {}
    :approver(approver) => approver.withdraw(name)
  }
}

// Returns the paths that it has to be told of if they go.
pub fn Listener.remembered(self) -> List<Text> {
  match self {
    :printer => Ledger.names()
    :collector(_) => []
    :approver(approver) => approver.draft.paths()
  }
}

pub fn Listener.next_due(self) -> MonotonicTime? {
  if self is :approver(approver) { approver.due } else { none }
}

fn log_unusable(name: Str, reason: Str) {
  Log.line("digest-watcher: can't use the baseline {name}: {system.unquoted_line(reason)}")
}

fn Approver.withdraw(edit self, name: Str) {
  // Even a file that was never read may have a successor, so the folder above mustn't apply yet.
  claim @draft.may_have_files(parent(name))

  @clear(name)
  @draft.doubt(parent(name))
}

fn Approver.note(edit self, name: Str, outcome: Outcome, stamp: Stamp?) {
  @clear(name)
  match outcome {
    :sound(manifest) => @draft.add_file(name, manifest)
    :malformed(_) => @draft.add_file(name, none)
    :unchecked(_) => @draft.add_unchecked(name, stamp?.is_folder)
  }
}

fn Approver.clear(edit self, name: Str) {
  @draft.remove(name)
  if @due is none { @due = Clock.monotonic() + gathering_time }
}

// Puts the draft into effect if it's due, and prints each line that now differs. A file that can't
// be looked at stays outdated, and is tried again at the next call.
pub fn Approver.apply(edit self, now: MonotonicTime) {
  // It only prints the ledger's new report on a file that it has just looked at.
  claim before io.write_stdout(data) {
    last Ledger.revise returned some(report) and data == report.line().bytes
  }

  claim before Ledger.revise(name, stamp) { last tree.stamp_of(name: name) returned some(stamp) }
  claim before Ledger.approve(approvals) { identical(approvals, old @draft) }
  claim never uses Stdout except [io.write_stdout]

  // It leaves out no file that's owed a report, unless that can't be looked at.
  claim after Ledger.outdated_names returned names {
    fails or every name in names {
      Ledger.revise(name: name) returned _ or tree.stamp_of(name: name) returned none
    }
  }

  claim after Ledger.revise returned some(report) {
    fails or any io.write_stdout(data) returned _ { data == report.line().bytes }
  }

  if @due is some(due) {
    if now < due { return }

    // A folder that's still in doubt is looked into again soon.
    is_settled = @draft.doubts().is_empty()
    @due = if is_settled { none } else { Clock.monotonic() + gathering_time }
    deadline = @first_deadline else (Clock.monotonic() + patience)
    @first_deadline = deadline
    if not is_settled and not Ledger.is_ready() and now < deadline { return }

    Ledger.approve(@draft)
  }

  outdated = Ledger.outdated_names()
  for name in outdated {
    stamp = tree.stamp_of(io.Folder.open_to_read(@published), name) else continue
    if Ledger.revise(name, stamp) is some(report) { io.write_stdout(report.line()) }
  }
}
