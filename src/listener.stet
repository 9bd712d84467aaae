// What's done with all that a watcher finds.
import io
import system
import ./approvals { Approvals }
import ./reports { Baselines, Outcome, Report, judge }
import ./tree { Stamp }

pub type Listener =
  | printer(Baselines)
  | collector(Baselines, reports: Map<Text, Report>)  // For --once.
  | approver(Approvals)                               // For the approved folder.

// `stamp` is how the path was just before it was checked.
pub fn Listener.hear(edit self, name: Str, outcome: Outcome, stamp: Stamp?) {
  // It prints the one true line.
  claim before io.write_stdout(data) {
    (old self) is :printer(baselines) and data == judge(baselines, name, outcome).line().bytes
  }

  claim io.write_stdout.calls.size == if (old self) is :printer(_) { 1 } else { 0 }
  claim never uses Stdout except [io.write_stdout]

  match edit self {
    :printer(baselines) => io.write_stdout(judge(baselines, name, outcome).line())
    :collector(baselines, reports) => reports[name] = judge(baselines, name, outcome)
    :approver(approvals) => {
      approvals.remove(name)
      match outcome {
        :sound(manifest) => approvals.add_file(name, manifest)
        :malformed(flaw) => {
          approvals.add_file(name, none)
          log_unusable(name, "{flaw}")
        }
        :unchecked(reason) => {
          approvals.add_unchecked(name, stamp?.is_folder)
          log_unusable(name, reason)
        }
      }
    }
  }
}

fn log_unusable(name: Str, reason: Str) {
  Log.line("digest-watcher: can't use the baseline {name}: {system.unquoted_line(reason)}")
}
