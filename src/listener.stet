// What's done with all that a watcher finds.
import io
import ./reports { Outcome, judge }
import ./sections { Manifest }

pub type Listener = printer(baseline: Manifest)

pub fn Listener.hear(edit self, name: Str, outcome: Outcome) {
  // It prints the one true line.
  claim before io.write_stdout(data) {
    (old self) is :printer(baseline) and data == reports.line(name, judge(baseline, outcome)).bytes
  }

  claim io.write_stdout.calls.size == 1
  claim never uses Stdout except [io.write_stdout]

  match self {
    :printer(baseline) => io.write_stdout(reports.line(name, judge(baseline, outcome)))
  }
}
