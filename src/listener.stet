// What's done with all that a watcher finds.
import io
import ./reports { Outcome, Verdict, judge }
import ./sections { Manifest }

pub type Listener =
  | printer(baseline: Manifest)
  | collector(baseline: Manifest, verdicts: Map<Text, Verdict>)  // For --once.

pub fn Listener.hear(edit self, name: Str, outcome: Outcome) {
  // It prints the one true line.
  claim before io.write_stdout(data) {
    (old self) is :printer(baseline) and data == reports.line(name, judge(baseline, outcome)).bytes
  }

  claim io.write_stdout.calls.size == if (old self) is :printer(_) { 1 } else { 0 }
  claim never uses Stdout except [io.write_stdout]

  match edit self {
    :printer(baseline) => io.write_stdout(reports.line(name, judge(baseline, outcome)))
    :collector(baseline, verdicts) => verdicts[name] = judge(baseline, outcome)
  }
}
