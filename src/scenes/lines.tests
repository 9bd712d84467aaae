// The lines that the tests expect, spelled out from README.md. Each ends with its newline, and a
// name is given as it appears in the JSON.
import server/scenarios { CommandResult }

pub const still_written = "it's still being written"
pub const no_baseline = "no usable baseline applies"
pub const denied = "it can't be read: access is denied"

pub fn ok(image: Str, baseline: Str? = none) -> Text { line("ok", image, baseline, "") }

pub fn drift(
  image: Str,
  baseline: Str? = none,
  added: [Str] = [],
  removed: [Str] = [],
  changed: [Str] = [],
) -> Text {
  details = names("added", added) + names("removed", removed) + names("changed", changed)
  line("drift", image, baseline, details)
}

pub fn malformed(image: Str, reason: Str) -> Text {
  line("malformed", image, none, member("reason", reason))
}

pub fn unchecked(image: Str, reason: Str) -> Text {
  line("unchecked", image, none, member("reason", reason))
}

fn line(status: Str, image: Str, baseline: Str?, details: Str) -> Text {
  named = if baseline is some(path) { member("baseline", path) } else { "" }
  "\{\"status\":\"{status}\"" + member("image", image) + named + details + "}\n"
}

fn member(key: Str, value: Str) -> Text { ",\"{key}\":\"{value}\"" }

fn names(key: Str, sections: [Str]) -> Text {
  ",\"{key}\":[" + sections.map(name => "\"{name}\"").join(",") + "]"
}

pub fn has_status(report: Str, status: Str) -> Bool {
  report.starts_with("\{\"status\":\"{status}\"")
}

pub fn lines_of(output: Str) -> List<Text> { output.lines().map(report => "{report}\n") }

pub fn in_any_order(output: Str) -> List<Text> { lines_of(output).sorted() }

pub fn lines_on(image: Str, output: Str) -> List<Text> {
  lines_of(output).filter(report => report.contains(member("image", image)))
}

pub fn last_line_on(image: Str, output: Str) -> Text? { lines_on(image, output).pop() }

// What's said on standard error.
pub fn complaint(message: Str) -> Text { "digest-watcher: {message}\n" }

pub fn unusable(name: Str, reason: Str) -> Text {
  complaint("can't use the baseline {name}: {reason}")
}

pub fn printing(exit_code: Int, lines: [Text], stderr: Str = "") -> CommandResult {
  CommandResult { exit_code, stdout: lines.join(""), stderr }
}

pub fn refusal(exit_code: Int, message: Str) -> CommandResult {
  printing(exit_code, [], complaint(message))
}
