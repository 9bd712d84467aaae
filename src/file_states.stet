// What a watcher knows of each path. Each method is one thing that can happen to a path, and makes
// all the changes that go with it.
import ./images { ParserFault }
import ./tree { Stamp }
import ./unreported { Unreported }

// Why a path can't be checked now, though that may pass.
pub type Obstacle = unfinished | no_answer | unreadable(why: Text)

pub fn Obstacle.reason(self) -> Text {
  match self {
    :unfinished => "it's still being written"
    :no_answer => ParserFault.no_answer.message
    :unreadable(why) => "it can't be read: {why}"
  }
}

pub type FileStates {
  pub readonly unreported: Unreported = Unreported.new(),
  pub readonly obstacles: Map<Text, Obstacle> = Map(),  // Those that mustn't be reported again.
  pub readonly stamps: Map<Text, Stamp> = Map(),  // How each path was just before its last check.
  pub readonly awaited: Set<Text> = Set(),  // The paths that have to be got through to catch up.
}

pub fn FileStates.new() -> FileStates { FileStates {} }

// Whether the last report on the file is that it's still being written.
pub fn FileStates.has_called_unfinished(self, name: Str) -> Bool {
  @obstacles.get(name) == :unfinished
}

// The file was written, so it has a deadline for its next report.
pub fn FileStates.note_write(edit self, name: Str, now: MonotonicTime) {
  @unreported.note_change(name, now)
}

// Something happened to the file, so the same obstacle would be news again. One more change to an
// unfinished file isn't. It may even be our own report on that file.
pub fn FileStates.note_touch(edit self, name: Str) {
  if not @has_called_unfinished(name) { _ = @obstacles.swap_remove(name) }
}

// Any file may have been touched.
pub fn FileStates.note_lost_events(edit self) {
  @obstacles.retain((_, obstacle) => obstacle == :unfinished)
}

// Something arrived or left under this name, so it starts afresh. But an awaited name keeps its
// deadline, or making it again and again would prolong the wait.
pub fn FileStates.note_replacement(edit self, name: Str, is_file: Bool) {
  if is_file { _ = @obstacles.swap_remove(name) }
  if not @awaited.has(name) { @unreported.forget(name) }
}

// A check was given up, since the file is being written.
pub fn FileStates.note_abandoned_check(edit self, name: Str, now: MonotonicTime) {
  @note_check(name, none)
  @note_touch(name)
  @note_write(name, now)
}

// `stamp` is how the path was just before the check. With none, the next sweep plans another.
pub fn FileStates.note_check(edit self, name: Str, stamp: Stamp?) {
  if stamp is some(checked) { @stamps[name] = checked } else { _ = @stamps.swap_remove(name) }
}

// The path has had its report, which was a verdict if there's no obstacle.
pub fn FileStates.note_report(edit self, name: Str, obstacle: Obstacle?) {
  if obstacle is some(given) { @obstacles[name] = given } else { _ = @obstacles.swap_remove(name) }
  @drop_deadline(name)
  @stop_awaiting(name)
}

// The path needs no report.
pub fn FileStates.forget(edit self, name: Str) {
  @note_check(name, none)
  @note_report(name, none)
}

// A sweep found these paths, so the others have gone.
pub fn FileStates.note_sweep(edit self, found: Map<Text, Stamp?>) {
  @stamps.retain((name, _) => found.has(name))
}

pub fn FileStates.drop_deadline(edit self, name: Str) { @unreported.forget(name) }

// Whether an overdue file differs from how it was at the first of these calls.
pub fn FileStates.is_still_changing(edit self, name: Str, stamp: Stamp) -> Bool {
  @unreported.is_still_changing(name, stamp)
}

// A file that has been called unfinished has had its word, and isn't waited for.
pub fn FileStates.await(edit self, name: Str) {
  if not @has_called_unfinished(name) { @awaited.add(name) }
}

pub fn FileStates.stop_awaiting(edit self, name: Str) { @awaited.swap_remove(name) }
