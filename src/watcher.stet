// Keeps track of which paths in a folder need a look, and looks at them when it's asked to. Three
// jobs each drive one, in rounds: printer.stet, collector.stet and approver.stet.
import file_watch { TreeWatch }
import io
import system
import tasks
import unix { Change }
import ./file_states { FileStates, Obstacle }
import ./images { ParserFault }
import ./parser { Parser }
import ./renames { Renames }
import ./reports { Outcome }
import ./schedule { Schedule }
import ./top { FolderGone, Role, Top }
import ./tree { Stamp, is_too_deep, join }
import ./unreported { Unreported }

// Even with visits due, the watch gets this long to tell us which files are being written.
const shortest_wait = 10ms

// No event tells of a write through another hard link or from another machine, nor that the top's
// path now leads elsewhere, nor of its removal while a process is in it. So the watcher looks for
// itself this often.
const sweep_interval = 30s

pub type Watcher {
  pub readonly top: Top,
  pub schedule: Schedule = Schedule.new(),
  pub files: FileStates = FileStates.new(),
  watch: TreeWatch,
  parser: read Parser,
  renames: read Renames,
  next_sweep: MonotonicTime = MonotonicTime.distant_past(),
}

// What a watcher has to tell of one path. No other module can make one, copy one or drop one, so
// each is heard exactly once.
pub unique type News { pub readonly name: Text, pub readonly message: Message } must finish

// A stamp is how the path was just before it was checked.
pub type Message =
  | not_yet
  | gone
  | folder(paths: List<Text>)  // A visit is planned to each.
  | report(Outcome, Stamp?)
  | same_obstacle(Obstacle, Stamp?)  // It has been reported, and isn't to be again.

pub fn News.open(take self) -> (Text, Message) {
  News { name, message } = take self
  (name, message)
}

// What was found at a path.
type Finding = nothing | changing | folder(names: List<Text>) | file(Outcome) | obstacle(Obstacle)

pub spec fn Watcher.is_overdue(self, name: Str, time: MonotonicTime) -> Bool {
  @files.unreported.is_overdue(name, time)
}

pub spec fn Watcher.keeps_the_visits_of(self, before: Watcher) -> Bool {
  @schedule.keeps_the_visits_of(before.schedule)
}

pub spec fn Watcher.keeps_the_later_visits_of(self, before: Watcher, now: MonotonicTime) -> Bool {
  every name: Text {
    if before.schedule.plans(name) and not before.schedule.is_due(name, now) {
      @schedule.plans(name)
    }
  }
}

pub fn Watcher.start(path: Path, role: Role, parser: Parser, renames: Renames) -> Watcher {
  claim if succeeds {
    file_watch.watch_tree returned _ and result.top.path == path and result.schedule.plans("")
  }

  // The watch starts before the first listing, so that no file can arrive between the two.
  top = Top.note(path, role)
  var watcher = Watcher { top, watch: file_watch.watch_tree(path, []), parser, renames }
  watcher.schedule.request("", Clock.monotonic())
  watcher
}

// Each round starts with this.
pub fn Watcher.fail_if_stopped(self) {
  @fail_if_canceled()
  @top.fail_if_moved()
}

fn Watcher.fail_if_canceled(self) {
  if tasks.is_canceled() { fail io.error(@top.path, :canceled) }
}

pub fn Watcher.awaits(self, name: Str) -> Bool { @files.awaited.has(name) }

pub fn Watcher.has_caught_up(self) -> Bool { @files.awaited.is_empty() }

// Says that an overdue file is still being written, if it is. The writing may have just ended, or
// the watcher may have been held up, and then the visit that's planned gives the only report.
pub fn Watcher.report_if_unfinished(
  edit self,
  name: Str,
  now: MonotonicTime,
  sweep_delay: Duration = 0s,
) -> News {
  // That's all that it says. It never repeats it, and the verdict's visit stays planned.
  spec is_said = succeeds and result.message is not :not_yet
  claim if succeeds { result.name == name }
  claim if is_said {
    result.message is :report(:unchecked("it's still being written"), _)
      and not (old @files).has_called_unfinished(name)
      and @files.has_called_unfinished(name)
  }

  claim every path: Text {
    if (old @files).has_called_unfinished(path) { @files.has_called_unfinished(path) }
  }

  claim @schedule.keeps_the_visits_of(old @schedule)

  // It's said exactly when the file has changed again, or was just written and may be open.
  claim if succeeds and last tree.stamp_of returned some(stamp) and not stamp.is_folder {
    is_said
      == (Unreported.is_still_changing(name: name) returned true
        or ((old @schedule).is_waiting_for_quiet(name, now)
          and not (io.Folder.is_open_for_writing(path: name) returned false)))
  }

  // The file stays overdue until that has been said, unless it can't be found.
  claim every path: Text {
    @files.unreported.keeps_the_deadline(path, old @files.unreported)
      or (path == name and @files.has_called_unfinished(name))
      or (path == name and tree.stamp_of(name: name) returned none and @schedule.plans(name))
  }

  if @files.has_called_unfinished(name) {
    @files.drop_deadline(name)
    return News { name, message: :not_yet }
  }

  top = io.Folder.open_to_read(@top.path)
  stamp = tree.stamp_of(top, name) else {
    // It has gone, or can't be looked at. A visit can tell which, and no write may put that off.
    @files.drop_deadline(name)
    @schedule.note_finished(name, now)
    return News { name, message: :not_yet }
  }

  // Linux doesn't say whether another user's file is open, so there the events have to do.
  is_unfinished = @files.is_still_changing(name, stamp)
    or (@schedule.is_waiting_for_quiet(name, now)
      and (top.is_open_for_writing(name) catch _ { none }) != false)
  if stamp.is_folder or not is_unfinished { return News { name, message: :not_yet } }

  News { name, message: @report_obstacle(name, :unfinished, stamp, sweep_delay) }
}

// Whether no write has been noticed since the file's last check, and it looks as it did then.
pub fn Watcher.is_unchanged(self, name: Str) -> Bool {
  claim if result {
    not @files.unreported.has(name)
      and @files.stamps.get(name) is some(checked)
      and tree.stamp_of(name: name) returned some(checked)
  }

  checked = @files.stamps.get(name) else return false
  if @files.unreported.has(name) { return false }
  top = io.Folder.open_to_read(@top.path) catch _ { return false }
  tree.stamp_of(top, name) == checked
}

// When there will be something to do, even if no event comes.
pub fn Watcher.next_task(self) -> MonotonicTime {
  times = [@schedule.next_due(), @files.unreported.next_deadline(), @next_sweep]
  times.filter_map(time => time).min() else @next_sweep
}

// Waits for events until the deadline.
pub fn Watcher.next_changes(edit self, deadline: MonotonicTime) -> List<Change> {
  claim if succeeds and last TreeWatch.next returned some(changes) { result == changes }
  claim if succeeds { TreeWatch.next.calls.size == 1 }

  wait = max(deadline - Clock.monotonic(), shortest_wait)
  tasks.limit_waits(wait, () => @watch.next()) else []
}

// Returns whether there were any.
pub fn Watcher.note_next_changes(edit self, deadline: MonotonicTime) -> Bool {
  // No event that the watch gave is dropped, and none cancels a visit.
  claim if succeeds and last TreeWatch.next returned some(changes) {
    every change in changes { is_followed_up(change, @schedule) }
  }

  claim if succeeds { TreeWatch.next.calls.size == 1 }
  claim @schedule.keeps_the_visits_of(old @schedule)

  changes = @next_changes(deadline)
  now = Clock.monotonic()  // So files that arrive together are visited in the same round.
  for done, change in changes {
    invariant every i in 0..done { is_followed_up(changes[i], @schedule) }

    @note(change, now)
  }

  not changes.is_empty()
}

// Whether the event can mean that the file is new or has changed.
spec fn is_news_of_a_file(change: Change) -> Bool {
  not change.is_folder
    and not change.name.is_empty()
    and change.kind is not (:removed | :moved_away | :events_lost | :unreadable | :watch_ended)
}

// Whether the visit that the event calls for is planned, if it calls for one.
pub spec fn is_followed_up(change: Change, schedule: Schedule) -> Bool {
  if change.kind is :events_lost {
    schedule.plans("")
  } else if is_news_of_a_file(change) or change.kind is :unreadable {
    schedule.plans(system.decode_file_name(change.name))
  } else {
    true
  }
}

pub fn Watcher.note(edit self, change: Change, now: MonotonicTime) {
  claim fails == (change.kind is :watch_ended)
  claim is_followed_up(change, @schedule)
  claim @schedule.keeps_the_visits_of(old @schedule)

  // The report that follows won't be held back as a repeat, except that an upload is still going.
  claim if is_news_of_a_file(change)
      and @files.obstacles.get(system.decode_file_name(change.name)) is some(obstacle) {
    change.kind is :written | :closed_after_write | :metadata_changed and obstacle == :unfinished
  }

  claim if change.kind is :events_lost {
    every _, obstacle in @files.obstacles { obstacle == :unfinished }
  }

  claim every path, obstacle in @files.obstacles { (old @files.obstacles).get(path) == obstacle }

  // No event makes it forget that it has called a file unfinished, while that file keeps its name.
  claim every path: Text {
    if (old @files).has_called_unfinished(path) and not @files.has_called_unfinished(path) {
      path == system.decode_file_name(change.name)
        and change.kind is :created | :moved_here | :removed | :moved_away
    }
  }

  // A write gives the file a deadline, and no event moves one while that file keeps its name.
  claim if is_news_of_a_file(change) and change.kind is not :metadata_changed {
    @files.unreported.has(system.decode_file_name(change.name))
  }

  claim every path: Text {
    @files.unreported.keeps_the_deadline(path, old @files.unreported)
      or (path == system.decode_file_name(change.name)
        and change.kind is :created | :moved_here | :removed | :moved_away)
  }

  name = system.decode_file_name(change.name)

  // When a folder arrives, the watch reports each file in it, so only one that's too deep to watch
  // needs a visit.
  if change.is_folder and is_too_deep(@top.path, name) { @schedule.request(name, now) }

  is_file = not change.is_folder and name != ""
  if change.kind is :created | :moved_here | :removed | :moved_away {
    @files.note_replacement(name, is_file)
  } else if is_file {
    @files.note_touch(name)
  }

  if is_file and change.kind is :created | :written | :closed_after_write | :moved_here {
    @files.note_write(name, now)
  }

  match change.kind {
    :created | :written => if is_file { @schedule.note_writing(name, now) }
    :closed_after_write | :moved_here => if is_file { @schedule.note_finished(name, now) }
    :metadata_changed => if is_file { @schedule.request(name, now) }
    :removed | :moved_away => {}
    :unreadable => @schedule.request(name, now)
    :events_lost => {
      @files.note_lost_events()
      @schedule.request("", now)
      @next_sweep = now  // That finds which files have changed or gone.
    }
    :watch_ended => fail FolderGone { role: @top.role }
  }
}

// If the file has other names, a sweep for them comes within `sweep_delay`.
pub fn Watcher.visit(edit self, name: Str, sweep_delay: Duration = 0s) -> News {
  // A file is never called sound or malformed unless this visit opened it and found it so.
  claim if succeeds { result.name == name }
  claim if succeeds and result.message is :report(outcome, _) {
    match outcome {
      :sound(image) => last images.examine returned :sound(found) and identical(found, image)
      :malformed(_) => last images.examine returned :malformed(_)
      :unchecked(_) => true
    }
  }

  claim before images.examine(_, file, _) {
    any io.Folder.open(_, path) returned opened { path == name and opened.name == file.name }
  }

  claim before io.Folder.open(folder, _) {
    any io.Folder.open_to_read(path) returned top {
      path == old @top.path and top.name == folder.name
    }
  }

  // Whatever it finds, it reports or plans the visits that will, and it cancels none.
  claim @schedule.keeps_the_visits_of(old @schedule)
  claim if succeeds {
    last Watcher.inspect(_, _, inspected) returned finding and inspected == name and match finding {
      :nothing => result.message is :gone
      :changing => result.message is :not_yet
        and @schedule.plans(name)
        and @files.unreported.has(name)
        and @files.unreported.keeps_the_deadline(name, old @files.unreported)
      :folder(names) => result.message is :folder(_)
        and every child in names { @schedule.plans(join(name, child)) }
      :file(outcome) => result.message is :report(told, _) and identical(told, outcome)
      :obstacle(obstacle) => @schedule.plans(name)
        and if (old @files.obstacles).get(name) == obstacle {
          result.message is :same_obstacle(_, _)
        } else {
          result.message is :report(:unchecked(reason), _) and reason == obstacle.reason()
        }
    }
  }

  claim if fails { identical(@files, old @files) }
  claim every other: Text {
    other == name or @files.unreported.keeps_the_deadline(other, old @files.unreported)
  }

  // It only remembers an obstacle for this path, and only one that it has just found.
  claim every other, obstacle in @files.obstacles {
    if succeeds and other == name {
      Watcher.inspect returned :obstacle(obstacle)
        or (Watcher.inspect returned :changing
          and (old @files).has_called_unfinished(name)
          and obstacle == :unfinished)
    } else {
      (old @files.obstacles).get(other) == obstacle
    }
  }

  // While a file stays unfinished, it doesn't say so again, or forget that it has.
  claim every path: Text {
    if succeeds and (old @files).has_called_unfinished(path) {
      if path != name {
        @files.has_called_unfinished(path)
      } else if last Watcher.inspect returned finding
          and (finding == :changing or finding == :obstacle(:unfinished)) {
        @files.has_called_unfinished(path) and result.message is not :report(_, _)
      }
    }
  }

  // It only keeps the stamp of what it checked, and takes it first, so a sweep sees a later write.
  claim before Watcher.inspect(_, _, _) { tree.stamp_of(name: name) returned _ }
  claim tree.stamp_of.calls.size <= 1
  claim every other, stamp in @files.stamps {
    if succeeds and other == name {
      tree.stamp_of returned some(stamp)
        and (Watcher.inspect returned :file(_) or Watcher.inspect returned :obstacle(_))
    } else {
      (old @files.stamps).get(other) == stamp
    }
  }

  // The top isn't kept open between visits, since Linux wouldn't then report its removal.
  top = io.Folder.open_to_read(@top.path)
  stamp = tree.stamp_of(top, name)
  finding = @inspect(top, name)
  @fail_if_canceled()  // A check that was cut short says nothing of the file.

  now = Clock.monotonic()
  message: Message = match take finding {
    :nothing => {
      @files.forget(name)
      :gone
    }
    :changing => {
      @files.note_abandoned_check(name, now)
      @schedule.note_writing(name, now)
      :not_yet
    }
    :folder(names) => {
      @files.forget(name)
      paths = names.map(child => join(name, child))
      for done, path in paths {
        invariant every i in 0..done { @schedule.plans(paths[i]) }

        @schedule.request(path, now)
      }

      :folder(paths)
    }
    :file(outcome) => {
      @files.note_check(name, stamp)
      @note_report(name, none, stamp, sweep_delay)
      :report(outcome, stamp)
    }
    :obstacle(obstacle) => {
      @files.note_check(name, stamp)
      @schedule.retry_later(name, now)
      @report_obstacle(name, obstacle, stamp, sweep_delay)
    }
  }

  News { name, message }
}

fn Watcher.report_obstacle(
  edit self,
  name: Str,
  obstacle: Obstacle,
  stamp: Stamp?,
  sweep_delay: Duration,
) -> Message {
  is_repeat = @files.obstacles.get(name) == obstacle
  @note_report(name, obstacle, stamp, sweep_delay)
  if is_repeat { return :same_obstacle(obstacle, stamp) }
  :report(:unchecked(obstacle.reason()), stamp)
}

// All that follows any report.
fn Watcher.note_report(
  edit self,
  name: Str,
  obstacle: Obstacle?,
  stamp: Stamp?,
  sweep_delay: Duration,
) {
  @files.note_report(name, obstacle)

  // Whatever happened to one name happened to the file's others, which needn't wait for a sweep.
  if stamp is some(file) and file.links > 1 and not file.is_folder {
    @next_sweep = min(@next_sweep, Clock.monotonic() + sweep_delay)
  }
}

// If it's time for a sweep, this first makes sure that there's still a folder to sweep.
pub fn Watcher.is_sweep_due(self) -> Bool {
  if Clock.monotonic() < @next_sweep { return false }
  @top.fail_if_removed()
  true
}

// Whether a path that a sweep found has a visit and a deadline, or is as it was at its last check.
pub spec fn Watcher.has_swept(self, name: Str, stamp: Stamp?, before: Watcher) -> Bool {
  (@schedule.plans(name) and @files.unreported.has(name))
    or (stamp is some(current) and before.files.stamps.get(name) == current)
}

pub fn no_path(_: Str) -> Bool { false }

// Plans a visit and a deadline for each path that isn't as it was at its last check, and returns
// all that it found. The `known` paths are looked for even if they've gone. If the caller puts off
// visits, `is_coming` accepts those paths, and `can_skip` those of them that need no deadline.
pub fn Watcher.sweep(
  edit self,
  known: [Text],
  is_coming: fn(Str) -> Bool = no_path,
  can_skip: fn(Str) -> Bool = no_path,
) -> Map<Text, Stamp?> {
  claim last tree.survey(top: old @top.path) returned found
    and every name, stamp in found { @has_swept(name, stamp, old self) or can_skip(name) }

  claim every name: Text {
    @files.unreported.keeps_the_deadline(name, old @files.unreported)
  }

  claim @schedule.keeps_the_visits_of(old @schedule)
  claim every name, stamp in @files.stamps { (old @files.stamps).get(name) == stamp }

  // A visit to a folder leads to one to everything in it.
  found = tree.survey(@top.path, known, folder => {
    not @schedule.plans(folder) and not is_coming(folder) and not is_too_deep(@top.path, folder)
  })

  now = Clock.monotonic()
  for name, stamp in found {
    invariant every path, seen in found {
      _rest.has(path) or @has_swept(path, seen, old self) or can_skip(path)
    }

    if can_skip(name) { continue }
    if stamp is none or stamp != @files.stamps.get(name) {
      // If it's known to have changed, this may be the same change.
      if not @files.unreported.has(name) { @files.note_write(name, now) }
      @schedule.note_difference(name, now)
    }
  }

  @files.note_sweep(found)
  @next_sweep = now + sweep_interval
  found
}

// `name` is a path below the top folder, or "" for the top itself.
fn Watcher.inspect(self, top: io.Folder, name: Str) -> Finding {
  // A path is only passed over if it has gone, or put off if it's changing.
  claim if result is :nothing {
    io.Folder.stat(path: name) returned none
      or io.Folder.stat failed io.Error { reason: :missing | :not_folder | :link, .. }
      or io.Folder.list_names failed io.Error { reason: :missing | :not_folder | :link, .. }
      or Watcher.inspect_file failed io.Error { reason: :missing | :not_folder | :link, .. }
  }

  claim if result is :changing {
    io.Folder.stat failed io.Error { reason: :changed, .. }
      or io.Folder.list_names failed io.Error { reason: :changed, .. }
      or Watcher.inspect_file failed io.Error { reason: :changed, .. }
      or (io.Folder.is_open_for_writing(path: name) returned true
        and Unreported.has_stalled(name: name) returned false)
  }

  // A regular file is read, if it can be opened.
  claim io.Folder.stat(path: name) called
  claim after io.Folder.stat returned some(stat) {
    stat.kind != :file or images.examine called or io.Folder.open failed _
  }

  // A file that was read gets its verdict, unless it looks malformed and may be half written.
  claim after images.examine returned reading {
    (result is :file(outcome) and identical(outcome, Outcome.of(reading)))
      or (reading is :malformed(_)
        and (io.Folder.is_open_for_writing(path: name) returned true
          or io.Folder.is_open_for_writing failed _))
  }

  // A folder's listing is passed on whole.
  claim if result is :folder(names) { io.Folder.list_names(path: name) returned names }

  {
    stat = top.stat(name) else return :nothing
    match stat.kind {
      :folder if is_too_deep(@top.path, name) =>
        Finding.file(:unchecked("its path is too long to watch"))
      :folder => Finding.folder(top.list_names(name))
      :file => @inspect_file(top, name)
      else => Finding.file(:unchecked("it isn't a regular file"))
    }
  } catch failure {
    match failure {
      // It, or a folder above it, has been removed or replaced.
      io.Error { reason: :missing | :not_folder | :link, .. } => Finding.nothing
      io.Error { reason: :changed, .. } => Finding.changing
      io.Error(e) => Finding.obstacle(:unreadable("{e.reason}"))
      ParserFault(:no_answer) => Finding.obstacle(:no_answer)
      ParserFault(fault) => Finding.file(:unchecked(fault.message))
    }
  }
}

fn Watcher.inspect_file(self, top: io.Folder, name: Str) -> Finding {
  reading = images.examine(@parser, top.open(name), @renames)

  // An unfinished upload isn't a bad image. If the system can't tell, the verdict stands.
  if reading is :malformed(_) and top.is_open_for_writing(name) == true {
    has_stalled = @files.unreported.has_stalled(name, Clock.monotonic())
    return if has_stalled { :obstacle(:unfinished) } else { :changing }
  }

  :file(Outcome.of(reading))
}
