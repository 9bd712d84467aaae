// Watches a folder, and tells its listener about each file that's new or has changed.
import file_watch { TreeWatch }
import io
import system
import tasks
import unix { Change }
import ./approvals { Approvals }
import ./file_states { FileStates, Obstacle }
import ./images { ParserFault }
import ./ledger { Ledger }
import ./listener { Approver, Listener }
import ./parser { Parser }
import ./queue { Queue }
import ./renames { Renames }
import ./reports { Outcome }
import ./schedule { Schedule, quiet_time }
import ./top { FolderGone, Role, Top }
import ./tree { Listing, Stamp, folders_above, join }
import ./unreported { Unreported, patience }

// Even with visits due, the watch gets this long to tell us which files are being written.
const shortest_wait = 10ms

// The queue is served in turns of this long, and then to the end of the check that's under way.
const turn_time = 200ms

// Events come in batches, and a long turn can leave several. This long is enough to read them all.
const longest_catch_up = 50ms

// No event tells of a write through another hard link or from another machine, nor that the top's
// path now leads elsewhere, nor of its removal while a process is in it. So the watcher looks for
// itself this often.
const sweep_interval = 30s

// Linux takes paths of up to 4,095 bytes, and the watch silently leaves out a folder with a longer
// one. This leaves room for what the watch adds to a path.
const longest_folder_path = 4_000

pub data Watcher {
  top: Path,
  role: Role,
  listener: Listener,
  parser: read Parser,
  renames: read Renames,
  schedule: Schedule = Schedule.new(),
  files: FileStates = FileStates.new(),
  reported: Set<Text> = Set(),  // The paths that a line has been printed for.
  queue: Queue = Queue.new(),
  // Until this time, the queue gives way to the changed files that have a report.
  queue_resumes: MonotonicTime = MonotonicTime.distant_past(),
  next_sweep: MonotonicTime = MonotonicTime.distant_past(),
  last_sweep_took: Duration = 0s,
}

// What a watcher has to tell of one path. No other module can make one, copy one or drop one, so
// each is heard exactly once.
pub unique type News { pub readonly name: Text, pub readonly message: Message } must finish

// A stamp is how the path was just before it was checked.
pub type Message =
  | not_yet
  | gone
  | folder(paths: List<Text>)  // A visit is planned to each.
  | report(Outcome, Stamp?)
  | same_obstacle(Obstacle, Stamp?)  // It has been reported, and isn't to be again.

pub fn News.open(take self) -> (Text, Message) {
  News { name, message } = take self
  (name, message)
}

// What was found at a path.
type Finding = nothing | changing | folder(names: List<Text>) | file(Outcome) | obstacle(Obstacle)

// Has it wait for each file that's there now, and each folder that can't be listed.
pub fn Watcher.await_whole_tree(edit self) {
  proved require @files.obstacles.is_empty()
  claim last tree.survey(top: old @top) returned found
    and every name, _ in found { @files.awaited.has(name) and @schedule.plans(name) }

  found = tree.survey(@top, [], folder => not @is_too_deep(folder))
  now = Clock.monotonic()
  for name, _ in found {
    @files.await(name)
    @schedule.request(name, now)
  }
}

// Runs until the folder can't be watched or a report can't be printed, or for a collector, until
// it has caught up.
pub fn Watcher.run(edit self) {
  // The whole tree is looked at first, once it's being watched.
  claim before Watcher.visit_due(watcher, _) {
    file_watch.watch_tree returned _ and (Watcher.visit_due called or watcher.schedule.plans(""))
  }

  watched = Top.note(@top, @role)

  // The watch starts before the first listing, so that no file can arrive between the two.
  var watch = file_watch.watch_tree(@top, [])
  @schedule.request("", Clock.monotonic())
  loop {
    @fail_if_canceled()
    watched.fail_if_moved()
    @report_overdue(Clock.monotonic())
    @visit_due(Clock.monotonic())
    if @files.awaited.is_empty() {
      match @listener {
        :printer => {}
        :collector(_) => return
        :approver(_) => @update_approvals(watched)
      }
    }

    if @next_sweep <= Clock.monotonic() {
      watched.fail_if_removed()
      @sweep()
    }

    if not @queue.is_empty() and not @is_giving_way(Clock.monotonic()) { @take_turn() }

    until = Clock.monotonic() + longest_catch_up
    while @note_next_changes(edit watch) and not @queue.is_empty() and Clock.monotonic() < until {}
  }
}

fn Watcher.take_turn(edit self) {
  // It visits at least one path that's queued, and leaves the rest in the queue.
  claim if succeeds and not (old @queue).is_empty() { Watcher.visit returned _ }
  claim every name: Text {
    if succeeds and (old @queue).has(name) {
      @queue.has(name) or Watcher.visit(name: name) returned _
    }
  }

  claim @schedule.keeps_the_visits_of(old @schedule)

  end = Clock.monotonic() + turn_time
  while @queue.take_next() is some(name) {
    invariant identical(@queue, old @queue) or Watcher.visit returned _

    @hear(@visit(name))
    if Clock.monotonic() >= end { break }
  }

  // A change may be noticed as late as the turn ran over, so it gets that long to lead to its line
  // before the next check can add to the delay. No line needs more than these two waits.
  now = Clock.monotonic()
  @queue_resumes = now + min(now - end, quiet_time + patience)
}

fn Watcher.is_giving_way(self, now: MonotonicTime) -> Bool {
  claim if result { now < @queue_resumes }

  now < @queue_resumes and @files.unreported.any(name => {
    is_same_upload =
      @files.has_called_unfinished(name) and @schedule.is_waiting_for_quiet(name, now)
    @reported.has(name) and not is_same_upload
  })
}

fn Watcher.update_approvals(edit self, watched: Top) {
  // What was found under a path that now leads elsewhere never takes effect.
  claim before Approver.apply(_, _) { last Top.fail_if_moved returned _ }

  now = Clock.monotonic()
  if @listener.next_due() is some(due) and due <= now { @settle_doubts() }
  watched.fail_if_moved()
  @approver().apply(now)
}

fn Watcher.approver(self) -> edit Approver {
  match edit @listener {
    :approver(approver) => approver
    else => panic("only the approved folder has an approver")
  }
}

// The first reading took a while, and may have missed anything, so then every folder gets a look.
fn Watcher.settle_doubts(edit self) {
  is_first = not Ledger.is_ready()
  var folders = Set.of(@approver().draft.doubts()), done = 0
  while done < folders.size {
    subfolders = @look_into(copy folders.key_at(done))
    done += 1
    if is_first {
      folders.extend(subfolders.filter(folder => not @approver().draft.is_unreadable(folder)))
    }
  }
}

// Reads the approved folder's new files before they can move on, and returns its subfolders.
fn Watcher.look_into(edit self, folder: Str) -> List<Text> {
  // A folder only counts as empty if one listing, while it held still, found no file in it.
  claim before Approvals.settle(_, subject, is_complete) {
    subject == folder
      and if is_complete {
        any tree.list(_, listed, _) returned found {
          listed == folder and found.held_still and found.files.is_empty()
        }
      }
  }

  top = io.Folder.open_to_read(@top)
  listing = tree.list(top, folder, path => @approver().draft.has_file(path)) catch _ {
    Listing { held_still: false }
  }

  for path in listing.files {
    if not @schedule.is_waiting_for_quiet(path, Clock.monotonic()) { @hear(@visit(path)) }
  }

  @approver().draft.settle(folder, listing.held_still and listing.files.is_empty())
  listing.folders
}

fn Watcher.report_overdue(edit self, now: MonotonicTime) {
  // It looks at each file that's overdue, unless that's only waiting its turn, and at no other.
  claim every name: Text {
    if succeeds
        and (old @files.unreported).is_overdue(name, now)
        and not (old self).is_only_queued(name) {
      Watcher.report_if_unfinished(name: name) returned _
    }
  }

  claim before Watcher.report_if_unfinished(_, name, _) {
    (old @files.unreported).is_overdue(name, now)
  }

  claim @schedule.keeps_the_visits_of(old @schedule)

  overdue = @files.unreported.overdue(now, name => not @is_only_queued(name))
  for name in overdue { @hear(@report_if_unfinished(name, now)) }
}

// Whether the path is in the queue, and no change to it has been noticed since it was put there.
fn Watcher.is_only_queued(self, name: Str) -> Bool {
  @queue.has(name) and not @schedule.plans(name)
}

// Says that an overdue file is still being written, if it is. The writing may have just ended, or
// the watcher may have been held up, and then the visit that's planned gives the only report.
fn Watcher.report_if_unfinished(edit self, name: Str, now: MonotonicTime) -> News {
  // That's all that it says. It never repeats it, and the verdict's visit stays planned.
  spec is_said = succeeds and result.message is not :not_yet
  claim if succeeds { result.name == name }
  claim if is_said {
    result.message is :report(:unchecked("it's still being written"), _)
      and not (old @files).has_called_unfinished(name)
      and @files.has_called_unfinished(name)
  }

  claim every path: Text {
    if (old @files).has_called_unfinished(path) { @files.has_called_unfinished(path) }
  }

  claim @schedule.keeps_the_visits_of(old @schedule)

  // It's said exactly when the file has changed again, or was just written and may be open.
  claim if succeeds and last tree.stamp_of returned some(stamp) and not stamp.is_folder {
    is_said
      == (Unreported.is_still_changing(name: name) returned true
        or ((old @schedule).is_waiting_for_quiet(name, now)
          and not (io.Folder.is_open_for_writing(path: name) returned false)))
  }

  // The file stays overdue until that has been said, unless it can't be found.
  claim every path: Text {
    @files.unreported.keeps_the_deadline(path, old @files.unreported)
      or (path == name and (@files.has_called_unfinished(name) or not (old self).follows(name)))
      or (path == name and tree.stamp_of(name: name) returned none and @schedule.plans(name))
  }

  if @files.has_called_unfinished(name) or not @follows(name) {
    @files.drop_deadline(name)
    return News { name, message: :not_yet }
  }

  top = io.Folder.open_to_read(@top)
  stamp = tree.stamp_of(top, name) else {
    // It has gone, or can't be looked at. A visit can tell which, and no write may put that off.
    @files.drop_deadline(name)
    @schedule.note_finished(name, now)
    return News { name, message: :not_yet }
  }

  // Linux doesn't say whether another user's file is open, so there the events have to do.
  is_unfinished = @files.is_still_changing(name, stamp)
    or (@schedule.is_waiting_for_quiet(name, now)
      and (top.is_open_for_writing(name) catch _ { none }) != false)
  if stamp.is_folder or not is_unfinished { return News { name, message: :not_yet } }

  News { name, message: @report_obstacle(name, :unfinished, stamp) }
}

fn Watcher.visit_due(edit self, now: MonotonicTime) {
  // Each planned visit is made or queued if its time has come, and is kept if it hasn't. Only a
  // usable approved file that hasn't changed is passed over.
  claim every name: Text {
    if succeeds and (old @schedule).plans(name) {
      if (old @schedule).is_due(name, now) {
        Watcher.visit(name: name) returned _
          or (@queue.has(name) and Watcher.can_wait(name: name) returned true)
          or Watcher.is_still_approved(name: name) returned true
      } else {
        @schedule.plans(name)
      }
    }
  }

  // A path only leaves the queue for its visit.
  claim every name: Text {
    if succeeds and (old @queue).has(name) {
      @queue.has(name) or Watcher.visit(name: name) returned _
    }
  }

  due = @schedule.take_due(now)
  for name in due {
    if @is_still_approved(name) {
      @files.stop_awaiting(name)
    } else if @can_wait(name) {
      @queue.add(name)
    } else {
      @queue.remove(name)
      @hear(@visit(name))
    }
  }
}

// A path can wait if it has no report that may be wrong. Only a printer queues any: approvals that
// arrive together take effect together, and --once prints nothing until it's done.
fn Watcher.can_wait(self, name: Str) -> Bool {
  // No queue stands between a change and its check, if the file has a report to lose.
  claim if result and @reported.has(name) {
    not @files.unreported.has(name)
      and @files.stamps.get(name) is some(checked)
      and tree.stamp_of(name: name) returned some(checked)
  }

  @listener is :printer
    and (not @reported.has(name) or (not @files.obstacles.has(name) and @is_unchanged(name)))
}

// After lost events, reading every approved file again would hold up the withdrawals.
fn Watcher.is_still_approved(self, name: Str) -> Bool {
  claim if result {
    @listener is :approver(_) and Watcher.is_unchanged(name: name) returned true
  }

  @listener is :approver(approver) and approver.draft.is_usable(name) and @is_unchanged(name)
}

// Whether no write has been noticed since the file's last check, and it looks as it did then.
fn Watcher.is_unchanged(self, name: Str) -> Bool {
  claim if result {
    not @files.unreported.has(name)
      and @files.stamps.get(name) is some(checked)
      and tree.stamp_of(name: name) returned some(checked)
  }

  checked = @files.stamps.get(name) else return false
  if @files.unreported.has(name) { return false }
  top = io.Folder.open_to_read(@top) catch _ { return false }
  tree.stamp_of(top, name) == checked
}

// Returns whether there were any.
fn Watcher.note_next_changes(edit self, edit watch: TreeWatch) -> Bool {
  // No event that the watch gave is dropped, and none cancels a visit.
  claim if succeeds and last TreeWatch.next returned some(changes) {
    every change in changes { is_followed_up(change, @schedule) }
  }

  claim if succeeds { TreeWatch.next.calls.size == 1 }
  claim @schedule.keeps_the_visits_of(old @schedule)

  changes = next_changes(edit watch, @next_task())
  now = Clock.monotonic()  // So files that arrive together are visited in the same round.
  for done, change in changes {
    invariant every i in 0..done { is_followed_up(changes[i], @schedule) }

    @note(change, now)
    if @listener is :approver(_) { @note_withdrawals(change, now) }
  }

  not changes.is_empty()
}

// When there will be something to do, even if no event comes.
fn Watcher.next_task(self) -> MonotonicTime {
  if not @queue.is_empty() { return Clock.monotonic() }

  times = [
    @schedule.next_due(),
    @files.unreported.next_deadline(),
    @listener.next_due(),
    @next_sweep,
  ]
  times.filter_map(time => time).min() else @next_sweep
}

fn Watcher.fail_if_canceled(self) {
  if tasks.is_canceled() { fail io.error(@top, :canceled) }
}

fn next_changes(edit watch: TreeWatch, deadline: MonotonicTime) -> List<Change> {
  wait = max(deadline - Clock.monotonic(), shortest_wait)
  tasks.limit_waits(wait, () => watch.next()) else []
}

// Whether the event can mean that the file is new or has changed.
spec fn is_news_of_a_file(change: Change) -> Bool {
  not change.is_folder
    and not change.name.is_empty()
    and change.kind is not (:removed | :moved_away | :events_lost | :unreadable | :watch_ended)
}

// Whether the visit that the event calls for is planned, if it calls for one.
spec fn is_followed_up(change: Change, schedule: Schedule) -> Bool {
  if change.kind is :events_lost {
    schedule.plans("")
  } else if is_news_of_a_file(change) or change.kind is :unreadable {
    schedule.plans(system.decode_file_name(change.name))
  } else {
    true
  }
}

fn Watcher.note(edit self, change: Change, now: MonotonicTime) {
  claim fails == (change.kind is :watch_ended)
  claim is_followed_up(change, @schedule)
  claim @schedule.keeps_the_visits_of(old @schedule)

  // The report that follows won't be held back as a repeat, except that an upload is still going.
  claim if is_news_of_a_file(change)
      and @files.obstacles.get(system.decode_file_name(change.name)) is some(obstacle) {
    change.kind is :written | :closed_after_write | :metadata_changed and obstacle == :unfinished
  }

  claim if change.kind is :events_lost {
    every _, obstacle in @files.obstacles { obstacle == :unfinished }
  }

  claim every path, obstacle in @files.obstacles { (old @files.obstacles).get(path) == obstacle }

  // No event makes it forget that it has called a file unfinished, while that file keeps its name.
  claim every path: Text {
    if (old @files).has_called_unfinished(path) and not @files.has_called_unfinished(path) {
      path == system.decode_file_name(change.name)
        and change.kind is :created | :moved_here | :removed | :moved_away
    }
  }

  // A write gives the file a deadline, and no event moves one while that file keeps its name.
  claim if is_news_of_a_file(change) and change.kind is not :metadata_changed {
    @files.unreported.has(system.decode_file_name(change.name))
  }

  claim every path: Text {
    @files.unreported.keeps_the_deadline(path, old @files.unreported)
      or (path == system.decode_file_name(change.name)
        and change.kind is :created | :moved_here | :removed | :moved_away)
  }

  name = system.decode_file_name(change.name)

  // When a folder arrives, the watch reports each file in it, so only one that's too deep to watch
  // needs a visit.
  if change.is_folder and @is_too_deep(name) { @schedule.request(name, now) }

  is_file = not change.is_folder and name != ""
  if change.kind is :created | :moved_here | :removed | :moved_away {
    @files.note_replacement(name, is_file)
  } else if is_file {
    @files.note_touch(name)
  }

  if is_file and change.kind is :created | :written | :closed_after_write | :moved_here {
    @files.note_write(name, now)
  }

  match change.kind {
    :created | :written => if is_file { @schedule.note_writing(name, now) }
    :closed_after_write | :moved_here => if is_file { @schedule.note_finished(name, now) }
    :metadata_changed => if is_file { @schedule.request(name, now) }
    :removed | :moved_away => {}
    :unreadable => @schedule.request(name, now)
    :events_lost => {
      @files.note_lost_events()
      @schedule.request("", now)
      @next_sweep = now  // That finds the files that have gone, and those that mustn't be queued.
    }
    :watch_ended => fail FolderGone { role: @role }
  }
}

// A published file that goes gets no report, but an approved one has to stop applying. So does a
// folder that couldn't be read, once it can.
fn Watcher.note_withdrawals(edit self, change: Change, now: MonotonicTime) {
  claim @schedule.keeps_the_visits_of(old @schedule)
  claim if change.kind is :removed | :moved_away and not change.is_folder {
    @schedule.plans(system.decode_file_name(change.name))
  }

  name = system.decode_file_name(change.name)
  has_gone = change.kind is :removed | :moved_away
  if change.is_folder and has_gone {
    known = @approver().draft.paths_from(name)
    for path in known { @schedule.note_removal(path, now) }
  } else if has_gone {
    @schedule.note_removal(name, now)
  } else if change.is_folder and @files.obstacles.has(name) {
    @schedule.request(name, now)
  }
}

fn Watcher.visit(edit self, name: Str) -> News {
  // A file is never called sound or malformed unless this visit opened it and found it so.
  claim if succeeds { result.name == name }
  claim if succeeds and result.message is :report(outcome, _) {
    match outcome {
      :sound(image) => last images.examine returned :sound(found) and identical(found, image)
      :malformed(_) => last images.examine returned :malformed(_)
      :unchecked(_) => true
    }
  }

  claim before images.examine(_, file, _) {
    any io.Folder.open(_, path) returned opened { path == name and opened.name == file.name }
  }

  claim before io.Folder.open(folder, _) {
    any io.Folder.open_to_read(path) returned top { path == old @top and top.name == folder.name }
  }

  // Whatever it finds, it reports or plans the visits that will, and it cancels none.
  claim @schedule.keeps_the_visits_of(old @schedule)
  claim if succeeds {
    last Watcher.inspect(_, _, inspected) returned finding and inspected == name and match finding {
      :nothing => result.message is :gone
      :changing => result.message is :not_yet
        and @schedule.plans(name)
        and @files.unreported.has(name)
        and @files.unreported.keeps_the_deadline(name, old @files.unreported)
      :folder(names) => result.message is :folder(_)
        and every child in names { @schedule.plans(join(name, child)) }
      :file(outcome) => result.message is :report(told, _) and identical(told, outcome)
      :obstacle(obstacle) => @schedule.plans(name)
        and if (old @files.obstacles).get(name) == obstacle {
          result.message is :same_obstacle(_, _)
        } else {
          result.message is :report(:unchecked(reason), _) and reason == obstacle.reason()
        }
    }
  }

  claim if fails { identical(@files, old @files) }
  claim every other: Text {
    other == name or @files.unreported.keeps_the_deadline(other, old @files.unreported)
  }

  // It only remembers an obstacle for this path, and only one that it has just found.
  claim every other, obstacle in @files.obstacles {
    if succeeds and other == name {
      Watcher.inspect returned :obstacle(obstacle)
        or (Watcher.inspect returned :changing
          and (old @files).has_called_unfinished(name)
          and obstacle == :unfinished)
    } else {
      (old @files.obstacles).get(other) == obstacle
    }
  }

  // While a file stays unfinished, it doesn't say so again, or forget that it has.
  claim every path: Text {
    if succeeds and (old @files).has_called_unfinished(path) {
      if path != name {
        @files.has_called_unfinished(path)
      } else if last Watcher.inspect returned finding
          and (finding == :changing or finding == :obstacle(:unfinished)) {
        @files.has_called_unfinished(path) and result.message is not :report(_, _)
      }
    }
  }

  // It only keeps the stamp of what it checked, and takes it first, so a sweep sees a later write.
  claim before Watcher.inspect(_, _, _) { tree.stamp_of(name: name) returned _ }
  claim tree.stamp_of.calls.size <= 1
  claim every other, stamp in @files.stamps {
    if succeeds and other == name {
      tree.stamp_of returned some(stamp)
        and (Watcher.inspect returned :file(_) or Watcher.inspect returned :obstacle(_))
    } else {
      (old @files.stamps).get(other) == stamp
    }
  }

  // The top isn't kept open between visits, since Linux wouldn't then report its removal.
  top = io.Folder.open_to_read(@top)
  stamp = tree.stamp_of(top, name)
  finding = @inspect(top, name)
  @fail_if_canceled()  // A check that was cut short says nothing of the file.

  now = Clock.monotonic()
  message: Message = match take finding {
    :nothing => {
      @files.forget(name)
      :gone
    }
    :changing => {
      @files.note_abandoned_check(name, now)
      @schedule.note_writing(name, now)
      :not_yet
    }
    :folder(names) => {
      @files.forget(name)
      paths = names.map(child => join(name, child))
      for path in paths { @schedule.request(path, now) }
      :folder(paths)
    }
    :file(outcome) => {
      @files.note_check(name, stamp)
      @note_report(name, none, stamp)
      :report(outcome, stamp)
    }
    :obstacle(obstacle) => {
      @files.note_check(name, stamp)
      @schedule.retry_later(name, now)
      @report_obstacle(name, obstacle, stamp)
    }
  }

  News { name, message }
}

fn Watcher.hear(edit self, take news: News) {
  (name, message) = news.open()
  if @listener is :printer and message is :report(_, _) | :same_obstacle(_, _) {
    @reported.add(name)
  }

  match message {
    :not_yet => {}
    :gone => @listener.forget(name)
    :folder(paths) => {
      // Until all of a folder's files are known, the wrong baselines could apply.
      if @listener is not :printer {
        for path in paths { @files.await(path) }
      }

      @listener.forget(name)
    }
    :report(outcome, stamp) => @listener.hear(name, outcome, stamp)
    :same_obstacle(obstacle, stamp) => @listener.hear_again(name, obstacle.reason(), stamp)
  }
}

fn Watcher.report_obstacle(edit self, name: Str, obstacle: Obstacle, stamp: Stamp?) -> Message {
  is_new = @files.obstacles.get(name) != obstacle
  @note_report(name, obstacle, stamp)
  if is_new {
    :report(:unchecked(obstacle.reason()), stamp)
  } else {
    :same_obstacle(obstacle, stamp)
  }
}

// All that follows any report.
fn Watcher.note_report(edit self, name: Str, obstacle: Obstacle?, stamp: Stamp?) {
  @files.note_report(name, obstacle)
  if stamp is some(reported) { @sweep_for_other_names(reported) }
}

// Whatever happened to one name happened to the file's others, which needn't wait for a sweep.
fn Watcher.sweep_for_other_names(edit self, stamp: Stamp) {
  if stamp.links <= 1 or stamp.is_folder { return }

  // A sweep after every turn could take longer than the queue itself.
  rest = if @queue.is_empty() { 0s } else { @last_sweep_took * 10 }
  @next_sweep = min(@next_sweep, Clock.monotonic() + rest)
}

// Plans a visit and a deadline for each path that isn't as it was at its last check.
fn Watcher.sweep(edit self) {
  claim last tree.survey(top: old @top) returned found and every name, stamp in found {
    (@schedule.plans(name) and @files.unreported.has(name))
      or (stamp is some(current) and (old @files.stamps).get(name) == current)
      or (@queue.has(name) and not (old @reported).has(name))
  }

  claim every name: Text {
    @files.unreported.keeps_the_deadline(name, old @files.unreported)
  }

  claim @schedule.keeps_the_visits_of(old @schedule)
  claim every name, stamp in @files.stamps { (old @files.stamps).get(name) == stamp }

  // A visit to a folder leads to one to everything in it, but no report may wait for a queued one.
  start = Clock.monotonic()
  known = @listener.remembered() + @reported_below_the_queue()
  found = tree.survey(@top, known, folder => {
    not @schedule.plans(folder) and not @queue.has(folder) and not @is_too_deep(folder)
  })

  now = Clock.monotonic()
  for name, stamp in found {
    if @queue.has(name) and not @reported.has(name) { continue }
    if stamp is none or stamp != @files.stamps.get(name) {
      // If it's known to have changed, this may be the same change.
      if not @files.unreported.has(name) { @files.note_write(name, now) }
      @schedule.note_difference(name, now)
    }
  }

  @files.note_sweep(found)

  // A name that has gone may come back, and shouldn't then find itself at the back of a queue.
  if @queue.is_empty() { @reported.retain(name => found.has(name)) }
  @next_sweep = now + sweep_interval
  @last_sweep_took = Clock.monotonic() - start
}

fn Watcher.reported_below_the_queue(self) -> List<Text> {
  if @queue.is_empty() { return [] }
  @reported.keys().filter(name => folders_above(name).any(folder => @queue.has(folder)))
}

// `name` is a path below the top folder, or "" for the top itself.
fn Watcher.inspect(self, top: io.Folder, name: Str) -> Finding {
  // A path that's followed is only passed over if it has gone, or put off if it's changing.
  claim if not @follows(name) { result is :nothing }
  claim if result is :nothing and @follows(name) {
    io.Folder.stat(path: name) returned none
      or io.Folder.stat failed io.Error { reason: :missing | :not_folder | :link, .. }
      or io.Folder.list_names failed io.Error { reason: :missing | :not_folder | :link, .. }
      or Watcher.inspect_file failed io.Error { reason: :missing | :not_folder | :link, .. }
  }

  claim if result is :changing {
    io.Folder.stat failed io.Error { reason: :changed, .. }
      or io.Folder.list_names failed io.Error { reason: :changed, .. }
      or Watcher.inspect_file failed io.Error { reason: :changed, .. }
      or (io.Folder.is_open_for_writing(path: name) returned true
        and Unreported.has_stalled(name: name) returned false)
  }

  // A regular file is read, if it can be opened.
  claim if @follows(name) { io.Folder.stat(path: name) called }
  claim after io.Folder.stat returned some(stat) {
    stat.kind != :file or images.examine called or io.Folder.open failed _
  }

  // A file that was read gets its verdict, unless it looks malformed and may be half written.
  claim after images.examine returned reading {
    (result is :file(outcome) and identical(outcome, Outcome.of(reading)))
      or (reading is :malformed(_)
        and (io.Folder.is_open_for_writing(path: name) returned true
          or io.Folder.is_open_for_writing failed _))
  }

  // A folder's listing is passed on whole.
  claim if result is :folder(names) { io.Folder.list_names(path: name) returned names }

  if not @follows(name) { return :nothing }

  {
    stat = top.stat(name) else return :nothing
    match stat.kind {
      :folder if @is_too_deep(name) => Finding.file(:unchecked("its path is too long to watch"))
      :folder => Finding.folder(top.list_names(name))
      :file => @inspect_file(top, name)
      else => Finding.file(:unchecked("it isn't a regular file"))
    }
  } catch failure {
    match failure {
      // It, or a folder above it, has been removed or replaced.
      io.Error { reason: :missing | :not_folder | :link, .. } => Finding.nothing
      io.Error { reason: :changed, .. } => Finding.changing
      io.Error(e) => Finding.obstacle(:unreadable("{e.reason}"))
      ParserFault(:no_answer) => Finding.obstacle(:no_answer)
      ParserFault(fault) => Finding.file(:unchecked(fault.message))
    }
  }
}

fn Watcher.inspect_file(self, top: io.Folder, name: Str) -> Finding {
  reading = images.examine(@parser, top.open(name), @renames)

  // An unfinished upload isn't a bad image. If the system can't tell, the verdict stands.
  if reading is :malformed(_) and top.is_open_for_writing(name) == true {
    has_stalled = @files.unreported.has_stalled(name, Clock.monotonic())
    return if has_stalled { :obstacle(:unfinished) } else { :changing }
  }

  :file(Outcome.of(reading))
}

// A collector only wants the first word on each path that's awaited.
fn Watcher.follows(self, name: Str) -> Bool {
  claim if @listener is :printer | :approver(_) or @files.awaited.has(name) { result }

  @listener is not :collector(_) or @files.awaited.has(name)
}

fn Watcher.is_too_deep(self, folder: Str) -> Bool {
  @top.display().size + folder.size > longest_folder_path
}
