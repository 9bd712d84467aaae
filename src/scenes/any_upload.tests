// Writes a file in generated ways, while an operator reads the reports.
import file_details
import io
import server/scenarios { main_host }
import ../samples { zeros }
import ./lines { drift, lines_of, ok, still_written, unchecked }
import ./machine { Ticks, drifted, tick, while_watching }

// What an uploader may do to its file, over and over. A write opens the file if it isn't open.
type Act = write | write_and_close | reopen_and_write | set_mode

type Repeats = Int where 1 <= it <= 8

data Stretch { act: Act, repeats: Repeats, gap: Ticks }

type Stretches = List<Stretch> where it.size <= 4

// What an operator knows of the file "good", who reads the reports at every tick. A report may have
// been decided just before the write that starts its tick, or just after.
type Operator {
  last_report: Text = ok("good"),
  stale_since: MonotonicTime? = none,  // The first write that the last report can't have covered.
  maybe_stale_since: MonotonicTime? = none,  // The first that it may not have.
  last_write: MonotonicTime? = none,
  write_in_this_tick: MonotonicTime? = none,
  stalled_in_this_tick: Bool = false,
}

fn Operator.has_stalled(self) -> Bool {
  @stalled_in_this_tick or (@last_write is some(time) and Clock.monotonic() - time >= 2s)
}

fn Operator.note_write(edit self) {
  now = Clock.monotonic()
  @stalled_in_this_tick = @has_stalled()
  @last_write = now
  @write_in_this_tick = now
  @stale_since = @stale_since else now
  @maybe_stale_since = @maybe_stale_since else now
}

fn Operator.read(edit self, output: Str) {
  now = Clock.monotonic()
  for report in lines_of(output) {
    if report == unchecked("good", still_written) {
      expect report != @last_report
      expect @has_stalled() or (@maybe_stale_since is some(since) and now - since >= 5s)
    }

    @last_report = report
    @stale_since = none
    @maybe_stale_since = @write_in_this_tick
  }

  if @stale_since is some(since) and @last_report != unchecked("good", still_written) {
    expect now - since <= 5s + 200ms + tick  // It may have just been closed.
  }

  @write_in_this_tick = none
  @stalled_in_this_tick = false
}

// Linux then won't say whether the file is open for writing.
fn give_to_another_user(path: Path) {
  file_details.chown(path, 7, none)
  main_host().edit_disk(disk => disk.user = 8)
  expect io.is_open_for_writing(path) is none
}

test "however a file is written, its reports are timely and not repeated, and the last is true" (
  stretches: Stretches,
  starts_whole: Bool,
  is_ours: Bool,
) with scenarios {
  while_watching(watching => {
    if not is_ours { give_to_another_user("pub/good") }
    _ = watching.output_after(1s)

    bytes = drifted()
    var operator = Operator {}, file: io.File? = io.open_to_write("pub/good")
    if file is some(open) {
      open.write_at(0, if starts_whole { bytes } else { zeros(9) })
    }

    operator.note_write()
    for stretch in stretches {
      for _ in 0..stretch.repeats {
        if stretch.act is :set_mode {
          if is_ours { file_details.chmod("pub/good", 0o644) }
        } else {
          if stretch.act is :reopen_and_write { file = none }
          open = file.take() else io.open_to_write("pub/good")
          open.add(zeros(1))
          operator.note_write()
          if stretch.act is not :write_and_close { file = open }
        }

        for _ in 0..stretch.gap { operator.read(watching.output_after(tick)) }
      }
    }

    open = file.take() else io.open_to_write("pub/good")
    open.write_at(0, bytes)
    open.close()
    operator.read(watching.output_after(300ms))
    expect operator.last_report == drift("good", changed: ["root"])
  })
}
