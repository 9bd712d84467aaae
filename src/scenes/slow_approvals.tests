// An approved folder that changes while a large file in it is being read.
import io
import system
import tasks
import server/scenarios { main_host, wait, write_file }
import ../parser { Parsers }
import ./lines { drift, has_status, lines_of, no_baseline, ok, unchecked }
import ./machine {
  Pause, SlowParsers, Ticks, Watching, copy_over, lose_events, packed, start_watching, taking, tick,
  with_images,
}

// Runs a test on a machine where "approved/db/1" takes 2 s to read, and "pub/web/a" only matches a
// file above its own "approved/web/41". With a subfolder, such as "eu/", all three are in that.
fn with_slow_approval(subfolder: Str, scene: fn() fails io.Error) {
  with_images([("approved/any", "root=any")], () => {
    write_file("approved/db/{subfolder}1", taking(2s, packed("root=db")))
    write_file("approved/web/{subfolder}41", packed("root=41"))
    write_file("pub/web/{subfolder}a", packed("root=any"))
    scene()
  })
}

fn start_approving(is_once: Bool) -> Watching {
  start_watching(if is_once { "--once approved pub" } else { "approved pub" })
}

// None of these leaves "approved/web/eu" without a file, even for a moment.
type Shuffle =
  | rename
  | rename_with_no_event
  | copy_and_remove(Pause)
  | remove_while_copying(Pause)
  | exchange_the_folder
  | exchange_its_parent
  | approve_a_large_file
  | lose_events

type Shuffles = List<(Shuffle, Ticks)> where it.size <= 5

// The folder's one file is named by its number, which this moves on.
fn Shuffle.run(self, edit number: Int) {
  (current, next) = ("approved/web/eu/{number}", "approved/web/eu/{number + 1}")
  (from, to) = (system.any_path(current), system.any_path(next))
  bytes = packed("root=own")
  match self {
    :rename => io.rename(from, to)
    :rename_with_no_event => main_host().edit_disk(disk => {
      disk.write_file(next, bytes)
      _ = disk.files.swap_remove(current)
    })
    :copy_and_remove(pause) => {
      copy_over(to, bytes, taking: pause.time)
      io.remove(from)
    }
    :remove_while_copying(pause) => {
      file = io.open_to_write(to)
      io.remove(from)
      _ = tasks.sleep(pause.time)
      file.add(bytes)
      file.close()
    }
    :exchange_the_folder | :exchange_its_parent => {
      io.remove_tree("staged")
      io.make_folders("staged/eu")
      io.save("staged/eu/{number + 1}", bytes)
      (staged, folder) = if self is :exchange_the_folder {
        ("staged/eu", "approved/web/eu")
      } else {
        ("staged", "approved/web")
      }

      expect io.swap(system.any_path(staged), system.any_path(folder))
    }
    :approve_a_large_file => copy_over("approved/db/eu/1", taking(2s, bytes))
    :lose_events => lose_events()
  }

  if self is not (:approve_a_large_file | :lose_events) { number += 1 }
}

fn expect_only_its_own_baselines(watching: Watching, newest: Int) {
  allowed =
    List.filled_by(newest + 1, number => drift("web/eu/a", "web/eu/{number}", changed: ["root"]))
  for line in lines_of(watching.process.stdout()) {
    expect allowed.has(line) or line == unchecked("web/eu/a", no_baseline)
  }
}

test "an approved file's successor applies, if it comes during the first reading"
    with scenarios, Parsers = SlowParsers {} {
  with_slow_approval("", () => {
    is_once = each(true, false)
    var watching = start_approving(is_once)
    wait(500ms)
    match each("rename", "copy", "swap") {
      "rename" => io.rename("approved/web/41", "approved/web/42")
      "copy" => {
        copy_over("approved/web/42", packed("root=42"))
        io.remove("approved/web/41")
      }
      else => {
        write_file("staged/42", packed("root=42"))
        io.rename("approved/web", "aside")
        io.rename("staged", "approved/web")
      }
    }

    expect watching.output_after(1m) == drift("web/a", "web/42", changed: ["root"])
    expect watching.process.exit_code() == if is_once { 3 } else { none }
  })
}

test "an approved file's successor applies, if it's renamed while a large one is read"
    with scenarios, Parsers = SlowParsers {} {
  with_slow_approval("", () => {
    var watching = start_watching("approved pub")
    expect watching.output_after(3s) == drift("web/a", "web/41", changed: ["root"])

    copy_over("approved/db/0", packed("root=db"))
    copy_over("approved/db/2", taking(2s, packed("root=db")))
    copy_over("approved/web/42.tmp", packed("root=42"))
    io.remove("approved/web/41")
    wait(1s)
    io.rename("approved/web/42.tmp", "approved/web/42")
    expect watching.output_after(1m) == drift("web/a", "web/42", changed: ["root"])
  })
}

test "an approved folder that has a file throughout never lets the one above apply" (
  shuffles: Shuffles,
  is_once: Bool,
) with scenarios, Parsers = SlowParsers {} {
  with_slow_approval("eu/", () => {
    watching = start_approving(is_once)
    wait(100ms)
    var number = 41
    for (shuffle, gap) in shuffles {
      if watching.process.exit_code() is not none { break }
      shuffle.run(edit number)
      wait(tick * gap)
    }

    wait(40s)
    expect_only_its_own_baselines(watching, number)
    last = lines_of(watching.process.stdout()).pop() else ""
    if is_once {
      expect watching.process.exit_code() == 3 and has_status(last, "drift")
    } else {
      expect last == drift("web/eu/a", "web/eu/{number}", changed: ["root"])
    }
  })
}

test "an approved folder that never holds still approves nothing more, and --once ends"
    with scenarios, Parsers = SlowParsers {} {
  is_once = each(true, false)
  shuffle = each(
    Shuffle.rename,
    :rename_with_no_event,
    :exchange_its_parent,
    :remove_while_copying(:settling),
  )
  with_slow_approval("eu/", () => {
    watching = start_approving(is_once)
    wait(100ms)
    var number = 41, gap = each(0ms, 50ms, 300ms)
    if shuffle is not :remove_while_copying(_) { gap += 100ms }
    end = Clock.monotonic() + if is_once { 15s } else { 40s }
    while Clock.monotonic() < end {
      shuffle.run(edit number)
      wait(gap)
    }

    expect_only_its_own_baselines(watching, number)
    expect watching.process.stdout() != ""
    expect watching.process.exit_code() == if is_once { 3 } else { none }
  })
}

// Clearing out many approvals at once can make the system drop events.
test "if events are lost, a withdrawal doesn't wait for the unchanged approvals"
    with scenarios, Parsers = SlowParsers {} {
  with_slow_approval("", () => {
    for number in 2..10 {
      write_file("approved/db/{number}", taking(2s, packed("root=db")))
    }

    var watching = start_watching("approved pub")
    expect watching.output_after(20s) == drift("web/a", "web/41", changed: ["root"])

    is_removed = each(true, false)
    main_host().edit_disk(disk => {
      disk.write_file("approved/web/41", "Withdrawn.")
      if is_removed { _ = disk.files.swap_remove("approved/web/41") }
    })

    lose_events()
    io.make_folders("approved/nudge")
    line = if is_removed { ok("web/a", "any") } else { unchecked("web/a", no_baseline) }
    expect watching.output_after(3s) == line
  })
}
