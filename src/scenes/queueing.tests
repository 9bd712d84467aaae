// Changed images, while many new ones wait for their first reports.
import file_details
import io
import system
import server/scenarios { wait, write_file }
import ../parser { Parsers }
import ../samples { zeros }
import ./lines { denied, drift, lines_on, ok, still_written, unchecked }
import ./machine {
  SlowParsers, Ticks, approved, copy_over, drifted, lose_events, move_in, start_watching, taking,
  tick, while_watching, with_good_image, write_with_no_event,
}

// Moves in a folder of images, each of which takes that long to check.
fn publish_queue(count: Int, time: Duration) {
  for number in 0..count { write_file("staged/{number}", taking(time, approved())) }
  io.rename("staged", "pub/new")
}

// How long after it the line is due, if the watcher has nothing else to do.
table Tampering   | usual_time: Duration {
  replace         | 200ms
  rewrite         | 200ms
  remove_first    | 200ms
  make_unreadable | 0s
  keep_writing    | 5s
  lose_its_events | 2s
  raise_no_event  | 32s
}

// Returns the line that it should get.
fn Tampering.run(self, name: Str) -> Text {
  (path, bytes) = (system.any_path("pub/{name}"), drifted())
  match self {
    :replace | :remove_first => {
      if self is :remove_first {
        io.remove(path)
        wait(31s)
      }

      move_in(path, bytes)
    }
    :rewrite => copy_over(path, bytes)
    :make_unreadable => {
      file_details.chmod(path, 0o200)
      return unchecked(name, denied)
    }
    :keep_writing => return unchecked(name, still_written)
    :lose_its_events | :raise_no_event => {
      write_with_no_event("pub/{name}", bytes)
      if self is :lose_its_events {
        lose_events()
        io.make_folders("pub/nudge")
      }
    }
  }

  drift(name, changed: ["root"])
}

test "an image that keeps being written doesn't stay ok behind a queue of new ones"
    with scenarios, Parsers = SlowParsers {} {
  while_watching(watching => {
    publish_queue(100, 150ms)
    wait(1s)
    file = io.open_to_write("pub/good")
    expect lines_on("good", watching.output_while_padding(file, 6))
      == [unchecked("good", still_written)]
  })
}

test "an image that's replaced just after the start doesn't wait for the others' first reports"
    with scenarios, Parsers = SlowParsers {} {
  with_good_image(() => {
    publish_queue(100, 150ms)
    var watching = start_watching("base pub")
    expect watching.output_after(100ms) == ok("good")
    move_in("pub/good", drifted())
    expect lines_on("good", watching.output_after(1s)) == [drift("good", changed: ["root"])]
  })
}

test "a queue of new images only delays another's line by the check that's under way" (delay: Ticks)
    with scenarios, Parsers = SlowParsers {} {
  (count, check_time) = each((100, 900ms), (12, 10s))
  tampering = each(Tampering.all)
  name = "old/eu/image"
  while_watching(watching => {
    io.make_folders("pub/old/eu")
    io.save("pub/old/eu/image", approved())
    expect watching.output_after(1s) == ok(name)
    publish_queue(count, check_time)
    wait(300ms + tick * delay)

    line = tampering.run(name)
    upload: io.File? = if tampering is :keep_writing {
      io.open_to_write("pub/old/eu/image")
    } else {
      none
    }

    // One check can delay noticing the change. If it's brief, another may start before the line is
    // due.
    limit = tampering.usual_time + check_time + min(check_time, tampering.usual_time) + 300ms
    end = Clock.monotonic() + limit
    var output = ""
    while Clock.monotonic() < end and lines_on(name, output).is_empty() {
      if upload is some(file) { file.add(zeros(1)) }
      output += watching.output_after(min(1s, end - Clock.monotonic()))
    }

    expect lines_on(name, output) == [line]
  })
}

test "each new image gets its turn, once, however often another changes"
    with scenarios, Parsers = SlowParsers {} {
  (check_time, gap) = (each(150ms, 2s), each(100ms, 1s))
  changed = taking(each(1ms, 3s), approved())
  while_watching(watching => {
    publish_queue(10, check_time)
    end = Clock.monotonic() + 1m
    while Clock.monotonic() < end {
      move_in("pub/good", changed)
      wait(gap)
    }

    output = watching.output_after(0s)
    for number in 0..10 {
      expect lines_on("new/{number}", output) == [ok("new/{number}")]
    }
  })
}
