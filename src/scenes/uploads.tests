// Files that are still being written.
import file_details
import io
import tasks
import server/scenarios { main_host, set_disk_fault }
import ../samples { zeros }
import ./lines { denied, drift, in_any_order, ok, still_written, unchecked }
import ./machine { Pause, approved, drifted, lose_events, while_watching }

type Stalls = List<Pause> where it.size <= 5

test "several slow uploads at once get one verdict each, when they're complete" with scenarios {
  while_watching(watching => {
    names: List<Text> = ["a", "b", "c"]
    pause = each(500ms, 800ms, 1s)  // So they take 3 s, 4.8 s or 6 s.
    _ = tasks.map(names, name => {
      file = io.create_new("pub/{name}", none)
      for piece in approved().chunks(50) {
        file.add(piece)
        _ = tasks.sleep(pause)
      }

      file.close()
    })

    meanwhile = if pause == 1s {
      names.map(name => unchecked(name, still_written)).join("")
    } else {
      ""
    }

    expect watching.output_after(0s) == meanwhile
    expect in_any_order(watching.output_after(1m)) == [ok("a"), ok("b"), ok("c")]
  })
}

test "an upload that stalls isn't called malformed" with scenarios {
  while_watching(watching => {
    file = io.create_new("pub/slow", none)
    file.add(approved()[..100])
    _ = tasks.sleep(5m)
    file.add(approved()[100..])
    file.close()

    expect watching.output_after(1m) == unchecked("slow", still_written) + ok("slow")
  })
}

test "however often an upload stalls, that's said once" (stalls: Stalls) with scenarios {
  while_watching(watching => {
    for _upload in 0..2 {
      file = io.open_to_write("pub/good")
      file.resize(0)
      _ = tasks.sleep(3s)
      for at, stall in stalls {
        file.add(approved()[at..at + 1])
        _ = tasks.sleep(stall.time * 20)
      }

      file.add(approved()[stalls.size..])
      file.close()

      expect watching.output_after(1m) == unchecked("good", still_written) + ok("good")
    }
  })
}

test "a close, a new mode or lost events don't get an upload a second such report" with scenarios {
  while_watching(watching => {
    interruption = each("close", "mode", "lost events")
    file = io.open_to_write("pub/good")
    file.resize(0)
    _ = tasks.sleep(3s)
    match interruption {
      "close" => io.open_to_write("pub/good").close()
      "mode" => file_details.chmod("pub/good", 0o600)
      else => lose_events()
    }

    _ = tasks.sleep(1m)
    file.add(approved())
    file.close()

    expect watching.output_after(1m) == unchecked("good", still_written) + ok("good")
  })
}

test "a file that's written without a pause is said to be so after 5 s, once" with scenarios {
  while_watching(watching => {
    name = each("good", "new")
    file = io.open_to_write("pub/{name}")
    file.resize(0)
    bytes = drifted()
    written_at_once = each(0, bytes.size)
    file.add(bytes[..written_at_once])
    expect watching.output_after(900ms) + watching.output_while_padding(file, 4) == ""
    expect watching.output_after(200ms) == unchecked(name, still_written)
    expect watching.output_while_padding(file, 70) == ""

    file.write_at(0, bytes)
    file.close()
    expect watching.output_after(300ms) == drift(name, changed: ["root"])
    expect watching.output_after(5m) == ""
  })
}

test "an upload that's closed just within 5 s gets its verdict alone" with scenarios {
  while_watching(watching => {
    file = io.open_to_write("pub/good")
    expect watching.output_while_padding(file, 4) == ""
    file.add(zeros(1))
    expect watching.output_after(950ms) == ""
    file.close()
    expect watching.output_after(5m) == ok("good")
  })
}

test "a short upload gets its verdict alone, even if it starts with a close or a new folder"
    with scenarios {
  while_watching(watching => {
    (folder, name) = each(("staged", "eu/image"), ("pub", "image"))
    io.make_folders("./{folder}")
    io.open_to_write("./{folder}/image").close()
    file = io.open_to_write("./{folder}/image")
    if folder == "staged" { io.rename("staged", "pub/eu") }
    expect watching.output_while_padding(file, 3) == ""

    file.write_at(0, approved())
    file.close()
    expect watching.output_after(5m) == ok(name)
  })
}

test "a file that's reopened just within 5 s needs no more writes to be called unfinished"
    with scenarios {
  while_watching(watching => {
    file = io.open_to_write("pub/good")
    file.resize(0)
    expect watching.output_while_padding(file, 4) + watching.output_after(900ms) == ""
    file.close()
    reopened = io.open_to_write("pub/good")
    expect watching.output_after(300ms) == unchecked("good", still_written)
    reopened.close()
  })
}

test "a pause gets a whole image its verdict, and the next write starts the 5 s afresh"
    with scenarios {
  while_watching(watching => {
    file = io.open_to_write("pub/good")
    for _ in 0..2 {
      expect watching.output_while_padding(file, 4) == ""
      expect watching.output_while_padding(file, 20) == unchecked("good", still_written)
      expect watching.output_after(1100ms) == ok("good")
    }
  })
}

test "a file that leaves within 5 s isn't said to be unfinished under its old name" with scenarios {
  while_watching(watching => {
    io.make_folders("pub/eu")
    _ = watching.output_after(1s)
    file = io.open_to_write("pub/eu/image")
    file.add(approved())
    expect watching.output_while_padding(file, 4) + watching.output_after(500ms) == ""
    file.add(zeros(1))
    match each("remove", "rename", "rename its folder") {
      "remove" => io.remove("pub/eu/image")
      "rename" => io.rename("pub/eu/image", "aside")
      else => io.rename("pub/eu", "aside")
    }

    expect watching.output_while_padding(file, 9) == ""
  })
}

test "a new file under the same name has its own 5 s, and its own report" with scenarios {
  while_watching(watching => {
    for _ in 0..2 {
      io.remove("pub/good")
      abandoned = io.open_to_write("pub/good")
      expect watching.output_while_padding(abandoned, 4) == ""
      io.remove("pub/good")
      abandoned.close()
      file = io.open_to_write("pub/good")
      expect watching.output_while_padding(file, 4) == ""
      expect watching.output_while_padding(file, 4) == unchecked("good", still_written)
      io.remove("pub/good")
    }
  })
}

test "a file isn't called unfinished just because the watcher was held up" with scenarios {
  while_watching(watching => {
    file = io.open_to_write("pub/good")
    expect watching.output_while_padding(file, 1) == ""
    io.save("pub/other", approved())
    set_disk_fault(:stalled("pub/other"))
    expect watching.output_after(1s) == ""
    if each(true, false) {
      file.add(zeros(1))
      file.close()
    }

    expect watching.output_after(9s) == ""
    set_disk_fault(:ok)
    expect watching.output_after(5m) == ok("other") + ok("good")
  })
}

test "a file that keeps being written loses its report even if it can't be looked at"
    with scenarios {
  while_watching(watching => {
    file = io.open_to_write("pub/good")
    main_host().edit_disk(disk => disk.denied = ["pub/good"])
    expect watching.output_while_padding(file, 6) == unchecked("good", denied)
  })
}

test "the other names of a file that keeps being written don't wait for a sweep" with scenarios {
  while_watching(watching => {
    file_details.make_hard_link("pub/good", "pub/other")
    _ = watching.output_after(5s)
    file = io.open_to_write("pub/good")
    file.resize(0)
    expect watching.output_while_padding(file, 8)
      == unchecked("good", still_written) + unchecked("other", still_written)
    expect watching.output_while_padding(file, 70) == ""

    file.write_at(0, approved())
    file.close()
    expect watching.output_after(5m) == ok("good") + ok("other")
  })
}
