// Approving and withdrawing images while the watcher runs.
import file_details
import io
import tasks
import server/scenarios { main_host }
import ../parser { Parsers }
import ./lines { drift, last_line_on, no_baseline, ok, still_written, unchecked, unusable }
import ./machine {
  copy_over, lose_events, packed, remove_with_no_event, start_watching, while_approving,
  with_images, write_with_no_event,
}

test "the first report waits for an approved file's upload, but not for ever" with scenarios {
  with_images([("approved/any", "root=b"), ("pub/web/a", "root=a")], () => {
    io.make_folders("approved/web")
    file = io.open_to_write("approved/web/1")
    var watching = start_watching("approved pub")
    expect watching.output_while_padding(file, 4) == ""
    if each(true, false) {
      file.write_at(0, packed("root=a"))
      file.close()
      expect watching.output_after(300ms) == ok("web/a", "web/1")
    } else {
      expect watching.output_while_padding(file, 2) == unchecked("web/a", no_baseline)
      expect watching.process.stderr() == unusable("web/1", still_written)
    }
  })
}

test "an approval gets a new line for just the images whose line differs, unread" with scenarios {
  while_approving(watching => {
    parsed = Parsers.parse.calls.size
    copy_over("approved/web/42", packed("root=42"))
    expect watching.output_after(500ms) == ok("web/new", "web/42")
    expect Parsers.parse.calls.size == parsed + 1

    copy_over("approved/web/40", packed("root=41"))
    expect watching.output_after(1m) == ""

    copy_over("approved/web/42", packed("root=43"))
    expect watching.output_after(500ms) == drift("web/new", "web/42", changed: ["root"])

    io.make_folders("approved/db")
    copy_over("approved/db/README", "Nothing is approved yet.")
    expect watching.output_after(500ms) == unchecked("db/a", no_baseline)
    expect watching.output_after(5m) == ""
    expect watching.process.stderr() == unusable("db/README", "it isn't a fleet image")
  })
}

test "quickly copying over an approved file causes no lines in between" with scenarios {
  while_approving(watching => {
    copy_over("approved/web/41", packed("root=41"), taking: each(0s, 300ms, 1900ms))
    expect watching.output_after(1m) == "" and watching.process.stderr() == ""
  })
}

test "an approved file that keeps being written is unusable after 5 s" with scenarios {
  while_approving(watching => {
    file = io.open_to_write("approved/web/41")
    expect watching.output_while_padding(file, 4) == ""
    expect watching.output_while_padding(file, 2)
      == unchecked("web/new", no_baseline) + unchecked("web/old", no_baseline)

    // It holds up no other approval, even if the whole folder has to be read again.
    lose_events()
    expect watching.output_while_padding(file, 40) == ""
    copy_over("approved/any", packed("root=other"))
    expect watching.output_while_padding(file, 1) == drift("db/a", "any", changed: ["root"])

    file.close()
    expect watching.output_after(500ms)
      == drift("web/new", "web/41", changed: ["root"]) + ok("web/old", "web/41")
    expect watching.process.stderr() == unusable("web/41", still_written)
  })
}

test "an approval gets no line for an image that has gone" with scenarios {
  while_approving(watching => {
    if each(true, false) { io.remove("pub/web/new") } else { io.rename("pub/web", "aside") }
    copy_over("approved/web/42", packed("root=42"))
    expect watching.output_after(5m) == ""
  })
}

test "an image that's being written waits for its own verdict, whatever is approved"
    with scenarios {
  while_approving(watching => {
    file = io.open_to_write("pub/web/new")
    seconds = each(1, 9)
    meanwhile = if seconds > 5 { unchecked("web/new", still_written) } else { "" }
    expect watching.output_while_padding(file, seconds) == meanwhile

    copy_over("approved/web/42", packed("root=42"))
    expect watching.output_while_padding(file, 2) == ""
    file.close()
    expect watching.output_after(5m) == ok("web/new", "web/42")
  })
}

test "an image that was altered with no event isn't approved for what it was" with scenarios {
  while_approving(watching => {
    write_with_no_event("pub/web/new", packed("root=43"))
    copy_over("approved/web/42", packed("root=42"))
    expect watching.output_after(5m) == drift("web/new", "web/42", changed: ["root"])
  })
}

test "approving an image by a hard link to it takes effect at once, as does undoing that"
    with scenarios {
  while_approving(watching => {
    file_details.make_hard_link("pub/web/new", "approved/web/42")
    expect watching.output_after(3s) == ok("web/new", "web/42")
    io.remove("approved/web/42")
    expect watching.output_after(1s) == drift("web/new", "web/41", changed: ["root"])
  })
}

test "a withdrawal falls back on the other baselines, and then on the folder above" with scenarios {
  while_approving(watching => {
    copy_over("approved/web/42", packed("root=42"))
    expect watching.output_after(1s) == ok("web/new", "web/42")

    io.remove("approved/web/41")
    expect watching.output_after(500ms) == drift("web/old", "web/42", changed: ["root"])

    match each("remove", "rename", "remove its folder", "rename its folder") {
      "remove" => io.remove("approved/web/42")
      "rename" => io.rename("approved/web/42", "aside")
      "remove its folder" => io.remove_tree("approved/web")
      else => io.rename("approved/web", "aside")
    }

    expect watching.output_after(500ms)
      == drift("web/new", "any", changed: ["root"]) + drift("web/old", "any", changed: ["root"])

    io.remove("approved/any")
    expect watching.output_after(1s)
      == unchecked("db/a", no_baseline)
        + unchecked("web/new", no_baseline)
        + unchecked("web/old", no_baseline)
    expect watching.output_after(5m) == ""
  })
}

test "a withdrawal with no event is noticed by the sweep" with scenarios {
  while_approving(watching => {
    remove_with_no_event("approved/web/41")
    expect watching.output_after(25s) == ""
    expect watching.output_after(8s)
      == drift("web/new", "any", changed: ["root"]) + drift("web/old", "any", changed: ["root"])
  })
}

test "an image that can't be looked at when its baseline goes doesn't stay ok" with scenarios {
  while_approving(watching => {
    main_host().edit_disk(disk => disk.denied = ["pub/db"])
    io.remove("approved/any")
    _ = watching.output_after(each(1s, 1m))
    main_host().edit_disk(disk => disk.denied = [])
    expect last_line_on("db/a", watching.output_after(1m)) == unchecked("db/a", no_baseline)
  })
}

test "an approved folder that's unreadable for a while never lets the one above apply"
    with scenarios {
  while_approving(watching => {
    io.make_folders("staged/eu")
    io.save("staged/eu/1", packed("root=1"))
    file_details.chmod("staged", 0o200)
    io.rename("staged", "approved/db")
    file_details.chmod("approved/web", 0o200)
    expect watching.output_after(5m)
      == unchecked("db/a", no_baseline)
        + unchecked("web/new", no_baseline)
        + unchecked("web/old", no_baseline)

    io.make_folders("pub/db/eu")
    io.save("pub/db/eu/a", packed("root=any"))
    expect watching.output_after(1s) == unchecked("db/eu/a", no_baseline)

    file_details.chmod("approved/db", 0o755)
    expect watching.output_after(1s)
      == ok("db/a", "any") + drift("db/eu/a", "db/eu/1", changed: ["root"])
    file_details.chmod("approved/web", 0o755)
    expect watching.output_after(1s)
      == drift("web/new", "web/41", changed: ["root"]) + ok("web/old", "web/41")
    expect watching.output_after(5m) == ""
  })
}

test "replacing or renaming what's approved causes no lines in between" with scenarios {
  while_approving(watching => {
    io.remove("approved/web/41")
    _ = tasks.sleep(100ms)
    copy_over("approved/web/41", packed("root=41"), taking: each(0s, 1s))
    expect watching.output_after(1m) == ""

    io.make_folders("staged")
    io.save("staged/41", packed("root=41"))
    io.rename("approved/web", "aside")
    _ = tasks.sleep(100ms)
    io.rename("staged", "approved/web")
    expect watching.output_after(1m) == ""

    io.rename("approved/web/41", "approved/web/40")
    expect watching.output_after(1m)
      == drift("web/new", "web/40", changed: ["root"]) + ok("web/old", "web/40")
  })
}

test "renaming one approved file over another causes no lines in between" with scenarios {
  while_approving(watching => {
    copy_over("approved/web/40", packed("root=42"))
    expect watching.output_after(1s) == ok("web/new", "web/40")
    io.rename("approved/web/41", "approved/web/40")
    expect watching.output_after(1m)
      == drift("web/new", "web/40", changed: ["root"]) + ok("web/old", "web/40")
  })
}

test "the folder above doesn't apply while a withdrawn file's successor arrives" with scenarios {
  while_approving(watching => {
    copy_over("pub/web/old", packed("root=any"))
    expect watching.output_after(1s) == drift("web/old", "web/41", changed: ["root"])

    io.remove("approved/web/41")
    copy_over("approved/web/42", packed("root=42"), taking: 1s)
    expect watching.output_after(0s)
      == unchecked("web/new", no_baseline) + unchecked("web/old", no_baseline)
    expect watching.output_after(1m)
      == ok("web/new", "web/42") + drift("web/old", "web/42", changed: ["root"])
  })
}
