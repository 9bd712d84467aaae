// These tests run the real main and the real C parser, on a simulated machine.
import file_details
import io
import system
import tasks
import server/scenarios {
  CommandResult, HostProcess, main_host, read_file_bytes, run_command, set_disk_fault,
  start_command, wait, write_file,
}
import ./parser { Parsers }
import ./samples { Row, head, image, zeros }
import ./scenes/lines {
  complaint, denied, drift, has_status, in_any_order, last_line_on, lines_of, lines_on, malformed,
  no_baseline, ok, printing, refusal, still_written, unchecked, unusable,
}
import ./scenes/machine {
  Pause, SlowParsers, Ticks, Watching, approved, check_once, copy_over, drifted, lose_events,
  move_in, packed, remove_with_no_event, start_watching, taking, tick, while_watching,
  with_good_image, with_images, write_with_no_event, swap_folders,
}
import ./scenes/model { Baseline, Naming, modeled_line, modeled_lines }
import ./scenes/moves { Build, Kind, Move, PromptMove, Side, Spot, all_spots, build_at }

test "every file that's already there gets one report" with scenarios {
  with_good_image(() => {
    write_file("pub/.shuffled", image([("root", "3"), ("boot", "1"), ("kernel", "2")]) + zeros(999))
    write_file("pub/drifted", image([("boot", "1"), ("kernel", "new"), ("debug", "4")]))
    write_file("pub/eu/west/twice", image([("boot", "1"), ("boot", "2")]))
    write_file("pub/a \"note\"\n", "hello")
    var watching = start_watching("base pub")
    expect watching.output_after(1m)
      == ok(".shuffled")
        + malformed(`a \"note\"\n`, "it isn't a fleet image")
        + drift("drifted", added: ["debug"], removed: ["root"], changed: ["kernel"])
        + ok("good")
        + malformed("eu/west/twice", "the section boot is named twice")
  })
}

test "a file is reported when it arrives, in any folder, and when it's rewritten" with scenarios {
  while_watching(watching => {
    io.make_folders("pub/eu/west")
    io.save("pub/eu/west/new", approved())

    expect watching.output_after(1s) == ok("eu/west/new")

    file = io.open_to_write("pub/good")
    file.write_at(0, image([("boot", "1"), ("kernel", "2"), ("root", "4")]))
    file.close()

    expect watching.output_after(1s) == drift("good", changed: ["root"])

    io.rename("pub/eu", "pub/us")
    expect watching.output_after(1s) == ok("us/west/new")

    io.remove_tree("pub/us")
    expect watching.output_after(1m) == ""
  })
}

test "an image with the approved table doesn't pass if the rest was altered" with scenarios {
  while_watching(watching => {
    var altered = approved()
    altered[altered.size - 1] = '4'
    io.save("pub/good", altered)
    expect watching.output_after(1s)
      == malformed("good", "the section root doesn't match its digest")

    io.save("pub/good", concat([approved(), "\0x"]))
    expect watching.output_after(1s)
      == malformed("good", "byte 256 is in no section, and isn't zero")
  })
}

test "a change of mode gets a file a new report" with scenarios {
  while_watching(watching => {
    file_details.chmod("pub/good", 0o444)
    expect watching.output_after(1m) == ok("good")
  })
}

test "a write through one name of a file gets each of its names a report" with scenarios {
  while_watching(watching => {
    io.make_folders("pub/eu/west")
    io.make_folders("pub/us")
    file_details.make_hard_link("pub/good", "pub/eu/west/image")
    move_in("pub/other", approved())

    expect watching.output_after(1m) == ok("other") + ok("eu/west/image") + ok("good")

    copy_over(each<Path>("pub/good", "pub/eu/west/image"), drifted())
    expect in_any_order(watching.output_after(1m))
      == [drift("eu/west/image", changed: ["root"]), drift("good", changed: ["root"])]

    // A new mode can't be told from a write whose time was put back. A folder's move is neither.
    file_details.chmod("pub/good", 0o444)
    expect watching.output_after(1m)
      == drift("good", changed: ["root"]) + drift("eu/west/image", changed: ["root"])
    swap_folders("pub/eu", "pub/us")
    expect watching.output_after(1m) == drift("us/west/image", changed: ["root"])
  })
}

// The simulated disk tells of a write under the file's first name, so that's the one written here.
test "a write through a name that's outside the folder, or soon gone, is noticed" with scenarios {
  while_watching(watching => {
    first_name: Path = each("pub/first", "built")
    io.save(first_name, approved())
    file_details.make_hard_link(first_name, "pub/other")

    expect last_line_on("other", watching.output_after(1m)) == ok("other")
    io.open_to_write(first_name).write_at(0, drifted())
    io.remove(first_name)

    expect watching.output_after(5m) == drift("other", changed: ["root"])
  })
}

test "a folder that opens with no event is still followed" with scenarios {
  with_good_image(() => {
    write_file("pub/eu/image", approved())
    main_host().edit_disk(disk => disk.denied = ["pub/eu"])
    var watching = start_watching("base pub")
    wait(1s)
    main_host().edit_disk(disk => disk.denied = [])
    expect watching.output_after(5m).ends_with(ok("eu/image"))

    copy_over("pub/eu/image", drifted())
    expect watching.output_after(5m) == drift("eu/image", changed: ["root"])
  })
}

test "a folder that can't be read doesn't hinder the search for a file's names" with scenarios {
  while_watching(watching => {
    io.make_folders("pub/us/west")
    file_details.make_hard_link("pub/good", "pub/us/image")
    move_in("pub/other", approved())
    io.make_folders("pub/denied")
    file_details.chmod("pub/denied", 0o200)

    _ = watching.output_after(1m)
    copy_over("pub/good", drifted())
    expect in_any_order(watching.output_after(1m))
      == [drift("good", changed: ["root"]), drift("us/image", changed: ["root"])]
  })
}

test "if one call of the disk fails, each name of a changed file gets its report" with scenarios {
  while_watching(watching => {
    io.make_folders("pub/us/west")
    file_details.make_hard_link("pub/good", "pub/us/image")
    _ = watching.output_after(1m)
    file = io.open_to_write("pub/good")
    file.write_at(0, drifted())
    file.close()

    calls_that_work = each(0..60)
    main_host().edit_disk(disk => disk.failing_calls = [calls_that_work])
    output = watching.output_after(5m)
    if watching.process.exit_code() is some(exit_code) {
      expect exit_code == 1 and watching.process.stderr().starts_with(`digest-watcher: "pub": `)
    } else {
      for name in ["good", "us/image"] {
        expect last_line_on(name, output) == drift(name, changed: ["root"])
      }
    }
  })
}

test "several slow uploads at once get one verdict each, when they're complete" with scenarios {
  while_watching(watching => {
    names: List<Text> = ["a", "b", "c"]
    pause = each(500ms, 800ms, 1s)  // So they take 3 s, 4.8 s or 6 s.
    _ = tasks.map(names, name => {
      file = io.create_new("pub/{name}", none)
      for piece in approved().chunks(50) {
        file.add(piece)
        _ = tasks.sleep(pause)
      }

      file.close()
    })

    meanwhile = if pause == 1s {
      names.map(name => unchecked(name, still_written)).join("")
    } else {
      ""
    }

    expect watching.output_after(0s) == meanwhile
    expect in_any_order(watching.output_after(1m)) == [ok("a"), ok("b"), ok("c")]
  })
}

test "an upload that stalls isn't called malformed" with scenarios {
  while_watching(watching => {
    file = io.create_new("pub/slow", none)
    file.add(approved()[..100])
    _ = tasks.sleep(5m)
    file.add(approved()[100..])
    file.close()

    expect watching.output_after(1m) == unchecked("slow", still_written) + ok("slow")
  })
}

type Stalls = List<Pause> where it.size <= 5

test "however often an upload stalls, that's said once" (stalls: Stalls) with scenarios {
  while_watching(watching => {
    for _upload in 0..2 {
      file = io.open_to_write("pub/good")
      file.resize(0)
      _ = tasks.sleep(3s)
      for at, stall in stalls {
        file.add(approved()[at..at + 1])
        _ = tasks.sleep(stall.time * 20)
      }

      file.add(approved()[stalls.size..])
      file.close()

      expect watching.output_after(1m) == unchecked("good", still_written) + ok("good")
    }
  })
}

test "a close, a new mode or lost events don't get an upload a second such report" with scenarios {
  while_watching(watching => {
    interruption = each("close", "mode", "lost events")
    file = io.open_to_write("pub/good")
    file.resize(0)
    _ = tasks.sleep(3s)
    match interruption {
      "close" => io.open_to_write("pub/good").close()
      "mode" => file_details.chmod("pub/good", 0o600)
      else => lose_events()
    }

    _ = tasks.sleep(1m)
    file.add(approved())
    file.close()

    expect watching.output_after(1m) == unchecked("good", still_written) + ok("good")
  })
}

test "a file that's written without a pause is said to be so after 5 s, once" with scenarios {
  while_watching(watching => {
    name = each("good", "new")
    file = io.open_to_write("pub/{name}")
    file.resize(0)
    bytes = drifted()
    written_at_once = each(0, bytes.size)
    file.add(bytes[..written_at_once])
    expect watching.output_after(900ms) + watching.output_while_padding(file, 4) == ""
    expect watching.output_after(200ms) == unchecked(name, still_written)
    expect watching.output_while_padding(file, 70) == ""

    file.write_at(0, bytes)
    file.close()
    expect watching.output_after(300ms) == drift(name, changed: ["root"])
    expect watching.output_after(5m) == ""
  })
}

test "an upload that's closed just within 5 s gets its verdict alone" with scenarios {
  while_watching(watching => {
    file = io.open_to_write("pub/good")
    expect watching.output_while_padding(file, 4) == ""
    file.add(zeros(1))
    expect watching.output_after(950ms) == ""
    file.close()
    expect watching.output_after(5m) == ok("good")
  })
}

test "a short upload gets its verdict alone, even if it starts with a close or a new folder"
    with scenarios {
  while_watching(watching => {
    (folder, name) = each(("staged", "eu/image"), ("pub", "image"))
    io.make_folders("./{folder}")
    io.open_to_write("./{folder}/image").close()
    file = io.open_to_write("./{folder}/image")
    if folder == "staged" { io.rename("staged", "pub/eu") }
    expect watching.output_while_padding(file, 3) == ""

    file.write_at(0, approved())
    file.close()
    expect watching.output_after(5m) == ok(name)
  })
}

test "a file that's reopened just within 5 s needs no more writes to be called unfinished"
    with scenarios {
  while_watching(watching => {
    file = io.open_to_write("pub/good")
    file.resize(0)
    expect watching.output_while_padding(file, 4) + watching.output_after(900ms) == ""
    file.close()
    reopened = io.open_to_write("pub/good")
    expect watching.output_after(300ms) == unchecked("good", still_written)
    reopened.close()
  })
}

test "a pause gets a whole image its verdict, and the next write starts the 5 s afresh"
    with scenarios {
  while_watching(watching => {
    file = io.open_to_write("pub/good")
    for _ in 0..2 {
      expect watching.output_while_padding(file, 4) == ""
      expect watching.output_while_padding(file, 20) == unchecked("good", still_written)
      expect watching.output_after(1100ms) == ok("good")
    }
  })
}

test "a file that leaves within 5 s isn't said to be unfinished under its old name" with scenarios {
  while_watching(watching => {
    io.make_folders("pub/eu")
    _ = watching.output_after(1s)
    file = io.open_to_write("pub/eu/image")
    file.add(approved())
    expect watching.output_while_padding(file, 4) + watching.output_after(500ms) == ""
    file.add(zeros(1))
    match each("remove", "rename", "rename its folder") {
      "remove" => io.remove("pub/eu/image")
      "rename" => io.rename("pub/eu/image", "aside")
      else => io.rename("pub/eu", "aside")
    }

    expect watching.output_while_padding(file, 9) == ""
  })
}

test "a new file under the same name has its own 5 s, and its own report" with scenarios {
  while_watching(watching => {
    for _ in 0..2 {
      io.remove("pub/good")
      abandoned = io.open_to_write("pub/good")
      expect watching.output_while_padding(abandoned, 4) == ""
      io.remove("pub/good")
      abandoned.close()
      file = io.open_to_write("pub/good")
      expect watching.output_while_padding(file, 4) == ""
      expect watching.output_while_padding(file, 4) == unchecked("good", still_written)
      io.remove("pub/good")
    }
  })
}

test "a file isn't called unfinished just because the watcher was held up" with scenarios {
  while_watching(watching => {
    file = io.open_to_write("pub/good")
    expect watching.output_while_padding(file, 1) == ""
    io.save("pub/other", approved())
    set_disk_fault(:stalled("pub/other"))
    expect watching.output_after(1s) == ""
    if each(true, false) {
      file.add(zeros(1))
      file.close()
    }

    expect watching.output_after(9s) == ""
    set_disk_fault(:ok)
    expect watching.output_after(5m) == ok("other") + ok("good")
  })
}

test "a file that keeps being written loses its report even if it can't be looked at"
    with scenarios {
  while_watching(watching => {
    file = io.open_to_write("pub/good")
    main_host().edit_disk(disk => disk.denied = ["pub/good"])
    expect watching.output_while_padding(file, 6) == unchecked("good", denied)
  })
}

test "the other names of a file that keeps being written don't wait for a sweep" with scenarios {
  while_watching(watching => {
    file_details.make_hard_link("pub/good", "pub/other")
    _ = watching.output_after(5s)
    file = io.open_to_write("pub/good")
    file.resize(0)
    expect watching.output_while_padding(file, 8)
      == unchecked("good", still_written) + unchecked("other", still_written)
    expect watching.output_while_padding(file, 70) == ""

    file.write_at(0, approved())
    file.close()
    expect watching.output_after(5m) == ok("good") + ok("other")
  })
}

test "what can't be read is reported once, and checked when it can be" with scenarios {
  with_good_image(() => {
    write_file("pub/eu/image", approved())
    main_host().edit_disk(disk => disk.denied = ["pub/eu", "pub/good"])
    var watching = start_watching("base pub")
    expect watching.output_after(5m) == unchecked("eu", denied) + unchecked("good", denied)

    main_host().edit_disk(disk => disk.denied = [])
    expect in_any_order(watching.output_after(5m)) == [ok("eu/image"), ok("good")]
  })
}

test "a folder that arrives unreadable can't hide a file" with scenarios {
  while_watching(watching => {
    io.make_folders("staged")
    io.save("staged/image", approved())
    file_details.chmod("staged", 0o200)
    io.rename("staged", "pub/eu")

    expect watching.output_after(5m) == unchecked("eu", denied)

    file_details.chmod("pub/eu", 0o755)
    expect watching.output_after(1s) == ok("eu/image")
  })
}

test "if events are lost, every file gets a report, even one that still can't be read"
    with scenarios {
  while_watching(watching => {
    io.save("pub/other", approved())
    file_details.chmod("pub/other", 0o200)

    expect watching.output_after(5m) == unchecked("other", denied)

    lose_events()
    expect watching.output_after(5m) == ok("good") + unchecked("other", denied)
  })
}

test "a file that the parser didn't answer for is unchecked, and is tried again" with scenarios {
  while_watching(watching => {
    Parsers.parse.answer_next(:timed_out)
    move_in("pub/good", approved())
    expect watching.output_after(30s) == unchecked("good", "the parser didn't answer")
    expect watching.output_after(1s) == ok("good")
  })
}

test "an impossible answer from the parser costs only that file" with scenarios {
  while_watching(watching => {
    Parsers.parse.answer_next(:malformed)
    move_in("pub/good", approved())
    move_in("pub/other", approved())
    expect watching.output_after(5m)
      == unchecked("good", "the parser gave an impossible answer") + ok("other")
  })
}

test "it stops with a message if the folder goes away" with scenarios {
  while_watching(watching => {
    io.rename("pub", "elsewhere")
    expect watching.process.wait_for_exit(1s) == 1
    expect watching.process.stderr() == complaint("the published folder was removed or moved")
  })
}

test "it stops if the folder's path comes to lead to another folder" with scenarios {
  with_good_image(() => {
    write_file("site/pub/good", approved())
    watching = start_watching("base site/pub")
    expect watching.process.wait_for_exit(5m) is none

    // No event tells of this.
    io.rename("site", "retired")
    if each(true, false) { io.make_folders("site/pub") }

    expect watching.process.wait_for_exit(31s) == 1
    expect watching.process.stdout() == ok("good")
    expect watching.process.stderr() == complaint("the published folder was removed or moved")
  })
}

test "it stops if nobody reads its reports" with scenarios {
  while_watching(watching => {
    watching.process.close_output()
    io.save("pub/new", approved())
    expect watching.process.wait_for_exit(1s) == 1
  })
}

test "it doesn't start without a sound baseline and a folder" with scenarios {
  with_good_image(() => {
    write_file("twice", image([("boot", "1"), ("boot", "1")]))
    expect run_command("twice pub")
      == refusal(2, "can't use the baseline: the section boot is named twice")
    write_file("short", concat(["FLEETIMG", [1, 0]]))
    expect run_command("short pub") == refusal(2, "can't use the baseline: the header is cut short")
    expect run_command("x pub") == refusal(2, `can't use the baseline: "x": no such file or folder`)
    expect run_command("base x") == refusal(1, `"x": no such file or folder`)
    expect run_command("base pub/good") == refusal(1, `"pub/good": it isn't a folder`)
    write_file("empty", image([]) + zeros(4))
    expect run_command("empty gone") == refusal(1, `"gone": no such file or folder`)
    expect run_command("base").exit_code == 2
  })
}

type Moves = List<Move> where it.size <= 8
type Rounds = List<Moves> where it.size <= 3

// Runs a test on a watcher that has reported on files in half of the spots. Two are one file.
fn while_watching_spots(scene: fn(edit Watching) fails io.Error) {
  while_watching(watching => {
    for kind in [Kind.any, :web_eu] { Move.replace(Spot { kind }, :approved).run(:published) }
    Move.replace(Spot { kind: :any, number: :ten }, :drifted).run(:published)
    wait(1s)

    Move.replace(Spot { kind: :web }, :drifted).run(:published)
    Move.link(Spot { kind: :any }, Spot { kind: :web2 }).run(:published)
    scene(edit watching)
  })
}

fn expect_true_reports(watching: Watching) {
  for spot in all_spots() {
    if modeled_line(:own, spot.name(), [Baseline { path: none, build: :approved }]) is some(line) {
      expect last_line_on(spot.name(), watching.process.stdout()) == line
    }
  }
}

fn has_other_names(spot: Spot) -> Bool {
  file_details.metadata(spot.path(:published), false) is some(file) and file.links > 1
}

test "whatever is published, the last report on each file is true" (rounds: Rounds) with scenarios {
  while_watching_spots(watching => {
    for moves in rounds {
      for move in moves {
        move.run(:published)

        // If the name went before its check, no event would lead to the others. That's next.
        if move is :rewrite(spot, _, _) and has_other_names(spot) { _ = tasks.sleep(1s) }
      }

      wait(3s)
      expect_true_reports(watching)
    }

    // Once a sweep has seen the links that were removed, it has no more to say.
    _ = watching.output_after(33s)
    expect_true_reports(watching)
    expect watching.output_after(5m) == ""
  })
}

// `built` is a file outside the folder. No event tells of a write to it, or of a file that appears.
type AnyMove =
  | plain(Move)
  | link_built(Spot)
  | rebuild(Build, keeps_its_time: Bool)
  | appear(Spot, Build)

type AnyMoves = List<AnyMove> where it.size <= 8
type AnyRounds = List<AnyMoves> where it.size <= 3

fn AnyMove.run(self) {
  match self {
    :plain(move) => move.run(:published)
    :link_built(spot) => {
      Move.remove(spot).run(:published)
      file_details.make_hard_link("built", spot.path(:published))
    }
    :rebuild(build, keeps_its_time) => {
      file = io.open_to_write("built")
      before = file_details.metadata_of(file)
      file.resize(0)
      file.add(build.bytes())
      if keeps_its_time {
        file_details.set_times("built", before.modified, before.accessed)
      }
    }
    :appear(spot, build) => {
      Move.remove(spot).run(:published)
      write_with_no_event("pub/{spot.name()}", build.bytes())
    }
  }
}

test "the last report on each file comes true, with or without an event" (rounds: AnyRounds)
    with scenarios {
  while_watching_spots(watching => {
    write_file("built", approved())
    AnyMove.link_built(Spot { kind: :web }).run()
    wait(1m)

    for moves in rounds {
      for move in moves { move.run() }
      wait(33s)
      expect_true_reports(watching)
    }

    _ = watching.output_after(3s)
    expect watching.output_after(5m) == ""
  })
}

test "whatever fails, a changed file isn't called ok, and gets its report in the end"
    with scenarios {
  while_watching(watching => {
    (build, verdict) = each(
      (Build.drifted, drift("good", changed: ["root"])),
      (Build.repeated, malformed("good", "the section boot is named twice")),
    )

    move_in("pub/good", build.bytes())

    // Nothing starts the watcher again, so a fault that kills it would leave nothing to look at.
    simulate(except: [:crash, :power_loss], () => wait(1s))

    reports = lines_of(watching.output_after(15m))
    verdicts = reports.filter(line => not has_status(line, "unchecked"))
    expect verdicts.all(line => line == verdict)
    match watching.process.exit_code() {
      none => { expect reports.last() == verdict }
      // README.md has it stop if the folder can't be watched or the reports can't be printed.
      some(exit_code) => {
        expect exit_code == 1
        expect ["pub", "standard output"].any(culprit => {
          watching.process.stderr() == complaint("\"{culprit}\": the system reported an error")
        })
      }
    }
  })
}

// What an uploader may do to its file, over and over. A write opens the file if it isn't open.
type Act = write | write_and_close | reopen_and_write | set_mode
type Repeats = Int where 1 <= it <= 8
data Stretch { act: Act, repeats: Repeats, gap: Ticks }
type Stretches = List<Stretch> where it.size <= 4

// What an operator knows of the file "good", who reads the reports at every tick. A report may have
// been decided just before the write that starts its tick, or just after.
type Operator {
  last_report: Text = ok("good"),
  stale_since: MonotonicTime? = none,  // The first write that the last report can't have covered.
  maybe_stale_since: MonotonicTime? = none,  // The first that it may not have.
  last_write: MonotonicTime? = none,
  write_in_this_tick: MonotonicTime? = none,
  stalled_in_this_tick: Bool = false,
}

fn Operator.has_stalled(self) -> Bool {
  @stalled_in_this_tick or (@last_write is some(time) and Clock.monotonic() - time >= 2s)
}

fn Operator.note_write(edit self) {
  now = Clock.monotonic()
  @stalled_in_this_tick = @has_stalled()
  @last_write = now
  @write_in_this_tick = now
  @stale_since = @stale_since else now
  @maybe_stale_since = @maybe_stale_since else now
}

fn Operator.read(edit self, output: Str) {
  now = Clock.monotonic()
  for report in lines_of(output) {
    if report == unchecked("good", still_written) {
      expect report != @last_report
      expect @has_stalled() or (@maybe_stale_since is some(since) and now - since >= 5s)
    }

    @last_report = report
    @stale_since = none
    @maybe_stale_since = @write_in_this_tick
  }

  if @stale_since is some(since) and @last_report != unchecked("good", still_written) {
    expect now - since <= 5s + 200ms + tick  // It may have just been closed.
  }

  @write_in_this_tick = none
  @stalled_in_this_tick = false
}

// Linux then won't say whether the file is open for writing.
fn give_to_another_user(path: Path) {
  file_details.chown(path, 7, none)
  main_host().edit_disk(disk => disk.user = 8)
  expect io.is_open_for_writing(path) is none
}

test "however a file is written, its reports are timely and not repeated, and the last is true" (
  stretches: Stretches,
  starts_whole: Bool,
  is_ours: Bool,
) with scenarios {
  while_watching(watching => {
    if not is_ours { give_to_another_user("pub/good") }
    _ = watching.output_after(1s)

    bytes = drifted()
    var operator = Operator {}, file: io.File? = io.open_to_write("pub/good")
    if file is some(open) {
      open.write_at(0, if starts_whole { bytes } else { zeros(9) })
    }

    operator.note_write()
    for stretch in stretches {
      for _ in 0..stretch.repeats {
        if stretch.act is :set_mode {
          if is_ours { file_details.chmod("pub/good", 0o644) }
        } else {
          if stretch.act is :reopen_and_write { file = none }
          open = file.take() else io.open_to_write("pub/good")
          open.add(zeros(1))
          operator.note_write()
          if stretch.act is not :write_and_close { file = open }
        }

        for _ in 0..stretch.gap { operator.read(watching.output_after(tick)) }
      }
    }

    open = file.take() else io.open_to_write("pub/good")
    open.write_at(0, bytes)
    open.close()
    operator.read(watching.output_after(300ms))
    expect operator.last_report == drift("good", changed: ["root"])
  })
}

test "--once prints a line for each file, in the order of their bytes" with scenarios {
  with_good_image(() => {
    write_file("pub/a/b", Build.rearranged.bytes())
    expect run_command("--once base pub") == printing(0, [ok("a/b"), ok("good")])

    write_file("pub/a.img", drifted())
    write_file("pub/Z", Build.repeated.bytes())
    write_file("pub/é", approved())
    expect run_command("--once base pub") == printing(3, [
      malformed("Z", "the section boot is named twice"),
      drift("a.img", changed: ["root"]),
      ok("a/b"),
      ok("good"),
      ok("é"),
    ])
  })
}

test "--once doesn't pass a folder with no files, or one that hides some" with scenarios {
  with_good_image(() => {
    io.make_folders("empty/eu")
    expect run_command("--once base empty") == printing(3, [])

    write_file("pub/eu/image", approved())
    file_details.chmod("pub/eu", 0o200)
    expect run_command("--once base pub") == printing(3, [unchecked("eu", denied), ok("good")])
  })
}

test "--once exits with 1 and 2 as the watcher does" with scenarios {
  with_good_image(() => {
    expect run_command("--once x pub")
      == refusal(2, `can't use the baseline: "x": no such file or folder`)
    expect run_command("--once base x") == refusal(1, `"x": no such file or folder`)
    expect run_command("--once base pub/good") == refusal(1, `"pub/good": it isn't a folder`)

    watching = start_watching("--once base pub")
    watching.process.close_output()
    expect watching.process.wait_for_exit(1s) == 1
  })
}

// Runs a test on --once, which has been waiting for a second for the empty, open file "slow".
fn while_checking_once(scene: fn(edit Watching, take io.File) fails io.Error) {
  with_good_image(() => {
    file = io.open_to_write("pub/slow")
    var watching = start_watching("--once base pub")
    expect watching.output_while_padding(file, 1) == ""
    scene(edit watching, file)
  })
}

test "--once isn't held up by an upload that stalls or never ends" with scenarios {
  while_checking_once((watching, file) => {
    output = match each("stalls", "never ends") {
      "stalls" => watching.output_after(1500ms)
      else => watching.output_while_padding(file, 5)
    }

    expect output == ok("good") + unchecked("slow", still_written)
    expect watching.process.exit_code() == 3
  })
}

test "--once waits for a short upload, and ignores later files and changes" with scenarios {
  while_checking_once((watching, file) => {
    move_in("pub/good", drifted())
    io.make_folders("pub/eu")
    move_in("pub/eu/image", drifted())
    late = io.open_to_write("pub/late")
    expect watching.output_while_padding(file, 2) == ""

    file.write_at(0, approved())
    file.close()
    expect watching.output_after(300ms) == ok("good") + ok("slow")
    expect watching.process.exit_code() == 0
    late.close()
  })
}

test "--once has no line for a file that goes before it's checked" with scenarios {
  while_checking_once((watching, _) => {
    io.rename("pub/slow", "pub/renamed")
    expect watching.output_after(2s) == ok("good")
    expect watching.process.exit_code() == 0
  })
}

test "--once isn't held up by a name that's made again and again" with scenarios {
  while_checking_once((watching, _) => {
    var output = ""
    for _ in 0..5 {
      io.remove("pub/slow")
      output += watching.output_while_padding(io.open_to_write("pub/slow"), 1)
    }

    expect output == ok("good") + unchecked("slow", still_written)
    expect watching.process.exit_code() == 3
  })
}

test "each image is ok if it matches any baseline of its own" with scenarios {
  images = [
    ("approved/any.img", "root=d"),
    ("approved/web/41.img", "boot=a root=a"),
    ("approved/web/42.img", "boot=a root=b"),
    ("approved/db/7.img", "root=c"),
    ("pub/web/eu/b.img", "boot=a root=b"),
    ("pub/db/a.img", "root=c"),
    ("pub/web2/a.img", "root=d"),
  ]

  with_images(images, () => {
    write_file("approved/web/42b.img", packed("root=b boot=a") + zeros(3))
    write_file("pub/web/a.img", packed("root=a boot=a") + zeros(9))
    expect check_once() == printing(0, [
      ok("db/a.img", "db/7.img"),
      ok("web/a.img", "web/41.img"),
      ok("web/eu/b.img", "web/42b.img"),
      ok("web2/a.img", "any.img"),
    ])
  })
}

test "drift is from the closest baseline, or the last of those that tie" with scenarios {
  images = [
    ("approved/web/10.img", "boot=a kernel=a root=a"),
    ("approved/web/9.img", "boot=a kernel=b root=b"),
    ("pub/web/near.img", "kernel=a root=a debug=c"),
    ("pub/web/tie.img", "boot=a kernel=a root=b"),
  ]

  with_images(images, () => {
    expect check_once() == printing(3, [
      drift("web/near.img", "web/10.img", added: ["debug"], removed: ["boot"]),
      drift("web/tie.img", "web/9.img", changed: ["kernel"]),
    ])
  })
}

test "a match in another folder doesn't make an image ok" with scenarios {
  images = [
    ("approved/any.img", "root=d"),
    ("approved/web/41.img", "root=a"),
    ("approved/web/eu/41.img", "root=b"),
    ("approved/db/old/7.img", "root=c"),
    ("pub/web/a.img", "root=d"),
    ("pub/web/eu/a.img", "root=a"),
    ("pub/db/a.img", "root=c"),
  ]

  with_images(images, () => {
    expect check_once() == printing(3, [
      drift("db/a.img", "any.img", changed: ["root"]),
      drift("web/a.img", "web/41.img", changed: ["root"]),
      drift("web/eu/a.img", "web/eu/41.img", changed: ["root"]),
    ])
  })
}

test "an unusable file is named, and keeps the folder above from applying" with scenarios {
  images = [
    ("approved/boot.img", "boot=a"),
    ("approved/web/twice.img", "boot=a boot=a"),
    ("pub/a.img", "boot=a"),
    ("pub/web/a.img", "boot=a"),
    ("pub/web/twice.img", "boot=a boot=a"),
  ]

  with_images(images, () => {
    expect check_once() == printing(
      3,
      [
        ok("a.img", "boot.img"),
        unchecked("web/a.img", no_baseline),
        malformed("web/twice.img", "the section boot is named twice"),
      ],
      stderr: unusable("web/twice.img", "the section boot is named twice"),
    )
  })
}

test "an unusable file doesn't spoil the others in its folder" with scenarios {
  with_images([("approved/web/41.img", "root=a"), ("pub/web/a.img", "root=a")], () => {
    write_file("approved/web/README", "Approved web images, by version.\n")
    file_details.make_symlink("41.img", "approved/web/latest")
    expect check_once() == printing(
      0,
      [ok("web/a.img", "web/41.img")],
      stderr: unusable("web/README", "it isn't a fleet image")
        + unusable("web/latest", "it isn't a regular file"),
    )
  })
}

test "with no baseline above it, a sound image is unchecked, and another is malformed"
    with scenarios {
  images = [("approved/web/41.img", "root=a"), ("pub/a.img", "root=a"), ("pub/db/a.img", "root=a")]
  with_images(images, () => {
    write_file("pub/db/a.txt", "These are the db images.\n")
    expect check_once() == printing(3, [
      unchecked("a.img", no_baseline),
      unchecked("db/a.img", no_baseline),
      malformed("db/a.txt", "it isn't a fleet image"),
    ])
  })
}

test "an approved folder that can't be read approves nothing" with scenarios {
  images = [
    ("approved/any", "root=a"),
    ("approved/web/eu/1", "root=a"),
    ("pub/web/a", "root=a"),
    ("pub/web/eu/a", "root=a"),
    ("pub/web/eu/west/a", "root=a"),
  ]

  with_images(images, () => {
    file_details.chmod("approved/web/eu", 0o200)
    expect check_once() == printing(
      3,
      [
        ok("web/a", "any"),
        unchecked("web/eu/a", no_baseline),
        unchecked("web/eu/west/a", no_baseline),
      ],
      stderr: unusable("web/eu", denied),
    )

    file_details.chmod("approved", 0o200)
    expect check_once() == refusal(2, `can't use the baseline: "approved": access is denied`)
  })
}

test "neither folder may be inside the other, even by way of a link" with scenarios {
  images = [("pub/approved/41.img", "root=a"), ("pub/a.img", "root=a"), ("pub2/a.img", "root=a")]
  with_images(images, () => {
    file_details.make_symlink("pub/approved", "link")
    folders = each("pub/approved ./pub", "pub pub/approved", "pub pub/", "link pub", "pub link")
    expect run_command(each("", "--once ") + folders) == refusal(
      2,
      "can't use the baseline: the two folders are the same, or one is inside the other",
    )

    expect run_command("--once pub pub2").exit_code == 0
    expect run_command("--once pub/a.img pub").exit_code == 0
    expect run_command("pub gone") == refusal(1, `"gone": no such file or folder`)
  })
}

test "the first report waits for an approved file's upload, but not for ever" with scenarios {
  with_images([("approved/any", "root=b"), ("pub/web/a", "root=a")], () => {
    io.make_folders("approved/web")
    file = io.open_to_write("approved/web/1")
    var watching = start_watching("approved pub")
    expect watching.output_while_padding(file, 4) == ""
    if each(true, false) {
      file.write_at(0, packed("root=a"))
      file.close()
      expect watching.output_after(300ms) == ok("web/a", "web/1")
    } else {
      expect watching.output_while_padding(file, 2) == unchecked("web/a", no_baseline)
      expect watching.process.stderr() == unusable("web/1", still_written)
    }
  })
}

// Runs a test on a watcher that has reported on these images.
fn while_approving(scene: fn(edit Watching) fails io.Error) {
  images = [
    ("approved/any", "root=any"),
    ("approved/web/41", "root=41"),
    ("pub/db/a", "root=any"),
    ("pub/web/new", "root=42"),
    ("pub/web/old", "root=41"),
  ]

  with_images(images, () => {
    var watching = start_watching("approved pub")
    expect watching.output_after(1s)
      == ok("db/a", "any") + drift("web/new", "web/41", changed: ["root"]) + ok("web/old", "web/41")
    scene(edit watching)
  })
}

test "an approval gets a new line for just the images whose line differs, unread" with scenarios {
  while_approving(watching => {
    parsed = Parsers.parse.calls.size
    copy_over("approved/web/42", packed("root=42"))
    expect watching.output_after(500ms) == ok("web/new", "web/42")
    expect Parsers.parse.calls.size == parsed + 1

    copy_over("approved/web/40", packed("root=41"))
    expect watching.output_after(1m) == ""

    copy_over("approved/web/42", packed("root=43"))
    expect watching.output_after(500ms) == drift("web/new", "web/42", changed: ["root"])

    io.make_folders("approved/db")
    copy_over("approved/db/README", "Nothing is approved yet.")
    expect watching.output_after(500ms) == unchecked("db/a", no_baseline)
    expect watching.output_after(5m) == ""
    expect watching.process.stderr() == unusable("db/README", "it isn't a fleet image")
  })
}

test "quickly copying over an approved file causes no lines in between" with scenarios {
  while_approving(watching => {
    copy_over("approved/web/41", packed("root=41"), taking: each(0s, 300ms, 1900ms))
    expect watching.output_after(1m) == "" and watching.process.stderr() == ""
  })
}

test "an approved file that keeps being written is unusable after 5 s" with scenarios {
  while_approving(watching => {
    file = io.open_to_write("approved/web/41")
    expect watching.output_while_padding(file, 4) == ""
    expect watching.output_while_padding(file, 2)
      == unchecked("web/new", no_baseline) + unchecked("web/old", no_baseline)

    // It holds up no other approval, even if the whole folder has to be read again.
    lose_events()
    expect watching.output_while_padding(file, 40) == ""
    copy_over("approved/any", packed("root=other"))
    expect watching.output_while_padding(file, 1) == drift("db/a", "any", changed: ["root"])

    file.close()
    expect watching.output_after(500ms)
      == drift("web/new", "web/41", changed: ["root"]) + ok("web/old", "web/41")
    expect watching.process.stderr() == unusable("web/41", still_written)
  })
}

test "an approval gets no line for an image that has gone" with scenarios {
  while_approving(watching => {
    if each(true, false) { io.remove("pub/web/new") } else { io.rename("pub/web", "aside") }
    copy_over("approved/web/42", packed("root=42"))
    expect watching.output_after(5m) == ""
  })
}

test "an image that's being written waits for its own verdict, whatever is approved"
    with scenarios {
  while_approving(watching => {
    file = io.open_to_write("pub/web/new")
    seconds = each(1, 9)
    meanwhile = if seconds > 5 { unchecked("web/new", still_written) } else { "" }
    expect watching.output_while_padding(file, seconds) == meanwhile

    copy_over("approved/web/42", packed("root=42"))
    expect watching.output_while_padding(file, 2) == ""
    file.close()
    expect watching.output_after(5m) == ok("web/new", "web/42")
  })
}

test "an image that was altered with no event isn't approved for what it was" with scenarios {
  while_approving(watching => {
    write_with_no_event("pub/web/new", packed("root=43"))
    copy_over("approved/web/42", packed("root=42"))
    expect watching.output_after(5m) == drift("web/new", "web/42", changed: ["root"])
  })
}

test "it stops if the approved folder goes away" with scenarios {
  while_approving(watching => {
    if each(true, false) { io.remove_tree("approved") } else { io.rename("approved", "aside") }
    expect watching.process.wait_for_exit(1s) == 1 and watching.output_after(0s) == ""
    expect watching.process.stderr() == complaint("the approved folder was removed or moved")
  })
}

test "--once prints nothing if the approved folder goes while it waits" with scenarios {
  with_images([("approved/any", "root=a"), ("pub/a", "root=a")], () => {
    file = io.open_to_write("pub/slow")
    var watching = start_watching("--once approved pub")
    expect watching.output_while_padding(file, 1) == ""
    io.rename("approved", "aside")
    expect watching.output_after(1s) == "" and watching.process.exit_code() == 1
  })
}

test "a withdrawal falls back on the other baselines, and then on the folder above" with scenarios {
  while_approving(watching => {
    copy_over("approved/web/42", packed("root=42"))
    expect watching.output_after(1s) == ok("web/new", "web/42")

    io.remove("approved/web/41")
    expect watching.output_after(500ms) == drift("web/old", "web/42", changed: ["root"])

    match each("remove", "rename", "remove its folder", "rename its folder") {
      "remove" => io.remove("approved/web/42")
      "rename" => io.rename("approved/web/42", "aside")
      "remove its folder" => io.remove_tree("approved/web")
      else => io.rename("approved/web", "aside")
    }

    expect watching.output_after(500ms)
      == drift("web/new", "any", changed: ["root"]) + drift("web/old", "any", changed: ["root"])

    io.remove("approved/any")
    expect watching.output_after(1s)
      == unchecked("db/a", no_baseline)
        + unchecked("web/new", no_baseline)
        + unchecked("web/old", no_baseline)
    expect watching.output_after(5m) == ""
  })
}

test "replacing or renaming what's approved causes no lines in between" with scenarios {
  while_approving(watching => {
    io.remove("approved/web/41")
    _ = tasks.sleep(100ms)
    copy_over("approved/web/41", packed("root=41"), taking: each(0s, 1s))
    expect watching.output_after(1m) == ""

    io.make_folders("staged")
    io.save("staged/41", packed("root=41"))
    io.rename("approved/web", "aside")
    _ = tasks.sleep(100ms)
    io.rename("staged", "approved/web")
    expect watching.output_after(1m) == ""

    io.rename("approved/web/41", "approved/web/40")
    expect watching.output_after(1m)
      == drift("web/new", "web/40", changed: ["root"]) + ok("web/old", "web/40")
  })
}

test "a withdrawal with no event is noticed by the sweep" with scenarios {
  while_approving(watching => {
    remove_with_no_event("approved/web/41")
    expect watching.output_after(25s) == ""
    expect watching.output_after(8s)
      == drift("web/new", "any", changed: ["root"]) + drift("web/old", "any", changed: ["root"])
  })
}

test "an approved folder that closes and opens again never lets the one above apply"
    with scenarios {
  while_approving(watching => {
    io.make_folders("staged/eu")
    io.save("staged/eu/1", packed("root=1"))
    file_details.chmod("staged", 0o200)
    io.rename("staged", "approved/db")
    file_details.chmod("approved/web", 0o200)
    expect watching.output_after(5m)
      == unchecked("db/a", no_baseline)
        + unchecked("web/new", no_baseline)
        + unchecked("web/old", no_baseline)

    io.make_folders("pub/db/eu")
    io.save("pub/db/eu/a", packed("root=any"))
    expect watching.output_after(1s) == unchecked("db/eu/a", no_baseline)

    file_details.chmod("approved/db", 0o755)
    expect watching.output_after(1s)
      == ok("db/a", "any") + drift("db/eu/a", "db/eu/1", changed: ["root"])
    file_details.chmod("approved/web", 0o755)
    expect watching.output_after(1s)
      == drift("web/new", "web/41", changed: ["root"]) + ok("web/old", "web/41")
    expect watching.output_after(5m) == ""
  })
}

test "an image that can't be looked at when its baseline goes doesn't stay ok" with scenarios {
  while_approving(watching => {
    main_host().edit_disk(disk => disk.denied = ["pub/db"])
    io.remove("approved/any")
    _ = watching.output_after(each(1s, 1m))
    main_host().edit_disk(disk => disk.denied = [])
    expect last_line_on("db/a", watching.output_after(1m)) == unchecked("db/a", no_baseline)
  })
}

test "approving an image by a hard link to it takes effect at once, as does undoing that"
    with scenarios {
  while_approving(watching => {
    file_details.make_hard_link("pub/web/new", "approved/web/42")
    expect watching.output_after(3s) == ok("web/new", "web/42")
    io.remove("approved/web/42")
    expect watching.output_after(1s) == drift("web/new", "web/41", changed: ["root"])
  })
}

test "the folder above doesn't apply while a withdrawn file's successor arrives" with scenarios {
  while_approving(watching => {
    copy_over("pub/web/old", packed("root=any"))
    expect watching.output_after(1s) == drift("web/old", "web/41", changed: ["root"])

    io.remove("approved/web/41")
    copy_over("approved/web/42", packed("root=42"), taking: 1s)
    expect watching.output_after(0s)
      == unchecked("web/new", no_baseline) + unchecked("web/old", no_baseline)
    expect watching.output_after(1m)
      == ok("web/new", "web/42") + drift("web/old", "web/42", changed: ["root"])
  })
}

type Files = List<(Spot, Build)> where it.size <= 8
type PromptMoves = List<PromptMove> where it.size <= 4
type Shifts = List<(PromptMoves, PromptMoves)> where it.size <= 2

// Runs a test on a watcher that has given each of the published files its true line.
fn with_files(
  naming: Naming,
  approved: Files,
  published: Files,
  scene: fn(edit Watching) fails io.Error,
) {
  with_images([], () => {
    for (spot, build) in approved { write_file("approved/{spot.name()}", build.bytes()) }
    for (spot, build) in published { write_file("pub/{spot.name()}", build.bytes()) }
    var watching = start_watching("{naming.options} approved pub")
    expect in_any_order(watching.output_after(3s)) == modeled_lines(naming).sorted()
    scene(edit watching)
  })
}

test "each change to what's approved gets exactly the lines that differ" (
  naming: Naming,
  approved: Files,
  published: Files,
  moves: PromptMoves,
) with scenarios {
  with_files(naming, approved, published, watching => {
    for move in moves {
      before = modeled_lines(naming)
      move.run(:approved)
      differing = modeled_lines(naming).filter(line => not before.has(line))
      expect in_any_order(watching.output_after(1s)) == differing.sorted()
    }

    expect watching.output_after(1m) == ""
  })
}

test "after both folders change at once, each last report is true, and is what --once prints" (
  naming: Naming,
  approved: Files,
  published: Files,
  shifts: Shifts,
) with scenarios {
  with_files(naming, approved, published, watching => {
    for (approving, publishing) in shifts {
      _ = tasks.all(
        () => for move in approving { move.run(:approved) },
        () => for move in publishing { move.run(:published) },
      )

      wait(3s)
      last_reports = all_spots()
        .filter(spot => build_at(:published, spot.name()) is not none)
        .filter_map(spot => last_line_on(spot.name(), watching.process.stdout()))
      expect last_reports == modeled_lines(naming)
    }

    expected = modeled_lines(naming)
    passes = expected.size > 0 and expected.all(line => has_status(line, "ok"))
    once = run_command("--once {naming.options} approved pub")
    expect once.stdout == expected.join("") and once.exit_code == if passes { 0 } else { 3 }
  })
}

test "whatever fails, no image is ok by the wrong baseline, and a withdrawal tells in the end"
    with scenarios {
  with_images(
    [("approved/any", "root=1"), ("approved/web/1", "root=1"), ("pub/web/a", "root=1")],
    () => {
      var watching = start_watching("approved pub")
      expect watching.output_after(1s) == ok("web/a", "web/1")
      copy_over("approved/web/2", packed("root=2"))
      io.remove("approved/web/1")

      // Nothing starts the watcher again, so a fault that kills it would leave nothing to look at.
      simulate(except: [:crash, :power_loss], () => wait(1s))

      reports = lines_of(watching.output_after(15m))
      verdicts = reports.filter(line => not has_status(line, "unchecked"))
      expect verdicts.all(line => line == drift("web/a", "web/2", changed: ["root"]))
      match watching.process.exit_code() {
        none => {
          expect reports.last() == drift("web/a", "web/2", changed: ["root"])
        }
        some(exit_code) => {
          expect exit_code == 1
          expect ["approved", "pub", "standard output"].any(culprit => {
            watching.process.stderr()
              .ends_with(complaint("\"{culprit}\": the system reported an error"))
          })
        }
      }
    },
  )
}

test "renaming one approved file over another causes no lines in between" with scenarios {
  while_approving(watching => {
    copy_over("approved/web/40", packed("root=42"))
    expect watching.output_after(1s) == ok("web/new", "web/40")
    io.rename("approved/web/41", "approved/web/40")
    expect watching.output_after(1m)
      == drift("web/new", "web/40", changed: ["root"]) + ok("web/old", "web/40")
  })
}

fn check_renaming(options: Str = "--rename rootfs=root") -> CommandResult {
  run_command("--once {options} base pub")
}

test "a section's old name matches its new one, in the image or in the baseline" with scenarios {
  images = [
    ("base", each("boot=a root=b", "boot=a rootfs=b")),
    ("pub/new.img", "root=b boot=a"),
    ("pub/old.img", "rootfs=b boot=a"),
  ]

  with_images(images, () => {
    expect check_renaming() == printing(0, [ok("new.img"), ok("old.img")])
    expect read_file_bytes("pub/old.img") == packed("rootfs=b boot=a")
  })
}

test "without --rename, the two names are different sections" with scenarios {
  images = [("base", "root=b"), ("pub/both", "root=b rootfs=b"), ("pub/old", "rootfs=b")]
  with_images(images, () => {
    expect run_command("--once base pub") == printing(3, [
      drift("both", added: ["rootfs"]),
      drift("old", added: ["rootfs"], removed: ["root"]),
    ])
  })
}

test "drift gives the new names, and is sorted by them" with scenarios {
  images = [
    ("base", each("boot=a root=b", "boot=a rootfs=b")),
    ("pub/capital.img", "boot=a Rootfs=b"),
    ("pub/changed.img", "boot=a rootfs=c"),
    ("pub/less.img", "boot=a"),
    ("pub/longer.img", "boot=a rootfs2=b"),
    ("pub/more.img", "boot=a rootfs=b initrd=c kernel=d"),
  ]

  with_images(images, () => {
    expect run_command("--rename rootfs=root --rename initrd=ramdisk --once base pub")
      == printing(3, [
        drift("capital.img", added: ["Rootfs"], removed: ["root"]),
        drift("changed.img", changed: ["root"]),
        drift("less.img", removed: ["root"]),
        drift("longer.img", added: ["rootfs2"], removed: ["root"]),
        drift("more.img", added: ["kernel", "ramdisk"]),
      ])
  })
}

test "the closest baseline is chosen after renaming" with scenarios {
  images = [
    ("approved/web/41.img", "boot=a root=b"),
    ("approved/web/42.img", "boot=a rootfs=c"),
    ("pub/web/a.img", "boot=a rootfs=b"),
    ("pub/web/b.img", "boot=a system=c"),
    ("pub/web/c.img", "boot=a root=d"),
  ]

  with_images(images, () => {
    expect run_command("--once --rename rootfs=root --rename system=root approved pub")
      == printing(3, [
        ok("web/a.img", "web/41.img"),
        ok("web/b.img", "web/42.img"),
        drift("web/c.img", "web/42.img", changed: ["root"]),
      ])
  })
}

test "a name may have an =, a space or a leading dash" with scenarios {
  with_images([("base", "boot=a"), ("pub/a.img", "boot=a rootfs=b")], () => {
    expect check_renaming("--rename rootfs=root=a")
      == printing(3, [drift("a.img", added: ["root=a"])])

    write_file("pub/a.img", image([("-old boot", "a")]))
    expect check_renaming("--rename '-old boot=boot'") == printing(0, [ok("a.img")])

    write_file("pub/a.img", packed("-old=a"))
    expect check_renaming("--rename -old=boot") == printing(0, [ok("a.img")])
  })
}

test "a --rename that can't be used is refused before any report" with scenarios {
  too_long = "rootfs=" + "r".repeat(32)
  (options, message) = each<(Text, Text)>(
    ("--rename rootfs", `"rootfs" isn't OLD=NEW`),
    (
      "--rename {too_long}",
      "each side of \"{too_long}\" has to be 1 to 31 printable ASCII characters",
    ),
    ("--rename rootfs=root --rename rootfs=system", `the old name "rootfs" is given twice`),
    ("--rename rootfs=root --rename rootfs=root", `the old name "rootfs" is given twice`),
    ("--rename rootfs=root --rename system=rootfs", `"rootfs" is both an old name and a new one`),
  )

  with_images([("base", "root=a"), ("approved/any", "root=a"), ("pub/a.img", "root=a")], () => {
    expect run_command("{each("", "--once ")}{options} {each("base", "approved")} pub")
      == refusal(2, "can't use --rename: {message}")
  })
}

test "the help describes --rename, and a forgotten value is an error that names it" with scenarios {
  with_good_image(() => {
    expect run_command("--help").stdout.contains("--rename OLD=NEW")

    forgotten =
      run_command(each("--rename base pub", "--rename --once base pub", "base pub --rename"))
    expect forgotten.exit_code == 2
      and forgotten.stdout == ""
      and forgotten.stderr.contains("rename")
  })
}

test "a file with two names for one section is malformed, even if they agree" with scenarios {
  both = each("root=a rootfs=a", "rootfs=a root=b", "rootfs=b root=a", "rootfs=a system=a")
  reason = "the section root is named twice"
  images = [
    ("base", "root=a"),
    ("approved/any", "root=a"),
    ("approved/web/both", both),
    ("pub/both", both),
    ("pub/web/a", "root=a"),
  ]

  with_images(images, () => {
    options = "--rename rootfs=root --rename system=root"
    expect check_renaming(options) == printing(3, [malformed("both", reason), ok("web/a")])

    // So it can't be a baseline.
    expect run_command("{options} pub/both pub") == refusal(2, "can't use the baseline: {reason}")
    expect run_command("--once {options} approved pub") == printing(
      3,
      [malformed("both", reason), unchecked("web/a", no_baseline)],
      stderr: unusable("web/both", reason),
    )
  })
}

test "a file that's malformed without --rename gets the same line with it" with scenarios {
  images = [
    ("base", "boot=a rootfs=b"),
    ("pub/old twice", "root=a rootfs=a rootfs=a"),
    ("pub/other twice", "root=a rootfs=a boot=a boot=a"),
  ]

  with_images(images, () => {
    var spoiled = packed(each("boot=a rootfs=b", "root=a rootfs=b"))
    write_file("pub/stray", concat([spoiled, "x"]))
    spoiled[spoiled.size - 1] = 'x'
    write_file("pub/spoiled", spoiled)
    expect check_renaming(each("", "--rename rootfs=root")) == printing(3, [
      malformed("old twice", "the section rootfs is named twice"),
      malformed("other twice", "the section boot is named twice"),
      malformed("spoiled", "the section rootfs doesn't match its digest"),
      malformed("stray", "byte 174 is in no section, and isn't zero"),
    ])
  })
}

test "images and baselines that arrive later are renamed too" with scenarios {
  with_images([("base", "rootfs=41"), ("approved/41", "rootfs=41")], () => {
    var single = start_watching("--rename rootfs=root base pub")
    var folder = start_watching("--rename rootfs=root approved pub")
    wait(1s)
    copy_over("pub/a", packed("root=41"))
    copy_over("pub/b", packed("rootfs=42"))
    expect single.output_after(1s) == ok("a") + drift("b", changed: ["root"])
    expect folder.output_after(0s) == ok("a", "41") + drift("b", "41", changed: ["root"])

    copy_over("approved/42", packed(each("root=42", "rootfs=42")))
    expect folder.output_after(1s) == ok("b", "42")

    // A baseline that only changes to the other name changes no line.
    copy_over("approved/41", packed("root=41"))
    expect folder.output_after(1m) == ""
  })
}

test "--once doesn't pass a folder that's swapped while it reads"
    with scenarios, Parsers = SlowParsers {} {
  images = [
    ("base", "root=a"),
    ("pub/web-41", "root=b"),
    ("new/a", "root=a"),
    ("new/web-42", "root=b"),
  ]
  with_images(images, () => {
    write_file("pub/a", taking(2s, packed("root=a")))
    watching = start_watching("--once base pub")
    wait(500ms)
    io.rename("pub", "old")
    io.rename("new", "pub")
    expect watching.process.wait_for_exit(1m) == 1
    expect watching.process.stdout() == ""
      and watching.process.stderr() == complaint("the published folder was removed or moved")
  })
}

// The ways that "site/current", a link to "release", can come to lead elsewhere.
type Upheaval = swap | remove | remove_and_remake | repoint | replace_parent | put_a_file_there

fn Upheaval.run(self, site: Path) {
  match self {
    :swap | :put_a_file_there => io.rename("{site}/release", "{site}/old")
    :remove | :remove_and_remake => io.remove_tree("{site}/release")
    :repoint => {
      file_details.make_symlink("next", "{site}/link")
      io.rename("{site}/link", "{site}/current")
    }
    :replace_parent => io.rename(site, "retired")
  }

  match self {
    :remove => {}
    :put_a_file_there => io.save("{site}/release", "")
    :repoint => fill_release("{site}/next")
    :swap | :remove_and_remake => fill_release("{site}/release")
    :replace_parent => make_site(site)
  }
}

// Its one image takes a second to check.
fn fill_release(folder: Path) {
  io.make_folders(folder)
  io.save("{folder}/a", taking(1s, packed("root=a")))
}

fn make_site(site: Path) {
  fill_release("{site}/release")
  file_details.make_symlink("release", "{site}/current")
}

test "however and whenever a top folder goes, --once prints nothing and exits with 1"
    with scenarios, Parsers = SlowParsers {} {
  (baseline, side) = each(
    ("approved/current", Side.approved),
    ("approved/current", Side.published),
    ("approved/current/a", Side.published),
  )

  with_images([], () => {
    for site in Side.all { make_site("./{site.top}") }
    expect run_command("--once {baseline} pub/current").exit_code == 0

    watching = start_watching("--once {baseline} pub/current")
    wait(each(500ms, 1500ms))  // It's reading the baseline, or the image.
    each(Upheaval.all).run("./{side.top}")
    expect watching.process.wait_for_exit(1m) == 1 and watching.process.stdout() == ""
  })
}

// Runs a test on a machine where "approved/db/1" takes 2 s to read, and "pub/web/a" only matches a
// file above its own "approved/web/41". With a subfolder, such as "eu/", all three are in that.
fn with_slow_approval(subfolder: Str, scene: fn() fails io.Error) {
  with_images([("approved/any", "root=any")], () => {
    write_file("approved/db/{subfolder}1", taking(2s, packed("root=db")))
    write_file("approved/web/{subfolder}41", packed("root=41"))
    write_file("pub/web/{subfolder}a", packed("root=any"))
    scene()
  })
}

fn start_approving(is_once: Bool) -> Watching {
  start_watching(if is_once { "--once approved pub" } else { "approved pub" })
}

test "an approved file's successor applies, if it comes during the first reading"
    with scenarios, Parsers = SlowParsers {} {
  with_slow_approval("", () => {
    is_once = each(true, false)
    var watching = start_approving(is_once)
    wait(500ms)
    match each("rename", "copy", "swap") {
      "rename" => io.rename("approved/web/41", "approved/web/42")
      "copy" => {
        copy_over("approved/web/42", packed("root=42"))
        io.remove("approved/web/41")
      }
      else => {
        write_file("staged/42", packed("root=42"))
        io.rename("approved/web", "aside")
        io.rename("staged", "approved/web")
      }
    }

    expect watching.output_after(1m) == drift("web/a", "web/42", changed: ["root"])
    expect watching.process.exit_code() == if is_once { 3 } else { none }
  })
}

test "an approved file's successor applies, if it's renamed while a large one is read"
    with scenarios, Parsers = SlowParsers {} {
  with_slow_approval("", () => {
    var watching = start_watching("approved pub")
    expect watching.output_after(3s) == drift("web/a", "web/41", changed: ["root"])

    copy_over("approved/db/0", packed("root=db"))
    copy_over("approved/db/2", taking(2s, packed("root=db")))
    copy_over("approved/web/42.tmp", packed("root=42"))
    io.remove("approved/web/41")
    wait(1s)
    io.rename("approved/web/42.tmp", "approved/web/42")
    expect watching.output_after(1m) == drift("web/a", "web/42", changed: ["root"])
  })
}

// None of these leaves "approved/web/eu" without a file, even for a moment.
type Shuffle =
  | rename
  | rename_with_no_event
  | copy_and_remove(Pause)
  | remove_while_copying(Pause)
  | exchange_the_folder
  | exchange_its_parent
  | approve_a_large_file
  | lose_events

type Shuffles = List<(Shuffle, Ticks)> where it.size <= 5

// The folder's one file is named by its number, which this moves on.
fn Shuffle.run(self, edit number: Int) {
  (current, next) = ("approved/web/eu/{number}", "approved/web/eu/{number + 1}")
  (from, to) = (system.any_path(current), system.any_path(next))
  bytes = packed("root=own")
  match self {
    :rename => io.rename(from, to)
    :rename_with_no_event => main_host().edit_disk(disk => {
      disk.write_file(next, bytes)
      _ = disk.files.swap_remove(current)
    })
    :copy_and_remove(pause) => {
      copy_over(to, bytes, taking: pause.time)
      io.remove(from)
    }
    :remove_while_copying(pause) => {
      file = io.open_to_write(to)
      io.remove(from)
      _ = tasks.sleep(pause.time)
      file.add(bytes)
      file.close()
    }
    :exchange_the_folder | :exchange_its_parent => {
      io.remove_tree("staged")
      io.make_folders("staged/eu")
      io.save("staged/eu/{number + 1}", bytes)
      (staged, folder) = if self is :exchange_the_folder {
        ("staged/eu", "approved/web/eu")
      } else {
        ("staged", "approved/web")
      }

      expect io.swap(system.any_path(staged), system.any_path(folder))
    }
    :approve_a_large_file => copy_over("approved/db/eu/1", taking(2s, bytes))
    :lose_events => lose_events()
  }

  if self is not (:approve_a_large_file | :lose_events) { number += 1 }
}

fn expect_only_its_own_baselines(watching: Watching, newest: Int) {
  allowed =
    List.filled_by(newest + 1, number => drift("web/eu/a", "web/eu/{number}", changed: ["root"]))
  for line in lines_of(watching.process.stdout()) {
    expect allowed.has(line) or line == unchecked("web/eu/a", no_baseline)
  }
}

test "an approved folder that has a file throughout never lets the one above apply" (
  shuffles: Shuffles,
  is_once: Bool,
) with scenarios, Parsers = SlowParsers {} {
  with_slow_approval("eu/", () => {
    watching = start_approving(is_once)
    wait(100ms)
    var number = 41
    for (shuffle, gap) in shuffles {
      if watching.process.exit_code() is not none { break }
      shuffle.run(edit number)
      wait(tick * gap)
    }

    wait(40s)
    expect_only_its_own_baselines(watching, number)
    last = lines_of(watching.process.stdout()).pop() else ""
    if is_once {
      expect watching.process.exit_code() == 3 and has_status(last, "drift")
    } else {
      expect last == drift("web/eu/a", "web/eu/{number}", changed: ["root"])
    }
  })
}

test "an approved folder that never holds still approves nothing more, and --once ends"
    with scenarios, Parsers = SlowParsers {} {
  is_once = each(true, false)
  shuffle = each(
    Shuffle.rename,
    :rename_with_no_event,
    :exchange_its_parent,
    :remove_while_copying(:settling),
  )
  with_slow_approval("eu/", () => {
    watching = start_approving(is_once)
    wait(100ms)
    var number = 41, gap = each(0ms, 50ms, 300ms)
    if shuffle is not :remove_while_copying(_) { gap += 100ms }
    end = Clock.monotonic() + if is_once { 15s } else { 40s }
    while Clock.monotonic() < end {
      shuffle.run(edit number)
      wait(gap)
    }

    expect_only_its_own_baselines(watching, number)
    expect watching.process.stdout() != ""
    expect watching.process.exit_code() == if is_once { 3 } else { none }
  })
}

// Clearing out many approvals at once can make the system drop events.
test "if events are lost, a withdrawal doesn't wait for the unchanged approvals"
    with scenarios, Parsers = SlowParsers {} {
  with_slow_approval("", () => {
    for number in 2..10 {
      write_file("approved/db/{number}", taking(2s, packed("root=db")))
    }

    var watching = start_watching("approved pub")
    expect watching.output_after(20s) == drift("web/a", "web/41", changed: ["root"])

    is_removed = each(true, false)
    main_host().edit_disk(disk => {
      disk.write_file("approved/web/41", "Withdrawn.")
      if is_removed { _ = disk.files.swap_remove("approved/web/41") }
    })

    lose_events()
    io.make_folders("approved/nudge")
    line = if is_removed { ok("web/a", "any") } else { unchecked("web/a", no_baseline) }
    expect watching.output_after(3s) == line
  })
}

// Moves in a folder of images, each of which takes that long to check.
fn publish_queue(count: Int, time: Duration) {
  for number in 0..count { write_file("staged/{number}", taking(time, approved())) }
  io.rename("staged", "pub/new")
}

test "an image that keeps being written doesn't stay ok behind a queue of new ones"
    with scenarios, Parsers = SlowParsers {} {
  while_watching(watching => {
    publish_queue(100, 150ms)
    wait(1s)
    file = io.open_to_write("pub/good")
    expect lines_on("good", watching.output_while_padding(file, 6))
      == [unchecked("good", still_written)]
  })
}

test "an image that's replaced just after the start doesn't wait for the others' first reports"
    with scenarios, Parsers = SlowParsers {} {
  with_good_image(() => {
    publish_queue(100, 150ms)
    var watching = start_watching("base pub")
    expect watching.output_after(100ms) == ok("good")
    move_in("pub/good", drifted())
    expect lines_on("good", watching.output_after(1s)) == [drift("good", changed: ["root"])]
  })
}

// How long after it the line is due, if the watcher has nothing else to do.
table Tampering   | usual_time: Duration {
  replace         | 200ms
  rewrite         | 200ms
  remove_first    | 200ms
  make_unreadable | 0s
  keep_writing    | 5s
  lose_its_events | 2s
  raise_no_event  | 32s
}

// Returns the line that it should get.
fn Tampering.run(self, name: Str) -> Text {
  (path, bytes) = (system.any_path("pub/{name}"), drifted())
  match self {
    :replace | :remove_first => {
      if self is :remove_first {
        io.remove(path)
        wait(31s)
      }

      move_in(path, bytes)
    }
    :rewrite => copy_over(path, bytes)
    :make_unreadable => {
      file_details.chmod(path, 0o200)
      return unchecked(name, denied)
    }
    :keep_writing => return unchecked(name, still_written)
    :lose_its_events | :raise_no_event => {
      write_with_no_event("pub/{name}", bytes)
      if self is :lose_its_events {
        lose_events()
        io.make_folders("pub/nudge")
      }
    }
  }

  drift(name, changed: ["root"])
}

test "a queue of new images only delays another's line by the check that's under way" (delay: Ticks)
    with scenarios, Parsers = SlowParsers {} {
  (count, check_time) = each((100, 900ms), (12, 10s))
  tampering = each(Tampering.all)
  name = "old/eu/image"
  while_watching(watching => {
    io.make_folders("pub/old/eu")
    io.save("pub/old/eu/image", approved())
    expect watching.output_after(1s) == ok(name)
    publish_queue(count, check_time)
    wait(300ms + tick * delay)

    line = tampering.run(name)
    upload: io.File? = if tampering is :keep_writing {
      io.open_to_write("pub/old/eu/image")
    } else {
      none
    }

    // One check can delay noticing the change. If it's brief, another may start before the line is
    // due.
    limit = tampering.usual_time + check_time + min(check_time, tampering.usual_time) + 300ms
    end = Clock.monotonic() + limit
    var output = ""
    while Clock.monotonic() < end and lines_on(name, output).is_empty() {
      if upload is some(file) { file.add(zeros(1)) }
      output += watching.output_after(min(1s, end - Clock.monotonic()))
    }

    expect lines_on(name, output) == [line]
  })
}

test "each new image gets its turn, once, however often another changes"
    with scenarios, Parsers = SlowParsers {} {
  (check_time, gap) = (each(150ms, 2s), each(100ms, 1s))
  changed = taking(each(1ms, 3s), approved())
  while_watching(watching => {
    publish_queue(10, check_time)
    end = Clock.monotonic() + 1m
    while Clock.monotonic() < end {
      move_in("pub/good", changed)
      wait(gap)
    }

    output = watching.output_after(0s)
    for number in 0..10 {
      expect lines_on("new/{number}", output) == [ok("new/{number}")]
    }
  })
}

test "only a file directly in an approved folder keeps the one above from applying" with scenarios {
  images = [
    ("approved/generic.img", "root=a"),
    ("approved/db/1.img", "root=c"),
    ("approved/web/eu/42.img", "root=b"),
    ("pub/web/a.img", "root=a"),
  ]

  with_images(images, () => {
    expect check_once() == printing(0, [ok("web/a.img", "generic.img")])

    io.rename("approved/web/eu/42.img", "approved/web/42.img")
    write_file("pub/web/b.img", packed("root=b"))
    expect check_once() == printing(3, [
      drift("web/a.img", "web/42.img", changed: ["root"]),
      ok("web/b.img", "web/42.img"),
    ])
  })
}

test "--once checks top folders that stay in place, however they're written" with scenarios {
  with_images(
    [("base", "root=a"), ("approved/web/41.img", "root=b"), ("pub/web/a.img", "root=b")],
    () => {
      expect run_command("--once approved/. ./pub/web/..")
        == printing(0, [ok("web/a.img", "web/41.img")])

      write_file("pub/a.img", packed("root=a") + zeros(64))
      expect run_command("--once base pub")
        == printing(3, [ok("a.img"), drift("web/a.img", changed: ["root"])])
    },
  )
}

test "each host has its own approvals, and one without any has none of its neighbors'"
    with scenarios {
  images = [
    ("approved/web/40.img", "root=a"),
    ("approved/hosts/h0/0.img", "root=b"),
    ("approved/hosts/h1/0.img", "root=b"),
    ("pub/web/a.img", "root=b"),
    ("pub/hosts/h1/a.img", "root=b"),
    ("pub/hosts/h2/a.img", "root=b"),
  ]

  with_images(images, () => {
    expect check_once() == printing(3, [
      ok("hosts/h1/a.img", "hosts/h1/0.img"),
      unchecked("hosts/h2/a.img", no_baseline),
      drift("web/a.img", "web/40.img", changed: ["root"]),
    ])
  })
}

test "each way to break the format has its own reason" with scenarios {
  with_images([("base", "root=a-0000173846")], () => {
    whole = packed("root=a-0000173846")
    write_file("pub/empty.img", "")
    write_file("pub/header.img", whole[..11])
    write_file("pub/name.img", head([Row { name: "ro\tot", offset: 92, size: 0 }]))
    write_file("pub/overlap.img", head([Row { name: "root", offset: 0, size: 12 }]))
    write_file("pub/padded.img", whole + zeros(4))
    write_file("pub/range.img", whole[..103])
    write_file("pub/stray.img", concat([whole, "\0\0\0x"]))
    write_file("pub/table.img", packed("root= boot=")[..92])
    write_file("pub/version.img", concat(["FLEETIMG", [2, 0, 0, 0]]))
    expect run_command("--once base pub") == printing(3, [
      malformed("empty.img", "it isn't a fleet image"),
      malformed("header.img", "the header is cut short"),
      malformed("name.img", "a section's name isn't valid"),
      malformed("overlap.img", "the section root overlaps another or the table"),
      ok("padded.img"),
      malformed("range.img", "a section reaches outside the file"),
      malformed("stray.img", "byte 107 is in no section, and isn't zero"),
      malformed("table.img", "the section table is cut short"),
      malformed("version.img", "the format version is unknown"),
    ])
  })
}

test "a baseline may have no sections" with scenarios {
  with_images([("base", "")], () => {
    write_file("pub/full.img", image([("root", "a"), ("boot", "b")], gap: 84))
    write_file("pub/none.img", packed("") + zeros(9))
    expect run_command("--once base pub")
      == printing(3, [drift("full.img", added: ["boot", "root"]), ok("none.img")])
  })
}

test "a file's name may be hidden, or need escaping" with scenarios {
  paths = ["base", "pub/.hidden", `pub/a "b".img`, `pub/a\b.img`]
  with_images(paths.map(path => (path, "root=a")), () => {
    expect run_command("--once base pub")
      == printing(0, [ok(".hidden"), ok(`a \"b\".img`), ok(`a\\b.img`)])
  })
}

test "a single baseline may be one of the published files" with scenarios {
  with_images([("pub/41.img", "boot=a root=b")], () => {
    write_file("pub/web/a.img", image([("root", "b"), ("boot", "a")], gap: 84) + zeros(2))
    expect run_command("--once pub/41.img pub") == printing(0, [ok("41.img"), ok("web/a.img")])
  })
}

test "a name may be a file in one folder and a subfolder in the other" with scenarios {
  images = [
    ("approved/web", "root=a"),
    ("approved/db/1.img", "root=b"),
    ("pub/db", "root=b"),
    ("pub/web/a.img", "root=a"),
  ]

  with_images(images, () => {
    expect check_once()
      == printing(3, [drift("db", "web", changed: ["root"]), ok("web/a.img", "web")])
  })
}
