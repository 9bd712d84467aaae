// Files that can't be read, a parser that doesn't answer, lost events and a failing disk.
import file_details
import io
import server/scenarios { main_host, wait, write_file }
import ../parser { Parsers }
import ./lines {
  complaint, denied, drift, has_status, in_any_order, last_line_on, lines_of, malformed, ok,
  unchecked,
}
import ./machine {
  approved, copy_over, drifted, lose_events, move_in, packed, start_watching, while_watching,
  with_good_image, with_images,
}
import ./moves { Build }

test "what can't be read is reported once, and checked when it can be" with scenarios {
  with_good_image(() => {
    write_file("pub/eu/image", approved())
    main_host().edit_disk(disk => disk.denied = ["pub/eu", "pub/good"])
    var watching = start_watching("base pub")
    expect watching.output_after(5m) == unchecked("eu", denied) + unchecked("good", denied)

    main_host().edit_disk(disk => disk.denied = [])
    expect in_any_order(watching.output_after(5m)) == [ok("eu/image"), ok("good")]
  })
}

test "a folder that becomes readable with no event is still followed" with scenarios {
  with_good_image(() => {
    write_file("pub/eu/image", approved())
    main_host().edit_disk(disk => disk.denied = ["pub/eu"])
    var watching = start_watching("base pub")
    wait(1s)
    main_host().edit_disk(disk => disk.denied = [])
    expect watching.output_after(5m).ends_with(ok("eu/image"))

    copy_over("pub/eu/image", drifted())
    expect watching.output_after(5m) == drift("eu/image", changed: ["root"])
  })
}

test "a folder that arrives unreadable can't hide a file" with scenarios {
  while_watching(watching => {
    io.make_folders("staged")
    io.save("staged/image", approved())
    file_details.chmod("staged", 0o200)
    io.rename("staged", "pub/eu")

    expect watching.output_after(5m) == unchecked("eu", denied)

    file_details.chmod("pub/eu", 0o755)
    expect watching.output_after(1s) == ok("eu/image")
  })
}

test "a folder that can't be read doesn't hinder the search for a file's names" with scenarios {
  while_watching(watching => {
    io.make_folders("pub/us/west")
    file_details.make_hard_link("pub/good", "pub/us/image")
    move_in("pub/other", approved())
    io.make_folders("pub/denied")
    file_details.chmod("pub/denied", 0o200)

    _ = watching.output_after(1m)
    copy_over("pub/good", drifted())
    expect in_any_order(watching.output_after(1m))
      == [drift("good", changed: ["root"]), drift("us/image", changed: ["root"])]
  })
}

test "if events are lost, every file gets a report, even one that still can't be read"
    with scenarios {
  while_watching(watching => {
    io.save("pub/other", approved())
    file_details.chmod("pub/other", 0o200)

    expect watching.output_after(5m) == unchecked("other", denied)

    lose_events()
    expect watching.output_after(5m) == ok("good") + unchecked("other", denied)
  })
}

test "a file that the parser didn't answer for is unchecked, and is tried again" with scenarios {
  while_watching(watching => {
    Parsers.parse.answer_next(:timed_out)
    move_in("pub/good", approved())
    expect watching.output_after(30s) == unchecked("good", "the parser didn't answer")
    expect watching.output_after(1s) == ok("good")
  })
}

test "an impossible answer from the parser costs only that file" with scenarios {
  while_watching(watching => {
    Parsers.parse.answer_next(:malformed)
    move_in("pub/good", approved())
    move_in("pub/other", approved())
    expect watching.output_after(5m)
      == unchecked("good", "the parser gave an impossible answer") + ok("other")
  })
}

test "if one call of the disk fails, each name of a changed file gets its report" with scenarios {
  while_watching(watching => {
    io.make_folders("pub/us/west")
    file_details.make_hard_link("pub/good", "pub/us/image")
    _ = watching.output_after(1m)
    file = io.open_to_write("pub/good")
    file.write_at(0, drifted())
    file.close()

    calls_that_work = each(0..60)
    main_host().edit_disk(disk => disk.failing_calls = [calls_that_work])
    output = watching.output_after(5m)
    if watching.process.exit_code() is some(exit_code) {
      expect exit_code == 1 and watching.process.stderr().starts_with(`digest-watcher: "pub": `)
    } else {
      for name in ["good", "us/image"] {
        expect last_line_on(name, output) == drift(name, changed: ["root"])
      }
    }
  })
}

test "whatever fails, a changed file isn't called ok, and gets its report in the end"
    with scenarios {
  while_watching(watching => {
    (build, verdict) = each(
      (Build.drifted, drift("good", changed: ["root"])),
      (Build.repeated, malformed("good", "the section boot is named twice")),
    )

    move_in("pub/good", build.bytes())

    // Nothing starts the watcher again, so a fault that kills it would leave nothing to look at.
    simulate(except: [:crash, :power_loss], () => wait(1s))

    reports = lines_of(watching.output_after(15m))
    verdicts = reports.filter(line => not has_status(line, "unchecked"))
    expect verdicts.all(line => line == verdict)
    match watching.process.exit_code() {
      none => { expect reports.last() == verdict }
      // README.md has it stop if the folder can't be watched or the reports can't be printed.
      some(exit_code) => {
        expect exit_code == 1
        expect ["pub", "standard output"].any(culprit => {
          watching.process.stderr() == complaint("\"{culprit}\": the system reported an error")
        })
      }
    }
  })
}

test "whatever fails, no image is ok by the wrong baseline, and a withdrawal tells in the end"
    with scenarios {
  with_images(
    [("approved/any", "root=1"), ("approved/web/1", "root=1"), ("pub/web/a", "root=1")],
    () => {
      var watching = start_watching("approved pub")
      expect watching.output_after(1s) == ok("web/a", "web/1")
      copy_over("approved/web/2", packed("root=2"))
      io.remove("approved/web/1")

      // Nothing starts the watcher again, so a fault that kills it would leave nothing to look at.
      simulate(except: [:crash, :power_loss], () => wait(1s))

      reports = lines_of(watching.output_after(15m))
      verdicts = reports.filter(line => not has_status(line, "unchecked"))
      expect verdicts.all(line => line == drift("web/a", "web/2", changed: ["root"]))
      match watching.process.exit_code() {
        none => {
          expect reports.last() == drift("web/a", "web/2", changed: ["root"])
        }
        some(exit_code) => {
          expect exit_code == 1
          expect ["approved", "pub", "standard output"].any(culprit => {
            watching.process.stderr()
              .ends_with(complaint("\"{culprit}\": the system reported an error"))
          })
        }
      }
    },
  )
}
