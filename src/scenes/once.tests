// What --once prints, and what it waits for.
import file_details
import io
import server/scenarios { run_command, write_file }
import ./lines { denied, drift, malformed, ok, printing, still_written, unchecked }
import ./machine { Watching, approved, drifted, move_in, start_watching, with_good_image }
import ./moves { Build }

// Runs a test on --once, which has been waiting for a second for the empty, open file "slow".
fn while_checking_once(scene: fn(edit Watching, take io.File) fails io.Error) {
  with_good_image(() => {
    file = io.open_to_write("pub/slow")
    var watching = start_watching("--once base pub")
    expect watching.output_while_padding(file, 1) == ""
    scene(edit watching, file)
  })
}

test "--once prints a line for each file, in the order of their bytes" with scenarios {
  with_good_image(() => {
    write_file("pub/a/b", Build.rearranged.bytes())
    expect run_command("--once base pub") == printing(0, [ok("a/b"), ok("good")])

    write_file("pub/a.img", drifted())
    write_file("pub/Z", Build.repeated.bytes())
    write_file("pub/é", approved())
    expect run_command("--once base pub") == printing(3, [
      malformed("Z", "the section boot is named twice"),
      drift("a.img", changed: ["root"]),
      ok("a/b"),
      ok("good"),
      ok("é"),
    ])
  })
}

test "--once doesn't pass a folder with no files, or one that hides some" with scenarios {
  with_good_image(() => {
    io.make_folders("empty/eu")
    expect run_command("--once base empty") == printing(3, [])

    write_file("pub/eu/image", approved())
    file_details.chmod("pub/eu", 0o200)
    expect run_command("--once base pub") == printing(3, [unchecked("eu", denied), ok("good")])
  })
}

test "--once isn't held up by an upload that stalls or never ends" with scenarios {
  while_checking_once((watching, file) => {
    output = match each("stalls", "never ends") {
      "stalls" => watching.output_after(1500ms)
      else => watching.output_while_padding(file, 5)
    }

    expect output == ok("good") + unchecked("slow", still_written)
    expect watching.process.exit_code() == 3
  })
}

test "--once waits for a short upload, and ignores later files and changes" with scenarios {
  while_checking_once((watching, file) => {
    move_in("pub/good", drifted())
    io.make_folders("pub/eu")
    move_in("pub/eu/image", drifted())
    late = io.open_to_write("pub/late")
    expect watching.output_while_padding(file, 2) == ""

    file.write_at(0, approved())
    file.close()
    expect watching.output_after(300ms) == ok("good") + ok("slow")
    expect watching.process.exit_code() == 0
    late.close()
  })
}

test "--once has no line for a file that goes before it's checked" with scenarios {
  while_checking_once((watching, _) => {
    io.rename("pub/slow", "pub/renamed")
    expect watching.output_after(2s) == ok("good")
    expect watching.process.exit_code() == 0
  })
}

test "--once isn't held up by a name that's made again and again" with scenarios {
  while_checking_once((watching, _) => {
    var output = ""
    for _ in 0..5 {
      io.remove("pub/slow")
      output += watching.output_while_padding(io.open_to_write("pub/slow"), 1)
    }

    expect output == ok("good") + unchecked("slow", still_written)
    expect watching.process.exit_code() == 3
  })
}
