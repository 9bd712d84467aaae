// What's said of each file, against a single baseline.
import io
import server/scenarios { run_command, write_file }
import ../samples { Row, head, image, zeros }
import ./lines { drift, malformed, ok, printing }
import ./machine { approved, packed, start_watching, while_watching, with_good_image, with_images }

test "every file that's already there gets one report" with scenarios {
  with_good_image(() => {
    write_file("pub/.shuffled", image([("root", "3"), ("boot", "1"), ("kernel", "2")]) + zeros(999))
    write_file("pub/drifted", image([("boot", "1"), ("kernel", "new"), ("debug", "4")]))
    write_file("pub/eu/west/twice", image([("boot", "1"), ("boot", "2")]))
    write_file("pub/a \"note\"\n", "hello")
    var watching = start_watching("base pub")
    expect watching.output_after(1m)
      == ok(".shuffled")
        + malformed(`a \"note\"\n`, "it isn't a fleet image")
        + drift("drifted", added: ["debug"], removed: ["root"], changed: ["kernel"])
        + ok("good")
        + malformed("eu/west/twice", "the section boot is named twice")
  })
}

test "an image with the approved table doesn't pass if the rest was altered" with scenarios {
  while_watching(watching => {
    var altered = approved()
    altered[altered.size - 1] = '4'
    io.save("pub/good", altered)
    expect watching.output_after(1s)
      == malformed("good", "the section root doesn't match its digest")

    io.save("pub/good", concat([approved(), "\0x"]))
    expect watching.output_after(1s)
      == malformed("good", "byte 256 is in no section, and isn't zero")
  })
}

test "each way to break the format has its own reason" with scenarios {
  with_images([("base", "root=a-0000173846")], () => {
    whole = packed("root=a-0000173846")
    write_file("pub/empty.img", "")
    write_file("pub/header.img", whole[..11])
    write_file("pub/name.img", head([Row { name: "ro\tot", offset: 92, size: 0 }]))
    write_file("pub/overlap.img", head([Row { name: "root", offset: 0, size: 12 }]))
    write_file("pub/padded.img", whole + zeros(4))
    write_file("pub/range.img", whole[..103])
    write_file("pub/stray.img", concat([whole, "\0\0\0x"]))
    write_file("pub/table.img", packed("root= boot=")[..92])
    write_file("pub/version.img", concat(["FLEETIMG", [2, 0, 0, 0]]))
    expect run_command("--once base pub") == printing(3, [
      malformed("empty.img", "it isn't a fleet image"),
      malformed("header.img", "the header is cut short"),
      malformed("name.img", "a section's name isn't valid"),
      malformed("overlap.img", "the section root overlaps another or the table"),
      ok("padded.img"),
      malformed("range.img", "a section reaches outside the file"),
      malformed("stray.img", "byte 107 is in no section, and isn't zero"),
      malformed("table.img", "the section table is cut short"),
      malformed("version.img", "the format version is unknown"),
    ])
  })
}

test "a baseline may have no sections" with scenarios {
  with_images([("base", "")], () => {
    write_file("pub/full.img", image([("root", "a"), ("boot", "b")], gap: 84))
    write_file("pub/none.img", packed("") + zeros(9))
    expect run_command("--once base pub")
      == printing(3, [drift("full.img", added: ["boot", "root"]), ok("none.img")])
  })
}

test "a file's name may be hidden, or need escaping" with scenarios {
  paths = ["base", "pub/.hidden", `pub/a "b".img`, `pub/a\b.img`]
  with_images(paths.map(path => (path, "root=a")), () => {
    expect run_command("--once base pub")
      == printing(0, [ok(".hidden"), ok(`a \"b\".img`), ok(`a\\b.img`)])
  })
}

test "a single baseline may be one of the published files" with scenarios {
  with_images([("pub/41.img", "boot=a root=b")], () => {
    write_file("pub/web/a.img", image([("root", "b"), ("boot", "a")], gap: 84) + zeros(2))
    expect run_command("--once pub/41.img pub") == printing(0, [ok("41.img"), ok("web/a.img")])
  })
}
