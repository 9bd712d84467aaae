// Sections that have an old name.
import server/scenarios { CommandResult, read_file_bytes, run_command, wait, write_file }
import ../samples { image }
import ./lines { drift, malformed, no_baseline, ok, printing, refusal, unchecked, unusable }
import ./machine { copy_over, packed, start_watching, with_good_image, with_images }

fn check_renaming(options: Str = "--rename rootfs=root") -> CommandResult {
  run_command("--once {options} base pub")
}

test "a section's old name matches its new one, in the image or in the baseline" with scenarios {
  images = [
    ("base", each("boot=a root=b", "boot=a rootfs=b")),
    ("pub/new.img", "root=b boot=a"),
    ("pub/old.img", "rootfs=b boot=a"),
  ]

  with_images(images, () => {
    expect check_renaming() == printing(0, [ok("new.img"), ok("old.img")])
    expect read_file_bytes("pub/old.img") == packed("rootfs=b boot=a")
  })
}

test "without --rename, the two names are different sections" with scenarios {
  images = [("base", "root=b"), ("pub/both", "root=b rootfs=b"), ("pub/old", "rootfs=b")]
  with_images(images, () => {
    expect run_command("--once base pub") == printing(3, [
      drift("both", added: ["rootfs"]),
      drift("old", added: ["rootfs"], removed: ["root"]),
    ])
  })
}

test "drift gives the new names, and is sorted by them" with scenarios {
  images = [
    ("base", each("boot=a root=b", "boot=a rootfs=b")),
    ("pub/capital.img", "boot=a Rootfs=b"),
    ("pub/changed.img", "boot=a rootfs=c"),
    ("pub/less.img", "boot=a"),
    ("pub/longer.img", "boot=a rootfs2=b"),
    ("pub/more.img", "boot=a rootfs=b initrd=c kernel=d"),
  ]

  with_images(images, () => {
    expect run_command("--rename rootfs=root --rename initrd=ramdisk --once base pub")
      == printing(3, [
        drift("capital.img", added: ["Rootfs"], removed: ["root"]),
        drift("changed.img", changed: ["root"]),
        drift("less.img", removed: ["root"]),
        drift("longer.img", added: ["rootfs2"], removed: ["root"]),
        drift("more.img", added: ["kernel", "ramdisk"]),
      ])
  })
}

test "the closest baseline is chosen after renaming" with scenarios {
  images = [
    ("approved/web/41.img", "boot=a root=b"),
    ("approved/web/42.img", "boot=a rootfs=c"),
    ("pub/web/a.img", "boot=a rootfs=b"),
    ("pub/web/b.img", "boot=a system=c"),
    ("pub/web/c.img", "boot=a root=d"),
  ]

  with_images(images, () => {
    expect run_command("--once --rename rootfs=root --rename system=root approved pub")
      == printing(3, [
        ok("web/a.img", "web/41.img"),
        ok("web/b.img", "web/42.img"),
        drift("web/c.img", "web/42.img", changed: ["root"]),
      ])
  })
}

test "a name may have an =, a space or a leading dash" with scenarios {
  with_images([("base", "boot=a"), ("pub/a.img", "boot=a rootfs=b")], () => {
    expect check_renaming("--rename rootfs=root=a")
      == printing(3, [drift("a.img", added: ["root=a"])])

    write_file("pub/a.img", image([("-old boot", "a")]))
    expect check_renaming("--rename '-old boot=boot'") == printing(0, [ok("a.img")])

    write_file("pub/a.img", packed("-old=a"))
    expect check_renaming("--rename -old=boot") == printing(0, [ok("a.img")])
  })
}

test "a --rename that can't be used is refused before any report" with scenarios {
  too_long = "rootfs=" + "r".repeat(32)
  (options, message) = each<(Text, Text)>(
    ("--rename rootfs", `"rootfs" isn't OLD=NEW`),
    (
      "--rename {too_long}",
      "each side of \"{too_long}\" has to be 1 to 31 printable ASCII characters",
    ),
    ("--rename rootfs=root --rename rootfs=system", `the old name "rootfs" is given twice`),
    ("--rename rootfs=root --rename rootfs=root", `the old name "rootfs" is given twice`),
    ("--rename rootfs=root --rename system=rootfs", `"rootfs" is both an old name and a new one`),
  )

  with_images([("base", "root=a"), ("approved/any", "root=a"), ("pub/a.img", "root=a")], () => {
    expect run_command("{each("", "--once ")}{options} {each("base", "approved")} pub")
      == refusal(2, "can't use --rename: {message}")
  })
}

test "the help describes --rename, and a forgotten value is an error that names it" with scenarios {
  with_good_image(() => {
    expect run_command("--help").stdout.contains("--rename OLD=NEW")

    forgotten =
      run_command(each("--rename base pub", "--rename --once base pub", "base pub --rename"))
    expect forgotten.exit_code == 2
      and forgotten.stdout == ""
      and forgotten.stderr.contains("rename")
  })
}

test "a file with two names for one section is malformed, even if they agree" with scenarios {
  both = each("root=a rootfs=a", "rootfs=a root=b", "rootfs=b root=a", "rootfs=a system=a")
  reason = "the section root is named twice"
  images = [
    ("base", "root=a"),
    ("approved/any", "root=a"),
    ("approved/web/both", both),
    ("pub/both", both),
    ("pub/web/a", "root=a"),
  ]

  with_images(images, () => {
    options = "--rename rootfs=root --rename system=root"
    expect check_renaming(options) == printing(3, [malformed("both", reason), ok("web/a")])

    // So it can't be a baseline.
    expect run_command("{options} pub/both pub") == refusal(2, "can't use the baseline: {reason}")
    expect run_command("--once {options} approved pub") == printing(
      3,
      [malformed("both", reason), unchecked("web/a", no_baseline)],
      stderr: unusable("web/both", reason),
    )
  })
}

test "a file that's malformed without --rename gets the same line with it" with scenarios {
  images = [
    ("base", "boot=a rootfs=b"),
    ("pub/old twice", "root=a rootfs=a rootfs=a"),
    ("pub/other twice", "root=a rootfs=a boot=a boot=a"),
  ]

  with_images(images, () => {
    var spoiled = packed(each("boot=a rootfs=b", "root=a rootfs=b"))
    write_file("pub/stray", concat([spoiled, "x"]))
    spoiled[spoiled.size - 1] = 'x'
    write_file("pub/spoiled", spoiled)
    expect check_renaming(each("", "--rename rootfs=root")) == printing(3, [
      malformed("old twice", "the section rootfs is named twice"),
      malformed("other twice", "the section boot is named twice"),
      malformed("spoiled", "the section rootfs doesn't match its digest"),
      malformed("stray", "byte 174 is in no section, and isn't zero"),
    ])
  })
}

test "images and baselines that arrive later are renamed too" with scenarios {
  with_images([("base", "rootfs=41"), ("approved/41", "rootfs=41")], () => {
    var single = start_watching("--rename rootfs=root base pub")
    var folder = start_watching("--rename rootfs=root approved pub")
    wait(1s)
    copy_over("pub/a", packed("root=41"))
    copy_over("pub/b", packed("rootfs=42"))
    expect single.output_after(1s) == ok("a") + drift("b", changed: ["root"])
    expect folder.output_after(0s) == ok("a", "41") + drift("b", "41", changed: ["root"])

    copy_over("approved/42", packed(each("root=42", "rootfs=42")))
    expect folder.output_after(1s) == ok("b", "42")

    // A baseline that only changes to the other name changes no line.
    copy_over("approved/41", packed("root=41"))
    expect folder.output_after(1m) == ""
  })
}
