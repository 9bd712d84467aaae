// Starting and stopping. The program's other tests are in scenes/, by subject.
import file_details
import io
import server/scenarios { run_command, write_file }
import ./samples { image, zeros }
import ./scenes/lines { refusal }
import ./scenes/machine { approved, start_watching, while_watching, with_good_image, with_images }

test "it doesn't start without a sound baseline and a folder" with scenarios {
  with_good_image(() => {
    write_file("twice", image([("boot", "1"), ("boot", "1")]))
    expect run_command("twice pub")
      == refusal(2, "can't use the baseline: the section boot is named twice")
    write_file("short", concat(["FLEETIMG", [1, 0]]))
    expect run_command("short pub") == refusal(2, "can't use the baseline: the header is cut short")
    expect run_command("x pub") == refusal(2, `can't use the baseline: "x": no such file or folder`)
    expect run_command("base x") == refusal(1, `"x": no such file or folder`)
    expect run_command("base pub/good") == refusal(1, `"pub/good": it isn't a folder`)
    write_file("empty", image([]) + zeros(4))
    expect run_command("empty gone") == refusal(1, `"gone": no such file or folder`)
    expect run_command("base").exit_code == 2
  })
}

test "neither folder may be inside the other, even by way of a link" with scenarios {
  images = [("pub/approved/41.img", "root=a"), ("pub/a.img", "root=a"), ("pub2/a.img", "root=a")]
  with_images(images, () => {
    file_details.make_symlink("pub/approved", "link")
    folders = each("pub/approved ./pub", "pub pub/approved", "pub pub/", "link pub", "pub link")
    expect run_command(each("", "--once ") + folders) == refusal(
      2,
      "can't use the baseline: the two folders are the same, or one is inside the other",
    )

    expect run_command("--once pub pub2").exit_code == 0
    expect run_command("--once pub/a.img pub").exit_code == 0
    expect run_command("pub gone") == refusal(1, `"gone": no such file or folder`)
  })
}

test "--once exits with 1 and 2 as the watcher does" with scenarios {
  with_good_image(() => {
    expect run_command("--once x pub")
      == refusal(2, `can't use the baseline: "x": no such file or folder`)
    expect run_command("--once base x") == refusal(1, `"x": no such file or folder`)
    expect run_command("--once base pub/good") == refusal(1, `"pub/good": it isn't a folder`)

    watching = start_watching("--once base pub")
    watching.process.close_output()
    expect watching.process.wait_for_exit(1s) == 1
  })
}

test "it stops if nobody reads its reports" with scenarios {
  while_watching(watching => {
    watching.process.close_output()
    io.save("pub/new", approved())
    expect watching.process.wait_for_exit(1s) == 1
  })
}
