// A published or approved folder that goes away.
import file_details
import io
import server/scenarios { run_command, wait, write_file }
import ../parser { Parsers }
import ../samples { zeros }
import ./lines { complaint, drift, ok, printing }
import ./machine {
  SlowParsers, approved, packed, start_watching, taking, while_approving, while_watching,
  with_good_image, with_images,
}
import ./moves { Side }

// The ways that "site/current", a link to "release", can come to lead elsewhere.
type Upheaval = swap | remove | remove_and_remake | repoint | replace_parent | put_a_file_there

fn Upheaval.run(self, site: Path) {
  match self {
    :swap | :put_a_file_there => io.rename("{site}/release", "{site}/old")
    :remove | :remove_and_remake => io.remove_tree("{site}/release")
    :repoint => {
      file_details.make_symlink("next", "{site}/link")
      io.rename("{site}/link", "{site}/current")
    }
    :replace_parent => io.rename(site, "retired")
  }

  match self {
    :remove => {}
    :put_a_file_there => io.save("{site}/release", "")
    :repoint => fill_release("{site}/next")
    :swap | :remove_and_remake => fill_release("{site}/release")
    :replace_parent => make_site(site)
  }
}

// Its one image takes a second to check.
fn fill_release(folder: Path) {
  io.make_folders(folder)
  io.save("{folder}/a", taking(1s, packed("root=a")))
}

fn make_site(site: Path) {
  fill_release("{site}/release")
  file_details.make_symlink("release", "{site}/current")
}

test "it stops with a message if the folder goes away" with scenarios {
  while_watching(watching => {
    io.rename("pub", "elsewhere")
    expect watching.process.wait_for_exit(1s) == 1
    expect watching.process.stderr() == complaint("the published folder was removed or moved")
  })
}

test "it stops if the folder's path comes to lead to another folder" with scenarios {
  with_good_image(() => {
    write_file("site/pub/good", approved())
    watching = start_watching("base site/pub")
    expect watching.process.wait_for_exit(5m) is none

    // No event tells of this.
    io.rename("site", "retired")
    if each(true, false) { io.make_folders("site/pub") }

    expect watching.process.wait_for_exit(31s) == 1
    expect watching.process.stdout() == ok("good")
    expect watching.process.stderr() == complaint("the published folder was removed or moved")
  })
}

test "it stops if the approved folder goes away" with scenarios {
  while_approving(watching => {
    if each(true, false) { io.remove_tree("approved") } else { io.rename("approved", "aside") }
    expect watching.process.wait_for_exit(1s) == 1 and watching.output_after(0s) == ""
    expect watching.process.stderr() == complaint("the approved folder was removed or moved")
  })
}

test "--once checks top folders that stay in place, however they're written" with scenarios {
  with_images(
    [("base", "root=a"), ("approved/web/41.img", "root=b"), ("pub/web/a.img", "root=b")],
    () => {
      expect run_command("--once approved/. ./pub/web/..")
        == printing(0, [ok("web/a.img", "web/41.img")])

      write_file("pub/a.img", packed("root=a") + zeros(64))
      expect run_command("--once base pub")
        == printing(3, [ok("a.img"), drift("web/a.img", changed: ["root"])])
    },
  )
}

test "--once prints nothing if the approved folder goes while it waits" with scenarios {
  with_images([("approved/any", "root=a"), ("pub/a", "root=a")], () => {
    file = io.open_to_write("pub/slow")
    var watching = start_watching("--once approved pub")
    expect watching.output_while_padding(file, 1) == ""
    io.rename("approved", "aside")
    expect watching.output_after(1s) == "" and watching.process.exit_code() == 1
  })
}

test "--once doesn't pass a folder that's swapped while it reads"
    with scenarios, Parsers = SlowParsers {} {
  images = [
    ("base", "root=a"),
    ("pub/web-41", "root=b"),
    ("new/a", "root=a"),
    ("new/web-42", "root=b"),
  ]
  with_images(images, () => {
    write_file("pub/a", taking(2s, packed("root=a")))
    watching = start_watching("--once base pub")
    wait(500ms)
    io.rename("pub", "old")
    io.rename("new", "pub")
    expect watching.process.wait_for_exit(1m) == 1
    expect watching.process.stdout() == ""
      and watching.process.stderr() == complaint("the published folder was removed or moved")
  })
}

test "however and whenever a top folder goes, --once prints nothing and exits with 1"
    with scenarios, Parsers = SlowParsers {} {
  (baseline, side) = each(
    ("approved/current", Side.approved),
    ("approved/current", Side.published),
    ("approved/current/a", Side.published),
  )

  with_images([], () => {
    for site in Side.all { make_site("./{site.top}") }
    expect run_command("--once {baseline} pub/current").exit_code == 0

    watching = start_watching("--once {baseline} pub/current")
    wait(each(500ms, 1500ms))  // It's reading the baseline, or the image.
    each(Upheaval.all).run("./{side.top}")
    expect watching.process.wait_for_exit(1m) == 1 and watching.process.stdout() == ""
  })
}
