// Noticing that a published file has arrived or changed, with an event or without.
import file_details
import io
import server/scenarios
import ../samples { image }
import ./lines { drift, in_any_order, last_line_on, ok }
import ./machine { approved, copy_over, drifted, move_in, swap_folders, while_watching }

test "a file is reported when it arrives, in any folder, and when it's rewritten" with scenarios {
  while_watching(watching => {
    io.make_folders("pub/eu/west")
    io.save("pub/eu/west/new", approved())

    expect watching.output_after(1s) == ok("eu/west/new")

    file = io.open_to_write("pub/good")
    file.write_at(0, image([("boot", "1"), ("kernel", "2"), ("root", "4")]))
    file.close()

    expect watching.output_after(1s) == drift("good", changed: ["root"])

    io.rename("pub/eu", "pub/us")
    expect watching.output_after(1s) == ok("us/west/new")

    io.remove_tree("pub/us")
    expect watching.output_after(1m) == ""
  })
}

test "a change of mode gets a file a new report" with scenarios {
  while_watching(watching => {
    file_details.chmod("pub/good", 0o444)
    expect watching.output_after(1m) == ok("good")
  })
}

test "a write through one name of a file gets each of its names a report" with scenarios {
  while_watching(watching => {
    io.make_folders("pub/eu/west")
    io.make_folders("pub/us")
    file_details.make_hard_link("pub/good", "pub/eu/west/image")
    move_in("pub/other", approved())

    expect watching.output_after(1m) == ok("other") + ok("eu/west/image") + ok("good")

    copy_over(each<Path>("pub/good", "pub/eu/west/image"), drifted())
    expect in_any_order(watching.output_after(1m))
      == [drift("eu/west/image", changed: ["root"]), drift("good", changed: ["root"])]

    // A new mode can't be told from a write whose time was put back. A folder's move is neither.
    file_details.chmod("pub/good", 0o444)
    expect watching.output_after(1m)
      == drift("good", changed: ["root"]) + drift("eu/west/image", changed: ["root"])
    swap_folders("pub/eu", "pub/us")
    expect watching.output_after(1m) == drift("us/west/image", changed: ["root"])
  })
}

// The simulated disk tells of a write under the file's first name, so that's the one written here.
test "a write through a name that's outside the folder, or soon gone, is noticed" with scenarios {
  while_watching(watching => {
    first_name: Path = each("pub/first", "built")
    io.save(first_name, approved())
    file_details.make_hard_link(first_name, "pub/other")

    expect last_line_on("other", watching.output_after(1m)) == ok("other")
    io.open_to_write(first_name).write_at(0, drifted())
    io.remove(first_name)

    expect watching.output_after(5m) == drift("other", changed: ["root"])
  })
}
