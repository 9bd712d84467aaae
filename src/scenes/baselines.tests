// Which of an approved folder's files an image is compared with.
import file_details
import io
import server/scenarios { write_file }
import ../samples { zeros }
import ./lines { denied, drift, malformed, no_baseline, ok, printing, refusal, unchecked, unusable }
import ./machine { check_once, packed, with_images }

test "each image is ok if it matches any baseline of its own" with scenarios {
  images = [
    ("approved/any.img", "root=d"),
    ("approved/web/41.img", "boot=a root=a"),
    ("approved/web/42.img", "boot=a root=b"),
    ("approved/db/7.img", "root=c"),
    ("pub/web/eu/b.img", "boot=a root=b"),
    ("pub/db/a.img", "root=c"),
    ("pub/web2/a.img", "root=d"),
  ]

  with_images(images, () => {
    write_file("approved/web/42b.img", packed("root=b boot=a") + zeros(3))
    write_file("pub/web/a.img", packed("root=a boot=a") + zeros(9))
    expect check_once() == printing(0, [
      ok("db/a.img", "db/7.img"),
      ok("web/a.img", "web/41.img"),
      ok("web/eu/b.img", "web/42b.img"),
      ok("web2/a.img", "any.img"),
    ])
  })
}

test "drift is from the closest baseline, or the last of those that tie" with scenarios {
  images = [
    ("approved/web/10.img", "boot=a kernel=a root=a"),
    ("approved/web/9.img", "boot=a kernel=b root=b"),
    ("pub/web/near.img", "kernel=a root=a debug=c"),
    ("pub/web/tie.img", "boot=a kernel=a root=b"),
  ]

  with_images(images, () => {
    expect check_once() == printing(3, [
      drift("web/near.img", "web/10.img", added: ["debug"], removed: ["boot"]),
      drift("web/tie.img", "web/9.img", changed: ["kernel"]),
    ])
  })
}

test "a match in another folder doesn't make an image ok" with scenarios {
  images = [
    ("approved/any.img", "root=d"),
    ("approved/web/41.img", "root=a"),
    ("approved/web/eu/41.img", "root=b"),
    ("approved/db/old/7.img", "root=c"),
    ("pub/web/a.img", "root=d"),
    ("pub/web/eu/a.img", "root=a"),
    ("pub/db/a.img", "root=c"),
  ]

  with_images(images, () => {
    expect check_once() == printing(3, [
      drift("db/a.img", "any.img", changed: ["root"]),
      drift("web/a.img", "web/41.img", changed: ["root"]),
      drift("web/eu/a.img", "web/eu/41.img", changed: ["root"]),
    ])
  })
}

test "only a file directly in an approved folder keeps the one above from applying" with scenarios {
  images = [
    ("approved/generic.img", "root=a"),
    ("approved/db/1.img", "root=c"),
    ("approved/web/eu/42.img", "root=b"),
    ("pub/web/a.img", "root=a"),
  ]

  with_images(images, () => {
    expect check_once() == printing(0, [ok("web/a.img", "generic.img")])

    io.rename("approved/web/eu/42.img", "approved/web/42.img")
    write_file("pub/web/b.img", packed("root=b"))
    expect check_once() == printing(3, [
      drift("web/a.img", "web/42.img", changed: ["root"]),
      ok("web/b.img", "web/42.img"),
    ])
  })
}

test "each host has its own approvals, and one without any has none of its neighbors'"
    with scenarios {
  images = [
    ("approved/web/40.img", "root=a"),
    ("approved/hosts/h0/0.img", "root=b"),
    ("approved/hosts/h1/0.img", "root=b"),
    ("pub/web/a.img", "root=b"),
    ("pub/hosts/h1/a.img", "root=b"),
    ("pub/hosts/h2/a.img", "root=b"),
  ]

  with_images(images, () => {
    expect check_once() == printing(3, [
      ok("hosts/h1/a.img", "hosts/h1/0.img"),
      unchecked("hosts/h2/a.img", no_baseline),
      drift("web/a.img", "web/40.img", changed: ["root"]),
    ])
  })
}

test "a name may be a file in one folder and a subfolder in the other" with scenarios {
  images = [
    ("approved/web", "root=a"),
    ("approved/db/1.img", "root=b"),
    ("pub/db", "root=b"),
    ("pub/web/a.img", "root=a"),
  ]

  with_images(images, () => {
    expect check_once()
      == printing(3, [drift("db", "web", changed: ["root"]), ok("web/a.img", "web")])
  })
}

test "an unusable file is named, and keeps the folder above from applying" with scenarios {
  images = [
    ("approved/boot.img", "boot=a"),
    ("approved/web/twice.img", "boot=a boot=a"),
    ("pub/a.img", "boot=a"),
    ("pub/web/a.img", "boot=a"),
    ("pub/web/twice.img", "boot=a boot=a"),
  ]

  with_images(images, () => {
    expect check_once() == printing(
      3,
      [
        ok("a.img", "boot.img"),
        unchecked("web/a.img", no_baseline),
        malformed("web/twice.img", "the section boot is named twice"),
      ],
      stderr: unusable("web/twice.img", "the section boot is named twice"),
    )
  })
}

test "an unusable file doesn't spoil the others in its folder" with scenarios {
  with_images([("approved/web/41.img", "root=a"), ("pub/web/a.img", "root=a")], () => {
    write_file("approved/web/README", "Approved web images, by version.\n")
    file_details.make_symlink("41.img", "approved/web/latest")
    expect check_once() == printing(
      0,
      [ok("web/a.img", "web/41.img")],
      stderr: unusable("web/README", "it isn't a fleet image")
        + unusable("web/latest", "it isn't a regular file"),
    )
  })
}

test "with no baseline above it, a sound image is unchecked, and another is malformed"
    with scenarios {
  images = [("approved/web/41.img", "root=a"), ("pub/a.img", "root=a"), ("pub/db/a.img", "root=a")]
  with_images(images, () => {
    write_file("pub/db/a.txt", "These are the db images.\n")
    expect check_once() == printing(3, [
      unchecked("a.img", no_baseline),
      unchecked("db/a.img", no_baseline),
      malformed("db/a.txt", "it isn't a fleet image"),
    ])
  })
}

test "an approved folder that can't be read approves nothing" with scenarios {
  images = [
    ("approved/any", "root=a"),
    ("approved/web/eu/1", "root=a"),
    ("pub/web/a", "root=a"),
    ("pub/web/eu/a", "root=a"),
    ("pub/web/eu/west/a", "root=a"),
  ]

  with_images(images, () => {
    file_details.chmod("approved/web/eu", 0o200)
    expect check_once() == printing(
      3,
      [
        ok("web/a", "any"),
        unchecked("web/eu/a", no_baseline),
        unchecked("web/eu/west/a", no_baseline),
      ],
      stderr: unusable("web/eu", denied),
    )

    file_details.chmod("approved", 0o200)
    expect check_once() == refusal(2, `can't use the baseline: "approved": access is denied`)
  })
}
