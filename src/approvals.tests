import ./sections { Section }

// Each letter is a section, whose digest depends on its case.
fn manifest(letters: Str) -> Manifest {
  sections = letters.bytes.map(letter => {
    Section { name: "{Char(letter.lower_ascii())}", offset: 0, size: 0, digest: [letter; 32] }
  })

  Manifest.of(sections) catch _ { panic("a letter is repeated") }
}

fn approving(files: [(Str, Str)]) -> Approvals {
  var approvals = Approvals.new()
  for (path, letters) in files { approvals.add_file(path, manifest(letters)) }
  approvals
}

fn Approvals.choice(self, name: Str, letters: Str) -> Text? {
  @compare_with_closest(name, manifest(letters))?.baseline
}

test "only the nearest folder with any file applies, even if another has a match" {
  approvals = approving([("any", "a"), ("web/1", "b"), ("web/eu/1", "c"), ("db/old/1", "a")])
  expect approvals.choice("web/eu/image", "a") == "web/eu/1"
  expect approvals.choice("web/eu/west/image", "a") == "web/eu/1"
  expect approvals.choice("web/us/image", "a") == "web/1"
  expect approvals.choice("web/eu", "c") == "web/1"
  expect approvals.choice(each("image", "db/image", "web2/image", "we/image"), "b") == "any"
  expect approving([("web/1", "a")]).choice(each("image", "db/image"), "a") is none
}

test "the closest baseline has the fewest sections added, removed and changed, in all" {
  approvals = approving([("1", "abcd"), ("2", "ABc"), ("3", "a"), ("4", "abcdef")])
  expect approvals.compare_with_closest("image", manifest("abc"))
    == Comparison { baseline: "1", drift: Drift { removed: ["d"] } }
  expect approvals.choice("image", "Abc") == "2"
  expect approvals.choice("image", "") == "3"
  expect approving([("1", "Ab"), ("2", "")]).choice("image", "ab") == "1"
}

test "a tie goes to the name that sorts last by bytes, whenever it was added" {
  not_utf8 = system.decode_file_name([0x80])
  (first, last) = each(("10", "9"), ("Z", "a"), ("42", "42b"), (not_utf8[..], "é"))
  files = [(first, "a"), (last, "a")]
  expect approving(each(files[..], files.reversed()[..])).choice("image", each("a", "b")) == last
}

test "an unusable file approves nothing, and keeps the folder above from applying" {
  var approvals = approving([("any", "a")])
  approvals.add_file("web/9", none)
  expect approvals.choice("web/image", "a") is none

  approvals.add_file("web/1", manifest("b"))
  expect approvals.choice("web/image", "a") == "web/1"

  for path in ["web/1", "web/9"] { approvals.remove(path) }
  approvals.settle("web", is_complete: false)
  expect approvals.choice("web/image", "a") is none

  approvals.settle("web", is_complete: true)
  expect approvals.choice("web/image", "a") == "any"
}

test "a folder that can't be read approves nothing, and doesn't affect the one above" {
  var approvals = approving([("any", "a"), ("web/eu/1", "a"), ("web/eu/west/1", "a")])
  approvals.add_unchecked("web/eu", is_folder: true)
  expect approvals.choice(each("web/eu/image", "web/eu/west/image"), "a") is none
  expect approvals.choice("web/image", "a") == "any"

  approvals.remove("web/eu")
  expect approvals.choice("web/eu/image", "a") == "web/eu/1"
}

test "what may be a file or a folder approves nothing as either" {
  var approvals = approving([("any", "a"), ("db/1", "a")])
  for path in ["web/eu", "db/eu"] { approvals.add_unchecked(path, is_folder: none) }
  expect approvals.choice(each("web/image", "db/eu/image"), "a") is none
}

// "web.old" and "web0" sort on either side of what's below "web".
table Entry | path: Str {
  web       | "web"
  in_web    | "web/1"
  eu        | "web/eu"
  in_eu     | "web/eu/1"
  in_old    | "web.old/1"
  in_web0   | "web0/1"
}

type Edit = add_file | add_unchecked(is_folder: Bool?) | remove

test "the paths from a folder are those that were added there, and not removed" (
  edits: List<(Edit, Entry)>,
) {
  var approvals = Approvals.new(), model = Set<Text>()
  for (change, entry) in edits {
    match change {
      :add_file => approvals.add_file(entry.path, none)
      :add_unchecked(is_folder) => approvals.add_unchecked(entry.path, is_folder)
      :remove => approvals.remove(entry.path)
    }

    if change is :remove { model.swap_remove(entry.path) } else { model.add(entry.path) }
    expect Set.of(approvals.paths()) == model
    for folder in ["web", "web/eu"] {
      expect Set.of(approvals.paths_from(folder))
        == model.filter(path => path == folder or path.starts_with("{folder}/"))
    }
  }
}
