fn section(name: Str, version: u8) -> Section {
  Section { name, offset: 0, size: 0, digest: [version; 32] }
}

test "each kind of change is named, in sorted order" {
  baseline =
    Manifest.of([section("root", 1), section("kernel", 1), section("b", 1), section("a", 1)])
  image = Manifest.of([section("z", 1), section("root", 2), section("kernel", 2), section("y", 1)])
  expect compare(baseline, image)
    == Drift { added: ["y", "z"], removed: ["a", "b"], changed: ["kernel", "root"] }
}

test "sections are matched by their exact names, and not by their digests" {
  baseline = Manifest.of([section("a", 1), section("b", 2)])
  expect compare(baseline, Manifest.of([section("a", 2), section("b", 1)]))
    == Drift { changed: ["a", "b"] }
  expect compare(baseline, Manifest.of([section("A", 1), section("b", 2)]))
    == Drift { added: ["A"], removed: ["a"] }
}

test "a table may be empty" {
  empty = Manifest.of([])
  one = Manifest.of([section("a", 1)])
  expect compare(empty, empty).is_empty()
  expect compare(empty, one) == Drift { added: ["a"] }
  expect compare(one, empty) == Drift { removed: ["a"] }
}

test "a repeated name is refused, even if both copies have the same digest" {
  expect Manifest.of([
    section("a", 1),
    section("b", 1),
    section("a", each(1, 2)),
  ]) fails RepeatedName { name: "a" }
}
