test "only an old name is replaced, and only if all of it matches, in the same case" {
  renames = Renames.parse(["rootfs=root", "system=root", "initrd=ramdisk"])
  expect renames.name_for(each("rootfs", "system")) == "root"
  expect renames.name_for("initrd") == "ramdisk"

  other = each("root", "boot", "Rootfs", "rootfs2", "rootf", "rootfs ")
  expect renames.name_for(other) == other
}

test "a value is split at its first =" {
  expect Renames.parse(["rootfs=root=a"]).name_for("rootfs") == "root=a"
  expect Renames.parse(["a=="]).name_for("a") == "="
  expect Renames.parse(["=a=b"]) fails :bad_name("=a=b")

  value: Text = each("rootfs", "")
  expect Renames.parse([value]) fails :no_equals_sign(value)
}

test "each side is 1 to 31 printable ASCII characters" {
  good: Text = each(" ", "~", "-a b", "r".repeat(31))
  expect Renames.parse(["{good}=x"]).name_for(good) == "x"
  expect Renames.parse(["x={good}"]).name_for("x") == good

  bad: Text = each("", "r".repeat(32), "a\tb", "a\n", "\0", "\u{1f}", "\u{7f}", "é")
  value = each("{bad}=x", "x={bad}")
  expect Renames.parse(["a=b", value]) fails :bad_name(value)
}

test "an old name may only be given once, even with the same new one" {
  expect Renames.parse(["a=b", "c=d", each("a=b", "a=e")]) fails :repeated("a")
}

test "no name may be both old and new, whichever comes first" {
  expect Renames.parse(["a=a"]) fails :old_and_new("a")
  expect Renames.parse(["a=b", "b=c"]) fails :old_and_new("b")
  expect Renames.parse(["b=c", "x=y", "a=b"]) fails :old_and_new("b")
  expect Renames.parse(["a=b", "b=a"]) fails :old_and_new("b")
  expect Renames.parse(["a=A"]).name_for("a") == "A"
}
