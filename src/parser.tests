// These tests call the real C code. A crash of it would end a test, so that's left to the scripts.
import sha256
import tasks
import ./samples { Row, head, image, table_end }

fn parse(bytes: [u8]) -> Parsers.parse { Parser.new().parse(bytes, bytes.size) }

test "the table is read in its own order, with each range and digest" {
  expect parse(image([("root", "files"), ("boot", "go")], gap: 3)) == :ok(Layout {
    table_end: 172,
    sections: [
      Section { name: "root", offset: 175, size: 5, digest: sha256.sha256("files") },
      Section { name: "boot", offset: 183, size: 2, digest: sha256.sha256("go") },
    ],
  })
}

test "one parser reads tables of different sizes, even at the same time" {
  parser = Parser.new()
  counts: List<Int> = [2, 300, 0, 1, 300, 5]
  _ = tasks.map(counts, count => {
    names = List.filled_by(count, i => "{count}-{i}")
    bytes = head(names.map(name => Row { name, offset: 0, size: 0 }))
    expect parser.parse(bytes, bytes.size) is :ok(layout)
      and layout.sections.map(section => copy section.name) == names
  })
}

test "a file that's cut short anywhere is refused" {
  whole = image([("a", "xyz")])
  size = each(0..95)
  expected: Damage = match size {
    0..=7 => :not_an_image
    8..=11 => :short_header
    12..=91 => :short_table
    else => :bad_range
  }

  expect parse(whole[..size]) == :failed(expected)
}

test "another format or version is refused" {
  expect parse("FLEETIMX\u{1}\0\0\0") == :failed(:not_an_image)
  expect parse("FLEETIMG\u{2}\0\0\0") == :failed(:bad_version)
  expect parse("FLEETIMG\u{1}\u{1}\0\0") == :failed(:bad_version)
}

test "a name is 1 to 31 printable ASCII characters" {
  for name in ["a", " ~", "x".repeat(31)[..]] {
    expect parse(image([(name, "")])) is :ok(layout) and layout.sections[0].name == name
  }

  for name in ["", "a\nb", "\u{7f}", "é", "a\0b"] {
    expect parse(image([(name, "")])) == :failed(:bad_name)
  }
}

test "a range is accepted exactly if it lies inside the file, even where its end would wrap" {
  file_size = 1 << 40
  edges: List<u64> = [0, 1, (1 << 40) - 1, 1 << 40, (1 << 40) + 1, 1 << 63, u64.max_value()]
  parser = Parser.new()
  for offset in edges {
    for size in edges {
      answer = parser.parse(head([Row { name: "a", offset, size }]), file_size)
      if i128(offset) + i128(size) <= file_size {
        section = Section { name: "a", offset: Int(offset), size: Int(size), digest: [0; 32] }
        expect answer == :ok(Layout { table_end: table_end(1), sections: [section] })
      } else {
        expect answer == :failed(:bad_range)
      }
    }
  }
}
