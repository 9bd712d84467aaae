// These tests call the real C code. A crash of it would end a test, so that's left to the scripts.
import sha256
import tasks
import ./samples { Row, head, image, table_end, zeros }

fn parse(bytes: [u8]) -> Parsers.parse { Parser.new().parse(bytes, bytes.size) }

test "the table is read in its own order, with each range and digest" {
  expect parse(image([("root", "files"), ("boot", "go")], gap: 3)) == :ok(Layout {
    table_end: 172,
    sections: [
      Section { name: "root", offset: 175, size: 5, digest: sha256.sha256("files") },
      Section { name: "boot", offset: 183, size: 2, digest: sha256.sha256("go") },
    ],
  })
}

test "one parser reads tables of different sizes, even at the same time" {
  parser = Parser.new()
  counts: List<Int> = [2, 300, 0, 1, 300, 5]
  _ = tasks.map(counts, count => {
    names = List.filled_by(count, i => "{count}-{i}")
    bytes = head(names.map(name => Row { name, offset: 0, size: 0 }))
    expect parser.parse(bytes, bytes.size) is :ok(layout)
      and layout.sections.map(section => copy section.name) == names
  })
}

test "a file that's cut short anywhere is refused" {
  whole = image([("a", "xyz")])
  size = each(0..95)
  expected: Damage = match size {
    0..=7 => :not_an_image
    8..=11 => :short_header
    12..=91 => :short_table
    else => :bad_range
  }

  expect parse(whole[..size]) == :failed(expected)
}

test "another format or version is refused" {
  expect parse("FLEETIMX\u{1}\0\0\0") == :failed(:not_an_image)
  expect parse("FLEETIMG\u{2}\0\0\0") == :failed(:bad_version)
  expect parse("FLEETIMG\u{1}\u{1}\0\0") == :failed(:bad_version)
}

test "a name is 1 to 31 printable ASCII characters" {
  for name in ["a", " ~", "x".repeat(31)[..]] {
    expect parse(image([(name, "")])) is :ok(layout) and layout.sections[0].name == name
  }

  for name in ["", "a\nb", "\u{7f}", "é", "a\0b"] {
    expect parse(image([(name, "")])) == :failed(:bad_name)
  }
}

test "a range is accepted exactly if it lies inside the file, even where its end would wrap" {
  file_size = 1 << 40
  edges: List<u64> = [0, 1, (1 << 40) - 1, 1 << 40, (1 << 40) + 1, 1 << 63, u64.max_value()]
  parser = Parser.new()
  for offset in edges {
    for size in edges {
      answer = parser.parse(head([Row { name: "a", offset, size }]), file_size)
      if i128(offset) + i128(size) <= file_size {
        section = Section { name: "a", offset: Int(offset), size: Int(size), digest: [0; 32] }
        expect answer == :ok(Layout { table_end: table_end(1), sections: [section] })
      } else {
        expect answer == :failed(:bad_range)
      }
    }
  }
}

// A plain reading of FORMAT.md. It's none for a file that crashes the real parser.
fn plain_parse(bytes: [u8]) -> Parsers.parse? {
  if not bytes.starts_with("FLEETIMG") { return :failed(:not_an_image) }
  count = bytes.le16(10) else return :failed(:short_header)
  if bytes.le16(8) != 1 { return :failed(:bad_version) }
  rows = bytes.slice(12, table_end(count)) else return :failed(:short_table)

  var sections = List<Section>()
  for row in rows.chunks(80) {
    (name, after_name) = row[..32].cut(0)
    filler = try after_name
    is_printable = name.all(byte => byte is ' '..='~')
    if name.is_empty() or not is_printable or filler.any(byte => byte != 0) {
      return :failed(:bad_name)
    }

    (offset, size) = (try row.le64(32), try row.le64(40))
    if i128(offset) + i128(size) > bytes.size { return :failed(:bad_range) }

    var digest: [u8; 32] = [0; 32]
    for at, byte in row[48..] { digest[at] = byte }
    sections.push(Section { name: name.utf8_lossy(), offset: Int(offset), size: Int(size), digest })
  }

  :ok(Layout { table_end: table_end(count), sections })
}

// It has the shortest name and the longest, and room for a third row that's all zeros.
fn sample() -> List<u8> { image([("a", "12"), ("x".repeat(31), "")]) + zeros(300) }

test "the parser agrees with a plain one, whatever one byte of a table is changed to" {
  parser = Parser.new()
  for at in 0..table_end(2) {
    for byte in [u8(0), 1, 3, 0x1f, ' ', '~', 0x7f, 0x80, 0xff] {
      var bytes = sample()
      bytes[at] = byte
      match plain_parse(bytes) {
        some(expected) => { expect parser.parse(bytes, bytes.size) == expected }
        none => { expect at == table_end(1) + 31 }  // That's the longest name's terminator.
      }
    }
  }
}

test "the parser agrees with a plain one on damaged files" (changes: List<(u8, u8)>, size: u8?) {
  var bytes = sample()
  for (at, byte) in changes { bytes[at] = byte }
  if size is some(kept) { bytes.truncate(kept) }
  if plain_parse(bytes) is some(expected) { expect parse(bytes) == expected }
}

test "zeros at the end don't change the table" (parts: List<(u8, Text)>, padding: u16) {
  names = parts.map(((number, _)) => "section {number}")
  bytes = image(List.filled_by(parts.size, i => (names[i][..], parts[i].1[..])))
  expect parse(bytes) is :ok(_)
  expect parse(bytes + zeros(padding)) == parse(bytes)
}
