import random
import sha256 { sha256 }
import sim
import system { FakeDisk }
import tasks
import ./parser { Parsers }
import ./samples { Row, head, image, zeros }
import ./sections { Drift, Section, compare }

with Fs, Disk, FileInfo, FileControl = FakeDisk.new(), ParserTurns = Semaphore.new(1)

fn no_renames() -> Renames { Renames.parse([]) }

fn examine_bytes(bytes: [u8], renames: [Text] = []) -> Reading {
  Fs.files["image"] = copy bytes
  examine(Parser.new(), io.open("image"), Renames.parse(renames))
}

fn flaw_of(bytes: [u8]) -> Flaw? {
  if examine_bytes(bytes) is :malformed(flaw) { flaw } else { none }
}

fn drift_between(first: [u8], second: [u8]) -> Drift? {
  :sound(baseline) = examine_bytes(first) else return none
  :sound(other) = examine_bytes(second) else return none
  compare(baseline, other)
}

// With so few names and contents, two generated images often have some in common.
type Name = boot | kernel | root | data

table Contents | text: Str {
  empty        | ""
  one          | "1"
  two          | "2"
  zero_ended   | "1\0"
}

data Sample { parts: Map<Name, Contents>, gap: u8, padding: u8 }

fn Sample.bytes(self) -> List<u8> {
  image(@parts.map((name, contents) => (name.name, contents.text)), Int(@gap))
    + zeros(Int(@padding))
}

test "drift agrees with a comparison of the contents" (before: Sample, after: Sample) {
  var expected = Drift {}
  for name in Name.all.sorted_by(name => name.name) {
    match (before.parts.get(name), after.parts.get(name)) {
      (none, some(_)) => expected.added.push(name.name)
      (some(_), none) => expected.removed.push(name.name)
      (some(was), some(now)) if was != now => expected.changed.push(name.name)
      else => {}
    }
  }

  expect drift_between(before.bytes(), after.bytes()) == expected
}

test "order and padding are never drift" (sample: Sample, seed: u64, gap: u8, padding: u8) {
  var parts = sample.parts.map((name, contents) => (name, contents)), rng = random.new(seed)
  rng.shuffle(edit parts)
  other = Sample { parts: Map.of_pairs(parts), gap, padding }
  expect drift_between(sample.bytes(), other.bytes()) == Drift {}
}

test "renaming reads an image as if it had been built with the new names" (
  sample: Sample,
  wanted: Map<Name, Name>,
) {
  var new_names = copy wanted
  new_names.retain((_, new_name) => not wanted.has(new_name))
  renames = new_names.map((old_name, new_name) => "{old_name.name}={new_name.name}")
  rebuilt = image(
    sample.parts.map((name, contents) => ((new_names.get(name) else name).name, contents.text))
  )
  expect examine_bytes(sample.bytes(), renames) == examine_bytes(rebuilt)
}

test "renaming never changes what's wrong with a malformed image" (sample: Sample, at: Size) {
  var bytes = sample.bytes()
  bytes[at % bytes.size] ^= 1
  if flaw_of(bytes) is some(flaw) {
    expect examine_bytes(bytes, ["boot=root", "kernel=root", "data=other"]) == :malformed(flaw)
  }
}

test "a repeated name or a damaged table makes an image malformed" {
  expect flaw_of(image([("a", "1"), ("b", "2"), ("a", each("1", "3"))])) == :repeated_name("a")
  expect flaw_of(head([Row { name: "a", offset: 92, size: 1 }])) == :damaged(:bad_range)
  expect flaw_of([]) == :damaged(:not_an_image)
}

test "a range outside the file is never believed, whatever the parser says" {
  sim.allow_panics(1)
  (offset, size) = each((12, 1), (13, 0), (1 << 56, 1 << 56))
  section = Section { name: "a", offset, size, digest: [0; 32] }
  Parsers.parse.answer_next(:ok(Layout { table_end: 12, sections: [section] }))
  expect examine_bytes(image([])) fails ParserFault.impossible_answer
}

test "a parser that doesn't answer properly gives no verdict" {
  Parsers.parse.answer_next(:timed_out)
  expect examine_bytes(image([])) fails ParserFault.no_answer
  Parsers.parse.answer_next(:malformed)
  expect examine_bytes(image([])) fails ParserFault.impossible_answer
}

test "a change to any byte after the table makes an image malformed" {
  var bytes = image([("a", "12"), ("b", "34")], gap: 2) + zeros(2)
  at = each(172..182)
  bytes[at] ^= 1
  expected: Flaw = match at {
    174..=175 => :wrong_digest("a")
    178..=179 => :wrong_digest("b")
    else => :stray_byte(at)
  }

  expect flaw_of(bytes) == expected
}

test "sections and padding may be longer than a chunk" {
  contents = "x".repeat(chunk_size + each(-1, 0, 1))
  var bytes = image([("a", contents)]) + zeros(chunk_size + 1)
  expect flaw_of(bytes) is none
  bytes[bytes.size - 1] = 1
  expect flaw_of(bytes) == :stray_byte(bytes.size - 1)
  bytes[92 + contents.size - 1] = 'y'
  expect flaw_of(bytes) == :wrong_digest("a")
}

fn row(name: Str, offset: u64, contents: Str) -> Row {
  Row { name, offset, size: u64(contents.size), digest: sha256(contents) }
}

test "the table needn't be in the order of the contents, and an empty section may be anywhere" {
  rows = [row("b", 254, "34"), row("a", 252, "12"), row("empty", each(0, 252, 253, 256), "")]
  expect drift_between(
    concat([head(rows), "1234"]),
    image([("empty", ""), ("a", "12"), ("b", "34")]),
  ) == Drift {}
}

test "an empty section needs the right digest too" {
  expect flaw_of(head([Row { name: "a", offset: 92, size: 0 }])) == :wrong_digest("a")
}

test "a section may not overlap another, or the table" {
  expect flaw_of(concat([head([row("a", 172, "12"), row("b", 173, "23")]), "123"])) == :overlap("b")
  expect flaw_of(head([row("a", 0, "FLEET")])) == :overlap("a")
}

test "a file that changes while it's read gives no verdict" {
  Fs.files["image"] = image([("a", "12")])
  file = io.open("image")
  parser = Parser.new()
  new_contents = each(image([]), image([("a", "345")]), image([("a", "12")]) + zeros(1))

  // The second task runs while the first waits for the parser.
  _ = tasks.all(
    () => {
      expect examine(parser, file, no_renames()) fails io.Error { reason: :changed, .. }
    },
    () => { _ = Fs.write("image", new_contents) },
  )
}

test "once a file has changed, no more of its sections or padding is read" {
  long = "x".repeat(3 * chunk_size)
  bytes = each(image([("a", long)]), image([("a", "1")], gap: long.size), image([]) + zeros(99))
  Fs.files["image"] = bytes
  file = io.open("image")
  parser = Parser.new()
  added = zeros(each(0, 1))
  _ = tasks.sleep(1s)  // A write in the same tick would leave the time as it was.

  // The change comes while the first task waits for the parser.
  _ = tasks.all(
    () => {
      expect examine(parser, file, no_renames()) fails io.Error { reason: :changed, .. }
    },
    () => { _ = Fs.write("image", bytes + added) },
  )

  expect Disk.read_at.calls.size == 1  // That one is for the table.
}

// Stands in for a parser whose process is down for a while. Each call takes a second.
type FailingParser { down_until: MonotonicTime }

fn FailingParser.crash_if_down(self) {
  _ = tasks.sleep(1s)
  if Clock.monotonic() < @down_until { panic("the parser's process ended") }
}

FailingParser is Parsers {
  fn new(self) -> Parser { panic("the test makes a real one") }

  fn ping(self, _parser: Parser) -> Parsers.ping {
    @crash_if_down()
    :ok
  }

  fn parse(self, _parser: Parser, _head: [u8], _file_size: Size) -> Parsers.parse {
    @crash_if_down()
    :ok(Layout { table_end: 12, sections: [] })
  }
}

test "an outage of the parser, however long, is never blamed on the file" {
  sim.allow_panics(9)
  Fs.files["image"] = image([])
  parser = Parser.new()
  calls_that_crash = each(0..9)
  with Parsers = FailingParser { down_until: Clock.monotonic() + 1s * calls_that_crash + 500ms } {
    if calls_that_crash <= 1 {
      expect examine(parser, io.open("image"), no_renames()) is :sound(_)
    } else {
      expect examine(parser, io.open("image"), no_renames()) fails ParserFault.no_answer
    }
  }
}
