// Reads an image's manifest from an open file.
import io
import runtime
import sha256 { Sha256 }
import tasks
import ./parser { Damage, Layout, Parser, max_head_size }
import ./sections { Digest, Manifest, has_distinct_names }

const chunk_size = 1 << 18

// What's wrong with a malformed image.
pub type Flaw =
  | damaged(Damage)
  | repeated_name(Text)
  | overlap(name: Text)
  | wrong_digest(name: Text)
  | stray_byte(offset: Int)

pub Flaw is Shown {
  fn text(self) -> Text {
    match self {
      :damaged(damage) => damage.message
      :repeated_name(name) => "the section {name} is named twice"
      :overlap(name) => "the section {name} overlaps another or the table"
      :wrong_digest(name) => "the section {name} doesn't match its digest"
      :stray_byte(offset) => "byte {offset} is in no section, and isn't zero"
    }
  }
}

// The ways that the parser can leave us knowing nothing about a file.
pub table ParserFault | message: Str {
  crashed             | "the parser crashed"
  impossible_answer   | "the parser gave an impossible answer"
  no_answer           | "the parser didn't answer"
}

pub type Reading = sound(Manifest) | malformed(Flaw)

// Fails with :changed if the file is written meanwhile, since a half-written file only looks
// malformed.
pub fn examine(parser: Parser, file: io.File) -> Reading {
  // A sound reading has exactly the names and digests that the parser gave, each of them once.
  claim if succeeds and result is :sound(manifest) {
    last parse returned layout
      and has_distinct_names(layout.sections)
      and manifest.describes(layout.sections)
  }

  // A table that repeats a name ends as malformed, unless the file changes or can't be read.
  claim if last parse returned layout and not has_distinct_names(layout.sections) {
    fails io.Error or (succeeds and result is :malformed(:repeated_name(_)))
  }

  // The parser is asked about this file: its real size, and all of it that can hold a table.
  claim before Parser.parse(_, head, file_size) {
    every contents: List<u8> {
      if io.holds(file.name, contents) {
        file_size == contents.size and head == contents[..min(contents.size, 12 + 65_535 * 80)]
      }
    }
  }

  claim never uses files except [files.read]

  file.fail_if_changed(() => {
    manifest = read_manifest(parser, file) catch Flaw(flaw) { return Reading.malformed(flaw) }
    Reading.sound(manifest)
  })
}

fn read_manifest(parser: Parser, file: io.File) -> Manifest {
  file_size = file.size()
  head = read_range(file, 0, min(file_size, max_head_size))

  // An earlier file or a signal may have caused a crash, so a fresh parser gets a try too.
  layout = parse(parser, head, file_size) catch ParserFault(:crashed) {
    parse(parser, head, file_size)
  }

  manifest = Manifest.of(layout.sections) catch repeated { fail Flaw.repeated_name(repeated.name) }
  verify_contents(file, file_size, layout)
  manifest
}

// A crash of the parser is a panic here, and so is an answer that breaks its port's guarded claim.
fn parse(parser: Parser, head: [u8], file_size: Size) -> Layout {
  // It passes on the parser's table or complaint as it came.
  claim if succeeds {
    any Parser.parse returned :ok(layout) { layout == result }
  }

  claim if fails Flaw(flaw) {
    any Parser.parse returned :failed(damage) { flaw == :damaged(damage) }
  }

  claim if succeeds { result.table_end <= file_size }
  claim if succeeds {
    every section in result.sections { section.offset + section.size <= file_size }
  }

  answer = tasks.isolated(() => parser.parse(head, file_size)) catch _ {
    broke_its_claim = runtime.last_stop()?.kind == "Ensures"
    fail if broke_its_claim { ParserFault.impossible_answer } else { ParserFault.crashed }
  }

  match answer {
    :ok(layout) => layout
    :failed(damage) => fail Flaw.damaged(damage)
    :malformed => fail ParserFault.impossible_answer
    :timed_out | :canceled => fail ParserFault.no_answer
  }
}

// Checks that the table tells the truth about the rest of the file. No byte is read twice, so a
// crafted table can't multiply the work.
fn verify_contents(file: io.File, file_size: Size, layout: Layout) {
  var verified_to = layout.table_end
  for section in layout.sections.sorted_by(section => section.offset) {
    // An empty section has no bytes, so it may be anywhere.
    if section.size > 0 {
      if section.offset < verified_to { fail Flaw.overlap(section.name) }
      verify_padding(file, verified_to, section.offset)
      verified_to = section.offset + section.size
    }

    digest = digest_of(file, section.offset, section.offset + section.size)
    if digest != section.digest { fail Flaw.wrong_digest(section.name) }
  }

  verify_padding(file, verified_to, file_size)
}

fn verify_padding(file: io.File, start: Size, end: Size) {
  each_chunk(file, start, end, (offset, chunk) => {
    if chunk.find_where(byte => byte != 0) is some(at) { fail Flaw.stray_byte(offset + at) }
  })
}

fn digest_of(file: io.File, start: Size, end: Size) -> Digest {
  var hash = Sha256.new()
  each_chunk(file, start, end, (_, chunk) => hash.add(chunk))
  hash.digest()
}

fn each_chunk<E>(file: io.File, start: Size, end: Size, visit: fn(Size, [u8]) fails E) {
  for offset in start..end by chunk_size {
    visit(offset, read_range(file, offset, min(chunk_size, end - offset)))
  }
}

fn read_range(file: io.File, offset: Size, size: Size) -> List<u8> {
  file.read_exact(offset, size) else fail file.error(:changed)
}
