// Reads an image's manifest from an open file.
import io
import runtime
import semaphore { Semaphore }
import sha256 { Sha256, sha256_of }
import tasks
import ./parser { Damage, Layout, Parser, max_head_size }
import ./renames { Renames }
import ./sections { Digest, Manifest, Section, has_distinct_names, has_distinct_new_names }

const chunk_size = 1 << 18

// A crash ends every call that's in progress, so files take turns, or the wrong one could be
// blamed.
pub shared port ParserTurns = Semaphore

// What's wrong with a malformed image.
pub type Flaw =
  | damaged(Damage)
  | repeated_name(Text)
  | overlap(name: Text)
  | wrong_digest(name: Text)
  | stray_byte(offset: Int)

pub Flaw is Shown {
  fn text(self) -> Text {
    match self {
      :damaged(damage) => damage.message
      :repeated_name(name) => "the section {name} is named twice"
      :overlap(name) => "the section {name} overlaps another or the table"
      :wrong_digest(name) => "the section {name} doesn't match its digest"
      :stray_byte(offset) => "byte {offset} is in no section, and isn't zero"
    }
  }
}

// The ways that the parser can leave us knowing nothing about a file.
pub table ParserFault | message: Str {
  crashed             | "the parser crashed"
  impossible_answer   | "the parser gave an impossible answer"
  no_answer           | "the parser didn't answer"
}

pub type Reading = sound(Manifest) | malformed(Flaw)

spec fn covers(section: Section, at: Int) -> Bool {
  section.offset <= at < section.offset + section.size
}

spec fn has_its_digest(contents: [u8], section: Section) -> Bool {
  section.offset + section.size <= contents.size
    and section.digest == sha256_of(contents[section.offset..section.offset + section.size])
}

spec fn are_apart(a: Section, b: Section) -> Bool {
  a.size == 0 or b.size == 0 or a.offset + a.size <= b.offset or b.offset + b.size <= a.offset
}

// Whether a file with this table keeps the rules under "Contents" in FORMAT.md.
spec fn is_intact(contents: [u8], layout: Layout) -> Bool {
  (every section in layout.sections {
    has_its_digest(contents, section) and (section.size == 0 or section.offset >= layout.table_end)
  })
    and (every a in layout.sections {
      every b in layout.sections { a.name == b.name or are_apart(a, b) }
    })
    and every at in layout.table_end..contents.size {
      contents[at] == 0 or any section in layout.sections { covers(section, at) }
    }
}

// Zeros at the end never make a sound image malformed, and no other bytes may be added there.
pub proof fn only_zeros_are_padding(contents: [u8], layout: Layout, added: [u8]) {
  require layout.table_end <= contents.size and is_intact(contents, layout)
  claim is_intact(contents + added, layout) == every byte in added { byte == 0 }
}

// Fails with :changed if the file is written meanwhile, since a half-written file only looks
// malformed.
pub fn examine(parser: Parser, file: io.File, renames: Renames) -> Reading {
  // A sound reading has exactly the sections that the parser gave, each once, under its new name.
  claim if succeeds and result is :sound(manifest) {
    last parse returned layout
      and has_distinct_names(layout.sections)
      and has_distinct_new_names(layout.sections, renames)
      and manifest.describes_renamed(layout.sections, renames)
  }

  // A table that repeats a name ends as malformed, unless the file changes or can't be read.
  claim if last parse returned layout and not has_distinct_names(layout.sections) {
    fails io.Error or (succeeds and result is :malformed(:repeated_name(_)))
  }

  // So does one with two names for a section, though it may have another flaw too.
  claim if last parse returned layout and not has_distinct_new_names(layout.sections, renames) {
    fails io.Error or (succeeds and result is :malformed(_))
  }

  // A flaw that's found without the renames is the one that's given.
  claim after read_manifest failed Flaw(flaw) {
    fails io.Error or (succeeds and result == :malformed(flaw))
  }

  claim if succeeds { read_manifest called }

  // Once there's a table, only the file can stand in the way of a verdict.
  claim if parse returned _ { succeeds or fails io.Error }

  // Any other table is sound exactly when the rest of the file agrees with it.
  claim if succeeds
      and last parse returned layout
      and has_distinct_new_names(layout.sections, renames) {
    every contents: List<u8> {
      if io.holds(file.name, contents) { (result is :sound(_)) == is_intact(contents, layout) }
    }
  }

  // The parser is asked about this file: its real size, and all of it that can hold a table.
  claim before Parser.parse(_, head, file_size) {
    every contents: List<u8> {
      if io.holds(file.name, contents) {
        file_size == contents.size and head == contents[..min(contents.size, 12 + 65_535 * 80)]
      }
    }
  }

  claim never uses files except [files.read]

  file.fail_if_changed(() => {
    manifest = read_manifest(parser, file) catch Flaw(flaw) { return Reading.malformed(flaw) }

    // This comes last, so that a file that's malformed as it stands is so for the same reason.
    renamed = manifest.renamed(renames) catch repeated {
      return Reading.malformed(:repeated_name(repeated.name))
    }

    Reading.sound(renamed)
  })
}

fn read_manifest(parser: Parser, file: io.File) -> Manifest {
  at_start = file.stat()
  file_size = file.size()
  head = read_range(file, at_start, 0, min(file_size, max_head_size))

  // An earlier file or a signal may have caused a crash, so a fresh parser gets a try too. One that
  // can't be started would seem to crash, which would be no fault of the file's.
  layout = semaphore.with_permit(ParserTurns, () => {
    parse(parser, head, file_size) catch ParserFault(:crashed) {
      if not is_running(parser) { fail ParserFault.no_answer }
      parse(parser, head, file_size)
    }
  }) catch tasks.CancelReason(_) {
    fail ParserFault.no_answer
  }

  manifest = Manifest.of(layout.sections) catch repeated { fail Flaw.repeated_name(repeated.name) }
  verify_contents(file, at_start, file_size, layout)
  manifest
}

// A crash of the parser is a panic here, and so is an answer that breaks its port's guarded claim.
fn parse(parser: Parser, head: [u8], file_size: Size) -> Layout {
  // It passes on the parser's table or complaint as it came.
  claim if succeeds {
    any Parser.parse returned :ok(layout) { layout == result }
  }

  claim if fails Flaw(flaw) {
    any Parser.parse returned :failed(damage) { flaw == :damaged(damage) }
  }

  claim if succeeds { result.table_end <= file_size }
  claim if succeeds {
    every section in result.sections { section.offset + section.size <= file_size }
  }

  answer = tasks.isolated(() => parser.parse(head, file_size)) catch _ {
    broke_its_claim = runtime.last_stop()?.kind == "Ensures"
    fail if broke_its_claim { ParserFault.impossible_answer } else { ParserFault.crashed }
  }

  match answer {
    :ok(layout) => layout
    :failed(damage) => fail Flaw.damaged(damage)
    :malformed => fail ParserFault.impossible_answer
    :timed_out | :canceled => fail ParserFault.no_answer
  }
}

fn is_running(parser: Parser) -> Bool {
  tasks.isolated(() => parser.ping() is :ok) catch _ { false }
}

// Checks that the table tells the truth about the rest of the file. No byte is read twice, so a
// crafted table can't multiply the work.
fn verify_contents(file: io.File, at_start: io.Stat, file_size: Size, layout: Layout) {
  proved require has_distinct_names(layout.sections) and layout.table_end <= file_size
  proved require every section in layout.sections { section.offset + section.size <= file_size }
  claim every contents: List<u8> {
    if io.holds(file.name, contents) and contents.size == file_size {
      (if succeeds { is_intact(contents, layout) })
        and (if fails Flaw(_) { not is_intact(contents, layout) })
    }
  }

  var verified_to = layout.table_end
  by_offset = layout.sections.sorted_by(section => section.offset)
  for done, section in by_offset {
    invariant layout.table_end <= verified_to <= file_size
    invariant every i in 0..done {
      by_offset[i].size == 0
        or layout.table_end <= by_offset[i].offset
          and by_offset[i].offset + by_offset[i].size <= verified_to
    }

    invariant verified_to == layout.table_end or any i in 0..done {
      by_offset[i].size > 0 and by_offset[i].offset + by_offset[i].size == verified_to
    }

    invariant every j in 0..done {
      every i in 0..j { are_apart(by_offset[i], by_offset[j]) }
    }

    invariant every contents: List<u8> {
      if io.holds(file.name, contents) and contents.size == file_size {
        (every i in 0..done { has_its_digest(contents, by_offset[i]) })
          and every at in layout.table_end..verified_to {
            contents[at] == 0 or any i in 0..done { covers(by_offset[i], at) }
          }
      }
    }

    // An empty section has no bytes, so it may be anywhere.
    if section.size > 0 {
      if section.offset < verified_to { fail Flaw.overlap(section.name) }
      verify_padding(file, at_start, verified_to, section.offset)
      verified_to = section.offset + section.size
    }

    digest = digest_of(file, at_start, section.offset, section.offset + section.size)
    if digest != section.digest { fail Flaw.wrong_digest(section.name) }
  }

  verify_padding(file, at_start, verified_to, file_size)
}

fn verify_padding(file: io.File, at_start: io.Stat, start: Size, end: Size) {
  claim every contents: List<u8> {
    if io.holds(file.name, contents) and end <= contents.size {
      (if succeeds {
        every at in start..end { contents[at] == 0 }
      })
        and (if fails Flaw(flaw) {
          flaw is :stray_byte(at) and start <= at < end and contents[at] != 0
        })
    }
  }

  for offset in start..end by chunk_size {
    chunk = read_range(file, at_start, offset, min(chunk_size, end - offset))
    if chunk.find_where(byte => byte != 0) is some(at) { fail Flaw.stray_byte(offset + at) }
  }
}

fn digest_of(file: io.File, at_start: io.Stat, start: Size, end: Size) -> Digest {
  proved require start <= end
  claim every contents: List<u8> {
    if succeeds and io.holds(file.name, contents) and end <= contents.size {
      result == sha256_of(contents[start..end])
    }
  }

  var hash = Sha256.new(), offset = start
  spec var hashed = List<u8>()
  while offset < end {
    invariant start <= offset <= end and hash.has_input(hashed) and hashed.size == offset - start
    invariant every contents: List<u8> {
      if io.holds(file.name, contents) and end <= contents.size {
        hashed == contents[start..offset]
      }
    }

    chunk = read_range(file, at_start, offset, min(chunk_size, end - offset))
    hash.add(chunk)
    offset += chunk.size
    spec hashed += chunk
  }

  hash.digest()
}

// Gives up as soon as the file has changed, since reading the rest of a large one can take minutes.
// For the same reason it lets the other folder's watcher run.
fn read_range(file: io.File, at_start: io.Stat, offset: Size, size: Size) -> List<u8> {
  if not tasks.yield_now() { fail file.error(:canceled) }
  if file.stat() != at_start { fail file.error(:changed) }
  file.read_exact(offset, size) else fail file.error(:changed)
}
