// Reads an image's manifest from an open file.
import io
import runtime
import tasks
import ./parser { Damage, Layout, Parser, max_head_size }
import ./sections { Manifest }

// What's wrong with a malformed image.
pub type Flaw = damaged(Damage) | repeated_name(Text)

pub Flaw is Shown {
  fn text(self) -> Text {
    match self {
      :damaged(damage) => damage.message
      :repeated_name(name) => "the section {name} is named twice"
    }
  }
}

// The ways that the parser can leave us knowing nothing about a file.
pub table ParserFault | message: Str {
  crashed             | "the parser crashed"
  impossible_answer   | "the parser gave an impossible answer"
  no_answer           | "the parser didn't answer"
}

pub type Reading = sound(Manifest) | malformed(Flaw)

// Fails with :changed if the file is written meanwhile, since a half-written file only looks
// malformed.
pub fn examine(parser: Parser, file: io.File) -> Reading {
  file.fail_if_changed(() => {
    manifest = read_manifest(parser, file) catch Flaw(flaw) { return Reading.malformed(flaw) }
    Reading.sound(manifest)
  })
}

fn read_manifest(parser: Parser, file: io.File) -> Manifest {
  file_size = file.size()
  head = read_range(file, 0, min(file_size, max_head_size))

  // An earlier file or a signal may have caused a crash, so a fresh parser gets a try too.
  layout = parse(parser, head, file_size) catch ParserFault(:crashed) {
    parse(parser, head, file_size)
  }

  Manifest.of(layout.sections) catch repeated { fail Flaw.repeated_name(repeated.name) }
}

// A crash of the parser is a panic here, and so is an answer that breaks its port's guarded claim.
fn parse(parser: Parser, head: [u8], file_size: Size) -> Layout {
  claim if succeeds { result.table_end <= file_size }
  claim if succeeds {
    every section in result.sections { section.offset + section.size <= file_size }
  }

  answer = tasks.isolated(() => parser.parse(head, file_size)) catch _ {
    broke_its_claim = runtime.last_stop()?.kind == "Ensures"
    fail if broke_its_claim { ParserFault.impossible_answer } else { ParserFault.crashed }
  }

  match answer {
    :ok(layout) => layout
    :failed(damage) => fail Flaw.damaged(damage)
    :malformed => fail ParserFault.impossible_answer
    :timed_out | :canceled => fail ParserFault.no_answer
  }
}

fn read_range(file: io.File, offset: Size, size: Size) -> List<u8> {
  file.read_exact(offset, size) else fail file.error(:changed)
}
