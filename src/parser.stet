// The fleet's older C parser, in legacy/. parser.c answers the port. It runs in a process of its
// own, with no access to files, and sees only the bytes that it's passed.

import ./sections { Section }

// The header and the longest table that FORMAT.md allows. The parser never needs more of a file.
pub const max_head_size = 12 + 65_535 * 80

pub data Layout { table_end: Size, sections: List<Section> }

pub table Damage | message: Str {
  not_an_image   | "it isn't a fleet image"
  short_header   | "the header is cut short"
  bad_version    | "the format version is unknown"
  short_table    | "the section table is cut short"
  bad_name       | "a section's name isn't valid"
  bad_range      | "a section reaches outside the file"
}

pub foreign type Parser

pub port Parsers {
  Parser.new() -> Parser

  // Does nothing. After a crash, it only returns if a fresh parser could be started.
  Parser.ping(self) within 1m

  // `head` is the start of a file of `file_size` bytes.
  Parser.parse(self, head: [u8], file_size: Size) within 1m -> ok(Layout) | failed(Damage)
    guarded claim if result is :ok(layout) {
      layout.table_end <= file_size
        and layout.sections.all(section => section.offset + section.size <= file_size)
    }
}
