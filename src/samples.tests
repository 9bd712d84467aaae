// Builds images for the tests, from FORMAT.md alone.
import sha256

// A row of the section table, which needn't be true or valid.
pub data Row { name: Text, offset: u64, size: u64, digest: [u8; 32] = [0; 32] }

pub fn table_end(count: Int) -> Int { 12 + 80 * count }

pub fn zeros(count: Int) -> List<u8> { List.filled(count, u8(0)) }

// Returns a header and a section table.
pub fn head(rows: [Row]) -> List<u8> {
  var bytes = copy "FLEETIMG".bytes
  bytes.put_le16(1)
  bytes.put_le16(u16(rows.size))
  for row in rows {
    bytes.extend(row.name)
    bytes.extend(zeros(32 - row.name.size))
    bytes.put_le64(row.offset)
    bytes.put_le64(row.size)
    bytes.extend(row.digest)
  }

  bytes
}

// Returns an image with these names and contents, and `gap` bytes of padding before each section.
pub fn image(sections: [(Str, Str)], gap: Int = 0) -> List<u8> {
  var rows = List<Row>(), body = List<u8>()
  for (name, contents) in sections {
    body.extend(zeros(gap))
    offset = u64(table_end(sections.size) + body.size)
    rows.push(Row { name, offset, size: u64(contents.size), digest: sha256.sha256(contents) })
    body.extend(contents)
  }

  head(rows) + body
}
