// A table travels to the technicians in a link's fragment, which browsers send to no server.
import codec

pub const prefix = "table="

// The size comes first, since chat programs cut long links short, and half a table would pass for a
// whole one.
pub fn to_fragment(table: Str) -> Text { "{prefix}{table.size}.{codec.base64_url(table)}" }

pub fn from_fragment(fragment: Str) -> Text? {
  (size, encoded) = (try fragment.strip_prefix(prefix)).cut('.')
  bytes = try codec.from_base64(try encoded)
  if size.to_int() != bytes.size { return none }
  try bytes.utf8()
}

test "a table reads back from its link, and from no shorter one" (table: Text) {
  fragment = to_fragment(table)
  expect from_fragment(fragment) == table
  for size in 0..fragment.size { expect from_fragment(fragment[..size]) is none }
}
