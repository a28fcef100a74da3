// A table travels to the technicians in a link's fragment, which browsers send to no server.
import codec
import time { Date }
import ./plan { Plan }

pub const prefix = "table="

// The date and the size come first, since chat programs cut long links short. Half a table would
// pass for a whole one, and a link that had lost its date for one that never had any.
pub fn to_fragment(plan: Plan) -> Text {
  date = if plan.cutover is some(day) { "{day}." } else { "" }
  "{prefix}{date}{plan.table.size}.{codec.base64_url(plan.table)}"
}

pub fn from_fragment(fragment: Str) -> Plan? {
  match (try fragment.strip_prefix(prefix)).split('.').list() {
    [size, encoded] => Plan { table: try read_table(size, encoded) }
    [date, size, encoded] => Plan {
      table: try read_table(size, encoded),
      cutover: try Date.parse(date),
    }
    else => none
  }
}

fn read_table(size: Str, encoded: Str) -> Text? {
  bytes = try codec.from_base64(encoded)
  if size.to_int() != bytes.size { return none }
  try bytes.utf8()
}

test "a table and its date read back from their link, and from no shorter one" (plan: Plan) {
  fragment = to_fragment(plan)
  expect from_fragment(fragment) == plan
  for size in 0..fragment.size { expect from_fragment(fragment[..size]) is none }
}

// Links were like this before they had dates.
expect from_fragment("table=13.QXNoLE1haWwsQ2hhdA") == Plan { table: "Ash,Mail,Chat" }

expect from_fragment("table=2027-02-30.13.QXNoLE1haWwsQ2hhdA") is none
