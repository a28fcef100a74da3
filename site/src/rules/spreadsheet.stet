// Writes Team's people as a CSV file for a spreadsheet.
import csv
import time
import ./team { Person }

const headings: List<Text> = [
  "Technician", "Formerly of", "Status", "Forecast", "Last answer", "Old habits", "Not learned yet",
  "Settled", "Clock-tested", "Names",
]

// Excel needs this to show accents.
const byte_order_mark = "\u{feff}"

// No file may carry a Guest's progress.
pub fn reported(people: [Person]) -> List<Person> {
  claim every person in result { not person.is_guest and people.has(person) }
  claim result.size == people.count(person => not person.is_guest)

  people.filter(person => not person.is_guest)
}

// `offset_at` says how far local clocks are ahead of UTC, which differs from one moment to another.
pub fn write(people: [Person], offset_at: fn(Moment) -> Duration) -> Text {
  spec named = people.filter(person => not person.is_guest)

  // Whatever the names contain, the file reads back as the headings, and then ten cells for each
  // person who isn't a Guest.
  claim csv.rows(result, ',') succeeds
  claim if csv.rows(result, ',') returns read {
    read.size == named.size + 1
      and read[0] == headings
      and every i, person in named { is_line_of(read[i + 1], person) }
  }

  lines = reported(people).map(person => {
    cells(person, local_time(person.forecast, offset_at), local_time(person.last_answer, offset_at))
  })

  as_csv([headings] + lines)
}

spec fn is_line_of(line: [Text], person: Person) -> Bool {
  line.size == 10
    and is_cell_of(line[0], person.name)
    and is_cell_of(line[1], person.company)
    and line[2] == person.status.label
    and (line[3] == "") == (person.forecast is none)
    and (line[4] == "") == (person.last_answer is none)
    and line[5].to_int() == person.habits
    and line[6].to_int() == person.unknowns
    and line[7].to_int() == person.settled
    and line[8].to_int() == person.clock_tested
    and line[9].to_int() == person.routes
}

spec fn is_cell_of(cell: Str, name: Str) -> Bool {
  not opens_formula(cell) and if opens_formula(name) { cell == "'" + name } else { cell == name }
}

spec fn opens_formula(cell: Str) -> Bool {
  cell.starts_with("=") or cell.starts_with("+") or cell.starts_with("-") or cell.starts_with("@")
}

fn cells(person: Person, forecast: Str, last_answer: Str) -> List<Text> {
  proved require (forecast == "") == (person.forecast is none)
  proved require (last_answer == "") == (person.last_answer is none)
  claim is_line_of(result, person)

  [
    never_a_formula(person.name), never_a_formula(person.company), person.status.label, forecast,
    last_answer, "{person.habits}", "{person.unknowns}", "{person.settled}",
    "{person.clock_tested}", "{person.routes}",
  ]
}

// csv's writer for people has other rules, which leave "-5" as it is, and may quote a whole line.
fn never_a_formula(name: Str) -> Text {
  if name.bytes.first() is some('=' | '+' | '-' | '@') { "'{name}" } else { name }
}

fn local_time(moment: Moment?, offset_at: fn(Moment) -> Duration) -> Text {
  known = moment else return ""
  local = known + offset_at(known)
  clock = time.time_of_day(local)
  "{time.date(local)} {clock.hour.zero_pad(2)}:{clock.minute.zero_pad(2)}"
}

fn as_csv(lines: [List<Text>]) -> Text {
  proved require every line in lines { line.size == 10 }
  claim csv.rows(result, ',') succeeds
  claim if csv.rows(result, ',') returns read { read == lines }

  var writer = csv.Writer.for_programs(',')
  for done, line in lines {
    // What's written so far reads back as the lines that are done.
    invariant csv.is_written_table(writer.pending_text(), lines[..done], ',', false)

    spec before = writer
    writer.write_row(line)
    proof csv.written_table_grows(writer.pending_text(), before.pending_text(), lines, done, before)
  }

  proof csv.written_table_reads_back(writer.pending_text(), lines, ',', false)
  byte_order_mark + writer.take_text()
}
