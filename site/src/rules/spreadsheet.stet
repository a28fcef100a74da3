// Writes Team's people as a CSV file for a spreadsheet.
import csv
import time
import ./team { Person }

const headings: List<Text> = [
  "Technician", "Formerly of", "Status", "Forecast", "Last answer", "Old habits", "Not learned yet",
  "Settled", "Clock-tested", "Names",
]

// Excel needs this to show accents.
const byte_order_mark = "\u{feff}"

// No file may carry a Guest's progress.
pub fn reported(people: [Person]) -> List<Person> { people.filter(person => not person.is_guest) }

// `offset_at` says how far local clocks are ahead of UTC, which differs from one moment to another.
pub fn write(people: [Person], offset_at: fn(Moment) -> Duration) -> Text {
  lines = reported(people).map(person => {
    cells(person, local_time(person.forecast, offset_at), local_time(person.last_answer, offset_at))
  })

  as_csv([headings] + lines)
}

fn cells(person: Person, forecast: Str, last_answer: Str) -> List<Text> {
  [
    never_a_formula(person.name), never_a_formula(person.company), person.status.label, forecast,
    last_answer, "{person.habits}", "{person.unknowns}", "{person.settled}",
    "{person.clock_tested}", "{person.routes}",
  ]
}

// csv's writer for people has other rules, which leave "-5" as it is, and may quote a whole line.
fn never_a_formula(name: Str) -> Text {
  if name.bytes.first() is some('=' | '+' | '-' | '@') { "'{name}" } else { name }
}

fn local_time(moment: Moment?, offset_at: fn(Moment) -> Duration) -> Text {
  known = moment else return ""
  local = known + offset_at(known)
  clock = time.time_of_day(local)
  "{time.date(local)} {clock.hour.zero_pad(2)}:{clock.minute.zero_pad(2)}"
}

fn as_csv(lines: [List<Text>]) -> Text {
  var writer = csv.Writer.for_programs(',')
  for line in lines { writer.write_row(line) }
  byte_order_mark + writer.take_text()
}
