// A manager reports on readiness with a spreadsheet of what Team shows.
import browser
import locale
import ../rules/spreadsheet
import ../rules/team { Person }

pub fn download(people: [Person]) {
  // It can't reach anyone's progress, which is all in storage.
  claim never uses Storage

  today = locale.local_date(Clock.now()) else panic("the browser knows its own zone")
  save("Team {today}.csv", spreadsheet.write(in_starting_order(people), offset_at))
}

// This is the order of Team's table until someone sorts it: by status, and then by name.
fn in_starting_order(take people: List<Person>) -> List<Person> {
  locale.sort_by(edit people, person => person.name)
  people.sorted_by(person => Int(person.status))
}

fn offset_at(moment: Moment) -> Duration {
  locale.utc_offset(moment) else panic("the browser knows its own zone")
}

fn save(name: Str, text: Str) { Files.download(File([text], name, type: "text/csv")) }
