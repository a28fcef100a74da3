// A manager reports on readiness with a spreadsheet of what Team shows.
import browser
import locale
import ../rules/spreadsheet
import ../rules/team { Person }
import ./team_order

pub fn download(people: [Person]) {
  // It can't reach anyone's progress, which is all in storage.
  claim never uses Storage

  today = locale.local_date(Clock.now()) else panic("the browser knows its own zone")
  save("Team {today}.csv", spreadsheet.write(team_order.sorted(people), offset_at))
}

fn offset_at(moment: Moment) -> Duration {
  locale.utc_offset(moment) else panic("the browser knows its own zone")
}

fn save(name: Str, text: Str) { Files.download(File([text], name, type: "text/csv")) }
