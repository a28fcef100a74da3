import clock { FakeClock }
import random
import test_tabs { BrowserTab, css, open_tab, wait }
import ../rules/helpers as rule_helpers { course_of, march, someone }
import ../rules/learner { Learner }
import ../rules/verdict { Verdict }
import ../views/helpers {
  World, cells_under, give_name, local, new_york, open_with, paste_list, people_column,
  people_headings, people_names, skip_to, store_people, text_of, work_one,
}

with test_tabs
with Clock = FakeClock()

const button = "Download as a spreadsheet"

const two_rows = World {
  table: ["Ash,Mail,Chat", "Elm,Post,Chat"],
  cutover: "2027-03-11",
  zone: new_york,
}

// Downloads the file, and returns its lines after the headings.
fn download_lines(tab: BrowserTab) -> List<Text> {
  (saved, count) = (tab.stored(:local, "roster"), tab.downloads().size)
  tab.click(button)
  expect tab.stored(:local, "roster") == saved and tab.downloads().size == count + 1

  body = tab.downloads()[count].body
  expect body[..3] == [0xef, 0xbb, 0xbf] and body.ends_with("\r\n")
  lines = (body[3..body.size - 2].utf8() else panic("it's UTF-8")).split_text("\r\n").list()
  expect lines[0]
    == "Technician,Formerly of,Status,Forecast,Last answer,Old habits,Not learned yet,Settled,Clock-tested,Names"
  lines[1..].map(line => Text(line))
}

fn last_file_name(tab: BrowserTab) -> Text? { tab.downloads().last()?.name }

// Kim's answer comes at 09:00 on that day, and the tab is left under Team.
fn answer_at_nine(tab: BrowserTab, day: Int, start: Str, answer: Str) {
  tab.click("Drill")
  skip_to(tab, local(day, "08:59:59"))
  work_one(tab, start, answer)
  tab.click("Team")
}

test "the file keeps up with the time, in Team's starting order however the screen is sorted" {
  set_time_limit(2m)
  tab = two_rows.open_desk()
  paste_list(tab, "Sam Roy,Elm")
  answer_at_nine(tab, 1, "Start a shift", "Mail")
  expect download_lines(tab) == [
    "Sam Roy,Elm,Not started,2027-03-02 09:00,,0,0,0,0,1",
    "Kim Lee,Ash,On course,2027-03-10 10:01,2027-03-01 09:00,1,0,0,0,1",
  ]
  expect last_file_name(tab) == "Team 2027-03-01.csv"

  // Team redraws each second, so it's only kept open for the minutes in which Kim falls behind.
  skip_to(tab, local(1, "22:58"))
  expect people_column(tab, "Status") == ["Not started", "On course"]
  wait(3m)
  for _ in 0..2 { tab.click(css(".people th:first-child button")) }
  expect people_names(tab) == ["Sam Roy", "Kim Lee"]
  expect download_lines(tab) == [
    "Kim Lee,Ash,Behind,2027-03-11 00:01,2027-03-01 09:00,1,0,0,0,1",
    "Sam Roy,Elm,Not started,2027-03-02 23:01,,0,0,0,0,1",
  ]

  // It's 2 March in UTC by now.
  expect last_file_name(tab) == "Team 2027-03-01.csv"

  // Only a first retest has this clock.
  tab.click("Drill")
  tab.click("Start a shift")
  expect tab.is_visible("15s")
}

test "the file counts the table that's in use, and not one that's being typed" {
  set_time_limit(2m)
  tab = two_rows.open_desk()
  answer_at_nine(tab, 1, "Start a shift", "Chat")
  answer_at_nine(tab, 2, "Start a rush", "Chat")
  expect download_lines(tab) == ["Kim Lee,Ash,Ready,,2027-03-02 09:00,0,0,1,1,1"]

  tab.click("Table")
  tab.type(css("textarea"), (two_rows.table + ["Ash,Fax,Scan"]).join("\n"))
  tab.click("Team")
  expect download_lines(tab) == ["Kim Lee,Ash,Ready,,2027-03-02 09:00,0,0,1,1,1"]

  for step in ["Table", "Use this table", "Team"] { tab.click(step) }
  expect download_lines(tab)
    == ["Kim Lee,Ash,On course,2027-03-03 09:00,2027-03-02 09:00,0,0,1,1,2"]
}

// It's still February in UTC.
test "in Tokyo, the file's name and times are Tokyo's, with the seconds dropped"
    with Clock = FakeClock { ms: (march(1, "08:00:44") - 9h).ms() } {
  set_time_limit(2m)
  tab = World { ..two_rows, zone: "Asia/Tokyo" }.open_desk()
  tab.click("Start a shift")
  wait(1s)
  for step in ["I don't know", "End shift", "Team"] { tab.click(step) }
  expect download_lines(tab)
    == ["Kim Lee,Ash,On course,2027-03-02 08:11,2027-03-01 08:00,0,1,0,0,1"]
  expect last_file_name(tab) == "Team 2027-03-01.csv"
}

test "odd names are made safe in the file, and stay as they are on the screen" {
  set_time_limit(2m)
  tab = two_rows.open_team()
  paste_list(tab, "Roy, Sam\tAsh\nJo \"JP\" Park\tAsh\n=SUM(1,2)\tAsh\nTomás Reyes\tAsh")
  expect download_lines(tab)
    == [`"'=SUM(1,2)"`, `"Jo ""JP"" Park"`, `"Roy, Sam"`, "Tomás Reyes"].map(
      name => Text("{name},Ash,Not started,2027-03-02 04:00,,0,0,0,0,1")
    )
  expect people_names(tab) == ["=SUM(1,2)", `Jo "JP" Park`, "Roy, Sam", "Tomás Reyes"]
}

test "someone with nothing to drill has no times, and no names" {
  set_time_limit(2m)
  tab = World { ..two_rows, table: two_rows.table + ["Elm,Post,Wiki"] }.open_team()
  paste_list(tab, "Sam Roy,Elm")
  expect download_lines(tab) == ["Sam Roy,Elm,Not started,,,0,0,0,0,0"]
}

test "a fresh browser has nobody to report, and a team of 300 is all in the file, even on a phone" {
  set_time_limit(2m)
  tab = open_tab("/?show=team")
  expect tab.is_disabled(button)
  names = List.filled_by(300, i => Text("Person {i.zero_pad(3)}"))
  tab.paste("Team list", names.reversed().map(name => Text("{name},Larkspur")).join("\n"))
  tab.click("Add to the team")
  for (width, height) in [(1280, 800), (390, 844)] {
    tab.resize(width, height)
    tab.scroll_by(css(".people h2"), 0.0, 3000.0)
    expect download_lines(tab).map(line => Text(line.cut(',').0)) == names
  }
}

test "a Guest is left out of the file until they give a name, and Team says so" {
  set_time_limit(2m)
  tab = open_with(["Ash,Mail,Chat"])
  tab.click("I worked at Ash")
  work_one(tab, "Start a shift", "Mail")
  tab.click("Team")
  expect tab.is_disabled(button)
  paste_list(tab, "Sam Roy,Ash")
  expect people_names(tab) == ["Sam Roy", "Guest"]
  expect text_of(tab, ".people > p").starts_with("Guests are left out of the spreadsheet.")
  expect download_lines(tab).map(line => line.cut(',').0) == ["Sam Roy"]

  for step in ["Drill", "Download my progress"] { tab.click(step) }
  give_name(tab, "Kim Lee")
  tab.click("Team")
  expect text_of(tab, ".people > p") == ""
  expect download_lines(tab).map(line => line.cut(',').0) == ["Sam Roy", "Kim Lee"]
}

// Case, accents and digits sort differently for a reader than they do as bytes.
const awkward_names: List<Text> = [
  "Zoe", "desk 10", "Émile", "al", "Desk 9", "Emile", "Ødegaard", "Bo",
]

const eight_rows: List<Text> = [
  "Both,A,B", "Both,C,D", "Both,E,F", "Ash,G,H", "Ash,I,J", "Ash,K,L", "Ash,M,N", "Elm,O,P",
]

// Each name is at both companies, and everyone drills daily for a while.
fn drilled_people(seed: Int) -> List<Learner> {
  var rng = random.new(seed), people = List<Learner>()
  for company in ["Elm", "Ash"] {
    routes = course_of(company, eight_rows).routes
    for name in awkward_names {
      var learner = someone(name, company: company)
      for day in 1..=max(0, rng.below(18) - 5) {
        for route in routes {
          verdict: Verdict = if rng.below(8) > 0 { :right } else { Verdict.all[rng.below(4)] }
          learner.record(route, verdict, rng.below(3) > 0, local(day, "{10 + rng.below(14)}:07:59"))
        }
      }

      people.push(learner)
    }
  }

  people
}

// Turns "Mar 6, 2027, 1:05 PM" into "2027-03-06 13:05", and words such as "None yet" into nothing.
fn as_in_file(shown: Str) -> Text {
  ["Mar", day, year, clock, half] = shown.replace(",", "").words().list() else return ""
  (hour, minute) = (clock.cut(':').0.to_int() else panic("it's an hour"), clock[clock.size - 2..])
  hour_of_day = hour % 12 + (if half == "PM" { 12 } else { 0 })
  "{year}-03-{day.pad_start(2, fill: '0')} {hour_of_day.zero_pad(2)}:{minute}"
}

test "each line is what Team shows for that person, on both sides of a change of clocks" {
  set_time_limit(2m)
  tab = World {
    table: eight_rows,
    cutover: "2027-03-22",
    zone: new_york,
    now: local(13, "12:00"),
  }.open_team()

  tab.resize(1280, 2400)
  for seed in 0..4 {
    store_people(tab, drilled_people(seed))
    names = people_names(tab)
    expect names.size == 16
    columns = Map.of(people_headings, it => (Text(it), tab.texts(css(cells_under(it)))))
    shown = List.filled_by(names.size, row => {
      cell = Map.of(people_headings, it => (Text(it), columns[it][row]))
      (settled, some(routes)) = cell["Settled"].cut_text(" of ") else panic("it's a share")
      [
        names[row], cell["Formerly of"], cell["Status"], as_in_file(cell["Forecast"]),
        as_in_file(cell["Last answer"]), cell["Old habits"], cell["Not learned yet"], Text(settled),
        Text(cell["Clock-tested"].cut(' ').0), Text(routes),
      ].join(",")
    })

    expect download_lines(tab) == shown
  }
}
