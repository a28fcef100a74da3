import clock { FakeClock }
import json
import test_tabs { BrowserTab, css }
import ../rules/helpers as rule_helpers { course_of, someone }
import ../rules/learner { Learner }
import ./helpers {
  World, add_progress, link_to, local, new_york, paste_list, people_column, people_names, text_of,
  work_one,
}

with test_tabs
with Clock = FakeClock()

const two_rows: List<Text> = ["Ash,Mail,Chat", "Elm,Post,Chat"]

// It's noon on 2 March, and cutover is on the 5th.
fn with_people(people: [Learner]) -> World {
  World { table: two_rows, cutover: "2027-03-05", people, zone: new_york, now: local(2, "12:00") }
}

// Returns the warnings that were given first, and leaves the tab under Team.
fn use_table(tab: BrowserTab, text: Str) -> List<Text> {
  tab.click(css("nav a", text: "Table"))
  tab.type(css("textarea"), text)
  warnings = tab.texts(css(".dropped p"))
  tab.click("Use this table")
  expect tab.count(css(".dropped p")) == 0
  tab.click("Team")
  warnings
}

fn not_counted(tab: BrowserTab) -> List<Text> { tab.texts(css(".not-counted li span")) }

test "a respelled company's people are listed as not counted, until the old spelling is back" {
  set_time_limit(2m)
  var kim = someone("Kim Lee"), sam = someone("Sam Roy", company: "Elm")
  kim.record(course_of("Ash", two_rows).routes[0], :habit, false, local(2, "09:00"))
  for day in 1..=2 {
    sam.record(course_of("Elm", two_rows).routes[0], :right, true, local(day, "09:00"))
  }

  tab = with_people([kim, sam]).open_team()
  expect use_table(tab, "Ash Ltd,Mail,Chat\nElm,Post,Chat")
    == ["Ash isn't in this table, so 1 person from Ash would no longer be counted."]
  for _ in 0..2 {
    expect text_of(tab, ".overview h2") == "1 of 1 is ready"
    expect not_counted(tab) == ["Kim Lee from Ash"] and tab.is_visible("1 person is not counted")
    expect tab.is_visible("No name is giving trouble just now.")
    tab.reload()
  }

  tab.click("Download as a spreadsheet")
  expect tab.downloads()[0].text().lines()[1..].map(line => line.cut(',').0) == ["Sam Roy"]

  expect use_table(tab, two_rows.join("\n")).is_empty()
  expect text_of(tab, ".overview h2") == "1 of 2 is ready" and tab.count(css(".not-counted")) == 0
  expect people_names(tab) == ["Kim Lee", "Sam Roy"]
  expect people_column(tab, "Status") == ["Behind", "Ready"]
  expect people_column(tab, "Old habits") == ["1", "0"]
}

test "someone who isn't counted is removed only after a yes, even if nobody is counted" {
  set_time_limit(2m)
  tab = with_people([someone("Kim", company: "Oak"), someone("Kim", company: "Yew")]).open_team()
  for (answer, left) in [("Cancel", "Kim from Oak / Kim from Yew"), ("Remove", "Kim from Yew")] {
    tab.click("Remove Kim of Oak")
    tab.click(answer)
    tab.reload()
    expect not_counted(tab).join(" / ") == left
  }
}

test "someone whose company has nothing to drill is counted, and has no desk until it has" {
  set_time_limit(2m)
  tab = World { table: two_rows }.open_desk()
  work_one(tab, "Start a shift", "Mail")
  expect use_table(tab, "Ash,Mail,TBD\nElm,Post,Chat").is_empty()
  expect text_of(tab, ".overview h2") == "0 of 1 are ready" and people_names(tab) == ["Kim Lee"]
  expect ["Status", "Forecast", "Old habits"].flat_map(it => people_column(tab, it))
    == ["Not started", "Nothing to drill", "0"]
  expect not_counted(tab).is_empty() and tab.is_visible("No name is giving trouble just now.")
  tab.click("Drill")
  expect text_of(tab, ".company strong") == "Elm" and tab.count(css(".returning")) == 0

  expect use_table(tab, two_rows.join("\n")).is_empty()
  tab.click("Drill")
  expect tab.is_visible("Kim Lee's desk") and text_of(tab, ".habits .tape") == "Mail"
}

test "a link drops a company with no warning, and its people's files are then turned down" {
  set_time_limit(2m)
  tab = World { table: two_rows }.open()
  paste_list(tab, "Kim Lee,Ash")
  tab.visit(link_to("Elm,Post,Chat"))
  question = text_of(tab, "dialog")
  expect question.starts_with("Use the table from this link?") and not question.contains("Ash")
  for step in ["Use the link's table", "Team"] { tab.click(step) }
  expect not_counted(tab) == ["Kim Lee from Ash"]

  for (name, refusal) in [
    ("Kim Lee", "Kim Lee is from Ash, which isn't in this table."),
    ("Guest", "Guest.json is a Guest's file. Ask them to download it again with a name."),
  ] {
    var learner = someone(name)
    learner.record(course_of("Ash", two_rows).routes[0], :habit, false, Clock.now())
    add_progress(tab, "{name}.json", json.encode(learner).bytes)
    expect tab.is_visible(refusal)
  }

  expect use_table(tab, two_rows.join("\n")).is_empty() and people_names(tab) == ["Kim Lee"]
  expect people_column(tab, "Status") == ["Not started"]
  expect people_column(tab, "Old habits") == ["0"]
}

// What an edit may make of one company's line, which has $ for its name.
table Edit   | line: Str                | keeps_company: Bool {
  other_case | "$,Fax,Scan"             | true
  unreadable | "$,Fax,TBD"              | true
  disputed   | "$,Fax,Scan\n$,Fax,Post" | true
  respelled  | "$ Ltd,Fax,Scan"         | false
  shared     | "Both,Tel,Voice"         | false
  deleted    | ""                       | false
}

test "after any edit, each named person is counted or listed, and whoever drops out was warned of" {
  set_time_limit(2m)
  (ash, elm) = (each(Edit.all), each(Edit.other_case, Edit.deleted))
  tab = with_people([
    someone("Sam", company: "Elm"), someone("Kim"), someone("Guest"), someone("Jo", company: "Oak"),
    someone("Guest", company: "Oak"), someone("bo", company: "ASH"),
  ]).open_team()

  warnings =
    use_table(tab, "Yew,A,B\n{ash.line.replace("$", "ash")}\n{elm.line.replace("$", "ELM")}")
  var counted = List<Text>(), listed: List<Text> = ["Jo from Oak"], warned = List<Text>()
  if ash.keeps_company {
    counted += ["bo", "Guest", "Kim"]
  } else {
    listed += ["bo from ASH", "Kim from Ash"]
    warned.push("Ash isn't in this table, so 2 people from Ash would no longer be counted.")
  }

  if elm.keeps_company {
    counted.push("Sam")
  } else {
    listed.push("Sam from Elm")
    warned.push("Elm isn't in this table, so 1 person from Elm would no longer be counted.")
  }

  expect warnings == warned and people_names(tab) == counted
  expect not_counted(tab) == listed.sorted_by(line => line.lower_ascii())
}
