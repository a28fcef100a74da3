import test_tabs { css, open_tab, wait }
import ./views/helpers {
  join, open_with, people_column, people_names, route_to, start_shift, text_of,
}

with test_tabs

test "README.md's example runs as it's shown" {
  set_time_limit(2m)
  tab = open_tab("/")
  for step in ["Table", "Clear"] { tab.click(step) }
  tab.paste(css("textarea"), """
    Company | Old name | New name
    Ash     | Mail     | Chat
    Elm     | Post     | Chat
    """)
  expect tab.is_visible("2 rows to drill, for Ash and Elm")
  for step in ["Use this table", "Drill"] { tab.click(step) }
  join(tab, "Kim Lee", "Ash")
  tab.click("Start a shift")
  expect text_of(tab, ".ticket h2").ends_with(" Mail")
  route_to(tab, "Mail")
  expect text_of(tab, ".stamp") == "Old habit" and tab.is_visible("It's Chat now.")
  tab.click("Team")
  expect people_names(tab) == ["Kim Lee"] and people_column(tab, "Status") == ["On course"]
  expect people_column(tab, "Old habits") == ["1"]
  expect text_of(tab, ".troubles .names") == "Mail → Chat"
}

test "every screen fits a phone, even with a very long name" {
  set_time_limit(2m)
  long = "Infrastructure".repeat(4)
  tab = open_with(["Ash,{long},{long}2,{long}", "Ash,{long},Desk,else", "Elm,A,B", "Elm,A,{long}"])
  tab.resize(360, 740)
  expect not tab.overflows_horizontally(css("html"))
  join(tab, "Kim", "Ash")
  tab.click("Start a shift")
  expect not tab.overflows_horizontally(css("[role=listbox]"))
  expect not tab.overflows_horizontally(css("html"))
  route_to(tab, long)
  for step in ["End shift", "Back to my desk", "What changed", "Table", "Team", "Drill"] {
    expect not tab.overflows_horizontally(css("html"))
    tab.click(step)
  }
}

test "a full name can be given on a small phone, and fits there" {
  set_time_limit(2m)
  tab = open_tab("/")
  tab.resize(320, 640)
  join(tab, "Maria Guadalupe Fernandez de la Cruz", "Larkspur")
  for step in ["Switch person", "I worked at Larkspur", "Download my progress"] {
    tab.click(step)
    expect not tab.overflows_horizontally(css("html"))
  }

  expect not tab.overflows_horizontally(css("dialog"))
}

const twelve_cases: List<Text> = [
  "the laptop is a Mac", "the user is a VIP", "it's on loan", "in the Leeds office",
  "in the York office", "working from home", "an iPad", "under warranty", "lost or stolen",
  "it runs Linux", "a new starter", "a lab machine",
]

test "a phone shows a timed ticket of a twelve-way split together with all of its names" {
  set_time_limit(2m)
  rows = List.filled_by(12, i => Text("Ash,PC,Queue {i},{twelve_cases[i]},It won't charge"))
  tab = start_shift(rows.map(row => row[..]))
  tab.resize(390, 844)
  route_to(tab, "PC")
  wait(1m)
  tab.click("Continue")

  own = twelve_cases.first_where(case => text_of(tab, ".confirmed") == "Confirmed: {case}")
    else panic("the ticket confirms a case")
  others = twelve_cases.filter(case => case != own).join(" · ")
  expect text_of(tab, ".details li") == "Confirmed: {own} / Not the case: {others}"

  names = tab.bounding_box(css("[role=listbox]"))
  expect tab.bounding_box(css(".countdown")).y > 0.0
  expect names.y + names.height <= tab.bounding_box(css("nav")).y
  expect not tab.overflows_horizontally(css("html"))
}

test "a new ticket starts at the top of a small screen" {
  set_time_limit(2m)
  tab = open_tab("/")
  tab.resize(360, 480)
  tab.click("I worked at Tidewater")
  expect tab.bounding_box(css("h1")).y > 0.0
  tab.click("Start a shift")
  route_to(tab, "Workplace")
  tab.click("Continue")
  expect tab.bounding_box(css(".ticket")).y > 0.0
}

test "an odd address still opens the drill" {
  for address in ["/index.html", "/?show=nothing", "/#top"] {
    expect open_tab(address).is_visible("I worked at Larkspur")
  }
}

test "random clicks, typing and reloads break nothing" {
  set_time_limit(2m)
  tab = open_tab("/")
  tab.click("I worked at Larkspur")
  tab.click("Start a shift")
  wait(1s)
  tab.run_random_steps(60)
}

test "a table of a thousand rows can be pasted, studied and drilled" {
  set_time_limit(2m)
  rows = List.filled_by(1000, i => {
    "{if i % 2 == 0 { "Ash" } else { "Elm" }},Old {i / 4},New {i * 7 % 300},case {i},Problem {i}"
  })

  tab = open_tab("/?show=table")
  tab.click("Clear")
  tab.paste(css("textarea"), rows.join("\n"))
  expect text_of(tab, ".findings h2") == "1,000 rows to drill, for Ash and Elm"
  tab.click("Use this table")
  tab.click("What changed")
  expect tab.count(css(".wires path")) == 500
  tab.click("Drill")
  join(tab, "Kim", "Ash")
  tab.click("Start a shift")
  expect tab.is_visible("Type to find the other 450.")
  row = text_of(tab, ".ticket h2").cut(' ').1?.to_int() else panic("the subject has its row")
  wait(1s)
  tab.type("Where does it go now?", "new {row * 7 % 300}")
  tab.press("enter")
  expect text_of(tab, ".stamp") == "Routed"
}

test "a team of three hundred can be pasted and followed, on a table of a thousand rows" {
  set_time_limit(2m)
  rows = List.filled_by(1000, i => Text("{if i % 2 == 0 { "Ash" } else { "Elm" }},Old {i},New {i}"))
  tab = open_with(rows.map(row => row[..]))
  tab.click("Team")
  tab.paste("Team list", List.filled_by(300, i => Text("Person {i.zero_pad(3)}\tElm")).join("\n"))
  tab.click("Add to the team")
  expect text_of(tab, ".overview h2") == "0 of 300 are ready"

  // An order that the manager has chosen outlasts the figures' keeping up.
  for _ in 0..2 { tab.click(css(".people th:first-child button")) }
  wait(3s)
  expect people_names(tab).first() == "Person 299"

  tab.click("Download as a spreadsheet")
  lines = tab.downloads()[0].text().lines()
  expect lines.size == 301 and lines[1].starts_with("Person 000,Elm,Not started,")
  expect lines[1..].all(line => line.ends_with(",,0,0,0,0,500"))
}
