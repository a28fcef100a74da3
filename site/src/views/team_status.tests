import clock { FakeClock }
import json
import test_tabs { BrowserTab, css, wait }
import ../rules/helpers as rule_helpers { course_of, someone }
import ../rules/learner { Learner }
import ../rules/verdict { Verdict }
import ./helpers {
  World, add_progress, cells_under, download_progress, join, leave_shift, local, new_york, one_name,
  people_column, people_headings, people_names, skip_to, store_cutover, store_table, text_of,
  work_one,
}

with test_tabs
with Clock = FakeClock()

// Each answer is against the clock, at 09:00 on its day.
fn drilled(name: Str, answers: [(Int, Verdict)]) -> Learner {
  var learner = someone(name)
  route = course_of("Ash", one_name.table).routes[0]
  for (day, verdict) in answers { learner.record(route, verdict, true, local(day, "09:00")) }
  learner
}

const mixed_team = World {
  ..one_name,
  cutover: "2027-03-11",
  now: local(6, "12:00"),
  people: [
    drilled("Al", [(1, :right), (2, :right)]),
    drilled("Bea", [(6, :right)]),
    someone("Flo"),
    someone("cy"),
    drilled("Di", [(1, :right)]),
    drilled("Ed", [(6, :habit)]),
  ],
}

test "Team counts each status, and lists those to chase first" {
  set_time_limit(2m)
  tab = mixed_team.open_team()
  expect text_of(tab, ".overview h2, .overview li")
    == "1 of 6 is ready / 1 Behind / 1 Stalled / 2 Not started / 1 On course"
  expect text_of(tab, ".cutover") == "Cutover: March 11, 2027 · 5 days left"
  expect people_names(tab) == ["Ed", "Di", "cy", "Flo", "Bea", "Al"]
  expect people_column(tab, "Status")
    == ["Behind", "Stalled", "Not started", "Not started", "On course", "Ready"]
  expect people_column(tab, "Clock-tested")[4..] == ["0 of 1", "1 of 1"]
  expect people_column(tab, "Last answer") == [
    "Mar 6, 2027, 9:00 AM", "Mar 1, 2027, 9:00 AM", "None yet", "None yet",
    "Mar 6, 2027, 9:00 AM", "Mar 2, 2027, 9:00 AM",
  ]

  // The clocks go forward during Ed's last gap.
  expect people_column(tab, "Forecast") == [
    "Mar 15, 2027, 2:00 PM", "Mar 6, 2027, 12:00 PM", "Mar 7, 2027, 12:00 PM",
    "Mar 7, 2027, 12:00 PM", "Mar 7, 2027, 9:00 AM",
  ]

  store_cutover(tab, none)
  expect text_of(tab, ".overview li") == "0 Behind / 1 Stalled / 2 Not started / 2 On course"
  expect people_names(tab) == ["Di", "cy", "Flo", "Bea", "Ed", "Al"]
}

test "none of Team's figures is cut off, on a phone or a laptop" {
  set_time_limit(2m)
  tab = mixed_team.open_team()
  for width in [320, 390, 1280] {
    tab.resize(width, 800)
    expect not tab.overflows_horizontally(css("html"))
    expect tab.bounding_boxes(css(".people td")).all(cell => cell.x + cell.width <= F64(width))
    for heading in people_headings {
      expect not tab.overflows_horizontally(css("{cells_under(heading)}:is(tr:has(.danger) *)"))
    }
  }
}

test "each of Team's dates is on one line and inside its cell, and so is each time of day" {
  set_time_limit(2m)
  tab = mixed_team.open_team()

  // Both columns then have days of two digits, which are the widest.
  skip_to(tab, local(28, "12:00"))
  add_progress(tab, "gus.json", json.encode(drilled("Gus", [(28, :right)])).bytes)
  for width in [320, 390, 900, 1280] {
    tab.resize(width, 2400)
    for (heading, times) in [("Forecast", 6), ("Last answer", 5)] {
      column = cells_under(heading)
      cells = tab.bounding_boxes(css("{column}:has(.when)"))
      expect cells.size == times
      for part in ["first", "last"] {
        boxes = tab.bounding_boxes(css("{column} .when > :{part}-child"))
        expect boxes.size == times
        for i, box in boxes {
          expect box.height < 20.0 and box.x + box.width <= cells[i].x + cells[i].width
        }
      }
    }
  }
}

test "someone who stays away becomes Stalled without a reload" {
  set_time_limit(2m)
  tab = one_name.open_desk()
  skip_to(tab, local(1, "08:59:59"))
  work_one(tab, "Start a shift", "Chat")
  tab.click("Team")
  skip_to(tab, local(5, "09:00"))
  expect people_column(tab, "Status") == ["On course"]
  wait(1m)
  expect people_column(tab, "Status") == ["Stalled"]
  expect text_of(tab, ".overview li") == "0 Behind / 1 Stalled / 0 Not started / 0 On course"
  expect people_column(tab, "Last answer") == ["Mar 1, 2027, 9:00 AM"]
  expect people_column(tab, "Forecast") == ["Mar 5, 2027, 9:01 AM"]
}

test "someone whose company has only lines that are kept out is Not started" {
  set_time_limit(2m)
  tab = World { table: ["Ash,Mail,Chat", "Elm,Post,Chat", "Oak,Fax,Scan"], zone: new_york }.open()
  join(tab, "Sam Roy", "Elm")
  work_one(tab, "Start a shift", "Chat")
  tab.click("Team")
  expect people_column(tab, "Status") == ["On course"] and tab.count(css(".kept-out")) == 0

  store_table(tab, "Ash,Mail,Chat\nElm,Post,Chat\nElm,Post,Wiki\nOak,Fax,TBD")
  add_progress(tab, "jo.json", json.encode(someone("Jo", company: "Oak")).bytes)
  expect text_of(tab, ".overview h2") == "0 of 2 are ready"
  expect people_column(tab, "Status") == ["Not started", "Not started"]
  expect people_column(tab, "Forecast") == ["Nothing to drill", "Nothing to drill"]
  expect text_of(tab, ".kept-out")
    == "3 lines are kept out of the drill, and not counted here. See why."
}

fn figures_in(tab: BrowserTab) -> Text {
  ["Status", "Settled", "Clock-tested"].flat_map(heading => people_column(tab, heading)).join(" / ")
}

test "a miss at another computer calls for a new clock test, whichever file is added first" {
  set_time_limit(2m)
  first = one_name.open_desk()
  work_one(first, "Start a shift", "Chat")
  skip_to(first, local(2, "09:00"))
  for start in ["Start a shift", "Start a rush"] { work_one(first, start, "Chat") }
  ready = download_progress(first)
  first.close()

  second = one_name.open_desk(browser: "second")
  skip_to(second, local(3, "09:00"))
  second.click("Start a shift")
  wait(1s)
  second.click("I don't know")
  leave_shift(second)
  missed = download_progress(second)
  for (day, clock) in [(3, "09:01"), (3, "09:12"), (4, "09:13")] {
    skip_to(second, local(day, clock))
    work_one(second, "Start a shift", "Chat")
  }

  reviewed = download_progress(second)
  for (browser, files, at_first) in [
    ("ann", [ready, missed], "Ready / 1 of 1 / 1 of 1"),
    ("bo", [missed, ready], "On course / 0 of 1 / 0 of 1"),
  ] {
    manager = one_name.open_team(browser: browser)
    add_progress(manager, "0.json", files[0])
    expect figures_in(manager) == at_first
    add_progress(manager, "1.json", files[1])
    expect figures_in(manager) == "On course / 0 of 1 / 0 of 1"
    for i, bytes in [reviewed, ready] {
      add_progress(manager, "later {i}.json", bytes)
      expect figures_in(manager) == "On course / 1 of 1 / 0 of 1"
    }
  }
}

// The version before clock tests wrote this, for a habit that was beaten against the clock.
const earlier_file = """
  \{"name":\{"text":"Kim Lee","key":"kim lee"},"company":\{"text":"Ash","key":"ash"},
  "has_extra_time":false,"memories":\{"mail\\t\\tchat":\{"answered_at":"2027-02-28T10:01:00.000Z",
  "rights":4,"slips":1,"misses":0,"timeouts":0,"slipped_at":"2027-02-19T09:00:00.000Z"}}}
  """

test "progress from before there were clock tests is settled, and not clock-tested" {
  set_time_limit(2m)
  from_file = one_name.open_team(browser: "ann")
  add_progress(from_file, "kim.json", earlier_file.bytes)
  in_browser = one_name.open_team(browser: "bo")
  in_browser.store(:local, "roster", `{"learners":{"kim lee\tash":` + earlier_file + "}}")
  for tab in [from_file, in_browser] { expect figures_in(tab) == "On course / 1 of 1 / 0 of 1" }
}
