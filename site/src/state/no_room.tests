import json
import random
import test_tabs { BrowserTab, css, open_tab, wait }
import ../rules/helpers as rule_helpers { course_of, march, someone }
import ../rules/learner { Learner }
import ../rules/names { Name }
import ../views/helpers {
  add_progress, join, open_with, paste_list, people_column, people_names, text_of, work_one,
}

with test_tabs

// Every name is clock-tested.
fn ready_for(lines: [Str]) -> Learner {
  var learner = someone("Kim Lee")
  for route in course_of("Ash", lines).routes {
    for days in [2, 1] {
      learner.record(route, :right, true, march(1, "08:00") - 24h * days)
    }
  }

  learner
}

// Returns whether their progress was said to be added.
fn add_file_of(tab: BrowserTab, learner: Learner) -> Bool {
  add_progress(tab, "{learner.name.text}.json", json.encode(learner).bytes)
  tab.is_visible("{learner.name.text}'s progress is added.")
}

fn refused_files(tab: BrowserTab) -> List<Text> { tab.texts(css(".no-room li b")) }

fn figures(tab: BrowserTab) -> Text { text_of(tab, ".overview h2, .overview li, .people td") }

test "files are refused by name once the browser is full, and fit when people are removed" {
  set_time_limit(5m)
  rows = List.filled_by(500, i => Text("Ash,Ash queue {i},Service desk {i}"))
  kim = ready_for(rows.map(row => row[..]))
  tab = open_with(rows.map(row => row[..]))
  tab.resize(1280, 6000)
  tab.click("Team")
  var added = List<Text>(), refused = List<Text>()
  for i in 0..100 {
    name = Text("Person {i.zero_pad(2)}")
    if add_file_of(tab, Learner { ..kim, name: Name(name) }) {
      added.push(name)
    } else {
      refused.push(name)
    }

    if refused.size == 3 { break }
  }

  wait(1m)
  expect refused.size == 3 and refused_files(tab) == refused.map(name => Text("{name}.json"))
  expect people_names(tab) == added
  expect text_of(tab, ".overview h2") == "{added.size} of {added.size} are ready"
  before = figures(tab)
  tab.reload()
  expect figures(tab) == before and refused_files(tab).is_empty()

  for name in added[..5] {
    for step in ["Remove {name} of Ash", "Remove"] { tab.click(step) }
  }

  for name in refused { expect add_file_of(tab, Learner { ..kim, name: Name(name) }) }
  tab.reload()
  expect people_names(tab) == added[5..] + refused
  expect text_of(tab, ".overview h2") == "{added.size - 2} of {added.size - 2} are ready"
}

const unsaved_notice = "Your changes couldn't be saved on this device."
const four_rows: List<Str> = ["Ash,A,B", "Ash,C,D", "Ash,E,F", "Ash,G,H"]

// Their file has a slip on that one of the four rows.
fn add_slip(tab: BrowserTab, name: Str, row: Int) -> Bool {
  var learner = someone(name)
  learner.record(course_of("Ash", four_rows).routes[row], :habit, false, march(1, "08:00"))
  add_file_of(tab, learner)
}

// Returns whether they were said to be added.
fn add_by_list(tab: BrowserTab, name: Str) -> Bool {
  paste_list(tab, "{name},Ash")
  tab.is_visible("1 person is added.")
}

test "a refused file stays named until that's dismissed, even on a phone" {
  tab = open_with(four_rows)
  tab.resize(320, 640)
  tab.click("Team")
  tab.set_storage_full(true)
  for name in ["Al", "Bo".repeat(20), "Al"] { expect not add_slip(tab, name, 0) }
  expect not tab.is_visible(unsaved_notice)
  tab.set_storage_full(false)
  expect add_slip(tab, "Cy", 0)
  for screen in ["Drill", "Team"] { tab.click(screen) }
  wait(1m)
  expect text_of(tab, ".no-room li")
    == "Al.json (Al from Ash) / {"Bo".repeat(20)}.json ({"Bo".repeat(20)} from Ash)"
  expect tab.has_text(css(".no-room"), "no room to save them")
  expect not tab.overflows_horizontally(css("html"))
  tab.click("Dismiss")
  expect tab.count(css(".no-room")) == 0
}

test "a full browser refuses a list only if it adds someone, and a file until there's room" {
  set_time_limit(2m)
  tab = open_with(["Ash,Mail,Chat"])
  expect add_by_list(tab, "Kim Lee")
  tab.set_storage_full(true)
  for (list, notice) in [
    ("Kim Lee,Ash", "They're all here already."),
    ("Kim Lee,Ash\nSam Roy,Ash", "Nobody is added, as this browser has no room to save them."),
  ] {
    paste_list(tab, list)
    expect tab.is_visible(notice) and people_names(tab) == ["Kim Lee"]
  }

  var kim = someone("Kim Lee")
  kim.record(course_of("Ash", ["Ash,Mail,Chat"]).routes[0], :habit, false, Clock.now() - 1m)
  expect not add_file_of(tab, kim) and tab.is_visible("1 file was refused")
  expect people_column(tab, "Status") == ["Not started"]

  tab.set_storage_full(false)
  expect add_file_of(tab, kim) and tab.is_visible("1 file was refused")
  expect people_column(tab, "Status") == ["On course"] and people_column(tab, "Old habits") == ["1"]
  tab.reload()
  expect not tab.is_visible("1 file was refused") and people_column(tab, "Old habits") == ["1"]
}

test "a refused file leaves alone the answers that couldn't be saved, and the next one saves them" {
  set_time_limit(2m)
  tab = open_with(["Ash,A,B"])
  join(tab, "Kim", "Ash")
  tab.set_storage_full(true)
  work_one(tab, "Start a shift", "A")
  expect tab.is_visible(unsaved_notice)
  tab.click("Team")
  expect not add_slip(tab, "Al", 0) and people_column(tab, "Old habits") == ["1"]
  tab.set_storage_full(false)
  expect add_slip(tab, "Al", 0)
  tab.reload()
  expect people_column(tab, "Old habits") == ["1", "1"]
}

test "a tab whose answer couldn't be saved doesn't erase a file that another tab has added since" {
  set_time_limit(2m)
  (drill, team) = (open_with(["Ash,A,B"]), open_tab("/?show=team"))
  join(drill, "Kim", "Ash")
  drill.set_storage_full(true)
  work_one(drill, "Start a shift", "A")
  drill.set_storage_full(false)
  expect add_slip(team, "Al", 0)
  if each(false, true) {
    drill.click("Team")
    is_added = add_slip(drill, "Bo", 0)
    team.reload()
    expect people_names(team).has("Bo") == is_added
  } else {
    wait(1m)
    work_one(drill, "Start a shift", "B")
  }

  team.reload()
  expect people_names(team).has("Al")
}

test "adding a file erases neither a save that this tab missed, nor one that it can't read" {
  set_time_limit(2m)
  tab = open_with(four_rows)
  tab.click("Team")
  tab.store(:local, "roster", "damaged")
  expect add_slip(tab, "Al", 0) and tab.stored(:local, "roster.unread") == "damaged"

  saved = tab.stored(:local, "roster") else panic("Al was saved")
  tab.store(:local, "roster", saved.replace(`"Al"`, `"Bo"`), is_heard: false)
  expect add_slip(tab, "Cy", 0) and people_names(tab) == ["Bo", "Cy"]
}

fn expect_team(tab: BrowserTab, habits: Map<Text, Set<Int>>) {
  names = habits.keys().sorted()
  shown = people_names(tab)
  expect shown.sorted() == names
  if names.is_empty() { return }
  expect people_column(tab, "Old habits") == shown.map(name => Text("{habits[name].size}"))
}

test "Team has just what was said to be added, as room comes and goes under two tabs" {
  set_time_limit(2m)
  var rng = random.new(each(0..4)), habits = Map<Text, Set<Int>>()
  tabs = [open_with(four_rows), open_tab("/")]
  for tab in tabs { tab.click("Team") }
  for _ in 0..12 {
    (tab, name) = (tabs[rng.below(2)], ["Al", "Bo", "Cy", "Di"][rng.below(4)])
    slip = if habits.has(name) or rng.below(2) == 0 { some(rng.below(4)) } else { none }
    if slip is some(row) and habits.get(name)?.has(row) == true { continue }

    is_full = rng.below(2) == 0
    tab.set_storage_full(is_full)
    is_added = if slip is some(row) { add_slip(tab, name, row) } else { add_by_list(tab, name) }
    expect is_added == not is_full
    tab.set_storage_full(false)
    if not is_full {
      edit rows = habits.get_or_insert(name, Set())
      if slip is some(row) { rows.add(row) }
    }

    // The notice has to go before the next is looked for.
    wait(6s)
    if rng.below(4) == 0 { tab.reload() }
    for either in tabs { expect_team(either, habits) }
  }

  tabs[0].reload()
  expect_team(tabs[0], habits)
}
