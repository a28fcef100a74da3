import json
import test_tabs { css, open_tab, wait }
import ../rules/names { Name }
import ../views/helpers {
  World, add_progress, ask_as_guest, download_progress, give_name, join, leave_shift, open_with,
  people_column, people_names, route_to, start_shift, store_table, text_of,
}

with test_tabs

const mail = World { table: ["Ash,Mail,Chat"] }

test "a file brings progress to a manager, and an older one doesn't undo it" {
  set_time_limit(2m)
  kim = start_shift(["Ash,Mail,Chat"])
  route_to(kim, "Chat")
  leave_shift(kim)
  earlier = download_progress(kim)
  kim.click("Start a rush")
  route_to(kim, "Mail")
  leave_shift(kim)
  later = download_progress(kim)

  manager = open_tab("/?show=team", browser: "manager")
  add_progress(manager, "early.json", earlier)
  expect manager.is_visible("Kim is from Ash, which isn't in this table.")
  store_table(manager, "Ash,Mail,Chat")
  for (name, bytes, habits) in [
    ("a.json", earlier, "0"),
    ("b.json", later, "1"),
    ("c.json", earlier, "1"),
  ] {
    add_progress(manager, name, bytes)
    expect people_names(manager) == ["Kim"] and people_column(manager, "Old habits") == [habits]
  }
}

test "a calm answer at another computer doesn't clear a habit, whichever file is added first" {
  set_time_limit(2m)
  first = start_shift(["Ash,Mail,Chat"])
  route_to(first, "Mail")
  leave_shift(first)
  slip = download_progress(first)
  wait(4s)
  second = mail.open(browser: "second")
  join(second, "Kim", "Ash")
  second.click("Start a shift")
  route_to(second, "Chat")
  leave_shift(second)
  calm = download_progress(second)

  for (browser, files, counts) in [
    ("ann", [slip, calm], ["1", "1"]),
    ("bo", [calm, slip], ["0", "1"]),
  ] {
    manager = mail.open_team(browser: browser)
    for i, bytes in files {
      add_progress(manager, "{i}.json", bytes)
      expect people_column(manager, "Old habits") == [counts[i]]
    }
  }
}

test "a habit carries on at another computer, and its passed retest can be brought back" {
  set_time_limit(2m)
  first = start_shift(["Ash,Mail,Chat"])
  route_to(first, "Mail")
  leave_shift(first)
  slip = download_progress(first)
  wait(1m)
  second = mail.open_team(browser: "second")
  add_progress(second, "slip.json", slip)
  second.click("Drill")
  second.click("Carry on as Kim from Ash")
  second.click("Start a shift")
  expect text_of(second, ".countdown") == "15s"
  route_to(second, "Chat")
  leave_shift(second)
  retest = download_progress(second)

  for (name, bytes) in [("retest.json", retest), ("slip.json", slip)] {
    first.click("Team")
    add_progress(first, name, bytes)
    first.click("Drill")
    expect first.count(css(".passed")) == 1 and text_of(first, ".tally") == "1 slip"
  }
}

test "two Guests from one company reach their manager as two people" {
  set_time_limit(2m)
  manager = mail.open_team(browser: "manager")
  for (name, answer) in [("Kim Lee", "Mail"), ("Bo Ray", "Chat")] {
    tab = mail.open(browser: name)
    ask_as_guest(tab, answer)
    expect tab.downloads().is_empty()
    give_name(tab, name)
    add_progress(manager, "{name}.json", tab.downloads()[0].body)
  }

  expect people_names(manager) == ["Bo Ray", "Kim Lee"]
  expect people_column(manager, "Old habits") == ["0", "1"]
}

test "a Guest's file from an earlier version is turned down, and changes no figure" {
  set_time_limit(2m)
  tab = open_with(early_table)
  tab.click("I worked at Ash’s")
  tab.click("Team")
  before = text_of(tab, ".people, .troubles")
  saved = json.decode<Learner>(early_file)
  for i, name in ["Guest", "GUEST", "\u{200b}"] {
    add_progress(tab, "{i}.json", json.encode(Learner { ..saved, name: Name(name) }).bytes)
    expect text_of(tab, ".people, .troubles") == before
    expect tab.is_visible("{i}.json is a Guest's file. Ask them to download it again with a name.")
  }
}

test "a file of another kind is turned down" {
  tab = open_tab("/?show=team")
  add_progress(tab, "notes.json", `{"name": "Kim"}`.bytes)
  expect tab.is_visible("notes.json isn't a progress file.") and tab.count(css(".people")) == 0
}

// The first version wrote this, when a key kept its curly apostrophes and a slip had no date.
const early_file: Str = embed "early_progress.json"
const early_table: List<Str> = ["Ash’s,PC,Macs,it’s a Mac", "Ash’s,Mail,Chat"]

test "a file from the first version still finds its rows" {
  set_time_limit(2m)
  tab = open_with(early_table)
  tab.click("Team")
  add_progress(tab, "early.json", early_file.bytes)
  expect people_column(tab, "Old habits") == ["1"]
    and people_column(tab, "Not learned yet") == ["1"]
}

test "progress that the first version saved in the browser still finds its rows" {
  tab = open_with(early_table)
  tab.store(:local, "roster", `{"learners":{"o’neil\tash’s":` + early_file + "}}")
  join(tab, "O'Neil", "Ash’s")
  expect text_of(tab, ".habits .tape, .unknowns .tape") == "PC / Mail"
}
