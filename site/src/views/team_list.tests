import test_tabs { css, open_tab }
import ./helpers {
  add_progress, copy_link, download_progress, join, local, open_with, paste_list, people_column,
  people_names, route_to, skip_to, start_shift, text_of, work_one,
}

with test_tabs

const lines: List<Str> = ["Ash,Mail,Chat", "Elm,Post,Chat"]

test "a list adds those who aren't here, reports its bad lines, and is joined by their files" {
  set_time_limit(2m)
  tab = open_with(lines)
  join(tab, "Kim Lee", "Ash")
  work_one(tab, "Start a shift", "Chat")
  skip_to(tab, local(2, "09:00"))
  work_one(tab, "Start a rush", "Chat")

  list = "kim lee,Ash\nSam Roy,Elm\nGuest,Ash\nJo Park,Oak\n,Elm"
  paste_list(tab, list)
  expect tab.is_visible("1 person is added.")
  expect tab.texts(css(".team-list li")) == [
    "Line 3 is skipped. Anyone could be “Guest”, so give their own name.",
    "Line 4 is skipped. “Oak” isn't a company in the table.",
    "Line 5 is skipped. It has no name.",
  ]
  expect text_of(tab, ".overview h2, .people td b") == "1 of 2 is ready / Sam Roy / Kim Lee"
  expect people_column(tab, "Status") == ["Not started", "Ready"]
  expect people_column(tab, "Last answer")[0] == "None yet"

  saved = tab.stored(:local, "roster") else panic("they were saved")
  paste_list(tab, list)
  expect tab.stored(:local, "roster") == saved and tab.is_visible("They're all here already.")

  tab.click("Table")
  sam = open_tab(copy_link(tab), browser: "Sam's")
  sam.click("Team")
  expect sam.is_visible("Nobody has drilled this table here yet")
  sam.click("Drill")
  join(sam, "Sam Roy", "Elm")
  work_one(sam, "Start a shift", "Chat")
  tab.click("Team")
  add_progress(tab, "sam.json", download_progress(sam))
  expect text_of(tab, ".overview h2, .people td b") == "1 of 2 is ready / Sam Roy / Kim Lee"
  expect people_column(tab, "Status") == ["On course", "Ready"]
}

test "a company whose rows all contradict each other is still in the table" {
  set_time_limit(2m)
  tab = open_with(lines + ["Elm,Post,Wiki"])
  paste_list(tab, "Sam Roy\tElm")
  expect people_column(tab, "Status") == ["Not started"]
}

test "a list that's pasted while someone drills in another tab loses none of their answers" {
  set_time_limit(2m)
  kim = start_shift(lines)
  manager = open_tab("/?show=team")
  manager.type("Team list", "Kim,Ash\nSam Roy,Elm")
  route_to(kim, "Mail")
  manager.click("Add to the team")
  expect people_names(manager) == ["Sam Roy", "Kim"]
  expect people_column(manager, "Old habits") == ["0", "1"]
    and text_of(kim, ".stamp") == "Old habit"
}
