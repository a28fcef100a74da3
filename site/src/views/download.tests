import json
import test_tabs { BrowserTab, css, open_tab, wait }
import ./helpers {
  ask_as_guest, give_name, join, open_with, people_column, people_names, text_of, work_one,
}

with test_tabs

const mail: List<Str> = ["Ash,Mail,Chat"]

fn last_file(tab: BrowserTab) -> Learner {
  json.decode<Learner>(tab.downloads().last()?.body.utf8() else panic("a file was downloaded"))
}

fn refusal(tab: BrowserTab) -> Text { text_of(tab, "dialog [role=alert]") }

test "a Guest who downloads becomes the person they name, with the same habit" {
  set_time_limit(2m)
  tab = open_with(mail)
  ask_as_guest(tab, "Mail")
  expect tab.is_focused("Your full name")
  for (name, reason) in [("", Refusal.blank), (" \u{200b}", :blank), (" guest ", :guest)] {
    give_name(tab, name)
    expect refusal(tab) == reason.reason and tab.downloads().is_empty()
  }

  wait(20s)
  due = text_of(tab, ".habits .due")
  give_name(tab, "Kim Lee")
  expect tab.downloads().map(file => file.name) == ["Kim Lee from Ash.json"]
  file = last_file(tab)
  expect file.name.text == "Kim Lee" and file.company.text == "Ash" and file.memories.size == 1
  expect tab.is_visible("Kim Lee's desk") and tab.count(css("dialog")) == 0
  expect text_of(tab, ".habits .tape, .habits .due") == "Mail / {due}"

  tab.reload()
  tab.click("Download my progress")
  expect tab.count(css("dialog")) == 0 and tab.downloads().size == 2 and last_file(tab) == file
  tab.click("Team")
  expect people_names(tab) == ["Kim Lee"] and people_column(tab, "Old habits") == ["1"]
}

test "the next Guest starts afresh, can't take that name, and may cancel" {
  tab = open_with(mail)
  ask_as_guest(tab, "Mail")
  give_name(tab, "Kim Lee")
  tab.click("Switch person")
  ask_as_guest(tab, "Chat")
  saved = tab.stored(:local, "roster")
  give_name(tab, "kim lee")
  expect refusal(tab) == "Someone from your company already has that name in this browser."
  tab.type("Your full name", "Bo Ray")
  tab.click("Cancel")
  expect tab.downloads().size == 1 and tab.stored(:local, "roster") == saved
  expect tab.is_visible("Guest's desk")
  expect text_of(tab, ".standings li")
    == "0 Settled / 1 Right so far / 0 Not learned yet / 0 Old habit / 0 Not asked yet"

  tab.click("Switch person")
  tab.click("Carry on as Kim Lee from Ash")
  expect text_of(tab, ".habits .tape") == "Mail"
}

test "someone who types “Guest” for their name is the company's one Guest" {
  set_time_limit(2m)
  tab = open_with(mail)
  tab.click("I worked at Ash")
  work_one(tab, "Start a shift", "Mail")
  tab.click("Switch person")
  join(tab, " GUEST ", "Ash")
  expect tab.is_visible("Guest's desk") and text_of(tab, ".habits .tape") == "Mail"
  tab.click("Download my progress")
  expect tab.is_visible("Whose progress is this?") and tab.downloads().is_empty()
  for step in ["Cancel", "Team"] { tab.click(step) }
  expect people_names(tab) == ["Guest"] and tab.is_disabled("Download as a spreadsheet")
}

test "a Guest keeps their clock setting, and may share a name with the other company's people" {
  tab = open_with(["Ash,Mail,Chat", "Elm,Post,Wiki"])
  join(tab, "Kim Lee", "Elm")
  tab.click("Switch person")
  tab.click("I worked at Ash")
  tab.click("Double every clock")
  tab.click("Download my progress")
  tab.type("Your full name", "Kim Lee")
  tab.press("enter")
  expect tab.is_visible("Kim Lee's desk") and tab.is_visible("Formerly of Ash")
  expect tab.is_checked("Double every clock") and last_file(tab).has_extra_time
}

test "what other tabs do while the name is being typed still counts" {
  tab = open_with(mail)
  tab.click("I worked at Ash")
  tab.click("Download my progress")

  other = open_tab("/")
  join(other, "Kim Lee", "Ash")
  other.click("Switch person")
  ask_as_guest(other, "Mail")
  give_name(tab, "Kim Lee")
  expect refusal(tab) == Refusal.taken.reason
  give_name(tab, "Bo Ray")
  expect last_file(tab).memories.size == 1 and text_of(tab, ".habits .tape") == "Mail"

  // The Guest has gone, so the other tab can't name them a second time.
  expect other.count(css("dialog")) == 0
  expect other.texts(css(".returning button")).size == 2
  expect other.is_visible("Carry on as Bo Ray from Ash")
}
