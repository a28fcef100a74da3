import test_tabs { BrowserTab, css, wait }
import ./helpers { join, open_with, people_column, people_names, route_to, text_of }

with test_tabs

const lines: List<Str> = ["Both,Mail,Chat,,1", "Ash,PC,Desk,,2", "Elm,PC,Bench,,2"]

// Someone answers both of their tickets, and leaves.
fn drill(tab: BrowserTab, name: Str, company: Str, first: Str, second: Str) {
  join(tab, name, company)
  tab.click("Start a shift")
  for _ in 0..2 {
    route_to(tab, if text_of(tab, ".ticket h2") == "1" { first } else { second })
    tab.click("Continue")
  }

  tab.click("Back to my desk")
  tab.click("Switch person")
}

test "the team's habits and unknown names are counted apart, by person and by company" {
  set_time_limit(2m)
  tab = open_with(lines)
  drill(tab, "Kim", "Ash", "Mail", "PC")
  drill(tab, "Bo", "Ash", "Chat", "PC")
  drill(tab, "Lee", "Elm", "Chat", "Desk")
  tab.click("Team")
  expect people_names(tab) == ["Bo", "Kim", "Lee"]
  expect people_column(tab, "Old habits") == ["1", "2", "0"]
  expect people_column(tab, "Not learned yet") == ["0", "0", "1"]
  expect people_column(tab, "Settled") == ["0 of 2", "0 of 2", "0 of 2"]
  expect tab.texts(css(".troubles td:not(:empty)")) == [
    "PC → Desk", "Ash", "2", "0",
    "Mail → Chat", "Ash", "1", "0",
    "PC → Bench", "Elm", "0", "1",
  ]

  widths = [1, 2].map(
    row => tab.bounding_box(
      css(".troubles tr:nth-child({row} of :has(.meter)) .tone-habit .meter span")
    ).width
  )
  expect widths == [96.0, 48.0]
}

test "a shared row gives trouble once for each company, and is shown with its condition" {
  set_time_limit(2m)
  tab = open_with(["Both,PC,Macs,a Mac", "Ash,Mail,Mail", "Elm,Mail,Mail"])
  for (name, company, for_pc) in [("Kim Lee", "Ash", none), ("Sam Roy", "Elm", some("PC"))] {
    join(tab, name, company)
    tab.click("Start a shift")
    for _ in 0..2 {
      answer = if text_of(tab, ".ticket h2").ends_with("Mail") { some("Mail") } else { for_pc }
      wait(1s)
      if answer is some(queue) { route_to(tab, queue) } else { tab.click("I don't know") }
      tab.click("Continue")
    }

    for step in ["Back to my desk", "Switch person"] { tab.click(step) }
  }

  tab.click("Team")
  expect tab.texts(css(".troubles td:not(:empty)")) == [
    "PC → Macs if a Mac", "Elm", "1", "0",
    "PC → Macs if a Mac", "Ash", "0", "1",
  ]
}

test "the names that give trouble can be sorted by their old name, or by company" {
  set_time_limit(2m)
  tab = open_with(["Both,mail,Wiki,,1", "Ash,Fax,Scan,,2", "Elm,PC,Bench,,2"])
  drill(tab, "Kim", "Ash", "mail", "Wiki")
  drill(tab, "Lee", "Elm", "Wiki", "PC")
  tab.click("Team")
  expect text_of(tab, ".troubles .tape") == "mail / PC / Fax"
  for (heading, names) in [("Name", "Fax / mail / PC"), ("For people from", "mail / Fax / PC")] {
    tab.click(heading)
    expect text_of(tab, ".troubles .tape") == names
  }
}

test "a name that holds for a day counts as settled" {
  set_time_limit(2m)
  tab = open_with(lines)
  drill(tab, "Kim", "Ash", "Chat", "Desk")
  wait(24h)
  drill(tab, "Kim", "Ash", "Chat", "PC")
  tab.click("Team")
  expect people_column(tab, "Settled") == ["1 of 2"]
}

test "someone is removed only after a yes" {
  tab = open_with(lines)
  join(tab, "Kim", "Ash")
  tab.click("Team")
  expect tab.is_visible("No name is giving trouble just now.")
  tab.click("Remove Kim of Ash")
  tab.click("Cancel")
  expect people_names(tab) == ["Kim"]
  tab.click("Remove Kim of Ash")
  tab.click("Remove")
  expect tab.is_visible("Nobody has drilled this table here yet")
  tab.click("Drill")
  expect tab.is_visible("I worked at Ash")
}
