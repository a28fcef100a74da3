import test_tabs { css, open_tab, wait }
import ./views/helpers { join, open_with, route_to, text_of }

with test_tabs

test "every screen fits a phone, even with a very long name" {
  set_time_limit(2m)
  long = "Infrastructure".repeat(4)
  tab = open_with(["Ash,{long},{long}2,{long}", "Ash,{long},Desk,else", "Elm,A,B", "Elm,A,{long}"])
  tab.resize(360, 740)
  expect not tab.overflows_horizontally(css("html"))
  join(tab, "Kim", "Ash")
  tab.click("Start a shift")
  expect not tab.overflows_horizontally(css("[role=listbox]"))
  expect not tab.overflows_horizontally(css("html"))
  route_to(tab, long)
  for step in ["End shift", "Back to my desk", "What changed", "Table", "Team", "Drill"] {
    expect not tab.overflows_horizontally(css("html"))
    tab.click(step)
  }
}

test "a new ticket starts at the top of a small screen" {
  set_time_limit(2m)
  tab = open_tab("/")
  tab.resize(360, 480)
  tab.click("I worked at Tidewater")
  expect tab.bounding_box(css("h1")).y > 0.0
  tab.click("Start a shift")
  route_to(tab, "Workplace")
  tab.click("Continue")
  expect tab.bounding_box(css(".ticket")).y > 0.0
}

test "an odd address still opens the drill" {
  for address in ["/index.html", "/?show=nothing", "/#top"] {
    expect open_tab(address).is_visible("I worked at Larkspur")
  }
}

test "random clicks, typing and reloads break nothing" {
  set_time_limit(2m)
  tab = open_tab("/")
  tab.click("I worked at Larkspur")
  tab.click("Start a shift")
  wait(1s)
  tab.run_random_steps(60)
}

test "a table of a thousand rows can be pasted, studied and drilled" {
  set_time_limit(2m)
  rows = List.filled_by(1000, i => {
    "{if i % 2 == 0 { "Ash" } else { "Elm" }},Old {i / 4},New {i * 7 % 300},case {i},Problem {i}"
  })

  tab = open_tab("/?show=table")
  tab.click("Clear")
  tab.paste(css("textarea"), rows.join("\n"))
  expect text_of(tab, ".findings h2") == "1,000 rows to drill, for Ash and Elm"
  tab.click("Use this table")
  tab.click("What changed")
  expect tab.count(css(".wires path")) == 500
  tab.click("Drill")
  join(tab, "Kim", "Ash")
  tab.click("Start a shift")
  expect tab.is_visible("Type to find the other 450.")
  row = text_of(tab, ".ticket h2").cut(' ').1?.to_int() else panic("the subject has its row")
  wait(1s)
  tab.type("Where does it go now?", "new {row * 7 % 300}")
  tab.press("enter")
  expect text_of(tab, ".stamp") == "Routed"
}
