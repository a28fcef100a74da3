import test_tabs { css, open_tab }
import ./helpers { join, open_with, route_to, text_of }

with test_tabs

test "each of the table's companies is offered, with its own old names" {
  tab = open_tab("/")
  expect tab.texts(css(".company strong")) == ["Larkspur", "Tidewater"]
  expect tab.texts(css(".company small"))
    == ["10 old names in the table", "11 old names in the table"]
}

test "a company whose own line is unreadable is offered for the rows that are for both" {
  set_time_limit(2m)
  tab = open_with(["Both,Mail,Chat", "Ash,Fax,TBD", "Elm,Post,Wiki"])
  expect tab.texts(css(".company strong")).sorted() == ["Ash", "Elm"]
  join(tab, "Kim Lee", "Ash")
  tab.click("Start a shift")
  expect text_of(tab, ".ticket h2").ends_with(" Mail")
  route_to(tab, "Chat")
  expect text_of(tab, ".stamp") == "Routed"
  tab.click("Continue")
  expect text_of(tab, "h1") == "1 of 1 routed"
  tab.click("Table")
  expect text_of(tab, ".findings li button") == "Line 2"
}

test "someone who comes back is offered their own place, and no second one" {
  tab = open_tab("/")
  tab.type("Your full name", " Kim ")
  tab.click("I worked at Tidewater")
  tab.click("Switch person")
  tab.type("Your full name", "KIM")
  tab.click("I worked at Tidewater")
  tab.click("Switch person")
  tab.click("I worked at Larkspur")

  later = open_tab("/")
  expect later.count(css(".returning button")) == 2
  expect later.is_visible("Carry on as Guest from Larkspur")
  later.click("Carry on as Kim from Tidewater")
  later.reload()
  expect later.is_visible("Kim's desk") and later.is_visible("Formerly of Tidewater")
}

test "a name that can't be seen is no name" {
  tab = open_tab("/")
  tab.type("Your full name", "\u{200b}")
  tab.click("I worked at Larkspur")
  expect tab.is_visible("Guest's desk")
}
