import test_tabs { BrowserTab, css, wait }
import ./helpers { join, open_with, route_to, start_shift, store_table, text_of }

with test_tabs

const mail: List<Str> = ["Ash,Mail,Chat,,My inbox is full", "Elm,Post,Wiki"]

// Kim slips, and a minute later is looking at the retest.
fn start_retest() -> BrowserTab {
  tab = start_shift(mail)
  route_to(tab, "Mail")
  wait(1m)
  tab.click("Continue")
  tab
}

test "a first ticket has no clock, and offers old and new names alike" {
  tab = start_shift(mail)
  expect text_of(tab, ".ticket h2") == "My inbox is full" and tab.count(css(".countdown")) == 0
  expect text_of(tab, "[role=option]") == "Chat / Mail / Post / Wiki"
  wait(1h)
  route_to(tab, "Chat")
  expect text_of(tab, ".stamp") == "Routed" and text_of(tab, ".feedback h2") == "Yes, it's Chat."
}

test "the old name is stamped as a habit" {
  tab = start_shift(mail)
  route_to(tab, "Mail")
  expect text_of(tab, ".stamp") == "Old habit" and text_of(tab, ".feedback h2") == "It's Chat now."
  expect text_of(tab, ".explanation") == "Mail was right at Ash. That name is gone."
  expect text_of(tab, ".outlook") == "Retest 1 of 4 comes after 1 min, against the clock."
}

test "a name that was never right isn't a habit, and comes back with no clock" {
  tab = start_shift(mail)
  route_to(tab, "Post")
  expect text_of(tab, ".stamp") == "Not learned yet"
  expect text_of(tab, ".outlook") == "It comes back after 30 sec, with no clock."
  wait(30s)
  tab.click("Continue")
  expect tab.count(css(".countdown")) == 0
  wait(1s)
  tab.click("I don't know")
  expect text_of(tab, ".stamp") == "Not learned yet"
  expect text_of(tab, ".feedback h2") == "It goes to Chat."
}

test "a slip on a missed name's review promises the retest that really comes next" {
  tab = start_shift(mail)
  for (name, gap) in [("Post", 30s), ("Chat", 10m)] {
    route_to(tab, name)
    wait(gap)
    tab.click("Continue")
  }

  route_to(tab, "Mail")
  expect text_of(tab, ".outlook") == "Retest 1 of 4 comes after 1 min, against the clock."
  wait(1m)
  tab.click("Continue")
  expect text_of(tab, ".countdown") == "15s"
}

test "one name is judged by each learner's own company" {
  tab = open_with(["Ash,Atlas,Wiki", "Elm,Atlas,Sales"])
  join(tab, "Lee", "Elm")
  tab.click("Start a shift")
  expect text_of(tab, ".ticket p") == "That's what we called it at Elm, anyway."
  route_to(tab, "Wiki")
  expect text_of(tab, ".feedback h2") == "It goes to Sales."
}

test "a split can be settled from the ticket alone" {
  tab = start_shift(["Ash,PC,Macs,it's a Mac", "Ash,PC,Tel,it's a phone", "Ash,PC,Desk,otherwise"])
  for _ in 0..3 {
    route_to(tab, match text_of(tab, ".details li") {
      "Confirmed: it's a Mac / Not the case: it's a phone" => "Macs"
      "Confirmed: it's a phone / Not the case: it's a Mac" => "Tel"
      "Not the case: it's a Mac · it's a phone" => "Desk"
      else => panic("the ticket has no detail")
    })

    expect text_of(tab, ".stamp") == "Routed"
    tab.click("Continue")
  }

  expect tab.is_visible("Back to my desk")
}

test "a ticket rules out a branch whose line is unreadable" {
  tab = start_shift(["Ash,PC,,a Mac", "Ash,PC,Desk,otherwise"])
  expect text_of(tab, ".details li") == "Not the case: a Mac"
}

test "a habit's retest counts down, and runs out" {
  tab = start_retest()
  expect text_of(tab, ".countdown") == "15s"
  wait(14_500ms)
  expect text_of(tab, ".countdown") == "1s"
  wait(600ms)
  expect text_of(tab, ".stamp") == "Out of time"
}

test "the fuse is as long as the time that's left" {
  tab = start_retest()
  wait(12s)
  expect tab.attribute(css(".fuse div"), "style") == "width: 20%;"
}

test "an answer stops the clock" {
  tab = start_retest()
  route_to(tab, "Chat")
  wait(1m)
  expect text_of(tab, ".stamp") == "Routed"
  expect text_of(tab, ".outlook") == "Retest 2 of 4 comes after 1 hour, against the clock."
}

test "hiding the page puts a timed ticket back, and the next has a whole clock" {
  tab = start_retest()
  wait(5s)
  tab.hide()
  wait(5m)
  tab.show()
  expect tab.count(css(".ticket")) == 0
  tab.click("Carry on")
  expect text_of(tab, ".countdown") == "15s"
}

test "a ticket can be routed by the keyboard, and neither a stray Enter nor a typo is an answer" {
  tab = start_shift(mail)
  wait(1s)
  expect tab.is_focused("Where does it go now?")
  tab.press("enter")
  tab.type("Where does it go now?", "chta")
  tab.press("enter")
  expect tab.is_visible("There's no such name, old or new.") and tab.count(css(".stamp")) == 0
  tab.type("Where does it go now?", "ch")
  tab.press("enter")
  expect text_of(tab, ".stamp") == "Routed" and tab.is_focused("Continue")
}

test "the arrows start from the first name" {
  tab = start_shift(mail)
  wait(1s)
  for key in ["down", "down", "enter"] { tab.press(key) }
  expect text_of(tab, ".stamp") == "Old habit"
}

test "the second half of a double click isn't an answer" {
  tab = start_shift(mail)
  tab.click(css("[role=option]", text: "Mail"))
  expect tab.count(css(".stamp")) == 0
}

test "a shift ends if another tab changes the table" {
  tab = start_retest()
  store_table(tab, "Ash,Mail,Inbox")
  wait(1m)
  expect tab.count(css(".ticket")) == 0 and tab.is_visible("Start a shift")
}
