import test_tabs { BrowserTab, css, open_tab, wait }
import ./helpers { join, open_with, route_to, start_shift, text_of }

with test_tabs

// Each ticket's subject is the number of its row.
const lines: List<Str> = [
  "Ash,Mail,Chat,,1", "Ash,PC,Desk,,2", "Ash,Tel,Voice,,3", "Ash,Fax,Scan,,4",
]

// Answers each of the shift's tickets with the name that's listed for its row.
fn work_through(tab: BrowserTab, answers: [Str]) {
  while tab.count(css(".ticket")) == 1 {
    row = text_of(tab, ".ticket h2").to_int() else panic("the subject is a number")
    route_to(tab, answers[row - 1])
    tab.click("Continue")
  }

  tab.click("Back to my desk")
}

fn come_back(tab: BrowserTab, after: Duration) -> BrowserTab {
  tab.close()
  wait(after)
  later = open_tab("/")
  later.click("Carry on as Kim from Ash")
  later
}

test "a new desk has every ticket waiting, and nothing to rush" {
  tab = open_with(lines)
  join(tab, "Kim", "Ash")
  expect text_of(tab, ".inbox h2, .inbox p") == "4 tickets are waiting / 4 new"
  expect tab.is_disabled("Start a rush") and tab.count(css(".rung")) == 0
}

test "habits and unknown names are listed apart, and come due by themselves" {
  tab = start_shift(lines)
  work_through(tab, ["Mail", "PC", "Scan", "Scan"])
  expect text_of(tab, ".standings li")
    == "0 Settled / 1 Right so far / 1 Not learned yet / 2 Old habit / 0 Not asked yet"
  expect tab.attribute(css(".bar .tone-habit"), "style") == "flex-grow: 2;"
  expect tab.texts(css(".habits .tape")).sorted() == ["Mail", "PC"]
  expect text_of(tab, ".habits .tally") == "1 slip / 1 slip"
  expect text_of(tab, ".unknowns .tape, .unknowns .tally") == "Tel / 1 miss"
  expect not tab.screen().contains("Chat") and tab.is_disabled("Start a shift")

  wait(31s)
  expect text_of(tab, ".inbox h2, .inbox p") == "1 ticket is waiting / 1 to review"
  expect text_of(tab, ".unknowns .due") == "due now"
  wait(31s)
  expect text_of(tab, ".inbox h2, .inbox p")
    == "3 tickets are waiting / 2 timed retests · 1 to review"
}

test "a habit is beaten over nine days, with a shorter clock each time" {
  var tab = start_shift(lines[..1])
  work_through(tab, ["Mail"])
  retests = [
    (1m, "1 minute", "15s"),
    (1h, "1 hour", "12s"),
    (48h, "2 days", "10s"),
    (168h, "7 days", "8s"),
  ]
  for passed, (gap, words, clock) in retests {
    expect text_of(tab, ".inbox h2") == "The next ticket is due in {words}"
    expect text_of(tab, ".habits .due") == "in {words}" and tab.count(css(".passed")) == passed
    tab = come_back(tab, gap)
    tab.click("Start a shift")
    expect text_of(tab, ".countdown") == clock
    work_through(tab, ["Chat"])
  }

  expect text_of(tab, ".inbox h2") == "Every name is settled" and tab.count(css(".rung")) == 0
}

test "a rush brings out a habit that a calm answer hid" {
  tab = start_shift(lines[..2])
  work_through(tab, ["Chat", "Desk"])
  tab.click("Start a rush")
  expect text_of(tab, ".countdown") == "8s"
  work_through(tab, ["Chat", "PC"])
  expect text_of(tab, ".habits .tape") == "PC"

  tab.click("Double every clock")
  tab.click("Start a rush")
  expect text_of(tab, ".countdown") == "16s" and text_of(tab, ".ticket h2") == "1"
}

test "a name can be a habit and not learned at once" {
  tab = start_shift(lines[..1])
  work_through(tab, ["Mail"])
  wait(61s)
  tab.click("Start a shift")
  wait(1s)
  tab.click("I don't know")
  tab.reload()
  expect text_of(tab, ".tally") == "1 slip / 1 miss, and counted as a habit"
  expect text_of(tab, ".due") == "in 1 minute / in 30 seconds"
}

test "a calm review doesn't pass for a habit's retest, even if that has come due meanwhile" {
  tab = start_shift(lines[..1])
  route_to(tab, "Mail")
  wait(1m)
  tab.click("Continue")
  wait(1s)
  tab.click("I don't know")
  wait(30s)
  tab.click("Continue")
  wait(1m)
  work_through(tab, ["Chat"])
  expect tab.count(css(".habits .passed")) == 0 and tab.count(css(".unknowns .passed")) == 1

  // Once both are due, one timed ticket serves for the two.
  later = come_back(tab, 10m)
  expect text_of(later, ".inbox h2, .inbox p") == "1 ticket is waiting / 1 timed retest"
  later.click("Start a shift")
  work_through(later, ["Chat"])
  expect later.count(css(".habits .passed")) == 1 and later.count(css(".unknowns .rung")) == 0
}

test "a paused shift whose ticket was answered in another tab goes back to the desk" {
  tab = start_shift(lines[..1])
  work_through(tab, ["Mail"])
  wait(61s)
  tab.click("Start a shift")
  tab.hide()
  other = open_tab("/")
  other.click("Carry on as Kim from Ash")
  other.click("Start a shift")
  work_through(other, ["Chat"])
  tab.show()
  tab.click("Carry on")
  expect text_of(tab, ".inbox h2") == "The next ticket is due in 1 hour"
}

test "one retest that's open in two tabs is passed only once" {
  tab = start_shift(lines[..1])
  work_through(tab, ["Mail"])
  wait(61s)
  other = open_tab("/")
  other.click("Carry on as Kim from Ash")
  for each_tab in [tab, other] { each_tab.click("Start a shift") }
  for each_tab in [tab, other] {
    expect each_tab.count(css(".countdown")) == 1
    work_through(each_tab, ["Chat"])
  }

  expect tab.count(css(".passed")) == 1 and text_of(tab, ".habits .due") == "in 1 hour"
}

test "two people who drill at once in two tabs each keep their own answers" {
  kim = start_shift(lines[..1])
  lee = open_tab("/")
  join(lee, "Lee", "Ash")
  lee.click("Start a shift")
  work_through(kim, ["Mail"])
  work_through(lee, ["Chat"])
  kim.reload()
  expect text_of(kim, ".tally") == "1 slip" and lee.count(css(".tally")) == 0
  expect lee.texts(css(".standings li")).has("1 Right so far")
}
