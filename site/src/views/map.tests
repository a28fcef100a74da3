import test_tabs { css, wait }
import ./helpers { join, open_with, route_to, start_shift, text_of }

with test_tabs

const lines: List<Str> = [
  "Ash,Pay,Pay", "Ash,Mail,Chat", "Ash,PC,Macs,it's a Mac", "Ash,Diary,Chat", "Ash,PC,Desk,else",
  "Ash,Guard,Office", "Elm,Virus,Guard", "Ash,Atlas,Wiki", "Elm,Atlas,Sales", "Elm,Mail,Chat",
  "Ash,Tel,Voice", "Ash,Tel,Mobile",
]

test "each family is named for what happened to it, with the trickiest first" {
  tab = open_with(lines)
  tab.click("What changed")
  expect text_of(tab, ".badge")
    == "Changed meaning / Renamed / Split / Two meanings / Renamed / Combined / Unchanged"
  expect text_of(tab, ".tape") == "Guard / PC / Atlas / Mail / Diary / Pay"
  expect text_of(tab, ".embossed") == "Office / Macs / Desk / Wiki / Chat / Pay"
  expect text_of(tab, ".family p")
    == "Guard now takes what was Elm's Virus. / Elm's Atlas went to Sales."
}

test "the map opens on the learner's own company, and can show the other" {
  tab = open_with(lines)
  join(tab, "Lee", "Elm")
  tab.click("Study what changed")
  expect text_of(tab, ".embossed") == "Sales / Guard / Chat"
  tab.click("From Ash")
  expect tab.count(css(".family")) == 5
}

test "a row that links two families makes them one, with a wire for each route" {
  tab = open_with(["Ash,Mail,Chat", "Ash,Tel,Voice,a call", "Ash,Tel,Chat,a text"])
  tab.click("What changed")
  expect text_of(tab, ".badge") == "Split / Combined"
  expect text_of(tab, ".after small") == "Tel, if a text / Tel, if a call"
  expect [1, 2, 3].map(n => tab.attribute(css(".wires path:nth-child({n})"), "d") else "")
    == ["M 0 25 C 55 25 45 25 100 25", "M 0 75 C 55 75 45 75 100 75", "M 0 75 C 55 75 45 25 100 25"]
}

test "feedback draws the whole split, and picks out the ticket's branch" {
  tab = start_shift(["Ash,PC,Macs,it's a Mac", "Ash,PC,Desk,else"])
  is_mac = text_of(tab, ".details li") == "Confirmed: it's a Mac"
  route_to(tab, "PC")
  expect text_of(tab, ".after small") == "if it's a Mac / otherwise"
  expect tab.count(css(".faint")) == 1
    and tab.count(css(".faint:last-child")) == (if is_mac { 1 } else { 0 })
}

test "a look at the map puts a timed ticket back, and keeps the shift" {
  tab = start_shift(["Ash,Mail,Chat"])
  route_to(tab, "Mail")
  wait(1m)
  tab.click("Continue")
  tab.click("What changed")
  wait(1m)
  tab.back()
  tab.click("Carry on")
  expect text_of(tab, "h1") == "On shift ticket 2" and text_of(tab, ".countdown") == "15s"
}
