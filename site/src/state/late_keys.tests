import clock { FakeClock }
import test_tabs { BrowserTab, css, wait }
import ../rules/helpers as rule_helpers { course_of, someone }
import ../rules/learner { Learner }
import ../views/helpers { World, local, new_york, one_name, people_column, route_to, text_of }

with test_tabs
with Clock = FakeClock()

const two_rows: List<Text> = ["Ash,Mail,Service Desk", "Ash,Help Desk,Support"]

// Kim is Ready on 2 March, and has just been dealt Mail in a rush.
fn start_rush() -> BrowserTab {
  var kim = someone("Kim Lee")
  for route in course_of("Ash", two_rows).routes {
    for day in 1..=2 { kim.record(route, :right, true, local(day, "09:00")) }
  }

  tab = World {
    table: two_rows,
    cutover: "2027-03-08",
    people: [kim],
    zone: new_york,
    now: local(2, "10:00"),
  }.open()

  tab.click("Carry on as Kim Lee from Ash")
  tab.click("Start a rush")
  while not shows(tab, "Mail") {
    for step in ["End shift", "Start a rush"] { tab.click(step) }
  }

  tab
}

fn shows(tab: BrowserTab, old_name: Str, stamp: Str = "") -> Bool {
  text_of(tab, ".ticket h2").ends_with(old_name) and text_of(tab, ".stamp") == stamp
}

// The keys go wherever the focus is.
fn type_and_enter(tab: BrowserTab, text: Str, gap: Duration) {
  for char in text.chars {
    tab.press(if char == ' ' { "space" } else { "{char}" })
    wait(gap)
  }

  tab.press("enter")
}

test "an answer that's being typed as time runs out doesn't reach the next ticket" {
  set_time_limit(2m)
  tab = start_rush()
  wait(7s)
  type_and_enter(tab, "Service Desk", 200ms)
  expect shows(tab, "Mail", stamp: "Out of time")
  wait(2s)
  tab.press("enter")
  expect shows(tab, "Help Desk") and text_of(tab, ".countdown") == "8s"
  expect tab.value("Where does it go now?") == ""
  for step in ["End shift", "Team"] { tab.click(step) }
  expect ["Status", "Old habits", "Not learned yet"].flat_map(it => people_column(tab, it))
    == ["Ready", "0", "0"]
}

test "when time has run out, neither Space nor a late Enter continues, but a click does" {
  set_time_limit(2m)
  tab = start_rush()
  wait(8_200ms)
  tab.press("enter")
  expect shows(tab, "Mail", stamp: "Out of time")
  wait(3s)
  tab.press("space")
  expect shows(tab, "Mail", stamp: "Out of time")
  tab.click("Continue")
  route_to(tab, "Support")
  expect shows(tab, "Help Desk", stamp: "Routed")
  tab.press("space")
  expect text_of(tab, "h1") == "1 of 2 routed"
}

test "a retest that runs out on a doubled clock holds Enter back too, and is no mistake" {
  set_time_limit(2m)
  var kim = Learner { ..someone("Kim Lee"), has_extra_time: true }
  kim.record(course_of("Ash", one_name.table).routes[0], :habit, false, Clock.now() - 1m)
  tab = World { ..one_name, people: [kim] }.open_desk()
  tab.click("Start a shift")
  expect text_of(tab, ".countdown") == "30s"
  wait(32s)
  type_and_enter(tab, "t", 500ms)
  expect shows(tab, "Mail", stamp: "Out of time")
  wait(600ms)
  tab.press("enter")
  expect text_of(tab, "h1") == "0 of 1 routed"
  tab.click("Back to my desk")
  expect text_of(tab, ".tally") == "1 slip" and tab.count(css(".unknowns .rung, .passed")) == 0
}

// Someone who's watching their fingers types on, and presses Enter again if nothing happens. The
// last words of these would be a habit, a miss and the right answer for the next ticket.
test "keys that were typed for one ticket never answer another, wherever the clock cuts them off" {
  set_time_limit(2m)
  text = each("Service Desk", "the new mail", "a b  sup")
  (typed_in_time, gap) = (each(0..=text.size), each(110ms, 450ms))
  tab = start_rush()
  wait(8s - gap * typed_in_time + gap / 2)
  type_and_enter(tab, text, gap)
  wait(gap)
  tab.press("enter")
  expect shows(tab, "Mail", stamp: "Out of time")
  tab.click("End shift")
  expect text_of(tab, ".summary dt, .summary dd")
    == "Routed / 0 / Old habit / 0 / Not learned yet / 0 / Out of time / 1"
}

table Key   | pressed: Str  | is_character: Bool {
  enter     | "enter"       | false
  big_enter | "shift+enter" | false
  space     | "space"       | true
  big_space | "shift+space" | true
  letter    | "é"           | true
  capital   | "shift+d"     | true
  arrow     | "down"        | false
  shortcut  | "ctrl+b"      | false
}

table Gap | time: Duration {
  quick   | 150ms
  slow    | 700ms
  pause   | 1_100ms
}

test "only an Enter that follows a quiet second leaves a ticket that ran out of time" (
  presses: List<(Gap, Key)>,
) {
  set_time_limit(2m)
  tab = start_rush()
  wait(8s)
  var quiet = 0s
  for (gap, key) in presses {
    wait(gap.time)
    quiet += gap.time
    tab.press(key.pressed)
    if key is :enter | :big_enter and quiet >= 1s {
      expect shows(tab, "Help Desk") and tab.value("Where does it go now?") == ""
      return
    }

    expect shows(tab, "Mail", stamp: "Out of time")
    if key.is_character { quiet = 0s }
  }
}
