import test_tabs { css, wait }
import ./helpers { route_to, start_shift, store_people, text_of }

with test_tabs

test "a summary counts each kind of answer, and lists the mistakes" {
  tab = start_shift(["Ash,Mail,Chat", "Elm,Post,Wiki"])
  for name in ["Wiki", "Post", "Chat"] {
    route_to(tab, name)
    wait(10m)
    tab.click("Continue")
  }

  route_to(tab, "Mail")
  expect text_of(tab, "h1") == "On shift ticket 4"
  tab.click("End shift")
  expect text_of(tab, "h1") == "1 of 4 routed"
  expect text_of(tab, ".summary dt") == "Routed / Old habit / Not learned yet / Out of time"
  expect text_of(tab, ".summary dd") == "1 / 1 / 2 / 0"
  expect text_of(tab, ".given") == "You said Wiki / You said Post / You said Mail"
}

test "the advice follows the kind of mistake" {
  for (name, words) in [
    ("Mail", "That's habit"),
    ("Wiki", "The names that you missed"),
    ("Chat", "no answer was wrong"),
  ] {
    tab = start_shift(["Ash,Mail,Chat", "Elm,Post,Wiki"])
    route_to(tab, name)
    tab.click("Continue")
    expect tab.has_text(css(".summary > p"), words)
    store_people(tab, [])
    tab.close()
  }
}

test "a shift stops at ten tickets" {
  tab = start_shift(List.filled_by(12, i => "Ash,Old {i},Desk").map(line => line[..]))
  for _ in 0..10 {
    route_to(tab, "Desk")
    tab.click("Continue")
  }

  expect text_of(tab, "h1") == "10 of 10 routed"
}

test "a shift that's ended before any answer has no summary" {
  tab = start_shift(["Ash,Mail,Chat"])
  tab.click("End shift")
  expect tab.count(css(".summary")) == 0 and tab.is_visible("Start a shift")
}
