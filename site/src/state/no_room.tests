import json
import test_tabs { BrowserTab, css, wait }
import ../rules/helpers as rule_helpers { course_of, march }
import ../rules/learner { Learner }
import ../rules/names { Name }
import ../views/helpers { add_progress, open_with, text_of }

with test_tabs

// Every name is clock-tested.
fn ready_for(lines: [Str]) -> Learner {
  var learner = Learner { name: Name("Kim Lee"), company: Name("Ash") }
  for route in course_of("Ash", lines).routes {
    for days in [2, 1] {
      learner.record(route, :right, true, march(1, "08:00") - 24h * days)
    }
  }

  learner
}

// Returns whether their progress was said to be added.
fn add_file_of(tab: BrowserTab, learner: Learner) -> Bool {
  add_progress(tab, "{learner.name.text}.json", json.encode(learner).bytes)
  tab.is_visible("{learner.name.text}'s progress is added.")
}

fn refused_files(tab: BrowserTab) -> List<Text> { tab.texts(css(".no-room li b")) }

fn figures(tab: BrowserTab) -> Text { text_of(tab, ".overview h2, .overview li, .people td") }

test "files are refused by name once the browser is full, and fit when people are removed" {
  set_time_limit(5m)
  rows = List.filled_by(500, i => Text("Ash,Ash queue {i},Service desk {i}"))
  kim = ready_for(rows.map(row => row[..]))
  tab = open_with(rows.map(row => row[..]))
  tab.resize(1280, 6000)
  tab.click("Team")
  var added = List<Text>(), refused = List<Text>()
  for i in 0..100 {
    name = Text("Person {i.zero_pad(2)}")
    if add_file_of(tab, Learner { ..kim, name: Name(name) }) {
      added.push(name)
    } else {
      refused.push(name)
    }

    if refused.size == 3 { break }
  }

  wait(1m)
  expect refused.size == 3 and refused_files(tab) == refused.map(name => Text("{name}.json"))
  expect tab.texts(css(".people td b")) == added
  expect text_of(tab, ".overview h2") == "{added.size} of {added.size} are ready"
  before = figures(tab)
  tab.reload()
  expect figures(tab) == before and refused_files(tab).is_empty()

  for name in added[..5] {
    for step in ["Remove {name} of Ash", "Remove"] { tab.click(step) }
  }

  for name in refused { expect add_file_of(tab, Learner { ..kim, name: Name(name) }) }
  tab.reload()
  expect tab.texts(css(".people td b")) == added[5..] + refused
  expect text_of(tab, ".overview h2") == "{added.size - 2} of {added.size - 2} are ready"
}
