import ./helpers { course_of, someone, start }
import ./rows { Row }

test "refiling leaves today's progress where it is" (old_name: Text, when: Text, new_name: Text) {
  route = Row {
    line: 1,
    company: none,
    old_name: Name(old_name),
    new_name: Name(new_name),
    condition: names.Condition.read(when),
    examples: [],
  }

  var learner = Learner { name: Name(old_name), company: Name(new_name) }
  learner.record(route, :habit, false, start)
  expect refiled(learner) == learner
}

test "two spellings of a row that were filed apart keep both of their mistakes" {
  var learner = someone("Kim")
  learner.memories["wi-fi\t\tnet"] = Memory {}.after(:habit, false, start)
  learner.memories["wi–fi\t\tnet"] = Memory {}.after(:unknown, false, start + 1h)
  memory = refiled(learner).memory_of(course_of("Ash", ["Ash,Wi–Fi,Net"]).routes[0])
  expect memory.habit is not none and memory.is_unknown()
}

test "a habit that was saved when a placeholder was a condition stays with its row" {
  when = each("TBD", "TBC", "?", "--", "if N/A", "TBD.", "TBA", "TBD Team")
  key = Name(when.replace("if ", "").replace(".", "")).key
  var learner = someone("Kim")
  learner.memories["if tbd\tif {key}\tchat"] = Memory {}.after(:habit, false, start)
  route = course_of("Ash", ["Ash,If TBD,Chat,{when}"]).routes[0]
  expect refiled(learner).memory_of(route).habit is not none
}
