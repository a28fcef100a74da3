import ./helpers { course_of }

const lines: List<Str> = [
  "Ash,Atlas,Wiki", "Elm,Atlas,Sales", "Both,Print,Office", "Ash,print,office", "Ash,Tel,Voice",
  "Ash,Tel,Mobile",
]

test "a course has its own company's rows and the shared ones, once each" {
  expect course_of("ash", lines).routes.map(row => row.line) == [1, 3]
  expect course_of("Elm", lines).routes.map(row => row.line) == [2, 3]
  expect course_of("Ash", lines).written.map(row => row.line) == [1, 3, 4, 5, 6]
}

test "the directory mixes old and new names, and has none from a contradictory row" {
  expect course_of("Ash", lines).directory().map(name => name.text)
    == ["Atlas", "Office", "Print", "Sales", "Wiki"]
}

test "a row's id outlasts a move and a respelling, but not a new destination" {
  ids = course_of("Ash", ["Ash,PC,Macs,Mac", "Ash,PC,Macs,otherwise"]).routes.map(row => row.id())
  expect ids[0] != ids[1]
  expect course_of("Ash", ["Ash,A,B", "Both,pc,MACS,if mac"]).routes[1].id() == ids[0]
  expect course_of("Ash", ["Ash,PC,Apple,Mac"]).routes[0].id() != ids[0]
}
