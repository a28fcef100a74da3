import ./helpers { course_of }

const lines: List<Str> = [
  "Ash,Atlas,Wiki", "Elm,Atlas,Sales", "Ash,PC,Macs,it's a Mac", "Ash,PC,PC,otherwise",
  "Ash,Mail,Chat", "Ash,Diary,Chat", "Ash,Guard,Office", "Elm,Virus,Guard",
]

// Answers a ticket for the row on this line, as someone from this company.
fn outcome(company: Str, line: Int, typed: Str) -> (Verdict, Text) {
  course = course_of(company, lines)
  route = course.routes.first_where(row => row.line == line) else panic("that line is drilled")
  answer = Answer.queue(Name(typed))
  (judge(route, answer), explain(course, route, answer))
}

test "the old name is a habit, and any other wrong name isn't" {
  expect outcome("Ash", 5, "chat") == (:right, "")
  expect outcome("Ash", 5, "Mail") == (:habit, "Mail was right at Ash. That name is gone.")
  expect outcome("Ash", 5, "Wiki") == (:unknown, "Wiki is in use, but for other work.")
}

test "where two names were combined, only the ticket's own is a habit" {
  expect outcome("Ash", 5, "Diary")
    == (:unknown, "Diary is an old name, but this ticket wouldn't have gone there at Ash either.")
}

test "a name that both companies used is read by the learner's background" {
  expect outcome("Ash", 1, "Wiki").0 == :right and outcome("Elm", 2, "Sales").0 == :right
  expect outcome("Ash", 1, "Sales")
    == (:unknown, "That's where Elm's Atlas went. At Ash it meant something else.")
  expect outcome("Ash", 5, "Virus")
    == (:unknown, "Virus is an old name from the other company, so it isn't a habit of yours.")
}

test "a name that lives on in one branch of a split is right there, and a habit in the other" {
  expect outcome("Ash", 4, "PC").0 == :right
  expect outcome("Ash", 3, "PC")
    == (:habit, "PC was right at Ash. Now it only takes these when no other case applies.")
  expect outcome("Ash", 4, "Macs") == (:unknown, "PC was split, and Macs takes it if it's a Mac.")
}

test "a name that changed its meaning is a habit only for those who used it" {
  expect outcome("Ash", 7, "Guard")
    == (
      :habit,
      "Guard was right at Ash. The name is still in use, but it means something else now.",
    )
  expect outcome("Elm", 8, "Guard").0 == :right
  expect outcome("Elm", 2, "Guard").0 == :unknown
}

// What Ash's people are told when they answer the first row's ticket with its old name.
fn told_of_habit(table: [Str]) -> Text {
  course = course_of("Ash", table)
  explain(course, course.routes[0], :queue(course.routes[0].old_name))
}

test "a name isn't called gone while a line that's kept out still leads to it" {
  expect told_of_habit(["Ash,PC,Macs,a Mac", "Ash,PC,PC,else", "Ash,PC,Desk,else"])
    == "PC was right at Ash. This ticket no longer goes there."
}

test "a name that lives on in two branches is said to take both" {
  expect told_of_habit(["Ash,PC,Macs,a Mac", "Ash,PC,PC,a laptop", "Ash,PC,PC,a tablet"])
    == "PC was right at Ash. Now it only takes these if a laptop, or if a tablet."
}

table Owner | cell: Str {
  ash       | "Ash"
  elm       | "Elm"
  both      | "Both"
  missing   | ""
}

type Place = pc | desk | bench
type Case = laptop | tablet | otherwise
data Written { owner: Owner, from: Place, to: Place, when: Case }

test "an explanation never denies a line of the table" (rest: List<Written>) {
  cells = rest.map(it => Text("{it.owner.cell},{it.from.name},{it.to.name},{it.when.name}"))
  told = told_of_habit(["Ash,pc,Macs,a Mac"] + cells.map(line => line[..]))
  expect told.contains("gone") == rest.all(it => it.to != :pc)
  for line in rest.filter(it => it.owner != :elm and it.from == :pc and it.to == :pc) {
    scope = if line.when == :otherwise { "no other case" } else { line.when.name }
    expect told.contains(scope) or not (told.contains("only") or told.contains("something else"))
  }
}
