import ./helpers { course_of }

// What each of Ash's tickets shows: its cue, its detail, and what it rules out.
fn shown(lines: [Str]) -> List<Text> {
  course = course_of("Ash", lines)
  course.routes.map(route => {
    ticket = make(course, route, 7)
    cue = match ticket.cue {
      :example(_) => ticket.subject()
      :old_name(name) => "<{name.text}>"
    }

    "{cue}|{ticket.detail?.text else ""}|{ticket.ruled_out.map(name => name.text).join("+")}"
  })
}

test "each branch of a split has its detail, and the last rules the others out" {
  expect shown(["Ash,PC,Macs,Mac,No sound", "Ash,PC,Tel,phone", "Ash,PC,Desk,otherwise,No sound"])
    == ["No sound|Mac|", "<PC>|phone|", "No sound||Mac+phone"]
}

test "a branch that's kept out of the drill is still ruled out" {
  expect shown(["Ash,PC,Macs,Mac", "Ash,PC,Apple,Mac", "Ash,PC,Desk,otherwise", "Elm,PC,X,VIP"])
    == ["<PC>||Mac"]
}

test "a narrower condition is ruled out, but an opposite one needn't be" {
  expect shown(["Ash,PC,Desk,a laptop", "Ash,PC,Loans,a laptop on loan"])
    == ["<PC>|a laptop|a laptop on loan", "<PC>|a laptop on loan|"]
  expect shown(["Ash,PC,Macs,is a Mac", "Ash,PC,Desk,is not a Mac"])
    == ["<PC>|is a Mac|", "<PC>|is not a Mac|"]
}

test "an example that two old names share gives way to the name" {
  expect shown([
    "Ash,Mail,Chat,,It's slow",
    "Ash,PC,Desk,,it's slow; No sound",
    "Elm,A,B,,No sound",
  ]) == ["<Mail>||", "No sound||"]
}

test "a ticket that uses an old name says whose it was" (seed: Int) {
  course = course_of("Ash", ["Ash,Atlas,Wiki", "Elm,Atlas,Sales"])
  for route in course.routes {
    ticket = make(course, route, seed)
    expect ticket.subject().ends_with(" Atlas")
    expect ticket.body(course.company) == "That's what we called it at Ash, anyway."
  }
}
