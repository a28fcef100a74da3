import ./helpers { course_of }

// What each of Ash's tickets shows: its cue, its detail, and what it rules out.
fn shown(lines: [Str]) -> List<Text> {
  course = course_of("Ash", lines)
  course.routes.map(route => {
    ticket = make(course, route, 7)
    cue = match ticket.cue {
      :example(_) => ticket.subject()
      :old_name(name) => "<{name.text}>"
    }

    "{cue}|{ticket.detail?.text else ""}|{ticket.ruled_out.map(name => name.text).join("+")}"
  })
}

test "each branch of a split has its detail, and the last rules the others out" {
  expect shown(["Ash,PC,Macs,Mac,No sound", "Ash,PC,Tel,phone", "Ash,PC,Desk,otherwise,No sound"])
    == ["No sound|Mac|", "<PC>|phone|", "No sound||Mac+phone"]
}

test "a branch that's kept out of the drill is still ruled out" {
  expect shown(["Ash,PC,Macs,Mac", "Ash,PC,Apple,Mac", "Ash,PC,Desk,otherwise", "Elm,PC,X,VIP"])
    == ["<PC>||Mac"]
}

test "an unreadable branch is still ruled out, whichever cell it lacks" {
  for line in ["Ash,PC,,a Mac", "Both,PC,,a Mac", ",PC,Macs,a Mac", "Ash,,Macs,a Mac"] {
    expect shown([line, "Ash,PC,Desk,otherwise", "Ash,Mail,Chat"]) == ["<PC>||a Mac", "<Mail>||"]
  }

  expect shown(["Ash,PC,,a Mac", "Ash,PC,Desk"]) == ["<PC>||a Mac"]
  expect shown(["Ash,PC,,a Mac on loan", "Ash,PC,,a Mac", "Ash,PC,Macs,a Mac"])
    == ["<PC>|a Mac|a Mac on loan"]
}

test "an unreadable line that can't be another branch isn't ruled out" {
  for line in ["Elm,PC,,a Mac", "Ash,Tel,,a Mac", ",PC,Desk,a Mac", "Ash,PC", "Merger plan"] {
    expect shown([line, "Ash,PC,Desk,otherwise"]) == ["<PC>||"]
  }
}

test "a branch with a cell that was cut in two is ruled out, however it might be put together" {
  expect shown(["Company,Old,New,When", "Ash,PC,North,in Leeds, York", "Ash,PC,Desk,else"])
    == ["<PC>||York+in Leeds, York"]
  expect shown(["When,Company,Old,New", "in Leeds, York,Ash,PC,North", "else,Ash,PC,Desk"])
    == ["<PC>||in Leeds, York"]
  expect shown(["Ash,PC, Laptop,Macs,a Mac,Slow", `Ash,"PC, Laptop",Desk,else`])
    == ["<PC, Laptop>||a Mac"]
}

test "a condition is ruled out once, however it's spelled" {
  expect shown(["Ash,PC,Macs,it's a Mac", "Ash,PC,Apple,It’s a Mac", "Ash,PC,Desk,otherwise"])
    == ["<PC>||it's a Mac"]
}

test "a narrower condition is ruled out, but an opposite one needn't be" {
  expect shown(["Ash,PC,Desk,a laptop", "Ash,PC,Loans,a laptop on loan"])
    == ["<PC>|a laptop|a laptop on loan", "<PC>|a laptop on loan|"]
  expect shown(["Ash,PC,Macs,is a Mac", "Ash,PC,Desk,is not a Mac"])
    == ["<PC>|is a Mac|", "<PC>|is not a Mac|"]
}

test "an example that two old names share gives way to the name" {
  expect shown([
    "Ash,Mail,Chat,,It's slow",
    "Ash,PC,Desk,,it's slow; No sound",
    "Elm,A,B,,No sound",
  ]) == ["<Mail>||", "No sound||"]
  expect shown(["Ash,Mail,Chat,,It's slow", "Ash,PC,,,It's slow"]) == ["<Mail>||"]
  expect shown(["Ash,Mail,Chat,,It's slow", "Ash,Mail,,,It's slow"]) == ["It's slow||"]
}

test "a ticket that uses an old name says whose it was" (seed: Int) {
  course = course_of("Ash", ["Ash,Atlas,Wiki", "Elm,Atlas,Sales"])
  for route in course.routes {
    ticket = make(course, route, seed)
    expect ticket.subject().ends_with(" Atlas")
    expect ticket.body(course.company) == "That's what we called it at Ash, anyway."
  }
}
