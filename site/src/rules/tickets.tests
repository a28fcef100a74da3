import ./helpers { course_of }
import ./report { Report }

// What each of Ash's tickets shows: its cue, its detail, and what it rules out.
fn shown(lines: [Str]) -> List<Text> {
  course = course_of("Ash", lines)
  course.routes.map(route => {
    ticket = make(course, route, 7)
    cue = match ticket.cue {
      :example(_) => ticket.subject()
      :old_name(name) => "<{name.text}>"
    }

    "{cue}|{ticket.detail?.text else ""}|{ticket.ruled_out.map(name => name.text).join("+")}"
  })
}

test "each branch of a split has its detail, and rules the others out" {
  expect shown(["Ash,PC,Macs,Mac,No sound", "Ash,PC,Tel,phone", "Ash,PC,Desk,otherwise,No sound"])
    == ["No sound|Mac|phone", "<PC>|phone|Mac", "No sound||Mac+phone"]
}

test "a ticket with a condition rules out the other branches too" {
  expect shown(["Ash,PC,Macs,a Mac", "Ash,PC,VIP Desk,VIP"]) == ["<PC>|a Mac|VIP", "<PC>|VIP|a Mac"]
  expect shown(["Ash,PC,Macs,a Mac", "Ash,PC,Gold,VIP", "Ash,PC,Red,VIP", "Ash,PC,,in York"])
    == ["<PC>|a Mac|VIP+in York"]
}

test "a branch for all other cases takes what's left" {
  rest = each("all other cases", "In all other cases.", "Any other case")
  lines: List<Str> = ["Ash,PC,Macs,a Mac", "Ash,PC,VIP Desk,VIP", "Ash,PC,Desk,{rest}"]
  expect Report(lines.join("\n")).problems.is_empty()
  expect shown(lines) == ["<PC>|a Mac|VIP", "<PC>|VIP|a Mac", "<PC>||a Mac+VIP"]
}

test "it omits just its opposite, and what its own wording implies" {
  expect shown(["Ash,PC,Desk,a laptop", "Ash,PC,Loans,a laptop on loan", "Ash,PC,VIP Desk,VIP"])
    == [
      "<PC>|a laptop|a laptop on loan+VIP",
      "<PC>|a laptop on loan|VIP",
      "<PC>|VIP|a laptop+a laptop on loan",
    ]
  expect shown(["Ash,PC,Macs,a Mac", "Ash,PC,Desk,not a Mac"]) == ["<PC>|a Mac|", "<PC>|not a Mac|"]
  expect shown(["Ash,PC,Macs,a Mac or an iPad", "Ash,PC,Loans,a Mac on loan"])
    == ["<PC>|a Mac or an iPad|a Mac on loan", "<PC>|a Mac on loan|"]
}

test "a branch that's kept out of the drill is still ruled out" {
  expect shown(["Ash,PC,Macs,Mac", "Ash,PC,Apple,Mac", "Ash,PC,Desk,otherwise", "Elm,PC,X,VIP"])
    == ["<PC>||Mac"]
  expect shown(["Ash,PC,Macs,a Mac", "Ash,PC,Tablets,a Mac or an iPad", "Ash,PC,Desk,otherwise"])
    == ["<PC>||a Mac+a Mac or an iPad"]
}

test "an unreadable branch is still ruled out, whichever cell it lacks" {
  for line in ["Ash,PC,,a Mac", "Both,PC,,a Mac", ",PC,Macs,a Mac", "Ash,,Macs,a Mac"] {
    expect shown([line, "Ash,PC,Desk,otherwise", "Ash,Mail,Chat"]) == ["<PC>||a Mac", "<Mail>||"]
  }

  expect shown(["Ash,PC,,a Mac", "Ash,PC,Desk"]) == ["<PC>||a Mac"]
  expect shown(["Ash,PC,,a Mac on loan", "Ash,PC,,a Mac", "Ash,PC,Macs,a Mac"])
    == ["<PC>|a Mac|a Mac on loan"]
}

test "a placeholder is reported and never taught, but its branch is ruled out" {
  lines: List<Str> = [
    "Ash,PC,tbd,a Mac", "Ash,PC,Desk,otherwise", "Ash,Fax,N/A", "Ash,–,Cloud", "Ash,Americas,NA",
  ]

  expect Report(lines.join("\n")).problems.map(it => "{it.line} {it.message}") == [
    "1 It has no new name. “tbd” is only a placeholder.",
    "3 It has no new name. “N/A” is only a placeholder.",
    "4 It has no old name. “–” is only a placeholder.",
  ]
  expect shown(lines) == ["<PC>||a Mac", "<Americas>||"]
  expect course_of("Ash", lines).directory().map(name => name.text)
    == ["Americas", "Desk", "NA", "PC"]
}

test "a placeholder among a row's examples is never its ticket" (seed: Int) {
  course = course_of("Ash", ["Ash,Mail,Chat,N/A,TBD; My inbox is full", "Ash,Fax,Scan,--,N/A"])
  expect course.routes.map(route => make(course, route, seed).cue)
    == [:example(Name("My inbox is full")), :old_name(Name("Fax"))]
}

test "a placeholder is no condition, so it settles no split" {
  blank = each("", "TBD", "If TBD.")
  lines: List<Str> = ["Ash,PC,Macs,{blank}", "Ash,PC,Desk,a Mac", "Ash,Mail,Chat,TBC"]
  expect Report(lines.join("\n")).problems.map(it => (it.line, it.is_contradiction))
    == [(1, true), (2, true)]
  expect shown(lines) == ["<Mail>||"]
}

test "an unreadable line that can't be another branch isn't ruled out" {
  for line in ["Elm,PC,,a Mac", "Ash,Tel,,a Mac", ",PC,Desk,a Mac", "Ash,PC", "Merger plan"] {
    expect shown([line, "Ash,PC,Desk,otherwise"]) == ["<PC>||"]
  }
}

test "a branch with a cell that was cut in two is ruled out, however it might be put together" {
  expect shown(["Company,Old,New,When", "Ash,PC,North,in Leeds, York", "Ash,PC,Desk,else"])
    == ["<PC>||York+in Leeds, York"]
  expect shown(["When,Company,Old,New", "in Leeds, York,Ash,PC,North", "else,Ash,PC,Desk"])
    == ["<PC>||in Leeds, York"]
  expect shown(["Ash,PC, Laptop,Macs,a Mac,Slow", `Ash,"PC, Laptop",Desk,else`])
    == ["<PC, Laptop>||a Mac"]
}

test "a condition is ruled out once, however it's spelled" {
  expect shown(["Ash,PC,Macs,it's a Mac", "Ash,PC,Apple,It’s a Mac", "Ash,PC,Desk,otherwise"])
    == ["<PC>||it's a Mac"]
}

test "a narrower condition is ruled out, but an opposite one needn't be" {
  expect shown(["Ash,PC,Desk,a laptop", "Ash,PC,Loans,a laptop on loan"])
    == ["<PC>|a laptop|a laptop on loan", "<PC>|a laptop on loan|"]
  expect shown(["Ash,PC,Macs,is a Mac", "Ash,PC,Desk,is not a Mac"])
    == ["<PC>|is a Mac|", "<PC>|is not a Mac|"]
}

test "a narrower condition is ruled out even if it has a denial, or punctuation" {
  expect shown(["Ash,PC,Desk,a laptop", "Ash,PC,Repair,a laptop that won't boot"])[0]
    == "<PC>|a laptop|a laptop that won't boot"
  expect shown(["Ash,PC,Desk,VIP", "Ash,PC,Macs,a Mac (VIP)"])[0] == "<PC>|VIP|a Mac (VIP)"
}

test "an opposite is known however the denial is worded" {
  for (plain, denied) in [
    ("it's a Mac", "it isn’t a Mac"),
    ("the laptop is a Mac", "the laptop isn't a Mac"),
    ("with a dock", "without a dock"),
    ("Wi-Fi", "no Wi-Fi"),
    ("a Mac or an iPad", "not a Mac or an iPad"),
  ] {
    expect shown(["Ash,PC,Macs,{plain}", "Ash,PC,Desk,{denied}"])
      == ["<PC>|{plain}|", "<PC>|{denied}|"]
  }
}

test "a narrower condition doesn't deny the broader one, whatever its articles and its “or”" {
  for (broad, narrow) in [
    ("a laptop", "a laptop that's lost or stolen"),
    ("a laptop", "a lost or stolen laptop"),
    ("a laptop", "a laptop with a cracked screen or a flat battery"),
    ("on loan", "a Mac or an iPad on loan"),
    ("Windows", "Windows 10 or later"),
    ("it's an iPad", "a loaned iPad"),
    ("on a laptop", "on the laptop at home"),
    ("a Mac, an iPad or a phone", "a Mac"),
  ] {
    expect shown(["Ash\tPC\tDesk\t{broad}", "Ash\tPC\tBench\t{narrow}"])
      == ["<PC>|{broad}|{narrow}", "<PC>|{narrow}|"]
  }
}

test "conditions that only look alike rule each other out" {
  for (first, second) in [
    ("Windows 10 or later", "macOS 13 or later"),
    ("block A", "block B"),
    ("a Mac", "not a Mac on loan"),
    ("VIP or on loan", "VIP or not on loan"),
    ("a Mac", "???"),
  ] {
    expect shown(["Ash,PC,Desk,{first}", "Ash,PC,Bench,{second}"])
      == ["<PC>|{first}|{second}", "<PC>|{second}|{first}"]
  }
}

// The claim on `make` asks `implies` which condition is broader, so it can't check that.
test "whatever is added to a condition, the broader one's ticket rules it out" {
  broad = each("a laptop", "VIP", "it isn't a Mac", "no Wi-Fi")
  added = each("on loan", "with no charger", "it won't boot", "not in the office", "without a dock")
  shape = each("$ #", "#, $", "$: #", "$; #", "$ (#)", "# ($)", "$. #!", "$ - #", "“$” and #")
  narrow = shape.replace("$", broad).replace("#", added)
  expect shown(["Ash\tPC\tDesk\t{broad}", "Ash\tPC\tBench\t{narrow}"])
    == ["<PC>|{broad}|{narrow}", "<PC>|{narrow}|"]
}

test "an example that two old names share gives way to the name" {
  expect shown([
    "Ash,Mail,Chat,,It's slow",
    "Ash,PC,Desk,,it's slow; No sound",
    "Elm,A,B,,No sound",
  ]) == ["<Mail>||", "No sound||"]
  expect shown(["Ash,Mail,Chat,,It's slow", "Ash,PC,,,It's slow"]) == ["<Mail>||"]
  expect shown(["Ash,Mail,Chat,,It's slow", "Ash,Mail,,,It's slow"]) == ["It's slow||"]
}

test "a ticket that uses an old name says whose it was" (seed: Int) {
  course = course_of("Ash", ["Ash,Atlas,Wiki", "Elm,Atlas,Sales"])
  for route in course.routes {
    ticket = make(course, route, seed)
    expect ticket.subject().ends_with(" Atlas")
    expect ticket.body(course.company) == "That's what we called it at Ash, anyway."
  }
}

// The proofs begin once the table has been read. This goes from its text to its report and its
// tickets, against a model that knows what each cell means and shares no code with them.
table Whose | plain: Str | fancy: Str {
  ash       | "Ash"      | "ASH "
  elm       | "Elm"      | "elm"
  both      | "Both"     | "everyone"
  missing   | ""         | " "
}

table Queue | plain: Str  | fancy: Str {
  wifi      | "Wi-Fi"     | "wi–fi"
  lab       | "Kim's Lab" | "Kim’s  lab"
  missing   | ""          | "\u{200b}"
}

table When  | plain: Str           | fancy: Str {
  always    | ""                   | "N/A"
  otherwise | "otherwise"          | "Anything else."
  mac       | "it's a Mac"         | "If it’s a mac."
  loan      | "it's a Mac on loan" | "only when It’s a Mac on loan"
  vip       | "VIP"                | "when vip"
}

data Written { whose: Whose, from: Queue, to: Queue, when: When, is_fancy: Bool }

fn Written.text(self) -> Text {
  if @is_fancy {
    return "{@whose.fancy}\t{@from.fancy}\t{@to.fancy}\t{@when.fancy}\tA; B"
  }

  "{@whose.plain}\t{@from.plain}\t{@to.plain}\t{@when.plain}\tA; B"
}

fn Written.is_whole(self) -> Bool { @whose != :missing and @from != :missing and @to != :missing }

fn Written.clashes_with(self, other: Written) -> Bool {
  @is_whole()
    and other.is_whole()
    and (@whose == other.whose or @whose == :both or other.whose == :both)
    and @from == other.from
    and @to != other.to
    and (@when == other.when or @when == :always or other.when == :always)
}

fn meaning_of(phrase: Name) -> When {
  match phrase.text.lower_ascii().replace("’", "'") {
    "it's a mac" => :mac
    "it's a mac on loan" => :loan
    "vip" => :vip
    else => panic("the table has no such condition")
  }
}

test "a pasted table's report and tickets agree with a plain reading of it" (table: List<Written>) {
  lines = [Text("Company\tOld\tNew\tWhen\tExamples")].list() + table.map(it => it.text())
  var problems = List<(Int, Bool)>(), drilled = Set<(Queue, Queue, When)>()
  for i, written in table {
    is_disputed = table.any(other => written.clashes_with(other))
    if is_disputed or not written.is_whole() {
      problems.push((i + 2, is_disputed))
    } else if written.whose != :elm {
      drilled.add((written.from, written.to, written.when))
    }
  }

  expect Report(lines.join("\n")).problems.map(it => (it.line, it.is_contradiction)) == problems
  course = course_of("Ash", lines.map(line => line[..]))
  expect course.routes.size == drilled.size
  for route in course.routes {
    (ticket, own) = (make(course, route, 1), table[route.line - 2])
    expect own.whose != :elm and drilled.has((own.from, own.to, own.when))
    expect (ticket.detail.map(meaning_of) else own.when) == own.when
    expect (ticket.detail is none) == (own.when is :always | :otherwise)

    rivals = table.filter(other => {
      is_of_split = other.from == own.from or (other.from == :missing and own.when != :always)
      could_apply = match own.when {
        :always | :otherwise => other.when is :mac | :loan | :vip
        :mac => other.when is :loan | :vip
        :loan => other.when == :vip
        :vip => other.when is :mac | :loan
      }

      other.whose != :elm and is_of_split and other.to != own.to and could_apply
    })

    expect Set.of(ticket.ruled_out.map(meaning_of)) == Set.of(rivals.map(rival => rival.when))
  }
}
