import csv

fn read_for_two(text: Str) -> TeamList { read(text, [Name("Ash"), Name("Elm")]) }

fn people_in(list: TeamList) -> List<Text> {
  list.people.map(person => "{person.name.text} of {person.company.text}")
}

test "each line that's skipped is reported by its number, blank lines included" {
  list = read_for_two(
    "kim lee,ASH\r\n\r\nguest,Ash\r\nJo Park,Oak\r\n,Elm\r\nBo\r\n{"é".repeat(41)},Elm\r\nSam, Elm,x@y"
  )
  expect people_in(list) == ["kim lee of Ash", "Sam of Elm"]
  expect list.skipped.map(it => Text("{it.line}: {it.reason}")) == [
    "3: Anyone could be “Guest”, so give their own name.",
    "4: “Oak” isn't a company in the table.",
    "5: It has no name.",
    "6: It has no company.",
    "7: The name is longer than 40 characters.",
  ]
}

test "a name may hold the mark that doesn't part the cells" {
  expect people_in(read_for_two("Bo; Ray,Ash")) == ["Bo; Ray of Ash"]
  expect people_in(read_for_two("Roy, Sam;Elm")) == ["Roy, Sam of Elm"]
}

test "a quote that's never closed is reported, and adds nobody" {
  list = read_for_two("Kim,Ash\n\"Sam,Elm\nJo,Ash")
  expect list.people.is_empty() and list.skipped.map(it => it.line) == [2]
}

table Who   | cell: Str                                  | is_fit: Bool {
  plain     | "Kim Lee"                                  | true
  comma     | "Roy, Sam"                                 | true
  quoted    | "Jo \"JP\" Park"                           | true
  semicolon | "Bo; Ray"                                  | true
  longest   | "Zoë 567890123456789012345678901234567890" | true
  too_long  | "Zoe 5678901234567890123456789012345678901" | false
  guest     | "GUEST"                                    | false
  blank     | ""                                         | false
  unseen    | "\u{200b}"                                 | false
}

table From | cell: Str | company: Str {
  ash      | "Ash"     | "Ash"
  elm      | "elm"     | "Elm"
  oak      | "Oak"     | ""
  both     | "Both"    | ""
  blank    | ""        | ""
}

test "a list reads the same from a spreadsheet and as CSV" (
  lines: List<(Who, From)>,
  has_tabs: Bool,
) {
  var text = "", people = List<Text>(), skipped = List<Int>()
  for i, (who, from) in lines {
    if has_tabs {
      text.add("{who.cell}\t{from.cell}\n")
    } else {
      csv.add_exact_row(edit text, [who.cell, from.cell], ',')
    }

    if who.is_fit and from.company != "" {
      people.push("{who.cell} of {from.company}")
    } else if who != :blank or from != :blank {
      skipped.push(i + 1)
    }
  }

  list = read_for_two(text)
  expect people_in(list) == people and list.skipped.map(it => it.line) == skipped
}
