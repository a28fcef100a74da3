import ./helpers { march }

fn someone(name: Str, company: Str = "Ash") -> Person {
  Person {
    id: name,
    name,
    company,
    is_guest: false,
    habits: 1,
    unknowns: 2,
    settled: 4,
    routes: 1200,
    status: :on_course,
    clock_tested: 3,
    last_answer: none,
    forecast: none,
  }
}

fn line_of(person: Person, offset: Duration = 0s) -> Text {
  write([person], _ => offset).lines()[1]
}

test "a file has a byte order mark, the headings, and then a line for each person" {
  kim = Person { ..someone("Kim"), forecast: march(10, "10:01"), last_answer: march(1, "09:00") }
  expect write([kim, someone("Tomás", company: "Elm")], _ => 0s)
    == "\u{feff}Technician,Formerly of,Status,Forecast,Last answer,Old habits,Not learned yet,"
      + "Settled,Clock-tested,Names\r\n"
      + "Kim,Ash,On course,2027-03-10 10:01,2027-03-01 09:00,1,2,4,3,1200\r\n"
      + "Tomás,Elm,On course,,,1,2,4,3,1200\r\n"
}

test "a time is local, and its seconds are dropped" {
  kim = Person { ..someone("Kim"), last_answer: march(1, "23:59:59") + 999ms }
  for (offset, local) in [
    (0s, "2027-03-01 23:59"),
    (345m, "2027-03-02 05:44"),
    (-12h, "2027-03-01 11:59"),
    (1m, "2027-03-02 00:00"),
  ] {
    expect line_of(kim, offset: offset) == "Kim,Ash,On course,,{local},1,2,4,3,1200"
  }
}

test "a name or company that could be a formula gets an apostrophe, and is then quoted" {
  for (name, cell) in [
    ("=1", "'=1"), ("+44 20", "'+44 20"), ("-5", "'-5"), ("@kim", "'@kim"), ("-", "'-"),
    ("Jo-Ann @ Ash", "Jo-Ann @ Ash"), ("'t Hart", "'t Hart"), ("007", "007"),
    ("Roy, Sam", `"Roy, Sam"`), (`Jo "JP" Park`, `"Jo ""JP"" Park"`),
    ("=SUM(1,2)", `"'=SUM(1,2)"`),
  ] {
    expect line_of(someone(name, company: name)) == "{cell},{cell},On course,,,1,2,4,3,1200"
  }
}

test "whatever the names contain, each line reads back as that person's ten cells" (
  names: List<(Text, Text)>,
) {
  odd = each("", "=", "\"", ",", "\r\n", "\u{feff}")
  people = names.map(((name, company)) => someone(odd + name, company: company + odd))
  lines = csv.rows(write(people, _ => 0s), ',')
  expect lines.size == people.size + 1
  for i, person in people {
    marked = [person.name, person.company].map(
      name => if ["=", "+", "-", "@"].any(sign => name.starts_with(sign)) {
        "'" + name
      } else {
        name
      }
    )
    expect lines[i + 1] == marked + ["On course", "", "", "1", "2", "4", "3", "1200"]
  }
}
