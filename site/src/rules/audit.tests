import ./paste

fn audited(lines: [Str]) -> Audit { audit(paste.read(lines.join("\n"))) }

fn disputed_lines(lines: [Str]) -> List<Int> { audited(lines).disputes.map(it => it.row.line) }

test "both sides of a contradiction are kept out, however they're spelled" {
  found = audited(["Ash,Mail,Chat", "Ash,PC,Desk", "ASH, mail ,Post"])
  expect found.agreed.map(row => row.line) == [2]
  expect found.disputes.map(it => (it.row.line, it.rival.line)) == [(1, 3), (3, 1)]
}

test "splits, combinations, swaps and repeats aren't contradictions" {
  expect disputed_lines(["Ash,PC,Macs,Mac", "Ash,PC,Phones,phone", "Ash,PC,Desk,otherwise"]) == []
  expect disputed_lines(["Ash,Mail,Chat", "Ash,Diary,Chat"]) == []
  expect disputed_lines(["Ash,Red,Blue", "Ash,Blue,Red"]) == []
  expect disputed_lines(["Ash,Mail,Chat", "Ash,Mail,chat", "Ash,Mail,Chat,VIP"]) == []
}

test "a name may mean something else at the other company, unless a row is for both" {
  expect disputed_lines(["Ash,Atlas,Wiki", "Elm,Atlas,Sales"]) == []
  expect disputed_lines(["Both,Atlas,Wiki", "Elm,Atlas,Sales", "Ash,Atlas,Wiki"]) == [1, 2]
}

test "a split needs a different condition on each row" {
  expect disputed_lines(["Ash,PC,Macs,Mac", "Ash,PC,Desk"]) == [1, 2]
  expect disputed_lines(["Ash,PC,Macs,Mac", "Ash,PC,Desk,if mac", "Ash,PC,Tel,phone"]) == [1, 2]
  expect disputed_lines(["Ash,PC,Macs,else", "Ash,PC,Desk,otherwise"]) == [1, 2]
}

test "rows that read alike contradict each other, whatever their apostrophes and dashes" {
  expect disputed_lines(["Ash,PC,Macs,it's a Mac", "Ash,PC,Desk,it’s a Mac"]) == [1, 2]
  expect disputed_lines(["Ash,Wi-Fi,Net", "Ash,Wi‑Fi,Radio"]) == [1, 2]
  expect disputed_lines(["Ash,PC,Kim's Lab", "Ash,PC,Kim’s Lab"]) == []
}

test "rows contradict each other if one's alternatives are all among the other's" {
  wider = each("a Mac or an iPad", "it's a Mac", "Mac", "an iPad or a Mac")
  found = audited(["Ash,PC,Macs,a Mac", "Ash,PC,Tablets,{wider}", "Ash,PC,Desk,otherwise"])
  expect found.disputes.map(it => (it.row.line, it.rival.line)) == [(1, 2), (2, 1)]
  expect found.agreed.map(row => row.line) == [3]

  together = audited(["Ash,PC,Macs,a Mac", "Ash,PC,Macs,{wider}", "Ash,PC,Desk,otherwise"])
  expect together.agreed.size == 3
}

test "conditions that only share an alternative, or some words, aren't contradictions" {
  expect disputed_lines(["Ash,PC,Win,Windows 10 or later", "Ash,PC,Macs,macOS 13 or later"]) == []
  expect disputed_lines(["Ash,PC,Macs,a Mac or an iPad", "Ash,PC,Loans,a Mac on loan"]) == []
}

test "each dispute says what's wrong" {
  found = audited(["Ash,PC,Macs,Mac", "Ash,PC,Desk", "Elm,A,B,VIP", "Elm,A,C,VIP"])
  expect found.disputes.map(dispute => dispute.explanation()) == [
    "PC goes to Macs if Mac, but line 2 sends it to Desk in every case.",
    "PC always goes to Desk, but line 1 sends it to Macs if Mac. "
      + "If this row takes what's left, write “otherwise” as its condition.",
    "A goes to B if VIP, but line 4 sends it to C in the same case.",
    "A goes to C if VIP, but line 3 sends it to B in the same case.",
  ]
}

test "a dispute over overlapping conditions quotes both" {
  expect audited(["Ash,PC,Macs,a Mac", "Ash,PC,Tablets,a Mac or an iPad"]).disputes[0].explanation()
    == "PC goes to Macs if a Mac, but line 2 sends it to Tablets if a Mac or an iPad. "
      + "These overlap, so give each case to just one row."
}

test "a company is offered only if it has a row to drill" {
  lines: List<Str> = ["Ash,A,B", "ash,C,D", "Elm,A,B", "Elm,A,C"]
  expect audited(lines).offered_companies().map(name => name.text) == ["Ash"]
  expect audited(lines + ["Both,E,F"]).offered_companies().map(name => name.text) == ["Ash", "Elm"]
}

test "a line with a cell too many names its company, wherever that column is" {
  for lines in [
    ["When,Company,Old,New", "in Leeds, York,Ash,PC,North"],
    ["Old,New,Company", "PC, Laptop,Desk,Ash"],
    ["Company,Old,New", "Ash,PC,Desk,VIP"],
  ] {
    expect audited(lines).companies_in_table() == [Name("Ash")]
  }
}

table Line  | text: Str                      | company: Str | is_drilled: Bool {
  shared    | "Both,Mail,Chat"               | ""           | true
  whole     | "Ash,Fax,Scan"                 | "Ash"        | true
  disputed  | "Elm,PC,Macs\nElm,PC,Desk"     | "Elm"        | false
  undecided | "Oak,Fax,TBD"                  | "Oak"        | false
  unstarted | "Fir,TBD,TBD"                  | "Fir"        | false
  cut       | "Yew,PC,North,Leeds,York,Slow" | "Yew"        | false
  nobodys   | "TBD,Post,Wiki"                | ""           | false
  everyones | "Both,Tel,"                    | ""           | false
  title     | "Network services,,"           | ""           | false
}

test "the companies that are offered are the table's own that have a row" (lines: List<Line>) {
  found = audited(["Company,Old,New,When,Examples"] + lines.map(line => line.text))
  named = lines.filter(line => line.company != "")
  offered = named.filter(line => line.is_drilled or lines.has(:shared))
  expect Set.of(found.offered_companies().map(name => name.text))
    == Set.of(offered.map(line => Text(line.company)))
  expect Set.of(found.companies_in_table().map(name => name.text))
    == Set.of(named.map(line => Text(line.company)))
}
