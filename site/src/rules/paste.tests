import random
import ./report { Report }

fn summary(text: Str) -> List<Text> {
  read(text).rows.map(row => {
    "{row.line} {row.company_text()}: {row.old_name.text} > {row.new_name.text} {row.condition.text()}".trim()
  })
}

fn problems(text: Str) -> List<Text> {
  Report(text).problems.map(problem => "{problem.line} {problem.message}")
}

test "tabs, commas, semicolons and bars all separate cells" {
  for separator in ["\t", ",", "; ", " | "] {
    text = "Company#Old name#New name#When\nAsh#Mail#Chat\n\nBoth#PC#Macs#if it's a Mac\n"
    expect summary(text.replace("#", separator))
      == ["2 Ash: Mail > Chat", "4 Both: PC > Macs if it's a Mac"]
  }
}

test "what's in the examples doesn't decide the separator" {
  for text in [
    "Ash,Mail,Chat,,A; B; C; D; E; F\nElm,Post,Wiki,,A; B; C",
    "Ash\tMail\tChat\t\t\"A, a;\nB, b;\nC, c\"\nElm\tPost\tWiki",
    "|Ash|Mail|Chat||\"A, a;\nB, b;\nC, c\"|\n|Elm|Post|Wiki|",
    "Ash,Mail,Chat,,\"A, a;\nB, b;\nC, c\"\nElm,Post,Wiki",
    "Ash;Mail;Chat;;\"A, a;\nB, b;\nC, c\"\nElm;Post;Wiki",
  ] {
    expect read(text).rows.map(row => row.company_text()) == ["Ash", "Elm"]
  }
}

test "nor does a stray quote, or quotes round every cell" {
  expect summary("Plan for 27\" screens\nAsh\tA\tB\nElm\tC\tD") == ["2 Ash: A > B", "3 Elm: C > D"]
  expect summary(`"Ash";"A, ""B"", C, D, E";"F"`) == [`1 Ash: A, "B", C, D, E > F`]
}

test "headings may be in any order, or missing" {
  expect summary("To,Owner,From,Team\nChat,Kim,Mail,Ash") == ["2 Ash: Mail > Chat"]
  expect summary("Ash,Mail,Chat") == ["1 Ash: Mail > Chat"]
  expect summary("Ash,Old Mail,New Mail\r\nElm,A,B")
    == ["1 Ash: Old Mail > New Mail", "2 Elm: A > B"]
}

test "headings may be wordy" {
  headings = "Former company,Legacy system/queue,New queue name,Split condition (if any)"
  expect summary("{headings}\nAsh,PC,Macs,a Mac") == ["2 Ash: PC > Macs if a Mac"]
}

test "a heading's punctuation doesn't count, and “Applies to” isn't the new name" {
  expect summary("**Company**,**New**,**Old**,When?\nAsh,Macs,PC,a Mac")
    == ["2 Ash: PC > Macs if a Mac"]
  expect summary("Company,Old,Applies to,New\nAsh,PC,Staff,Desk") == ["2 Ash: PC > Desk"]
}

test "a second table is read under its own headings" {
  expect summary("Company,Old,New\nAsh,Mail,Chat\n\nCompany,New,Old\nElm,Wiki,Post")
    == ["2 Ash: Mail > Chat", "5 Elm: Post > Wiki"]
}

test "rows with no headings above them are in the usual order, whatever comes below" {
  expect summary("Ash,Mail,Chat\nCompany,New,Old\nElm,Wiki,Post")
    == ["1 Ash: Mail > Chat", "3 Elm: Post > Wiki"]
  expect summary("|Ash|Mail|Chat|\nCompany|New|Old\nElm|Wiki|Post")
    == ["1 Ash: Mail > Chat", "3 Elm: Post > Wiki"]
}

test "a row whose names sound like headings is still a row" {
  expect summary("Ash,Mail,Chat\nAsh,Legacy Queue,New Tickets")
    == ["1 Ash: Mail > Chat", "2 Ash: Legacy Queue > New Tickets"]
}

test "a wiki's table is read without its bars and its rule" {
  expect summary("| Company | Old | New |\n|:--|---|---|\n| Ash | Mail | Chat |")
    == ["3 Ash: Mail > Chat"]
  expect summary("| Ash | Mail | Chat |") == ["1 Ash: Mail > Chat"]
}

test "a Jira or Confluence table is read as any wiki's is" {
  text = """
    ||Company||Old name||New name||When||
    |Ash|PC|Macs|a Mac|
    |Ash|Mail|Chat| |
    |Elm|Post|Chat| |
    """
  expect summary(text) == ["2 Ash: PC > Macs if a Mac", "3 Ash: Mail > Chat", "4 Elm: Post > Chat"]
  expect read(text).unread.is_empty() and read(text).doubts.is_empty()
}

test "a row may have two bars between its cells, as its headings do" {
  expect summary("||Company||Old||New||When||\n||Ash||Mail||Chat||") == ["2 Ash: Mail > Chat"]
}

test "under Jira's headings, two bars in a row that fits are a blank cell" {
  scraps = read("||Company||Old||New||When||\n||PC||VIP|").unread.flat_map(line => line.scraps)
  expect scraps.map(it => (it.old_name, it.new_name, it.condition.text()))
    == [(some(Name("PC")), none, "if VIP")]
}

test "a title and three tables, each with its own kind of bars, are read together" {
  text = [
    "| Merger plan |",
    "| Company | Old | New |",
    "|---|---|---|",
    "| Ash | Mail | Chat |",
    "||Company||New||Old||",
    "|Elm|Wiki|Post|",
    "When | Company | Old | New | Examples",
    " | Elm | Fax | Scan |",
  ].join("\n")
  expect summary(text) == ["4 Ash: Mail > Chat", "6 Elm: Post > Wiki", "8 Elm: Fax > Scan"]
  expect problems(text) == ["1 It has no old name."] and Report(text).doubts.is_empty()
}

test "headings under a title may lack the company, and a column of placeholders isn't queried" {
  text = "Merger plan\nOld,New,Owner\nMail,Chat,Kim\nCompany,Old,New,Notes\nAsh,Fax,Scan,TBD"
  expect summary(text) == ["5 Ash: Fax > Scan"]
  expect problems(text) == ["1 It has no old name.", "3 It has no company."]
  expect Report(text).doubts.map(doubt => Text("{doubt.line} {doubt.message}"))
    == ["2 The column “Owner” is left out. If it's needed, give it one of the usual headings."]
}

test "a blank first cell isn't taken for a wiki's outer bar" {
  text =
    "Company | Old | New | When | Examples\nAsh | PC | Desk | else |\n    | PC | Macs | a Mac |"
  expect summary(text) == ["2 Ash: PC > Desk otherwise"]
  expect read(text).unread.map(unread => unread.reason) == ["It has no company."]
}

test "a wiki's last bar isn't taken for a spare column" {
  pasted = read("| Company | Old | New | When |\n| Ash | PC | North | Leeds | York |")
  expect pasted.rows.is_empty() and pasted.unread.map(unread => unread.line) == [2]
}

test "a spreadsheet's quoted cell may hold commas and line breaks" {
  text = "Ash\tPC\tMacs\t\"in Leeds,\nor York\"\t\"Slow\" laptop; No sound;\nAsh\tMail\tChat"
  expect summary(text) == ["1 Ash: PC > Macs if in Leeds, or York", "3 Ash: Mail > Chat"]
  expect read(text).rows[0].examples.map(example => example.text) == [`"Slow" laptop`, "No sound"]
}

test "a line that isn't a whole row is reported, and the others are still read" {
  text = "Merger plan\nCompany,Old,New,When\n,Mail,Chat\nAsh,PC,\nAsh,PC,Macs,Leeds, York\nAsh,A,B"
  expect summary(text) == ["6 Ash: A > B"]
  expect read(text).unread.map(unread => "{unread.line} {unread.reason.cut('.').0}") == [
    "1 It has no old name",
    "3 It has no company",
    "4 It has no new name",
    "5 It has more cells than there are columns",
  ]
}

test "a quote that's never closed stops the whole table" {
  pasted = read("Ash,Mail,Chat\nAsh,\"PC,Macs\nAsh,Mail,Post")
  expect pasted.rows.is_empty() and pasted.unread.map(unread => unread.line) == [2]
}

test "any text can be pasted, and gives no row with a blank name" (text: Text) {
  expect read(text).rows.all(row => row.old_name.text != "" and row.new_name.text != "")
}

test "a name that can't be seen is no name" {
  expect read("Ash,Mail,\u{200b}").unread.map(unread => unread.reason) == ["It has no new name."]
}

table Cell    | text: Str  | is_name: Bool {
  mail        | "Mail"     | true
  america     | "NA"       | true
  team        | "TBD Team" | true
  question    | "Why?"     | true
  announced   | "TBA"      | true
  error       | "#N/A"     | true
  both        | "Both"     | true
  blank       | ""         | false
  undecided   | "TBD"      | false
  unconfirmed | "tbc"      | false
  no_answer   | "N/a"      | false
  unknown     | "?"        | false
  hyphen      | "-"        | false
  dash        | "—"        | false
  typed_dash  | "--"       | false
}

fn Cell.or_blank(self) -> Str {
  if @is_name { @text } else { " " }
}

data Typed { company: Cell, from: Cell, to: Cell, when: Cell, examples: List<Cell>, notes: Cell }

// The line's number keeps it from being empty.
fn Typed.cells(self, line: Int, text_of: fn(Cell) -> Text) -> List<Text> {
  names = [@company, @from, @to, @when].map(cell => text_of(cell))
  names + [@examples.map(cell => text_of(cell)).join("; "), "{line}", text_of(@notes)]
}

test "a table reads as if its placeholders were blank, and each is quoted" (
  format: Format,
  has_notes_heading: Bool,
  rows: List<Typed>,
) {
  var headings: List<Text> = ["Company", "Old", "New", "When", "Examples", "Line"]
  if has_notes_heading { headings.push("Notes") }
  var typed = format.heading(headings), blanked = format.heading(headings)
  for i, drawn in rows {
    // With a cell too many, the examples may be read as a name or a condition, and so not parted.
    var row = copy drawn
    if row.notes.is_name and not has_notes_heading { row.examples.truncate(1) }
    typed.add("\n" + format.line(row.cells(i + 2, cell => Text(cell.text))))
    blanked.add("\n" + format.line(row.cells(i + 2, cell => Text(cell.or_blank()))))
  }

  (found, usual) = (read(typed), read(blanked))
  expect found.rows == usual.rows
  expect found.doubts.filter(it => it.line == 1) == usual.doubts.filter(it => it.line == 1)
  expect found.rows.size == rows.count(row => {
    row.company.is_name
      and row.from.is_name
      and row.to.is_name
      and (has_notes_heading or not row.notes.is_name)
  })

  expect found.unread.map(it => (it.line, it.scraps))
    == usual.unread.map(it => (it.line, it.scraps))
  for i, unread in found.unread {
    expect unread.reason.starts_with(usual.unread[i].reason)
    row = rows[unread.line - 2]
    for cell in [row.company, row.from, row.to] {
      expect unread.reason.contains("“{cell.text}”") == (not cell.is_name and cell != :blank)
    }
  }
}

// However a table is laid out, it has to read back as what its writer meant.
table Format | between: Str | edge: Str {
  tabs       | "\t"         | ""
  commas     | ","          | ""
  semicolons | ";"          | ""
  bars       | " | "        | ""
  wiki       | " | "        | "|"
  jira       | "|"          | "|"
}

table Wording | words: Str {
  plain       | "Company#Old#New#When#Examples"
  wordy       | "Former company#Legacy system/queue#New queue name#Applies if#Sample tickets"
  marked      | "**Company**#**Old name**#**New name**#When?#Examples:"
}

table Owner | cell: Str {
  ash       | "Ash"
  both      | "Both"
  missing   | ""
}

table Place | cell: Str {
  mail      | "Mail"
  legacy    | "Legacy Queue"
  fresh     | "New Tickets"
}

type ExampleCount = Int where 0 <= it <= 8

data Meant {
  owner: Owner,
  from: Place,
  to: Place,
  has_condition: Bool,
  examples: ExampleCount,
  is_wrapped: Bool,  // Each example has a comma, and a line of its own.
}

data Block { headings: Wording, order: Int, rows: List<Meant> }

fn Meant.cells(self) -> List<Text> {
  (ending, between) = if @is_wrapped { (", again", ";\n") } else { ("", "; ") }
  examples = List.filled_by(@examples, n => Text("Fault {n}{ending}")).join(between)
  [@owner.cell, @from.cell, @to.cell, if @has_condition { "VIP" } else { "" }, examples]
}

fn Format.line(self, cells: [Text]) -> Text {
  quoted =
    cells.map(cell => if cell.contains(@between) or cell.has('\n') { "\"{cell}\"" } else { cell })
  "{@edge}{quoted.join(@between)}{@edge}"
}

fn Format.heading(self, cells: [Text]) -> Text {
  if self != :jira { return @line(cells) }
  "||{cells.map(cell => if cell == "" { Text(" ") } else { cell }).join("||")}||"
}

fn expect_to_read(lines: [Text], meant: [Meant]) {
  pasted = read(lines.join("\n"))
  rows = pasted.rows.map(row => {
    examples = row.examples.map(example => example.text).join("; ")
    when = row.condition.phrase()?.text else ""
    [row.company_text(), row.old_name.text, row.new_name.text, when, examples].list()
  })

  expect rows == meant
    .filter(row => row.owner != :missing)
    .map(row => row.cells().map(cell => cell.replace("\n", " ")))
  expect pasted.unread.map(unread => unread.reason)
    == List.filled(meant.count(row => row.owner == :missing), Text("It has no company."))
  expect pasted.doubts.is_empty()
}

test "tables read back as they were meant, each under its own headings" (
  format: Format,
  blocks: List<Block>,
) {
  var lines = List<Text>()
  for block in blocks {
    var order = [0, 1, 2, 3, 4], rng = random.new(block.order)
    rng.shuffle(edit order)
    headings = block.headings.words.split('#').list().map(word => Text(word))
    lines.push(format.heading(order.map(column => headings[column])))
    for row in block.rows {
      lines.push(format.line(order.map(column => row.cells()[column])))
    }
  }

  expect_to_read(lines, blocks.flat_map(block => block.rows))
}

// The top row has to show the layout. There, "Ash, Legacy Queue, New Tickets" can't be told from
// headings, nor a blank company from a wiki's outer bar.
test "a table with no headings reads back as it was meant" (
  format: Format,
  top: Meant,
  rest: List<Meant>,
) {
  rows = [Meant { ..top, owner: :ash, from: :mail, to: :mail }].list() + rest
  expect_to_read(rows.map(row => format.line(row.cells())), rows)
}

// These are read in one way or another according to what's above them.
table Odd  | cells: Str {
  row      | "Ash#Mail#Chat"
  branch   | "Ash#PC#Macs#a Mac#Slow"
  wide     | "Ash#PC#North#Leeds#York#Slow"
  no_edges | "#PC#Macs#a Mac#"
  title    | "Merger plan"
  heady    | "Ash#Legacy Queue#New Tickets"
  headings | "Old#Company#New"
}

test "headings never change how a line above them is read" (
  format: Format,
  above: List<(Odd, Format)>,
  headings: Wording,
  order: Int,
  headings_style: Format,
) {
  var titles = headings.words.split('#').list().map(word => Text(word)), rng = random.new(order)
  rng.shuffle(edit titles)

  // Tables that are pasted together have one separator, but each may lay its bars out its own way.
  top = format.line(["Elm", "Post", "Wiki", "VIP", "Slow"])
  lines = above.map(
    ((odd, style)) => format.or_bars(style)
      .line(odd.cells.split('#').list().map(cell => Text(cell)))
  )
  rest = List.filled(above.size + 1, top)
  for first in [lines + rest, lines] {
    text = first.join("\n")
    whole = "{text}\n{format.or_bars(headings_style).heading(titles)}\n{rest.join("\n")}"

    // The separator is guessed from the whole text, and a line or two may be too little to go by.
    if first.size == lines.size and separator_of(text) != separator_of(whole) { continue }
    (alone, found) = (read(text), read(whole))
    expect found.rows.filter(it => it.line <= first.size) == alone.rows
    expect found.unread.filter(it => it.line <= first.size) == alone.unread
    expect found.doubts.filter(it => it.line <= first.size) == alone.doubts
  }
}

fn Format.or_bars(self, other: Format) -> Format {
  if @between.has('|') and other.between.has('|') { other } else { self }
}

test "a cell too many is reported in every format" (format: Format, row: Meant) {
  headings = Wording.plain.words.split('#').list().map(word => Text(word))
  pasted = read("{format.heading(headings)}\n{format.line(row.cells() + [Text("York")])}")
  expect pasted.rows.is_empty()
  expect pasted.unread.map(unread => unread.reason.starts_with("It has more cells")) == [true]
}

type Mishap = odd_heading | no_heading | repeated_heading | bare_separator | stray_quotes | dittos

test "a mishap that changes how a table is read never goes unmentioned" {
  (format, mishap, column) = (each(Format.all), each(Mishap.all), each(0..5))
  var table: List<List<Text>> = [
    ["Company", "Old", "New", "When", "Examples"],
    ["Ash", "PC", "North", "Leeds", ""],
    ["Ash", "Mail", "Chat", "VIP", "Slow"],
  ]

  if mishap is :odd_heading { table[0][column] = "Details" }
  if mishap is :no_heading { table[0][column] = "" }
  if mishap is :repeated_heading { table[0][column] = copy table[0][(column + 1) % 5] }
  if mishap is :stray_quotes {
    table[1][column] = "\"Help"
    table[2][column] = "27\""
  }

  if mishap is :dittos {
    for row in 1..=2 { table[row][column] = "\"" }
  }

  var lines = [format.heading(table[0])].list() + table[1..].map(cells => format.line(cells))
  if mishap is :bare_separator {
    // Nobody can type a tab in a cell, and a wiki's bar is written with a backslash.
    if format is :tabs { return }
    mark = if format is :bars | :wiki | :jira { "\\|" } else { format.between }
    lines[1] = lines[1].replace(table[1][column % 4], "{table[1][column % 4]}{mark} York")
  }

  pasted = read(lines.join("\n"))
  expect not pasted.unread.is_empty() or not pasted.doubts.is_empty()
}
