// Reads a table as a manager would paste it: from a spreadsheet, a CSV file or a wiki page.
import csv
import ./names { Condition, Name }
import ./rows { Row }

// A line that couldn't be read as a row, and why not.
pub data Unread { key line: Int, reason: Text }

pub data Pasted { rows: List<Row> = [], unread: List<Unread> = [] }

// A table with no headings has its columns in this order.
type Column = company | old_name | new_name | condition | examples

// The cells of one line, which may run on over several if a quoted cell has line breaks.
data Line { number: Int, cells: List<Text> }

const both_words: List<Text> = ["both", "all", "everyone", "*"]

const filler_words: List<Text> = [
  "name", "names", "system", "queue", "or", "only", "applies", "split", "ticket", "tickets",
]

pub fn read(text: Str) -> Pasted {
  // After a broken quote there's no telling where rows end. Half a table could hide a
  // contradiction, so none of it is used.
  lines = split_lines(text) catch e {
    reason = "The table can't be read past here, because {e.kind.message()}."
    return Pasted { unread: [Unread { line: e.line, reason }] }
  }

  heading = copy lines.first_where(is_heading)
  columns: List<Column?> = if heading is some(found) {
    found.cells.map(cell => column_for(cell))
  } else {
    Column.all.map(column => some(column))
  }

  var pasted = Pasted {}
  for line in lines {
    if heading is some(found) and line.cells == found.cells { continue }
    row = read_row(line, columns) catch unread {
      pasted.unread.push(unread)
      continue
    }

    pasted.rows.push(row)
  }

  pasted
}

fn split_lines(text: Str) -> List<Line> {
  separator = separator_of(text)
  leniency = csv.Leniency { quotes: :allow_stray, trim_around_quotes: true }
  repaired = csv.repair(text, separator, leniency)
  var reader = csv.reader(repaired, separator), lines = List<Line>()
  while reader.next() {
    var cells = reader.row.map(cell => Name(cell).text)

    // A wiki's table has a bar at the start of each line, and a rule under its headings.
    if separator == '|' and cells.size > 2 and cells[0] == "" and cells.last() == "" {
      _ = cells.remove(0)
    }

    if cells.all(cell => cell.bytes.all(byte => byte is '-' | ':')) { continue }
    lines.push(Line { number: reader.line, cells })
  }

  lines
}

// Commas and semicolons turn up inside cells, so tabs and bars come first.
fn separator_of(text: Str) -> csv.Separator {
  lines = text.lines().filter(line => not line.is_blank())
  if lines.count(line => line.trim().has('\t')) * 2 > lines.size { return '\t' }
  if lines.count(line => line.has('|')) * 2 > lines.size { return '|' }
  csv.guess_separator(text)
}

fn is_heading(line: Line) -> Bool {
  columns = line.cells.filter_map(cell => column_for(cell))
  columns.has(:old_name) and columns.has(:new_name)
}

// Only a heading's telling word counts, so "Old system or queue name (if any)" is "old".
fn column_for(heading: Str) -> Column? {
  plain = heading.cut('(').0.lower_ascii().replace("_", " ").replace("/", " ").replace("-", " ")
  match plain.words().list().filter(word => not filler_words.has(word)).join(" ") {
    "company" | "former company" | "old company" | "team" | "org" | "background" => :company
    "old" | "former" | "legacy" | "previous" | "from" | "was" => :old_name
    "new" | "merged" | "to" | "now" => :new_name
    "when" | "if" | "condition" | "conditions" | "rule" => :condition
    "example" | "examples" | "sample" | "samples" => :examples
    else => none
  }
}

fn read_row(line: Line, columns: [Column?]) -> Row {
  if line.cells.find_last_where(cell => cell != "") is some(last) and last >= columns.size {
    reason =
      "It has more cells than there are columns. Put quotes round a cell that was cut in two."
    fail Unread { line: line.number, reason }
  }

  company = required_name(line, columns, :company, "company")
  Row {
    line: line.number,
    company: if both_words.has(company.key) { none } else { company },
    old_name: required_name(line, columns, :old_name, "old name"),
    new_name: required_name(line, columns, :new_name, "new name"),
    condition: Condition.read(cell_in(line, columns, :condition)),
    examples: read_examples(cell_in(line, columns, :examples)),
  }
}

// A row may leave off its last cells, and a table may leave out a column.
fn cell_in(line: Line, columns: [Column?], column: Column) -> Text {
  position = columns.find(column) else return ""
  line.cells.get(position) else ""
}

fn required_name(line: Line, columns: [Column?], column: Column, label: Str) -> Name {
  name = Name(cell_in(line, columns, column))
  if name.key == "" {
    fail Unread { line: line.number, reason: "It has no {label}." }
  }

  name
}

fn read_examples(cell: Str) -> List<Name> {
  cell.split(';').list().map(part => Name(part)).filter(example => example.key != "")
}
