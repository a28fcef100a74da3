// Reads a table as a manager would paste it: from a spreadsheet, a CSV file or a wiki page.
// The text is cut into lines, those are grouped into tables, and here each line becomes a row or
// is reported.
import ./cutting { cut_lines }
import ./headings { Column, Headings, has_headings }
import ./lines { Line, into_tables }
import ./names { Condition, Name }
import ./rows { Row, Scrap }
import ./separator { separator_of }

// A line that couldn't be read as a row, and why not.
pub data Unread { key line: Int, reason: Text, company: Name? = none, scraps: List<Scrap> = [] }

// Something that may not have been read as it was meant. It may well be fine, so it keeps no row
// out.
pub data Doubt { line: Int, message: Text }

pub data Pasted { rows: List<Row> = [], unread: List<Unread> = [], doubts: List<Doubt> = [] }

const both_words: List<Text> = ["both", "all", "everyone", "*"]

pub fn read(text: Str) -> Pasted {
  // After a broken quote there's no telling where rows end. Half a table could hide a
  // contradiction, so none of it is used.
  lines = cut_lines(text, separator_of(text)) catch e {
    reason = "The table can't be read past here, because {e.kind.message()}."
    return Pasted { unread: [Unread { line: e.line, reason }] }
  }

  var pasted = Pasted {}
  for table in into_tables(lines) {
    headings = table.headings()
    for line in table.body() { pasted.add(line, headings) }
  }

  pasted
}

fn Pasted.add(edit self, line: Line, headings: Headings) {
  // The line keeps its cells as they were typed, so that a report can quote a placeholder.
  cells = line.cells.map(cell => as_meant(cell).text)
  for doubt in doubts_about(line, cells, headings) {
    if not @doubts.has(doubt) { @doubts.push(doubt) }
  }

  row = read_row(line, cells, headings) catch unread { return @unread.push(unread) }
  @rows.push(row)
}

// A placeholder counts as blank, as a whole cell or as one example among several.
fn as_meant(typed: Str) -> Name {
  name = Name(typed)
  if name.is_placeholder() { Name("") } else { name }
}

fn doubts_about(line: Line, cells: [Text], headings: Headings) -> List<Doubt> {
  var doubts = List<Doubt>()
  if headings.line is some(above) {
    for position, cell in cells[..min(cells.size, headings.width())] {
      if cell != "" and headings.why_left_out(position) is some(message) {
        doubts.push(Doubt { line: above, message })
      }
    }
  }

  if has_headings(line.cells, [:company]) {
    message = "It's read as a row. If it's headings, they need to include “Old” and “New”."
    doubts.push(Doubt { line: line.number, message })
  }

  if line.doubt is some(message) { doubts.push(Doubt { line: line.number, message }) }
  doubts
}

fn read_row(line: Line, cells: [Text], headings: Headings) -> Row {
  if cells.find_last_where(cell => cell != "") is some(last) and last >= headings.width() {
    fail too_wide(line, cells[..last + 1], headings)
  }

  scrap = read_scrap(cells, headings)
  if name_in(cells, headings, :company) is none { fail lacking("company", line, scrap, headings) }
  Row {
    line: line.number,
    company: scrap.company,
    old_name: scrap.old_name else fail lacking("old name", line, scrap, headings),
    new_name: scrap.new_name else fail lacking("new name", line, scrap, headings),
    condition: scrap.condition,
    examples: scrap.examples,
  }
}

fn lacking(what: Str, line: Line, scrap: Scrap, headings: Headings) -> Unread {
  unreadable(line, headings, "It has no {what}.", scrap.company, [scrap])
}

// There's no telling which cell was cut, so there's a scrap for each. The line can name only one
// company, and for that a condition is the likeliest to have been cut.
fn too_wide(line: Line, cells: [Text], headings: Headings) -> Unread {
  scraps = List.filled_by(headings.width(), cut => read_rejoined(cells, cut, headings))
  likeliest_cut = headings.position_of(:condition)
    else headings.position_of(:old_name)
    else panic("headings have “Old”")
  company = read_rejoined(cells, likeliest_cut, headings).company
  fault = "It has more cells than there are columns. Put quotes round a cell that was cut in two."
  unreadable(line, headings, fault, company, scraps)
}

// The column at `cut` takes the extra cells.
fn read_rejoined(cells: [Text], cut: Int, headings: Headings) -> Scrap {
  end = cut + cells.size - headings.width() + 1
  read_scrap(cells[..cut].list() + [cells[cut..end].join(", ")] + cells[end..].list(), headings)
}

fn unreadable(line: Line, headings: Headings, fault: Str, named: Name?, scraps: [Scrap]) -> Unread {
  var reason = Text(fault)
  for column in [Column.company, Column.old_name, Column.new_name] {
    name = Name(headings.cell_in(line.cells, column))
    if name.is_placeholder() { reason.add(" “{name.text}” is only a placeholder.") }
  }

  company = if line.is_title() { none } else { named }
  Unread { line: line.number, reason, company, scraps }
}

fn read_scrap(cells: [Text], headings: Headings) -> Scrap {
  company = name_in(cells, headings, :company)
  Scrap {
    company: if company is some(name) and both_words.has(name.key) { none } else { company },
    old_name: name_in(cells, headings, :old_name),
    new_name: name_in(cells, headings, :new_name),
    condition: Condition.read(headings.cell_in(cells, :condition)),
    examples: read_examples(headings.cell_in(cells, :examples)),
  }
}

fn name_in(cells: [Text], headings: Headings, column: Column) -> Name? {
  name = Name(headings.cell_in(cells, column))
  if name.key == "" { none } else { name }
}

fn read_examples(cell: Str) -> List<Name> {
  cell.split(';').list().map(part => as_meant(part)).filter(example => example.key != "")
}
