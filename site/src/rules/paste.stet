// Reads a table as a manager would paste it: from a spreadsheet, a CSV file or a wiki page.
import ./cutting { cut_lines }
import ./headings { Column, Headings, has_headings }
import ./lines { Line, into_tables }
import ./names { Condition, Name }
import ./rows { Row, Scrap }
import ./separator { separator_of }

// A line that couldn't be read as a row, and why not.
pub data Unread { key line: Int, reason: Text, company: Name? = none, scraps: List<Scrap> = [] }

// Something that may not have been read as it was meant. It may well be fine, so it keeps no row
// out.
pub data Doubt { line: Int, message: Text }

pub data Pasted { rows: List<Row> = [], unread: List<Unread> = [], doubts: List<Doubt> = [] }

const both_words: List<Text> = ["both", "all", "everyone", "*"]

pub fn read(text: Str) -> Pasted {
  // After a broken quote there's no telling where rows end. Half a table could hide a
  // contradiction, so none of it is used.
  lines = cut_lines(text, separator_of(text)) catch e {
    reason = "The table can't be read past here, because {e.kind.message()}."
    return Pasted { unread: [Unread { line: e.line, reason }] }
  }

  var pasted = Pasted {}
  for table in into_tables(lines) {
    headings = table.headings()
    for line in table.body() { pasted.add(line, headings) }
  }

  pasted
}

fn Pasted.add(edit self, line: Line, headings: Headings) {
  for doubt in doubts_about(line, headings) {
    if not @doubts.has(doubt) { @doubts.push(doubt) }
  }

  row = read_row(line, headings) catch unread { return @unread.push(unread) }
  @rows.push(row)
}

fn doubts_about(line: Line, headings: Headings) -> List<Doubt> {
  var doubts = List<Doubt>()
  if headings.line is some(above) {
    for position, cell in without_placeholders(
      line.cells[..min(line.cells.size, headings.width())]
    ) {
      if cell != "" and headings.why_left_out(position) is some(message) {
        doubts.push(Doubt { line: above, message })
      }
    }
  }

  if has_headings(line.cells, [:company]) {
    message = "It's read as a row. If it's headings, they need to include “Old” and “New”."
    doubts.push(Doubt { line: line.number, message })
  }

  if line.doubt is some(message) { doubts.push(Doubt { line: line.number, message }) }
  doubts
}

fn read_row(line: Line, headings: Headings) -> Row {
  cells = without_placeholders(line.cells)
  if cells.find_last_where(cell => cell != "") is some(last) and last >= headings.width() {
    reason =
      "It has more cells than there are columns. Put quotes round a cell that was cut in two."
    scraps = ways_to_rejoin(cells[..last + 1], headings.width()).map(it => read_scrap(it, headings))
    fail unreadable(line, headings, reason, scraps)
  }

  scrap = read_scrap(cells, headings)
  if name_in(cells, headings, :company) is none {
    fail unreadable(line, headings, "It has no company.", [scrap])
  }

  Row {
    line: line.number,
    company: scrap.company,
    old_name: scrap.old_name else fail unreadable(line, headings, "It has no old name.", [scrap]),
    new_name: scrap.new_name else fail unreadable(line, headings, "It has no new name.", [scrap]),
    condition: scrap.condition,
    examples: scrap.examples,
  }
}

fn unreadable(line: Line, headings: Headings, fault: Str, scraps: [Scrap]) -> Unread {
  var reason = Text(fault)
  for column in [Column.company, Column.old_name, Column.new_name] {
    name = Name(headings.cell_in(line.cells, column))
    if name.is_placeholder() { reason.add(" “{name.text}” is only a placeholder.") }
  }

  company = if line.is_title() { none } else { likeliest(scraps, headings).company }
  Unread { line: line.number, reason, company, scraps }
}

// A line with a cell too many has a scrap for each column, and a condition is the likeliest to have
// been cut.
fn likeliest(scraps: [Scrap], headings: Headings) -> Scrap {
  if scraps.size == 1 { return scraps[0] }
  scraps[
    headings.position_of(:condition)
      else headings.position_of(:old_name)
      else panic("headings have “Old”")
  ]
}

// There's no telling which cell was cut, so each column in turn takes the extra ones.
fn ways_to_rejoin(cells: [Text], width: Int) -> List<List<Text>> {
  List.filled_by(width, cut => {
    end = cut + cells.size - width + 1
    cells[..cut].list() + [cells[cut..end].join(", ")] + cells[end..].list()
  })
}

fn read_scrap(cells: [Text], headings: Headings) -> Scrap {
  company = name_in(cells, headings, :company)
  Scrap {
    company: if company is some(name) and both_words.has(name.key) { none } else { company },
    old_name: name_in(cells, headings, :old_name),
    new_name: name_in(cells, headings, :new_name),
    condition: Condition.read(headings.cell_in(cells, :condition)),
    examples: read_examples(headings.cell_in(cells, :examples)),
  }
}

fn name_in(cells: [Text], headings: Headings, column: Column) -> Name? {
  name = Name(headings.cell_in(cells, column))
  if name.key == "" { none } else { name }
}

fn without_placeholders(cells: [Text]) -> List<Text> {
  cells.map(cell => if Name(cell).is_placeholder() { Text("") } else { cell })
}

fn read_examples(cell: Str) -> List<Name> {
  examples = cell.split(';').list().map(part => Name(part))
  examples.filter(example => example.key != "" and not example.is_placeholder())
}
