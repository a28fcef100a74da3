// A wiki's table has more bars than it needs to part its cells, and each leaves a blank cell.
import ./lines { Line, Table, into_tables }

// Takes out those cells. Tables that are pasted together may each lay their bars out in their own
// way.
pub fn strip(take lines: List<Line>) -> List<Line> {
  var stripped = List<Line>(), tables = into_tables(lines)
  for edit table in tables {
    undouble_bars(edit table)
    remove_outer_bars(edit table)
  }

  for table in take tables { stripped.append(take table.lines) }
  stripped
}

// Jira and Confluence put two bars between headings, which looks like a blank cell. In a row it is
// one, unless the row would then be wider than its headings.
fn undouble_bars(edit table: Table) {
  if not table.is_headed or not table.lines[0].has_double_bars { return }
  undouble(edit table.lines[0])
  width = table.lines[0].cells.size
  for edit line in table.lines {
    if line.has_double_bars and line.cells.size > width { undouble(edit line) }
  }
}

fn undouble(edit line: Line) {
  line.cells = line.cells.chunks(2).list().map(pair => pair[0])
}

// A wiki's table has a bar at each end of its lines. A row whose first and last cells are blank
// looks the same, so the table's first line decides. Unlike double bars, these need no headings.
fn remove_outer_bars(edit table: Table) {
  if not has_outer_bars(table.lines[0]) { return }
  for edit line in table.lines {
    if has_outer_bars(line) { line.cells = line.cells[1..line.cells.size - 1].list() }
  }
}

fn has_outer_bars(line: Line) -> Bool {
  line.cells.size > 2 and line.cells[0] == "" and line.cells.last() == ""
}
