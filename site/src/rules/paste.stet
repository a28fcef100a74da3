// Reads a table as a manager would paste it: from a spreadsheet, a CSV file or a wiki page.
import csv
import ./headings { Column, Headings, has_headings }
import ./names { Condition, Name }
import ./rows { Row, Scrap }

// A line that couldn't be read as a row, and why not.
pub data Unread { key line: Int, reason: Text, company: Name? = none, scraps: List<Scrap> = [] }

// Something that may not have been read as it was meant. It may well be fine, so it keeps no row
// out.
pub data Doubt { line: Int, message: Text }

pub data Pasted { rows: List<Row> = [], unread: List<Unread> = [], doubts: List<Doubt> = [] }

// The cells of one line, which may run on over several if a quoted cell has line breaks.
pub data Line { number: Int, cells: List<Text>, has_double_bars: Bool, doubt: Text? }

const both_words: List<Text> = ["both", "all", "everyone", "*"]

pub fn read(text: Str) -> Pasted {
  // After a broken quote there's no telling where rows end. Half a table could hide a
  // contradiction, so none of it is used.
  lines = split_lines(text, separator_of(text)) catch e {
    reason = "The table can't be read past here, because {e.kind.message()}."
    return Pasted { unread: [Unread { line: e.line, reason }] }
  }

  top = top_heading(lines)
  var headings = Headings.usual(), pasted = Pasted {}
  for line in lines {
    // Each company may have sent a table of its own, with its columns in another order.
    if is_heading(line) or line.number == top?.number {
      headings = Headings(line.number, line.cells)
      continue
    }

    for doubt in doubts_about(line, headings) {
      if not pasted.doubts.has(doubt) { pasted.doubts.push(doubt) }
    }

    row = read_row(line, headings) catch unread {
      pasted.unread.push(unread)
      continue
    }

    pasted.rows.push(row)
  }

  pasted
}

pub fn split_lines(text: Str, separator: csv.Separator) -> List<Line> {
  leniency = csv.Leniency { quotes: :allow_stray, trim_around_quotes: true }
  repaired = csv.repair(text, separator, leniency)
  var reader = csv.reader(repaired, separator), lines = List<Line>()
  while reader.next() {
    cells = reader.row.map(cell => Name(cell).text)

    // A wiki's table has a rule under its headings.
    if cells.all(cell => cell.bytes.all(byte => byte is '-' | ':')) { continue }
    lines.push(Line {
      number: reader.line,
      cells,
      has_double_bars: cells[0] == ""
        and reader.row.chunks(2).all(pair => (pair.get(1) else "") == ""),
      doubt: doubt_about_cuts(reader.row, separator),
    })
  }

  if separator == '|' {
    undouble_bars(edit lines)
    remove_outer_bars(edit lines)
  }

  lines
}

// It takes the cells as they were written, since their spaces and line breaks are the only clues.
fn doubt_about_cuts(cells: [Text], separator: csv.Separator) -> Text? {
  holds_rows = cells.any(cell => {
    cell.has('\n') and cell.lines().any(line => line.bytes.count(byte => byte == separator) >= 2)
  })

  if holds_rows {
    return "A quote runs on into the lines below, so they aren't read as rows of their own."
  }

  // In "Ash,PC,North,in Leeds, York", only the comma that belongs to a cell has a space after it.
  // A cell that had to be quoted has lost any space.
  bare = cells[1..].filter(
    cell => not cell.is_blank() and not cell.has(separator) and not cell.has('\n')
  )
  is_cut = match separator {
    ',' | ';' => 0 < bare.count(cell => cell.starts_with(" ")) < bare.size
    else => cells.any(cell => cell.ends_with("\\"))
  }

  if is_cut {
    "A cell may have been cut in two. If so, put quotes round it."
  } else {
    none
  }
}

// Jira and Confluence put two bars between headings, which looks like a blank cell. In a row it is
// one, unless the row would then be wider than its headings.
fn undouble_bars(edit lines: List<Line>) {
  top = top_heading(lines)?.number
  var width: Int? = none  // This is none unless the headings above had two bars.
  for edit line in lines {
    is_headings = is_heading(line) or line.number == top
    is_too_wide = width is some(most) and line.cells.size > most
    if line.has_double_bars and (is_headings or is_too_wide) {
      line.cells = line.cells.chunks(2).list().map(pair => pair[0])
    }

    if is_headings {
      width = if line.has_double_bars { line.cells.size } else { none }
    }
  }
}

// A wiki's table has a bar at each end of its lines. A row whose first and last cells are blank
// looks the same, so the headings above it decide, or else the first row.
fn remove_outer_bars(edit lines: List<Line>) {
  top = first_row(lines)?.number
  var is_wiki = true  // A title has only its own bars to go by.
  for edit line in lines {
    if is_heading(line) or line.number == top { is_wiki = has_outer_bars(line) }
    if is_wiki and has_outer_bars(line) { line.cells = line.cells[1..line.cells.size - 1].list() }
  }
}

fn has_outer_bars(line: Line) -> Bool {
  line.cells.size > 2 and line.cells[0] == "" and line.cells.last() == ""
}

// Commas and semicolons turn up inside cells, so tabs and bars come first.
pub fn separator_of(text: Str) -> csv.Separator {
  outline = without_quoted_cells(text)
  lines = outline.lines().filter(line => not line.is_blank())
  if lines.count(line => line.trim().has('\t')) * 2 > lines.size { return '\t' }
  if lines.count(line => line.has('|')) * 2 > lines.size { return '|' }

  // With no headings to go by, the guess may be the semicolons between a fifth cell's examples.
  guess = csv.guess_separator(outline)
  lead = lines.first_where(line => line.has(';'))?.cut(';').0 else ""
  if guess == ';' and lead.bytes.count(byte => byte == ',') >= 4 { ',' } else { guess }
}

// Leaves a placeholder for each. A quote only opens a cell at its start, so the one in 27" doesn't.
fn without_quoted_cells(text: Str) -> Text {
  var outline = "", is_quoted = false, is_cell_start = true
  for char in text.chars {
    if char == '"' and (is_quoted or is_cell_start) {
      is_quoted = not is_quoted
      if is_quoted { outline.add("_") }
    } else if not is_quoted {
      outline.push_char(char)
      if char != ' ' { is_cell_start = char is '\n' | '\t' | '|' | ',' | ';' }
    }
  }

  outline
}

// A row's names may sound like headings, as "Legacy Queue" and "New Tickets" do. So headings that
// lack the company's are only believed at the top.
fn top_heading(lines: [Line]) -> Line? {
  first = try first_row(lines)
  if has_headings(first.cells, [:old_name, :new_name]) { first } else { none }
}

// A title may come before it.
fn first_row(lines: [Line]) -> Line? { lines.first_where(line => not is_title(line)) }

fn is_title(line: Line) -> Bool { line.cells.count(cell => cell != "") <= 1 }

fn is_heading(line: Line) -> Bool { has_headings(line.cells, [:company, :old_name, :new_name]) }

fn doubts_about(line: Line, headings: Headings) -> List<Doubt> {
  var doubts = List<Doubt>()
  if headings.line is some(above) {
    for position, cell in without_placeholders(
      line.cells[..min(line.cells.size, headings.width())]
    ) {
      if cell != "" and headings.why_left_out(position) is some(message) {
        doubts.push(Doubt { line: above, message })
      }
    }
  }

  if has_headings(line.cells, [:company]) {
    message = "It's read as a row. If it's headings, they need to include “Old” and “New”."
    doubts.push(Doubt { line: line.number, message })
  }

  if line.doubt is some(message) { doubts.push(Doubt { line: line.number, message }) }
  doubts
}

fn read_row(line: Line, headings: Headings) -> Row {
  cells = without_placeholders(line.cells)
  if cells.find_last_where(cell => cell != "") is some(last) and last >= headings.width() {
    reason =
      "It has more cells than there are columns. Put quotes round a cell that was cut in two."
    scraps = ways_to_rejoin(cells[..last + 1], headings.width()).map(it => read_scrap(it, headings))
    fail unreadable(line, headings, reason, scraps)
  }

  scrap = read_scrap(cells, headings)
  if name_in(cells, headings, :company) is none {
    fail unreadable(line, headings, "It has no company.", [scrap])
  }

  Row {
    line: line.number,
    company: scrap.company,
    old_name: scrap.old_name else fail unreadable(line, headings, "It has no old name.", [scrap]),
    new_name: scrap.new_name else fail unreadable(line, headings, "It has no new name.", [scrap]),
    condition: scrap.condition,
    examples: scrap.examples,
  }
}

fn unreadable(line: Line, headings: Headings, fault: Str, scraps: [Scrap]) -> Unread {
  var reason = Text(fault)
  for column in [Column.company, Column.old_name, Column.new_name] {
    name = Name(headings.cell_in(line.cells, column))
    if name.is_placeholder() { reason.add(" “{name.text}” is only a placeholder.") }
  }

  company = if is_title(line) { none } else { likeliest(scraps, headings).company }
  Unread { line: line.number, reason, company, scraps }
}

// A line with a cell too many has a scrap for each column, and a condition is the likeliest to have
// been cut.
fn likeliest(scraps: [Scrap], headings: Headings) -> Scrap {
  if scraps.size == 1 { return scraps[0] }
  scraps[
    headings.position_of(:condition)
      else headings.position_of(:old_name)
      else panic("headings have “Old”")
  ]
}

// There's no telling which cell was cut, so each column in turn takes the extra ones.
fn ways_to_rejoin(cells: [Text], width: Int) -> List<List<Text>> {
  List.filled_by(width, cut => {
    end = cut + cells.size - width + 1
    cells[..cut].list() + [cells[cut..end].join(", ")] + cells[end..].list()
  })
}

fn read_scrap(cells: [Text], headings: Headings) -> Scrap {
  company = name_in(cells, headings, :company)
  Scrap {
    company: if company is some(name) and both_words.has(name.key) { none } else { company },
    old_name: name_in(cells, headings, :old_name),
    new_name: name_in(cells, headings, :new_name),
    condition: Condition.read(headings.cell_in(cells, :condition)),
    examples: read_examples(headings.cell_in(cells, :examples)),
  }
}

fn name_in(cells: [Text], headings: Headings, column: Column) -> Name? {
  name = Name(headings.cell_in(cells, column))
  if name.key == "" { none } else { name }
}

fn without_placeholders(cells: [Text]) -> List<Text> {
  cells.map(cell => if Name(cell).is_placeholder() { Text("") } else { cell })
}

fn read_examples(cell: Str) -> List<Name> {
  examples = cell.split(';').list().map(part => Name(part))
  examples.filter(example => example.key != "" and not example.is_placeholder())
}
