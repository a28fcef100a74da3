// Cuts pasted text into lines of cells, for a table or a team list.
import csv
import ./lines { Line }
import ./names { Name }
import ./wiki_bars

pub fn cut_lines(text: Str, separator: csv.Separator) -> List<Line> {
  leniency = csv.Leniency { quotes: :allow_stray, trim_around_quotes: true }
  repaired = csv.repair(text, separator, leniency)
  var reader = csv.reader(repaired, separator), lines = List<Line>()
  while reader.next() {
    cells = reader.row.map(cell => Name(cell).text)

    // A wiki's table has a rule under its headings.
    if cells.all(cell => cell.bytes.all(byte => byte is '-' | ':')) { continue }
    lines.push(Line {
      number: reader.line,
      cells,
      has_double_bars: cells[0] == ""
        and reader.row.chunks(2).all(pair => (pair.get(1) else "") == ""),
      doubt: doubt_about_cuts(reader.row, separator),
    })
  }

  if separator == '|' { wiki_bars.strip(lines) } else { lines }
}

// It takes the cells as they were written, since their spaces and line breaks are the only clues.
fn doubt_about_cuts(cells: [Text], separator: csv.Separator) -> Text? {
  holds_rows = cells.any(cell => {
    cell.has('\n') and cell.lines().any(line => line.bytes.count(byte => byte == separator) >= 2)
  })

  if holds_rows {
    return "A quote runs on into the lines below, so they aren't read as rows of their own."
  }

  // In "Ash,PC,North,in Leeds, York", only the comma that belongs to a cell has a space after it.
  // A cell that had to be quoted has lost any space.
  bare = cells[1..].filter(
    cell => not cell.is_blank() and not cell.has(separator) and not cell.has('\n')
  )
  is_cut = match separator {
    ',' | ';' => 0 < bare.count(cell => cell.starts_with(" ")) < bare.size
    else => cells.any(cell => cell.ends_with("\\"))
  }

  if is_cut {
    "A cell may have been cut in two. If so, put quotes round it."
  } else {
    none
  }
}
