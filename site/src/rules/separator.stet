// Guesses what parts the cells of pasted text.
import csv

// Commas and semicolons turn up inside cells, so tabs and bars come first.
pub fn separator_of(text: Str) -> csv.Separator {
  outline = without_quoted_cells(text)
  lines = outline.lines().filter(line => not line.is_blank())
  if lines.count(line => line.trim().has('\t')) * 2 > lines.size { return '\t' }
  if lines.count(line => line.has('|')) * 2 > lines.size { return '|' }

  // With no headings to go by, the guess may be the semicolons between a fifth cell's examples.
  guess = csv.guess_separator(outline)
  lead = lines.first_where(line => line.has(';'))?.cut(';').0 else ""
  if guess == ';' and lead.bytes.count(byte => byte == ',') >= 4 { ',' } else { guess }
}

// Each becomes a "_". A quote only opens a cell at its start, so the one in 27" doesn't.
fn without_quoted_cells(text: Str) -> Text {
  var outline = "", is_quoted = false, is_cell_start = true
  for char in text.chars {
    if char == '"' and (is_quoted or is_cell_start) {
      is_quoted = not is_quoted
      if is_quoted { outline.add("_") }
    } else if not is_quoted {
      outline.push_char(char)
      if char != ' ' { is_cell_start = char is '\n' | '\t' | '|' | ',' | ';' }
    }
  }

  outline
}
