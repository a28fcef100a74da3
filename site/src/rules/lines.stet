// The lines of pasted text, and where each of its tables begins.
import ./headings { Headings, has_headings }

// The cells of one line, which may run on over several if a quoted cell has line breaks.
pub data Line { number: Int, cells: List<Text>, has_double_bars: Bool, doubt: Text? }

pub fn Line.is_title(self) -> Bool { @cells.count(cell => cell != "") <= 1 }

// Lines that are laid out alike. There's at least one, and any headings are the first.
pub data Table { lines: List<Line>, is_headed: Bool }

pub fn Table.headings(self) -> Headings {
  if @is_headed { Headings(@lines[0].number, @lines[0].cells) } else { Headings.usual() }
}

pub fn Table.body(self) -> [Line] {
  @lines[(if @is_headed { 1 } else { 0 })..]
}

// Each company may have sent a table of its own, with its columns in another order. The first table
// begins at the first line that isn't a title, whether or not that's headings, and each later one
// at its headings. A title above the first says nothing of the lines below it, so it stands alone.
//
// Blank cells make no difference here, so the tables are the same with a wiki's bars as without.
pub fn into_tables(take lines: List<Line>) -> List<Table> {
  top = lines.find_where(line => not line.is_title()) else lines.size
  var tables = List<Table>()
  for i, line in take lines {
    is_headed = is_headings(line, i == top)
    if is_headed or i <= top { tables.push(Table { lines: [], is_headed }) }
    tables[tables.size - 1].lines.push(line)
  }

  tables
}

// A row's names may sound like headings, as "Legacy Queue" and "New Tickets" do. So headings that
// lack the company's are only believed at the top.
fn is_headings(line: Line, is_top: Bool) -> Bool {
  if is_top { return has_headings(line.cells, [:old_name, :new_name]) }
  has_headings(line.cells, [:company, :old_name, :new_name])
}
