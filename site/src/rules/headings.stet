// Says which of a table's columns is which, from the wording of its headings.
import unicode
import ./names { Name }

// A table with no headings has its columns in this order.
pub type Column = company | old_name | new_name | condition | examples

// A title that isn't understood has no column.
data Heading { title: Text, column: Column? }

pub type Headings {
  pub readonly line: Int?,  // This is none for the usual headings, which nobody wrote.
  all: List<Heading>,
}

const filler_words: List<Text> = [
  "name", "names", "system", "queue", "or", "only", "split", "ticket", "tickets",
]

pub fn Headings.new(line: Int, titles: [Text]) -> Headings {
  Headings { line, all: titles.map(title => Heading { title, column: column_for(title) }) }
}

pub fn Headings.usual() -> Headings {
  Headings { line: none, all: Column.all.map(column => Heading { title: column.name, column }) }
}

pub fn Headings.width(self) -> Int { @all.size }

pub fn Headings.position_of(self, column: Column) -> Int? {
  @all.find_where(heading => heading.column == column)
}

// A row may leave off its last cells, and a table may leave out a column.
pub fn Headings.cell_in(self, cells: [Text], column: Column) -> Text {
  position = @position_of(column) else return ""
  cells.get(position) else ""
}

// Returns none if the column at that position is read.
pub fn Headings.why_left_out(self, position: Int) -> Text? {
  title = @all[position].title
  if title == "" {
    return "Column {position + 1} has no heading, so it's left out."
  }

  column = @all[position].column
    else return "The column “{title}” is left out. If it's needed, give it one of the usual headings."
  first = @position_of(column) else panic("it's one of them")
  if first == position { return none }
  "The column “{title}” is left out, since “{@all[first].title}” is read in its place."
}

// Whether each of these columns would be found, if the cells were headings.
pub fn has_headings(cells: [Text], wanted: [Column]) -> Bool {
  columns = cells.map(cell => column_for(cell))
  wanted.all(column => columns.has(column))
}

// Only a heading's telling word counts, so "Old system or queue name (if any)" is "old".
fn column_for(heading: Str) -> Column? {
  var plain = ""
  for char in Name(heading.cut('(').0).key.chars {
    plain.push_char(if unicode.is_word_char(char) { char } else { ' ' })
  }

  match plain.words().list().filter(word => not filler_words.has(word)).join(" ") {
    "company" | "former company" | "old company" | "team" | "org" | "background" => :company
    "old" | "former" | "legacy" | "previous" | "from" | "was" => :old_name
    "new" | "merged" | "to" | "now" => :new_name
    "when" | "if" | "applies when" | "applies if" | "condition" | "conditions" | "rule" =>
      :condition
    "example" | "examples" | "sample" | "samples" => :examples
    else => none
  }
}
