// One row of the manager's old-to-new table.
import ./names { Condition, Name }

pub data Row {
  key line: Int,
  company: Name?,  // This is none for a row that's written for both companies.
  old_name: Name,
  new_name: Name,
  condition: Condition,
  examples: List<Name>,  // These are subjects for made-up tickets.
} where old_name.has_no_tab() and new_name.has_no_tab()

pub fn Row.is_for(self, company: Name) -> Bool {
  claim result == (@company is none or @company?.key == company.key)

  own = @company else return true
  own.same_as(company)
}

pub fn Row.company_text(self) -> Text { @company?.text else "Both" }

// Progress is filed under this, so it outlasts a reordering of the table, and starts over for a row
// whose destination is changed.
pub fn Row.id(self) -> Text {
  condition = if @condition is :only_if(phrase) { "if {phrase.key}" } else { @condition.text() }
  "{@old_name.key}\t{condition}\t{@new_name.key}"
}

// Two rows share their progress exactly if they're the same row, written twice.
pub proof fn ids_tell_rows_apart(a: Row, b: Row) { claim (a.id() == b.id()) == a.repeats(b) }

pub fn Row.repeats(self, other: Row) -> Bool {
  claim result
    == (@old_name.key == other.old_name.key
      and @new_name.key == other.new_name.key
      and @condition.same_as(other.condition))

  @old_name.same_as(other.old_name)
    and @new_name.same_as(other.new_name)
    and @condition.same_as(other.condition)
}

// What can be made out of a line that isn't a whole row. It's never drilled, but it may be a branch
// of a split that is. A name that's none could be any.
pub data Scrap {
  company: Name?,
  old_name: Name?,
  new_name: Name?,
  condition: Condition,
  examples: List<Name>,
}
