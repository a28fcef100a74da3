// One row of the manager's old-to-new table.
import ./names { Condition, Name }

pub data Row {
  key line: Int,
  company: Name?,  // This is none for a row that's written for both companies.
  old_name: Name,
  new_name: Name,
  condition: Condition,
  examples: List<Name>,  // These are subjects for made-up tickets.
} where old_name.has_no_tab() and new_name.has_no_tab()

pub fn Row.is_for(self, company: Name) -> Bool {
  claim result == (@company is none or @company?.key == company.key)

  own = @company else return true
  own.same_as(company)
}

pub fn Row.company_text(self) -> Text { @company?.text else "Both" }

// Progress is filed under this, so it outlasts a reordering of the table, and starts over for a row
// whose destination is changed.
pub fn Row.id(self) -> Text {
  condition = if @condition is :only_if(phrase) { "if {phrase.key}" } else { @condition.text() }
  joined(@old_name.key, condition, @new_name.key)
}

fn joined(old_name: Str, condition: Str, new_name: Str) -> Text {
  "{old_name}\t{condition}\t{new_name}"
}

// An id that's been taken apart again. It has only keys, and not their spellings.
pub data IdParts { old_name: Text, condition: Text, new_name: Text }

pub fn IdParts.read(id: Str) -> IdParts? {
  [old_name, condition, new_name] = id.split('\t').list() else return none
  IdParts { old_name, condition, new_name }
}

pub fn IdParts.id(self) -> Text { joined(@old_name, @condition, @new_name) }

pub fn IdParts.phrase(self) -> Str? { @condition.strip_prefix("if ") }

pub fn IdParts.drop_condition(edit self) { @condition = Condition.always.text() }

// Two rows share their progress exactly if they're the same row, written twice.
pub proof fn ids_tell_rows_apart(a: Row, b: Row) { claim (a.id() == b.id()) == a.repeats(b) }

pub fn Row.repeats(self, other: Row) -> Bool {
  claim result
    == (@old_name.key == other.old_name.key
      and @new_name.key == other.new_name.key
      and @condition.same_as(other.condition))

  @old_name.same_as(other.old_name)
    and @new_name.same_as(other.new_name)
    and @condition.same_as(other.condition)
}

// What can be made out of a line that isn't a whole row. It's never drilled, but it may be a branch
// of a split that is. A name that's none could be any.
pub data Scrap {
  company: Name?,
  old_name: Name?,
  new_name: Name?,
  condition: Condition,
  examples: List<Name>,
}
