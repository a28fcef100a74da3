// One row of the manager's old-to-new table.
import ./names { Condition, Name }

pub data Row {
  key line: Int,
  company: Name?,  // This is none for a row that's written for both companies.
  old_name: Name,
  new_name: Name,
  condition: Condition,
  examples: List<Name>,  // These are subjects for made-up tickets.
}

pub fn Row.is_for(self, company: Name) -> Bool {
  own = @company else return true
  own.same_as(company)
}

pub fn Row.company_text(self) -> Text { @company?.text else "Both" }
