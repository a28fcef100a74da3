// What a manager is told about a table that they've pasted.
import fields
import ./audit { Audit, audit }
import ./names { Name }
import ./paste { Doubt }
import ./rows { Row }

pub data Problem { key line: Int, is_contradiction: Bool, message: Text }

// A row as it was read, so that a cell in the wrong column is easy to spot.
pub data ReadRow {
  line: Int,
  company: Text,
  old_name: Text,
  new_name: Text,
  condition: Text,
  examples: Int,
}

pub ReadRow is fields.Fields

pub data Report {
  offered_companies: List<Name>,
  companies_in_table: List<Name>,
  drilled: List<ReadRow>,
  problems: List<Problem>,
  doubts: List<Doubt> = [],
}

pub fn Report.new(text: Str) -> Report {
  pasted = paste.read(text)
  Report { ..Report.of(audit(pasted)), doubts: pasted.doubts.sorted_by(doubt => doubt.line) }
}

fn Report.of(table: Audit) -> Report {
  // Whatever is kept out of the drill is reported, by its line and as what it is.
  claim result.problems.size == table.disputes.size + table.unread.size
  claim every dispute in table.disputes {
    result.problems.any(it => it.line == dispute.row.line and it.is_contradiction)
  }

  claim every unread in table.unread {
    result.problems.any(it => it.line == unread.line and not it.is_contradiction)
  }

  unreadable =
    table.unread.map(it => Problem { line: it.line, is_contradiction: false, message: it.reason })
  disputes = table.disputes.map(it => Problem {
    line: it.row.line,
    is_contradiction: true,
    message: it.explanation(),
  })

  Report {
    offered_companies: table.offered_companies(),
    companies_in_table: table.companies_in_table(),
    drilled: table.agreed.map(as_read),
    problems: (unreadable + disputes).sorted_by(problem => problem.line),
  }
}

pub fn Report.is_usable(self) -> Bool { not @offered_companies.is_empty() }

fn as_read(row: Row) -> ReadRow {
  ReadRow {
    line: row.line,
    company: row.company_text(),
    old_name: row.old_name.text,
    new_name: row.new_name.text,
    condition: row.condition.text(),
    examples: row.examples.size,
  }
}
