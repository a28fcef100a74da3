// What a manager is told about a table that they've pasted.
import fields
import ./audit { audit }
import ./names { Name }
import ./paste
import ./rows { Row }

pub data Problem { key line: Int, is_contradiction: Bool, message: Text }

// A row as it was read, so that a cell in the wrong column is easy to spot.
pub data ReadRow {
  line: Int,
  company: Text,
  old_name: Text,
  new_name: Text,
  condition: Text,
  examples: Int,
}

pub ReadRow is fields.Fields

pub data Report { companies: List<Name>, drilled: List<ReadRow>, problems: List<Problem> }

pub fn Report.new(text: Str) -> Report {
  table = audit(paste.read(text))
  unread =
    table.unread.map(it => Problem { line: it.line, is_contradiction: false, message: it.reason })
  disputes = table.disputes.map(it => Problem {
    line: it.row.line,
    is_contradiction: true,
    message: it.explanation(),
  })

  Report {
    companies: table.companies(),
    drilled: table.agreed.map(as_read),
    problems: (unread + disputes).sorted_by(problem => problem.line),
  }
}

pub fn Report.is_usable(self) -> Bool { not @companies.is_empty() }

fn as_read(row: Row) -> ReadRow {
  ReadRow {
    line: row.line,
    company: row.company_text(),
    old_name: row.old_name.text,
    new_name: row.new_name.text,
    condition: row.condition.text(),
    examples: row.examples.size,
  }
}
