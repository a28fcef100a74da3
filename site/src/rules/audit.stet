// Finds the rows that contradict each other, and keeps them apart from those that can be drilled.
import ./names { Name, without_repeats }
import ./paste { Pasted, Unread }
import ./phrases { alternatives, overlap }
import ./rows { Row }

// A row that's kept out of the drill, and the first row that it disagrees with.
pub data Dispute { row: Row, rival: Row }

// The only way to get one is `audit`, so whatever is drilled has been through that.
pub type Audit {
  pub readonly agreed: List<Row>,
  pub readonly disputes: List<Dispute>,
  pub readonly unread: List<Unread>,
}
  claim every a in @agreed {
    every b in @agreed { not contradicts(a, b) }
  }
  claim every dispute in @disputes { contradicts(dispute.row, dispute.rival) }

// Two rows contradict each other if they send the same ticket to different places.
pub spec fn contradicts(a: Row, b: Row) -> Bool { clash(parted(a), parted(b)) }

// Each row is compared with every other, so its condition is parted just once.
data Parted { row: Row, alternatives: List<Text> }

fn parted(row: Row) -> Parted {
  Parted { row, alternatives: alternatives(row.condition.phrase()?.key else "") }
}

// A row with no condition takes every ticket, so it leaves none for another row.
fn clash(a: Parted, b: Parted) -> Bool {
  a.row.old_name.same_as(b.row.old_name)
    and not a.row.new_name.same_as(b.row.new_name)
    and share_a_company(a.row, b.row)
    and match (a.row.condition, b.row.condition) {
      (:always, _) | (_, :always) | (:otherwise, :otherwise) => true
      (:only_if(_), :only_if(_)) => overlap(a.alternatives, b.alternatives)
      else => false
    }
}

fn share_a_company(a: Row, b: Row) -> Bool {
  company = a.company else return true
  b.is_for(company)
}

pub fn audit(pasted: Pasted) -> Audit {
  spec read = pasted.rows

  // Both sides of a contradiction are kept out, since there's no telling which is the mistake.
  claim result.agreed == read.filter(row => not is_disputed(row, read))
  claim result.disputes.map(dispute => dispute.row) == read.filter(row => is_disputed(row, read))
  claim result.unread == pasted.unread

  var agreed = List<Row>(), disputes = List<Dispute>()
  all = pasted.rows.map(parted)
  for i, row in pasted.rows {
    if all.first_where(other => clash(all[i], other)) is some(rival) {
      disputes.push(Dispute { row, rival: rival.row })
    } else {
      agreed.push(row)
    }
  }

  Audit { agreed, disputes, unread: pasted.unread }
}

// What must never be thrown out: a split whose branches each have a case of their own, names that
// were combined, and a name that each company used for something of its own.
pub proof fn fair_rows_agree(a: Row, b: Row) {
  claim contradicts(a, b) == contradicts(b, a)
  claim if a.old_name.key != b.old_name.key or a.new_name.key == b.new_name.key {
    not contradicts(a, b)
  }

  claim if a.company is some(first) and b.company is some(second) and first.key != second.key {
    not contradicts(a, b)
  }

  claim if a.condition is :only_if(first)
      and b.condition is :only_if(second)
      and has_case_beyond(first, second)
      and has_case_beyond(second, first) {
    not contradicts(a, b)
  }

  claim if a.condition is :only_if(_) and b.condition is :otherwise { not contradicts(a, b) }
}

// What must never get through: two rows that send one company's name to different places, with
// nothing to choose between them by.
pub proof fn clashing_rows_disagree(a: Row, b: Row) {
  require a.old_name.key == b.old_name.key and a.new_name.key != b.new_name.key
  require a.company is none or b.company is none or a.company?.key == b.company?.key

  claim if a.condition is :always { contradicts(a, b) }
  claim if a.condition is :otherwise and b.condition is :otherwise { contradicts(a, b) }
  claim if a.condition is :only_if(first) and b.condition is :only_if(second) {
    contradicts(a, b) == not (has_case_beyond(first, second) and has_case_beyond(second, first))
      and (first.key != second.key or contradicts(a, b))
  }
}

spec fn has_case_beyond(phrase: Name, other: Name) -> Bool {
  any case in alternatives(phrase.key) { not alternatives(other.key).has(case) }
}

spec fn is_disputed(row: Row, rows: [Row]) -> Bool { rows.any(other => contradicts(row, other)) }

// The drill offers those of the table's companies that have something to drill.
pub fn Audit.offered_companies(self) -> List<Name> {
  // Nobody is expected to learn a row that they can't get to, or offered a desk with nothing to do.
  claim every company in @companies_in_table() {
    result.has(company) == @agreed.any(row => row.is_for(company))
  }

  claim every company in result { @companies_in_table().has(company) }

  @companies_in_table().filter(company => @agreed.any(row => row.is_for(company)))
}

// Every company that the table names, even if all of its lines are kept out.
pub fn Audit.companies_in_table(self) -> List<Name> {
  rows = @agreed + @disputes.map(it => it.row)
  without_repeats(rows.filter_map(row => row.company) + @unread.filter_map(line => line.company))
}

pub fn Audit.lines_kept_out(self) -> Int { @disputes.size + @unread.size }

// Says what's wrong, and how to mend it.
pub fn Dispute.explanation(self) -> Text {
  (name, here, there) = (@row.old_name.text, @row.new_name.text, @rival.new_name.text)
  rival = "line {@rival.line} sends it to {there}"
  match (@row.condition, @rival.condition) {
    (:always, :always) =>
      "{name} goes to {here}, but {rival}. If it was split, give each row a condition."
    (:always, _) => "{name} always goes to {here}, but {rival} {@rival.condition.text()}. "
      + "If this row takes what's left, write “otherwise” as its condition."
    (_, :always) => "{name} goes to {here} {@row.condition.text()}, but {rival} in every case."
    _ if @row.condition.same_as(@rival.condition) =>
      "{name} goes to {here} {@row.condition.text()}, but {rival} in the same case."
    else => "{name} goes to {here} {@row.condition.text()}, but {rival} {@rival.condition.text()}. "
      + "These overlap, so give each case to just one row."
  }
}
