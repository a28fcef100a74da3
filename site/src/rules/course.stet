// The table as one former company sees it. All that's asked of a learner comes from their own
// company's course, which is how a name that both companies used gets the learner's meaning.
import ./audit { Audit, contradicts }
import ./names { Name, without_repeats }
import ./rows { Row, Scrap }

pub type Course {
  pub readonly company: Name,
  pub readonly routes: List<Row>,    // These are the rows to drill.
  pub readonly written: List<Row>,   // These are all its rows, with repeats and contradictions.
  pub readonly others: List<Row>,    // These belong to the other company alone.
  pub readonly scraps: List<Scrap>,  // These are from unreadable lines that may be its own.
  pub readonly unsure: List<Name>,   // Lines that are kept out lead to these, at either company.
}
  claim every route in @routes { route.is_for(@company) and @written.has(route) }
  claim every a in @routes {
    every b in @routes { not contradicts(a, b) }
  }
  // No row is drilled twice over, so no two routes share their progress.
  claim every later in 0..@routes.size {
    every earlier in 0..later { not @routes[earlier].repeats(@routes[later]) }
  }

pub fn Course.new(table: Audit, company: Name) -> Course {
  claim result.company == company
  claim every route in result.routes { table.agreed.has(route) }

  // Nobody is drilled on the other company's meaning of a name.
  claim every route in result.routes { route.company is none or route.company?.key == company.key }

  // Nothing of their own is left out.
  claim every row in table.agreed {
    if row.company is none or row.company?.key == company.key {
      result.routes.any(route => route.repeats(row))
    }
  }

  // Tickets are checked against these, so no branch may be missing from them.
  claim every row in table.agreed + table.disputes.map(it => it.row) {
    if row.company is none or row.company?.key == company.key { result.written.has(row) }
  }

  claim every line in table.unread {
    every scrap in line.scraps {
      if scrap.company is none or scrap.company?.key == company.key { result.scraps.has(scrap) }
    }
  }

  var routes = List<Row>()
  for row in table.agreed {
    if row.is_for(company) and not routes.any(route => route.repeats(row)) { routes.push(row) }
  }

  Course {
    company,
    routes,
    written: (table.agreed + table.disputes.map(it => it.row)).filter(row => row.is_for(company)),
    others: table.agreed.filter(row => not row.is_for(company)),
    scraps: table.unread
      .flat_map(line => line.scraps)
      .filter(scrap => (scrap.company else company).same_as(company)),
    unsure: table.disputes.map(it => it.row.new_name)
      + table.unread.flat_map(line => line.scraps.filter_map(scrap => scrap.new_name)),
  }
}

// Every name that can be given as an answer. Old and new ones are mixed in alphabetical order, so
// that nothing but memory tells them apart.
pub fn Course.directory(self) -> List<Name> {
  // The right answer can always be given, and so can the old habit.
  claim every route in @routes {
    result.any(name => name.key == route.new_name.key)
      and result.any(name => name.key == route.old_name.key)
  }

  rows = @routes + @others
  names = rows.map(row => row.new_name) + rows.map(row => row.old_name)
  without_repeats(names).sorted_by(name => name.key)
}

// The routes of either company that lead to a name.
pub fn Course.routes_into(self, name: Name) -> List<Row> {
  @routes.filter(row => row.new_name.same_as(name))
    + @others.filter(row => row.new_name.same_as(name))
}

pub fn Course.is_new_name(self, name: Name) -> Bool { not @routes_into(name).is_empty() }
