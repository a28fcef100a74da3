// Groups a company's routes into families that share an old or a new name, and says what happened
// to each: the map draws one picture for a family.
import ./course { Course }
import ./names { Name, without_repeats }
import ./rows { Row }

pub type Family { pub readonly routes: List<Row> }

// The trickiest come first.
pub table Change | label: Str {
  new_meaning    | "Changed meaning"
  split          | "Split"
  shared         | "Two meanings"
  combined       | "Combined"
  renamed        | "Renamed"
  unchanged      | "Unchanged"
}

pub fn families(course: Course) -> List<Family> {
  var found = List<Family>()
  for route in course.routes {
    related = found.filter(family => family.is_related_to(route)).flat_map(family => family.routes)
    found.retain(family => not family.is_related_to(route))
    found.push(Family { routes: (related + [route]).sorted_by(row => row.line) })
  }

  found.sorted_by(family => (Int(family.changes(course)[0]), family.routes[0].line))
}

// All that became of one old name.
pub fn branches_of(course: Course, old_name: Name) -> Family {
  Family { routes: course.routes.filter(route => route.old_name.same_as(old_name)) }
}

fn Family.is_related_to(self, route: Row) -> Bool {
  @routes.any(row => row.old_name.same_as(route.old_name) or row.new_name.same_as(route.new_name))
}

pub fn Family.old_names(self) -> List<Name> { without_repeats(@routes.map(row => row.old_name)) }
pub fn Family.new_names(self) -> List<Name> { without_repeats(@routes.map(row => row.new_name)) }

// A route's line in the picture, between two heights that go from 0 at the top to 100.
pub data Wire { key line: Int, from: F64, to: F64 }

pub fn Family.wires(self) -> List<Wire> {
  (old_names, new_names) = (@old_names(), @new_names())
  @routes.map(row => Wire {
    line: row.line,
    from: height_of(row.old_name, old_names),
    to: height_of(row.new_name, new_names),
  })
}

fn height_of(name: Name, column: [Name]) -> F64 {
  position = column.find_where(other => other.same_as(name)) else panic("it's in its own family")
  (F64(position) + 0.5) * 100.0 / F64(column.size)
}

// There's always at least one.
pub fn Family.changes(self, course: Course) -> List<Change> {
  old_names = @old_names()
  is_split = @new_names().size > 1
  is_combined = old_names.size > 1
  is_same = @routes.all(row => row.old_name.same_as(row.new_name))
  Change.all.filter(change => match change {
    :new_meaning => old_names.any(name => has_new_meaning(course, name))
    :split => is_split
    :shared => old_names.any(name => not rival_meanings(course, name).is_empty())
    :combined => is_combined
    :renamed => not is_split and not is_combined and not is_same
    :unchanged => is_same
  })
}

// The name is still in use, but for none of the work that it used to stand for.
fn has_new_meaning(course: Course, name: Name) -> Bool {
  course.is_new_name(name) and not leads_to(course, name, name)
}

// The other company's rows that take this name somewhere that this company's doesn't go.
fn rival_meanings(course: Course, name: Name) -> List<Row> {
  course.others.filter(
    row => row.old_name.same_as(name) and not leads_to(course, name, row.new_name)
  )
}

fn leads_to(course: Course, old_name: Name, new_name: Name) -> Bool {
  course.routes.any(row => row.old_name.same_as(old_name) and row.new_name.same_as(new_name))
}

// The traps that the picture alone doesn't show.
pub fn Family.warnings(self, course: Course) -> List<Text> {
  var warnings = List<Text>()
  for name in @old_names() {
    if has_new_meaning(course, name) {
      sources = course.routes_into(name)
      warnings.push("{name.text} now takes what was {owned_names(sources)}.")
    }

    for row in rival_meanings(course, name) {
      warnings.push("{row.company_text()}'s {name.text} went to {row.new_name.text}.")
    }
  }

  warnings
}

fn owned_names(rows: [Row]) -> Text {
  names = rows.map(row => if row.company is some(company) {
    Name("{company.text}'s {row.old_name.text}")
  } else {
    row.old_name
  })

  without_repeats(names).map(name => name.text).join(" or ")
}
