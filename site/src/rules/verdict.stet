// Tells an old habit from not knowing.
import ./course { Course }
import ./names { Name }
import ./rows { Row }

pub type Answer = queue(Name) | dont_know | out_of_time

// `:habit` is an answer that was right under the old arrangement. `:unknown` is one that never was.
pub type Verdict = right | habit | unknown | too_slow

pub fn judge(route: Row, answer: Answer) -> Verdict {
  claim (result == :right) == (answer is :queue(name) and name.key == route.new_name.key)
  claim (result == :habit)
    == (answer is :queue(name)
      and name.key == route.old_name.key
      and name.key != route.new_name.key)
  claim (result == :too_slow) == (answer is :out_of_time)

  match answer {
    :queue(name) if name.same_as(route.new_name) => :right
    :queue(name) if name.same_as(route.old_name) => :habit
    :queue(_) | :dont_know => :unknown
    :out_of_time => :too_slow
  }
}

// Says what the answer that was given really means, which is the part worth remembering.
pub fn explain(course: Course, route: Row, answer: Answer) -> Text {
  :queue(name) = answer else return ""
  match judge(route, answer) {
    :habit => explain_habit(course, route)
    :unknown => explain_mistake(course, route, name)
    :right | :too_slow => ""
  }
}

fn explain_habit(course: Course, route: Row) -> Text {
  name = route.old_name
  opening = "{name.text} was right at {course.company.text}."
  if course.unsure.any(other => other.same_as(name)) {
    "{opening} This ticket no longer goes there."
  } else if scope_of_branches(course, route, name) is some(scope) {
    "{opening} Now it only takes these {scope}."
  } else if course.is_new_name(name) {
    "{opening} The name is still in use, but it means something else now."
  } else {
    "{opening} That name is gone."
  }
}

fn explain_mistake(course: Course, route: Row, name: Name) -> Text {
  (old_name, company) = (route.old_name, course.company.text)
  if scope_of_branches(course, route, name) is some(scope) {
    return "{old_name.text} was split, and {name.text} takes it {scope}."
  }

  for row in course.others {
    if row.old_name.same_as(old_name) and row.new_name.same_as(name) {
      return "That's where {row.company_text()}'s {old_name.text} went. "
        + "At {company} it meant something else."
    }
  }

  if course.is_new_name(name) { return "{name.text} is in use, but for other work." }
  if course.routes.any(row => row.old_name.same_as(name)) {
    return "{name.text} is an old name, but this ticket wouldn't have gone there at {company} either."
  }

  "{name.text} is an old name from the other company, so it isn't a habit of yours."
}

// Says when this route's split leads to a name, if it ever does.
fn scope_of_branches(course: Course, route: Row, name: Name) -> Text? {
  branches =
    course.routes.filter(row => row.old_name.same_as(route.old_name) and row.new_name.same_as(name))
  if branches.is_empty() { none } else { branches.map(scope_of).join(", or ") }
}

fn scope_of(branch: Row) -> Text {
  if branch.condition is :only_if(_) {
    branch.condition.text()
  } else {
    "when no other case applies"
  }
}
