// Adds up a team's progress for its manager, by person and by name.
import fields
import ./audit { Audit }
import ./course { Course }
import ./learner { Learner }
import ./names { Name, without_repeats }
import ./progress { Progress }
import ./readiness { Readiness, Status }

pub data Person {
  id: Text,
  name: Text,
  company: Text,
  is_guest: Bool,
  habits: Int,
  unknowns: Int,
  settled: Int,
  routes: Int,
  status: Status,
  clock_tested: Int,
  last_answer: Moment?,
  forecast: Moment?,
}

pub Person is fields.Fields

// A route that's giving trouble, with how many of a company's people have each kind.
pub data Trouble {
  line: Int,
  company: Text,
  old_name: Text,
  new_name: Text,
  condition: Text,
  habits: Int,
  unknowns: Int,
}

pub Trouble is fields.Fields

// All that's known of a person which doesn't change as time passes.
pub data Member { id: Text, name: Text, company: Text, is_guest: Bool, progress: Progress }

// A long table's course is slow to work out, so that's done once for each company.
pub fn members(table: Audit, learners: [Learner]) -> List<Member> {
  claim every member in result {
    learners.any(learner => learner.id() == member.id and learner.is_guest() == member.is_guest)
  }

  without_repeats(learners.map(learner => learner.company)).flat_map(company => {
    course = Course(table, company)
    learners.filter(learner => learner.company.same_as(company)).map(learner => Member {
      id: learner.id(),
      name: learner.name.text,
      company: learner.company.text,
      is_guest: learner.is_guest(),
      progress: Progress(course, learner),
    })
  })
}

pub fn person(member: Member, cutover: Moment?, now: Moment) -> Person {
  claim result.id == member.id and result.is_guest == member.is_guest

  progress = member.progress
  readiness = Readiness(progress, cutover, now)
  Person {
    id: member.id,
    name: member.name,
    company: member.company,
    is_guest: member.is_guest,
    habits: progress.habits().size,
    unknowns: progress.unknowns().size,
    settled: progress.count(:settled),
    routes: progress.entries.size,
    status: readiness.status,
    clock_tested: readiness.clock_tested,
    last_answer: readiness.last_answer,
    forecast: readiness.forecast,
  }
}

// The routes that trouble the most people come first.
pub fn troubles(table: Audit, learners: [Learner]) -> List<Trouble> {
  table.offered_companies()
    .flat_map(company => troubles_in(Course(table, company), learners))
    .filter(trouble => trouble.habits + trouble.unknowns > 0)
    .sorted_by(trouble => (-trouble.habits - trouble.unknowns, -trouble.habits))
}

fn troubles_in(course: Course, learners: [Learner]) -> List<Trouble> {
  staff = learners.filter(learner => learner.company.same_as(course.company))
  course.routes.map(route => Trouble {
    line: route.line,
    company: course.company.text,
    old_name: route.old_name.text,
    new_name: route.new_name.text,
    condition: route.condition.text(),
    habits: staff.count(learner => learner.memory_of(route).habit is not none),
    unknowns: staff.count(learner => learner.memory_of(route).is_unknown()),
  })
}
