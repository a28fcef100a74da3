// Adds up a team's progress for its manager, by person and by name.
import fields
import ./audit { Audit }
import ./course { Course }
import ./learner { Learner }
import ./names { Name, without_repeats }
import ./progress { Progress }
import ./readiness { Readiness, Status }
import ./rows { Row }

// What Team and its spreadsheet say of someone at one moment.
pub data Person {
  id: Text,
  name: Text,
  company: Text,
  is_guest: Bool,
  habits: Int,
  unknowns: Int,
  settled: Int,
  routes: Int,
  status: Status,
  clock_tested: Int,
  last_answer: Moment?,
  forecast: Moment?,
}

pub Person is fields.Fields

// A route that's giving trouble, with how many of a company's people have each kind.
pub data Trouble { route: Row, company: Name, habits: Int, unknowns: Int }

pub Trouble is fields.Fields

// A learner with their progress on today's table, which doesn't change as time passes.
pub data Member { learner: Learner, progress: Progress }

// A long table's course is slow to work out, so that's done once for each company.
pub fn members(table: Audit, learners: [Learner]) -> List<Member> {
  claim every member in result { learners.has(member.learner) }

  without_repeats(learners.map(learner => learner.company)).flat_map(company => {
    course = Course(table, company)
    learners
      .filter(learner => learner.company.same_as(company))
      .map(learner => Member { learner, progress: Progress(course, learner) })
  })
}

pub fn person(member: Member, cutover: Moment?, now: Moment) -> Person {
  claim result.id == member.learner.id() and result.is_guest == member.learner.is_guest()

  learner = member.learner
  progress = member.progress
  readiness = Readiness(progress, cutover, now)
  Person {
    id: learner.id(),
    name: learner.name.text,
    company: learner.company.text,
    is_guest: learner.is_guest(),
    habits: progress.habits().size,
    unknowns: progress.unknowns().size,
    settled: progress.count(:settled),
    routes: progress.entries.size,
    status: readiness.status,
    clock_tested: readiness.clock_tested,
    last_answer: readiness.last_answer,
    forecast: readiness.forecast,
  }
}

// The routes that trouble the most people come first.
pub fn troubles(table: Audit, learners: [Learner]) -> List<Trouble> {
  table.offered_companies()
    .flat_map(company => troubles_in(Course(table, company), learners))
    .sorted_by(trouble => (-trouble.habits - trouble.unknowns, -trouble.habits))
}

fn troubles_in(course: Course, learners: [Learner]) -> List<Trouble> {
  staff = learners.filter(learner => learner.company.same_as(course.company))
  course.routes.filter_map(route => {
    habits = staff.count(learner => learner.memory_of(route).habit is not none)
    unknowns = staff.count(learner => learner.memory_of(route).is_unknown())
    if habits + unknowns == 0 { return none }
    Trouble { route, company: course.company, habits, unknowns }
  })
}
