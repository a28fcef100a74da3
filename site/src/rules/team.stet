// Adds up a team's progress for its manager, by person and by name.
import fields
import ./audit { Audit }
import ./course { Course }
import ./learner { Learner }
import ./progress { Progress }

pub data Person {
  id: Text,
  name: Text,
  company: Text,
  habits: Int,
  unknowns: Int,
  settled: Int,
  routes: Int,
}

pub Person is fields.Fields

// A route that's giving trouble, with how many of a company's people have each kind.
pub data Trouble {
  line: Int,
  company: Text,
  old_name: Text,
  new_name: Text,
  condition: Text,
  habits: Int,
  unknowns: Int,
}

pub Trouble is fields.Fields

pub fn person(table: Audit, learner: Learner) -> Person {
  progress = Progress(Course(table, learner.company), learner)
  Person {
    id: learner.id(),
    name: learner.name.text,
    company: learner.company.text,
    habits: progress.habits().size,
    unknowns: progress.unknowns().size,
    settled: progress.count(:settled),
    routes: progress.entries.size,
  }
}

// The routes that trouble the most people come first.
pub fn troubles(table: Audit, learners: [Learner]) -> List<Trouble> {
  table.companies()
    .flat_map(company => troubles_in(Course(table, company), learners))
    .filter(trouble => trouble.habits + trouble.unknowns > 0)
    .sorted_by(trouble => (-trouble.habits - trouble.unknowns, -trouble.habits))
}

fn troubles_in(course: Course, learners: [Learner]) -> List<Trouble> {
  staff = learners.filter(learner => learner.company.same_as(course.company))
  course.routes.map(route => Trouble {
    line: route.line,
    company: course.company.text,
    old_name: route.old_name.text,
    new_name: route.new_name.text,
    condition: route.condition.text(),
    habits: staff.count(learner => learner.memory_of(route).habit is not none),
    unknowns: staff.count(learner => learner.memory_of(route).is_unknown()),
  })
}
