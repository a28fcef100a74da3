// Adds up how a learner stands on the routes of today's table.
import ./course { Course }
import ./learner { Learner }
import ./memory { Memory, Standing }
import ./rows { Row }

pub data Entry { route: Row, memory: Memory }

pub type Progress { pub readonly entries: List<Entry> }

pub fn Progress.new(course: Course, learner: Learner) -> Progress {
  claim result.entries.size == course.routes.size
  claim every i, entry in result.entries {
    entry.route == course.routes[i] and entry.memory == learner.memory_of(entry.route)
  }

  Progress {
    entries: course.routes.map(route => Entry { route, memory: learner.memory_of(route) }),
  }
}

pub fn Progress.count(self, standing: Standing) -> Int {
  @entries.count(entry => entry.memory.standing() == standing)
}

// The habits that aren't beaten yet, with the next to be retested first.
pub fn Progress.habits(self) -> List<Entry> {
  claim is_permutation(result, @entries.filter(entry => entry.memory.habit is not none))

  @entries
    .filter(entry => entry.memory.habit is not none)
    .sorted_by(entry => due_ms(entry.memory.habit?.due_at()))
}

// The names that aren't learned yet, in the same order. One may be a habit as well.
pub fn Progress.unknowns(self) -> List<Entry> {
  claim is_permutation(result, @entries.filter(entry => entry.memory.is_unknown()))

  @entries
    .filter(entry => entry.memory.is_unknown())
    .sorted_by(entry => due_ms(entry.memory.lesson?.due_at()))
}

fn due_ms(due_at: Moment?) -> Int { due_at?.ms() else panic("it's on that ladder") }

// The tickets that a steady shift could deal now. No route is counted twice.
pub data Waiting { retests: Int, reviews: Int, fresh: Int }

pub fn Progress.waiting(self, now: Moment) -> Waiting {
  Waiting {
    retests: @entries.count(entry => entry.memory.is_habit_due(now)),
    reviews: @entries.count(
      entry => entry.memory.is_lesson_due(now) and not entry.memory.is_habit_due(now)
    ),
    fresh: @count(:fresh),
  }
}

// How many settled names a rush would clock-test, if there's nothing to do before it.
pub fn Progress.awaiting_rush(self, now: Moment) -> Int {
  if @waiting(now).total() > 0 { return 0 }
  @entries.count(entry => entry.memory.needs_clock_test())
}

pub fn Waiting.total(self) -> Int { @retests + @reviews + @fresh }
