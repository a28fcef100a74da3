// Chooses the next ticket, and whether it's against the clock.
import random
import ./course { Course }
import ./learner { Learner }
import ./memory { Memory }
import ./rows { Row }
import ./tickets { Ticket }

// A steady shift has what's due or new. A rush goes over names that have been met, all against the
// clock, to bring out habits that a calm answer hid.
pub type Pace = steady | rush

pub const rush_limit = 8s

pub data Question { ticket: Ticket, time_limit: Duration? }

pub fn deal(
  course: Course,
  learner: Learner,
  pace: Pace,
  asked: [Row],
  now: Moment,
  seed: Int,
) -> Question? {
  // Only the company's uncontradicted rows are drilled, and only when they're ready.
  claim if result is some(question) {
    route = question.ticket.route
    course.routes.has(route) and is_ready(learner, route, pace, asked, now)
  }

  claim (result is none)
    == course.routes.all(route => not is_ready(learner, route, pace, asked, now))

  // A habit's retest is always against the clock, and nothing else in a steady shift is.
  claim if result is some(question) {
    is_retest = learner.memory_of(question.ticket.route).is_habit_due(now)
    (question.time_limit is not none) == (is_retest or pace == :rush)
  }

  // A habit that's due is never passed over for other work.
  claim if pace == :steady
      and course.routes.any(route => learner.memory_of(route).is_habit_due(now)) {
    result is some(question) and learner.memory_of(question.ticket.route).is_habit_due(now)
  }

  var ready = ready_routes(course, learner, pace, asked, now), rng = random.new(seed)
  rng.shuffle(edit ready)
  route = try ready.min_by(route => place_in_line(learner.memory_of(route), now))
  usual_limit = time_limit(learner.memory_of(route), pace, now)
  Question {
    ticket: tickets.make(course, route, seed),
    time_limit: usual_limit.map(limit => learner.time_allowed(limit)),
  }
}

pub fn ready_routes(
  course: Course,
  learner: Learner,
  pace: Pace,
  asked: [Row],
  now: Moment,
) -> List<Row> {
  course.routes.filter(route => is_ready(learner, route, pace, asked, now))
}

fn is_ready(learner: Learner, route: Row, pace: Pace, asked: [Row], now: Moment) -> Bool {
  memory = learner.memory_of(route)
  match pace {
    :steady => memory.is_new() or memory.is_habit_due(now) or memory.is_lesson_due(now)

    // A habit is left alone during its gap, which a rush would otherwise cut short.
    :rush => {
      is_resting = memory.habit is not none and not memory.is_habit_due(now)
      not memory.is_new() and not is_resting and not asked.has(route)
    }
  }
}

fn place_in_line(memory: Memory, now: Moment) -> Int {
  if memory.is_habit_due(now) { 0 } else if memory.is_lesson_due(now) { 1 } else { 2 }
}

fn time_limit(memory: Memory, pace: Pace, now: Moment) -> Duration? {
  if pace == :rush { return rush_limit }
  if memory.is_habit_due(now) { memory.habit?.step.time_limit } else { none }
}

// When the first of the retests that are still being waited for will be due.
pub fn next_retest(course: Course, learner: Learner) -> Moment? {
  memories = course.routes.map(route => learner.memory_of(route))
  habits = memories.filter_map(memory => memory.habit?.due_at())
  (habits + memories.filter_map(memory => memory.lesson?.due_at())).min()
}
