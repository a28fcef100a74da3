// Chooses the next ticket, and whether it's against the clock.
import random
import ./course { Course }
import ./learner { Learner }
import ./memory { Memory }
import ./rows { Row }
import ./tickets { Ticket }

// A steady shift has what's due or new. A rush goes over names that have been met, all against the
// clock, to bring out habits that a calm answer hid.
pub type Pace = steady | rush

pub const rush_limit = 8s

pub data Question { ticket: Ticket, time_limit: Duration? }

pub fn deal(
  course: Course,
  learner: Learner,
  pace: Pace,
  asked: [Row],
  now: Moment,
  seed: Int,
) -> Question? {
  // Only the company's uncontradicted rows are drilled, and only when they're ready.
  claim if result is some(question) {
    route = question.ticket.route
    course.routes.has(route) and is_ready(learner, route, pace, asked, now)
  }

  claim (result is none)
    == course.routes.all(route => not is_ready(learner, route, pace, asked, now))

  // A habit's retest is always against the clock, and nothing else in a steady shift is.
  claim if result is some(question) {
    is_retest = learner.memory_of(question.ticket.route).is_habit_due(now)
    (question.time_limit is not none) == (is_retest or pace == :rush)
  }

  // A retest gets its own step's clock. A rush has one clock for all, which is never longer.
  spec times = if learner.has_extra_time { 2 } else { 1 }
  claim if result is some(question) and pace == :rush { question.time_limit == 8s * times }
  claim if result is some(question) and question.time_limit is some(limit) {
    if learner.memory_of(question.ticket.route).habit is some(habit) {
      own_limit = habit.step.time_limit * times
      if pace == :steady { limit == own_limit } else { limit <= own_limit }
    }
  }

  // The ticket is one of `make`'s, so it settles its split.
  claim if result is some(question) and course.routes.has(question.ticket.route) {
    if tickets.make(course, question.ticket.route, seed) returns made { question.ticket == made }
  }

  // A habit that's due is never passed over for other work.
  claim if pace == :steady
      and course.routes.any(route => learner.memory_of(route).is_habit_due(now)) {
    result is some(question) and learner.memory_of(question.ticket.route).is_habit_due(now)
  }

  // Nor is a review that's due passed over for a new name.
  claim if pace == :steady and result is some(question) {
    dealt = learner.memory_of(question.ticket.route)
    dealt.is_habit_due(now)
      or dealt.is_lesson_due(now)
      or course.routes.all(route => not learner.memory_of(route).is_lesson_due(now))
  }

  // A rush has due retests first, then due reviews, and then names that need their clock test.
  claim if pace == :rush and result is some(question) {
    dealt = learner.memory_of(question.ticket.route)
    every route in course.routes {
      not is_ready(learner, route, pace, asked, now)
        or not is_more_urgent(learner.memory_of(route), dealt, now)
    }
  }

  var ready = ready_routes(course, learner, pace, asked, now), rng = random.new(seed)
  rng.shuffle(edit ready)
  route = try ready.min_by(route => place_in_line(learner.memory_of(route), now))
  usual_limit = time_limit(learner.memory_of(route), pace, now)
  Question {
    ticket: tickets.make(course, route, seed),
    time_limit: usual_limit.map(limit => learner.time_allowed(limit)),
  }
}

spec fn is_more_urgent(memory: Memory, other: Memory, now: Moment) -> Bool {
  if other.is_habit_due(now) { return false }
  if memory.is_habit_due(now) { return true }
  if other.is_lesson_due(now) { return false }
  memory.is_lesson_due(now) or (memory.needs_clock_test() and not other.needs_clock_test())
}

pub fn ready_routes(
  course: Course,
  learner: Learner,
  pace: Pace,
  asked: [Row],
  now: Moment,
) -> List<Row> {
  course.routes.filter(route => is_ready(learner, route, pace, asked, now))
}

fn is_ready(learner: Learner, route: Row, pace: Pace, asked: [Row], now: Moment) -> Bool {
  spec known = learner.memory_of(route)
  spec is_met = known.answered_at is not none

  // A steady shift has all that's new or due, and nothing else.
  claim if pace == :steady {
    result == (not is_met or known.is_habit_due(now) or known.is_lesson_due(now))
  }

  // A rush has each name that's been met, once, and never cuts a habit's gap short.
  claim if pace == :rush {
    result == (is_met and not asked.has(route) and (known.habit is none or known.is_habit_due(now)))
  }

  memory = learner.memory_of(route)
  match pace {
    :steady => memory.is_waiting(now)

    // A habit is left alone during its gap, which a rush would otherwise cut short.
    :rush => {
      is_resting = memory.habit is not none and not memory.is_habit_due(now)
      not memory.is_new() and not is_resting and not asked.has(route)
    }
  }
}

fn place_in_line(memory: Memory, now: Moment) -> Int {
  if memory.is_habit_due(now) { return 0 }
  if memory.is_lesson_due(now) { return 1 }
  if memory.needs_clock_test() { 2 } else { 3 }
}

fn time_limit(memory: Memory, pace: Pace, now: Moment) -> Duration? {
  if pace == :rush { return rush_limit }
  if memory.is_habit_due(now) { memory.habit?.step.time_limit } else { none }
}

// When the first of the retests that are still being waited for will be due.
pub fn next_retest(course: Course, learner: Learner) -> Moment? {
  course.routes.filter_map(route => learner.memory_of(route).next_due_at()).min()
}
