// Works out when a name would be settled, if each of its tickets were answered rightly the moment
// that it was due. A rush takes no time, so that's also when it would be clock-tested.
import ./memory { HabitStep, LessonStep, Memory }

// The answers are played through, since a review restarts a habit's gap, and one ticket may serve
// both ladders. For a name that's settled already, it's now.
pub fn settles_at(memory: Memory, now: Moment) -> Moment {
  claim result == played_out(memory, now)
  claim terminates

  var played = memory, moment = now
  while next_ticket(played, moment) is some(due_at) {
    invariant played_out(played, moment) == played_out(memory, now)
    decreases answers_left(played, moment)

    played = passed(played, due_at)
    moment = due_at
  }

  moment
}

fn next_ticket(memory: Memory, now: Moment) -> Moment? {
  if memory.is_waiting(now) { now } else { memory.next_due_at() }
}

// The tallies are left out, so that one which is at its limit can't stop a forecast.
fn passed(memory: Memory, now: Moment) -> Memory {
  Memory { habit: memory.habit, lesson: memory.lesson, answered_at: memory.answered_at }.after(
    :right, true, now,
  )
}

pub spec fn played_out(memory: Memory, now: Moment) -> Moment {
  decreases answers_left(memory, now)
  claim result >= now

  due_at = next_ticket(memory, now) else return now
  played_out(passed(memory, due_at), due_at)
}

// At most. A wait that began in the future costs an answer, which only starts it again.
spec fn answers_left(memory: Memory, now: Moment) -> Int {
  has_wrong_clock =
    now < (memory.habit?.since else now) - 1m or now < (memory.lesson?.since else now) - 1m
  (if memory.habit is some(habit) { HabitStep.all.size - Int(habit.step) } else { 0 })
    + (if memory.lesson is some(lesson) { LessonStep.all.size - Int(lesson.step) } else { 0 })
    + (if memory.is_new() { 2 } else { 0 })
    + (if has_wrong_clock { 1 } else { 0 })
}

// A forecast stays as it is for someone who keeps to it, and their name is settled just when it's
// reached.
pub proof fn a_forecast_comes_true(memory: Memory, was_timed: Bool, now: Moment, later: Moment) {
  spec forecast = played_out(memory, now)
  spec is_settled = memory.standing() == :settled

  // Waiting for the next ticket doesn't move it.
  claim if not is_settled and not memory.is_waiting(now) {
    memory.next_due_at() is some(due_at)
      and memory.is_waiting(due_at)
      and (if now <= later <= due_at { played_out(memory, later) == forecast })
  }

  // Nor does a right answer to a ticket that's waiting, which brings the end nearer.
  claim if memory.is_waiting(now)
      and (was_timed or not memory.is_habit_due(now))
      and memory.after(:right, was_timed, now) returns answered {
    played_out(answered, now) == forecast
      and answers_left(answered, now) < answers_left(memory, now)
  }

  // Nor does a rush, which leaves resting habits alone.
  claim if memory.habit is none and memory.after(:right, true, now) returns rushed {
    played_out(rushed, now) == forecast
  }

  // Once no ticket is waiting, the forecast has been reached exactly if the name is settled.
  claim if not memory.is_waiting(now) { (forecast == now) == is_settled }
}
