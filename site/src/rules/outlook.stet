// Says what's next for the route that was just answered.
import ./memory { HabitStep, Memory }
import ./waits

pub fn outlook(memory: Memory) -> Text {
  // A route may be on both ladders, and comes back for whichever is due first.
  if memory.habit is some(habit)
      and habit.due_at() <= (memory.lesson?.due_at() else habit.due_at()) {
    return "Retest {Int(habit.step) + 1} of {HabitStep.all.size} comes after {habit.step.label}, against the clock."
  }

  lesson = memory.lesson else {
    return if memory.slips > 0 { "That habit is beaten." } else { "This name is settled." }
  }

  // Extra practice doesn't start the wait over.
  if memory.answered_at is some(answered_at) and answered_at != lesson.since {
    return "It comes back after {waits.describe(lesson.due_at() - answered_at)}, with no clock."
  }

  if memory.standing() == :confirming { return "One more check, a day on, and it's settled." }
  "It comes back after {lesson.step.label}, with no clock."
}
