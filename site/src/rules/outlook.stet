// Says what's next for the route that was just answered.
import ./memory { HabitStep, Memory }

pub fn outlook(memory: Memory) -> Text {
  if memory.lesson is some(lesson) and memory.is_unknown() {
    return "It comes back after {lesson.step.label}, with no clock."
  }

  if memory.habit is some(habit) {
    return "Retest {Int(habit.step) + 1} of {HabitStep.all.size} comes after {habit.step.label}, against the clock."
  }

  if memory.lesson is not none { return "One more check, a day on, and it's settled." }
  if memory.slips > 0 { "That habit is beaten." } else { "This name is settled." }
}
