import json
import ./helpers { start }
import ./memory { Lesson }

fn slipped(at: Moment) -> Memory { Memory {}.after(:habit, false, at) }

fn beaten(take memory: Memory) -> Memory {
  while memory.habit is some(habit) { memory = memory.after(:right, true, habit.due_at()) }
  memory
}

test "a calm answer elsewhere leaves a habit on its step, and starts its gap again" {
  both = merged(slipped(start), Memory {}.after(:right, false, start + 5s))
  expect both.habit == Habit { step: :minute, since: start + 5s }
  expect both.slips == 1 and both.rights == 1
}

test "a lucky answer elsewhere doesn't make a missed name learned" {
  both = merged(Memory {}.after(:unknown, false, start), Memory {}.after(:right, false, start + 5s))
  expect both.lesson == Lesson { step: :moment, since: start } and both.misses == 1
}

test "a slip at one computer and a miss at another are both kept" {
  both = merged(slipped(start), Memory {}.after(:unknown, false, start + 5s))
  expect both.habit?.step == :minute and both.lesson?.step == :moment
}

test "retests clear a habit only if they came after its latest slip" {
  expect merged(slipped(start), beaten(slipped(start))).standing() == :settled
  expect merged(slipped(start), beaten(slipped(start + 1h))).standing() == :settled
  expect merged(slipped(start + 1h), beaten(slipped(start))).habit?.step == :minute
}

test "a slip after the clock was put back isn't undone by an earlier file" {
  file = beaten(slipped(start + 90_000h))
  expect merged(file.after(:habit, true, start), file).habit?.step == :minute
}

test "progress from before mistakes were dated goes by their counts" {
  early = Memory { ..slipped(start), slipped_at: none }
  expect json.try_decode<Memory>(json.encode(early).replace("slipped_at", "unknown")) == early
  expect merged(early, Memory {}.after(:right, false, start + 5s)).habit?.step == :minute
  expect merged(early, beaten(early)).standing() == :settled
  expect merged(Memory { ..early, slips: 2 }, beaten(early)).habit?.step == :minute
  expect merged(Memory { ..beaten(early), slips: 9 }, slipped(start + 900h)).habit?.step == :minute
}

type Computer = desk | laptop | home
type Step = answer(Computer, Verdict, Bool, HabitStep) | carry(from: Computer, to: Computer)

test "files never clear a habit with fewer than four retests since its last slip" (
  steps: List<Step>,
) {
  var computers = [Memory {}, Memory {}, Memory {}], now = start, retests_left = 0
  for step in steps {
    match step {
      :carry(from, to) => computers[Int(to)] = merged(computers[Int(to)], computers[Int(from)])
      :answer(at, verdict, was_timed, wait) => {
        now = now + wait.gap
        is_retest = verdict == :right and was_timed and computers[Int(at)].is_habit_due(now)
        retests_left = if verdict == :habit {
          4
        } else if is_retest {
          retests_left - 1
        } else {
          retests_left
        }

        computers[Int(at)] = computers[Int(at)].after(verdict, was_timed, now)
      }
    }

    team_view = merged(merged(computers[0], computers[1]), computers[2])
    expect (if team_view.habit is some(habit) { 4 - Int(habit.step) } else { 0 }) >= retests_left
  }
}

fn reviewed(take memory: Memory) -> Memory {
  while memory.lesson is some(lesson) { memory = memory.after(:right, false, lesson.due_at()) }
  memory
}

test "a miss elsewhere outdates a clock test, even once it's settled again" {
  ready = reviewed(Memory {}.after(:right, false, start)).after(:right, true, start + 24h)
  missed = Memory {}.after(:unknown, false, start + 48h)
  expect merged(Memory {}, ready).is_clock_tested()
  expect not merged(ready, missed).is_clock_tested() and not merged(missed, ready).is_clock_tested()

  both = merged(merged(merged(ready, missed), reviewed(missed)), ready)
  expect both.standing() == :settled and not both.is_clock_tested()
  expect merged(both, ready.after(:right, true, start + 100h)).is_clock_tested()
}

test "a clock test at the very moment of a miss elsewhere isn't later than it" {
  ready = reviewed(Memory {}.after(:right, false, start)).after(:right, true, start + 48h)
  missed = reviewed(Memory {}.after(:unknown, false, start + 48h))
  expect not merged(ready, missed).is_clock_tested()
}

test "files show a clock test exactly if one came after the last mistake anywhere" (
  steps: List<Step>,
) {
  // Everyone starts with a settled name, which few generated steps would get to.
  settled = reviewed(Memory {}.after(:right, false, start))
  var computers = [settled, settled, settled], now = start + 24h, is_tested = false
  for step in steps {
    match step {
      :carry(from, to) => computers[Int(to)] = merged(computers[Int(to)], computers[Int(from)])
      :answer(at, verdict, was_timed, wait) => {
        now = now + wait.gap
        computers[Int(at)] = computers[Int(at)].after(verdict, was_timed, now)
        if verdict is :habit | :unknown { is_tested = false }
        if verdict == :right and was_timed and computers[Int(at)].standing() == :settled {
          is_tested = true
        }
      }
    }

    team_view = reviewed(merged(merged(computers[2], computers[0]), computers[1]))
    expect team_view.is_clock_tested() == (is_tested and team_view.habit is none)
  }
}
