import ./helpers { start }

fn slipped() -> Memory { Memory {}.after(:habit, false, start) }

test "a habit is cleared by four timed retests, each after its whole gap" {
  var memory = slipped(), now = start
  for gap in [1m, 1h, 48h, 168h] {
    expect memory.standing() == :habit and not memory.is_habit_due(now + gap - 1s)
    now = now + gap
    expect memory.is_habit_due(now)
    memory = memory.after(:right, true, now)
  }

  expect memory.standing() == :settled and memory.slips == 1 and memory.rights == 4
}

test "an early or untimed answer doesn't count against a habit" {
  expect slipped().after(:right, true, start + 59s).habit?.step == :minute
  expect slipped().after(:right, false, start + 5m).habit?.step == :minute
}

test "a slip on the last retest starts the habit over, but a timeout or a miss doesn't" {
  nearly = Memory { ..slipped(), habit: Habit { step: :week, since: start } }
  later = start + 200h
  expect nearly.after(:habit, true, later).habit?.step == :minute
  expect nearly.after(:too_slow, true, later).habit == Habit { step: :week, since: later }

  missed = nearly.after(:unknown, true, later)
  expect missed.habit?.step == :week and missed.is_unknown() and missed.standing() == :habit
}

test "a missed name is learned in three calm retests" {
  var memory = Memory {}.after(:unknown, false, start), now = start
  for (gap, standing) in [
    (30s, Standing.unknown),
    (10m, Standing.unknown),
    (24h, Standing.confirming),
  ] {
    expect memory.standing() == standing and not memory.is_lesson_due(now + gap - 1s)
    now = now + gap
    memory = memory.after(:right, false, now)
  }

  expect memory.standing() == :settled and memory.misses == 1 and memory.slips == 0
}

test "a name that's right at once is checked the next day, however much it's practiced" {
  memory = Memory {}.after(:right, false, start).after(:right, true, start + 20h)
  expect memory.standing() == :confirming and memory.is_lesson_due(start + 24h)
  expect memory.after(:right, false, start + 24h).standing() == :settled
}

test "a wait that was timed by a clock in the far future is asked again, and earns nothing" {
  memory = Memory {}.after(:habit, false, start + 90_000h)
  expect memory.is_habit_due(start)
  expect memory.after(:right, true, start).habit == Habit { step: :minute, since: start }
}

test "nothing is due again as soon as it's answered" (answers: List<(Verdict, Bool, i16)>) {
  var memory = Memory {}, now = start
  for (verdict, was_timed, minutes) in answers {
    now = now + 1m * Int(minutes)
    memory = memory.after(verdict, was_timed, now)
    expect not (memory.is_new() or memory.is_habit_due(now) or memory.is_lesson_due(now))
  }
}

fn settled() -> Memory {
  Memory {}.after(:right, false, start).after(:right, false, start + 24h)
}

test "a name is clock-tested by a right, timed answer that settles it or finds it settled" {
  early = Memory {}.after(:right, false, start).after(:right, true, start + 5m)
  expect not early.is_clock_tested() and early.after(:right, true, start + 24h).is_clock_tested()

  calm = early.after(:right, false, start + 24h)
  expect calm.standing() == :settled and not calm.is_clock_tested()
  expect calm.after(:right, true, start + 24h).is_clock_tested()
}

test "running out of time neither earns a clock test nor loses it" {
  late = settled().after(:too_slow, true, start + 25h)
  expect late.standing() == :settled and not late.is_clock_tested()
  expect late.after(:right, true, start + 26h).after(:too_slow, true, start + 27h).is_clock_tested()
}

test "a miss calls for a new clock test, however the clock was set at the last" {
  now = start + 48h
  for tested_at in [now - 1h, now, now + 90_000h] {
    var memory = settled().after(:right, true, tested_at).after(:unknown, true, now)
    for wait in [1h, 2h, 26h] { memory = memory.after(:right, false, now + wait) }
    expect memory.standing() == :settled and not memory.is_clock_tested()
    expect memory.after(:right, true, now + 26h).is_clock_tested()
  }
}
