import ./helpers { march }
import ./verdict { Verdict }

fn first(verdict: Verdict) -> Memory { Memory {}.after(verdict, false, march(1, "09:00")) }

test "a new name settles a day after it's answered, and an overdue one at once" {
  expect settles_at(Memory {}, march(1, "09:00")) == march(2, "09:00")
  expect settles_at(first(:right), march(1, "23:00")) == march(2, "09:00")
  expect settles_at(first(:right), march(4, "12:00")) == march(4, "12:00")
}

test "a habit takes all four of its gaps, from when its first retest is taken" {
  expect settles_at(first(:habit), march(1, "09:00")) == march(10, "10:01")
  expect settles_at(first(:habit), march(1, "23:00")) == march(11, "00:00")
}

test "each review of a missed name restarts its habit's gap" {
  expect settles_at(first(:unknown), march(1, "09:00")) == march(2, "09:10:30")

  now = march(1, "09:00:30")
  expect settles_at(first(:unknown).after(:habit, false, now), now) == march(11, "09:11")
}

test "a wait that was timed by a clock in the far future starts again now" {
  ahead = Memory {}.after(:habit, false, march(1, "09:00") + 90_000h)
  expect settles_at(ahead, march(1, "09:00")) == march(10, "10:01")
}

test "a tally that's at its limit doesn't stop a forecast" {
  full = Memory { ..first(:habit), rights: 4_294_967_295 }
  expect settles_at(full, march(1, "09:00")) == march(10, "10:01")
}
