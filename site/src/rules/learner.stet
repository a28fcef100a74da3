// A technician, and how far they've got with each route.
import json { Json }
import ./memory { Memory }
import ./names { Name }
import ./rows { Row }
import ./verdict { Verdict }

pub data Learner {
  name: Name,
  company: Name,
  has_extra_time: Bool = false,
  memories: Map<Text, Memory> = Map(),  // The keys are routes' ids.
}

pub Learner is Json { is_saved = true }

// The two companies may each have had a Sam.
pub fn Learner.id(self) -> Text { "{@name.key}\t{@company.key}" }

pub fn Learner.memory_of(self, route: Row) -> Memory { @memories.get(route.id()) else Memory {} }

pub fn Learner.record(edit self, route: Row, verdict: Verdict, was_timed: Bool, now: Moment) {
  claim @memory_of(route) == (old self).memory_of(route).after(verdict, was_timed, now)
  claim every id, memory in old @memories { id == route.id() or @memories.get(id) == memory }

  @memories[route.id()] = @memory_of(route).after(verdict, was_timed, now)
}

pub fn Learner.time_allowed(self, usual: Duration) -> Duration {
  if @has_extra_time { usual * 2 } else { usual }
}

// Takes in the same person's progress from another browser, route by route.
pub fn Learner.merge(edit self, other: Learner) {
  // An old file can't undo a later answer.
  claim every id, mine in old @memories {
    @memories.get(id) is some(kept) and (kept == mine or kept.is_later_than(mine))
  }

  for id, theirs in other.memories {
    if @memories.get(id) is some(mine) and not theirs.is_later_than(mine) { continue }
    @memories[id] = theirs
  }
}
