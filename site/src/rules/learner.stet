// A technician, and how far they've got with each route.
import json { Json }
import ./memory { Memory }
import ./names { Name }
import ./rows { Row }
import ./verdict { Verdict }

pub data Learner {
  name: Name,
  company: Name,
  has_extra_time: Bool = false,
  memories: Map<Text, Memory> = Map(),  // The keys are routes' ids.
}

pub Learner is Json

// The two companies may each have had a Sam.
pub fn Learner.id(self) -> Text { "{@name.key}\t{@company.key}" }

pub fn Learner.memory_of(self, route: Row) -> Memory { @memories.get(route.id()) else Memory {} }

pub fn Learner.record(edit self, route: Row, verdict: Verdict, was_timed: Bool, now: Moment) {
  @memories[route.id()] = @memory_of(route).after(verdict, was_timed, now)
}

pub fn Learner.time_allowed(self, usual: Duration) -> Duration {
  if @has_extra_time { usual * 2 } else { usual }
}
