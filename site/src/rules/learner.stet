// A technician, and how far they've got with each route.
import json { Json }
import ./memory { Memory }
import ./merging { merged }
import ./names { Name }
import ./rows { Row }
import ./verdict { Verdict }

pub const longest_name = 40

pub data Learner {
  name: Name,
  company: Name,
  has_extra_time: Bool = false,
  memories: Map<Text, Memory> = Map(),  // The keys are routes' ids.
}

pub Learner is Json { is_saved = true }

// The two companies may each have had a Sam.
pub fn Learner.id(self) -> Text { "{@name.key}\t{@company.key}" }

pub proof fn ids_tell_people_apart(a: Learner, b: Learner) {
  require a.name.has_no_tab() and b.name.has_no_tab()

  claim (a.id() == b.id()) == (a.name.key == b.name.key and a.company.key == b.company.key)
}

// Such a name doesn't say who it is, so it can't be told from a Guest's at another computer.
pub fn is_guest_name(name: Name) -> Bool { name.key is "guest" | "" }

pub fn Learner.is_guest(self) -> Bool { is_guest_name(@name) }

pub fn Learner.is_from(self, companies: [Name]) -> Bool {
  companies.any(company => company.same_as(@company))
}

pub fn Learner.memory_of(self, route: Row) -> Memory { @memories.get(route.id()) else Memory {} }

pub fn Learner.record(edit self, route: Row, verdict: Verdict, was_timed: Bool, now: Moment) {
  claim @memory_of(route) == (old self).memory_of(route).after(verdict, was_timed, now)
  claim every id: Text {
    id == route.id() or @memories.get(id) == (old @memories).get(id)
  }

  // An answer for one row never shows in another's progress.
  claim every other: Row {
    other.repeats(route) or @memory_of(other) == (old self).memory_of(other)
  }

  @memories[route.id()] = @memory_of(route).after(verdict, was_timed, now)
}

pub fn Learner.time_allowed(self, usual: Duration) -> Duration {
  if @has_extra_time { usual * 2 } else { usual }
}

// Takes in the same person's progress from another browser, route by route.
pub fn Learner.merge(edit self, other: Learner) {
  claim @is_merge_of(old self, other)

  for id, theirs in other.memories {
    @memories[id] = if @memories.get(id) is some(mine) { merged(mine, theirs) } else { theirs }
  }
}

// Every route that either side has is taken in, and no other. The rest stays as it was here.
pub spec fn Learner.is_merge_of(self, here: Learner, file: Learner) -> Bool {
  @name == here.name
    and @company == here.company
    and @has_extra_time == here.has_extra_time
    and every id: Text {
      match (here.memories.get(id), file.memories.get(id)) {
        (some(mine), some(theirs)) => @memories.get(id) == merged(mine, theirs)
        (mine, none) => @memories.get(id) == mine
        (none, theirs) => @memories.get(id) == theirs
      }
    }
}
