// Everyone who has drilled in this browser.
import json { Json }
import ./learner { Learner }
import ./names { Name }
import ./shift { Outcome }

pub data Roster { learners: Map<Text, Learner> = Map() }
pub Roster is Json

pub fn Roster.read(saved: Str) -> Roster? {
  var roster = Roster {}
  for _, learner in (try json.try_decode<Roster>(saved)).learners {
    roster.take_in(learner.refiled())
  }

  roster
}

// Returns the learner's id. Someone who's already here carries on where they left off.
pub fn Roster.join(edit self, name: Name, company: Name) -> Text {
  claim @learners.has(result) and result == Learner { name, company }.id()
  claim every id, learner in old @learners { @learners.get(id) == learner }

  learner = Learner { name, company }
  if not @learners.has(learner.id()) { @learners[learner.id()] = learner }
  learner.id()
}

// Someone may have been removed in another tab while their ticket was open.
pub fn Roster.record(edit self, learner_id: Str, outcome: Outcome, now: Moment) {
  // The answer goes to the ticket's own row, with the verdict and the timing that it had.
  claim if (old @learners).get(learner_id) is some(before) {
    route = outcome.ticket.route
    @learners.get(learner_id) is some(learner)
      and learner.memory_of(route)
        == before.memory_of(route).after(outcome.verdict, outcome.was_timed, now)
      and every id: Text {
        id == route.id() or learner.memories.get(id) == before.memories.get(id)
      }
  }

  claim every id: Text {
    id == learner_id or @learners.get(id) == (old @learners).get(id)
  }

  if edit @learners.get(learner_id) is some(learner) {
    learner.record(outcome.ticket.route, outcome.verdict, outcome.was_timed, now)
  }
}

pub fn Roster.take_in(edit self, learner: Learner) {
  claim @learners.get(learner.id()) is some(kept)
    and if (old @learners).get(learner.id()) is some(here) {
      kept.is_merge_of(here, learner)
    } else {
      kept == learner
    }

  claim every id: Text {
    id == learner.id() or @learners.get(id) == (old @learners).get(id)
  }

  if edit @learners.get(learner.id()) is some(here) {
    here.merge(learner)
  } else {
    @learners[learner.id()] = learner
  }
}

// Those whose company isn't in the table are left out, but their progress is kept.
pub fn Roster.of_companies(self, companies: [Name]) -> List<Learner> {
  @learners.values().filter(learner => companies.any(company => company.same_as(learner.company)))
}
