// Everyone whom this browser knows of, whatever their company. They've picked a company here, or
// come in a progress file or on a team list, and may have no progress yet.
import json { Json }
import ./learner { Learner }
import ./names { Name }
import ./refiling { refiled }
import ./shift { Outcome }
import ./team_list { Listed }

pub data Roster { learners: Map<Text, Learner> = Map() }
pub Roster is Json

pub fn Roster.read(saved: Str) -> Roster? {
  var roster = Roster {}
  for _, learner in (try json.try_decode<Roster>(saved)).learners {
    roster.take_in(refiled(learner))
  }

  roster
}

// Returns the learner's id. Someone who's already here carries on where they left off.
pub fn Roster.join(edit self, name: Name, company: Name) -> Text {
  claim @learners.has(result) and result == Learner { name, company }.id()
  claim every id, learner in old @learners { @learners.get(id) == learner }

  learner = Learner { name, company }
  if not @learners.has(learner.id()) { @learners[learner.id()] = learner }
  learner.id()
}

// Returns how many of them weren't here yet.
pub fn Roster.add_listed(edit self, people: [Listed]) -> Int {
  claim result == @learners.size - (old @learners).size
  claim every person in people { @learners.has(newcomer(person).id()) }

  // Nobody's progress changes, and whoever is added is on the list, and has none.
  claim every id, learner in old @learners { @learners.get(id) == learner }
  claim every id, learner in @learners {
    (old @learners).has(id) or people.any(person => learner == newcomer(person))
  }

  before = @learners.size
  for person in people { _ = @join(person.name, person.company) }
  @learners.size - before
}

spec fn newcomer(person: Listed) -> Learner {
  Learner { name: person.name, company: person.company }
}

pub table Refusal | reason: Str {
  blank           | "A name is needed, so that your manager knows whose progress this is."
  guest           | "Anyone could be “Guest”, so give your own name."
  taken           | "Someone from your company already has that name in this browser."
  gone            | "This Guest has been named or removed in another tab."
}

// A Guest becomes a person of their own, who is returned.
pub fn Roster.name_guest(edit self, guest_id: Str, name: Name) -> Learner {
  claim succeeds
    == ((old @learners).get(guest_id) is some(guest)
      and name.key != ""
      and name.key != "guest"
      and not (old @learners).has(Learner { name, company: guest.company }.id()))
  claim if fails { identical(self, old self) }

  // Only the name changes, so they keep all of their progress and their clock, and leave no Guest.
  claim if succeeds {
    (old @learners).get(guest_id) is some(guest)
      and result == Learner { ..guest, name }
      and @learners.get(result.id()) == result
      and not @learners.has(guest_id)
  }

  // Nobody else is changed or lost, and nobody else appears.
  claim every id, learner in old @learners { id == guest_id or @learners.get(id) == learner }
  claim if succeeds {
    every id, _ in @learners { id == result.id() or (old @learners).has(id) }
  }

  guest = @learners.get(guest_id) else fail Refusal.gone
  named = Learner { ..guest, name }
  if name.key == "" { fail Refusal.blank }
  if named.is_guest() { fail Refusal.guest }
  if @learners.has(named.id()) { fail Refusal.taken }
  @learners.retain((id, _) => id != guest_id)
  @learners[named.id()] = named
  named
}

// Someone may have been removed in another tab while their ticket was open.
pub fn Roster.record(edit self, learner_id: Str, outcome: Outcome, now: Moment) {
  // The answer goes to the ticket's own row, with the verdict and the timing that it had.
  claim if (old @learners).get(learner_id) is some(before) {
    route = outcome.ticket.route
    @learners.get(learner_id) is some(learner)
      and learner.memory_of(route)
        == before.memory_of(route).after(outcome.verdict, outcome.was_timed, now)
      and every id: Text {
        id == route.id() or learner.memories.get(id) == before.memories.get(id)
      }
  }

  claim every id: Text {
    id == learner_id or @learners.get(id) == (old @learners).get(id)
  }

  if edit @learners.get(learner_id) is some(learner) {
    learner.record(outcome.ticket.route, outcome.verdict, outcome.was_timed, now)
  }
}

pub fn Roster.take_in(edit self, learner: Learner) {
  claim @learners.get(learner.id()) is some(kept)
    and if (old @learners).get(learner.id()) is some(here) {
      kept.is_merge_of(here, learner)
    } else {
      kept == learner
    }

  claim every id: Text {
    id == learner.id() or @learners.get(id) == (old @learners).get(id)
  }

  if edit @learners.get(learner.id()) is some(here) {
    here.merge(learner)
  } else {
    @learners[learner.id()] = learner
  }
}

pub fn Roster.of_companies(self, companies: [Name]) -> List<Learner> {
  @learners.values().filter(learner => learner.is_from(companies))
}
