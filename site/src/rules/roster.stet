// Everyone who has drilled in this browser.
import json { Json }
import ./learner { Learner }
import ./names { Name }

pub data Roster { learners: Map<Text, Learner> = Map() }
pub Roster is Json

// Returns the learner's id. Someone who's already here carries on where they left off.
pub fn Roster.join(edit self, name: Name, company: Name) -> Text {
  claim @learners.has(result)
  claim every id, learner in old @learners { @learners.get(id) == learner }

  learner = Learner { name, company }
  if not @learners.has(learner.id()) { @learners[learner.id()] = learner }
  learner.id()
}

pub fn Roster.take_in(edit self, learner: Learner) {
  @learners.get_or_insert(learner.id(), learner).merge(learner)
}

// Those whose company isn't in the table are left out, but their progress is kept.
pub fn Roster.of_companies(self, companies: [Name]) -> List<Learner> {
  @learners.values().filter(learner => companies.any(company => company.same_as(learner.company)))
}
