// Team counts someone exactly if their company is in the table. Those whom it doesn't count are
// listed, and an edit that would add to them brings a warning. Guests are in neither.
import ./learner { Learner }
import ./names { Name }
import ./roster { Roster }

pub fn counted(roster: Roster, in_table: [Name]) -> List<Learner> { roster.of_companies(in_table) }

pub fn not_counted(roster: Roster, in_table: [Name]) -> List<Learner> {
  // Whatever the table, someone with a name is either counted or here, and never both.
  claim every _, learner in roster.learners {
    learner.is_guest() or result.has(learner) != counted(roster, in_table).has(learner)
  }

  claim every learner in result {
    not learner.is_guest() and not in_table.any(company => company.key == learner.company.key)
  }

  roster.learners.values()
    .filter(learner => not learner.is_guest() and not learner.is_from(in_table))
}

// A company that an edit would take out of the table, and how many people it has, Guests aside.
pub data Dropped { company: Name, people: Int }

pub fn dropped(learners: [Learner], in_use: [Name], edited: [Name]) -> List<Dropped> {
  // Nobody with a name drops out unannounced, and no warning is a false alarm.
  claim every learner in learners {
    if not learner.is_guest() and learner.is_from(in_use) and not learner.is_from(edited) {
      result.any(it => it.company.key == learner.company.key)
    }
  }

  claim every warning in result {
    warning.people > 0 and not edited.any(name => name.key == warning.company.key)
  }

  in_use
    .filter(company => not edited.any(name => name.same_as(company)))
    .map(company => Dropped {
      company,
      people: learners.count(
        learner => not learner.is_guest() and learner.company.same_as(company)
      ),
    })
    .filter(warning => warning.people > 0)
}
