// Which technicians have a desk, which are counted on Team, and who is at this tab.
import storage
import ../rules/headcount
import ../rules/learner { Learner }
import ../rules/names { Name }
import ./changeover
import ./saved_roster

// A help desk's computers are often shared, so each visit begins by asking who's there.
live chosen_id = storage.slot("learner", "", area: :session)

// Their company is offered in the drill.
pub live with_desk = saved_roster.value.of_companies(changeover.offered_companies)
pub live current: Learner? = @with_desk.first_where(learner => learner.id() == @chosen_id.value)

// Someone whose company has nothing to drill has no desk, but their manager still has to see them.
pub live counted = headcount.counted(saved_roster.value, changeover.companies_in_table)
pub live not_counted = headcount.not_counted(saved_roster.value, changeover.companies_in_table)

pub fn join(typed_name: Str, company: Name) {
  typed = Name(typed_name)
  name = if typed.key == "" { Name("Guest") } else { typed }
  @chosen_id.set(saved_roster.join(name, company))
}

// The Guest stays at their desk, under the new name.
pub fn name_guest(guest_id: Str, name: Name) -> Learner {
  named = saved_roster.name_guest(guest_id, name)
  choose(named)
  named
}

pub fn choose(learner: Learner) { @chosen_id.set(learner.id()) }

pub fn leave() { @chosen_id.set("") }
