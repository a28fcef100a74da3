// The order of Team's people until someone sorts them, which is always their order in the
// spreadsheet.
import locale
import ../rules/team { Person }

// Each is named as its field of Person is.
type SortKey = status | name

const starting_order: List<SortKey> = [:status, :name]

// This is the order as a data table takes it.
pub const default_sort = starting_order.map(key => key.name).join(",")

// Sorts are stable, so the key that counts most goes last.
pub fn sorted(take people: List<Person>) -> List<Person> {
  for key in reverse starting_order {
    match key {
      :status => people.sort_by(person => Int(person.status))
      :name => locale.sort_by(edit people, person => person.name)
    }
  }

  people
}
