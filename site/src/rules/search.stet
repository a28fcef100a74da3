// Finds names in the directory as someone types.
import text_search
import ./names { Name }

// The first match is the one that Enter picks, so a name that's typed in full has to come first.
pub fn matches(directory: [Name], typed: Str) -> List<Name> {
  query = Name(typed)
  found = directory.filter(name => text_search.contains(name.key, query.key))
  found.sorted_by(name => (not name.same_as(query), not name.key.starts_with(query.key)))
}

test "a whole name comes before one that starts with it, and that before the rest" {
  directory = [Name("Core Net"), Name("Mail"), Name("Net Ops"), Name("Nét"), Name("Net")]
  expect matches(directory, " net").map(name => name.text) == ["Net", "Net Ops", "Core Net", "Nét"]
  expect matches(directory, "").size == 5 and matches(directory, "fax").is_empty()
}

test "a name is found whichever apostrophe the keyboard gives" {
  directory = [Name("CEO’s Office"), Name("Kim's Lab"), Name("Straße")]
  for (typed, position) in [("ceo's", 0), ("Kim’s", 1), ("straß", 2)] {
    expect matches(directory, typed) == [directory[position]]
  }
}
