// Earlier versions told curly quotes from straight ones, and took "TBD" for a condition. So what
// they saved may be filed under keys that no row or company has now. All progress that's read, from
// the browser or from a file, comes through here.
import ./learner { Learner }
import ./memory { Memory }
import ./merging { merged }
import ./names { Name, as_it_reads, is_placeholder_key }
import ./rows { IdParts }

pub fn refiled(saved: Learner) -> Learner {
  var memories = Map<Text, Memory>()
  for old_id, memory in saved.memories {
    id = refiled_id(old_id)
    memories[id] = if memories.get(id) is some(twin) { merged(twin, memory) } else { memory }
  }

  Learner { ..saved, name: Name(saved.name.text), company: Name(saved.company.text), memories }
}

fn refiled_id(old_id: Str) -> Text {
  // Only a file that was edited by hand has an id of another form, and no row looks for that.
  saved = IdParts.read(old_id) else return old_id
  var parts = IdParts {
    old_name: as_it_reads(saved.old_name),
    condition: as_it_reads(saved.condition),
    new_name: as_it_reads(saved.new_name),
  }

  if parts.phrase() is some(key) and is_placeholder_key(key) { parts.drop_condition() }
  parts.id()
}
