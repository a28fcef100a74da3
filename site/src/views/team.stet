// The manager's view of everyone's progress.
import avatar { Avatar }
import icons { Icon }
import uploads
import extra/data_table
import ../rules/names { Name }
import ../rules/team { Person, Trouble }
import ../state/changeover
import ../state/people
import ../state/progress_files
import ./labels { NewName, OldName }

pub view Team() {
  <header>
    <hgroup>
      <h1>"The team"</h1>
      <p>"A habit needs more drilling. A name that isn't learned needs explaining."</p>
    </hgroup>
    <uploads.FileButton accept=".json" on.files={for file in value { progress_files.add(file) }}>
      <Icon name={icons.file_up}/>"Add progress files"
    </uploads.FileButton>
  </header>
  if people.everyone.is_empty() {
    <div class="empty">
      <h2>"Nobody has drilled this table here yet"</h2>
      <p>
        "Each technician appears once they've picked a company in "
        <a href="?show=drill">"the drill"</a> ". "
        "Those at other computers can download their progress, for you to add here."
      </p>
    </div>
  } else {
    <People rows={people.everyone.map(learner => team.person(changeover.audited, learner))}/>
    <Troubles rows={team.troubles(changeover.audited, people.everyone)}/>
  }
}

view People(rows: List<Person>) {
  live columns = [
    data_table.column("name", "Technician"),
    data_table.column("company", "Formerly of"),
    data_table.column("habits", "Old habits"),
    data_table.column("unknowns", "Not learned yet"),
    data_table.column("settled", "Settled"),
    data_table.actions_column("Remove"),
  ]
  live table =
    data_table.table(rows, row => row.id, @columns, default_sort: "name", is_paged: false)

  <section class="people stack">
    <h2>"People"</h2>
    <data_table.Table table={@table} label="People">
      view cell(person, field) {
        match field {
          "name" => <span class="person"><Avatar name={person.name}/><b>{person.name}</b></span>
          "company" | "habits" | "unknowns" => "{@table.cell_text(person, field)}"
          "settled" => "{person.settled} of {person.routes}"
          else => <RemoveButton person={person}/>
        }
      }
    </data_table.Table>
  </section>
}

view RemoveButton(person: Person) {
  <button
    class="ghost icon"
    aria-label="Remove {person.name} of {person.company}"
    on.click={people.ask_to_remove(person.id, person.name)}
  >
    <Icon name={icons.user_x}/>
  </button>
}

view Troubles(rows: List<Trouble>) {
  live most = rows.map(row => max(row.habits, row.unknowns)).max() else 1
  live columns = [
    data_table.column("old_name", "Name", width: 520),
    data_table.column("company", "For people from", width: 150),
    data_table.column("habits", "Have the old habit", width: 170),
    data_table.column("unknowns", "Haven't learned it", width: 170),
  ]
  live table = data_table.table(rows, row => "{row.line} {row.company}", @columns, is_paged: false)

  <section class="troubles stack">
    <h2>"The names that give trouble"</h2>
    <data_table.Table
      table={@table}
      label="Names that give trouble"
      empty="No name is giving trouble just now."
    >
      view cell(trouble, field) {
        match field {
          "old_name" => <TroubledName trouble={trouble}/>
          "habits" => <span class="tone-habit"><Meter count={trouble.habits} most={@most}/></span>
          "unknowns" => <span class="tone-unknown">
            <Meter count={trouble.unknowns} most={@most}/>
          </span>
          else => "{trouble.company}"
        }
      }
    </data_table.Table>
  </section>
}

view TroubledName(trouble: Trouble) {
  <span class="names">
    <OldName name={Name(trouble.old_name)}/>
    " → "
    <NewName name={Name(trouble.new_name)}/>
    <small class="muted">" {trouble.condition}"</small>
  </span>
}

view Meter(count: Int, most: Int) {
  <span class="meter"><span style.width="{count * 96 / most}px"></span>"{count}"</span>
}
