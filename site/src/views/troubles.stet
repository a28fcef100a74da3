// The names that give trouble, with how many people have each kind.
import extra/data_table
import ../rules/rows { Row }
import ../rules/team { Trouble }
import ./labels { NewName, OldName }

pub view Troubles(rows: List<Trouble>) {
  live most = rows.map(row => max(row.habits, row.unknowns)).max() else 1
  live columns = [
    data_table.column("route.old_name.text", "Name", width: 520),
    data_table.column("company.text", "For people from", width: 150),
    data_table.column("habits", "Have the old habit", width: 170),
    data_table.column("unknowns", "Haven't learned it", width: 170),
  ]
  live table =
    data_table.table(rows, row => "{row.route.line} {row.company.text}", @columns, is_paged: false)

  <section class="troubles stack">
    <h2>"The names that give trouble"</h2>
    <data_table.Table
      table={@table}
      label="Names that give trouble"
      empty="No name is giving trouble just now."
    >
      view cell(trouble, field) {
        match field {
          "route.old_name.text" => <TroubledName route={trouble.route}/>
          "habits" => <span class="tone-habit"><Meter count={trouble.habits} most={@most}/></span>
          "unknowns" => <span class="tone-unknown">
            <Meter count={trouble.unknowns} most={@most}/>
          </span>
          else => "{@table.cell_text(trouble, field)}"
        }
      }
    </data_table.Table>
  </section>
}

view TroubledName(route: Row) {
  <span class="names">
    <OldName name={route.old_name}/>
    " → "
    <NewName name={route.new_name}/>
    <small class="muted">" {route.condition.text()}"</small>
  </span>
}

view Meter(count: Int, most: Int) {
  <span class="meter"><span style.width="{count * 96 / most}px"></span>"{count}"</span>
}
