// Each person whom Team counts, with their status and figures.
import avatar { Avatar }
import locale
import extra/data_table
import ../rules/team { Person }
import ../state/team_order
import ./cutover { StatusBadge }
import ./remove_button { RemoveButton }

pub view PeopleTable(rows: List<Person>) {
  live columns = [
    data_table.column("name", "Technician", width: 172, cell_class: "wrap"),
    data_table.column("company", "Formerly of", width: 100, cell_class: "wrap"),
    data_table.column("status", "Status", width: 112),
    data_table.column("forecast", "Forecast", width: 120, cell_class: "wrap"),
    data_table.column("last_answer", "Last answer", width: 120, cell_class: "wrap"),
    data_table.column("habits", "Old habits", width: 82),
    data_table.column("unknowns", "Not learned yet", width: 92),
    data_table.column("settled", "Settled", width: 92, cell_class: "wrap"),
    data_table.column("clock_tested", "Clock-tested", width: 92, cell_class: "wrap"),
    data_table.actions_column("Remove"),
  ]
  live table = data_table.table(
    rows,
    row => row.id,
    @columns,
    default_sort: team_order.default_sort,
    is_paged: false,
  )

  <section class="people stack">
    <h2>"People"</h2>
    if rows.any(person => person.is_guest) {
      <p class="muted">
        "Guests are left out of the spreadsheet. "
        "They can give a name at their desk, under “Download my progress”."
      </p>
    }
    <data_table.Table table={@table} label="People">
      view cell(person, field) {
        match field {
          "name" => <span class="person"><Avatar name={person.name}/><b>{person.name}</b></span>
          "settled" => "{person.settled} of {person.routes}"
          "clock_tested" => "{person.clock_tested} of {person.routes}"
          "status" => <StatusBadge status={person.status}/>
          "forecast" => <When
            moment={person.forecast}
            otherwise={if person.routes == 0 { "Nothing to drill" } else { "" }}
          />
          "last_answer" => <When moment={person.last_answer} otherwise="None yet"/>
          "actions" => <RemoveButton id={person.id} name={person.name} company={person.company}/>
          else => "{@table.cell_text(person, field)}"
        }
      }
    </data_table.Table>
  </section>
}

view When(moment: Moment?, otherwise: Str) {
  if moment is some(known) {
    <span class="when">
      <span>"{locale.moment_date(known)},"</span>" "<span>{locale.moment_time(known)}</span>
    </span>
  } else {
    <span class="muted">{otherwise}</span>
  }
}
