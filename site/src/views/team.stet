// The manager's view of everyone's progress.
import avatar { Avatar }
import icons { Icon }
import locale
import uploads
import extra/data_table
import ../rules/learner { Learner }
import ../rules/readiness { Status }
import ../rules/rows { Row }
import ../rules/spreadsheet
import ../rules/team { Person, Trouble }
import ../state/changeover
import ../state/clock
import ../state/people
import ../state/progress_files
import ../state/spreadsheet_file
import ./cutover { CutoverDate, StatusBadge }
import ./labels { NewName, OldName }
import ./remove_button { RemoveButton }
import ./team_list { TeamListForm }

pub view Team() {
  live timer = clock.ticking()
  live members = team.members(changeover.audited, people.counted)
  live rows = @members.map(member => team.person(member, changeover.cutover_at, @timer.now))
  live troubles = team.troubles(changeover.audited, people.with_desk)

  <header>
    <hgroup>
      <h1>"The team"</h1>
      <p>"A habit needs more drilling. A name that isn't learned needs explaining."</p>
    </hgroup>
    <div class="row">
      <uploads.FileButton accept=".json" on.files={for file in value { progress_files.add(file) }}>
        <Icon name={icons.file_up}/>"Add progress files"
      </uploads.FileButton>
      <button
        disabled={spreadsheet.reported(@rows).is_empty()}
        on.click={spreadsheet_file.download(@rows)}
      >
        <Icon name={icons.download}/>"Download as a spreadsheet"
      </button>
    </div>
  </header>
  if not progress_files.refused.is_empty() { <NoRoom/> }
  <Overview rows={@rows} now={@timer.now}/>
  if @members.is_empty() {
    <div class="empty">
      <h2>"Nobody has drilled this table here yet"</h2>
      <p>
        "Each technician appears once they've picked a company in "
        <a href="?show=drill">"the drill"</a> ". "
        "Those at other computers can download their progress, for you to add here."
      </p>
    </div>
  } else {
    <People rows={@rows}/>
    <Troubles rows={@troubles}/>
  }
  <TeamListForm/>
}

view NoRoom() {
  count = progress_files.refused.size

  <section class="no-room" role="alert">
    <h2>"{count.with_noun("file was", "files were")} refused"</h2>
    <p>
      "This browser had no room to save {if count == 1 { "it" } else { "them" }}, so nothing changed. Removing people makes room."
    </p>
    <ul>
      for i, refused in progress_files.refused key i {
        <li><b>{refused.file}</b>" ({refused.person})"</li>
      }
    </ul>
    <button on.click={progress_files.dismiss_refused()}>"Dismiss"</button>
  </section>
}

view Overview(rows: List<Person>, now: Moment) {
  ready = rows.count(person => person.status == :ready)
  kept_out = changeover.audited.lines_kept_out()

  <section class="overview stack" aria-label="Readiness">
    if not rows.is_empty() {
      <h2>"{ready} of {rows.size} {if ready == 1 { "is" } else { "are" }} ready"</h2>
      <ul>
        for status in Status.all if status != :ready {
          <li>
            <b>{rows.count(person => person.status == status)}</b>" "<StatusBadge status={status}/>
          </li>
        }
      </ul>
    }
    <CutoverDate now={now}/>
    if changeover.cutover is none {
      <p class="muted">
        "There's no cutover date. " <a href="?show=table">"Set one under Table."</a>
      </p>
    }
    if kept_out > 0 {
      <p class="kept-out">
        "{kept_out.with_noun("line is", "lines are")} kept out of the drill, and not counted here. "
        <a href="?show=table">"See why."</a>
      </p>
    }
    if not people.not_counted.is_empty() { <NotCounted learners={by_name(people.not_counted)}/> }
  </section>
}

view NotCounted(learners: List<Learner>) {
  <div class="not-counted">
    <h3>"{learners.size.with_noun("person is", "people are")} not counted"</h3>
    <p>
      "Their company isn't in the table. Their progress is kept, and counts again once "
      <a href="?show=table">"the table"</a> " has the company as it's spelled here."
    </p>
    <ul>
      for learner in learners key learner.id() {
        <li>
          <span><b>{learner.name.text}</b>" from {learner.company.text}"</span>
          <RemoveButton id={learner.id()} name={learner.name.text} company={learner.company.text}/>
        </li>
      }
    </ul>
  </div>
}

fn by_name(take learners: List<Learner>) -> List<Learner> {
  locale.sort_by(edit learners, learner => learner.name.text)
  learners
}

view People(rows: List<Person>) {
  live columns = [
    data_table.column("name", "Technician", width: 172, cell_class: "wrap"),
    data_table.column("company", "Formerly of", width: 100, cell_class: "wrap"),
    data_table.column("status", "Status", width: 112),
    data_table.column("forecast", "Forecast", width: 120, cell_class: "wrap"),
    data_table.column("last_answer", "Last answer", width: 120, cell_class: "wrap"),
    data_table.column("habits", "Old habits", width: 82),
    data_table.column("unknowns", "Not learned yet", width: 92),
    data_table.column("settled", "Settled", width: 92, cell_class: "wrap"),
    data_table.column("clock_tested", "Clock-tested", width: 92, cell_class: "wrap"),
    data_table.actions_column("Remove"),
  ]
  live table =
    data_table.table(rows, row => row.id, @columns, default_sort: "status,name", is_paged: false)

  <section class="people stack">
    <h2>"People"</h2>
    if rows.any(person => person.is_guest) {
      <p class="muted">
        "Guests are left out of the spreadsheet. "
        "They can give a name at their desk, under “Download my progress”."
      </p>
    }
    <data_table.Table table={@table} label="People">
      view cell(person, field) {
        match field {
          "name" => <span class="person"><Avatar name={person.name}/><b>{person.name}</b></span>
          "company" | "habits" | "unknowns" => "{@table.cell_text(person, field)}"
          "settled" => "{person.settled} of {person.routes}"
          "clock_tested" => "{person.clock_tested} of {person.routes}"
          "status" => <StatusBadge status={person.status}/>
          "forecast" => <When
            moment={person.forecast}
            otherwise={if person.routes == 0 { "Nothing to drill" } else { "" }}
          />
          "last_answer" => <When moment={person.last_answer} otherwise="None yet"/>
          else => <RemoveButton id={person.id} name={person.name} company={person.company}/>
        }
      }
    </data_table.Table>
  </section>
}

view When(moment: Moment?, otherwise: Str) {
  if moment is some(known) {
    <span class="when">
      <span>"{locale.moment_date(known)},"</span>" "<span>{locale.moment_time(known)}</span>
    </span>
  } else {
    <span class="muted">{otherwise}</span>
  }
}

view Troubles(rows: List<Trouble>) {
  live most = rows.map(row => max(row.habits, row.unknowns)).max() else 1
  live columns = [
    data_table.column("route.old_name.text", "Name", width: 520),
    data_table.column("company.text", "For people from", width: 150),
    data_table.column("habits", "Have the old habit", width: 170),
    data_table.column("unknowns", "Haven't learned it", width: 170),
  ]
  live table =
    data_table.table(rows, row => "{row.route.line} {row.company.text}", @columns, is_paged: false)

  <section class="troubles stack">
    <h2>"The names that give trouble"</h2>
    <data_table.Table
      table={@table}
      label="Names that give trouble"
      empty="No name is giving trouble just now."
    >
      view cell(trouble, field) {
        match field {
          "route.old_name.text" => <TroubledName route={trouble.route}/>
          "habits" => <span class="tone-habit"><Meter count={trouble.habits} most={@most}/></span>
          "unknowns" => <span class="tone-unknown">
            <Meter count={trouble.unknowns} most={@most}/>
          </span>
          else => "{@table.cell_text(trouble, field)}"
        }
      }
    </data_table.Table>
  </section>
}

view TroubledName(route: Row) {
  <span class="names">
    <OldName name={route.old_name}/>
    " → "
    <NewName name={route.new_name}/>
    <small class="muted">" {route.condition.text()}"</small>
  </span>
}

view Meter(count: Int, most: Int) {
  <span class="meter"><span style.width="{count * 96 / most}px"></span>"{count}"</span>
}
