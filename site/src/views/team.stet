// The manager's view of everyone's progress.
import icons { Icon }
import uploads
import ../rules/spreadsheet
import ../rules/team
import ../state/changeover
import ../state/clock
import ../state/people
import ../state/progress_files
import ../state/spreadsheet_file
import ./overview { Overview }
import ./people_table { PeopleTable }
import ./refused_files { RefusedFiles }
import ./team_list { TeamListForm }
import ./troubles { Troubles }

pub view Team() {
  live timer = clock.ticking()
  live members = team.members(changeover.audited, people.counted)
  live rows = @members.map(member => team.person(member, changeover.cutover_at, @timer.now))
  live troubles = team.troubles(changeover.audited, people.with_desk)

  <header>
    <hgroup>
      <h1>"The team"</h1>
      <p>"A habit needs more drilling. A name that isn't learned needs explaining."</p>
    </hgroup>
    <div class="row">
      <uploads.FileButton accept=".json" on.files={for file in value { progress_files.add(file) }}>
        <Icon name={icons.file_up}/>"Add progress files"
      </uploads.FileButton>
      <button
        disabled={spreadsheet.reported(@rows).is_empty()}
        on.click={spreadsheet_file.download(@rows)}
      >
        <Icon name={icons.download}/>"Download as a spreadsheet"
      </button>
    </div>
  </header>
  if not progress_files.refused.is_empty() { <RefusedFiles/> }
  <Overview rows={@rows} now={@timer.now}/>
  if @members.is_empty() {
    <div class="empty">
      <h2>"Nobody has drilled this table here yet"</h2>
      <p>
        "Each technician appears once they've picked a company in "
        <a href="?show=drill">"the drill"</a> ". "
        "Those at other computers can download their progress, for you to add here."
      </p>
    </div>
  } else {
    <PeopleTable rows={@rows}/>
    <Troubles rows={@troubles}/>
  }
  <TeamListForm/>
}
