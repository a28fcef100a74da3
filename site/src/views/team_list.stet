// Where a manager pastes the team list, so that those who have sent no file are on Team too.
import extra/code_view { CodeField }
import widgets/toasts
import ../rules/team_list
import ../state/changeover
import ../state/saved_roster { NoRoom }

pub view TeamListForm() {
  var text = ""
  live list = team_list.read(@text, changeover.companies_in_table)

  fn add() {
    added = saved_roster.add_listed(@list.people) catch NoRoom(_) {
      return toasts.show("Nobody is added, as this browser has no room to save them.", kind: :error)
    }

    if added == 0 { return toasts.show("They're all here already.") }
    toasts.show("{added.with_noun("person is", "people are")} added.", kind: :success)
  }

  <section class="team-list stack">
    <hgroup>
      <h2>"Who's expected"</h2>
      <p>
        "Paste a name and a company on each line, from a spreadsheet or as CSV. Anyone who isn't "
        "here yet is added with no progress. The list stays out of the link."
      </p>
    </hgroup>
    <CodeField aria-label="Team list" value={edit @text}/>
    <div class="row">
      <button disabled={@list.people.is_empty()} on.click={add()}>"Add to the team"</button>
    </div>
    if not @list.skipped.is_empty() {
      <ul>
        for skipped in @list.skipped {
          <li><b>"Line {skipped.line} is skipped. "</b>{skipped.reason}</li>
        }
      </ul>
    }
  </section>
}
