// Where a manager pastes the table. The drill keeps its old one until the new one is put to use.
import icons { Icon }
import time { Date }
import uploads
import extra/code_view { CodeField, Mark }
import widgets/dialog
import widgets/toasts
import ../rules/headcount
import ../rules/plan { Plan }
import ../rules/report { Report }
import ../state/changeover
import ../state/people
import ../state/sharing
import ./findings { Findings, RowsAsRead }

pub view TableEditor() {
  <header>
    <hgroup>
      <h1>"The old-to-new table"</h1>
      <p>"Paste it from a spreadsheet, a CSV file or a wiki. It stays in this browser."</p>
    </hgroup>
    <button disabled={changeover.has_edits} on.click={sharing.copy_link()}>
      <Icon name={icons.link}/>"Copy a link for the team"
    </button>
  </header>
  <Editor key={changeover.plan}/>
}

view Editor() {
  var draft = changeover.edited.table
  var cutover = changeover.edited.cutover
  live plan = Plan { table: @draft, cutover: @cutover }
  live report = Report(@draft)
  live is_edited = @plan != changeover.plan

  task keep_draft {
    restart on @plan

    changeover.keep_edits(@plan)
  }

  fn discard_edits() {
    @draft = changeover.text
    @cutover = changeover.cutover
  }

  action replace_draft(text: Text) {
    restart if running

    if @draft != changeover.text and not @draft.is_blank() and @draft != changeover.sample {
      is_sure = await dialog.confirm(
        "Replace your edits?",
        detail: "They aren't in use yet, so they'd be lost.",
        accept: "Replace them",
        is_destructive: true,
      )
      if not is_sure { return }
    }

    @draft = text
    if text == "" { Window.focus("table") }
  }

  action open_file(file: File) {
    restart if running

    text = await Files.read_text(file) else {
      toasts.show(
        "That file isn't UTF-8 text. Try copying its cells and pasting them.",
        kind: :error,
      )
      return
    }

    // A text field has only one kind of line break, and the report's lines have to match its own.
    replace_draft(text.replace("\r\n", "\n").replace("\r", "\n"))
  }

  fn go_to(line: Int) {
    lines_above = @draft.split('\n').list()[..line - 1]
    Window.focus("table")
    Window.place_caret("table", lines_above.map(above => "{above}\n").join(""))
  }

  <section class="stack">
    <CutoverField cutover={edit @cutover}/>
    <div class="row">
      <button
        class="primary"
        disabled={not @is_edited or not @report.is_usable()}
        on.click={changeover.replace(@plan, was_typed: true)}
      >
        "Use this table"
      </button>
      <span class="status" class.warning={@is_edited} class.success={not @is_edited}>
        if @is_edited {
          "Not in use yet"
        } else if changeover.is_sample {
          "The sample is in use"
        } else {
          "In use"
        }
      </span>
      <div class="row end tools">
        if @is_edited {
          <button class="ghost" on.click={discard_edits()}>"Discard edits"</button>
        }
        <button
          class="ghost"
          disabled={@draft == changeover.sample}
          on.click={replace_draft(changeover.sample)}
        >
          "Load the sample"
        </button>
        <button class="ghost" on.click={replace_draft("")}>"Clear"</button>
        <uploads.FileButton
          accept=".csv,.tsv,.txt,.md"
          multiple={false}
          on.files={for file in value { open_file(file) }}
        >
          <Icon name={icons.file_up}/>"Open a file"
        </uploads.FileButton>
      </div>
    </div>
    if @report.is_usable() { <DropWarnings report={@report}/> }
    <CodeField
      id="table"
      aria-label="Table"
      value={edit @draft}
      marks={marks_for(@report, @draft)}
    />
  </section>
  <div class="advice">
    <Findings report={@report} on.go_to={go_to(value)}/>
    <Guide/>
  </div>
  if not @report.drilled.is_empty() { <RowsAsRead rows={@report.drilled}/> }
}

view CutoverField(edit cutover: Date?) {
  <div class="row cutover-field">
    <label>"Cutover date" <input type="date" max="9999-12-31" value={edit @cutover}/></label>
    if @cutover is not none {
      <button class="ghost" on.click={@cutover = none}>"Clear the date"</button>
    }
    <small class="muted">
      "The old queues close as that day begins. “Use this table” puts it to use."
    </small>
  </div>
}

view DropWarnings(report: Report) {
  live warnings =
    headcount.dropped(people.counted, changeover.companies_in_table, report.companies_in_table)

  if not @warnings.is_empty() {
    <div class="dropped alert warning" role="status">
      <div>
        for warning in @warnings key warning.company.key {
          company = warning.company.text
          <p>
            "{company} isn't in this table, so {warning.people.with_noun("person", "people")} "
            "from {company} would no longer be counted."
          </p>
        }
      </div>
    </div>
  }
}

fn marks_for(report: Report, text: Str) -> List<Mark> {
  lines = text.lines()
  report.problems.filter_map(problem => {
    line = try lines.get(problem.line - 1)
    Mark { line: problem.line, start: 0, end: line.size }
  })
}

view Guide() {
  <section class="guide">
    <h2>"The columns"</h2>
    <dl>
      <dt>"Company"</dt>
      <dd>"Whose name it was, or “Both”."</dd>
      <dt>"Old name"</dt>
      <dd>"The system or queue as that company knew it."</dd>
      <dt>"New name"</dt>
      <dd>"Where its tickets go now."</dd>
      <dt>"When"</dt>
      <dd>
        "For a name that split, give each branch a row and a condition. One may say “otherwise”."
      </dd>
      <dt>"Examples"</dt>
      <dd>
        "Subjects for tickets, with semicolons between them. Without any, a ticket mentions the old name."
      </dd>
    </dl>
  </section>
}
