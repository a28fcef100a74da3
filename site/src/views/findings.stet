// What the page made of a pasted table.
import locale
import extra/data_table
import ../rules/report { ReadRow, Report }

pub view Findings(report: Report, on.go_to: Int) {
  companies = report.offered_companies.map(company => company.text)

  <section class="findings">
    if report.is_usable() {
      <h2>
        "{report.drilled.size.with_noun("row", "rows")} to drill, for {locale.list(companies)}"
      </h2>
    } else {
      <h2>"Nothing to drill yet"</h2>
      <p>"At least one row needs a company's name, an old name and a new one."</p>
    }
    if companies.size > 2 {
      <p class="alert warning">"That's {companies.size} companies. Is one of them misspelled?"</p>
    }
    if not report.problems.is_empty() {
      <p class="kept-out">
        "{report.problems.size.with_noun("line is", "lines are")} kept out of the drill."
      </p>
      <ul>
        for problem in report.problems {
          <Finding
            line={problem.line}
            label={if problem.is_contradiction { "Contradiction" } else { "Unreadable" }}
            message={problem.message}
            on.go_to={on.go_to(problem.line)}
          />
        }
      </ul>
    } else if report.is_usable() {
      <p class="success">"No row contradicts another."</p>
    }
    if not report.doubts.is_empty() {
      <ul class="doubts">
        for i, doubt in report.doubts key i {
          <Finding
            line={doubt.line}
            label="Check this"
            message={doubt.message}
            on.go_to={on.go_to(doubt.line)}
          />
        }
      </ul>
    }
  </section>
}

view Finding(line: Int, label: Str, message: Str, on.go_to) {
  <li>
    <button class="link" on.click={on.go_to()}>"Line {line}"</button>
    <span><b>"{label}. "</b>{message}</span>
  </li>
}

pub view RowsAsRead(rows: List<ReadRow>) {
  live columns = [
    data_table.column("line", "Line"),
    data_table.column("company", "Company"),
    data_table.column("old_name", "Old name"),
    data_table.column("new_name", "New name"),
    data_table.column("condition", "When", cell_class: "wrap"),
    data_table.column("examples", "Examples"),
  ]
  live table = data_table.table(rows, row => "{row.line}", @columns)

  <section class="stack">
    <div class="row">
      <h2>"The rows to drill, as they were read"</h2>
      <div class="end"><data_table.Search table={@table}/></div>
    </div>
    <data_table.Table table={@table} label="Rows to drill"/>
    <data_table.Footer table={@table}/>
  </section>
}
