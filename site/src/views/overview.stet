// How many of the team are ready, and who and what are left out of that count.
import locale
import ../rules/learner { Learner }
import ../rules/readiness { Status }
import ../rules/team { Person }
import ../state/changeover
import ../state/people
import ./cutover { CutoverDate, StatusBadge }
import ./remove_button { RemoveButton }

pub view Overview(rows: List<Person>, now: Moment) {
  ready = rows.count(person => person.status == :ready)
  kept_out = changeover.audited.lines_kept_out()

  <section class="overview stack" aria-label="Readiness">
    if not rows.is_empty() {
      <h2>"{ready} of {rows.size} {if ready == 1 { "is" } else { "are" }} ready"</h2>
      <ul>
        for status in Status.all if status != :ready {
          <li>
            <b>{rows.count(person => person.status == status)}</b>" "<StatusBadge status={status}/>
          </li>
        }
      </ul>
    }
    <CutoverDate now={now}/>
    if changeover.cutover is none {
      <p class="muted">
        "There's no cutover date. " <a href="?show=table">"Set one under Table."</a>
      </p>
    }
    if kept_out > 0 {
      <p class="kept-out">
        "{kept_out.with_noun("line is", "lines are")} kept out of the drill, and not counted here. "
        <a href="?show=table">"See why."</a>
      </p>
    }
    if not people.not_counted.is_empty() { <NotCounted learners={by_name(people.not_counted)}/> }
  </section>
}

view NotCounted(learners: List<Learner>) {
  <div class="not-counted">
    <h3>"{learners.size.with_noun("person is", "people are")} not counted"</h3>
    <p>
      "Their company isn't in the table. Their progress is kept, and counts again once "
      <a href="?show=table">"the table"</a> " has the company as it's spelled here."
    </p>
    <ul>
      for learner in learners key learner.id() {
        <li>
          <span><b>{learner.name.text}</b>" from {learner.company.text}"</span>
          <RemoveButton id={learner.id()} name={learner.name.text} company={learner.company.text}/>
        </li>
      }
    </ul>
  </div>
}

fn by_name(take learners: List<Learner>) -> List<Learner> {
  locale.sort_by(edit learners, learner => learner.name.text)
  learners
}
