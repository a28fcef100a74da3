// How a shift went.
import ../rules/shift { Outcome, Shift }
import ../rules/verdict { Verdict }
import ../state/drill
import ./labels { Route }
import ./ticket { verdict_label }

pub view Summary(shift: Shift) {
  <div class="paper summary">
    <header>
      <h1>"{shift.count(:right)} of {shift.outcomes.size} routed"</h1>
      <button class="primary" autofocus on.click={drill.close()}>"Back to my desk"</button>
    </header>
    <p class="muted">{advice(shift)}</p>
    <dl>
      for verdict in Verdict.all {
        <div class="tone-{verdict.name}">
          <dt>{verdict_label(verdict)}</dt>
          <dd>{shift.count(verdict)}</dd>
        </div>
      }
    </dl>
    <ul>
      for i, outcome in shift.outcomes key i {
        if outcome.verdict != :right { <Mistake outcome={outcome}/> }
      }
    </ul>
  </div>
}

view Mistake(outcome: Outcome) {
  <li class="tone-{outcome.verdict.name}">
    <Route route={outcome.ticket.route}/>
    <span class="given">
      match outcome.answer {
        :queue(name) => "You said {name.text}"
        :dont_know => "You didn't know"
        :out_of_time => "Time ran out"
      }
    </span>
  </li>
}

fn advice(shift: Shift) -> Text {
  match (shift.count(:habit) > 0, shift.count(:unknown) > 0) {
    (true, true) =>
      "Some of it was habit, and some was new to you. Each will come back its own way."
    (true, false) =>
      "Every wrong answer was one that used to be right. That's habit, not ignorance."
    (false, true) => "No old habits showed. The names that you missed will come back soon."
    (false, false) => "No old habits showed, and no answer was wrong."
  }
}
