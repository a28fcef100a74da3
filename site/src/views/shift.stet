// A shift in progress: the ticket on one side, and the picker or the feedback on the other.
import icons { Icon }
import ../rules/course { Course }
import ../rules/dealer { Question }
import ../rules/families { branches_of }
import ../rules/outlook { outlook }
import ../rules/shift { Outcome, Shift }
import ../rules/verdict { explain }
import ../state/drill
import ../state/late_keys
import ../state/people
import ./diagram { Diagram }
import ./picker { Picker }
import ./summary { Summary }
import ./ticket { TicketCard }

pub view ShiftScreen(shift: Shift, course: Course) {
  <section class="shift">
    if shift.stage is not :over { <Progress shift={shift}/> }
    match shift.stage {
      :asking(question) => <Asking key={shift.outcomes.size} question={question} course={course}/>
      :answered(outcome) => <Answered outcome={outcome} course={course}/>
      :paused => <Paused/>
      :over => <Summary shift={shift}/>
    }
  </section>
}

view Progress(shift: Shift) {
  number = shift.outcomes.size + (if shift.stage is :answered(_) { 0 } else { 1 })

  <header>
    <h1>
      if shift.pace == :rush { "Rush hour" } else { "On shift" } <small>" ticket {number}"</small>
    </h1>
    <div class="punches" aria-hidden="true">
      for i, outcome in shift.outcomes key i { <span class="tone-{outcome.verdict.name}"></span> }
    </div>
    <button class="ghost" on.click={drill.end()}>"End shift"</button>
  </header>
}

view Asking(question: Question, course: Course) {
  <div class="sides">
    <div class="stack">
      if question.time_limit is some(limit) { <Countdown limit={limit}/> }
      <TicketCard ticket={question.ticket} company={course.company}/>
    </div>
    <Picker directory={course.directory()} on.answer={drill.answer(value)}/>
  </div>
}

view Countdown(limit: Duration) {
  <div class="countdown" role="timer" aria-label="Time left">
    <Icon name={icons.timer}/>
    <b>"{drill.seconds_left}s"</b>
    <div class="fuse"><div style.width="{drill.seconds_left * 100 / limit.seconds()}%"></div></div>
  </div>
}

view Answered(outcome: Outcome, course: Course) {
  route = outcome.ticket.route

  <div class="sides">
    <TicketCard ticket={outcome.ticket} company={course.company} verdict={outcome.verdict}/>
    <div class="feedback tone-{outcome.verdict.name}">
      <div id="feedback" class="stack">
        <h2>{headline(outcome)}</h2>
        if outcome.verdict is :habit | :unknown and outcome.answer is :queue(_) {
          <p class="explanation">{explain(course, route, outcome.answer)}</p>
        }
        <Diagram family={branches_of(course, route.old_name)} marked={route.line}/>
        if people.current is some(learner) {
          <p class="outlook muted">{outlook(learner.memory_of(route))}</p>
        }
      </div>
      // Some browsers press a button when Space is let go, however that went down.
      <button
        class="primary"
        autofocus
        aria-describedby="feedback"
        on.keydown={late_keys.hold_back(event)}
        on.keyup.space={late_keys.hold_back(event)}
        on.click={drill.go_on()}
      >
        "Continue" <Icon name={icons.corner_down_left}/>
      </button>
    </div>
  </div>
}

fn headline(outcome: Outcome) -> Text {
  destination = outcome.ticket.route.new_name.text
  match outcome.verdict {
    :right => "Yes, it's {destination}."
    :habit => "It's {destination} now."
    :unknown | :too_slow => "It goes to {destination}."
  }
}

view Paused() {
  <div class="paper paused">
    <h2>"The clock is stopped"</h2>
    <p>"You looked away, so that ticket was put back. It doesn't count for or against you."</p>
    <button class="primary" autofocus on.click={drill.go_on()}>"Carry on"</button>
  </div>
}
