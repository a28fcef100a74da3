// A technician's own screen between shifts: what's waiting, and how they stand.
import icons { Icon }
import ../rules/course { Course }
import ../rules/dealer
import ../rules/learner { Learner }
import ../rules/progress { Progress, Waiting }
import ../rules/readiness { Readiness }
import ../rules/waits
import ../state/changeover
import ../state/clock
import ../state/drill
import ../state/people
import ../state/saved_roster
import ./cutover { OwnReadiness }
import ./download { DownloadButton }
import ./ladders { Ladders }
import ./standings { Standings }

pub view Desk(learner: Learner, course: Course) {
  live timer = clock.ticking()
  live now = @timer.now
  live progress = Progress(course, learner)
  live awaiting_rush = @progress.awaiting_rush(@now)

  <header>
    <hgroup>
      <h1>"{learner.name.text}'s desk"</h1>
      <p>
        <span>"Formerly of {course.company.text}"</span>
        " · "
        <a href="?show=map">"Study what changed"</a>
      </p>
    </hgroup>
    <div class="row">
      <DownloadButton learner={learner}/>
      <button on.click={people.leave()}><Icon name={icons.users}/>"Switch person"</button>
    </div>
  </header>
  <OwnReadiness
    readiness={Readiness(@progress, changeover.cutover_at, @now)}
    routes={course.routes.size}
    now={@now}
  />
  <div class="offers">
    <Inbox
      waiting={@progress.waiting(@now)}
      next_in={dealer.next_retest(course, learner).map(due_at => due_at - @now)}
      awaiting_rush={@awaiting_rush}
    />
    <Rush
      learner={learner}
      ready={dealer.ready_routes(course, learner, :rush, [], @now).size}
      is_next={@awaiting_rush > 0}
    />
  </div>
  <Standings progress={@progress}/>
  <Ladders progress={@progress} now={@now}/>
}

view Inbox(waiting: Waiting, next_in: Duration?, awaiting_rush: Int) {
  <section class="paper inbox">
    if waiting.total() > 0 {
      <h2>"{waiting.total().with_noun("ticket is", "tickets are")} waiting"</h2>
    } else if next_in is some(left) {
      <h2>"The next ticket is due in {waits.describe(left)}"</h2>
    } else {
      <h2>"Every name is settled"</h2>
    }
    if waiting.total() > 0 {
      <p>{describe(waiting)}</p>
    } else if awaiting_rush > 0 {
      <p class="rush-next">
        <b>"A rush is next: "</b>
        "{awaiting_rush.with_noun("settled name needs its", "settled names need their")} clock test."
      </p>
    } else if next_in is not none {
      <p>"The wait is part of the test. You can close this page and come back."</p>
    } else {
      <p>"Try a rush now and then, to see whether they hold."</p>
    }
    <button class="primary" disabled={waiting.total() == 0} on.click={drill.start(:steady)}>
      "Start a shift"
    </button>
  </section>
}

fn describe(waiting: Waiting) -> Text {
  var parts = List<Text>()
  if waiting.retests > 0 {
    parts.push(waiting.retests.with_noun("timed retest", "timed retests"))
  }

  if waiting.reviews > 0 { parts.push("{waiting.reviews} to review") }
  if waiting.fresh > 0 { parts.push("{waiting.fresh} new") }
  parts.join(" · ")
}

view Rush(learner: Learner, ready: Int, is_next: Bool) {
  <section class="rush">
    <h2><Icon name={icons.timer}/>"Rush hour"</h2>
    <p>
      "{learner.time_allowed(dealer.rush_limit).seconds()} seconds a ticket, to flush out hidden habits. "
      "It uses names that you've met, apart from habits that are waiting for a retest."
    </p>
    <div class="row">
      <button class.primary={is_next} disabled={ready == 0} on.click={drill.start(:rush)}>
        "Start a rush"
      </button>
      <label>
        <input
          type="checkbox"
          role="switch"
          checked={learner.has_extra_time}
          on.change={saved_roster.set_extra_time(learner.id(), checked)}
        />
        "Double every clock"
      </label>
    </div>
  </section>
}
