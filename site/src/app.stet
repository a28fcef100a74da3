import icons { Icon }
import locale
import router
import site
import widgets/dialog
import widgets/toasts
import ./rules/learner { Learner }
import ./rules/plan { Plan }
import ./rules/roster { Roster }
import ./rules/shift as shift_rules { Shift }
import ./rules/spreadsheet
import ./state/changeover
import ./state/drill
import ./state/people
import ./state/progress_files
import ./state/saved_roster
import ./state/sharing
import ./state/spreadsheet_file
import ./views/desk { Desk }
import ./views/editor { TableEditor }
import ./views/map { NameMap }
import ./views/shift { ShiftScreen }
import ./views/team { Team }
import ./views/welcome { Welcome }

const config = site.Config { base: "./" }

// Whichever handler or task records an answer, it does so just as a shift judged it.
claim before Learner.record(_, route, verdict, was_timed, _) {
  any Shift.answer returned some(outcome) {
    outcome.ticket.route == route and outcome.verdict == verdict and outcome.was_timed == was_timed
  }
}

// A Guest's progress never leaves this browser in a file, and never comes into it from one.
claim before progress_files.download(learner) { not learner.is_guest() }
claim before spreadsheet_file.save(_, text) { spreadsheet.write returned text }
claim never uses Files.download except [progress_files.download, spreadsheet_file.save]
claim before saved_roster.take_in(learner) { not learner.is_guest() }
claim never uses Roster.take_in except [saved_roster.take_in, Roster.read]

// Progress is only said to be added once the browser has saved it.
claim before progress_files.say_added(learner) { saved_roster.take_in(learner) returned _ }

table Screen | label: Str     | icon: icons.Drawing {
  drill      | "Drill"        | icons.ticket
  map        | "What changed" | icons.split
  table      | "Table"        | icons.table_2
  team       | "Team"         | icons.users
}

// The screen is named in the query and not the path, so that any static host can serve the page.
live screen_shown = Screen.from_name(router.query("show") else "") else :drill

view Home() at "/" { <Frame show={@screen_shown}/> }

// A host may also serve it as index.html.
view Elsewhere() at else { <Frame show={@screen_shown}/> }

view Frame(show: Screen) {
  // A clock mustn't run on a screen that isn't showing.
  task pause_drill {
    run while show != :drill

    drill.pause()
  }

  <title>"{show.label} · Unlearning the Old Names"</title>
  <div class="shell">
    <header>
      <a class="brand" href="./"><Icon name={icons.signpost}/>"Unlearning the Old Names"</a>
      <nav>
        for screen in Screen.all {
          <a href="?show={screen.name}" aria-current={if screen == show { "page" }}>
            <Icon name={screen.icon}/>{screen.label}
          </a>
        }
      </nav>
    </header>
    <main>
      match show {
        :drill => <Drill/>
        :map => <NameMap/>
        :table => <TableEditor/>
        :team => <Team/>
      }
    </main>
  </div>
  if sharing.offered is some(plan) { <OfferedTable plan={plan}/> }
  <dialog.ConfirmDialog/>
  <toasts.ToastList/>
}

view Drill() {
  // On a phone, the button that was pressed may be a long way down the page.
  task start_at_top {
    restart on people.current?.id(), drill.shift?.stage

    Window.scroll("html", 0, 0)
  }

  if people.current is some(learner) and drill.course is some(course) {
    if drill.shift is some(shift) {
      <ShiftScreen shift={shift} course={course}/>
    } else {
      <Desk learner={learner} course={course}/>
    }
  } else {
    <Welcome/>
  }
}

// This can't be a `dialog.confirm`, which takes the arrival of a link in an open tab for Back, and
// declines.
view OfferedTable(plan: Plan) {
  <dialog.AlertDialog
    class="confirm"
    aria-labelledby="offer"
    on.close={sharing.answer_offer(false)}
  >
    <h2 id="offer">"Use the table from this link?"</h2>
    <p>"It replaces the one in this browser. Progress is kept for the rows that are the same."</p>
    if plan.cutover is some(date) {
      <p>"Its cutover date is {locale.date(date, :long)}."</p>
    } else if changeover.cutover is not none {
      <p>"It has no cutover date, so yours would be cleared."</p>
    }
    <div class="confirm-buttons">
      <button on.click={sharing.answer_offer(false)}>"Keep mine"</button>
      <button class="primary" on.click={sharing.answer_offer(true)}>"Use the link's table"</button>
    </div>
  </dialog.AlertDialog>
}
