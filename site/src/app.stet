import icons { Icon }
import site
import widgets/toasts
import ./state/drill
import ./state/people
import ./views/desk { Desk }
import ./views/editor { TableEditor }
import ./views/map { NameMap }
import ./views/shift { ShiftScreen }
import ./views/welcome { Welcome }

const config = site.Config { base: "./" }

table Screen | label: Str     | icon: icons.Drawing {
  drill      | "Drill"        | icons.ticket
  map        | "What changed" | icons.split
  table      | "Table"        | icons.table_2
}

view Page(show: Screen = :drill) at "/" {
  // A clock mustn't run on a screen that isn't showing.
  task pause_drill {
    run while show != :drill

    drill.pause()
  }

  <title>"{show.label} · Unlearning the Old Names"</title>
  <div class="shell">
    <header>
      <a class="brand" href="./"><Icon name={icons.signpost}/>"Unlearning the Old Names"</a>
      <nav>
        for screen in Screen.all {
          <a href="?show={screen.name}" aria-current={if screen == show { "page" }}>
            <Icon name={screen.icon}/>{screen.label}
          </a>
        }
      </nav>
    </header>
    <main>
      match show {
        :drill => <Drill/>
        :map => <NameMap/>
        :table => <TableEditor/>
      }
    </main>
  </div>
  <toasts.ToastList/>
}

view Drill() {
  if people.current is some(learner) and drill.course is some(course) {
    if drill.shift is some(shift) {
      <ShiftScreen shift={shift} course={course}/>
    } else {
      <Desk learner={learner} course={course}/>
    }
  } else {
    <Welcome/>
  }
}
