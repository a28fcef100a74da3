import icons { Icon }
import site
import ./state/drill
import ./state/people
import ./views/desk { Desk }
import ./views/shift { ShiftScreen }
import ./views/welcome { Welcome }

const config = site.Config { base: "./" }

view Page() {
  <div class="shell">
    <header>
      <a class="brand" href="./"><Icon name={icons.signpost}/>"Unlearning the Old Names"</a>
    </header>
    <main><Drill/></main>
  </div>
}

view Drill() {
  if people.current is some(learner) and drill.course is some(course) {
    if drill.shift is some(shift) {
      <ShiftScreen shift={shift} course={course}/>
    } else {
      <Desk learner={learner} course={course}/>
    }
  } else {
    <Welcome/>
  }
}
