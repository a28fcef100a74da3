import icons { Icon }
import site
import ./state/drill
import ./state/people
import ./views/shift { ShiftScreen }
import ./views/welcome { Welcome }

const config = site.Config { base: "./" }

view Page() {
  <div class="shell">
    <header>
      <a class="brand" href="./"><Icon name={icons.signpost}/>"Unlearning the Old Names"</a>
    </header>
    <main>
      if drill.shift is some(shift) and drill.course is some(course) {
        <ShiftScreen shift={shift} course={course}/>
      } else if people.current is some(learner) {
        <button on.click={drill.start(:steady)}>"Start a shift"</button>
        <h1>"{learner.name.text}, formerly of {learner.company.text}"</h1>
        <button on.click={people.leave()}>"Switch person"</button>
      } else {
        <Welcome/>
      }
    </main>
  </div>
}
