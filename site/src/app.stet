import icons { Icon }
import site
import ./state/people
import ./views/welcome { Welcome }

const config = site.Config { base: "./" }

view Page() {
  <div class="shell">
    <header>
      <a class="brand" href="./"><Icon name={icons.signpost}/>"Unlearning the Old Names"</a>
    </header>
    <main>
      if people.current is some(learner) {
        <h1>"{learner.name.text}, formerly of {learner.company.text}"</h1>
        <button on.click={people.leave()}>"Switch person"</button>
      } else {
        <Welcome/>
      }
    </main>
  </div>
}
