// The first screen, where a technician says who they are and where they used to work.
import avatar { Avatar }
import icons { Icon }
import ../rules/course { Course }
import ../rules/learner { longest_name }
import ../rules/memory { HabitStep, LessonStep }
import ../rules/names { Name, without_repeats }
import ../state/changeover
import ../state/people
import ./labels { NewName, OldName }

pub view Welcome() {
  <section class="hero">
    <div>
      <h1>"Your fingers still know " <em>"the old names."</em></h1>
      <p>
        "Two help desks have become one. Route a few made-up tickets, and find out which new names "
        "you haven't learned yet, and which ones you know until the old habit gets there first."
      </p>
    </div>
    <Illustration/>
  </section>
  <ChooseCompany/>
  <TwoMistakes/>
}

view Illustration() {
  <div class="illustration" aria-hidden="true">
    <div class="paper">
      <small>"TICKET 4821"</small>
      <strong>"My inbox stopped syncing"</strong>
      <div class="relabeled">
        <del><OldName name={Name("Email")}/></del>
        <Icon name={icons.arrow_right}/>
        <NewName name={Name("Collaboration")}/>
      </div>
      <span class="stamp tone-habit">"Old habit"</span>
    </div>
  </div>
}

view ChooseCompany() {
  var name = ""

  <section class="choose">
    if not people.with_desk.is_empty() { <Returning/> }
    <header>
      <h2>"Where did you work before the merger?"</h2>
      <label>
        "Your full name"
        <input value={edit @name} placeholder="Guest" maxlength={longest_name} autocomplete="name"/>
      </label>
    </header>
    <div class="companies">
      for company in changeover.offered_companies key company.key {
        <Company company={company} on.choose={people.join(@name, company)}/>
      }
    </div>
    if changeover.is_sample {
      <p class="muted">
        "These two companies are made up. Managing a real merger? "
        <a href="?show=table">"Paste in your own table."</a>
      </p>
    }
  </section>
}

view Returning() {
  <div class="returning">
    <h2>"Welcome back"</h2>
    for learner in people.with_desk key learner.id() {
      <button
        aria-label="Carry on as {learner.name.text} from {learner.company.text}"
        on.click={people.choose(learner)}
      >
        <Avatar name={learner.name.text}/>
        {learner.name.text}
        <small>{learner.company.text}</small>
      </button>
    }
  </div>
}

view Company(company: Name, on.choose) {
  live routes = Course(changeover.audited, company).routes
  live old_names = without_repeats(@routes.map(route => route.old_name))

  <button class="plain company" aria-label="I worked at {company.text}" on.click={on.choose()}>
    <strong>{company.text} <Icon name={icons.arrow_right}/></strong>
    <span class="old-names">
      for name in @old_names[..min(@old_names.size, 5)] key name.key { <OldName name={name}/> }
    </span>
    <small>"{@old_names.size.with_noun("old name", "old names")} in the table"</small>
  </button>
}

view TwoMistakes() {
  <section class="mistakes">
    <div class="tone-habit">
      <h3><Icon name={icons.history}/>"An old habit"</h3>
      <p>
        "You gave the answer that used to be right. Habits return when you're rushed or rusty, so "
        "it's retested against a shrinking clock, after longer and longer gaps."
      </p>
      <ol>
        for step in HabitStep.all {
          <li>{step.label} <small>"{step.time_limit} clock"</small></li>
        }
      </ol>
    </div>
    <div class="tone-unknown">
      <h3><Icon name={icons.book_open}/>"Not learned yet"</h3>
      <p>
        "You gave an answer that was never right, or said that you didn't know. There's nothing to "
        "unlearn, so the name comes back sooner, and you can take your time."
      </p>
      <ol>
        for step in LessonStep.all { <li>{step.label} <small>"no clock"</small></li> }
      </ol>
    </div>
  </section>
}
