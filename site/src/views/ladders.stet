// A learner's habits beside the names that they haven't learned. Only the old names are shown,
// since seeing a new one just before its retest would spoil the gap.
import icons { Icon }
import ../rules/memory { HabitStep, LessonStep }
import ../rules/progress { Progress }
import ../rules/rows { Row }
import ../rules/waits
import ./labels { OldName }

pub view Ladders(progress: Progress, now: Moment) {
  <div class="ladders">
    <Habits progress={progress} now={now}/>
    <Unknowns progress={progress} now={now}/>
  </div>
}

view Habits(progress: Progress, now: Moment) {
  <section class="habits tone-habit">
    <h2><Icon name={icons.history}/>"Old habits"</h2>
    if progress.habits().is_empty() {
      <p>"None just now. They show when you give an answer that used to be right."</p>
    }
    for entry in progress.habits() key entry.route.line {
      habit = entry.memory.habit else continue
      <Rung
        route={entry.route}
        tally={Int(entry.memory.slips).with_noun("slip", "slips")}
        passed={Int(habit.step)}
        steps={HabitStep.all.size}
        left={if entry.memory.is_habit_due(now) { none } else { habit.due_at() - now }}
      />
    }
  </section>
}

view Unknowns(progress: Progress, now: Moment) {
  <section class="unknowns tone-unknown">
    <h2><Icon name={icons.book_open}/>"Not learned yet"</h2>
    if progress.unknowns().is_empty() {
      <p>"None just now. A name that you miss stays here until you've got it right twice."</p>
    }
    for entry in progress.unknowns() key entry.route.line {
      lesson = entry.memory.lesson else continue
      misses = Int(entry.memory.misses).with_noun("miss", "misses")
      <Rung
        route={entry.route}
        tally={if entry.memory.habit is none { misses } else { "{misses}, and counted as a habit" }}
        passed={Int(lesson.step)}
        steps={LessonStep.all.size}
        left={if entry.memory.is_lesson_due(now) { none } else { lesson.due_at() - now }}
      />
    }
  </section>
}

view Rung(route: Row, tally: Str, passed: Int, steps: Int, left: Duration?) {
  <div class="rung">
    <span class="name">
      <OldName name={route.old_name}/> <small>{route.condition.text()}</small>
    </span>
    <span class="steps" role="img" aria-label="{passed} of {steps} retests passed">
      for step in 0..steps { <span class.passed={step < passed}></span> }
    </span>
    <small class="tally">{tally}</small>
    <small class="due" class.now={left is none}>
      if left is some(wait) { "in {waits.describe(wait)}" } else { "due now" }
    </small>
  </div>
}
