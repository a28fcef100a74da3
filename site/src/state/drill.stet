// The shift that's under way, and its clock. Each answer is saved as it's given, so a shift that's
// cut short loses nothing.
import ../rules/course { Course }
import ../rules/dealer { Pace }
import ../rules/shift { Shift }
import ../rules/verdict { Answer }
import ./changeover
import ./late_keys
import ./people
import ./saved_roster

// An answer that's quicker than this is the second half of a double click on "Continue".
const least_reading_time = 300ms

pub var shift: Shift? = none
pub var seconds_left = 0
var dealt_at = Clock.monotonic()

pub live course: Course? =
  people.current.map(learner => Course(changeover.audited, learner.company))

live learner_id = people.current?.id()

live time_limit: Duration? = if @shift?.stage is some(:asking(question)) {
  question.time_limit
} else {
  none
}

pub fn start(pace: Pace) {
  @shift = Shift(pace)
  go_on()
}

pub fn go_on() {
  learner = people.current else return
  own_course = @course else return
  if edit @shift is some(current) and current.stage is not :asking(_) {
    current.go_on(own_course, learner, Clock.now(), Random.below(1 << 30))
    @dealt_at = Clock.monotonic()
    @seconds_left = @time_limit?.seconds() else 0
  }

  if @shift?.stage is some(:over) { end() }
}

pub fn answer(given: Answer) {
  elapsed = Clock.monotonic() - @dealt_at
  if elapsed < least_reading_time { return }
  id = @learner_id else return
  if edit @shift is some(current) and current.answer(given, elapsed) is some(outcome) {
    saved_roster.record(id, outcome, Clock.now())
    late_keys.note_verdict(outcome.verdict)
  }
}

pub fn pause() {
  if edit @shift is some(current) { current.pause() }
}

// A shift with no answers has nothing to sum up.
pub fn end() {
  if edit @shift is some(current) and not current.outcomes.is_empty() { return current.end() }
  close()
}

pub fn close() { @shift = none }

task count_down {
  run while @time_limit is not none
  restart on @dealt_at

  limit = @time_limit else return
  for second in reverse 1..=limit.seconds() {
    @seconds_left = second
    await sleep(@dealt_at + limit - 1s * (second - 1) - Clock.monotonic())
  }

  answer(:out_of_time)
}

// Someone who's called away to a real ticket shouldn't lose a retest that took a week to come.
task pause_when_hidden {
  loop {
    await Window.wait_for(["visibilitychange"])
    if not Window.is_visible() { pause() }
  }
}

// A shift's tickets belong to one person and one table.
task close_when_outdated {
  restart on @learner_id, changeover.text

  close()
}
