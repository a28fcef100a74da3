// What's known of one learner's grip on one route. An old habit and a name that isn't known yet
// each have a ladder of retests, and an answer of one kind never moves the other kind's ladder.
import json { Json }
import ./verdict { Verdict }

// A habit comes back once the new name has had time to fade, and when there's no time to think. So
// each of its retests waits longer than the last, and has a shorter clock.
pub table HabitStep | gap: Duration | time_limit: Duration | label: Str {
  minute            | 1m            | 15s                  | "1 min"
  hour              | 1h            | 12s                  | "1 hour"
  days              | 48h           | 10s                  | "2 days"
  week              | 168h          | 8s                   | "1 week"
}

// A name that's simply not known needs repeating soon, and calmly.
pub table LessonStep | gap: Duration | label: Str {
  moment             | 30s           | "30 sec"
  minutes            | 10m           | "10 min"
  day                | 24h           | "1 day"
}

pub table next_habit_step(step: HabitStep) -> HabitStep? {
  :minute => :hour
  :hour   => :days
  :days   => :week
  :week   => none
}

pub table next_lesson_step(step: LessonStep) -> LessonStep? {
  :moment  => :minutes
  :minutes => :day
  :day     => none
}

// These are the figures that README.md gives.
claim HabitStep.all.map(step => step.gap) == [1m, 1h, 24h * 2, 24h * 7]
claim HabitStep.all.map(step => step.time_limit) == [15s, 12s, 10s, 8s]
claim LessonStep.all.map(step => step.gap) == [30s, 10m, 24h]

// No step is skipped, and only the last ends its ladder.
claim every step: HabitStep { next_habit_step(step) == HabitStep.all.get(Int(step) + 1) }
claim every step: LessonStep { next_lesson_step(step) == LessonStep.all.get(Int(step) + 1) }

claim every step: HabitStep {
  if next_habit_step(step) is some(next) {
    next.gap > step.gap and next.time_limit < step.time_limit
  }
}

claim every habit: HabitStep {
  every lesson: LessonStep {
    if Int(habit) == Int(lesson) { habit.gap > lesson.gap }
  }
}

// The retest that's waited for, and when the wait began.
pub data Habit { step: HabitStep, since: Moment }
pub data Lesson { step: LessonStep, since: Moment }

pub data Memory {
  habit: Habit? = none,
  lesson: Lesson? = none,
  answered_at: Moment? = none,
  rights: u32 = 0,
  slips: u32 = 0,   // These are the answers that were old habits.
  misses: u32 = 0,  // These are the ones that were never right, and "I don't know".
  timeouts: u32 = 0,

  // These tell which of two computers has seen the latest mistake of each kind. Progress that was
  // saved before they were kept has only the counts.
  slipped_at: Moment? = none,
  missed_at: Moment? = none,

  // This is the latest right answer against a clock that settled the name, or found it settled. A
  // mistake leaves it here, and outdates it, so that an old file has nothing to bring back.
  tested_at: Moment? = none,
}

pub Memory is Json

// This holds of a new memory, and answers and merges keep it so. It isn't the type's `where`, since
// one memory that was edited by hand would then make everyone's saved progress unreadable.
pub spec fn Memory.is_sound(self) -> Bool {
  (if @habit is some(habit) { @slips > 0 and @answered_at == habit.since })
    and (if @answered_at is none { @lesson is none and @slips == 0 and @misses == 0 })
    and (@slipped_at is none or @slips > 0)
    and (@missed_at is none or @misses > 0)
    and (@tested_at is none or @answered_at is not none)
}

claim Memory {}.is_sound()

pub fn Habit.due_at(self) -> Moment { @since + @step.gap }
pub fn Lesson.due_at(self) -> Moment { @since + @step.gap }

// A wait that began in the future was timed by a wrong clock, and mustn't hold a retest off for
// years. The minute allows for a clock that's a little behind.
fn is_over(since: Moment, due_at: Moment, now: Moment) -> Bool { now >= due_at or now < since - 1m }

pub fn Memory.is_new(self) -> Bool { @answered_at is none }

pub fn Memory.is_habit_due(self, now: Moment) -> Bool {
  claim if @habit is some(habit) {
    if now >= habit.since { result == (now >= habit.since + habit.step.gap) }
  } else {
    not result
  }

  @habit is some(habit) and is_over(habit.since, habit.due_at(), now)
}

pub fn Memory.is_lesson_due(self, now: Moment) -> Bool {
  claim if @lesson is some(lesson) {
    if now >= lesson.since { result == (now >= lesson.since + lesson.step.gap) }
  } else {
    not result
  }

  @lesson is some(lesson) and is_over(lesson.since, lesson.due_at(), now)
}

// Whether a shift would deal it.
pub fn Memory.is_waiting(self, now: Moment) -> Bool {
  @is_new() or @is_habit_due(now) or @is_lesson_due(now)
}

pub fn Memory.next_due_at(self) -> Moment? {
  habit = @habit else return @lesson?.due_at()
  min(habit.due_at(), @lesson?.due_at() else habit.due_at())
}

pub fn Memory.after(self, verdict: Verdict, was_timed: Bool, now: Moment) -> Memory {
  // Each answer is counted once, as what it was.
  claim result.rights == @rights + (if verdict == :right { 1 } else { 0 })
  claim result.slips == @slips + (if verdict == :habit { 1 } else { 0 })
  claim result.misses == @misses + (if verdict == :unknown { 1 } else { 0 })
  claim result.timeouts == @timeouts + (if verdict == :too_slow { 1 } else { 0 })

  // A mistake starts its own ladder over, and leaves the other on its step.
  claim if verdict == :habit {
    result.habit == Habit { step: :minute, since: now } and result.lesson?.step == @lesson?.step
  }

  claim if verdict == :unknown {
    result.lesson == Lesson { step: :moment, since: now } and result.habit?.step == @habit?.step
  }

  // Nobody is said to have a habit that they haven't shown.
  claim if @habit is none and verdict != :habit { result.habit is none }

  // Short of another slip, a habit moves by one step for a right answer that beat the clock after
  // the whole gap, and otherwise stays. So it can't be crammed away.
  claim if @habit is some(habit) and verdict != :habit {
    is_passed = verdict == :right and was_timed and now >= habit.since + habit.step.gap
    result.habit?.step == (if is_passed { next_habit_step(habit.step) } else { some(habit.step) })
  }

  // Short of another miss, a missed name moves by one step for a right answer after the whole gap,
  // with or without a clock, and otherwise stays.
  claim if @lesson is some(lesson) and verdict != :unknown {
    is_passed = verdict == :right and now >= lesson.since + lesson.step.gap
    result.lesson?.step
      == (if is_passed { next_lesson_step(lesson.step) } else { some(lesson.step) })
  }

  // Its wait starts over with each answer, except that extra practice doesn't put it off.
  claim if @lesson is some(lesson) and result.lesson is some(next) and now >= lesson.since {
    is_practice = verdict == :right and now < lesson.since + lesson.step.gap
    next.since == (if is_practice { lesson.since } else { now })
  }

  // A right first answer is checked a day later, and after that only a miss brings a name back.
  claim if @answered_at is none and @lesson is none and verdict == :right {
    result.lesson == Lesson { step: :day, since: now }
  }

  claim if @answered_at is not none and @lesson is none and verdict != :unknown {
    result.lesson is none
  }

  // Only a miss makes a name count as not learned.
  claim if verdict != :unknown and not @is_unknown() { not result.is_unknown() }

  // Any answer brings the name to mind, so a habit's gap is counted from the latest.
  claim if result.habit is some(habit) { habit.since == now }
  claim result.answered_at == now
  claim if @is_sound() { result.is_sound() }

  // Only a right answer against a clock, which leaves the name settled, is a clock test. No other
  // answer earns one, and only a mistake loses it.
  spec is_test = verdict == :right and was_timed and result.standing() == :settled
  claim if not is_test { result.tested_at == @tested_at }
  claim if is_test and @has_time_left() { result.is_clock_tested() }
  claim if verdict is :habit | :unknown { not result.is_tested_since_mistakes() }
  claim if verdict is :right | :too_slow and @is_clock_tested() { result.is_clock_tested() }

  later = Memory {
    habit: @habit_after(verdict, was_timed, now),
    lesson: @lesson_after(verdict, now),
    answered_at: now,
    rights: @rights + one_if(verdict == :right),
    slips: @slips + one_if(verdict == :habit),
    misses: @misses + one_if(verdict == :unknown),
    timeouts: @timeouts + one_if(verdict == :too_slow),
    slipped_at: if verdict == :habit { @stamp_mistake(@slipped_at, now) } else { @slipped_at },
    missed_at: if verdict == :unknown { @stamp_mistake(@missed_at, now) } else { @missed_at },
    tested_at: @tested_at,
  }

  if verdict != :right or not was_timed or later.standing() != :settled { return later }
  Memory { ..later, tested_at: latest(@tested_at, stamp_after(@last_mistake(), now)) }
}

// A new mistake or clock test has to count as the latest, even if the clock has been put back.
fn stamp_after(previous: Moment?, now: Moment) -> Moment {
  if previous is some(stamp) and stamp >= now { stamp + 1ms } else { now }
}

fn Memory.stamp_mistake(self, previous: Moment?, now: Moment) -> Moment {
  stamp_after(latest(previous, @tested_at), now)
}

// Moments end some 18,000 years from now, and nothing can be stamped later than the last.
pub spec fn Memory.has_time_left(self) -> Bool {
  if @last_mistake() is some(stamp) { stamp + 1ms > stamp }
}

pub fn latest(a: Moment?, b: Moment?) -> Moment? {
  first = a else return b
  max(first, b else first)
}

fn Memory.last_mistake(self) -> Moment? { latest(@slipped_at, @missed_at) }

fn one_if(condition: Bool) -> u32 {
  if condition { 1 } else { 0 }
}

fn Memory.habit_after(self, verdict: Verdict, was_timed: Bool, now: Moment) -> Habit? {
  if verdict == :habit { return Habit { step: :minute, since: now } }
  habit = try @habit
  is_passed = verdict == :right and was_timed and now >= habit.due_at()
  Habit { step: if is_passed { try next_habit_step(habit.step) } else { habit.step }, since: now }
}

fn Memory.lesson_after(self, verdict: Verdict, now: Moment) -> Lesson? {
  if verdict == :unknown { return Lesson { step: :moment, since: now } }

  // A first answer may have been a lucky guess, so it's checked the next day.
  if @lesson is none and @is_new() and verdict != :habit {
    return Lesson { step: :day, since: now }
  }

  lesson = try @lesson
  if verdict == :right and now >= lesson.due_at() {
    return Lesson { step: try next_lesson_step(lesson.step), since: now }
  }

  // Extra practice doesn't put a lesson off.
  if verdict == :right and not @is_lesson_due(now) { return lesson }
  Lesson { ..lesson, since: now }
}

pub table Standing | label: Str {
  settled          | "Settled"
  confirming       | "Right so far"
  unknown          | "Not learned yet"
  habit            | "Old habit"
  fresh            | "Not asked yet"
}

// Whether the name was missed, and hasn't been got right twice since.
pub fn Memory.is_unknown(self) -> Bool {
  claim result == (@lesson?.step is some(:moment | :minutes))

  @lesson is some(lesson) and lesson.step != :day
}

// A route may be on both ladders at once. It then stands as a habit, which takes longer to clear.
pub fn Memory.standing(self) -> Standing {
  claim (result == :settled) == (@answered_at is not none and @habit is none and @lesson is none)
  claim (result == :habit) == (@habit is not none)
  claim (result == :unknown) == (@habit is none and @lesson?.step is some(:moment | :minutes))
  claim (result == :confirming) == (@habit is none and @lesson?.step == :day)

  if @habit is not none { return :habit }
  if @is_unknown() { return :unknown }
  if @lesson is not none { return :confirming }
  if @is_new() { :fresh } else { :settled }
}

// A mistake with no date was saved before there were clock tests, so it's older than any of them.
pub fn Memory.is_tested_since_mistakes(self) -> Bool {
  claim result
    == (@tested_at is some(tested)
      and (if @slipped_at is some(slipped) { tested > slipped })
      and (if @missed_at is some(missed) { tested > missed }))

  tested = @tested_at else return false
  mistake = @last_mistake() else return true
  tested > mistake
}

pub fn Memory.is_clock_tested(self) -> Bool {
  claim result
    == (@answered_at is not none
      and @habit is none
      and @lesson is none
      and @is_tested_since_mistakes())

  @standing() == :settled and @is_tested_since_mistakes()
}

pub fn Memory.needs_clock_test(self) -> Bool { @standing() == :settled and not @is_clock_tested() }

// Only a right answer settles a name, and never a first one. It takes a week's rest after a habit,
// and a day's after anything else.
pub proof fn nothing_is_settled_cheaply(
  memory: Memory,
  verdict: Verdict,
  was_timed: Bool,
  now: Moment,
) {
  require memory.is_sound()

  claim if memory.after(verdict, was_timed, now) returns later and later.standing() == :settled {
    memory.answered_at is not none
      and (verdict == :right or memory.standing() == :settled)
      and (if memory.habit is some(habit) { was_timed and now >= habit.since + 168h })
      and (if memory.lesson is some(lesson) { now >= lesson.since + 24h })
  }
}

// A wrong clock can't hold a retest off for longer than its gap and a minute.
pub proof fn no_retest_is_lost(memory: Memory, now: Moment) {
  claim if memory.habit is some(habit) and not memory.is_habit_due(now) {
    memory.is_habit_due(now + 1m + habit.step.gap)
  }

  claim if memory.lesson is some(lesson) and not memory.is_lesson_due(now) {
    memory.is_lesson_due(now + 1m + lesson.step.gap)
  }
}
