// Joins what two computers know of one learner's grip on one route.
//
// Each ladder is taken from the side that has seen the latest mistake of its kind, since only
// retests that came after that mistake count. If both have seen it, the one that has passed more is
// taken. The latest answer decides neither: it may be a calm one, from a computer that knows of no
// habit.
import ./memory { Habit, HabitStep, LessonStep, Memory, latest }
import ./verdict { Verdict }

pub fn merged(a: Memory, b: Memory) -> Memory {
  // Every step is one that was earned on one side or the other.
  claim result.habit?.step == a.habit?.step or result.habit?.step == b.habit?.step
  claim result.lesson == a.lesson or result.lesson == b.lesson

  // So a habit's gap is counted from the latest answer on either side.
  claim if a.is_sound() and b.is_sound() { result.is_sound() }
  claim result.answered_at == [a.answered_at, b.answered_at].filter_map(it => it).max()

  // The two may share answers, so adding them up could count one twice.
  claim result.rights == max(a.rights, b.rights) and result.timeouts == max(a.timeouts, b.timeouts)
  claim result.slips == max(a.slips, b.slips) and result.misses == max(a.misses, b.misses)

  // A clock test counts exactly if it came after every mistake on both sides.
  claim result.is_tested_since_mistakes() == (is_tested_after(a, b) or is_tested_after(b, a))

  answered_at = latest(a.answered_at, b.answered_at)
  habit = if habit_place(a) < habit_place(b) { b.habit } else { a.habit }
  Memory {
    habit: habit.map(it => Habit { ..it, since: answered_at else it.since }),
    lesson: if lesson_place(a) < lesson_place(b) { b.lesson } else { a.lesson },
    answered_at,
    rights: max(a.rights, b.rights),
    slips: max(a.slips, b.slips),
    misses: max(a.misses, b.misses),
    timeouts: max(a.timeouts, b.timeouts),
    slipped_at: latest(a.slipped_at, b.slipped_at),
    missed_at: latest(a.missed_at, b.missed_at),
    tested_at: latest(a.tested_at, b.tested_at),
  }
}

spec fn is_tested_after(here: Memory, there: Memory) -> Bool {
  here.tested_at is some(tested)
    and is_before(here.slipped_at, tested)
    and is_before(here.missed_at, tested)
    and is_before(there.slipped_at, tested)
    and is_before(there.missed_at, tested)
}

// A mistake with no date was saved by an earlier version, so it's older than any that has one.
fn recency(made_at: Moment?, count: u32) -> (Bool, Int) {
  if made_at is some(moment) { (true, moment.micros()) } else { (false, count) }
}

fn habit_place(memory: Memory) -> ((Bool, Int), Int) {
  passed = if memory.habit is some(habit) { Int(habit.step) } else { HabitStep.all.size }
  (recency(memory.slipped_at, memory.slips), passed)
}

fn lesson_place(memory: Memory) -> ((Bool, Int), Int, Int) {
  last_miss = recency(memory.missed_at, memory.misses)
  if memory.lesson is some(lesson) { return (last_miss, Int(lesson.step), lesson.since.micros()) }
  (last_miss, if memory.is_new() { -1 } else { LessonStep.all.size }, 0)
}

// Files may be added in any order, and any number of times.
pub proof fn order_is_ignored(a: Memory, b: Memory, c: Memory) {
  require a.is_sound() and b.is_sound() and c.is_sound()

  claim merged(a, b) == merged(b, a)
  claim merged(merged(a, b), c) == merged(a, merged(b, c))
  claim merged(a, a) == a
}

// An answer at another computer is held to the same rule as one here. Unless it's a slip, or a
// right answer against the clock after a habit's whole gap, adding it doesn't move the habit.
pub proof fn only_a_retest_moves_a_habit(
  here: Memory,
  there: Memory,
  verdict: Verdict,
  was_timed: Bool,
  now: Moment,
) {
  require verdict != :habit
  require if there.habit is some(habit) {
    verdict != :right or not was_timed or now < habit.since + habit.step.gap
  }

  claim if there.after(verdict, was_timed, now) returns later {
    merged(here, later).habit?.step == merged(here, there).habit?.step
  }
}

// Nor does anything but another miss, or a right answer after its whole gap, move a missed name.
pub proof fn only_a_review_moves_a_miss(
  here: Memory,
  there: Memory,
  verdict: Verdict,
  was_timed: Bool,
  now: Moment,
) {
  require here.is_sound() and there.is_sound() and here.misses + Int(there.misses) > 0
  require verdict != :unknown
  require if there.lesson is some(lesson) {
    verdict != :right or now < lesson.since + lesson.step.gap
  }

  claim if there.after(verdict, was_timed, now) returns later {
    merged(here, later).lesson?.step == merged(here, there).lesson?.step
  }
}

// A retest that was passed at another computer counts, if that had all that this one has.
pub proof fn a_passed_retest_counts(here: Memory, there: Memory, now: Moment) {
  require here.is_sound() and there.is_sound() and merged(here, there) == there

  claim if there.after(:right, true, now) returns later {
    merged(here, later).habit?.step == later.habit?.step
      and merged(here, later).lesson?.step == later.lesson?.step
  }
}

spec fn is_before(made_at: Moment?, limit: Moment) -> Bool {
  if made_at is some(moment) { moment < limit }
}

// A mistake starts its ladder over, however far the other computer had got.
pub proof fn the_latest_mistake_counts(here: Memory, there: Memory, was_timed: Bool, now: Moment) {
  claim if is_before(here.slipped_at, now) and there.after(:habit, was_timed, now) returns later {
    merged(here, later).habit?.step == :minute
  }

  claim if is_before(here.missed_at, now) and there.after(:unknown, was_timed, now) returns later {
    merged(here, later).lesson?.step == :moment
  }
}

// Retests that came before a mistake, or at a computer that has seen none, don't count against it.
pub proof fn an_unseen_mistake_stands(here: Memory, there: Memory) {
  require here.is_sound() and there.is_sound()

  claim if here.slips > 0 and there.slips == 0 {
    merged(here, there).habit?.step == here.habit?.step
  }

  claim if here.slipped_at is some(mine) and is_before(there.slipped_at, mine) {
    merged(here, there).habit?.step == here.habit?.step
  }

  claim if here.misses > 0 and there.misses == 0 { merged(here, there).lesson == here.lesson }
  claim if here.missed_at is some(mine) and is_before(there.missed_at, mine) {
    merged(here, there).lesson == here.lesson
  }
}

// A mistake outdates every clock test that came before it, and every one that its computer knew of,
// whatever the clocks said. Neither calm answers nor other files make up for it.
pub proof fn a_mistake_needs_a_new_clock_test(
  here: Memory,
  file: Memory,
  verdict: Verdict,
  was_timed: Bool,
  now: Moment,
) {
  claim if verdict is :habit | :unknown and here.after(verdict, was_timed, now) returns later {
    if file.tested_at is some(tested) and (tested <= now or tested <= (here.tested_at else now)) {
      not merged(later, file).is_tested_since_mistakes()
    }
  }

  claim if not (verdict == :right and was_timed)
      and not merged(here, file).is_tested_since_mistakes()
      and here.after(verdict, was_timed, now) returns later {
    not merged(later, file).is_tested_since_mistakes()
  }

  claim if not here.is_tested_since_mistakes() and not file.is_tested_since_mistakes() {
    not merged(here, file).is_clock_tested()
  }
}

// A file is old if adding it changes nothing. It is when it's downloaded, and once it has been
// added. It then stays old, whatever is answered or added next, unless the clock is put back.
pub proof fn an_old_file_undoes_nothing(
  here: Memory,
  file: Memory,
  other_file: Memory,
  verdict: Verdict,
  was_timed: Bool,
  now: Moment,
) {
  require here.is_sound() and file.is_sound() and other_file.is_sound()
  require merged(here, file) == here
  require (here.answered_at else now) <= now and (here.lesson?.since else now) <= now
  require is_before(here.slipped_at, now) and is_before(here.missed_at, now)

  claim if here.after(verdict, was_timed, now) returns later { merged(later, file) == later }
  claim merged(merged(here, other_file), file) == merged(here, other_file)
}
