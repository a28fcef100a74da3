// Says whether a learner will be ready for cutover, going by their routes in today's table.
import ./forecast { played_out, settles_at }
import ./memory { Memory }
import ./progress { Progress }

const stall_after = 72h

// Those to chase come first.
pub table Status | label: Str {
  behind         | "Behind"
  stalled        | "Stalled"
  not_started    | "Not started"
  on_course      | "On course"
  ready          | "Ready"
}

pub data Readiness {
  status: Status,
  clock_tested: Int,
  last_answer: Moment?,
  forecast: Moment?,  // This is none for someone who's Ready, or has nothing to drill.
}

pub fn Readiness.new(progress: Progress, cutover: Moment?, now: Moment) -> Readiness {
  spec entries = progress.entries
  spec is_started = entries.any(entry => entry.memory.answered_at is not none)
  spec is_ready = is_started and entries.all(entry => entry.memory.is_clock_tested())
  spec is_late = cutover is some(limit) and entries.any(it => played_out(it.memory, now) > limit)

  // The status is the first that fits.
  claim (result.status == :not_started) == not is_started
  claim (result.status == :ready) == is_ready
  claim (result.status == :behind) == (is_started and not is_ready and is_late)
  claim (result.status == :stalled)
    == (is_started and not is_ready and not is_late and is_idle_since(progress, now - 72h))

  // The forecast is that of the name which takes longest.
  claim (result.forecast is none) == (is_ready or entries.is_empty())
  claim if result.forecast is some(forecast) {
    entries.all(entry => played_out(entry.memory, now) <= forecast)
      and entries.any(entry => played_out(entry.memory, now) == forecast)
  }

  claim result.clock_tested == entries.count(entry => entry.memory.is_clock_tested())
  claim result.last_answer == entries.filter_map(entry => entry.memory.answered_at).max()

  // A manager is never told that someone is Ready who has something left to prove.
  claim if result.status == :ready {
    every entry in entries {
      entry.memory.habit is none
        and entry.memory.lesson is none
        and entry.memory.tested_at is some(tested)
        and (if entry.memory.slipped_at is some(slipped) { slipped < tested })
        and (if entry.memory.missed_at is some(missed) { missed < tested })
    }
  }

  // Nor is anyone chased for sitting out a gap.
  claim if result.status == :stalled {
    entries.any(entry => entry.memory.is_waiting(now - 72h) or entry.memory.needs_clock_test())
  }

  clock_tested = progress.entries.count(entry => entry.memory.is_clock_tested())
  last_answer = progress.entries.filter_map(entry => entry.memory.answered_at).max()
  forecast = if clock_tested == progress.entries.size {
    none
  } else {
    progress.entries.map(entry => settles_at(entry.memory, now)).max()
  }

  status: Status = match (last_answer, forecast) {
    (none, _) => :not_started
    (_, none) => :ready
    (_, some(ready_at)) if cutover is some(limit) and ready_at > limit => :behind
    (some(answered_at), _) if is_stalled(progress, answered_at, now) => :stalled
    else => :on_course
  }

  Readiness { status, clock_tested, last_answer, forecast }
}

spec fn is_idle_since(progress: Progress, limit: Moment) -> Bool {
  (every entry in progress.entries {
    if entry.memory.answered_at is some(at) { at < limit }
  })
    and any entry in progress.entries {
      entry.memory.answered_at is none
        or (entry.memory.standing() == :settled and not entry.memory.is_clock_tested())
        or (entry.memory.habit is some(habit) and habit.since + habit.step.gap < limit)
        or (entry.memory.lesson is some(lesson) and lesson.since + lesson.step.gap < limit)
    }
}

fn is_stalled(progress: Progress, last_answer: Moment, now: Moment) -> Bool {
  limit = now - stall_after
  last_answer < limit and progress.entries.any(entry => had_work_before(entry.memory, limit))
}

// A settled name has needed its clock test since some answer, and so ever since the last.
fn had_work_before(memory: Memory, limit: Moment) -> Bool {
  memory.is_new()
    or memory.needs_clock_test()
    or (memory.next_due_at() is some(due_at) and due_at < limit)
}
