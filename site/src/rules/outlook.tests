import ./dealer
import ./helpers { course_of, someone }
import ./verdict { Verdict }
import ./waits

table Pause | length: Duration | words: Str {
  seconds   | 30s              | "after 30 sec"
  minute    | 1m               | "after 1 min"
  minutes   | 10m              | "after 10 min"
  hour      | 1h               | "after 1 hour"
  day       | 24h              | "after 1 day"
  days      | 48h              | "after 2 days"
  week      | 168h             | "after 1 week"
}

test "the wait and the clock that are promised are those of the next ticket" (
  answers: List<(Verdict, Bool, Pause)>,
) {
  course = course_of("Ash", ["Ash,Mail,Chat"])
  var learner = someone("Kim")
  var now = Moment.from_seconds(1_800_000_000)
  for (verdict, was_timed, pause) in answers {
    now = now + pause.length
    learner.record(course.routes[0], verdict, was_timed, now)
    said = outlook(learner.memory_of(course.routes[0])).replace("a day on", "after 1 day")
    due_at = dealer.next_retest(course, learner) else {
      expect said is "That habit is beaten." | "This name is settled."
      continue
    }

    left = due_at - now
    usual = Pause.all.first_where(it => it.length == left)
    expect said.contains(usual.map(it => Text(it.words)) else "after {waits.describe(left)}")
    next = dealer.deal(course, learner, :steady, [], due_at, 1) else panic("it's due")
    expect said.contains("against the clock") == (next.time_limit is not none)
  }
}
