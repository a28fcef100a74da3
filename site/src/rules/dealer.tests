import ./helpers { course_of, someone, start }
import ./memory { HabitStep }
import ./progress { Progress }
import ./verdict { Verdict }

fn course() -> Course {
  course_of("Ash", ["Ash,A,W", "Ash,B,X", "Ash,C,Y", "Ash,D,Z"])
}

// Kim has a habit on line 1, missed line 2, got line 3 right, and hasn't met line 4.
fn kim() -> Learner {
  var learner = someone("Kim")
  routes = course().routes
  learner.record(routes[0], :habit, false, start)
  learner.record(routes[1], :unknown, false, start)
  learner.record(routes[2], :right, false, start)
  learner
}

fn dealt(learner: Learner, wait: Duration, seed: Int) -> (Int, Duration?)? {
  question = try deal(course(), learner, :steady, [], start + wait, seed)
  (question.ticket.route.line, question.time_limit)
}

test "a habit's retest comes first, then a missed name, and then a new one" (seed: Int) {
  expect dealt(kim(), 0s, seed) == some((4, none))
  expect dealt(kim(), 30s, seed) == some((2, none))
  expect dealt(kim(), 1m, seed) == some((1, some(15s)))
  expect dealt(Learner { ..kim(), has_extra_time: true }, 1m, seed) == some((1, some(30s)))
}

test "a rush leaves out new names, resting habits and what it has already asked" {
  lines = ready_routes(course(), kim(), :rush, [], start).map(route => route.line)
  expect lines == [2, 3]
  later = ready_routes(course(), kim(), :rush, [course().routes[1]], start + 1m)
  expect later.map(route => route.line) == [1, 3]
}

test "a rush deals what's due, then what needs its clock test, and then the rest" (seed: Int) {
  var learner = kim(), asked = List<Row>()
  routes = course().routes
  learner.record(routes[3], :right, false, start)
  learner.record(routes[2], :right, true, start + 24h)
  learner.record(routes[3], :right, false, start + 24h)
  while deal(course(), learner, :rush, asked, start + 25h, seed) is some(question) {
    asked.push(question.ticket.route)
  }

  expect asked.map(route => route.line) == [1, 2, 4, 3]
}

test "the next retest is the earliest of either kind" {
  expect next_retest(course(), kim()) == start + 30s
  expect next_retest(course_of("Ash", ["Ash,A,W", "Ash,C,Y"]), kim()) == start + 1m
  expect next_retest(course_of("Ash", ["Ash,D,Z"]), kim()) is none
}

test "a habit that's due has its own step's clock in a shift, and 8 seconds in a rush" {
  one_route = course_of("Ash", ["Ash,A,W"])
  var learner = kim(), now = start
  for (gap, clock) in [(1m, 15s), (1h, 12s), (48h, 10s), (168h, 8s)] {
    now = now + gap
    expect deal(one_route, learner, :steady, [], now, 1)?.time_limit == clock
    expect deal(one_route, learner, :rush, [], now, 1)?.time_limit == 8s
    learner.record(one_route.routes[0], :right, true, now)
  }

  expect deal(one_route, learner, :steady, [], now + 9000h, 1) is none
}

type Line = Int where 0 <= it < 4

test "the desk counts just the tickets that a shift would deal" (
  answers: List<(Line, Verdict, Bool, HabitStep)>,
) {
  var learner = kim(), now = start
  for (line, verdict, was_timed, wait) in answers {
    learner.record(course().routes[line], verdict, was_timed, now)
    now = now + wait.gap
    expect Progress(course(), learner).waiting(now).total()
      == ready_routes(course(), learner, :steady, [], now).size
  }
}
