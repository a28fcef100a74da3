import ./course { Course }
import ./dealer { Pace }
import ./helpers { course_of, march, someone }
import ./learner { Learner }
import ./memory { HabitStep }
import ./shift { Shift }
import ./verdict { Verdict }

fn one_name() -> Course { course_of("Ash", ["Ash,Mail,Chat"]) }

fn kim_after(verdict: Verdict) -> Learner {
  var kim = someone("Kim Lee")
  kim.record(one_name().routes[0], verdict, false, march(1, "09:00"))
  kim
}

// Cutover is at the start of that day in March.
fn readiness_of(course: Course, learner: Learner, cutover: Int?, now: Moment) -> Readiness {
  Readiness(Progress(course, learner), cutover.map(day => march(day, "00:00")), now)
}

// Answers a whole shift rightly, in no time.
fn work(edit learner: Learner, course: Course, pace: Pace, now: Moment) {
  var shift = Shift(pace)
  loop {
    shift.go_on(course, learner, now, shift.outcomes.size)
    :asking(question) = copy shift.stage else return
    outcome = shift.answer(:queue(question.ticket.route.new_name), 0s) else panic("it was open")
    learner.record(outcome.ticket.route, outcome.verdict, outcome.was_timed, now)
  }
}

test "someone is Behind only if their forecast is later than cutover" {
  kim = kim_after(:habit)
  expect readiness_of(one_name(), kim, 11, march(1, "09:00")) == Readiness {
    status: :on_course,
    clock_tested: 0,
    last_answer: march(1, "09:00"),
    forecast: march(10, "10:01"),
  }

  expect readiness_of(one_name(), kim, 10, march(1, "09:00")).status == :behind
  expect readiness_of(one_name(), kim, 11, march(1, "23:00")).status == :on_course
  expect readiness_of(one_name(), kim, 11, march(1, "23:01")).status == :behind
  expect readiness_of(one_name(), kim, none, march(1, "23:01")).status == :on_course
}

test "someone who sits out a habit's gaps isn't Stalled, and is Ready without a rush" {
  var kim = kim_after(:habit)
  for now in [march(1, "09:01"), march(1, "10:01"), march(3, "10:01")] {
    work(edit kim, one_name(), :steady, now)
  }

  expect readiness_of(one_name(), kim, 11, march(9, "12:00")).status == :on_course
  work(edit kim, one_name(), :steady, march(10, "10:01"))
  for now in [march(10, "10:01"), march(31, "09:00")] {
    expect readiness_of(one_name(), kim, 11, now) == Readiness {
      status: :ready,
      clock_tested: 1,
      last_answer: march(10, "10:01"),
      forecast: none,
    }
  }
}

test "someone stalls after 72 hours of a due ticket, a new name or a clock test" {
  var kim = kim_after(:right)
  expect readiness_of(one_name(), kim, none, march(5, "09:00")).status == :on_course
  expect readiness_of(one_name(), kim, none, march(5, "09:01")).status == :stalled
  expect readiness_of(one_name(), kim, 5, march(5, "09:01")).status == :behind

  two_names = course_of("Ash", ["Ash,Mail,Chat", "Ash,PC,Desk"])
  expect readiness_of(two_names, kim, none, march(4, "09:00")).status == :on_course
  expect readiness_of(two_names, kim, none, march(4, "09:01")).status == :stalled

  work(edit kim, one_name(), :steady, march(2, "12:00"))
  expect readiness_of(one_name(), kim, none, march(5, "12:00")).status == :on_course
  expect readiness_of(one_name(), kim, none, march(5, "12:01")).status == :stalled
}

test "answers to rows that have left the table don't count, even after cutover" {
  now = march(20, "09:00")
  expect readiness_of(course_of("Ash", ["Ash,PC,Desk"]), kim_after(:right), 11, now) == Readiness {
    status: :not_started,
    clock_tested: 0,
    last_answer: none,
    forecast: march(21, "09:00"),
  }

  disputed = course_of("Ash", ["Ash,Mail,Chat", "Ash,Mail,Post"])
  expect readiness_of(disputed, kim_after(:right), 11, now)
    == Readiness { status: :not_started, clock_tested: 0, last_answer: none, forecast: none }
}

fn numbered(size: Int) -> Course {
  lines = List.filled_by(size, i => Text("Ash,Old {i},New {i}"))
  course_of("Ash", lines.map(line => line[..]))
}

test "three rushes test 25 names, and a new row is then a day's work" {
  var kim = someone("Kim Lee")
  (course, now) = (numbered(25), march(2, "09:00"))
  for day in [1, 1, 1, 2, 2, 2] { work(edit kim, course, :steady, march(day, "09:00")) }
  expect Progress(course, kim).count(:settled) == 25
  for clock_tested in [0, 10, 20] {
    expect readiness_of(course, kim, 11, now)
      == Readiness { status: :on_course, clock_tested, last_answer: now, forecast: now }
    work(edit kim, course, :rush, now)
  }

  expect readiness_of(course, kim, 11, now).status == :ready
  expect readiness_of(numbered(26), kim, 11, now)
    == Readiness { status: :on_course, clock_tested: 25, last_answer: now, forecast: now + 24h }
}

type Line = Int where 0 <= it < 3
type Wait = seconds(i8) | gap(HabitStep) | clock_put_back(HabitStep)

// The tickets come from real shifts and rushes, which know nothing of the forecast.
test "someone who does what the forecast assumes is Ready exactly when it said" (
  history: List<(Line, Verdict, Bool, Wait)>,
  rushes_often: Bool,
) {
  course = numbered(3)
  var kim = someone("Kim Lee"), now = march(1, "09:00")
  for (line, verdict, was_timed, wait) in history {
    kim.record(course.routes[line], verdict, was_timed, now)
    now = match wait {
      :seconds(count) => now + 1s * Int(count)
      :gap(step) => now + step.gap
      :clock_put_back(step) => now - step.gap
    }
  }

  promised = readiness_of(course, kim, none, now).forecast else now
  loop {
    work(edit kim, course, :steady, now)
    next_due = dealer.next_retest(course, kim)
    if rushes_often or next_due is none { work(edit kim, course, :rush, now) }
    readiness = readiness_of(course, kim, none, now)
    expect (readiness.status == :ready) == (now == promised)
    now = next_due else return
    expect readiness.forecast == promised and now <= promised
  }
}
