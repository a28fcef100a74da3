import ./helpers { course_of, someone, start }
import ./names { Name }

test "a shift ends after ten tickets, and a second answer to one is ignored" {
  course = course_of("Ash", ["Ash,A,B"])
  learner = someone("Kim")
  var shift = Shift(:steady)
  for seed in 0..12 {
    shift.go_on(course, learner, start, seed)
    _ = shift.answer(:queue(Name("A")), 1h)
    expect shift.answer(:queue(Name("B")), 1h) is none
  }

  expect shift.stage is :over and shift.count(:habit) == 10 and shift.count(:right) == 0
}

test "a right answer that comes after the limit is too slow" {
  course = course_of("Ash", ["Ash,A,B"])
  var learner = someone("Kim")
  learner.record(course.routes[0], :right, false, start)
  for (elapsed, verdict) in [(8s, Verdict.right), (8001ms, Verdict.too_slow)] {
    var shift = Shift(:rush)
    shift.go_on(course, learner, start, 1)
    expect shift.answer(:queue(Name("B")), elapsed)?.verdict == verdict
  }
}
