import time
import ./audit { audit }
import ./course { Course }
import ./learner { Learner }
import ./names { Name }
import ./paste

// For a test that cares only about the gaps between its times.
pub const start = Moment.from_seconds(1_800_000_000)

// They have no progress yet.
pub fn someone(name: Str, company: Str = "Ash") -> Learner {
  Learner { name: Name(name), company: Name(company) }
}

pub fn course_of(company: Str, lines: [Str]) -> Course {
  Course(audit(paste.read(lines.join("\n"))), Name(company))
}

// A time in March 2027, such as "09:00" or "09:10:30", in UTC. A test's browser starts on the 1st.
pub fn march(day: Int, clock: Str) -> Moment {
  date = time.Date.of(2027, 3, day) else panic("it's a day in March")
  date.at(time.TimeOfDay.parse(clock) else panic("it's a time of day"))
}
