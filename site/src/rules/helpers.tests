import ./audit { audit }
import ./course { Course }
import ./names { Name }
import ./paste

pub fn course_of(company: Str, lines: [Str]) -> Course {
  Course(audit(paste.read(lines.join("\n"))), Name(company))
}
