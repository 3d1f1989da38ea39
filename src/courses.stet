// The log of completed courses.
import time { Date }
import ./units { Hours, Name }

// One row of the log. A course that credentials value differently has a row for each.
pub data Course {
  date: Date,  // when it was completed
  title: Name,
  hours: Hours,
  format: Name,
  subjects: List<Name> = [],     // each hour may go to any one of these
  credentials: List<Name> = [],  // those that it's approved for, or empty for all
}

// Rows in order of date, title and then hours. No credential is served by two rows of one course.
pub type CourseLog { pub readonly courses: List<Course> }

pub data RepeatedCourse { title: Name, date: Date }

RepeatedCourse is Shown {
  fn text(self) -> Text { "{@title} is logged twice on {@date}" }
}

// Rows are of one course if they have the same identity.
pub fn identity(row: Course) -> (Date, Text) { (row.date, units.key(row.title)) }

// No two rows of a course name the same credential, so no two rows of a log tie.
fn place(row: Course) -> ((Date, Text), Hours, Text) {
  (identity(row), row.hours, row.credentials.map(name => units.key(name)).min() else "")
}

spec fn comes_before(a: Course, b: Course) -> Bool { place(a) < place(b) }

spec fn is_in_order(courses: [Course]) -> Bool {
  every later in 0..courses.size, earlier in 0..later {
    comes_before(courses[earlier], courses[later])
  }
}

// Fails if two rows of a course would serve one credential, which would count its hours twice.
pub fn CourseLog.new(take courses: List<Course>) -> CourseLog fails RepeatedCourse {
  claim if succeeds { is_permutation(result.courses, old courses) }
  claim if succeeds { is_in_order(result.courses) }

  // A course's rows stay as they were entered for now, so that a refusal names the later one.
  courses.sort_by(row => identity(row))
  if first_repeat(courses) is some(at) {
    fail RepeatedCourse { title: courses[at].title, date: courses[at].date }
  }

  courses.sort_by(row => place(row))
  CourseLog { courses }
}

// Returns the position of the first row that shares a credential with an earlier row of its course.
fn first_repeat(rows: [Course]) -> Size? {
  var named = Set<Text>()  // by the earlier rows of the course
  for at in 1..rows.size {
    earlier = rows[at - 1]
    row = rows[at]
    if earlier.date != row.date or identity(earlier) != identity(row) {
      named = Set()
      continue
    }

    if earlier.credentials.is_empty() or row.credentials.is_empty() { return at }
    named.extend(earlier.credentials.map(name => units.key(name)))
    if row.credentials.any(name => named.has(units.key(name))) { return at }
  }

  none
}

// The order in which courses were entered makes no difference to a log, and so to any statement.
pub proof fn order_is_ignored(entered: List<Course>, shuffled: List<Course>) {
  require is_permutation(entered, shuffled)
  claim if CourseLog(entered) returns log and CourseLog(shuffled) returns other {
    identical(log, other)
  }

  if CourseLog(entered) returns log and CourseLog(shuffled) returns other {
    permutation_sorted(log.courses, other.courses, comes_before)
  }
}
