// The log of completed courses.
import time { Date }
import ./units { Hours, Name }

// One row of the log. A course that credentials value differently has a row for each.
pub data Course {
  date: Date,  // when it was completed
  title: Name,
  hours: Hours,
  format: Name,
  subjects: List<Name> = [],     // each hour may go to any one of these
  credentials: List<Name> = [],  // those that it's approved for, or empty for all
}

// Rows in order of date, title and then hours. No credential is served by two rows of one course.
pub type CourseLog {
  pub readonly courses: List<Course>,
  identities: List<Identity>,  // by row, since matching titles takes time
}

CourseLog is Equal

pub data RepeatedCourse { title: Name, date: Date }

RepeatedCourse is Shown {
  fn text(self) -> Text { "{@title} is logged twice on {@date}" }
}

// Rows are of one course if they have the same date and the same key for their titles.
type Identity = (Date, Text)

fn identity(row: Course) -> Identity { (row.date, units.key(row.title)) }

// No two rows of a course name the same credential, so no two rows of a log tie.
fn place(row: Course) -> (Identity, Hours, Text) {
  (identity(row), row.hours, row.credentials.map(name => units.key(name)).min() else "")
}

spec fn comes_before(a: Course, b: Course) -> Bool { place(a) < place(b) }

spec fn is_in_order(courses: [Course]) -> Bool {
  every later in 0..courses.size, earlier in 0..later {
    comes_before(courses[earlier], courses[later])
  }
}

// Fails if two rows of a course would serve one credential, which would count its hours twice.
pub fn CourseLog.new(take courses: List<Course>) -> CourseLog fails RepeatedCourse {
  claim if succeeds { is_permutation(result.courses, old courses) }
  claim if succeeds { is_in_order(result.courses) }

  // A course's rows stay as they were entered for now, so that a refusal names the later one.
  courses.sort_by(row => identity(row))
  identities = courses.map(row => identity(row))

  var named = Set<Text>(), has_several_rows = false  // `named` is by the course's earlier rows
  for at in 1..courses.size {
    if identities[at - 1] != identities[at] {
      named = Set()
      continue
    }

    earlier = courses[at - 1]
    row = courses[at]
    named.extend(earlier.credentials.map(name => units.key(name)))
    if earlier.credentials.is_empty()
        or row.credentials.is_empty()
        or row.credentials.any(name => named.has(units.key(name))) {
      fail RepeatedCourse { title: row.title, date: row.date }
    }

    has_several_rows = true
  }

  // This moves a row only within its course, so the identities stay in step.
  if has_several_rows { courses.sort_by(row => place(row)) }
  CourseLog { courses, identities }
}

// Returns how many rows each course has, in order.
internal fn CourseLog.row_counts(self) -> List<Size> {
  @identities.chunks_by(same => same).map(run => run.size)
}

// The order in which courses were entered makes no difference to a log, and so to any statement.
pub proof fn order_is_ignored(entered: List<Course>, shuffled: List<Course>) {
  require is_permutation(entered, shuffled)
  claim if CourseLog(entered) returns log and CourseLog(shuffled) returns other {
    identical(log, other)
  }

  if CourseLog(entered) returns log and CourseLog(shuffled) returns other {
    permutation_sorted(log.courses, other.courses, comes_before)
  }
}
