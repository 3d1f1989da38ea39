// The log of completed courses.
import time { Date }
import ./naming { Name, names }
import ./units { Hours }

// One row of the log. A course that credentials value differently has a row for each.
pub data Course {
  date: Date,  // when it was completed
  title: Name,
  hours: Hours,
  format: Name,
  subjects: List<Name> = [],     // each hour may go to any one of these
  credentials: List<Name> = [],  // those that it's approved for, or empty for all
}

// Rows in order of date, title and then hours. No credential is served by two rows of one course.
pub type CourseLog {
  pub readonly courses: List<Course>,
  identities: List<Identity>,  // by row, since matching titles takes time
}
  claim not has_clash(@courses)
  claim are_identities_of(@identities, @courses)

CourseLog is Equal

pub data RepeatedCourse { title: Name, date: Date }

RepeatedCourse is Shown {
  fn text(self) -> Text { "{@title} is logged twice on {@date}" }
}

// Rows are of one course if they have the same date and the same key for their titles.
type Identity = (Date, Text)

fn identities_of(rows: [Course]) -> List<Identity> {
  claim are_identities_of(result, rows)

  var found = List<Identity>()
  for row in rows { found.push((row.date, naming.key(row.title))) }
  found
}

spec fn are_identities_of(identities: [Identity], rows: [Course]) -> Bool {
  identities.size == rows.size
    and every at, row in rows { identities[at] == (row.date, naming.key(row.title)) }
}

pub spec fn are_one_course(a: Course, b: Course) -> Bool {
  a.date == b.date and naming.key(a.title) == naming.key(b.title)
}

// They're rows of one course, and some credential would be served by both.
spec fn clash(a: Course, b: Course) -> Bool { are_one_course(a, b) and overlap(a, b) }

spec fn overlap(a: Course, b: Course) -> Bool {
  a.credentials.is_empty()
    or b.credentials.is_empty()
    or any name in b.credentials { names(a.credentials, name) }
}

spec fn has_clash(rows: [Course]) -> Bool {
  any later in 0..rows.size, earlier in 0..later { clash(rows[earlier], rows[later]) }
}

// Returns the key of the row's first credential in the alphabet. A course's rows never tie in that.
fn first_name(row: Course) -> Text {
  claim row.credentials.is_empty() or any name in row.credentials { naming.key(name) == result }

  row.credentials.map(name => naming.key(name)).min() else ""
}

spec fn comes_before(a: Course, b: Course) -> Bool {
  (a.date, naming.key(a.title), a.hours, first_name(a))
    < (b.date, naming.key(b.title), b.hours, first_name(b))
}

spec fn is_in_order(courses: [Course]) -> Bool {
  every later in 0..courses.size, earlier in 0..later {
    comes_before(courses[earlier], courses[later])
  }
}

// Fails if two rows of a course would serve one credential, which would count its hours twice.
pub fn CourseLog.new(take courses: List<Course>) -> CourseLog fails RepeatedCourse {
  claim fails == has_clash(old courses)
  claim if succeeds { is_permutation(result.courses, old courses) }
  claim if succeeds { is_in_order(result.courses) }

  // A course's rows stay as they were entered for now, so that a refusal names the later one.
  courses.sort_by(row => (row.date, naming.key(row.title)))
  proof clashes_in_any_order(courses, old courses)
  identities = identities_of(courses)
  if first_clash(courses, identities) is some(at) {
    fail RepeatedCourse { title: courses[at].title, date: courses[at].date }
  }

  // Matching credentials takes time, and is needed only to order a course's several rows.
  if not has_neighbors_alike(identities) { return CourseLog { courses, identities } }

  spec by_course = courses
  courses.sort_by(row => (row.date, naming.key(row.title), row.hours, first_name(row)))
  proof clashes_in_any_order(courses, by_course)
  proof no_rows_tie(courses)
  CourseLog { identities: identities_of(courses), courses }
}

// Returns the position of the first row that clashes with an earlier one.
fn first_clash(rows: [Course], identities: [Identity]) -> Size? {
  proved require are_identities_of(identities, rows)
  proved require every later in 0..rows.size, earlier in 0..later {
    identities[earlier] <= identities[later]
  }

  claim (result is not none) == has_clash(rows)
  claim if result is some(at) { at < rows.size }

  // The course in hand begins at `first`. `named` gathers the credentials of its earlier rows.
  var named = Set<Text>(), first: Size = 0
  for at, row in rows {
    invariant first <= at and (at == 0 or first < at)
    invariant every before in 0..at {
      (identities[before] == identities[first]) == (before >= first)
    }

    invariant every before in first + 1..at { not rows[before].credentials.is_empty() }
    invariant every key: Text {
      named.has(key) == any before in first..at - 1 {
        any name in rows[before].credentials { naming.key(name) == key }
      }
    }

    // No two of the rows so far clash.
    invariant every later in 0..at, earlier in 0..later { not clash(rows[earlier], rows[later]) }

    if at == 0 or identities[at] != identities[first] {
      named = Set()
      first = at
      continue
    }

    if rows[first].credentials.is_empty() or row.credentials.is_empty() { return at }

    named.extend(rows[at - 1].credentials.map(name => naming.key(name)))
    prove every name in row.credentials {
      named.has(naming.key(name))
        == any before in first..at { names(rows[before].credentials, name) }
    }

    if row.credentials.any(name => named.has(naming.key(name))) { return at }

    prove every before in first..at { not overlap(rows[before], row) }
  }

  none
}

fn has_neighbors_alike(identities: [Identity]) -> Bool {
  claim result == any at in 1..identities.size { identities[at - 1] == identities[at] }

  for at in 1..identities.size {
    if identities[at - 1] == identities[at] { return true }
  }

  false
}

proof fn clashes_in_any_order(rows: [Course], shuffled: [Course]) {
  require is_permutation(rows, shuffled)
  claim has_clash(rows) == has_clash(shuffled)
}

proof fn no_rows_tie(rows: [Course]) {
  require not has_clash(rows)
  claim every later in 0..rows.size, earlier in 0..later {
    if are_one_course(rows[earlier], rows[later]) {
      first_name(rows[earlier]) != first_name(rows[later])
    }
  }
}

// Returns how many rows each course has, in order.
internal fn CourseLog.row_counts(self) -> List<Size> {
  @identities.chunks_by(same => same).map(run => run.size)
}

// The order in which courses were entered makes no difference to a log, and so to any statement.
pub proof fn order_is_ignored(entered: List<Course>, shuffled: List<Course>) {
  require is_permutation(entered, shuffled)
  claim if CourseLog(entered) returns log and CourseLog(shuffled) returns other {
    identical(log, other)
  }

  if CourseLog(entered) returns log and CourseLog(shuffled) returns other {
    permutation_sorted(log.courses, other.courses, comes_before)
  }
}
