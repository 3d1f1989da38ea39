// The log of completed courses.
import time { Date }
import ./units { Hours, Name }

pub data Course {
  date: Date,  // when it was completed
  title: Name,
  hours: Hours,
  format: Name,
  subjects: List<Name> = [],     // each hour may go to any one of these
  credentials: List<Name> = [],  // those that it's approved for, or empty for all
}

// Courses in order of date and then title, with none entered twice.
pub type CourseLog { pub readonly courses: List<Course> }

pub data RepeatedCourse { title: Name, date: Date }

RepeatedCourse is Shown {
  fn text(self) -> Text { "{@title} is logged twice on {@date}" }
}

spec fn comes_before(a: Course, b: Course) -> Bool {
  (a.date, units.key(a.title)) < (b.date, units.key(b.title))
}

spec fn is_in_order(courses: [Course]) -> Bool {
  every later in 0..courses.size, earlier in 0..later {
    comes_before(courses[earlier], courses[later])
  }
}

// Fails if a title appears twice on one date, since a pasted row would count its hours twice.
pub fn CourseLog.new(take courses: List<Course>) -> CourseLog fails RepeatedCourse {
  claim if succeeds { is_permutation(result.courses, old courses) }
  claim if succeeds { is_in_order(result.courses) }

  courses.sort_by(course => (course.date, units.key(course.title)))
  for i in 1..courses.size {
    earlier = courses[i - 1]
    course = courses[i]
    if earlier.date == course.date and units.key(earlier.title) == units.key(course.title) {
      fail RepeatedCourse { title: course.title, date: course.date }
    }
  }

  CourseLog { courses }
}

// The order in which courses were entered makes no difference to a log, and so to any statement.
pub proof fn order_is_ignored(entered: List<Course>, shuffled: List<Course>) {
  require is_permutation(entered, shuffled)
  claim if CourseLog(entered) returns log and CourseLog(shuffled) returns other {
    identical(log, other)
  }

  if CourseLog(entered) returns log and CourseLog(shuffled) returns other {
    permutation_sorted(log.courses, other.courses, comes_before)
  }
}
