// The log of completed courses.
import time { Date }
import ./units { Hours, Name }

pub data Course {
  date: Date,  // when it was completed
  title: Name,
  hours: Hours,
  format: Name,
  subjects: List<Name> = [],     // each hour may go to any one of these
  credentials: List<Name> = [],  // those that it's approved for, or empty for all
}

// Courses in order of date and then title, with none entered twice.
pub type CourseLog { pub readonly courses: List<Course> }

pub data RepeatedCourse { title: Name, date: Date }

RepeatedCourse is Shown {
  fn text(self) -> Text { "{@title} is logged twice on {@date}" }
}

// Fails if a title appears twice on one date, since a pasted row would count its hours twice.
pub fn CourseLog.new(take courses: List<Course>) -> CourseLog {
  courses.sort_by(course => (course.date, units.key(course.title)))
  for i in 1..courses.size {
    earlier = courses[i - 1]
    course = courses[i]
    if earlier.date == course.date and units.key(earlier.title) == units.key(course.title) {
      fail RepeatedCourse { title: course.title, date: course.date }
    }
  }

  CourseLog { courses }
}
