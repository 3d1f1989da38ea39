// Which courses a credential accepts, and what each of them can count toward.
import time { Date }
import ./courses { Course, CourseLog }
import ./requirements { Credential, Rules }
import ./units { Name, key }

pub type Exclusion = in_the_future | before_first_cycle | not_approved | subject_not_accepted

// An accepted course, with its names matched against one credential's Rules.
pub data Candidate {
  course: Size,  // its position in the log
  date: Date,
  cap: Size?,            // the position of its format's cap
  minimums: List<Size>,  // the positions of the minimums that it can serve
}

fn includes(names: [Name], name: Str) -> Bool { names.any(other => key(other) == key(name)) }

// Returns why the course can't serve the credential, or none if it can.
pub fn exclusion(credential: Credential, course: Course, today: Date) -> Exclusion? {
  if course.date > today { return :in_the_future }
  if course.date < credential.start { return :before_first_cycle }
  if not course.credentials.is_empty() and not includes(course.credentials, credential.name) {
    return :not_approved
  }

  if credential.subjects is some(listed) {
    accepted = listed + credential.minimums.keys()
    if not course.subjects.any(subject => includes(accepted, subject)) {
      return :subject_not_accepted
    }
  }

  none
}

// Returns the accepted courses in the order that make-up draws on them. That's by date, and within
// a day, the most useful come last, so that they stay for the new cycle: those that serve more
// minimums, and then those with no cap.
pub fn candidates(
  credential: Credential,
  rules: Rules,
  log: CourseLog,
  today: Date,
) -> List<Candidate> {
  subject_keys = rules.minimums.map(minimum => key(minimum.subject))
  format_keys = rules.caps.map(cap => key(cap.format))
  var found = List<Candidate>()
  for position, course in log.courses {
    if exclusion(credential, course, today) is not none { continue }

    var minimums = course.subjects.filter_map(subject => position_of(subject, subject_keys))
    minimums.sort()
    minimums.dedup()
    cap = position_of(course.format, format_keys)
    found.push(Candidate { course: position, date: course.date, cap, minimums })
  }

  found.sort_by(candidate => (candidate.date, candidate.minimums.size, candidate.cap is none))
  found
}

fn position_of(name: Str, keys: [Text]) -> Size? { keys.find(key(name)) }
