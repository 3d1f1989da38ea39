// Which courses a cycle accepts, and what each of them can count toward.
import time { Date }
import ./courses { Course, CourseLog }
import ./naming { Name, includes, key, names }
import ./requirements { Credential }
import ./terms { Rules, Terms }

pub type Exclusion =
  | in_the_future
  | before_first_cycle
  | not_approved
  | subject_not_accepted
  | format_not_accepted

// An accepted course, with its names matched against one cycle's Rules.
pub data Candidate {
  course: Size,  // its position in the log
  date: Date,
  cap: Size?,            // the position of its format's cap
  minimums: List<Size>,  // the positions of the minimums that it can serve
}

// The course has been taken since the first cycle began, is approved for the credential, and is in
// a subject and a format that the terms accept.
pub spec fn accepts(credential: Credential, terms: Terms, course: Course, today: Date) -> Bool {
  credential.start <= course.date <= today
    and (course.credentials.is_empty() or names(course.credentials, credential.name))
    and (if terms.formats is some(listed) {
      names(listed + terms.former_formats, course.format) or names(terms.caps.keys(), course.format)
    })
    and if terms.subjects is some(listed) {
      any subject in course.subjects {
        names(listed + terms.former_subjects, subject) or names(terms.minimums.keys(), subject)
      }
    }
}

// The candidate stands for an accepted course, and lists only minimums in that course's subjects.
pub spec fn is_candidate(
  candidate: Candidate,
  credential: Credential,
  terms: Terms,
  rules: Rules,
  log: CourseLog,
  today: Date,
) -> Bool {
  log.courses.get(candidate.course) is some(course)
    and accepts(credential, terms, course, today)
    and candidate.date == course.date
    and every at in candidate.minimums {
      at < rules.minimums.size and names(course.subjects, rules.minimums[at].subject)
    }
}

pub spec fn is_by_date(pool: [Candidate]) -> Bool {
  every later in 0..pool.size, earlier in 0..later { pool[earlier].date <= pool[later].date }
}

// Returns the candidates through that date, from a pool that's by date.
pub fn through(pool: [Candidate], date: Date) -> [Candidate] {
  claim result.is_prefix_of(pool)
  claim if is_by_date(pool) {
    every candidate in result { candidate.date <= date }
  }

  pool[..pool.partition_point(candidate => candidate.date <= date)]
}

pub fn is_approved(row: Course, credential: Str) -> Bool {
  row.credentials.is_empty() or includes(row.credentials, credential)
}

// Returns why the course can't serve a cycle that has those terms, or none if it can.
pub fn exclusion(credential: Credential, terms: Terms, course: Course, today: Date) -> Exclusion? {
  claim (result is none) == accepts(credential, terms, course, today)

  if course.date > today { return :in_the_future }
  if course.date < credential.start { return :before_first_cycle }
  if not is_approved(course, credential.name) { return :not_approved }

  if terms.accepted_subjects() is some(accepted)
      and not course.subjects.any(subject => includes(accepted, subject)) {
    return :subject_not_accepted
  }

  if terms.accepted_formats() is some(accepted) and not includes(accepted, course.format) {
    return :format_not_accepted
  }

  none
}

// Returns the accepted courses from `first_day` on. They're by date, and within a day, the most
// useful to these terms come last: those that serve more minimums, and then those with no cap.
pub fn candidates(
  credential: Credential,
  terms: Terms,
  rules: Rules,
  log: CourseLog,
  first_day: Date,
  today: Date,
) -> List<Candidate> {
  claim every candidate in result {
    is_candidate(candidate, credential, terms, rules, log, today)
  }

  claim is_by_date(result)

  subject_keys = rules.minimums.map(minimum => key(minimum.subject))
  format_keys = rules.caps.map(cap => key(cap.format))

  // This runs again whenever the terms change, so each set of labels is matched only once.
  var matched = Map<Labels, Candidate?>(), found = List<Candidate>()
  for position, course in log.courses {
    invariant every candidate in found {
      is_candidate(candidate, credential, terms, rules, log, today)
    }

    invariant every labels, first in matched {
      if first is some(candidate) {
        is_candidate(candidate, credential, terms, rules, log, today)
          and Labels(log.courses[candidate.course]) == labels
      }
    }

    if not max(first_day, credential.start) <= course.date <= today { continue }

    labels = Labels(course)
    if matched.get(labels) is some(first) {
      if first is some(like) {
        found.push(Candidate { ..like, course: position, date: course.date })
      }
    } else if exclusion(credential, terms, course, today) is none {
      var minimums = course.subjects.filter_map(subject => position_of(subject, subject_keys))
      minimums.sort()
      minimums.dedup()
      cap = position_of(course.format, format_keys)
      candidate = Candidate { course: position, date: course.date, cap, minimums }
      matched[labels] = candidate
      found.push(candidate)
    } else {
      matched[labels] = none
    }
  }

  found.sort_by(candidate => (candidate.date, candidate.minimums.size, candidate.cap is none))
  found
}

// All that decides how a course counts, besides its date and its hours.
data Labels { format: Name, subjects: List<Name>, credentials: List<Name> }

fn Labels.new(course: Course) -> Labels {
  Labels { format: course.format, subjects: course.subjects, credentials: course.credentials }
}

fn position_of(name: Str, keys: [Text]) -> Size? { keys.find(key(name)) }
