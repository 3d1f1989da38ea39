// Explains the hours that no cycle has.
import time { Date }
import ./courses { CourseLog }
import ./cycles { Cycle }
import ./eligibility { Exclusion }
import ./naming { Name }
import ./requirements { Credential }
import ./units { Hours }

// Hours of a course that no cycle has. With no exclusion, the course was accepted, but they were
// over a cap, or a surplus that couldn't be carried. A row for other credentials has no entry if
// its course has a row for this one.
pub data Uncounted { course: Size, hours: Hours, exclusion: Exclusion? }

// Each course is judged by the terms of the cycle that it's dated in. One that's in no cycle is
// excluded for its date, whatever the terms.
pub fn explain(
  credential: Credential,
  history: [Cycle],
  log: CourseLog,
  today: Date,
  unspent: [Hours],
) -> List<Uncounted> {
  var found = List<Uncounted>()
  for course in rows_to_explain(credential.name, log) {
    hours = unspent[course]
    if hours == 0 { continue }
    taken = log.courses[course]
    number = history[1..].partition_point(cycle => cycle.period.first_day <= taken.date)
    exclusion = eligibility.exclusion(credential, history[number].terms, taken, today)
    found.push(Uncounted { course, hours, exclusion })
  }

  found
}

// Returns the position of each course's row for the credential, or of all its rows if it has none.
fn rows_to_explain(credential: Name, log: CourseLog) -> List<Size> {
  var positions = List<Size>(), first: Size = 0
  for count in log.row_counts() {
    rows = log.courses[first..first + count]
    if count > 1 and rows.find_where(row => eligibility.is_approved(row, credential)) is some(at) {
      positions.push(first + at)
    } else {
      for at in first..first + count { positions.push(at) }
    }

    first += count
  }

  positions
}
