import ./courses { Course, CourseLog }
import ./eligibility
import ./requirements { Credential }
import ./samples { course, day, yearly }

// Each share is written as "course:subject:hours", where the course is its position by date.
fn allocated(credential: Credential, taken: List<Course>) -> List<Text> {
  rules = Rules(credential.terms())
  log = CourseLog(taken)
  pool = eligibility.candidates(
    credential,
    credential.terms(),
    rules,
    log,
    credential.start,
    day("2030-01-01"),
  )
  unspent = log.courses.map(entry => entry.hours)
  allocate(Problem { rules, elective: rules.elective, pool, last_day: day("2020-12-31"), unspent })
    .map(share => {
      subject = if share.minimum is some(at) { rules.minimums[at].subject[..] } else { "any" }
      "{share.course}:{subject}:{share.hours}"
    })
}

expect allocated(yearly(10), []).is_empty()

test "hours go to a minimum first, and then to the rest" {
  expect allocated(yearly(10, [("ethics", 2)]), [course("2020-01-01", 3.25, "ethics")])
    == ["0:ethics:2.00", "0:any:1.25"]
}

test "general hours leave a minimum's room empty" {
  expect allocated(yearly(10, [("ethics", 2)]), [course("2020-01-01", 50)]) == ["0:any:8.00"]
}

test "early general hours don't shut a required subject out of a capped format" {
  taken = [course("2020-01-01", 5, "tax", "web"), course("2020-02-01", 2, "ethics", "web")]
  expect allocated(yearly(10, [("ethics", 2)], [("web", 5)]), taken)
    == ["0:any:3.00", "1:ethics:2.00"]
}

test "a course on two subjects goes where it's needed, and counts once" {
  credential = yearly(4, [("ethics", 2), ("law", 2)])
  both = course("2020-01-01", 2, "ethics law")
  expect allocated(credential, [both]) == ["0:ethics:2.00"]
  expect allocated(credential, [both, course("2020-02-01", 2, "ethics")])
    == ["0:law:2.00", "1:ethics:2.00"]
}

test "a cap of zero rules a format out" {
  expect allocated(yearly(10, caps: [("web", 0)]), [course("2020-01-01", 5, "", "web")]).is_empty()
}

test "the largest hours fit" {
  taken = [course("2020-01-01", 1_000_000), course("2020-01-02", 1_000_000)]
  expect allocated(yearly(1_000_000), taken) == ["0:any:1000000.00"]
}
