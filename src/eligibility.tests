import ./samples { course, day, yearly }

fn excluded(credential: Credential, taken: Course, today: Date) -> Exclusion? {
  exclusion(credential, credential.terms(), taken, today)
}

test "only courses from the first day through today count" {
  today = day("2020-06-01")
  expect excluded(yearly(10), course("2019-12-31", 1), today) == :before_first_cycle
  expect excluded(yearly(10), course(each("2020-01-01", "2020-06-01"), 1), today) is none
  expect excluded(yearly(10), course("2020-06-02", 1), today) == :in_the_future
}

test "a course that names credentials serves only those" {
  taken = course("2020-03-01", 1)
  expect excluded(yearly(10), Course { ..taken, credentials: ["Bar", "cpa"] }, taken.date) is none
  expect excluded(yearly(10), Course { ..taken, credentials: ["Bar"] }, taken.date) == :not_approved
}

test "a credential that lists subjects accepts those and its minimums" {
  picky = Credential { ..yearly(10, [("ethics", 1)]), subjects: ["tax"] }
  today = day("2020-06-01")
  expect excluded(picky, course("2020-03-01", 1, each("Tax", "art ethics")), today) is none
  expect excluded(picky, course("2020-03-01", 1, each("", "art")), today) == :subject_not_accepted
}

test "a credential that lists formats accepts those and its caps, and gives any other reason first" {
  picky = Credential { ..yearly(10, caps: [("web", 1)]), subjects: ["tax"], formats: ["live"] }
  today = day("2020-06-01")
  expect excluded(picky, course("2020-03-01", 1, "tax", each("Live", "WEB")), today) is none
  expect excluded(picky, course("2020-03-01", 1, "tax", "webb"), today) == :format_not_accepted
  expect excluded(picky, course("2020-03-01", 1, "art", "webb"), today) == :subject_not_accepted
}

test "names are matched to minimums and caps" {
  credential = yearly(10, [("ethics", 1), ("law", 1)], [("video", 1), ("web", 5)])
  log = CourseLog([
    course("2019-03-01", 1),
    course("2020-03-01", 1, "LAW art Ethics law", "Web"),
    course("2020-03-01", 1, "art", "workshop"),
  ])
  date = day("2020-03-01")
  terms = credential.terms()
  expect candidates(credential, terms, Rules(terms), log, credential.start, date) == [
    Candidate { course: 2, date, cap: none, minimums: [] },
    Candidate { course: 1, date, cap: 1, minimums: [0, 1] },
  ]
}
