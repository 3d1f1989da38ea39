import ./samples { course, forum_row }

test "a log is put in order" {
  first = course("2020-01-01", 1, "tax")
  second = course("2020-02-01", 1, "ethics")
  third = course("2020-02-01", 1, "tax")
  expect CourseLog([third, first, second]).courses == [first, second, third]
}

test "a course's rows are put in order of hours, and then of the credentials that they name" {
  rows = [forum_row(1, ["notary"]), forum_row(2, ["Pilot", "bar"]), forum_row(2, ["CPA", "cpa"])]
  for (a, b, c) in [(0, 1, 2), (0, 2, 1), (1, 0, 2), (1, 2, 0), (2, 0, 1), (2, 1, 0)] {
    expect CourseLog([rows[a], rows[b], rows[c]]).courses == rows
  }
}
