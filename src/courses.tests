import ./samples { course }

test "a log is put in order" {
  first = course("2020-01-01", 1, "tax")
  second = course("2020-02-01", 1, "ethics")
  third = course("2020-02-01", 1, "tax")
  expect CourseLog([third, first, second]).courses == [first, second, third]
}

test "a course that's entered twice is refused, however it's spelled" {
  twice = [course("2020-01-01", 1, "tax"), course("2020-01-01", 1), course("2020-01-01", 2, "TAX")]
  expect CourseLog(twice) fails RepeatedCourse { title: "live TAX", .. }
}
