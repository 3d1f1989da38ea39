import ./samples { course, day }
import ./units { Amount }

test "a log is put in order" {
  first = course("2020-01-01", 1, "tax")
  second = course("2020-02-01", 1, "ethics")
  third = course("2020-02-01", 1, "tax")
  expect CourseLog([third, first, second]).courses == [first, second, third]
}

test "a course that's entered twice is refused, however it's spelled" {
  twice = [course("2020-01-01", 1, "tax"), course("2020-01-01", 1), course("2020-01-01", 2, "TAX")]
  expect CourseLog(twice) fails RepeatedCourse { title: "live TAX", .. }
}

fn forum(hours: Hours, credentials: List<Name>) -> Course {
  Course { ..course("2020-01-01", hours), title: "Forum", credentials }
}

test "a course's rows are put in order of hours, and then of the credentials that they name" {
  rows = [forum(1, ["notary"]), forum(2, ["Pilot", "bar"]), forum(2, ["CPA", "cpa"])]
  for (a, b, c) in [(0, 1, 2), (0, 2, 1), (1, 0, 2), (1, 2, 0), (2, 0, 1), (2, 1, 0)] {
    expect CourseLog([rows[a], rows[b], rows[c]]).courses == rows
  }
}

test "a course's rows are refused exactly if two of them would serve one credential" {
  cells: List<List<Name>> = [[], ["a"], ["A ", "a"], ["b"], ["b", "a"], ["c"], ["C", "b"]]
  rows = List.filled_by(each(1..=3), at => forum(Amount(3 - at), cells[each(0..cells.size)]))
  is_counted_twice = ["a", "b", "c"].any(credential => {
    serving = rows.count(row => {
      row.credentials.is_empty()
        or row.credentials.any(name => name.trim().lower_ascii() == credential)
    })

    serving > 1
  })

  // These name the same credentials, but are other courses.
  others = [
    Course { ..forum(1, ["a"]), title: "Audit" },
    Course { ..forum(1, ["b"]), title: "Audit" },
    Course { ..forum(1, ["a", "b"]), date: day("2020-01-02") },
  ]
  if is_counted_twice {
    expect CourseLog(rows + others) fails RepeatedCourse { title: "Forum", .. }
  } else {
    expect CourseLog(rows + others).courses == others[..2] + rows.reversed() + others[2..]
  }
}

test "a refusal spells the title as the later row does, whatever its hours" {
  later = Course { ..forum(each(1, 3), ["CPA"]), title: "FORUM" }
  expect CourseLog([forum(2, ["CPA"]), later]) fails RepeatedCourse { title: "FORUM", .. }
}
