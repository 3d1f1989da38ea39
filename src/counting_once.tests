// Rule 1, Counting once: no two rows of a course serve one credential. The check that no hour is
// spent twice is tested in credits.tests.
import ./courses { Course, CourseLog, RepeatedCourse }
import ./naming { Name }
import ./samples { course, day, forum_row }
import ./units { Amount }

test "a course that's entered twice is refused, however it's spelled" {
  twice = [course("2020-01-01", 1, "tax"), course("2020-01-01", 1), course("2020-01-01", 2, "TAX")]
  expect CourseLog(twice) fails RepeatedCourse { title: "live TAX", .. }
}

test "a course's rows are refused exactly if two of them would serve one credential" {
  cells: List<List<Name>> = [[], ["a"], ["A ", "a"], ["b"], ["b", "a"], ["c"], ["C", "b"]]
  rows = List.filled_by(each(1..=3), at => forum_row(Amount(3 - at), cells[each(0..cells.size)]))
  is_counted_twice = ["a", "b", "c"].any(credential => {
    serving = rows.count(row => {
      row.credentials.is_empty()
        or row.credentials.any(name => name.trim().lower_ascii() == credential)
    })

    serving > 1
  })

  // These name the same credentials, but are other courses.
  others = [
    Course { ..forum_row(1, ["a"]), title: "Audit" },
    Course { ..forum_row(1, ["b"]), title: "Audit" },
    Course { ..forum_row(1, ["a", "b"]), date: day("2020-01-02") },
  ]
  if is_counted_twice {
    expect CourseLog(rows + others) fails RepeatedCourse { title: "Forum", .. }
  } else {
    expect CourseLog(rows + others).courses == others[..2] + rows.reversed() + others[2..]
  }
}

test "a refusal spells the title as the later row does, whatever its hours" {
  later = Course { ..forum_row(each(1, 3), ["CPA"]), title: "FORUM" }
  expect CourseLog([forum_row(2, ["CPA"]), later]) fails RepeatedCourse { title: "FORUM", .. }
}
