// Rule 4, Caps and carryover: whose cap an hour counts under. The rest is in carryover.tests.
import ./samples { course, needs_of, replayed, yearly }

test "each cycle has its own caps" {
  taken = [
    course("2020-05-01", 10, "", "web"),
    course("2020-06-01", 6),
    course("2021-05-01", 10, "", "web"),
  ]
  expect needs_of(replayed(yearly(10, caps: [("web", 4)]), taken, "2021-06-01")) == ["", "6.00 any"]
}

test "hours over a cap aren't carried, and carried hours leave the next cap free" {
  taken = [course("2020-05-01", 10), course("2020-06-01", 9, "", "web")]
  found = replayed(yearly(10, caps: [("web", 3)], carryover: 8), taken, "2021-06-01")
  expect needs_of(found) == ["", "7.00 any"]
  expect found.cycles[1].room[0].hours == 3
}

test "with what's carried in, a cycle can count more of a format than its cap" {
  taken = [
    course("2020-05-01", 10),
    course("2020-06-01", 4, "", "web"),
    course("2021-05-01", 2),
    course("2021-06-01", 4, "", "web"),
  ]
  expect needs_of(replayed(yearly(10, caps: [("web", 4)], carryover: 4), taken, "2021-12-31"))
    == ["", ""]
}
