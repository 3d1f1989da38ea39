// Rule 3, Minimums: no other hours excuse a subject.
import ./samples { course, needs_of, replayed, yearly }

test "a missing minimum lapses a credential, however large the total" {
  found = replayed(yearly(10, [("ethics", 2)]), [course("2020-05-01", 100)], "2021-06-01")
  expect found.standing == :lapsed
  expect needs_of(found) == ["2.00 ethics", "2.00 ethics, 8.00 any"]
}

test "carried hours meet no minimum" {
  found = replayed(
    yearly(10, [("ethics", 2)], carryover: 10),
    [course("2020-05-01", 20, "ethics")],
    "2021-06-01",
  )
  expect needs_of(found) == ["", "2.00 ethics"]
}

test "a missing subject is made up only in that subject" {
  taken = [course("2020-05-01", 20), course("2021-03-01", 8), course("2021-04-01", 3, "ethics")]
  credential = yearly(10, [("ethics", 2)], carryover: 5)
  expect needs_of(replayed(credential, taken, "2021-03-01")) == ["2.00 ethics", "2.00 ethics"]
  expect needs_of(replayed(credential, taken, "2021-04-01")) == ["", "1.00 ethics"]
}
