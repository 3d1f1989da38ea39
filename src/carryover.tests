// Rule 4, Caps and carryover: what a cycle passes to the next. The rest is in caps.tests.
import ./samples { course, needs_of, replayed, yearly }

test "surplus is carried up to the limit" {
  credential = yearly(10, carryover: 4)
  expect needs_of(replayed(credential, [course("2020-05-01", 13)], "2021-06-01"))
    == ["", "7.00 any"]
  expect needs_of(replayed(credential, [course("2020-05-01", 30)], "2021-06-01"))
    == ["", "6.00 any"]
  expect replayed(credential, [course("2020-05-01", 13)], "2020-06-01").carrying
    == [Credit { course: 0, subject: none, hours: 3, basis: :carried }]
}

test "surplus is carried for one cycle only" {
  found = replayed(yearly(10, carryover: 50), [course("2020-05-01", 60)], "2022-06-01")
  expect needs_of(found) == ["", "", "10.00 any"]
}

test "carried hours are used first, so the cycle's own can be carried in turn" {
  taken = [course("2020-05-01", 14), course("2021-05-01", 9)]
  expect needs_of(replayed(yearly(10, carryover: 4), taken, "2022-06-01")) == ["", "", "7.00 any"]
}

test "a cycle that ends short carries nothing" {
  found =
    replayed(yearly(10, [("ethics", 2)], carryover: 5), [course("2020-05-01", 20)], "2021-06-01")
  expect needs_of(found) == ["2.00 ethics", "2.00 ethics, 8.00 any"]
}

test "a cycle that was made up carries nothing" {
  taken = [course("2020-05-01", 20), course("2021-04-01", 2, "ethics")]
  expect needs_of(replayed(yearly(10, [("ethics", 2)], carryover: 5), taken, "2021-04-01"))
    == ["", "2.00 ethics, 8.00 any"]
}
