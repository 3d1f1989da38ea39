import ./courses { Course }
import ./credits { Need }
import ./samples { course, day, yearly }

fn replayed(credential: Credential, taken: List<Course>, today: Str) -> Statement {
  statement(credential, CourseLog(taken), day(today))
}

// What each cycle needs, as in ["", "2.00 ethics, 3.00 any"].
fn Statement.needs(self) -> List<Text> {
  @cycles.map(cycle => cycle.needs.map(need => "{need.hours} {need.subject else "any"}").join(", "))
}

test "a short cycle is current through its last day, in grace for 31 more, and then lapsed" {
  taken = [course("2020-05-01", 9.99)]
  expect replayed(yearly(10), taken, each("2019-01-01", "2020-12-31")).standing == :current
  expect replayed(yearly(10), taken, each("2021-01-01", "2021-01-31")).standing == :in_grace
  expect replayed(yearly(10), taken, each("2021-02-01", "2022-01-15")).standing == :lapsed
}

test "with no grace, a short cycle lapses at once" {
  expect replayed(Credential { ..yearly(10), grace_days: 0 }, [], "2021-01-01").standing == :lapsed
}

test "each course counts in the cycle of its date" {
  taken = [course("2020-01-01", 4), course("2020-12-31", 6), course("2021-01-01", 3)]
  found = replayed(yearly(10), taken, "2021-06-01")
  expect found.standing == :current
  expect found.needs() == ["", "7.00 any"]
}

test "a missing minimum lapses a credential, however large the total" {
  found = replayed(yearly(10, [("ethics", 2)]), [course("2020-05-01", 100)], "2021-06-01")
  expect found.standing == :lapsed
  expect found.needs() == ["2.00 ethics", "2.00 ethics, 8.00 any"]
}

test "each cycle has its own caps" {
  taken = [
    course("2020-05-01", 10, "", "web"),
    course("2020-06-01", 6),
    course("2021-05-01", 10, "", "web"),
  ]
  expect replayed(yearly(10, caps: [("web", 4)]), taken, "2021-06-01").needs() == ["", "6.00 any"]
}

test "surplus is carried up to the limit" {
  credential = yearly(10, carryover: 4)
  expect replayed(credential, [course("2020-05-01", 13)], "2021-06-01").needs() == ["", "7.00 any"]
  expect replayed(credential, [course("2020-05-01", 30)], "2021-06-01").needs() == ["", "6.00 any"]
  expect replayed(credential, [course("2020-05-01", 13)], "2020-06-01").carrying
    == [Credit { course: 0, subject: none, hours: 3, basis: :carried }]
}

test "surplus is carried for one cycle only" {
  found = replayed(yearly(10, carryover: 50), [course("2020-05-01", 60)], "2022-06-01")
  expect found.needs() == ["", "", "10.00 any"]
}

test "carried hours are used first, so the cycle's own can be carried in turn" {
  taken = [course("2020-05-01", 14), course("2021-05-01", 9)]
  expect replayed(yearly(10, carryover: 4), taken, "2022-06-01").needs() == ["", "", "7.00 any"]
}

test "carried hours meet no minimum" {
  found = replayed(
    yearly(10, [("ethics", 2)], carryover: 10),
    [course("2020-05-01", 20, "ethics")],
    "2021-06-01",
  )
  expect found.needs() == ["", "2.00 ethics"]
}

test "a cycle that ends short carries nothing" {
  found =
    replayed(yearly(10, [("ethics", 2)], carryover: 5), [course("2020-05-01", 20)], "2021-06-01")
  expect found.needs() == ["2.00 ethics", "2.00 ethics, 8.00 any"]
}

test "hours over a cap aren't carried, and carried hours leave the next cap free" {
  taken = [course("2020-05-01", 10), course("2020-06-01", 9, "", "web")]
  found = replayed(yearly(10, caps: [("web", 3)], carryover: 8), taken, "2021-06-01")
  expect found.needs() == ["", "7.00 any"]
  expect found.cycles[1].room[0].hours == 3
}
