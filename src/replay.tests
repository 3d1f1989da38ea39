import ./courses { Course }
import ./credits { Need }
import ./samples { course, day, yearly }

fn replayed(credential: Credential, taken: List<Course>, today: Str) -> Statement {
  statement(credential, CourseLog(taken), day(today))
}

// What each cycle needs, as in ["", "2.00 ethics, 3.00 any"].
fn Statement.needs(self) -> List<Text> {
  @cycles.map(cycle => cycle.needs.map(need => "{need.hours} {need.subject else "any"}").join(", "))
}

test "a short cycle is current through its last day, in grace for 31 more, and then lapsed" {
  taken = [course("2020-05-01", 9.99)]
  expect replayed(yearly(10), taken, each("2019-01-01", "2020-12-31")).standing == :current
  expect replayed(yearly(10), taken, each("2021-01-01", "2021-01-31")).standing == :in_grace
  expect replayed(yearly(10), taken, each("2021-02-01", "2022-01-15")).standing == :lapsed
}

test "with no grace, a short cycle lapses at once" {
  expect replayed(Credential { ..yearly(10), grace_days: 0 }, [], "2021-01-01").standing == :lapsed
}

test "each course counts in the cycle of its date" {
  taken = [course("2020-01-01", 4), course("2020-12-31", 6), course("2021-01-01", 3)]
  found = replayed(yearly(10), taken, "2021-06-01")
  expect found.standing == :current
  expect found.needs() == ["", "7.00 any"]
}

test "a missing minimum lapses a credential, however large the total" {
  found = replayed(yearly(10, [("ethics", 2)]), [course("2020-05-01", 100)], "2021-06-01")
  expect found.standing == :lapsed
  expect found.needs() == ["2.00 ethics", "2.00 ethics, 8.00 any"]
}

test "each cycle has its own caps" {
  taken = [
    course("2020-05-01", 10, "", "web"),
    course("2020-06-01", 6),
    course("2021-05-01", 10, "", "web"),
  ]
  expect replayed(yearly(10, caps: [("web", 4)]), taken, "2021-06-01").needs() == ["", "6.00 any"]
}

test "surplus is carried up to the limit" {
  credential = yearly(10, carryover: 4)
  expect replayed(credential, [course("2020-05-01", 13)], "2021-06-01").needs() == ["", "7.00 any"]
  expect replayed(credential, [course("2020-05-01", 30)], "2021-06-01").needs() == ["", "6.00 any"]
  expect replayed(credential, [course("2020-05-01", 13)], "2020-06-01").carrying
    == [Credit { course: 0, subject: none, hours: 3, basis: :carried }]
}

test "surplus is carried for one cycle only" {
  found = replayed(yearly(10, carryover: 50), [course("2020-05-01", 60)], "2022-06-01")
  expect found.needs() == ["", "", "10.00 any"]
}

test "carried hours are used first, so the cycle's own can be carried in turn" {
  taken = [course("2020-05-01", 14), course("2021-05-01", 9)]
  expect replayed(yearly(10, carryover: 4), taken, "2022-06-01").needs() == ["", "", "7.00 any"]
}

test "carried hours meet no minimum" {
  found = replayed(
    yearly(10, [("ethics", 2)], carryover: 10),
    [course("2020-05-01", 20, "ethics")],
    "2021-06-01",
  )
  expect found.needs() == ["", "2.00 ethics"]
}

test "a cycle that ends short carries nothing" {
  found =
    replayed(yearly(10, [("ethics", 2)], carryover: 5), [course("2020-05-01", 20)], "2021-06-01")
  expect found.needs() == ["2.00 ethics", "2.00 ethics, 8.00 any"]
}

test "hours over a cap aren't carried, and carried hours leave the next cap free" {
  taken = [course("2020-05-01", 10), course("2020-06-01", 9, "", "web")]
  found = replayed(yearly(10, caps: [("web", 3)], carryover: 8), taken, "2021-06-01")
  expect found.needs() == ["", "7.00 any"]
  expect found.cycles[1].room[0].hours == 3
}

test "make-up pays the old cycle first, and isn't counted in the new one" {
  taken = [course("2020-05-01", 7), course("2021-01-10", 5)]
  expect replayed(yearly(10), taken, "2021-01-09").standing == :in_grace

  found = replayed(yearly(10), taken, "2021-01-10")
  expect found.standing == :current
  expect found.needs() == ["", "8.00 any"]
  expect found.cycles[0].made_up_on == day("2021-01-10")
  expect found.cycles[0].credits[1]
    == Credit { course: 1, subject: none, hours: 3, basis: :make_up }
}

test "after a lapse, shortfalls are paid oldest first, until the credential is current" {
  taken = [course("2022-03-01", 14), course("2022-04-01", 7)]
  expect replayed(yearly(10), taken, "2022-03-01").needs() == ["", "6.00 any", "10.00 any"]
  expect replayed(yearly(10), taken, "2022-03-31").standing == :lapsed
  expect replayed(yearly(10), taken, "2022-04-01").needs() == ["", "", "9.00 any"]
  expect replayed(yearly(10), taken, "2022-04-01").standing == :current
}

test "paying an old lapse leaves a newer shortfall in grace" {
  expect replayed(yearly(10), [course("2022-01-05", 12)], "2022-01-05").standing == :in_grace
}

test "a missing subject is made up only in that subject" {
  taken = [course("2020-05-01", 20), course("2021-03-01", 8), course("2021-04-01", 3, "ethics")]
  credential = yearly(10, [("ethics", 2)], carryover: 5)
  expect replayed(credential, taken, "2021-03-01").needs() == ["2.00 ethics", "2.00 ethics"]
  expect replayed(credential, taken, "2021-04-01").needs() == ["", "1.00 ethics"]
}

test "a cycle that was made up carries nothing" {
  taken = [course("2020-05-01", 20), course("2021-04-01", 2, "ethics")]
  expect replayed(yearly(10, [("ethics", 2)], carryover: 5), taken, "2021-04-01").needs()
    == ["", "2.00 ethics, 8.00 any"]
}

test "make-up is held to the old cycle's cap, and leaves the new one's free" {
  taken = [course("2020-05-01", 3, "", "web"), course("2021-01-10", 9, "", "web")]
  expect replayed(yearly(10, caps: [("web", 4)]), taken, "2021-01-10").needs()
    == ["6.00 any", "6.00 any"]
}

test "a required subject can be made up in a format whose cap general hours had filled" {
  taken = [
    course("2020-05-01", 8, "", "web"),
    course("2021-01-05", 2),
    course("2021-01-10", 2, "ethics", "web"),
  ]
  found = replayed(yearly(10, [("ethics", 2)], [("web", 8)]), taken, "2021-01-10")
  expect found.needs() == ["", "2.00 ethics, 8.00 any"]
}

test "make-up spares a subject that's still required, if other hours come by its closing day" {
  credential = yearly(10, [("ethics", 2)])
  taken = [course("2020-05-01", 8, "ethics"), course("2021-01-10", 2, "ethics")]
  in_time = course(each("2021-01-10", "2021-01-11", "2021-01-31"), 2, "tax")
  expect replayed(credential, taken + [in_time], "2021-02-01").needs() == ["", "8.00 any"]
  expect replayed(credential, taken + [course("2021-02-01", 2, "tax")], "2021-02-01").needs()
    == ["", "2.00 ethics, 6.00 any"]
}

test "of two courses on one day, make-up spares the one that no cap limits" {
  taken = [
    course("2020-05-01", 2),
    course("2021-01-10", 2),
    course("2021-01-10", 2, "", "web"),
    course("2021-02-01", 2, "", "web"),
  ]
  expect replayed(yearly(4, caps: [("web", 2)]), taken, "2021-02-01").needs() == ["", ""]
}

test "hours that count nowhere are listed, with the reason" {
  taken = [course("2019-05-01", 1), course("2020-05-01", 15), course("2020-07-01", 3)]
  expect replayed(yearly(10, carryover: 2), taken, "2020-06-01").uncounted == [
    Uncounted { course: 0, hours: 1, exclusion: :before_first_cycle },
    Uncounted { course: 1, hours: 3, exclusion: none },
    Uncounted { course: 2, hours: 3, exclusion: :in_the_future },
  ]
}

test "a cap binds a format that was pasted with a no-break space" {
  credential = yearly(10, caps: [("self study", 4)])
  taken = [course("2020-05-01", 10, "", "self\u{a0}study")]
  expect replayed(credential, taken, "2021-06-01").standing == :lapsed
}

test "between two courses of one day that are as useful, make-up takes the first by title" {
  credential = yearly(3, [("ethics", 1), ("law", 1)])
  taken = [course("2020-05-01", 2, "ethics law"), course("2021-03-01", 1, "law")]
  ethics = course("2021-03-01", 1, "ethics")
  expect replayed(credential, taken + [Course { ..ethics, title: "A" }], "2021-06-01").needs()
    == ["", "1.00 ethics, 1.00 any"]
  expect replayed(credential, taken + [Course { ..ethics, title: "Z" }], "2021-06-01").needs()
    == ["", "1.00 law, 1.00 any"]
}

test "after its grace, one more course can close a cycle sooner, with hours that the next one needed" {
  credential = yearly(4, [("ethics", 1), ("law", 1)], [("web", 3)])
  taken = [
    course("2020-05-01", 3, "law", "web"),
    course("2021-01-10", 1, "law"),
    course("2021-03-10", 4, "ethics"),
  ]
  expect replayed(credential, taken, "2022-06-01").standing == :current

  found = replayed(credential, taken + [course("2021-02-10", 1, "ethics", "web")], "2022-06-01")
  expect found.cycles[0].made_up_on == day("2021-02-10")
  expect found.standing == :lapsed and found.needs()[1] == "1.00 law"
}

test "with what's carried in, a cycle can count more of a format than its cap" {
  taken = [
    course("2020-05-01", 10),
    course("2020-06-01", 4, "", "web"),
    course("2021-05-01", 2),
    course("2021-06-01", 4, "", "web"),
  ]
  expect replayed(yearly(10, caps: [("web", 4)], carryover: 4), taken, "2021-12-31").needs()
    == ["", ""]
}
