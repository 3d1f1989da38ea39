// Which hours count nowhere, and why.
import ./courses { Course }
import ./samples { course, cpa, replayed, reported, yearly }

test "hours that count nowhere are listed, with the reason" {
  taken = [course("2019-05-01", 1), course("2020-05-01", 15), course("2020-07-01", 3)]
  expect replayed(yearly(10, carryover: 2), taken, "2020-06-01").uncounted == [
    Uncounted { course: 0, hours: 1, exclusion: :before_first_cycle },
    Uncounted { course: 1, hours: 3, exclusion: none },
    Uncounted { course: 2, hours: 3, exclusion: :in_the_future },
  ]
}

test "a running cycle's surplus isn't counted until the cycle is met, and then it's carried" {
  credential = Credential { ..cpa(), carryover: 5 }
  taken: List<Course> = [course("2025-06-01", 23, "tax")]
  expect reported([credential], taken, "2025-07-01", details: true)[2..] == [
    "    needs 2 h in ethics",
    "    - 2025-06-01 live tax (live): 18 h earned toward the total",
    "  not counted",
    "    - 2025-06-01 live tax (live): 5 h over a cap, or surplus that can't be carried",
  ]

  with_ethics = taken + [course("2025-07-01", 2, "ethics")]
  expect reported([credential], with_ethics, "2025-07-01", details: true)[1..] == [
    "  2025-01-01 to 2025-12-31: met",
    "    - 2025-06-01 live tax (live): 18 h earned toward the total",
    "    - 2025-07-01 live ethics (live): 2 h earned toward ethics",
    "  carrying 5 h into the next cycle",
    "    - 2025-06-01 live tax (live): 5 h carried toward the total",
  ]
}
