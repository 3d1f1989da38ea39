// Which hours count nowhere, and why.
import ./replay { Uncounted }
import ./samples { course, replayed, yearly }

test "hours that count nowhere are listed, with the reason" {
  taken = [course("2019-05-01", 1), course("2020-05-01", 15), course("2020-07-01", 3)]
  expect replayed(yearly(10, carryover: 2), taken, "2020-06-01").uncounted == [
    Uncounted { course: 0, hours: 1, exclusion: :before_first_cycle },
    Uncounted { course: 1, hours: 3, exclusion: none },
    Uncounted { course: 2, hours: 3, exclusion: :in_the_future },
  ]
}
