// Rule 5, Standing: when a credential is current, in grace or lapsed. The dates of its cycles are
// tested in calendar.tests.
import ./requirements { Credential }
import ./samples { course, needs_of, replayed, yearly }

test "a short cycle is current through its last day, in grace for 31 more, and then lapsed" {
  taken = [course("2020-05-01", 9.99)]
  expect replayed(yearly(10), taken, each("2019-01-01", "2020-12-31")).standing == :current
  expect replayed(yearly(10), taken, each("2021-01-01", "2021-01-31")).standing == :in_grace
  expect replayed(yearly(10), taken, each("2021-02-01", "2022-01-15")).standing == :lapsed
}

test "with no grace, a short cycle lapses at once" {
  expect replayed(Credential { ..yearly(10), grace_days: 0 }, [], "2021-01-01").standing == :lapsed
}

test "each course counts in the cycle of its date" {
  taken = [course("2020-01-01", 4), course("2020-12-31", 6), course("2021-01-01", 3)]
  found = replayed(yearly(10), taken, "2021-06-01")
  expect found.standing == :current
  expect needs_of(found) == ["", "7.00 any"]
}

test "after a lapse, shortfalls are paid oldest first, until the credential is current" {
  taken = [course("2022-03-01", 14), course("2022-04-01", 7)]
  expect needs_of(replayed(yearly(10), taken, "2022-03-01")) == ["", "6.00 any", "10.00 any"]
  expect replayed(yearly(10), taken, "2022-03-31").standing == :lapsed
  expect needs_of(replayed(yearly(10), taken, "2022-04-01")) == ["", "", "9.00 any"]
  expect replayed(yearly(10), taken, "2022-04-01").standing == :current
}

test "paying an old lapse leaves a newer shortfall in grace" {
  expect replayed(yearly(10), [course("2022-01-05", 12)], "2022-01-05").standing == :in_grace
}
