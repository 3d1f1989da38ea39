import ./requirements { Change, Credential, Exception }
import ./samples { day, limits, yearly }

// The credential needs 10 hours a year from 2020, with 2 in ethics.
fn mistake(changes: List<Change>, exceptions: List<Exception> = []) -> Mistake? {
  credential = Credential { ..yearly(10, [("ethics", 2)]), changes, exceptions }
  check_every_cycle(Schedule(credential)) catch e { return e }
  none
}

test "the first cycle with impossible terms is named, even if no entry is dated in it" {
  too_few = Change { from: day("2021-06-01"), hours: 1 }
  excused = Exception { cycle: day("2022-01-01"), minimums: Map() }
  twice = Change { from: day("2030-01-01"), hours: 9, caps: limits([("web", 1), ("Web", 1)]) }
  expect mistake([twice, too_few]) == :contradiction(day("2022-01-01"), :minimums_above_total)
  expect mistake([too_few], [excused]) == :contradiction(day("2023-01-01"), :minimums_above_total)
  expect mistake([twice]) == :contradiction(day("2030-01-01"), :repeated_format("Web"))
}

test "terms that no cycle has aren't checked" {
  too_few = Change { from: day("2021-06-01"), hours: 1 }
  expect mistake([too_few, Change { from: day("2022-01-01"), hours: 2 }]) is none
  expect mistake([Change { from: day("9999-01-02"), hours: 1 }]) is none
}

test "an exception has to name a cycle as the other entries leave them" {
  short = Exception { cycle: day("2020-01-01"), ends: day("2020-06-30") }
  expect mistake([], [Exception { cycle: day("2031-07-01") }, short]) is none

  stray = day(each("2019-01-01", "2021-01-01", "9999-12-31"))
  expect mistake([], [Exception { cycle: stray }, short]) == :no_such_cycle(stray)

  longer = Change { from: day("2020-01-01"), cycle_months: 24 }
  expect mistake([longer], [Exception { cycle: day("2021-01-01") }])
    == :no_such_cycle(day("2021-01-01"))
}

test "a future cycle is refused for running off the calendar only if an entry changes its timing" {
  from = day("2030-01-01")
  huge = each(3_000_000, Int.max_value())
  expect mistake([Change { from, cycle_months: huge }]) == :past_calendar(from)
  expect mistake([], [Exception { cycle: from, grace_days: huge }]) == :past_calendar(from)
  expect mistake([], [Exception { cycle: from, ends: day("9999-12-31") }]) == :past_calendar(from)
  expect mistake([Change { from: day("9999-01-01"), hours: 5 }]) is none
}
