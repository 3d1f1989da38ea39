import ./samples { day, yearly }

fn spans(credential: Credential, today: Str) -> List<Text> {
  periods(credential, day(today)).map(period => "{period.first_day} {period.last_day}")
}

test "a new cycle begins the day after the last one ends" {
  expect spans(yearly(10), "2020-12-31") == ["2020-01-01 2020-12-31"]
  expect spans(yearly(10), "2021-01-01") == ["2020-01-01 2020-12-31", "2021-01-01 2021-12-31"]
}

expect spans(yearly(10), "1999-01-01") == ["2020-01-01 2020-12-31"]
expect periods(yearly(10), day("2020-06-01"))[0].last_day_of_grace == day("2021-01-31")

test "a short month doesn't move later cycles" {
  monthly = Credential { ..yearly(1), start: day("2020-01-31"), cycle_months: 1 }
  expect spans(monthly, "2020-03-31")
    == ["2020-01-31 2020-02-28", "2020-02-29 2020-03-30", "2020-03-31 2020-04-29"]
}

test "dates past the calendar are refused" {
  today = day("2020-06-01")
  huge = each(3_000_000, Int.max_value())
  expect periods(Credential { ..yearly(1), cycle_months: huge }, today) fails PastCalendar {}
  expect periods(Credential { ..yearly(1), grace_days: huge }, today) fails PastCalendar {}
  expect periods(yearly(1), day("9999-12-31")) fails PastCalendar {}
}

test "each day from the start is in exactly one cycle" (offset: u16, months: u8, age: u16) {
  start = day("1900-01-01").plus_days(offset) else panic("in range")
  today = start.plus_days(age) else panic("in range")
  found = periods(Credential { ..yearly(1), start, cycle_months: Int(months) + 1 }, today)

  expect found[0].first_day == start and found[found.size - 1].has(today)
  for i in 1..found.size {
    expect found[i - 1].last_day.plus_days(1) == found[i].first_day
    expect found[i].first_day <= found[i].last_day
  }
}
