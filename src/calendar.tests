import ./requirements { Change, Credential, Exception }
import ./samples { day, yearly }

fn periods_of(credential: Credential, today: Date) -> List<Period> {
  periods(Schedule(credential), today)
}

fn spans(credential: Credential, today: Str) -> List<Text> {
  periods_of(credential, day(today)).map(period => "{period.first_day} {period.last_day}")
}

test "a new cycle begins the day after the last one ends" {
  expect spans(yearly(10), "2020-12-31") == ["2020-01-01 2020-12-31"]
  expect spans(yearly(10), "2021-01-01") == ["2020-01-01 2020-12-31", "2021-01-01 2021-12-31"]
}

expect spans(yearly(10), "1999-01-01") == ["2020-01-01 2020-12-31"]
expect periods_of(yearly(10), day("2020-06-01"))[0].last_day_of_grace == day("2021-01-31")

test "a short month doesn't move later cycles" {
  expect spans(monthly("2020-01-31"), "2020-03-31")
    == ["2020-01-31 2020-02-28", "2020-02-29 2020-03-30", "2020-03-31 2020-04-29"]
}

fn monthly(start: Str) -> Credential {
  Credential { ..yearly(1), start: day(start), cycle_months: 1 }
}

fn ending(cycle: Str, ends: Str) -> Exception { Exception { cycle: day(cycle), ends: day(ends) } }

test "cycles are counted afresh from the day after an exception's last day" {
  short = Credential { ..monthly("2024-01-01"), exceptions: [ending("2024-01-01", "2024-01-30")] }
  expect spans(short, "2024-03-31") == [
    "2024-01-01 2024-01-30",
    "2024-01-31 2024-02-28",
    "2024-02-29 2024-03-30",
    "2024-03-31 2024-04-29",
  ]

  as_usual = Credential {
    ..monthly("2020-01-31"),
    exceptions: [ending("2020-01-31", "2020-02-28")],
  }

  expect spans(as_usual, "2020-02-29")[1] == "2020-02-29 2020-03-28"
}

test "an exception can make a cycle one day long, or longer than usual" {
  exceptions: List<Exception> = [
    ending("2020-01-02", "2021-12-31"),
    ending("2020-01-01", "2020-01-01"),
  ]
  expect spans(Credential { ..yearly(1), exceptions }, "2022-01-01")
    == ["2020-01-01 2020-01-01", "2020-01-02 2021-12-31", "2022-01-01 2022-12-31"]
}

test "they're counted afresh from the first cycle with a different length, and only then" {
  longer = Change { from: day("2020-02-01"), cycle_months: 2 }
  expect spans(Credential { ..monthly("2020-01-31"), changes: [longer] }, "2020-02-29")
    == ["2020-01-31 2020-02-28", "2020-02-29 2020-04-28"]

  back = Change { from: day("2020-02-29"), cycle_months: 1 }
  expect spans(Credential { ..monthly("2020-01-31"), changes: [longer, back] }, "2020-02-29")
    == ["2020-01-31 2020-02-28", "2020-02-29 2020-03-30"]
}

test "each cycle has its own grace" {
  credential = Credential {
    ..yearly(1),
    changes: [Change { from: day("2021-01-01"), grace_days: 1 }],
    exceptions: [Exception { cycle: day("2022-01-01"), grace_days: 2 }],
  }

  expect periods_of(credential, day("2023-01-01")).map(period => "{period.last_day_of_grace}")
    == ["2021-01-31", "2022-01-01", "2023-01-02", "2024-01-01"]
}

test "dates past the calendar are refused" {
  today = day("2020-06-01")
  huge = each(3_000_000, Int.max_value())
  expect periods_of(Credential { ..yearly(1), cycle_months: huge }, today) fails PastCalendar {}
  expect periods_of(Credential { ..yearly(1), grace_days: huge }, today) fails PastCalendar {}
  expect periods_of(yearly(1), day("9999-12-31")) fails PastCalendar {}
}

test "each day from the start is in exactly one cycle" (offset: u16, months: u8, age: u16) {
  start = day("1900-01-01").plus_days(offset) else panic("in range")
  today = start.plus_days(age) else panic("in range")
  found = periods_of(Credential { ..yearly(1), start, cycle_months: Int(months) + 1 }, today)

  expect found[0].first_day == start and found[found.size - 1].has(today)
  for i in 1..found.size {
    expect found[i - 1].last_day.plus_days(1) == found[i].first_day
    expect found[i].first_day <= found[i].last_day
  }
}
