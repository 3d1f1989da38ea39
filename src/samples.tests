// Short ways to write the tests' inputs.
import time { Date }
import ./courses { Course }
import ./requirements { Credential }
import ./units { Hours, Name }

pub fn day(text: Str) -> Date { Date.read(text) else panic("not a date") }

pub fn limits(pairs: List<(Name, Hours)>) -> Map<Name, Hours> { Map.of_pairs(pairs) }

// A credential whose cycles are the calendar years from 2020, with 31 days of grace.
pub fn yearly(
  hours: Hours,
  minimums: List<(Name, Hours)> = [],
  caps: List<(Name, Hours)> = [],
  carryover: Hours = 0,
) -> Credential {
  Credential {
    name: "CPA",
    start: day("2020-01-01"),
    cycle_months: 12,
    hours,
    minimums: Map.of_pairs(minimums),
    caps: Map.of_pairs(caps),
    carryover,
    grace_days: 31,
  }
}

// A course whose title is made from its other fields. `subjects` is separated by spaces.
pub fn course(date: Str, hours: Hours, subjects: Str = "", format: Name = "live") -> Course {
  Course {
    date: day(date),
    title: "{format} {subjects}",
    hours,
    format,
    subjects: subjects.words().map(subject => Name.of(Text(subject)) else panic("it's a word")),
  }
}
