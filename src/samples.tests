// Short ways to write the tests' inputs, and to read what becomes of them.
import time { Date }
import ../report
import ../upkeep
import ./courses { Course, CourseLog }
import ./naming { Name }
import ./replay { Statement }
import ./requirements { Credential }
import ./units { Hours }

// The first row of a log.
pub const header = "date,title,hours,format,subjects,credentials\n"

pub fn day(text: Str) -> Date { Date.read(text) else panic("not a date") }

pub fn limits(pairs: List<(Name, Hours)>) -> Map<Name, Hours> { Map.of_pairs(pairs) }

// A credential whose cycles are the calendar years from 2020, with 31 days of grace.
pub fn yearly(
  hours: Hours,
  minimums: List<(Name, Hours)> = [],
  caps: List<(Name, Hours)> = [],
  carryover: Hours = 0,
) -> Credential {
  Credential {
    name: "CPA",
    start: day("2020-01-01"),
    cycle_months: 12,
    hours,
    minimums: Map.of_pairs(minimums),
    caps: Map.of_pairs(caps),
    carryover,
    grace_days: 31,
  }
}

// The owner's usual example. It needs 20 hours a year from 2025, with 2 in ethics, and has 60 days
// of grace, which is through March 1.
pub fn cpa() -> Credential {
  Credential { ..yearly(20, [("ethics", 2)]), start: day("2025-01-01"), grace_days: 60 }
}

// A course whose title is made from its other fields. `subjects` is separated by spaces.
pub fn course(date: Str, hours: Hours, subjects: Str = "", format: Name = "live") -> Course {
  Course {
    date: day(date),
    title: "{format} {subjects}",
    hours,
    format,
    subjects: subjects.words().map(subject => Name.of(Text(subject)) else panic("it's a word")),
  }
}

// Two hours of ethics in the year, and that much tax. With 16, `cpa` lacks any 2 hours.
pub fn studied(year: Int, tax: Hours, format: Name = "live") -> List<Course> {
  [course("{year}-03-01", 2, "ethics", format), course("{year}-06-01", tax, "tax", format)]
}

// One of several rows of a course, which is for those credentials.
pub fn forum_row(hours: Hours, credentials: List<Name>) -> Course {
  Course { ..course("2020-01-01", hours), title: "Forum", credentials }
}

pub fn replayed(credential: Credential, taken: List<Course>, today: Str) -> Statement {
  upkeep.statements([credential], CourseLog(taken), day(today))[0]
}

// What each cycle needs, as in ["", "2.00 ethics, 3.00 any"].
pub fn needs_of(statement: Statement) -> List<Text> {
  statement.cycles.map(
    cycle => cycle.needs.map(need => "{need.hours} {need.subject else "any"}").join(", ")
  )
}

// Returns the report's lines, as they're printed, from the first credential's heading on.
pub fn reported(
  credentials: [Credential],
  taken: List<Course>,
  today: Str,
  details: Bool = false,
) -> List<Text> {
  log = CourseLog(taken)
  text = report.text(upkeep.statements(credentials, log, day(today)), log, day(today), details)
  lines = text.lines()[2..].map(line => Text(line))
  expect text == "As of {today}\n\n{lines.join("\n")}\n"
  lines
}
