// Small random worlds, and a calendar for them that shares no code with the library's.
import random
import time { Date }
import ../upkeep
import ./courses { Course, CourseLog }
import ./replay { Statement }
import ./requirements { Credential }
import ./samples { day, yearly }
import ./units { Amount, Hours, Name }

pub const world_count = 3000

const subject_choices: List<List<Name>> = [[], ["tax"], ["ethics"], ["law"], ["ethics", "law"]]
const formats: List<Name> = ["live", "web", "video"]
const credential_names: List<Name> = ["cpa", "bar", "notary"]
const approvals: List<List<Name>> = [[], [], [], [], ["cpa"], ["bar", "cpa"], ["bar"], ["pilot"]]
const accepted_subjects: List<List<Name>> = [[], ["tax"], ["art", "law"]]
const accepted_formats: List<List<Name>> = [[], ["live"], ["live", "video"], ["web"]]
const starts: List<Text> = ["2019-08-30", "2020-01-01", "2020-01-31", "2020-02-29", "2020-03-15"]

pub data World {
  credentials: List<Credential>,
  courses: List<Course>,
  today: Date,
  unit: Int,  // All hours are a small multiple of this many hundredths.
}

// Half of the worlds are plain, since those are the busiest with make-up and carryover.
pub fn World.new(seed: Int) -> World {
  var rng = random.new(u64(seed))
  if seed < world_count / 2 { plain_world(edit rng) } else { varied_world(edit rng) }
}

pub fn World.statements(self) -> List<Statement> {
  upkeep.statements(@credentials, CourseLog(@courses), @today)
}

// Returns the first day of the cycle with that number, counting from 0.
pub fn first_day(credential: Credential, number: Int) -> Date {
  months = credential.start.month - 1 + number * credential.cycle_months
  for day_of_month in reverse 1..=Int(credential.start.day) {
    date = Date.of(credential.start.year + months / 12, months % 12 + 1, day_of_month)
    if date is some(valid) { return valid }
  }

  panic("every month has a first day")
}

pub fn days_after(date: Date, days: Int) -> Date { date.plus_days(days) else panic("in range") }

fn one_of<T: Copy>(edit rng: random.Rng, choices: [T]) -> T { choices[rng.below(choices.size)] }

fn any_hours(edit rng: random.Rng, below: Int, unit: Int = 100) -> Hours {
  Amount.units(rng.below(below) * unit)
}

fn plain_date(edit rng: random.Rng) -> Date {
  ends = ["01-01", "01-31", "02-01", "12-31"]
  day("{2020 + rng.below(3)}-{ends[rng.below(4)]}")
}

// One credential, whose cycles are calendar years, and whole hours.
fn plain_world(edit rng: random.Rng) -> World {
  ethics = any_hours(edit rng, 3)
  law = any_hours(edit rng, 2)
  credential = yearly(
    ethics + law + any_hours(edit rng, 5),
    [("ethics", ethics), ("law", law)],
    [("web", any_hours(edit rng, 4)), ("video", any_hours(edit rng, 3))],
    any_hours(edit rng, 4),
  )

  var taken = List<Course>()
  for number in 0..rng.below(16) {
    taken.push(Course {
      date: plain_date(edit rng),
      title: "course {number}",
      hours: any_hours(edit rng, 5),
      format: formats[rng.below(3)],
      subjects: subject_choices[rng.below(5)],
    })
  }

  World { credentials: [credential], courses: taken, today: plain_date(edit rng), unit: 100 }
}

fn respelled(edit rng: random.Rng, name: Name) -> Name {
  spelling: Text = match rng.below(4) {
    0 => name.upper_ascii()
    1 => " {name} "
    else => name
  }

  Name.of(spelling) else panic("it isn't blank")
}

fn all_respelled(edit rng: random.Rng, names: [Name]) -> List<Name> {
  var spellings = names.map(name => respelled(edit rng, name))
  rng.shuffle(edit spellings)
  spellings
}

// Limits for most of the names, in any order.
fn any_limits(edit rng: random.Rng, names: [Name], below: Int, unit: Int) -> Map<Name, Hours> {
  var limits = Map<Name, Hours>()
  for name in all_respelled(edit rng, names) {
    if rng.below(4) > 0 { limits[name] = any_hours(edit rng, below, unit) }
  }

  limits
}

fn varied_credential(edit rng: random.Rng, name: Name, months: Int, unit: Int) -> Credential {
  minimums = any_limits(edit rng, ["ethics", "law"], 3, unit)
  listed = all_respelled(edit rng, accepted_subjects[rng.below(accepted_subjects.size)])
  listed_formats = all_respelled(edit rng, accepted_formats[rng.below(accepted_formats.size)])
  var credential = Credential {
    name: respelled(edit rng, name),
    start: day(one_of(edit rng, starts)),
    cycle_months: months + rng.below(2),
    hours: minimums.values().sum() + any_hours(edit rng, 5, unit),
    minimums,
    caps: any_limits(edit rng, ["web", "video"], 4, unit),
    carryover: any_hours(edit rng, 4, unit),
    grace_days: one_of(edit rng, [0, 1, 45, 400]),
    subjects: if rng.below(3) == 0 { listed } else { none },
    formats: if rng.below(3) == 0 { listed_formats } else { none },
  }

  // A credential that no course could pay would be refused.
  if credential.hours > 0 and listed.is_empty() and minimums.is_empty() {
    credential.subjects = none
  }

  if listed_formats.is_empty() and credential.caps.values().sum() < credential.hours {
    credential.formats = none
  }

  credential
}

// A day at or beside the start of some cycle, or the end of the grace period of the one before.
fn varied_date(edit rng: random.Rng, credentials: [Credential]) -> Date {
  credential = one_of(edit rng, credentials)
  offset = one_of(edit rng, [-1, 0, 0, 1, credential.grace_days - 1, credential.grace_days])
  days_after(first_day(credential, rng.below(4)), offset)
}

// Up to three credentials on cycles of their own, with lists, odd spellings and parts of hours.
fn varied_world(edit rng: random.Rng) -> World {
  unit = one_of(edit rng, [1, 25, 37, 150])
  months = one_of(edit rng, [1, 6, 12, 23])
  credentials =
    credential_names[..=rng.below(3)].map(name => varied_credential(edit rng, name, months, unit))

  var taken = List<Course>()
  for number in 0..rng.below(24) {
    taken.push(Course {
      date: varied_date(edit rng, credentials),
      title: "course {number}",
      hours: any_hours(edit rng, 5, unit),
      format: respelled(edit rng, formats[rng.below(3)]),
      subjects: all_respelled(edit rng, subject_choices[rng.below(5)]),
      credentials: all_respelled(edit rng, approvals[rng.below(approvals.size)]),
    })
  }

  World { credentials, courses: taken, today: varied_date(edit rng, credentials), unit }
}
