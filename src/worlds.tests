// Small random worlds.
import random
import time { Date }
import ../report
import ../upkeep
import ./courses { Course, CourseLog }
import ./layout { days_after, first_cycles, first_day }
import ./naming { Name }
import ./replay { Statement }
import ./requirements { Change, Credential, Exception }
import ./samples { day, yearly }
import ./units { Amount, Hours }

// There are this many worlds of each kind: plain, varied, and then with terms that change.
pub const worlds_per_kind = 1500
pub const world_count = 3 * worlds_per_kind

const subject_choices: List<List<Name>> = [[], ["tax"], ["ethics"], ["law"], ["ethics", "law"]]
const course_formats: List<Name> = ["live", "web", "video"]
const credential_names: List<Name> = ["cpa", "bar", "notary"]
const approvals: List<List<Name>> = [[], [], [], [], ["cpa"], ["bar", "cpa"], ["bar"], ["pilot"]]
const accepted_subjects: List<List<Name>> = [[], ["tax"], ["art", "law"]]
const accepted_formats: List<List<Name>> = [[], ["live"], ["live", "video"], ["web"]]
const starts: List<Text> = ["2019-08-30", "2020-01-01", "2020-01-31", "2020-02-29", "2020-03-15"]

pub data World {
  credentials: List<Credential>,
  courses: List<Course>,
  today: Date,
  unit: Int,  // All hours are a small multiple of this many hundredths.
}

// The plain worlds are the busiest with make-up and carryover.
pub fn World.new(seed: Int) -> World {
  var rng = random.new(u64(seed))
  match seed / worlds_per_kind {
    0 => plain_world(edit rng)
    1 => varied_world(edit rng)
    else => changing_world(edit rng)
  }
}

pub fn World.statements(self) -> List<Statement> {
  upkeep.statements(@credentials, CourseLog(@courses), @today)
}

// Returns a world for each credential, with that one alone.
pub fn World.each_alone(self) -> List<World> {
  @credentials.map(only => World { ..self, credentials: [only] })
}

// Returns the lines that the report prints under each cycle's dates, without their indents.
pub fn World.cycle_lines(self) -> List<List<Text>> {
  var found = List<List<Text>>()
  for line in report.text(@statements(), CourseLog(@courses), @today).lines() {
    if line.starts_with("  20") { found.push([]) }
    if line.starts_with("    ") { found[found.size - 1].push(line.trim()) }
  }

  found
}

pub fn plain(name: Str) -> Text { name.trim().lower_ascii() }

pub fn mentions(names: [Name], name: Str) -> Bool {
  names.any(other => plain(other) == plain(name))
}

fn one_of<T: Copy>(edit rng: random.Rng, choices: [T]) -> T { choices[rng.below(choices.size)] }

fn any_hours(edit rng: random.Rng, below: Int, unit: Int = 100) -> Hours {
  Amount.units(rng.below(below) * unit)
}

// How a world's courses are drawn. Each has fewer than `below` units of hours.
data CourseStyle { unit: Int, below: Int = 5, is_respelled: Bool = true }

// Returns a course that serves every credential.
fn CourseStyle.draw(self, edit rng: random.Rng, date: Date, title: Name) -> Course {
  hours = any_hours(edit rng, @below, @unit)
  var format = one_of(edit rng, course_formats)
  if @is_respelled { format = respelled(edit rng, format) }
  var subjects = one_of(edit rng, subject_choices)
  if @is_respelled { subjects = all_respelled(edit rng, subjects) }
  Course { date, title, hours, format, subjects }
}

fn plain_date(edit rng: random.Rng) -> Date {
  ends = ["01-01", "01-31", "02-01", "12-31"]
  day("{2020 + rng.below(3)}-{ends[rng.below(4)]}")
}

// One credential, whose cycles are calendar years, and whole hours.
fn plain_world(edit rng: random.Rng) -> World {
  ethics = any_hours(edit rng, 3)
  law = any_hours(edit rng, 2)
  credential = yearly(
    ethics + law + any_hours(edit rng, 5),
    [("ethics", ethics), ("law", law)],
    [("web", any_hours(edit rng, 4)), ("video", any_hours(edit rng, 3))],
    any_hours(edit rng, 4),
  )

  style = CourseStyle { unit: 100, is_respelled: false }
  taken = List.filled_by(
    rng.below(16),
    number => style.draw(edit rng, plain_date(edit rng), "course {number}"),
  )

  World { credentials: [credential], courses: taken, today: plain_date(edit rng), unit: 100 }
}

fn respelled(edit rng: random.Rng, name: Name) -> Name {
  spelling: Text = match rng.below(4) {
    0 => name.upper_ascii()
    1 => " {name} "
    else => name
  }

  Name.of(spelling) else panic("it isn't blank")
}

fn all_respelled(edit rng: random.Rng, names: [Name]) -> List<Name> {
  var spellings = names.map(name => respelled(edit rng, name))
  rng.shuffle(edit spellings)
  spellings
}

// Limits for most of the names, in any order.
fn any_limits(edit rng: random.Rng, names: [Name], below: Int, unit: Int) -> Map<Name, Hours> {
  var limits = Map<Name, Hours>()
  for name in all_respelled(edit rng, names) {
    if rng.below(4) > 0 { limits[name] = any_hours(edit rng, below, unit) }
  }

  limits
}

fn varied_credential(edit rng: random.Rng, name: Name, months: Int, unit: Int) -> Credential {
  minimums = any_limits(edit rng, ["ethics", "law"], 3, unit)
  listed = all_respelled(edit rng, accepted_subjects[rng.below(accepted_subjects.size)])
  listed_formats = all_respelled(edit rng, accepted_formats[rng.below(accepted_formats.size)])
  var credential = Credential {
    name: respelled(edit rng, name),
    start: day(one_of(edit rng, starts)),
    cycle_months: months + rng.below(2),
    hours: minimums.values().sum() + any_hours(edit rng, 5, unit),
    minimums,
    caps: any_limits(edit rng, ["web", "video"], 4, unit),
    carryover: any_hours(edit rng, 4, unit),
    grace_days: one_of(edit rng, [0, 1, 45, 400]),
    subjects: if rng.below(3) == 0 { listed } else { none },
    formats: if rng.below(3) == 0 { listed_formats } else { none },
  }

  // A credential that no course could pay would be refused.
  if credential.hours > 0 and listed.is_empty() and minimums.is_empty() {
    credential.subjects = none
  }

  if is_capped_short(credential) { credential.formats = none }

  credential
}

// The terms list formats and cap every one, and the caps add up to less than the hours.
fn is_capped_short(terms: Credential) -> Bool {
  listed = terms.formats else return false
  capped = terms.caps.keys().map(format => plain(format))
  listed.all(format => capped.has(plain(format))) and terms.caps.values().sum() < terms.hours
}

// A day at or beside the start of some cycle, or the end of the grace period of the one before.
fn varied_date(edit rng: random.Rng, credentials: [Credential]) -> Date {
  credential = one_of(edit rng, credentials)
  offset = one_of(edit rng, [-1, 0, 0, 1, credential.grace_days - 1, credential.grace_days])
  days_after(first_day(credential, rng.below(4)), offset)
}

// Up to three credentials on cycles of their own, with lists, odd spellings and parts of hours.
fn varied_world(edit rng: random.Rng) -> World {
  unit = one_of(edit rng, [1, 25, 37, 150])
  months = one_of(edit rng, [1, 6, 12, 23])
  credentials =
    credential_names[..=rng.below(3)].map(name => varied_credential(edit rng, name, months, unit))

  style = CourseStyle { unit }
  taken = List.filled_by(rng.below(24), number => {
    drawn = style.draw(edit rng, varied_date(edit rng, credentials), "course {number}")
    Course { ..drawn, credentials: all_respelled(edit rng, one_of(edit rng, approvals)) }
  })

  World { credentials, courses: taken, today: varied_date(edit rng, credentials), unit }
}

// Returns one more course, like those that the world has.
pub fn World.any_course(self, edit rng: random.Rng, date: Date, title: Name) -> Course {
  CourseStyle { unit: @unit, is_respelled: false }.draw(edit rng, date, title)
}

// Returns the world with most of its courses shared out among several rows, each with labels and
// hours of its own. No credential is named by two rows of a course, and some are named by none.
pub fn World.with_rows(self, seed: Int) -> World {
  var rng = random.new(u64(seed)), rows = List<Course>()
  for taken in @courses {
    if rng.below(4) == 0 {
      rows.push(taken)
      continue
    }

    var cells = List.filled(4, List<Name>())
    for name in credential_names + ["pilot"] {
      if rng.below(5) > 0 { cells[rng.below(cells.size)].push(name) }
    }

    for cell in cells.filter(cell => not cell.is_empty()) {
      drawn =
        CourseStyle { unit: @unit }.draw(edit rng, taken.date, respelled(edit rng, taken.title))
      rows.push(Course { ..drawn, credentials: all_respelled(edit rng, cell) })
    }
  }

  rng.shuffle(edit rows)
  World { ..self, courses: rows }
}

fn sometimes<T>(edit rng: random.Rng, take value: T) -> T? {
  if rng.below(3) == 0 { some(value) } else { none }
}

fn any_list(edit rng: random.Rng, choices: [List<Name>]) -> List<Name>? {
  if rng.below(4) == 0 { return none }
  all_respelled(edit rng, choices[rng.below(choices.size)])
}

fn any_change(edit rng: random.Rng, from: Date, unit: Int) -> Change {
  Change {
    from,
    hours: sometimes(edit rng, any_hours(edit rng, 8, unit)),
    minimums: sometimes(edit rng, any_limits(edit rng, ["ethics", "law"], 3, unit)),
    caps: sometimes(edit rng, any_limits(edit rng, ["web", "video"], 4, unit)),
    carryover: sometimes(edit rng, any_hours(edit rng, 4, unit)),
    grace_days: sometimes(edit rng, one_of(edit rng, [0, 1, 45, 400])),
    subjects: sometimes(edit rng, any_list(edit rng, accepted_subjects)),
    formats: sometimes(edit rng, any_list(edit rng, accepted_formats)),
  }
}

// Entries are drawn for this many cycles, and so all later ones have the same terms.
const changing_cycles = 4

// Adds changes at or beside the starts of the first cycles, and exceptions for some of those.
fn with_entries(edit rng: random.Rng, take credential: Credential, unit: Int) -> Credential {
  for number in 0..changing_cycles {
    for offset in [-1, 0, 1] {
      from = days_after(first_day(credential, number), offset)
      if rng.below(5) > 0 or credential.changes.any(other => other.from == from) { continue }

      // It mustn't move the cycle before, which may have an exception already.
      if number > 0 and from <= first_day(credential, number - 1) { continue }
      cycle_months = sometimes(edit rng, one_of(edit rng, [1, 6, 12]))
      credential.changes.push(Change { ..any_change(edit rng, from, unit), cycle_months })
    }

    if rng.below(3) > 0 { continue }
    cycle = first_day(credential, number)
    Change { hours, minimums, caps, carryover, grace_days, subjects, formats, .. } =
      any_change(edit rng, cycle, unit)
    ends = sometimes(edit rng, days_after(cycle, one_of(edit rng, [0, 29, 200, 400])))
    credential.exceptions.push(Exception {
      cycle,
      ends,
      hours,
      minimums,
      caps,
      carryover,
      grace_days,
      subjects,
      formats,
    })
  }

  rng.shuffle(edit credential.changes)
  rng.shuffle(edit credential.exceptions)
  credential
}

// Some log could pay each of its cycles, so it won't be refused.
pub fn can_be_paid(credential: Credential) -> Bool {
  first_cycles(credential, changing_cycles + 1).all(cycle => {
    Credential { hours, minimums, subjects, .. } = cycle.terms
    minimums.values().sum() <= hours
      and not (hours > 0 and subjects is some([]) and minimums.is_empty())
      and not is_capped_short(cycle.terms)
  })
}

// One credential with changes and exceptions, and courses at the edges of its cycles.
fn changing_world(edit rng: random.Rng) -> World {
  unit = one_of(edit rng, [25, 100])
  loop {
    months = one_of(edit rng, [1, 12])
    credential = with_entries(edit rng, varied_credential(edit rng, "cpa", months, unit), unit)
    if not can_be_paid(credential) { continue }

    style = CourseStyle { unit, below: 4 }
    taken = List.filled_by(
      rng.below(24),
      number => style.draw(edit rng, varied_date(edit rng, [credential]), "course {number}"),
    )

    today = varied_date(edit rng, [credential])
    return World { credentials: [credential], courses: taken, today, unit }
  }
}

test "each kind of world reaches each standing, carryover and make-up" {
  kind = each(0..3)
  var counts = Map<Text, Int>()
  for seed in kind * worlds_per_kind..(kind + 1) * worlds_per_kind {
    for found in World(seed).statements() {
      counts.increment(found.standing.name)
      for cycle in found.cycles {
        if cycle.made_up_on is not none { counts.increment("made up") }
        if cycle.credits.any(credit => credit.basis is :carried) { counts.increment("carried") }
      }

      for rest in found.uncounted {
        if rest.exclusion is some(reason) { counts.increment(reason.name) }
      }
    }
  }

  // The plain worlds exclude only a future course, and the changing ones all but an unapproved one.
  expect counts.size == [6, 10, 9][kind]
  expect counts.all((_, count) => count >= 50)
}
