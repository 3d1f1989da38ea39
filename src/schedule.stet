// Which terms each cycle has, after the credential's changes and exceptions.
import time { Date }
import ./requirements { Change, Contradiction, Credential, Exception, Months }
import ./terms { Days, Terms }

// A credential, with its entries in a form that's quick to look a cycle up in by its first day.
pub type Schedule {
  pub readonly credential: Credential,
  changes: List<Change>,    // by date
  editions: List<Edition>,  // what's in force after each number of changes, from none to all
  exceptions: Map<Date, Exception>,
}

data Edition { terms: Terms, cycle_months: Months }

// What's wrong with a credential that has changes or exceptions. Each date but a change's is the
// first day of a cycle, or was meant to be.
pub type Mistake =
  | repeated_change(Date)
  | repeated_exception(Date)
  | ends_too_soon(Date)
  | no_such_cycle(Date)
  | contradiction(Date, Contradiction)
  | past_calendar(Date)

pub fn Schedule.new(credential: Credential) -> Schedule fails Mistake {
  if earliest_repeat(credential.changes.map(change => change.from)) is some(from) {
    fail Mistake.repeated_change(from)
  }

  if earliest_repeat(credential.exceptions.map(exception => exception.cycle)) is some(cycle) {
    fail Mistake.repeated_exception(cycle)
  }

  backward = credential.exceptions.filter(
    exception => exception.ends is some(last) and last < exception.cycle
  )
  if backward.map(exception => exception.cycle).min() is some(cycle) {
    fail Mistake.ends_too_soon(cycle)
  }

  changes = credential.changes.sorted_by(change => change.from)
  var editions: List<Edition> = [
    Edition { terms: credential.terms(), cycle_months: credential.cycle_months },
  ]
  for done, change in changes {
    editions.push(Edition {
      terms: editions[done].terms.amended(change.amendment()),
      cycle_months: change.cycle_months else editions[done].cycle_months,
    })
  }

  exceptions = Map.of(credential.exceptions, exception => (exception.cycle, exception))
  Schedule { credential, changes, editions, exceptions }
}

fn earliest_repeat(take dates: List<Date>) -> Date? {
  dates.sort()
  for at in 1..dates.size {
    if dates[at - 1] == dates[at] { return dates[at] }
  }

  none
}

// Returns the terms of a cycle that begins on that day.
pub fn Schedule.terms(self, first_day: Date) -> Terms {
  usual = @editions[@changes_by(first_day)].terms
  exception = @exceptions.get(first_day) else return usual
  usual.amended(exception.amendment())
}

// Whether the same entries apply to cycles that begin on those two days, so that they share terms.
pub fn Schedule.treats_alike(self, a: Date, b: Date) -> Bool {
  @changes_by(a) == @changes_by(b) and not @exceptions.has(a) and not @exceptions.has(b)
}

pub fn Schedule.grace_days(self, first_day: Date) -> Days {
  if @exceptions.get(first_day) is some(exception) and exception.grace_days is some(days) {
    return days
  }

  @editions[@changes_by(first_day)].terms.grace_days
}

pub fn Schedule.cycle_months(self, first_day: Date) -> Months {
  @editions[@changes_by(first_day)].cycle_months
}

// Returns the cycle's last day, if an exception gives it.
pub fn Schedule.ends(self, first_day: Date) -> Date? { (try @exceptions.get(first_day)).ends }

// Returns how many changes apply to a cycle that begins on that day.
fn Schedule.changes_by(self, first_day: Date) -> Size {
  @changes.partition_point(change => change.from <= first_day)
}
