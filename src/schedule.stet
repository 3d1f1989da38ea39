// Which terms each cycle has, after the credential's changes and exceptions.
import time { Date }
import ./entries
import ./requirements { Change, Credential, Exception, Months }
import ./terms { Contradiction, Days, Terms }

// A credential, with its entries in a form that's quick to look a cycle up in by its first day.
pub type Schedule {
  pub readonly credential: Credential,
  changes: List<Change>,    // by date
  editions: List<Edition>,  // what's in force after each number of changes, from none to all
  exceptions: Map<Date, Exception>,
}
  claim identical(@changes, entries.by_date(@credential))
  claim @editions.size == @changes.size + 1
  claim every count, edition in @editions { is_edition(edition, @credential, @changes[..count]) }
  claim every day: Date {
    identical(@exceptions.get(day), entries.exception_for(@credential, day))
  }
  claim every exception in @credential.exceptions {
    if exception.ends is some(last) { exception.cycle <= last }
  }

data Edition { terms: Terms, cycle_months: Months }

spec fn is_edition(edition: Edition, credential: Credential, changes: [Change]) -> Bool {
  entries.are_terms_after(edition.terms, credential, entries.given_by(changes))
    and edition.cycle_months == entries.months_after(credential, changes)
}

// What's wrong with a credential that has changes or exceptions. Each date but a change's is the
// first day of a cycle, or was meant to be.
pub type Mistake =
  | repeated_change(Date)
  | repeated_exception(Date)
  | ends_too_soon(Date)
  | no_such_cycle(Date)
  | contradiction(Date, Contradiction)
  | past_calendar(Date)

pub fn Schedule.new(credential: Credential) -> Schedule fails Mistake {
  claim if succeeds { identical(result.credential, credential) }

  if earliest_repeat(credential.changes.map(change => change.from)) is some(from) {
    fail Mistake.repeated_change(from)
  }

  if earliest_repeat(credential.exceptions.map(exception => exception.cycle)) is some(cycle) {
    fail Mistake.repeated_exception(cycle)
  }

  backward = credential.exceptions.filter(
    exception => exception.ends is some(last) and last < exception.cycle
  )
  if backward.map(exception => exception.cycle).min() is some(cycle) {
    fail Mistake.ends_too_soon(cycle)
  }

  changes = credential.changes.sorted_by(change => change.from)
  var editions: List<Edition> = [
    Edition { terms: credential.terms(), cycle_months: credential.cycle_months },
  ]
  for done, change in changes {
    invariant editions.size == done + 1
    invariant every count, edition in editions { is_edition(edition, credential, changes[..count]) }

    proof entries.amending_adds_an_entry(
      editions[done].terms,
      change.amendment(),
      credential,
      entries.given_by(changes[..done]),
    )
    prove identical(
      entries.given_by(changes[..done + 1]),
      entries.given_by(changes[..done]) + [change.amendment()],
    )
    editions.push(Edition {
      terms: editions[done].terms.amended(change.amendment()),
      cycle_months: change.cycle_months else editions[done].cycle_months,
    })
  }

  exceptions = Map.of(credential.exceptions, exception => (exception.cycle, exception))
  Schedule { credential, changes, editions, exceptions }
}

fn earliest_repeat(take dates: List<Date>) -> Date? {
  claim if result is none {
    every later in 0..(old dates).size, earlier in 0..later {
      (old dates)[earlier] != (old dates)[later]
    }
  }

  dates.sort()
  for at in 1..dates.size {
    if dates[at - 1] == dates[at] { return dates[at] }
  }

  none
}

// Returns the terms of a cycle that begins on that day.
pub fn Schedule.terms(self, first_day: Date) -> Terms {
  claim entries.are_terms_of(result, @credential, first_day)

  usual = @editions[@changes_by(first_day)].terms
  exception = @exceptions.get(first_day) else return usual
  proof entries.amending_adds_an_entry(
    usual,
    exception.amendment(),
    @credential,
    entries.given_by(entries.changes_for(@credential, first_day)),
  )
  usual.amended(exception.amendment())
}

// Whether the same entries apply to cycles that begin on those two days, so that they share terms.
pub fn Schedule.treats_alike(self, a: Date, b: Date) -> Bool {
  claim if result {
    identical(entries.given_for(@credential, a), entries.given_for(@credential, b))
  }

  @changes_by(a) == @changes_by(b) and not @exceptions.has(a) and not @exceptions.has(b)
}

pub fn Schedule.grace_days(self, first_day: Date) -> Days {
  claim result == entries.grace_days(@credential, first_day)

  if @exceptions.get(first_day) is some(exception) and exception.grace_days is some(days) {
    return days
  }

  @editions[@changes_by(first_day)].terms.grace_days
}

pub fn Schedule.cycle_months(self, first_day: Date) -> Months {
  claim result == entries.cycle_months(@credential, first_day)

  @editions[@changes_by(first_day)].cycle_months
}

// Returns the cycle's last day, if an exception gives it.
pub fn Schedule.ends(self, first_day: Date) -> Date? {
  claim result == entries.ends(@credential, first_day)
  claim if result is some(last) { first_day <= last }

  (try @exceptions.get(first_day)).ends
}

// Returns how many changes apply to a cycle that begins on that day.
fn Schedule.changes_by(self, first_day: Date) -> Size {
  claim result <= @changes.size
  claim identical(@changes[..result], entries.changes_for(@credential, first_day))

  count = @changes.partition_point(change => change.from <= first_day)
  proof entries.filter_is_prefix(@changes, first_day, count)
  count
}
