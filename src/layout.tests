// Lays out a credential's cycles the slow way, from the owner's words, with none of the library's
// code.
import time { Date }
import ./requirements { Change, Credential }

// A cycle, with its terms as a credential that has no entries.
pub data Laid { first_day: Date, terms: Credential }

pub fn days_after(date: Date, days: Int) -> Date { date.plus_days(days) else panic("in range") }

fn months_after(start: Date, count: Int) -> Date {
  months = start.month - 1 + count
  for day_of_month in reverse 1..=Int(start.day) {
    date = Date.of(start.year + months / 12, months % 12 + 1, day_of_month)
    if date is some(valid) { return valid }
  }

  panic("every month has a first day")
}

fn apply(edit terms: Credential, change: Change) {
  // All that's accepted stays accepted, unless there's a new list.
  if edit terms.subjects is some(listed) { listed.extend(terms.minimums.keys()) }
  if edit terms.formats is some(listed) { listed.extend(terms.caps.keys()) }

  if change.cycle_months is some(given) { terms.cycle_months = given }
  if change.hours is some(given) { terms.hours = given }
  if change.minimums is some(given) { terms.minimums = given }
  if change.caps is some(given) { terms.caps = given }
  if change.carryover is some(given) { terms.carryover = given }
  if change.grace_days is some(given) { terms.grace_days = given }
  if change.subjects is some(given) { terms.subjects = given }
  if change.formats is some(given) { terms.formats = given }
}

fn terms_from(credential: Credential, first_day: Date) -> Credential {
  var terms = Credential { ..credential, changes: [], exceptions: [] }
  for change in credential.changes.sorted_by(change => change.from) {
    if change.from <= first_day { apply(edit terms, change) }
  }

  for only in credential.exceptions {
    if only.cycle != first_day { continue }
    apply(edit terms, Change {
      from: first_day,
      hours: only.hours,
      minimums: only.minimums,
      caps: only.caps,
      carryover: only.carryover,
      grace_days: only.grace_days,
      subjects: only.subjects,
      formats: only.formats,
    })
  }

  terms
}

// Returns that many of the credential's cycles, from the first.
pub fn first_cycles(credential: Credential, count: Int) -> List<Laid> {
  var found = List<Laid>(), first_day = credential.start, origin = credential.start, counted = 0
  for _ in 0..count {
    terms = terms_from(credential, first_day)
    if found.last() is some(before) and before.terms.cycle_months != terms.cycle_months {
      origin = first_day
      counted = 0
    }

    found.push(Laid { first_day, terms })
    counted += 1
    if credential.exceptions.first_where(only => only.cycle == first_day)?.ends is some(last) {
      origin = days_after(last, 1)
      counted = 0
    }

    first_day = months_after(origin, counted * terms.cycle_months)
  }

  found
}

// Returns the first day of the cycle with that number, counting from 0.
pub fn first_day(credential: Credential, number: Int) -> Date {
  first_cycles(credential, number + 1)[number].first_day
}
