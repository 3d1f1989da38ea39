// What a credential's changes and exceptions mean for the cycle that begins on a day. The claims
// judge schedule.stet by this. None of it runs.
import time { Date }
import ./naming { Name, names }
import ./requirements { Change, Credential, Exception }
import ./terms { Amendment, Terms }
import ./units { Hours }

pub spec fn by_date(credential: Credential) -> [Change] {
  credential.changes.sorted_by(change => change.from)
}

// Returns the changes that apply to the cycle, oldest first.
pub spec fn changes_for(credential: Credential, first_day: Date) -> [Change] {
  by_date(credential).filter(change => change.from <= first_day)
}

pub spec fn exception_for(credential: Credential, first_day: Date) -> Exception? {
  credential.exceptions.first_where(exception => exception.cycle == first_day)
}

// Returns the terms that its entries give, in the order that they apply.
internal spec fn given_for(credential: Credential, first_day: Date) -> [Amendment] {
  opaque
  changed = given_by(changes_for(credential, first_day))
  exception = exception_for(credential, first_day) else return changed
  changed + [exception.amendment()]
}

internal spec fn given_by(changes: [Change]) -> [Amendment] {
  changes.map(change => change.amendment())
}

pub spec fn are_terms_of(terms: Terms, credential: Credential, first_day: Date) -> Bool {
  are_terms_after(terms, credential, given_for(credential, first_day))
}

// Each term is the last one given, or else the credential's own. Beside a list, what has been
// capped or required since that list was given is accepted too, and nothing else.
internal spec fn are_terms_after(terms: Terms, credential: Credential, given: [Amendment]) -> Bool {
  opaque
  terms.hours == latest(credential.hours, given.map(entry => entry.hours))
    and identical(terms.minimums, minimums_after(credential, given))
    and identical(terms.caps, caps_after(credential, given))
    and terms.carryover == latest(credential.carryover, given.map(entry => entry.carryover))
    and terms.grace_days == latest(credential.grace_days, given.map(entry => entry.grace_days))
    and terms.subjects == latest(credential.subjects, given.map(entry => entry.subjects))
    and terms.formats == latest(credential.formats, given.map(entry => entry.formats))
    and (terms.subjects is none or every subject: Name {
      (names(terms.former_subjects, subject) or names(terms.minimums.keys(), subject))
        == was_required(subject, credential, given)
    })
    and (terms.formats is none or every format: Name {
      (names(terms.former_formats, format) or names(terms.caps.keys(), format))
        == was_capped(format, credential, given)
    })
}

// Returns the last value that's given, or else the original.
spec fn latest<T: Exact>(original: T, given: [T?]) -> T {
  if given.is_empty() { return original }
  if given[given.size - 1] is some(value) {
    value
  } else {
    latest(original, given[..given.size - 1])
  }
}

spec fn minimums_after(credential: Credential, given: [Amendment]) -> Map<Name, Hours> {
  latest(credential.minimums, given.map(entry => entry.minimums))
}

spec fn caps_after(credential: Credential, given: [Amendment]) -> Map<Name, Hours> {
  latest(credential.caps, given.map(entry => entry.caps))
}

// The subject has had a minimum since `subjects` was last given.
spec fn was_required(subject: Name, credential: Credential, given: [Amendment]) -> Bool {
  names(minimums_after(credential, given).keys(), subject)
    or given.last() is some(last)
      and last.subjects is none
      and was_required(subject, credential, given[..given.size - 1])
}

// The format has had a cap since `formats` was last given.
spec fn was_capped(format: Name, credential: Credential, given: [Amendment]) -> Bool {
  names(caps_after(credential, given).keys(), format)
    or given.last() is some(last)
      and last.formats is none
      and was_capped(format, credential, given[..given.size - 1])
}

pub spec fn cycle_months(credential: Credential, first_day: Date) -> Int {
  months_after(credential, changes_for(credential, first_day))
}

pub spec fn months_after(credential: Credential, changes: [Change]) -> Int {
  latest(credential.cycle_months, changes.map(change => change.cycle_months))
}

pub spec fn grace_days(credential: Credential, first_day: Date) -> Int {
  latest(credential.grace_days, given_for(credential, first_day).map(entry => entry.grace_days))
}

pub spec fn ends(credential: Credential, first_day: Date) -> Date? {
  (try exception_for(credential, first_day)).ends
}

internal proof fn amending_adds_an_entry(
  before: Terms,
  entry: Amendment,
  credential: Credential,
  given: [Amendment],
) {
  require are_terms_after(before, credential, given)
  claim if before.amended(entry) returns after {
    are_terms_after(after, credential, given + [entry])
  }

  all = given + [entry]
  prove identical(all[..given.size], given)
  prove identical(
    minimums_after(credential, all),
    entry.minimums else minimums_after(credential, given),
  )
  prove identical(caps_after(credential, all), entry.caps else caps_after(credential, given))
  prove every subject: Name {
    was_required(subject, credential, all)
      == (names(minimums_after(credential, all).keys(), subject)
        or entry.subjects is none and was_required(subject, credential, given))
  }

  prove every format: Name {
    was_capped(format, credential, all)
      == (names(caps_after(credential, all).keys(), format)
        or entry.formats is none and was_capped(format, credential, given))
  }

  if before.amended(entry) returns after {
    prove after.hours == latest(credential.hours, all.map(one => one.hours))
    prove after.carryover == latest(credential.carryover, all.map(one => one.carryover))
    prove after.grace_days == latest(credential.grace_days, all.map(one => one.grace_days))
    prove after.subjects == latest(credential.subjects, all.map(one => one.subjects))
    prove after.formats == latest(credential.formats, all.map(one => one.formats))
  }
}

pub proof fn filter_is_prefix(changes: [Change], first_day: Date, count: Int) {
  require 0 <= count <= changes.size
  require every at, change in changes { (change.from <= first_day) == (at < count) }
  claim identical(changes.filter(change => change.from <= first_day), changes[..count])

  if changes.size > 0 {
    filter_is_prefix(changes[..changes.size - 1], first_day, min(count, changes.size - 1))
  }
}
