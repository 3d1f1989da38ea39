// What a credential's changes and exceptions mean for the cycle that begins on a day. The claims
// judge schedule.stet by this. None of it runs.
import time { Date }
import ./requirements { Change, Credential, Exception }
import ./terms { Amendment, Terms }

// Returns the changes that apply to the cycle, oldest first.
pub spec fn changes_for(credential: Credential, first_day: Date) -> [Change] {
  credential.changes.sorted_by(change => change.from).filter(change => change.from <= first_day)
}

pub spec fn exception_for(credential: Credential, first_day: Date) -> Exception? {
  credential.exceptions.first_where(exception => exception.cycle == first_day)
}

// Returns the terms that its entries give, in the order that they apply.
internal spec fn given_for(credential: Credential, first_day: Date) -> [Amendment] {
  changed = changes_for(credential, first_day).map(change => change.amendment())
  exception = exception_for(credential, first_day) else return changed
  changed + [exception.amendment()]
}

pub spec fn are_terms_of(terms: Terms, credential: Credential, first_day: Date) -> Bool {
  are_terms_after(terms, credential, given_for(credential, first_day))
}

// Each term is the last one given, or else the credential's own.
internal spec fn are_terms_after(terms: Terms, credential: Credential, given: [Amendment]) -> Bool {
  terms.hours == (given.filter_map(entry => entry.hours).last() else credential.hours)
}

pub spec fn cycle_months(credential: Credential, first_day: Date) -> Int {
  changes_for(credential, first_day).filter_map(change => change.cycle_months).last()
    else credential.cycle_months
}

pub spec fn grace_days(credential: Credential, first_day: Date) -> Int {
  given_for(credential, first_day).filter_map(entry => entry.grace_days).last()
    else credential.grace_days
}

pub spec fn ends(credential: Credential, first_day: Date) -> Date? {
  (try exception_for(credential, first_day)).ends
}
