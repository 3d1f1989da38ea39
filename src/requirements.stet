// What a credential demands in each of its cycles.
import json { Json }
import time { Date }
import ./naming { Name, NameSet }
import ./terms { Amendment, Days, Terms }
import ./units { Amount, Hours }

pub type Months = Int where it >= 1

// A credential, as the user enters it.
pub data Credential {
  name: Name,
  start: Date,  // the first day of the first cycle
  cycle_months: Months,
  hours: Hours,                        // the total for each cycle, which includes the minimums
  minimums: Map<Name, Hours> = Map(),  // by subject
  caps: Map<Name, Hours> = Map(),      // by format
  carryover: Hours = 0,                // the most that one cycle may pass to the next
  grace_days: Days = 0,
  subjects: List<Name>? = none,  // if given, only these and the minimums' subjects count
  formats: List<Name>? = none,   // if given, only these and the caps' formats count
  changes: List<Change> = [],
  exceptions: List<Exception> = [],
}

// New terms for every cycle that begins on or after a date. Each field that's given replaces the
// old one whole. For `subjects` and `formats`, some(none) lets all count again.
pub data Change {
  from: Date,
  cycle_months: Months? = none,
  hours: Hours? = none,
  minimums: Map<Name, Hours>? = none,
  caps: Map<Name, Hours>? = none,
  carryover: Hours? = none,
  grace_days: Days? = none,
  subjects: List<Name>?? = none,
  formats: List<Name>?? = none,
}

// The same, for one cycle alone.
pub data Exception {
  cycle: Date,         // its first day
  ends: Date? = none,  // its last day
  hours: Hours? = none,
  minimums: Map<Name, Hours>? = none,
  caps: Map<Name, Hours>? = none,
  carryover: Hours? = none,
  grace_days: Days? = none,
  subjects: List<Name>?? = none,
  formats: List<Name>?? = none,
}

Credential is Json

// A null is refused, since whoever writes `"caps": null` may well mean to drop the caps.
Change is Json { null_is_none = false }
Exception is Json { null_is_none = false }

pub fn Credential.has_entries(self) -> Bool { not (@changes.is_empty() and @exceptions.is_empty()) }

// Returns the terms before any change or exception.
pub fn Credential.terms(self) -> Terms {
  Terms {
    hours: @hours,
    minimums: @minimums,
    caps: @caps,
    carryover: @carryover,
    grace_days: @grace_days,
    subjects: @subjects,
    formats: @formats,
  }
}

// Returns the subjects in all of its `minimums` and `subjects`, whether or not a cycle has them.
pub fn Credential.subjects_named(self) -> List<Name> {
  var found = @minimums.keys() + (@subjects else [])
  entries =
    @changes.map(change => change.amendment()) + @exceptions.map(exception => exception.amendment())
  for entry in entries {
    if entry.minimums is some(minimums) { found.append(minimums.keys()) }
    if entry.subjects is some(some(listed)) { found.extend(listed) }
  }

  found
}

internal fn Change.amendment(self) -> Amendment {
  Amendment {
    hours: @hours,
    minimums: @minimums,
    caps: @caps,
    carryover: @carryover,
    grace_days: @grace_days,
    subjects: @subjects,
    formats: @formats,
  }
}

internal fn Exception.amendment(self) -> Amendment {
  Amendment {
    hours: @hours,
    minimums: @minimums,
    caps: @caps,
    carryover: @carryover,
    grace_days: @grace_days,
    subjects: @subjects,
    formats: @formats,
  }
}

pub data Minimum { subject: Name, hours: Hours }
pub data Cap { format: Name, hours: Hours }

// The hours that a cycle's terms demand, checked to be consistent.
pub type Rules {
  pub readonly total: Hours,
  pub readonly minimums: List<Minimum>,
  pub readonly elective: Hours,  // the part of the total that any subject can fill
  pub readonly caps: List<Cap>,
  pub readonly carryover: Hours,
  pub readonly lists_formats: Bool,  // if not, a format counts however it's spelled
}
  claim @minimums.sum(minimum => minimum.hours) + @elective == @total

pub type Contradiction =
  | minimums_above_total
  | repeated_subject(Name)
  | repeated_format(Name)
  | unpayable

// The rules have the terms' total, carryover, minimums and caps, and no others.
pub spec fn are_rules_of(rules: Rules, terms: Terms) -> Bool {
  rules.total == terms.hours
    and rules.carryover == terms.carryover
    and rules.minimums == terms.minimums.map((subject, hours) => Minimum { subject, hours })
    and rules.caps == terms.caps.map((format, hours) => Cap { format, hours })
}

pub fn Rules.new(terms: Terms) -> Rules fails Contradiction {
  claim if succeeds { are_rules_of(result, terms) }

  if naming.first_repeat(terms.minimums.keys()) is some(subject) {
    fail Contradiction.repeated_subject(subject)
  }

  if naming.first_repeat(terms.caps.keys()) is some(format) {
    fail Contradiction.repeated_format(format)
  }

  minimums = terms.minimums.map((subject, hours) => Minimum { subject, hours })
  reserved: Amount = minimums.sum(minimum => minimum.hours)
  if reserved > terms.hours { fail Contradiction.minimums_above_total }
  if is_unpayable(terms) { fail Contradiction.unpayable }

  Rules {
    total: terms.hours,
    minimums,
    elective: terms.hours - reserved,
    caps: terms.caps.map((format, hours) => Cap { format, hours }),
    carryover: terms.carryover,
    lists_formats: terms.formats is not none,
  }
}

// They need some hours, and accept no subject, or only formats whose caps leave them short.
fn is_unpayable(terms: Terms) -> Bool {
  if terms.hours == 0 { return false }
  if terms.accepted_subjects() is some([]) { return true }

  room: Amount = terms.caps.values().sum()
  if room >= terms.hours { return false }

  formats = terms.accepted_formats() else return false
  capped = NameSet(terms.caps.keys())
  formats.all(format => capped.has(format))
}
