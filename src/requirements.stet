// A credential and its entries, as the user enters them.
import json { Json }
import time { Date }
import ./naming { Name }
import ./terms { Amendment, Days, Terms }
import ./units { Hours }

pub type Months = Int where it >= 1

// A credential, as the user enters it.
pub data Credential {
  name: Name,
  start: Date,  // the first day of the first cycle
  cycle_months: Months,
  hours: Hours,                        // the total for each cycle, which includes the minimums
  minimums: Map<Name, Hours> = Map(),  // by subject
  caps: Map<Name, Hours> = Map(),      // by format
  carryover: Hours = 0,                // the most that one cycle may pass to the next
  grace_days: Days = 0,
  subjects: List<Name>? = none,  // if given, only these and the minimums' subjects count
  formats: List<Name>? = none,   // if given, only these and the caps' formats count
  changes: List<Change> = [],
  exceptions: List<Exception> = [],
}

// New terms for every cycle that begins on or after a date. Each field that's given replaces the
// old one whole. For `subjects` and `formats`, some(none) lets all count again.
pub data Change {
  from: Date,
  cycle_months: Months? = none,
  hours: Hours? = none,
  minimums: Map<Name, Hours>? = none,
  caps: Map<Name, Hours>? = none,
  carryover: Hours? = none,
  grace_days: Days? = none,
  subjects: List<Name>?? = none,
  formats: List<Name>?? = none,
}

// The same, for one cycle alone.
pub data Exception {
  cycle: Date,         // its first day
  ends: Date? = none,  // its last day
  hours: Hours? = none,
  minimums: Map<Name, Hours>? = none,
  caps: Map<Name, Hours>? = none,
  carryover: Hours? = none,
  grace_days: Days? = none,
  subjects: List<Name>?? = none,
  formats: List<Name>?? = none,
}

Credential is Json

// A null is refused, since whoever writes `"caps": null` may well mean to drop the caps.
Change is Json { null_is_none = false }
Exception is Json { null_is_none = false }

pub fn Credential.has_entries(self) -> Bool { not (@changes.is_empty() and @exceptions.is_empty()) }

// Returns the terms before any change or exception.
pub fn Credential.terms(self) -> Terms {
  Terms {
    hours: @hours,
    minimums: @minimums,
    caps: @caps,
    carryover: @carryover,
    grace_days: @grace_days,
    subjects: @subjects,
    formats: @formats,
  }
}

// Returns the subjects in all of its `minimums` and `subjects`, whether or not a cycle has them.
pub fn Credential.subjects_named(self) -> List<Name> {
  var found = @minimums.keys() + (@subjects else [])
  entries =
    @changes.map(change => change.amendment()) + @exceptions.map(exception => exception.amendment())
  for entry in entries {
    if entry.minimums is some(minimums) { found.append(minimums.keys()) }
    if entry.subjects is some(some(listed)) { found.extend(listed) }
  }

  found
}

internal fn Change.amendment(self) -> Amendment {
  Amendment {
    hours: @hours,
    minimums: @minimums,
    caps: @caps,
    carryover: @carryover,
    grace_days: @grace_days,
    subjects: @subjects,
    formats: @formats,
  }
}

internal fn Exception.amendment(self) -> Amendment {
  Amendment {
    hours: @hours,
    minimums: @minimums,
    caps: @caps,
    carryover: @carryover,
    grace_days: @grace_days,
    subjects: @subjects,
    formats: @formats,
  }
}
