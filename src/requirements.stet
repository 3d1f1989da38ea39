// What a credential demands in each of its cycles.
import json { Json }
import time { Date }
import ./units { Amount, Hours, Name }

pub type Months = Int where it >= 1
pub type Days = Int where it >= 0

// A credential, as the user enters it.
pub data Credential {
  name: Name,
  start: Date,  // the first day of the first cycle
  cycle_months: Months,
  hours: Hours,                        // the total for each cycle, which includes the minimums
  minimums: Map<Name, Hours> = Map(),  // by subject
  caps: Map<Name, Hours> = Map(),      // by format
  carryover: Hours = 0,                // the most that one cycle may pass to the next
  grace_days: Days = 0,
  subjects: List<Name>? = none,  // if given, only these and the minimums' subjects count
  formats: List<Name>? = none,   // if given, only these and the caps' formats count
}

Credential is Json

pub data Minimum { subject: Name, hours: Hours }
pub data Cap { format: Name, hours: Hours }

// The hours that a credential demands, checked to be consistent.
pub type Rules {
  pub readonly total: Hours,
  pub readonly minimums: List<Minimum>,
  pub readonly elective: Hours,  // the part of the total that any subject can fill
  pub readonly caps: List<Cap>,
  pub readonly carryover: Hours,
  pub readonly lists_formats: Bool,  // if not, a format counts however it's spelled
}
  claim @minimums.sum(minimum => minimum.hours) + @elective == @total

pub type Contradiction =
  | minimums_above_total
  | repeated_subject(Name)
  | repeated_format(Name)
  | unpayable

// The rules have the credential's total, carryover, minimums and caps, and no others.
pub spec fn are_rules_of(rules: Rules, credential: Credential) -> Bool {
  rules.total == credential.hours
    and rules.carryover == credential.carryover
    and rules.minimums == credential.minimums.map((subject, hours) => Minimum { subject, hours })
    and rules.caps == credential.caps.map((format, hours) => Cap { format, hours })
}

pub fn Rules.new(credential: Credential) -> Rules fails Contradiction {
  claim if succeeds { are_rules_of(result, credential) }

  if units.first_repeat(credential.minimums.keys()) is some(subject) {
    fail Contradiction.repeated_subject(subject)
  }

  if units.first_repeat(credential.caps.keys()) is some(format) {
    fail Contradiction.repeated_format(format)
  }

  minimums = credential.minimums.map((subject, hours) => Minimum { subject, hours })
  reserved: Amount = minimums.sum(minimum => minimum.hours)
  if reserved > credential.hours { fail Contradiction.minimums_above_total }
  if is_unpayable(credential) { fail Contradiction.unpayable }

  Rules {
    total: credential.hours,
    minimums,
    elective: credential.hours - reserved,
    caps: credential.caps.map((format, hours) => Cap { format, hours }),
    carryover: credential.carryover,
    lists_formats: credential.formats is not none,
  }
}

// It needs some hours, and accepts no subject, or only formats whose caps leave it short.
fn is_unpayable(credential: Credential) -> Bool {
  if credential.hours == 0 { return false }
  if credential.subjects is some([]) and credential.minimums.is_empty() { return true }

  capped: Amount = credential.caps.values().sum()
  credential.formats is some([]) and capped < credential.hours
}
