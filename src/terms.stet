// What one cycle demands, and which courses it accepts.
//
// Terms are what the user entered for the cycle, and may contradict themselves. Use them to tell
// which courses it accepts, to show it or to state a claim. Rules are made from them, only if they
// can be met, and have just the numbers. Use those to count hours.
import ./naming { Name, NameSet }
import ./units { Amount, Hours }

pub type Days = Int where it >= 0

// A cycle's terms. The first seven mean what they do in a Credential.
pub data Terms {
  hours: Hours,
  minimums: Map<Name, Hours>,
  caps: Map<Name, Hours>,
  carryover: Hours,
  grace_days: Days,
  subjects: List<Name>?,
  formats: List<Name>?,

  // These count too. They've had a minimum or a cap since the list was given, and have none now.
  former_subjects: List<Name> = [],
  former_formats: List<Name> = [],
}

// Returns all the subjects that count, or none if any does. Some may be there twice.
pub fn Terms.accepted_subjects(self) -> List<Name>? {
  (try @subjects) + @minimums.keys() + @former_subjects
}

// The same, of formats.
pub fn Terms.accepted_formats(self) -> List<Name>? {
  (try @formats) + @caps.keys() + @former_formats
}

// The terms that a change or an exception gives. A list that's given as none lets all count.
internal data Amendment {
  hours: Hours?,
  minimums: Map<Name, Hours>?,
  caps: Map<Name, Hours>?,
  carryover: Hours?,
  grace_days: Days?,
  subjects: List<Name>??,
  formats: List<Name>??,
}

internal fn Terms.amended(self, amendment: Amendment) -> Terms {
  minimums = amendment.minimums else @minimums
  caps = amendment.caps else @caps
  Terms {
    hours: amendment.hours else @hours,
    minimums,
    caps,
    carryover: amendment.carryover else @carryover,
    grace_days: amendment.grace_days else @grace_days,
    subjects: amendment.subjects else @subjects,
    formats: amendment.formats else @formats,
    former_subjects: if @subjects is none or amendment.subjects is not none {
      []
    } else {
      naming.without(@former_subjects + @minimums.keys(), minimums.keys())
    },
    former_formats: if @formats is none or amendment.formats is not none {
      []
    } else {
      naming.without(@former_formats + @caps.keys(), caps.keys())
    },
  }
}

pub data Minimum { subject: Name, hours: Hours }
pub data Cap { format: Name, hours: Hours }

// The hours that a cycle's terms demand, checked to be consistent. A Candidate or a Share names a
// minimum or a cap by its position in these lists.
pub type Rules {
  pub readonly total: Hours,
  pub readonly minimums: List<Minimum>,
  pub readonly elective: Hours,  // the part of the total that any subject can fill
  pub readonly caps: List<Cap>,
  pub readonly carryover: Hours,

  // Whether the terms list formats. If not, a format counts however it's spelled. Nothing in the
  // library reads this, but a caller may, in a statement's `rules`.
  pub readonly lists_formats: Bool,
}
  claim @minimums.sum(minimum => minimum.hours) + @elective == @total

pub type Contradiction =
  | minimums_above_total
  | repeated_subject(Name)
  | repeated_format(Name)
  | unpayable

// The rules have the terms' total, carryover, minimums and caps, and no others.
pub spec fn are_rules_of(rules: Rules, terms: Terms) -> Bool {
  rules.total == terms.hours
    and rules.carryover == terms.carryover
    and rules.minimums == terms.minimums.map((subject, hours) => Minimum { subject, hours })
    and rules.caps == terms.caps.map((format, hours) => Cap { format, hours })
}

pub fn Rules.new(terms: Terms) -> Rules fails Contradiction {
  claim if succeeds { are_rules_of(result, terms) }

  if naming.first_repeat(terms.minimums.keys()) is some(subject) {
    fail Contradiction.repeated_subject(subject)
  }

  if naming.first_repeat(terms.caps.keys()) is some(format) {
    fail Contradiction.repeated_format(format)
  }

  minimums = terms.minimums.map((subject, hours) => Minimum { subject, hours })
  reserved: Amount = minimums.sum(minimum => minimum.hours)
  if reserved > terms.hours { fail Contradiction.minimums_above_total }
  if is_unpayable(terms) { fail Contradiction.unpayable }

  Rules {
    total: terms.hours,
    minimums,
    elective: terms.hours - reserved,
    caps: terms.caps.map((format, hours) => Cap { format, hours }),
    carryover: terms.carryover,
    lists_formats: terms.formats is not none,
  }
}

// They need some hours, and accept no subject, or only formats whose caps leave them short.
fn is_unpayable(terms: Terms) -> Bool {
  if terms.hours == 0 { return false }
  if terms.accepted_subjects() is some([]) { return true }

  room: Amount = terms.caps.values().sum()
  if room >= terms.hours { return false }

  formats = terms.accepted_formats() else return false
  capped = NameSet(terms.caps.keys())
  formats.all(format => capped.has(format))
}
