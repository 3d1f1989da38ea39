// Hours that count toward a cycle, and what the cycle still needs after them.
import ./courses { CourseLog }
import ./naming { Name, key }
import ./terms { Cap, Rules, Terms, are_rules_of }
import ./units { Amount, Hours }

// Whether the course was taken during the cycle, in the one before, or after it ended short.
pub type Basis = earned | carried | make_up

// Hours of one course that count toward one cycle.
pub data Credit {
  course: Size,    // its position in the log
  subject: Name?,  // the minimum that they meet, or none if they only add to the total
  hours: Hours,
  basis: Basis,
}

// Hours that are missing in a subject, or with none, in any subject that the cycle accepts.
pub data Need { subject: Name?, hours: Hours }

pub spec fn hours_of(credits: [Credit], course: Int) -> Amount {
  credits.sum(credit => if credit.course == course { credit.hours } else { 0 })
}

pub spec fn hours_in(credits: [Credit], subject: Name) -> Amount {
  credits.sum(credit => if credit.subject == subject { credit.hours } else { 0 })
}

pub spec fn hours_carried(credits: [Credit]) -> Amount {
  credits.sum(credit => if credit.basis is :carried { credit.hours } else { 0 })
}

pub spec fn carried(credits: [Credit]) -> [Credit] {
  credits.filter(credit => credit.basis is :carried)
}

pub spec fn not_carried(credits: [Credit]) -> [Credit] {
  credits.filter(credit => credit.basis is not :carried)
}

pub spec fn hours_in_format(credits: [Credit], log: CourseLog, format: Name) -> Amount {
  credits.sum(credit => if is_in_format(credit, log, format) { credit.hours } else { 0 })
}

spec fn is_in_format(credit: Credit, log: CourseLog, format: Name) -> Bool {
  log.courses.get(credit.course) is some(course) and key(course.format) == key(format)
}

pub spec fn satisfies(credits: [Credit], rules: Rules) -> Bool {
  credits.sum(credit => credit.hours) >= rules.total
    and every minimum in rules.minimums { hours_in(credits, minimum.subject) >= minimum.hours }
}

// The same, of the terms as they were entered.
pub spec fn meets(credits: [Credit], terms: Terms) -> Bool {
  credits.sum(credit => credit.hours) >= terms.hours
    and every subject, hours in terms.minimums { hours_in(credits, subject) >= hours }
}

pub proof fn rules_stand_for_terms(credits: [Credit], rules: Rules, terms: Terms) {
  require are_rules_of(rules, terms)
  claim satisfies(credits, rules) == meets(credits, terms)
  claim rules.elective + terms.minimums.values().sum() == terms.hours
}

// Takes the credits' hours from their courses. It panics if a course hasn't that many left.
pub fn spend(edit unspent: List<Hours>, credits: [Credit]) {
  claim unspent.size == (old unspent).size
  claim every course in 0..unspent.size {
    unspent[course] + hours_of(credits, course) == (old unspent)[course]
  }

  for credit in credits { unspent[credit.course] -= credit.hours }
}

// Returns what's missing: the minimums in order, and then the rest of the total.
pub fn needs(rules: Rules, credits: [Credit]) -> List<Need> {
  claim result.is_empty() == satisfies(credits, rules)

  var found = List<Need>()
  for minimum in rules.minimums {
    earned: Amount =
      credits.sum(credit => if credit.subject == minimum.subject { credit.hours } else { 0 })
    if earned < minimum.hours {
      found.push(Need { subject: minimum.subject, hours: minimum.hours - earned })
    }
  }

  // Hours that are missing in a subject will also add to the total once they're taken.
  covered: Amount = credits.sum(credit => credit.hours) + found.sum(need => need.hours)
  if covered < rules.total {
    found.push(Need { subject: none, hours: rules.total - covered })
  }

  found
}

// Returns the hours that the credits leave under each cap. It panics if they exceed one.
pub fn room_under_caps(caps: [Cap], log: CourseLog, credits: [Credit]) -> List<Cap> {
  claim result.size == caps.size
  claim every at, cap in caps {
    result[at].format == cap.format
      and result[at].hours == cap.hours - hours_in_format(credits, log, cap.format)
  }

  formats = credits.map(credit => key(log.courses[credit.course].format))
  var room = List<Cap>()
  for done, cap in caps {
    // The room is exact for each cap so far.
    invariant every at in 0..done {
      room[at].format == caps[at].format
        and room[at].hours == caps[at].hours - hours_in_format(credits, log, caps[at].format)
    }

    format = key(cap.format)
    var left: Hours = cap.hours
    for at, credit in credits {
      invariant left == cap.hours - hours_in_format(credits[..at], log, cap.format)

      if formats[at] == format { left -= credit.hours }
    }

    room.push(Cap { format: cap.format, hours: left })
  }

  room
}
