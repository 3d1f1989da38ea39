// What every statement is proved to satisfy. None of this runs.
import time { Date }
import ./calendar { Period }
import ./courses { CourseLog }
import ./credits { Credit }
import ./cycles { Cycle }
import ./eligibility
import ./entries
import ./naming
import ./replay { Statement }
import ./requirements { Credential }
import ./terms { Cap, Terms, are_rules_of }
import ./units { Amount }

pub spec fn are_kept(
  statement: Statement,
  credential: Credential,
  log: CourseLog,
  today: Date,
) -> Bool {
  statement.credential == credential.name
    and calendar.are_periods_of(statement.cycles.map(cycle => cycle.period), credential, today)
    and are_rules_of(statement.rules, statement.cycles[statement.cycles.size - 1].terms)
    and counts_no_hour_twice(statement, log)
    and has_true_standing(statement, today)
    and carried_out(statement.cycles, statement.carrying, -1).is_empty()
    and (every credit in statement.carrying { credit.basis is :carried })
    and every number, cycle in statement.cycles {
      outgoing = carried_out(statement.cycles, statement.carrying, number)
      entries.are_terms_of(cycle.terms, credential, cycle.period.first_day)
        and is_sound(cycle, outgoing, credential, log, today)
    }
}

// What the cycle counts, needs and carries out is all by its own terms. What's carried in leaves
// its minimums their part of the total.
pub spec fn is_sound(
  cycle: Cycle,
  outgoing: [Credit],
  credential: Credential,
  log: CourseLog,
  today: Date,
) -> Bool {
  opaque
  cycle.needs.is_empty() == credits.meets(cycle.credits, cycle.terms)
    and has_lawful_credits(cycle, outgoing, credential, log, today)
    and keeps_caps(cycle, outgoing, log)
    and may_carry(cycle, outgoing)
    and credits.hours_carried(outgoing) <= cycle.terms.carryover
    and credits.hours_carried(cycle.credits) + cycle.terms.minimums.values().sum()
      <= cycle.terms.hours
}

// The harm to rule out is being told "current" while owing study. If that's the standing, any day
// since the start is in a cycle that's still running, or that has all that its terms demand.
pub proof fn current_is_safe(
  statement: Statement,
  credential: Credential,
  log: CourseLog,
  today: Date,
  date: Date,
) {
  require are_kept(statement, credential, log, today), statement.standing is :current
  require credential.start <= date <= today
  claim any cycle in statement.cycles { cycle.period.first_day <= date <= cycle.period.last_day }
  claim every cycle in statement.cycles {
    today <= cycle.period.last_day or meets_demands(cycle, log)
  }

  prove every number, cycle in statement.cycles {
    today <= cycle.period.last_day or meets_demands(cycle, log)
  } by {
    incoming = credits.carried(cycle.credits)
    prove carried_out(statement.cycles, statement.carrying, number - 1) == incoming
    if number > 0 {
      prove has_lawful_credits(statement.cycles[number - 1], incoming, credential, log, today)
    }

    outgoing = carried_out(statement.cycles, statement.carrying, number)
    if today > cycle.period.last_day {
      paid_cycle_meets_demands(cycle, outgoing, credential, log, today)
    }
  }

  periods = statement.cycles.map(cycle => cycle.period)
  calendar.covers_every_day(periods, credential, today, date)
}

proof fn paid_cycle_meets_demands(
  cycle: Cycle,
  outgoing: [Credit],
  credential: Credential,
  log: CourseLog,
  today: Date,
) {
  require credits.meets(cycle.credits, cycle.terms)
  require has_lawful_credits(cycle, outgoing, credential, log, today)
  require every credit in credits.carried(cycle.credits) { credit.subject is none }
  claim meets_demands(cycle, log)
}

// The credits reach the total, and each minimum from courses that really are in its subject.
spec fn meets_demands(cycle: Cycle, log: CourseLog) -> Bool {
  credits.meets(cycle.credits, cycle.terms) and every credit in cycle.credits {
    if credit.subject is some(subject) {
      log.courses.get(credit.course) is some(course) and naming.names(course.subjects, subject)
    }
  }
}

// Another harm is a misspelled format that escapes its cap. If a cycle's terms list formats, no
// hour that it earns, takes as make-up or carries out is in one that they neither list, cap nor
// used to cap.
pub proof fn no_stray_format_counts(
  statement: Statement,
  credential: Credential,
  log: CourseLog,
  today: Date,
) {
  require are_kept(statement, credential, log, today)
  claim every number, cycle in statement.cycles {
    every credit in cycle.credits {
      source = if credit.basis is :carried { number - 1 } else { number }
      source >= 0 and is_in_known_format(credit, statement.cycles[source].terms, log)
    }
  }

  claim every credit in statement.carrying {
    is_in_known_format(credit, statement.cycles[statement.cycles.size - 1].terms, log)
  }

  prove every number, cycle in statement.cycles {
    every credit in cycle.credits {
      source = if credit.basis is :carried { number - 1 } else { number }
      source >= 0 and is_in_known_format(credit, statement.cycles[source].terms, log)
    }
  } by {
    incoming = credits.carried(cycle.credits)
    prove carried_out(statement.cycles, statement.carrying, number - 1) == incoming
    if number > 0 {
      cycle_has_no_stray_format(statement.cycles[number - 1], incoming, credential, log, today)
    }

    outgoing = carried_out(statement.cycles, statement.carrying, number)

    cycle_has_no_stray_format(cycle, outgoing, credential, log, today)
  }

  last = statement.cycles[statement.cycles.size - 1]
  cycle_has_no_stray_format(last, statement.carrying, credential, log, today)
}

proof fn cycle_has_no_stray_format(
  cycle: Cycle,
  outgoing: [Credit],
  credential: Credential,
  log: CourseLog,
  today: Date,
) {
  require is_sound(cycle, outgoing, credential, log, today)
  claim every credit in cycle.credits {
    credit.basis is :carried or is_in_known_format(credit, cycle.terms, log)
  }

  claim every credit in outgoing { is_in_known_format(credit, cycle.terms, log) }

  prove has_lawful_credits(cycle, outgoing, credential, log, today) by {
    unfold is_sound(cycle, outgoing, credential, log, today)
  }
}

spec fn is_in_known_format(credit: Credit, terms: Terms, log: CourseLog) -> Bool {
  log.courses.get(credit.course) is some(course)
    and if terms.formats is some(listed) {
      naming.names(listed + terms.former_formats, course.format)
        or naming.names(terms.caps.keys(), course.format)
    }
}

// A third is a course that counts twice because it has two rows. All that a credential is credited
// for one course comes from one row.
pub proof fn one_row_counts(
  statement: Statement,
  credential: Credential,
  log: CourseLog,
  today: Date,
  one: Credit,
  other: Credit,
) {
  require are_kept(statement, credential, log, today)
  require is_credited(one, statement), is_credited(other, statement)
  claim log.courses.get(one.course) is some(a)
    and log.courses.get(other.course) is some(b)
    and if courses.are_one_course(a, b) { one.course == other.course }

  credit_is_approved(statement, credential, log, today, one)
  credit_is_approved(statement, credential, log, today, other)
}

spec fn is_credited(credit: Credit, statement: Statement) -> Bool {
  statement.carrying.has(credit) or any cycle in statement.cycles { cycle.credits.has(credit) }
}

proof fn credit_is_approved(
  statement: Statement,
  credential: Credential,
  log: CourseLog,
  today: Date,
  credit: Credit,
) {
  require are_kept(statement, credential, log, today), is_credited(credit, statement)
  claim is_approved(credit, credential, log)

  prove every number, cycle in statement.cycles {
    outgoing = carried_out(statement.cycles, statement.carrying, number)
    every counted in credits.not_carried(cycle.credits) + outgoing {
      is_approved(counted, credential, log)
    }
  } by {
    outgoing = carried_out(statement.cycles, statement.carrying, number)
    prove has_lawful_credits(cycle, outgoing, credential, log, today) by {
      unfold is_sound(cycle, outgoing, credential, log, today)
    }
  }

  prove every number, cycle in statement.cycles {
    if cycle.credits.has(credit) { is_approved(credit, credential, log) }
  } by {
    prove carried_out(statement.cycles, statement.carrying, number - 1)
      == credits.carried(cycle.credits)
  }

  prove carried_out(statement.cycles, statement.carrying, statement.cycles.size - 1)
    == statement.carrying
}

spec fn is_approved(credit: Credit, credential: Credential, log: CourseLog) -> Bool {
  log.courses.get(credit.course) is some(row)
    and (row.credentials.is_empty() or naming.names(row.credentials, credential.name))
}

// That's whether it's earned, carried or make-up.
spec fn counts_no_hour_twice(statement: Statement, log: CourseLog) -> Bool {
  every course in 0..log.courses.size {
    hours_in_cycles(statement.cycles, course) + credits.hours_of(statement.carrying, course)
      <= log.courses[course].hours
  }
}

// Current means that no cycle ended short, and lapsed that one which did is past its grace period.
spec fn has_true_standing(statement: Statement, today: Date) -> Bool {
  is_paid_up = every cycle in statement.cycles {
    today <= cycle.period.last_day or credits.meets(cycle.credits, cycle.terms)
  }

  is_past_grace = any cycle in statement.cycles {
    today > cycle.period.last_day
      and today > cycle.period.last_day_of_grace
      and not credits.meets(cycle.credits, cycle.terms)
  }

  (statement.standing is :current) == is_paid_up
    and (statement.standing is :lapsed) == is_past_grace
}

// A cycle that's short, or that was made up, carries nothing.
pub spec fn may_carry(cycle: Cycle, outgoing: [Credit]) -> Bool {
  outgoing.is_empty() or cycle.needs.is_empty() and cycle.made_up_on is none
}

pub spec fn hours_in_cycles(history: [Cycle], course: Int) -> Amount {
  history.sum(cycle => credits.hours_of(cycle.credits, course))
}

// Returns what the cycle with that number passes to the next.
pub spec fn carried_out(history: [Cycle], carrying: [Credit], number: Int) -> [Credit] {
  if history.get(number + 1) is some(next) { credits.carried(next.credits) } else { carrying }
}

// A cycle's earned and make-up hours leave the room that it shows, and what it carries out fits
// that.
spec fn keeps_caps(cycle: Cycle, outgoing: [Credit], log: CourseLog) -> Bool {
  caps = cycle.terms.caps.map((format, hours) => Cap { format, hours })
  cycle.room.size == caps.size and every at, cap in caps {
    counted = credits.hours_in_format(credits.not_carried(cycle.credits), log, cap.format)
    counted + credits.hours_in_format(outgoing, log, cap.format) <= cap.hours
      and cycle.room[at].format == cap.format
      and cycle.room[at].hours == cap.hours - counted
  }
}

// The credit is of an accepted course, and meets a minimum only in one of that course's subjects.
// `period` and `terms` are those of the cycle that it counts toward, or for carried hours, of the
// cycle that they come from.
pub spec fn is_lawful(
  credit: Credit,
  period: Period,
  terms: Terms,
  credential: Credential,
  log: CourseLog,
  today: Date,
) -> Bool {
  log.courses.get(credit.course) is some(course)
    and eligibility.accepts(credential, terms, course, today)
    and (if credit.subject is some(subject) { naming.names(course.subjects, subject) })
    and match credit.basis {
      :earned => period.first_day <= course.date <= period.last_day
      :carried => period.first_day <= course.date <= period.last_day and credit.subject is none
      :make_up => course.date > period.last_day
    }
}

// That holds of the cycle's earned and make-up credits, and of those that it carries out.
spec fn has_lawful_credits(
  cycle: Cycle,
  outgoing: [Credit],
  credential: Credential,
  log: CourseLog,
  today: Date,
) -> Bool {
  every credit in credits.not_carried(cycle.credits) + outgoing {
    is_lawful(credit, cycle.period, cycle.terms, credential, log, today)
  }
}
