// What became of one cycle, and the standing and warnings that a credential's cycles add up to.
import time { Date }
import ./calendar { Period }
import ./courses { CourseLog }
import ./credits { Credit, Need }
import ./terms { Cap, Rules, Terms, are_rules_of }

pub data Cycle {
  period: Period,
  terms: Terms,
  credits: List<Credit>,
  needs: List<Need>,
  room: List<Cap>,    // the hours that are left under each cap
  made_up_on: Date?,  // when it was paid in full, if that was after its last day
}

// Returns what becomes of a cycle with the `incoming` hours that were carried into it, and those
// that were `chosen` for it.
pub fn judge(
  period: Period,
  terms: Terms,
  rules: Rules,
  incoming: List<Credit>,
  chosen: List<Credit>,
  log: CourseLog,
) -> Cycle {
  proved require are_rules_of(rules, terms)
  claim result.period == period and identical(result.terms, terms)
  claim result.credits == incoming + chosen
  claim result.needs.is_empty() == credits.meets(result.credits, terms)
  claim result.room.size == rules.caps.size
  claim every at, cap in rules.caps {
    result.room[at].format == cap.format
      and result.room[at].hours == cap.hours - credits.hours_in_format(chosen, log, cap.format)
  }

  credited = incoming + chosen
  proof credits.rules_stand_for_terms(credited, rules, terms)
  needs = credits.needs(rules, credited)
  made_up_on = if needs.is_empty() { latest_make_up(chosen, log) } else { none }

  // Carried hours use up the caps of the cycle that earned them, and not those of the next.
  room = credits.room_under_caps(rules.caps, log, chosen)
  Cycle { period, terms, credits: credited, needs, room, made_up_on }
}

fn latest_make_up(chosen: [Credit], log: CourseLog) -> Date? {
  chosen
    .filter(credit => credit.basis is :make_up)
    .map(credit => log.courses[credit.course].date)
    .max()
}

pub type Standing = current | in_grace | lapsed

pub fn Cycle.is_overdue(self, today: Date) -> Bool {
  not @needs.is_empty() and today > @period.last_day
}

// The last day whose courses the cycle chooses among, if it has been made up.
//
// settlement.stet closed it by the first day on which it could be paid, and `made_up_on` gives the
// same answer. That's no earlier, since the cycle is paid by then, and it's no later than the
// closing day. So either both are within the grace period, or they're the same day.
pub fn Cycle.closing_day(self) -> Date? { @period.closing_day(try @made_up_on) }

// For how long an older cycle may take a new course, and so change what a newer one has.
pub type Warning = until_paid | through(Date)

// The cycle can still choose its make-up afresh.
spec fn is_open(cycle: Cycle, today: Date) -> Bool {
  has_ended_short(cycle, today)
    or cycle.made_up_on is some(date) and (today <= date or today <= cycle.period.last_day_of_grace)
}

spec fn has_ended_short(cycle: Cycle, today: Date) -> Bool {
  cycle.period.last_day < today and cycle.needs.size > 0
}

spec fn is_warning_after(warning: Warning?, older: [Cycle], today: Date) -> Bool {
  (warning is not none) == (any cycle in older { is_open(cycle, today) })
    and (warning is some(:until_paid)) == (any cycle in older { has_ended_short(cycle, today) })
    and if warning is some(:through(last)) {
      (any cycle in older { cycle.closing_day() == last })
        and not older.any(cycle => cycle.closing_day() is some(closing) and closing > last)
    }
}

// Returns each cycle's warning. It has one exactly if an older cycle is open.
pub fn warnings(cycles: [Cycle], today: Date) -> List<Warning?> {
  claim result.size == cycles.size
  claim every number, warning in result { is_warning_after(warning, cycles[..number], today) }

  var found = List<Warning?>(), warning: Warning? = none
  for cycle in cycles {
    found.push(warning)
    if cycle.is_overdue(today) { warning = :until_paid }
    closing = cycle.closing_day() else continue
    match warning {
      none => if today <= closing { warning = :through(closing) }
      some(:through(last)) => warning = :through(max(last, closing))
      some(:until_paid) => {}
    }
  }

  found
}

// A cycle that's still running never counts against the holder.
pub fn standing(cycles: [Cycle], today: Date) -> Standing {
  claim (result is :current)
    == every cycle in cycles { cycle.needs.is_empty() or today <= cycle.period.last_day }
  claim (result is :lapsed) == any cycle in cycles {
    not cycle.needs.is_empty()
      and today > cycle.period.last_day
      and today > cycle.period.last_day_of_grace
  }

  if not cycles.any(cycle => cycle.is_overdue(today)) { return :current }
  if cycles.any(cycle => cycle.is_overdue(today) and today > cycle.period.last_day_of_grace) {
    return :lapsed
  }

  :in_grace
}
