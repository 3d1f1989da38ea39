// Replays the log for one credential, a cycle at a time, oldest first.
import time { Date }
import ./allocation { Problem }
import ./calendar { Period }
import ./carryover
import ./courses { CourseLog }
import ./credits { Credit }
import ./cycles { Cycle, Standing }
import ./eligibility { Candidate, through }
import ./entries
import ./make_up { NextCycle }
import ./naming { Name }
import ./promises { carried_out, hours_in_cycles }
import ./requirements { Credential }
import ./schedule { Schedule }
import ./settlement
import ./terms { Rules, Terms, are_rules_of }
import ./uncounted { Uncounted }
import ./units { Amount, Hours }
import ./validation

// Where one credential stands.
pub data Statement {
  credential: Name,
  standing: Standing,
  has_entries: Bool,       // if not, every cycle has the same terms
  rules: Rules,            // those of the running cycle
  cycles: List<Cycle>,     // oldest first, through the one that's running
  carrying: List<Credit>,  // what the running cycle has in hand for the next
  uncounted: List<Uncounted>,
}

// A cycle's terms, and the courses that they accept from its first day on.
data Setting { terms: Terms, rules: Rules, candidates: List<Candidate> }

spec fn is_setting(setting: Setting, credential: Credential, log: CourseLog, today: Date) -> Bool {
  opaque
  are_rules_of(setting.rules, setting.terms)
    and eligibility.is_by_date(setting.candidates)
    and every candidate in setting.candidates {
      eligibility.is_candidate(candidate, credential, setting.terms, setting.rules, log, today)
    }
}

fn Setting.new(schedule: Schedule, first_day: Date, log: CourseLog, today: Date) -> Setting {
  claim if succeeds {
    is_setting(result, schedule.credential, log, today)
      and entries.are_terms_of(result.terms, schedule.credential, first_day)
  }

  terms = schedule.terms(first_day)
  rules = Rules(terms)
  candidates = eligibility.candidates(schedule.credential, terms, rules, log, first_day, today)
  Setting { terms, rules, candidates }
}

pub fn statement(credential: Credential, log: CourseLog, today: Date) -> Statement {
  claim if succeeds { promises.are_kept(result, credential, log, today) }

  schedule = Schedule(credential)
  validation.check_every_cycle(schedule)

  var setting = Setting(schedule, credential.start, log, today)
  var unspent = log.courses.map(course => course.hours)
  var history = List<Cycle>(), carrying = List<Credit>()
  periods = calendar.periods(schedule, today)
  for number, period in periods {
    invariant history.map(cycle => cycle.period) == periods[..number]
    invariant every course in 0..log.courses.size {
      hours_in_cycles(history, course) + credits.hours_of(carrying, course) + unspent[course]
        == log.courses[course].hours
    }

    // The setting is that of the cycle to come, and each one so far had its own terms.
    invariant is_setting(setting, credential, log, today)
    invariant if periods.get(number) is some(coming) {
      entries.are_terms_of(setting.terms, credential, coming.first_day)
    }

    invariant every cycle in history {
      entries.are_terms_of(cycle.terms, credential, cycle.period.first_day)
    }

    invariant every credit in carrying { credit.basis is :carried }
    invariant carried_out(history, carrying, -1).is_empty()

    invariant every at, cycle in history {
      promises.is_sound(cycle, carried_out(history, carrying, at), credential, log, today)
    }

    // Matching every course takes time, so it's only done again when the entries differ.
    next_day = period.last_day.plus_days(1) else panic("a period ends before the calendar does")
    changed: Setting? = if schedule.treats_alike(period.first_day, next_day) {
      none
    } else {
      Setting(schedule, next_day, log, today)
    }

    // The last cycle is still running, so no course comes after it.
    next_last_day = (periods.get(number + 1) else period).last_day

    // A cycle spends its make-up hours before the next one is looked at, so old debts come first.
    (cycle, outgoing) = replay_cycle(
      credential,
      log,
      today,
      period,
      setting,
      changed else setting,
      next_last_day,
      carrying,
      edit unspent,
    )
    history.push(cycle)
    carrying = outgoing
    if take changed is some(next) { setting = next }
  }

  Statement {
    credential: credential.name,
    standing: cycles.standing(history, today),
    has_entries: credential.has_entries(),
    rules: Rules(history[history.size - 1].terms),
    cycles: history,
    carrying,
    uncounted: uncounted.explain(credential, history, log, today, unspent),
  }
}

// Returns the cycle, and what it carries into the next. `incoming` was carried into this one.
// Only the claims read the credential and the day.
fn replay_cycle(
  _credential: Credential,
  log: CourseLog,
  _today: Date,
  period: Period,
  setting: Setting,
  next: Setting,
  next_last_day: Date,
  incoming: List<Credit>,
  edit unspent: List<Hours>,
) -> (Cycle, List<Credit>) {
  proved require every credit in incoming { credit.basis is :carried }
  proved require credits.hours_carried(incoming) <= setting.rules.elective
  proved require is_setting(setting, _credential, log, _today)

  claim if succeeds {
    promises.is_sound(result.0, result.1, _credential, log, _today)
  }

  claim unspent.size == (old unspent).size
  claim if succeeds {
    (cycle, outgoing) = result
    every course in 0..unspent.size {
      credits.hours_of(cycle.credits, course) + credits.hours_of(outgoing, course) + unspent[course]
        == credits.hours_of(incoming, course) + (old unspent)[course]
    }
  }

  claim if succeeds {
    (cycle, outgoing) = result
    cycle.period == period
      and identical(cycle.terms, setting.terms)
      and credits.carried(cycle.credits) == incoming
      and credits.hours_carried(cycle.credits) == credits.hours_carried(incoming)
      and credits.hours_carried(outgoing) <= next.rules.elective
      and every credit in outgoing { credit.basis is :carried }
  }

  Setting { terms, rules, candidates } = setting
  pool = candidates[candidates.partition_point(candidate => candidate.date < period.first_day)..]
  prove eligibility.is_by_date(pool)
  prove every candidate in pool {
    candidate.date >= period.first_day
      and eligibility.is_candidate(candidate, _credential, terms, rules, log, _today)
  }

  carried: Amount = incoming.sum(credit => credit.hours)
  elective: Hours = rules.elective - carried
  problem = Problem { rules, elective, pool, last_day: period.last_day, unspent }
  later = next.candidates[through(next.candidates, period.last_day).size..]
  following = NextCycle { rules: next.rules, pool: later, last_day: next_last_day }
  chosen = settlement.settle(problem, period, following, log)
  prove every credit in chosen {
    promises.is_lawful(credit, period, terms, _credential, log, _today)
  }

  credits.spend(edit unspent, chosen)

  // Carried hours use up the caps of the cycle that earned them, and not those of the next.
  credited = incoming + chosen
  prove credits.carried(credited) == incoming, credits.not_carried(credited) == chosen
  needs = credits.needs(rules, credited)
  made_up_on = if needs.is_empty() { latest_make_up(chosen, log) } else { none }
  room = credits.room_under_caps(rules.caps, log, chosen)
  outgoing = if needs.is_empty() and made_up_on is none {
    carryover.surplus(rules, next.rules, through(pool, period.last_day), unspent, room)
  } else {
    []
  }

  prove every credit in outgoing {
    promises.is_lawful(credit, period, terms, _credential, log, _today)
  }

  credits.spend(edit unspent, outgoing)
  _ = credits.room_under_caps(room, log, outgoing)  // This panics if they don't fit.
  proof credits.rules_stand_for_terms(credited, rules, terms)
  (Cycle { period, terms, credits: credited, needs, room, made_up_on }, outgoing)
}

fn latest_make_up(chosen: [Credit], log: CourseLog) -> Date? {
  chosen
    .filter(credit => credit.basis is :make_up)
    .map(credit => log.courses[credit.course].date)
    .max()
}
