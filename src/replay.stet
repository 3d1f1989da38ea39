// Replays the log for one credential, a cycle at a time, oldest first.
import time { Date }
import ./allocation { Problem }
import ./calendar { Period }
import ./carryover
import ./courses { CourseLog }
import ./credits { Credit }
import ./cycles { Cycle, Standing }
import ./eligibility { Candidate, through }
import ./entries
import ./make_up { NextCycle }
import ./naming { Name }
import ./promises { carried_out, hours_in_cycles }
import ./requirements { Credential }
import ./schedule { Schedule }
import ./settlement
import ./terms { Rules, Terms, are_rules_of }
import ./uncounted { Uncounted }
import ./units { Amount, Hours }
import ./validation

// Where one credential stands.
pub data Statement {
  credential: Name,
  standing: Standing,
  has_entries: Bool,       // if not, every cycle has the same terms
  rules: Rules,            // those of the running cycle
  cycles: List<Cycle>,     // oldest first, through the one that's running
  carrying: List<Credit>,  // what the running cycle has in hand for the next
  uncounted: List<Uncounted>,
}

// What a statement is asked for.
data Request { credential: read Credential, log: read CourseLog, today: Date }

// The cycle that's to be replayed, and what it has to know of the next.
data Turn { period: Period, setting: read Setting, next: read Setting, next_last_day: Date }

// A cycle's terms, and the courses that they accept from its first day on.
data Setting { terms: Terms, rules: Rules, candidates: List<Candidate> }

spec fn is_setting(setting: Setting, credential: Credential, log: CourseLog, today: Date) -> Bool {
  opaque
  are_rules_of(setting.rules, setting.terms)
    and eligibility.is_by_date(setting.candidates)
    and every candidate in setting.candidates {
      eligibility.is_candidate(candidate, credential, setting.terms, setting.rules, log, today)
    }
}

fn Setting.new(schedule: Schedule, first_day: Date, log: CourseLog, today: Date) -> Setting {
  claim if succeeds {
    is_setting(result, schedule.credential, log, today)
      and entries.are_terms_of(result.terms, schedule.credential, first_day)
  }

  terms = schedule.terms(first_day)
  rules = Rules(terms)
  candidates = eligibility.candidates(schedule.credential, terms, rules, log, first_day, today)
  Setting { terms, rules, candidates }
}

// Returns the candidates from that day on. Earlier ones are there if older cycles shared the
// setting.
fn Setting.since(self, first_day: Date) -> [Candidate] {
  @candidates[@candidates.partition_point(candidate => candidate.date < first_day)..]
}

pub fn statement(credential: Credential, log: CourseLog, today: Date) -> Statement {
  claim if succeeds { promises.are_kept(result, credential, log, today) }

  schedule = Schedule(credential)
  validation.check_every_cycle(schedule)

  request = Request { credential, log, today }
  var setting = Setting(schedule, credential.start, log, today)
  var unspent = log.courses.map(course => course.hours)
  var history = List<Cycle>(), carrying = List<Credit>()
  periods = calendar.periods(schedule, today)
  for number, period in periods {
    invariant history.map(cycle => cycle.period) == periods[..number]
    invariant every course in 0..log.courses.size {
      hours_in_cycles(history, course) + credits.hours_of(carrying, course) + unspent[course]
        == log.courses[course].hours
    }

    // The setting is that of the cycle to come, and each one so far had its own terms.
    invariant is_setting(setting, credential, log, today)
    invariant if periods.get(number) is some(coming) {
      entries.are_terms_of(setting.terms, credential, coming.first_day)
    }

    invariant every cycle in history {
      entries.are_terms_of(cycle.terms, credential, cycle.period.first_day)
    }

    invariant every credit in carrying { credit.basis is :carried }
    invariant carried_out(history, carrying, -1).is_empty()

    invariant every at, cycle in history {
      promises.is_sound(cycle, carried_out(history, carrying, at), credential, log, today)
    }

    // Matching every course takes time, so it's only done again when the entries differ.
    next_day = period.last_day.plus_days(1) else panic("a period ends before the calendar does")
    changed: Setting? = if schedule.treats_alike(period.first_day, next_day) {
      none
    } else {
      Setting(schedule, next_day, log, today)
    }

    // The last cycle is still running, so no course comes after it.
    next_last_day = (periods.get(number + 1) else period).last_day
    turn = Turn { period, setting, next: changed else setting, next_last_day }

    // A cycle spends its make-up hours before the next one is looked at, so old debts come first.
    (cycle, outgoing) = replay_cycle(request, turn, carrying, edit unspent)
    history.push(cycle)
    carrying = outgoing
    if take changed is some(next) { setting = next }
  }

  Statement {
    credential: credential.name,
    standing: cycles.standing(history, today),
    has_entries: credential.has_entries(),
    rules: Rules(history[history.size - 1].terms),
    cycles: history,
    carrying,
    uncounted: uncounted.explain(credential, history, log, today, unspent),
  }
}

// Returns the cycle, and what it carries into the next. `incoming` was carried into this one.
fn replay_cycle(
  request: Request,
  turn: Turn,
  incoming: List<Credit>,
  edit unspent: List<Hours>,
) -> (Cycle, List<Credit>) {
  proved require every credit in incoming { credit.basis is :carried }
  proved require credits.hours_carried(incoming) <= turn.setting.rules.elective
  proved require is_setting(turn.setting, request.credential, request.log, request.today)

  claim if succeeds {
    promises.is_sound(result.0, result.1, request.credential, request.log, request.today)
  }

  claim unspent.size == (old unspent).size
  claim if succeeds {
    (cycle, outgoing) = result
    every course in 0..unspent.size {
      credits.hours_of(cycle.credits, course) + credits.hours_of(outgoing, course) + unspent[course]
        == credits.hours_of(incoming, course) + (old unspent)[course]
    }
  }

  claim if succeeds {
    (cycle, outgoing) = result
    cycle.period == turn.period
      and identical(cycle.terms, turn.setting.terms)
      and credits.carried(cycle.credits) == incoming
      and credits.hours_carried(cycle.credits) == credits.hours_carried(incoming)
      and credits.hours_carried(outgoing) <= turn.next.rules.elective
      and every credit in outgoing { credit.basis is :carried }
  }

  chosen = turn.choose(request, incoming, unspent)
  credits.spend(edit unspent, chosen)

  Setting { terms, rules, .. } = turn.setting
  cycle = cycles.judge(turn.period, terms, rules, incoming, chosen, request.log)
  prove credits.carried(cycle.credits) == incoming, credits.not_carried(cycle.credits) == chosen
  proof credits.rules_stand_for_terms(cycle.credits, rules, terms)

  outgoing = turn.carry_out(request, cycle, unspent)
  credits.spend(edit unspent, outgoing)
  _ = credits.room_under_caps(cycle.room, request.log, outgoing)  // This panics if they don't fit.
  prove every credit in chosen + outgoing {
    promises.is_lawful(
      credit, cycle.period, cycle.terms, request.credential, request.log, request.today,
    )
  }

  (cycle, outgoing)
}

spec fn are_lawful(credited: [Credit], turn: Turn, request: Request) -> Bool {
  Request { credential, log, today } = request
  every credit in credited {
    promises.is_lawful(credit, turn.period, turn.setting.terms, credential, log, today)
  }
}

// Returns the hours that the cycle earns or takes as make-up, beside those that were carried in.
fn Turn.choose(self, request: Request, incoming: [Credit], unspent: [Hours]) -> List<Credit> {
  proved require is_setting(@setting, request.credential, request.log, request.today)
  claim if succeeds { are_lawful(result, self, request) }
  claim if succeeds {
    every credit in result { credit.basis is not :carried }
  }

  carried: Amount = incoming.sum(credit => credit.hours)
  problem = Problem {
    rules: @setting.rules,
    elective: @setting.rules.elective - carried,
    pool: @setting.since(@period.first_day),
    last_day: @period.last_day,
    unspent,
  }

  later = @next.candidates[through(@next.candidates, @period.last_day).size..]
  following = NextCycle { rules: @next.rules, pool: later, last_day: @next_last_day }
  settlement.settle(problem, @period, following, request.log)
}

// Returns what the cycle passes to the next, which is nothing unless its own hours met it.
fn Turn.carry_out(self, _request: Request, cycle: Cycle, unspent: [Hours]) -> List<Credit> {
  proved require is_setting(@setting, _request.credential, _request.log, _request.today)
  claim are_lawful(result, self, _request)
  claim every credit in result { credit.basis is :carried }
  claim credits.hours_carried(result) <= min(@setting.rules.carryover, @next.rules.elective)
  claim promises.may_carry(cycle, result)

  if not cycle.needs.is_empty() or cycle.made_up_on is not none { return [] }

  own = through(@setting.since(@period.first_day), @period.last_day)
  carryover.surplus(@setting.rules, @next.rules, own, unspent, cycle.room)
}
