// Replays the log for one credential, a cycle at a time, oldest first.
import time { Date }
import ./allocation { Problem }
import ./calendar { Period }
import ./carryover
import ./courses { CourseLog }
import ./credits { Credit }
import ./cycles { Cycle, Standing }
import ./eligibility { Candidate, Exclusion }
import ./requirements { Credential, Rules }
import ./units { Amount, Hours, Name }

// Where one credential stands.
pub data Statement {
  credential: Name,
  standing: Standing,
  rules: Rules,
  cycles: List<Cycle>,     // oldest first, through the one that's running
  carrying: List<Credit>,  // what the running cycle has in hand for the next
  uncounted: List<Uncounted>,
}

// Hours of a course that no cycle has. With no exclusion, the course was accepted, but they were
// over a cap, or a surplus that couldn't be carried.
pub data Uncounted { course: Size, hours: Hours, exclusion: Exclusion? }

spec fn hours_in_cycles(history: [Cycle], course: Int) -> Amount {
  history.sum(cycle => credits.hours_of(cycle.credits, course))
}

pub fn statement(credential: Credential, log: CourseLog, today: Date) -> Statement {
  // No hour counts twice, whether as earned, carried or make-up.
  claim if succeeds {
    every course in 0..log.courses.size {
      hours_in_cycles(result.cycles, course) + credits.hours_of(result.carrying, course)
        <= log.courses[course].hours
    }
  }

  // A cycle needs nothing exactly when it has its total and each of its minimums.
  claim if succeeds {
    every cycle in result.cycles {
      cycle.needs.is_empty() == credits.satisfies(cycle.credits, result.rules)
    }
  }

  // Nobody is told that they're current while a cycle that has ended lacks any hours.
  claim if succeeds and result.standing is :current {
    every cycle in result.cycles {
      today <= cycle.period.last_day or credits.satisfies(cycle.credits, result.rules)
    }
  }

  // No cycle receives more than the credential lets the one before it carry.
  claim if succeeds {
    every cycle in result.cycles { credits.hours_carried(cycle.credits) <= credential.carryover }
  }

  // No cycle is left out, and each has the grace period that the credential gives it.
  claim if succeeds {
    calendar.are_periods_of(result.cycles.map(cycle => cycle.period), credential, today)
  }

  claim if succeeds { result.standing == cycles.standing(result.cycles, today) }
  claim if succeeds { requirements.are_rules_of(result.rules, credential) }

  rules = Rules(credential)
  candidates = eligibility.candidates(credential, rules, log, today)
  var unspent = log.courses.map(course => course.hours)
  var history = List<Cycle>(), carrying = List<Credit>()
  periods = calendar.periods(credential, today)
  for number, period in periods {
    invariant history.map(cycle => cycle.period) == periods[..number]
    invariant unspent.size == log.courses.size
    invariant every course in 0..log.courses.size {
      hours_in_cycles(history, course) + credits.hours_of(carrying, course) + unspent[course]
        == log.courses[course].hours
    }

    invariant every cycle in history {
      cycle.needs.is_empty() == credits.satisfies(cycle.credits, rules)
    }

    invariant every cycle in history { credits.hours_carried(cycle.credits) <= rules.carryover }
    invariant credits.hours_carried(carrying) <= rules.carryover

    // A cycle spends its make-up hours before the next one is looked at, so old debts come first.
    pool = candidates[candidates.partition_point(candidate => candidate.date < period.first_day)..]
    carried: Amount = carrying.sum(credit => credit.hours)
    elective: Hours = rules.elective - carried
    (chosen, made_up_on) =
      settle(Problem { rules, elective, pool, last_day: period.last_day, unspent }, log)
    credits.spend(edit unspent, chosen)

    credited = carrying + chosen
    needs = credits.needs(rules, credited)
    room = credits.room_under_caps(rules, log, credited)
    carrying = if needs.is_empty() and made_up_on is none {
      carryover.surplus(rules, through(pool, period.last_day), unspent, room)
    } else {
      []
    }

    credits.spend(edit unspent, carrying)
    history.push(Cycle { period, credits: credited, needs, room, made_up_on })
  }

  Statement {
    credential: credential.name,
    standing: cycles.standing(history, today),
    rules,
    cycles: history,
    carrying,
    uncounted: uncounted(credential, log, today, unspent),
  }
}

fn uncounted(
  credential: Credential,
  log: CourseLog,
  today: Date,
  unspent: [Hours],
) -> List<Uncounted> {
  var found = List<Uncounted>()
  for course, hours in unspent {
    if hours == 0 { continue }
    exclusion = eligibility.exclusion(credential, log.courses[course], today)
    found.push(Uncounted { course, hours, exclusion })
  }

  found
}

// Chooses a cycle's credits, and gives the date if make-up completed it. It looks no further than
// the first day on which the cycle could be met, so later courses never reopen a settled cycle.
fn settle(problem: Problem, log: CourseLog) -> (List<Credit>, Date?) {
  on_time = until(problem, problem.last_day)
  if allocation.can_meet(on_time) { return (choose_credits(on_time, log), none) }

  later = problem.pool[on_time.pool.size..]
  too_early =
    later.partition_point(candidate => not allocation.can_meet(until(problem, candidate.date)))
  completing = later.get(too_early) else return (choose_credits(problem, log), none)
  (choose_credits(until(problem, completing.date), log), completing.date)
}

fn through(pool: [Candidate], date: Date) -> [Candidate] {
  pool[..pool.partition_point(candidate => candidate.date <= date)]
}

fn until(problem: Problem, date: Date) -> Problem {
  Problem { ..problem, pool: through(problem.pool, date) }
}

fn choose_credits(problem: Problem, log: CourseLog) -> List<Credit> {
  allocation.allocate(problem).map(share => Credit {
    course: share.course,
    subject: share.minimum.map(at => problem.rules.minimums[at].subject),
    hours: share.hours,
    basis: if log.courses[share.course].date > problem.last_day { :make_up } else { :earned },
  })
}
