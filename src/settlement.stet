// Chooses one cycle's credits: from its own courses if those pay it, and otherwise with make-up.
import time { Date }
import ./allocation { Problem }
import ./calendar { Period }
import ./courses { CourseLog }
import ./credits { Basis, Credit }
import ./eligibility { through }
import ./make_up { NextCycle }

// The credit is of a course in the pool, for a minimum that it can serve, and on its date's basis.
spec fn is_chosen_from(credit: Credit, problem: Problem, log: CourseLog) -> Bool {
  any candidate in problem.pool {
    candidate.course == credit.course
      and log.courses.get(credit.course) is some(course)
      and credit.basis == (if course.date > problem.last_day { Basis.make_up } else { :earned })
      and if credit.subject is some(subject) {
        any at in candidate.minimums { problem.rules.minimums.get(at)?.subject == subject }
      }
  }
}

// Chooses a cycle's credits. If it's short, it looks no further than its closing day, so that later
// courses never reopen it. One that can't be paid yet has no such day.
pub fn settle(problem: Problem, period: Period, next: NextCycle, log: CourseLog) -> List<Credit> {
  claim if succeeds {
    every credit in result { is_chosen_from(credit, problem, log) }
  }

  on_time = until(problem, problem.last_day)
  if allocation.can_meet(on_time) { return choose_credits(on_time, log) }

  later = problem.pool[on_time.pool.size..]
  too_early =
    later.partition_point(candidate => not allocation.can_meet(until(problem, candidate.date)))
  closing_day = later.get(too_early).map(completing => period.closing_day(completing.date))
  (open, next_pool) = if closing_day is some(date) {
    (until(problem, date), through(next.pool, date))
  } else {
    (problem, next.pool)
  }

  allowed = make_up.choose(open, NextCycle { ..next, pool: next_pool })
  choose_credits(Problem { ..open, unspent: allowed }, log)
}

fn until(problem: Problem, date: Date) -> Problem {
  Problem { ..problem, pool: through(problem.pool, date) }
}

fn choose_credits(problem: Problem, log: CourseLog) -> List<Credit> {
  claim if succeeds {
    every credit in result { is_chosen_from(credit, problem, log) }
  }

  allocation.allocate(problem).map(share => Credit {
    course: share.course,
    subject: share.minimum.map(at => problem.rules.minimums[at].subject),
    hours: share.hours,
    basis: if log.courses[share.course].date > problem.last_day { :make_up } else { :earned },
  })
}
