// Replays the log for one credential, a cycle at a time, oldest first.
import time { Date }
import ./allocation { Problem }
import ./calendar { Period }
import ./carryover
import ./courses { CourseLog }
import ./credits { Credit }
import ./cycles { Cycle, Standing }
import ./eligibility { Candidate }
import ./requirements { Credential, Rules }
import ./units { Amount, Hours, Name }

// Where one credential stands.
pub data Statement {
  credential: Name,
  standing: Standing,
  rules: Rules,
  cycles: List<Cycle>,     // oldest first, through the one that's running
  carrying: List<Credit>,  // what the running cycle has in hand for the next
}

pub fn statement(credential: Credential, log: CourseLog, today: Date) -> Statement {
  rules = Rules(credential)
  candidates = eligibility.candidates(credential, rules, log, today)
  var unspent = log.courses.map(course => course.hours)
  var history = List<Cycle>(), carrying = List<Credit>()
  for period in calendar.periods(credential, today) {
    first = candidates.partition_point(candidate => candidate.date < period.first_day)
    end = candidates.partition_point(candidate => candidate.date <= period.last_day)
    own = candidates[first..end]

    carried: Amount = carrying.sum(credit => credit.hours)
    chosen =
      choose_credits(Problem { rules, elective: rules.elective - carried, pool: own, unspent })
    credits.spend(edit unspent, chosen)
    credited = carrying + chosen
    needs = credits.needs(rules, credited)
    room = credits.room_under_caps(rules, log, credited)

    carrying = if needs.is_empty() { carryover.surplus(rules, own, unspent, room) } else { [] }
    credits.spend(edit unspent, carrying)
    history.push(Cycle { period, credits: credited, needs, room })
  }

  Statement {
    credential: credential.name,
    standing: cycles.standing(history, today),
    rules,
    cycles: history,
    carrying,
  }
}

fn choose_credits(problem: Problem) -> List<Credit> {
  allocation.allocate(problem).map(share => Credit {
    course: share.course,
    subject: share.minimum.map(at => problem.rules.minimums[at].subject),
    hours: share.hours,
    basis: :earned,
  })
}
