// Replays the log for one credential, a cycle at a time, oldest first.
import time { Date }
import ./allocation { Problem }
import ./calendar { Period }
import ./courses { CourseLog }
import ./credits { Credit }
import ./cycles { Cycle, Standing }
import ./eligibility { Candidate }
import ./requirements { Credential, Rules }
import ./units { Hours, Name }

// Where one credential stands.
pub data Statement {
  credential: Name,
  standing: Standing,
  rules: Rules,
  cycles: List<Cycle>,  // oldest first, through the one that's running
}

pub fn statement(credential: Credential, log: CourseLog, today: Date) -> Statement {
  rules = Rules(credential)
  candidates = eligibility.candidates(credential, rules, log, today)
  var unspent = log.courses.map(course => course.hours), history = List<Cycle>()
  for period in calendar.periods(credential, today) {
    credited = choose_credits(rules, period, candidates, unspent)
    credits.spend(edit unspent, credited)
    history.push(Cycle { period, needs: credits.needs(rules, credited), credits: credited })
  }

  Statement {
    credential: credential.name,
    standing: cycles.standing(history, today),
    rules,
    cycles: history,
  }
}

fn choose_credits(
  rules: Rules,
  period: Period,
  candidates: [Candidate],
  unspent: [Hours],
) -> List<Credit> {
  first = candidates.partition_point(candidate => candidate.date < period.first_day)
  end = candidates.partition_point(candidate => candidate.date <= period.last_day)
  problem = Problem { rules, elective: rules.elective, pool: candidates[first..end], unspent }
  allocation.allocate(problem).map(share => Credit {
    course: share.course,
    subject: share.minimum.map(at => rules.minimums[at].subject),
    hours: share.hours,
  })
}
