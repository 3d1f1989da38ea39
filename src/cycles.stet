// What became of one cycle, and the standing that a credential's cycles add up to.
import time { Date }
import ./calendar { Period }
import ./credits { Credit, Need }
import ./requirements { Cap }
import ./terms { Terms }

pub data Cycle {
  period: Period,
  terms: Terms,
  credits: List<Credit>,
  needs: List<Need>,
  room: List<Cap>,    // the hours that are left under each cap
  made_up_on: Date?,  // when it was paid in full, if that was after its last day
}

pub type Standing = current | in_grace | lapsed

pub fn Cycle.is_overdue(self, today: Date) -> Bool {
  not @needs.is_empty() and today > @period.last_day
}

// The last day whose courses the cycle chooses among, if it has been made up. If that was after its
// grace period, it was on the first day that it could be.
pub fn Cycle.closing_day(self) -> Date? { max(try @made_up_on, @period.last_day_of_grace) }

// A cycle that's still running never counts against the holder.
pub fn standing(cycles: [Cycle], today: Date) -> Standing {
  claim (result is :current)
    == every cycle in cycles { cycle.needs.is_empty() or today <= cycle.period.last_day }
  claim (result is :lapsed) == any cycle in cycles {
    not cycle.needs.is_empty()
      and today > cycle.period.last_day
      and today > cycle.period.last_day_of_grace
  }

  if not cycles.any(cycle => cycle.is_overdue(today)) { return :current }
  if cycles.any(cycle => cycle.is_overdue(today) and today > cycle.period.last_day_of_grace) {
    return :lapsed
  }

  :in_grace
}
