// Finds the mistakes in a credential's entries that show only once its cycles are laid out. It
// looks at future cycles too, so that the day of the report makes no difference.
import time { Date }
import ./calendar { Start }
import ./requirements { Months }
import ./schedule { Mistake, Schedule }
import ./terms { Days, Rules }

pub fn check_every_cycle(schedule: Schedule) fails Mistake {
  credential = schedule.credential
  excepted = credential.exceptions.map(exception => exception.cycle)
  latest = (credential.changes.map(change => change.from) + excepted).max() else return
  starts = starts_past(latest, schedule)

  first_days = Set.of(starts.map(start => start.day))
  if excepted.filter(cycle => not first_days.has(cycle)).min() is some(cycle) {
    fail Mistake.no_such_cycle(cycle)
  }

  for number, start in starts {
    before = starts.get(number - 1)?.day
    if before is some(day) and schedule.treats_alike(day, start.day) { continue }

    _ = Rules(schedule.terms(start.day)) catch e { fail Mistake.contradiction(start.day, e) }

    // Every credential reaches the calendar's end some day, and that alone is no mistake.
    if before is some(day) and timing(schedule, day) == timing(schedule, start.day) { continue }
    if start.period(schedule) is none { fail Mistake.past_calendar(start.day) }
  }
}

// Returns the cycles through the first that begins after the date, or all that the calendar holds.
// If no entry is later than the date, every cycle after those has the terms of the last.
fn starts_past(date: Date, schedule: Schedule) -> List<Start> {
  var found = List<Start>(), start = Start(schedule.credential.start)
  loop {
    found.push(start)
    if start.day > date { return found }
    start = start.next(schedule) else return found
  }
}

fn timing(schedule: Schedule, first_day: Date) -> (Months, Date?, Days) {
  (schedule.cycle_months(first_day), schedule.ends(first_day), schedule.grace_days(first_day))
}
