// The dates of a credential's cycles.
import time { Date }
import ./requirements { Credential }

// The dates of one cycle. All three days are inclusive.
pub data Period { first_day: Date, last_day: Date, last_day_of_grace: Date }

// A cycle or its grace period reaches the end of the year 9999.
pub data PastCalendar {}

pub fn Period.has(self, date: Date) -> Bool { @first_day <= date <= @last_day }

// Returns the cycles that have begun by `today`, oldest first. Before the first one begins, that
// one is returned, since it's what the holder has to plan for.
pub fn periods(credential: Credential, today: Date) -> List<Period> {
  var found = List<Period>(), first_day = credential.start, months = 0
  loop {
    // Counting from the start keeps a short February from moving every later cycle.
    months += credential.cycle_months
    next = credential.start.plus_months(months) else fail PastCalendar {}
    last_day = next.plus_days(-1) else panic("a cycle ends after it starts")
    last_day_of_grace = last_day.plus_days(credential.grace_days) else fail PastCalendar {}
    found.push(Period { first_day, last_day, last_day_of_grace })

    if today < next { return found }
    first_day = next
  }
}
