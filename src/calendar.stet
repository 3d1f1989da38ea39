// The dates of a credential's cycles.
import time { Date, epoch_day }
import ./requirements { Credential }

// The dates of one cycle. All three days are inclusive.
pub data Period { first_day: Date, last_day: Date, last_day_of_grace: Date }

// A cycle or its grace period reaches the end of the year 9999.
pub data PastCalendar {}

pub fn Period.has(self, date: Date) -> Bool { @first_day <= date <= @last_day }

// The date is that many months after `start`, or is the last day of a month that's too short.
pub spec fn is_months_after(date: Date, start: Date, months: Int) -> Bool {
  date.year * 12 + date.month == start.year * 12 + start.month + months
    and date.day == min(start.day, time.month_length(date.year, date.month))
}

// These are the dates of the credential's cycle with that number, counting from 0.
pub spec fn is_period_of(period: Period, number: Int, credential: Credential) -> Bool {
  next = time.date_of_epoch_day(epoch_day(period.last_day) + 1)
  is_months_after(period.first_day, credential.start, number * credential.cycle_months)
    and is_months_after(next, credential.start, (number + 1) * credential.cycle_months)
    and period.first_day <= period.last_day
    and epoch_day(period.last_day_of_grace) == epoch_day(period.last_day) + credential.grace_days
}

// The periods run from the start, with no gap or overlap, and end with the one that holds `today`.
pub spec fn are_periods_of(found: [Period], credential: Credential, today: Date) -> Bool {
  found.size >= 1
    and found[0].first_day == credential.start
    and today <= found[found.size - 1].last_day
    and every number, period in found { is_period_of(period, number, credential) }
    and every number in 1..found.size {
      epoch_day(found[number].first_day) == epoch_day(found[number - 1].last_day) + 1
        and found[number].first_day <= today
    }
}

// No day from the start through `today` falls outside the cycles.
pub proof fn covers_every_day(found: [Period], credential: Credential, today: Date, date: Date) {
  require are_periods_of(found, credential, today), credential.start <= date <= today
  claim any period in found { period.first_day <= date <= period.last_day }

  // It's in the first cycle that hasn't ended by then.
  number = found.find_where(period => date <= period.last_day) else 0
  if number > 0 {
    time.epoch_day_is_monotonic(found[number - 1].last_day, date)
  }

  // The one before had ended, and this one starts the day after.
  prove found[number].first_day <= date
}

// Returns the cycles that have begun by `today`, oldest first. Before the first one begins, that
// one is returned, since it's what the holder has to plan for.
pub fn periods(credential: Credential, today: Date) -> List<Period> {
  claim if succeeds { are_periods_of(result, credential, today) }

  var found = List<Period>(), first_day = credential.start, months = 0
  loop {
    invariant months == found.size * credential.cycle_months
    invariant is_months_after(first_day, credential.start, months)
    invariant if found.is_empty() {
      first_day == credential.start
    } else {
      found[0].first_day == credential.start
        and first_day <= today
        and epoch_day(first_day) == epoch_day(found[found.size - 1].last_day) + 1
    }

    invariant every number, period in found { is_period_of(period, number, credential) }
    invariant every number in 1..found.size {
      epoch_day(found[number].first_day) == epoch_day(found[number - 1].last_day) + 1
        and found[number].first_day <= today
    }

    // Counting from the start keeps a short February from moving every later cycle.
    months += credential.cycle_months
    next = credential.start.plus_months(months) else fail PastCalendar {}
    last_day = next.plus_days(-1) else panic("a cycle ends after it starts")
    last_day_of_grace = last_day.plus_days(credential.grace_days) else fail PastCalendar {}
    found.push(Period { first_day, last_day, last_day_of_grace })

    if today < next { return found }
    first_day = next
  }
}
