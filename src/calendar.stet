// The dates of a credential's cycles.
import time { Date, epoch_day }
import ./entries
import ./requirements { Credential }
import ./schedule { Schedule }

// The dates of one cycle. All three days are inclusive.
pub data Period { first_day: Date, last_day: Date, last_day_of_grace: Date }

// A cycle or its grace period reaches the end of the year 9999.
pub data PastCalendar {}

pub fn Period.has(self, date: Date) -> Bool { @first_day <= date <= @last_day }

// Returns the last day whose courses a short cycle chooses among, if it can first be paid on
// `payable`. It waits out its grace period and no longer, so that waiting adds nothing to a lapse.
internal fn Period.closing_day(self, payable: Date) -> Date { max(payable, @last_day_of_grace) }

spec fn month_number(date: Date) -> Int { date.year * 12 + date.month }

// The count starts afresh after an `ends`, and with a new length. The days begin two cycles in a
// row.
spec fn starts_afresh(before: Date, day: Date, credential: Credential) -> Bool {
  entries.ends(credential, before) is not none
    or entries.cycle_months(credential, day) != entries.cycle_months(credential, before)
}

// Returns the day that a cycle is counted from, if it begins on `day`, after the earlier ones.
spec fn counted_from(earlier: [Period], day: Date, credential: Credential) -> Date {
  before = earlier.last() else return day
  if starts_afresh(before.first_day, day, credential) { return day }
  counted_from(earlier[..earlier.size - 1], before.first_day, credential)
}

// Unless an exception ends it, a cycle runs for its months. The next begins on the day of the month
// that they're counted from, or on the last day of a month that's too short.
spec fn is_period_of(period: Period, from: Date, credential: Credential) -> Bool {
  next = time.date_of_epoch_day(epoch_day(period.last_day) + 1)
  period.first_day <= period.last_day
    and epoch_day(period.last_day_of_grace)
      == epoch_day(period.last_day) + entries.grace_days(credential, period.first_day)
    and if entries.ends(credential, period.first_day) is some(last) {
      period.last_day == last
    } else {
      month_number(next)
          == month_number(period.first_day) + entries.cycle_months(credential, period.first_day)
        and next.day == min(from.day, time.month_length(next.year, next.month))
    }
}

// The periods run from the start, with no gap or overlap, and end with the one that holds `today`.
pub spec fn are_periods_of(found: [Period], credential: Credential, today: Date) -> Bool {
  found.size >= 1
    and found[0].first_day == credential.start
    and today <= found[found.size - 1].last_day
    and every number, period in found {
      is_period_of(period, counted_from(found[..number], period.first_day, credential), credential)
    }
    and every number in 1..found.size {
      epoch_day(found[number].first_day) == epoch_day(found[number - 1].last_day) + 1
        and found[number].first_day <= today
    }
}

// No day from the start through `today` falls outside the cycles.
pub proof fn covers_every_day(found: [Period], credential: Credential, today: Date, date: Date) {
  require are_periods_of(found, credential, today), credential.start <= date <= today
  claim any period in found { period.first_day <= date <= period.last_day }

  // It's in the first cycle that hasn't ended by then.
  number = found.find_where(period => date <= period.last_day) else 0
  if number > 0 {
    time.epoch_day_is_monotonic(found[number - 1].last_day, date)
  }

  // The one before had ended, and this one starts the day after.
  prove found[number].first_day <= date
}

// Nor is any day in two of them.
pub proof fn cycles_are_apart(
  found: [Period],
  credential: Credential,
  today: Date,
  earlier: Int,
  later: Int,
) {
  require are_periods_of(found, credential, today), 0 <= earlier < later < found.size
  claim found[earlier].last_day < found[later].first_day
  decreases later

  if earlier < later - 1 {
    cycles_are_apart(found, credential, today, earlier, later - 1)
  }
}

// Where a cycle begins. Counting from one day keeps a short February from moving every later cycle.
pub type Start { pub readonly day: Date, counted_from: Date, months_since: Int }
  claim month_number(@day) == month_number(@counted_from) + @months_since

// A cycle from which the count starts afresh.
pub fn Start.new(day: Date) -> Start { Start { day, counted_from: day, months_since: 0 } }

// Returns where the next cycle begins, or none if that's off the calendar.
pub fn Start.next(self, schedule: Schedule) -> Start? {
  claim if result is some(next) {
    is_fresh = starts_afresh(@day, next.day, schedule.credential)
    next.counted_from == (if is_fresh { next.day } else { @counted_from })
  }

  if schedule.ends(@day) is some(last) { return Start(try last.plus_days(1)) }

  cycle_months = schedule.cycle_months(@day)
  months_since = @months_since + cycle_months
  day = try @counted_from.plus_months(months_since)
  if schedule.cycle_months(day) != cycle_months { return Start(day) }
  Start { day, counted_from: @counted_from, months_since }
}

// Returns the cycle's dates, or none if they run off the calendar.
pub fn Start.period(self, schedule: Schedule) -> Period? {
  claim if result is some(period) {
    period.first_day == @day
      and is_period_of(period, @counted_from, schedule.credential)
      and @next(schedule) is some(following)
      and epoch_day(following.day) == epoch_day(period.last_day) + 1
  }

  next = try @next(schedule)
  last_day = next.day.plus_days(-1) else panic("a cycle ends after it starts")
  last_day_of_grace = try last_day.plus_days(schedule.grace_days(@day))
  Period { first_day: @day, last_day, last_day_of_grace }
}

// Returns the cycles that have begun by `today`, oldest first. Before the first one begins, that
// one is returned, since it's what the holder has to plan for.
pub fn periods(schedule: Schedule, today: Date) -> List<Period> {
  claim if succeeds { are_periods_of(result, schedule.credential, today) }

  var found = List<Period>(), start = Start(schedule.credential.start)
  loop {
    invariant start.counted_from == counted_from(found, start.day, schedule.credential)
    invariant if found.is_empty() {
      start.day == schedule.credential.start
    } else {
      found[0].first_day == schedule.credential.start
        and start.day <= today
        and epoch_day(start.day) == epoch_day(found[found.size - 1].last_day) + 1
    }

    invariant every number, period in found {
      from = counted_from(found[..number], period.first_day, schedule.credential)
      is_period_of(period, from, schedule.credential)
    }

    invariant every number in 1..found.size {
      epoch_day(found[number].first_day) == epoch_day(found[number - 1].last_day) + 1
        and found[number].first_day <= today
    }

    period = start.period(schedule) else fail PastCalendar {}
    found.push(period)
    if today <= period.last_day { return found }
    start = start.next(schedule) else panic("it begins by today")
    proof time.epoch_day_is_monotonic(period.last_day, today)
  }
}
