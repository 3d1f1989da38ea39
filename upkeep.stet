// The library's entry point: where each of a person's credentials stands on a given day.

pub module

import time { Date }
import ./src/calendar
import ./src/courses
import ./src/credits
import ./src/cycles
import ./src/eligibility
import ./src/naming
import ./src/promises
import ./src/replay
import ./src/requirements
import ./src/schedule
import ./src/terms
import ./src/uncounted
import ./src/units

// What a caller enters.
pub type Credential = requirements.Credential
pub type Change = requirements.Change
pub type Exception = requirements.Exception
pub type Course = courses.Course
pub type CourseLog = courses.CourseLog
pub type RepeatedCourse = courses.RepeatedCourse
pub type Name = naming.Name
pub type Amount = units.Amount
pub type Hours = units.Hours
pub type Months = requirements.Months
pub type Days = terms.Days

// A statement, and its parts.
pub type Statement = replay.Statement
pub type Standing = cycles.Standing
pub type Rules = terms.Rules
pub type Minimum = terms.Minimum
pub type Cap = terms.Cap
pub type Cycle = cycles.Cycle
pub type Terms = terms.Terms
pub type Period = calendar.Period
pub type Credit = credits.Credit
pub type Basis = credits.Basis
pub type Need = credits.Need
pub type Uncounted = uncounted.Uncounted
pub type Exclusion = eligibility.Exclusion

// A credential that can't be replayed.
pub data Refusal { credential: Name, reason: Reason }
pub type Reason = repeated_name | contradiction(Contradiction) | past_calendar | entries(Mistake)
pub type Contradiction = terms.Contradiction
pub type Mistake = schedule.Mistake

Refusal is Shown {
  fn text(self) -> Text { "{@credential}: {reason_words(@reason)}" }
}

fn reason_words(reason: Reason) -> Text {
  match reason {
    :repeated_name => "it's listed twice"
    :contradiction(contradiction) => contradiction_words(contradiction)
    :past_calendar => past_calendar_words
    :entries(:repeated_change(from)) => "it has two changes from {from}"
    :entries(:repeated_exception(cycle)) => "it has two exceptions for {cycle}"
    :entries(:ends_too_soon(cycle)) => "the cycle from {cycle} ends before it begins"
    :entries(:no_such_cycle(cycle)) => "no cycle begins on {cycle}"
    :entries(:contradiction(cycle, contradiction)) =>
      "in the cycle from {cycle}, {contradiction_words(contradiction)}"
    :entries(:past_calendar(cycle)) => "in the cycle from {cycle}, {past_calendar_words}"
  }
}

const past_calendar_words = "a cycle or its grace period runs to the end of the year 9999"

fn contradiction_words(contradiction: Contradiction) -> Text {
  match contradiction {
    :minimums_above_total => "its minimums add up to more than its hours"
    :repeated_subject(subject) => "it has two minimums for {subject}"
    :repeated_format(format) => "it has two caps for {format}"
    :unpayable => "no course could ever pay it"
  }
}

// Returns a statement for each credential, in order. Each has all of the log's hours to draw on.
pub fn statements(credentials: [Credential], log: CourseLog, today: Date) -> List<Statement>
    fails Refusal {
  claim if succeeds { result.size == credentials.size }
  claim if succeeds {
    every at, credential in credentials { promises.are_kept(result[at], credential, log, today) }
  }

  // No credential affects another, since each gets the statement that it would get alone.
  claim if succeeds {
    every at, credential in credentials {
      identical(result[at], replay.statement(credential, log, today))
    }
  }

  if naming.first_repeat(credentials.map(credential => credential.name)) is some(name) {
    fail Refusal { credential: name, reason: :repeated_name }
  }

  var found = List<Statement>()
  for done, credential in credentials {
    invariant found.size == done
    invariant every at in 0..done { promises.are_kept(found[at], credentials[at], log, today) }

    // Each statement so far depends on its own credential alone.
    invariant every at in 0..done {
      identical(found[at], replay.statement(credentials[at], log, today))
    }

    statement = replay.statement(credential, log, today) catch e {
      reason: Reason = match e {
        Contradiction(contradiction) => :contradiction(contradiction)
        calendar.PastCalendar(_) => :past_calendar
        Mistake(mistake) => :entries(mistake)
      }

      fail Refusal { credential: credential.name, reason }
    }

    // Stating this before the list grows keeps the proof quick.
    prove promises.are_kept(statement, credential, log, today)
    found.push(statement)
  }

  found
}
