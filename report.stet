// Writes statements for a person to read.

pub module

import printf
import time { Date }
import ./src/cycles { Warning }
import ./src/naming { NameSet }
import ./upkeep {
  Amount, Basis, CourseLog, Credit, Cycle, Exclusion, Name, Need, Standing, Statement, Terms,
}

// With `details`, it also says where each hour of each course went.
pub fn text(statements: [Statement], log: CourseLog, today: Date, details: Bool = false) -> Text {
  var lines: List<Text> = ["As of {today}"]
  for statement in statements {
    lines.push("")
    lines.push("{statement.credential}: {standing_words(statement.standing)}")
    uncapped = formats_past_caps(statement, log)
    if not uncapped.is_empty() { lines.push("  no cap applied to: {uncapped.join(", ")}") }

    warnings = cycles.warnings(statement.cycles, today)
    for number, cycle in statement.cycles {
      lines.append(cycle_lines(cycle, today, shows_terms: statement.has_entries))
      if warnings[number] is some(warning) {
        lines.push("    check again {warning_words(warning)}: an older cycle may take it")
      }

      if details {
        lines.append(cycle.credits.map(credit => credit_line(credit, log)))
      }
    }

    if not statement.carrying.is_empty() {
      lines.push(
        "  carrying {hours(statement.carrying.sum(credit => credit.hours))} into the next cycle"
      )
      if details {
        lines.append(statement.carrying.map(credit => credit_line(credit, log)))
      }
    }

    if details and not statement.uncounted.is_empty() {
      lines.push("  not counted")
      for rest in statement.uncounted {
        lines.push(course_line(log, rest.course, rest.hours, exclusion_words(rest.exclusion)))
      }
    }
  }

  // Names come from files, and mustn't be able to forge a line or steer a terminal.
  lines.map(line => printf.replace_control_chars(line)).join("\n") + "\n"
}

// Returns the credited formats that could be misspellings of a capped one, in the log's order.
fn formats_past_caps(statement: Statement, log: CourseLog) -> List<Name> {
  var positions = List<Size>()
  for number, cycle in statement.cycles {
    // Carried hours are judged by the terms that earned them.
    following = statement.cycles.get(number + 1)?.credits else statement.carrying
    judged = cycle.credits.filter(credit => credit.basis is not :carried)
      + following.filter(credit => credit.basis is :carried)
    positions.append(courses_past_caps(judged, cycle.terms, log))
  }

  naming.distinct(positions.sorted().map(position => log.courses[position].format))
}

fn courses_past_caps(credited: [Credit], terms: Terms, log: CourseLog) -> List<Size> {
  if terms.formats is not none or terms.caps.is_empty() { return [] }

  capped = NameSet(terms.caps.keys())
  credited
    .map(credit => credit.course)
    .filter(position => not capped.has(log.courses[position].format))
}

fn cycle_lines(cycle: Cycle, today: Date, shows_terms: Bool) -> List<Text> {
  var lines: List<Text> = [
    "  {cycle.period.first_day} to {cycle.period.last_day}: {outcome(cycle, today)}",
  ]
  if shows_terms { lines.push("    requires {terms_words(cycle.terms)}") }
  if cycle.needs.is_empty() { return lines }

  lines.push("    needs {cycle.needs.map(need => need_words(need, cycle.terms)).join(", ")}")
  if cycle.terms.accepted_subjects() is some(subjects) {
    lines.push("    subjects accepted: {naming.alphabetical(subjects).join(", ")}")
  }

  if cycle.terms.accepted_formats() is some(formats) {
    lines.push("    formats accepted: {naming.alphabetical(formats).join(", ")}")
  }

  if not cycle.room.is_empty() {
    room = cycle.room.map(cap => "{hours(cap.hours)} {cap.format}")
    lines.push("    room under caps: {room.join(", ")}")
  }

  lines
}

fn outcome(cycle: Cycle, today: Date) -> Text {
  if cycle.made_up_on is some(date) { return "made up on {date}" }
  if cycle.needs.is_empty() { return "met" }
  if today < cycle.period.first_day { return "not begun" }
  if not cycle.is_overdue(today) { return "in progress" }

  last_day = cycle.period.last_day_of_grace
  if today <= last_day {
    "short, in grace through {last_day}"
  } else {
    "short, lapsed after {last_day}"
  }
}

fn warning_words(warning: Warning) -> Text {
  match warning {
    :until_paid => "whenever you log more"
    :through(closing) => "if you log more through {closing}"
  }
}

fn terms_words(terms: Terms) -> Text {
  if terms.minimums.is_empty() { return hours(terms.hours) }

  minimums = terms.minimums.map((subject, least) => "{hours(least)} in {subject}")
  "{hours(terms.hours)}, with {minimums.join(", ")}"
}

fn need_words(need: Need, terms: Terms) -> Text {
  any_subject = if terms.subjects is none { "any subject" } else { "any accepted subject" }
  "{hours(need.hours)} in {need.subject else any_subject}"
}

fn credit_line(credit: Credit, log: CourseLog) -> Text {
  purpose = "{basis_words(credit.basis)} toward {credit.subject else "the total"}"
  course_line(log, credit.course, credit.hours, purpose)
}

fn course_line(log: CourseLog, position: Size, amount: Amount, note: Str) -> Text {
  course = log.courses[position]
  "    - {course.date} {course.title} ({course.format}): {hours(amount)} {note}"
}

fn hours(amount: Amount) -> Text { "{amount.text().without_trailing_zeros()} h" }

table standing_words(standing: Standing) -> Str {
  :current  => "current"
  :in_grace => "in grace"
  :lapsed   => "lapsed"
}

table basis_words(basis: Basis) -> Str {
  :earned  => "earned"
  :carried => "carried"
  :make_up => "of make-up"
}

fn exclusion_words(exclusion: Exclusion?) -> Str {
  reason = exclusion else return "over a cap, or surplus that can't be carried"
  match reason {
    :in_the_future => "not yet taken"
    :before_first_cycle => "before the first cycle"
    :not_approved => "not approved for this credential"
    :subject_not_accepted => "in no subject that this credential accepts"
    :format_not_accepted => "in no format that this credential accepts"
  }
}
