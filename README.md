# Continuing Education Upkeep

This program tells you whether you've studied enough to keep your professional credentials, and what you
still have to take. You give it each credential's requirements and a log of the courses that you've
completed. It's a library, with a small command that drives it.

## How it counts

A credential demands some hours of study in each **cycle**, such as each year. Some of those may have to
be in one subject, which is a **minimum**. A **cap** limits the hours that count in one format, such as
online. A course may serve several credentials, but each of its hours counts once within any one of them.

A cycle that has all its hours is **met**, and it may pass some of its surplus to the next, which is
**carryover**. A cycle that ends without them is **short**. Your later courses then go to it first, as
**make-up**, and it's **made up** once they've paid what it lacked.

A credential is **current** unless a cycle that has ended is still short. If one is, the credential is
**in grace** for as many days as its board allows, and **lapsed** after that.

## Running it

Build the command with `stet release`. Then give it the requirements and the log, such as those in
[example/](example/):

    $ out/upkeep example/requirements.json example/courses.csv --on 2027-01-06
    As of 2027-01-06

    CPA: in grace
      2025-01-01 to 2025-12-31: met
      2026-01-01 to 2026-12-31: short, in grace through 2027-03-01
        needs 2 h in ethics
        formats accepted: live, online
        room under caps: 0 h online
      2027-01-01 to 2027-12-31: in progress
        needs 2 h in ethics, 16 h in any subject
        formats accepted: live, online
        room under caps: 8 h online
        check again whenever you log more: an older cycle may take it

    Bar: current
      2023-07-01 to 2025-06-30: made up on 2025-11-03
      2025-07-01 to 2027-06-30: in progress
        needs 2.5 h in ethics, 5 h in any accepted subject
        subjects accepted: ethics, law
        formats accepted: live, online

Here CPA is in grace, because 2026 ended without its 2 hours of ethics. It will lapse unless they're taken
by 2027-03-01. Bar's first cycle ended short too, but a later course made it up, so Bar is current.

The lines under a cycle mean this:
- `needs` gives the hours that are still to be taken, by subject.
- `subjects accepted` and `formats accepted` name all that the cycle accepts, including by a minimum or a
  cap, present or dropped. If a cycle needs something and has no such line, all count.
- `room under caps` gives the hours that can still count in each capped format. Here 2026 has used all of
  its online hours.
- `check again` warns that what's shown isn't final, as [explained below](#check-again).

`--on` gives the day of the report, which is otherwise today. The command exits with 0 after a report,
whatever the standings. It exits with 1 for a mistake in a file, 2 for a wrong option or a file that it
can't read, and 3 if it can't write the report.

Add `--details` to see where every hour went, and why any didn't count. One of its reasons is vague:
**`over a cap, or surplus that can't be carried` doesn't say which.** It's also said of hours that a running
cycle may yet carry. A cycle that lacks only its ethics lists its spare hours that way, and carries them,
up to its limit, once you take the ethics.

## The requirements

The requirements are a JSON list of credentials, as in [the example](example/requirements.json). Each has
these fields:

| Field | Meaning | If it's left out |
|-|-|-|
| `name` | the credential | required |
| `start` | the first day of the first cycle | required |
| `cycle_months` | the length of each cycle | required |
| `hours` | each cycle's total, including the minimums | required |
| `minimums` | the least hours in each subject, per cycle | none |
| `caps` | the most hours that count in each format, per cycle | none |
| `carryover` | the most surplus that a cycle passes to the next, and no further | 0 |
| `grace_days` | the days after a short cycle ends before the credential lapses | 0 |
| `subjects` | the only subjects that count, besides those with a minimum | all count |
| `formats` | the only formats that count, besides those with a cap | all count |
| `changes`, `exceptions` | terms that differ from cycle to cycle, as below | none |

Terms that no course could ever pay are refused, such as 20 hours with `"formats": ["online"]` and
`"caps": {"online": 8}`.

## The log

The log is a CSV file, as in [the example](example/courses.csv). Even if it has no courses, its first row
names the columns `date`, `title`, `hours`, `format`, `subjects` and `credentials`. Any others are ignored.
The last two are lists separated by `;`, and may be empty. Each hour may go to any one of the course's
subjects. A course that names credentials serves only those. One from before `start`, or from after the day
of the report, counts for nothing.

Hours, here and in the requirements, run from 0 to 1,000,000, with up to two decimal places. If you type
the log by hand, read [Names, commas and quotes](#names-commas-and-quotes) too.

## Carryover

A cycle that's met passes its surplus to the next, up to its `carryover`. Hours over a cap aren't a
surplus. Carried hours count only toward the next cycle's total, so they meet no minimum, and they go no
further. A cycle that ended short carries nothing, even once it's made up.

## Make-up

Shortfalls are paid oldest first, and an hour that makes one up doesn't count in the new cycle too. A lapse
costs no extra hours, and is never final. Cycles keep running through it, each can leave a shortfall of its
own, and the credential is current again once all are made up.

A cycle that ends short chooses its make-up among the courses through its **closing day**. That's its
last day of grace, or the first day on which it can be paid, if that's later. Until then, it chooses
afresh among all courses so far. It counts all that it can, minimums first. Within that, in this
order, it:
1. takes the fewest make-up hours;
2. leaves the next cycle lacking the fewest hours in its minimums, judged by the courses through the
   closing day;
3. takes any hours that the next cycle doesn't accept, and then its hours in formats that it caps,
   before any others;
4. takes the earliest.

The next cycle is judged by its own terms. The short one is "made up on" the date of the latest course
that it holds as make-up.

This has limits, so **you can still be told "lapsed" when another choice would have paid every cycle:**
- It looks only one cycle ahead, and at no course after the closing day.
- Step 2 is exact where no cap limits the choice. Where one does, a simple rule stands in. It sets
  aside the hours that the next cycle's minimums would get if later courses didn't have to share their
  format's cap, and takes as few of those as it can.
- Step 3 treats all capped formats alike. With two caps, make-up may take hours that the next cycle needs,
  and leave others over a cap. It may take 2 hours of self-study that the next cycle could have counted,
  while 2 later online hours count for nothing.

[NOTES.md](NOTES.md) has the finer rules of carryover and make-up.

## "Check again"

A cycle is **open** if it has ended short, or has been made up and the day of the report isn't past its
closing day. An open cycle chooses its make-up afresh when you log a course, so it may take hours from a
newer one. That one can then need more than it was said to, or other subjects, even if it was met.

So every cycle that's newer than an open one has one of these lines, whatever its own state:
- `check again whenever you log more: an older cycle may take it`, if an older cycle is still short.
- Otherwise `check again if you log more through DATE: an older cycle may take it`, with the last of
  their closing days.

The line means that what's shown for that cycle isn't final, so run the report after each course. If a
cycle has no such line, no course from the day of the report on makes it lack more hours. Taking what it
needs pays it, in a format that it accepts with no cap. You may take those hours on any days from the day
of the report on, or from `start` if that's later.

## Terms that differ from cycle to cycle

A cycle's **terms** are `hours`, `minimums`, `caps`, `carryover`, `grace_days`, `subjects` and
`formats`. Here the first cycle lasts less than a year, and the board raises its minimums from 2026:

```json
[{
  "name": "CPA", "start": "2024-05-10", "cycle_months": 12, "hours": 20,
  "minimums": {"ethics": 2}, "grace_days": 60,
  "exceptions": [{"cycle": "2024-05-10", "ends": "2024-12-31", "hours": 10, "minimums": {}}],
  "changes": [{"from": "2026-01-01", "hours": 24, "minimums": {"ethics": 4, "law": 1}}]
}]
```

If either list has an entry, the report says what each cycle requires. With 10 hours of tax in 2024,
and 2 of ethics and 18 of tax in 2025:

```text
As of 2026-07-01

CPA: current
  2024-05-10 to 2024-12-31: met
    requires 10 h
  2025-01-01 to 2025-12-31: met
    requires 20 h, with 2 h in ethics
  2026-01-01 to 2026-12-31: in progress
    requires 24 h, with 4 h in ethics, 1 h in law
    needs 4 h in ethics, 1 h in law, 19 h in any subject
```

- A **change** has a date `from`, and any of the terms or `cycle_months`. It applies to every cycle that
  begins on or after that date, on top of earlier changes.
- An **exception** has `cycle`, the first day of one cycle, and any of the terms or `ends`, its last
  day. It applies to that cycle alone, on top of the changes. To waive a cycle, give it `"hours": 0` and
  `"minimums": {}`.
- Each list may be in any order. A field that's given replaces the old one whole, and the others stay.
  But a format or a subject whose cap or minimum is dropped is still accepted, until there's a new
  `formats` or `subjects`. Give one of those as `null` to let all count again.
- Cycles are counted afresh from the day after an `ends`, and from the first cycle with a different
  `cycle_months`.
- A cycle judges all that it earns, takes as make-up or carries out by its own terms. It carries no more
  than the next cycle's hours less that cycle's minimums.

So take care with a cap of 0. **A format that's capped at 0 counts without limit once a change drops that
cap,** and the report doesn't point that out. If you list `live` and cap `self-study` at 0, a change that
gives only `"caps": {"online": 8}` lets self-study pay a whole cycle. To keep it out, give `formats` in
that change too.

Whatever the day of the report, these are refused: two changes with one date, two exceptions for one
cycle, an exception whose `cycle` begins no cycle or whose `ends` is before it, an unknown field, and
any cycle, past or future, whose terms would be refused as a credential's own.

## A row for each board

If your boards value a course differently, log it as a row for each, with one title and one date:

```csv
date,title,hours,format,subjects,credentials
2025-03-01,Tax forum,6,live,tax,CPA
2025-03-01,Tax forum,5,live,law,Bar
```

Each row has its own hours, format and subjects. Here CPA gets 6 hours of tax, and Bar gets 5 of law.
If one of a course's rows serves a credential, `--details` leaves the others out of that credential's
`not counted`. If none does, it lists them all, fewest hours first.

No two rows of a course may serve the same credential, since it would count the course twice. So
`CPA;Bar` beside `CPA` is refused as logged twice, and so is a row that names nothing beside any other.
No row wins, even if the name that they share isn't in the requirements.

## Names, commas and quotes

Names ignore case, extra spaces, invisible characters, which kind of space or dash was typed, and whether
an apostrophe or a quotation mark is straight or curly. A single mark still differs from a double one, and
from none. Names must otherwise match: a cap on `online` doesn't limit a course logged as `on-line`. So
list your `formats`, and such a course counts for nothing. If a credential has caps and no such list, a
line under its heading names the formats that were credited with no cap, as in
`no cap applied to: live, on-line`.

A row is refused if a comma seems to stand for a `;`, as in `"CPA, Bar"` or `"ethics, tax"`. That's when
a name in its `subjects` or `credentials` matches no name of its kind in the requirements, but a part of it
between commas does. The subjects there are those in any `minimums` or `subjects`, in changes and
exceptions too. Any other name may hold a comma.

Two slips aren't caught:
- **A part between commas is one piece,** with no comma in it. So if the only subject in the requirements
  is `diversity, equity`, a course in `"tax, diversity, equity"` isn't refused, and misses that minimum.
- **Two ditto marks make one quoted cell, which swallows a row.** If a column of notes has just `"` on two
  rows running, CSV reads all that's between them as one note. The second course then counts for nothing,
  and even `--details` doesn't mention it.

## The library

Start at [upkeep.stet](upkeep.stet). It reads no file and no clock. To use it in a program of your
own, run `stet add THIS_FOLDER study/upkeep` there. Then:

```stet
import study/upkeep { Change, Course, CourseLog, Credential, Exception }
import time { Date }

fn main() {
  start = Date.of(2026, 1, 1) else panic("that's a date")
  cpa = Credential {
    name: "CPA",
    start,
    cycle_months: 12,
    hours: 40,
    changes: [Change { from: start, formats: ["live"] }],
    exceptions: [Exception { cycle: start, hours: 20 }],
  }

  log = CourseLog([Course { date: start, title: "Audit", hours: 7.5, format: "live" }])
  for statement in upkeep.statements([cpa], log, today: start) {
    cycle = statement.cycles[0]
    for need in cycle.needs { Console.print("{need.hours} of {cycle.terms.hours}") }  // 12.50 of 20.00
  }
}
```

Each cycle has its own `terms`, and a statement's `rules` are those of the running cycle. A credit names
its course by its position in `log.courses`, which is in order of date. Each `Course` is one row, and
`CourseLog` accepts the same rows as the command, but takes their lists as given, commas and all.
`input.read_credentials`, `input.read_log` and `report.text` are the command's readers and its report, and
`input.check_lists` is its check for commas. Import them from `study/upkeep/input` and
`study/upkeep/report`.

## What's proved, and what isn't

A **statement** is the library's answer for one credential, which the command prints. A **credit** is
some hours of one course, counted toward one cycle. The claims are about `upkeep.statements` and its
warnings, and most are in [src/promises.stet](src/promises.stet) and [src/entries.stet](src/entries.stet).
The rule numbers are those of [NOTES.md](NOTES.md).

**These are proved** of every statement:
- Every day from `start` through the day of the report is in exactly one cycle (rule 5). Each cycle
  stops at its `ends`, or else runs for its `cycle_months`, counted as above. Its grace period lasts for
  its own `grace_days`.
- Each cycle's terms are the credential's, with its changes in order of date and then its exception.
- A course counts only if it was taken from `start` through the day of the report, and is approved for
  the credential. The cycle that earns it, or takes it as make-up, accepts its format and one of its
  subjects (rule 8).
- Hours meet a minimum only in one of their course's subjects. Earned hours come from the cycle's own
  dates, and make-up hours from after it. Carried hours come from the cycle just before, and meet no
  minimum.
- A cycle needs nothing exactly when its credits reach its total and every subject minimum. So no
  surplus excuses a subject (rule 3).
- The credential is current exactly when no cycle that has ended needs anything. It's lapsed exactly
  when one that does is past its own grace period (rule 5).
- A cycle is given a warning exactly when an older one is open. It's `whenever` exactly when an older one
  is still short, and otherwise has the last of their closing days. When a cycle was made up, and
  printing the warning, are only tested.
- No cycle carries out more than its `carryover`. None that has begun receives more than its hours less
  its minimums (rule 4). Nothing is carried into the first cycle, or out of one that's shown as short or
  made up.
- A credential counts only one of a course's rows. Rows are refused as logged twice exactly when two
  have one title and one date, and either they share a credential or one names none (rule 1).
- A credential gets the statement that it would get alone, from the same log. The order of the rows
  changes nothing (rule 7).

**These are checked on every call.** If one of them failed, the program would panic and give no answer.
It's proved that no credit escapes the checks.
- A row's earned, carried and make-up hours add up to no more than it has. So no hour counts twice
  within a credential, and make-up never counts in the new cycle too (rules 1 and 2).
- A cycle's earned and make-up hours, with those that it carries out, stay within each of its caps (rule
  4). The room shown is the cap less the earned and make-up hours. Hours that are carried in come on top
  of the cap.

**The proofs have limits:**
- They show that every hour that's counted may be, but not that every hour that could count does. So
  they guard against a wrong "current", and only tests guard against a wrong "lapsed".
- They're about one day's statement, and say nothing of the next. So it's only tested that a cycle with no
  warning can be relied on.
- They don't rule out a refusal of the requirements, or a panic.
- They take three jobs on trust, which are tested: telling which names match (`naming.key`), copying the
  fields of a change or an exception (`amendment`), and working out a closing day (`closing_day`).
- They don't cover reading the files or writing the report.

**These are only tested,** on 4,500 small random cases. A third have up to three credentials, with odd
cycles, parts of hours, and lists of subjects, formats and credentials. Another third have changes and
exceptions.
- Valid input gets a statement, and each cycle counts as many hours as it can. Make-up takes the fewest,
  and none after the closing day. An exhaustive search checks those, and also whether and when a cycle is
  made up, when it closes, what it still needs, what it carries, and why any hours didn't count.
- Make-up follows steps 2 to 4. That's tried with every cap raised too high to matter.
- Once a cycle and all older ones have closed, it keeps its hours. Choosing afresh adds nothing to its own
  lapse (rule 9).
- If a cycle has no "check again" line, no new course makes it lack more hours, in all or in its minimums
  together. Taking what it needs pays it, in parts and on any days, and no less will. That's in a format
  that it accepts with no cap (rule 6).
- A course fills a need in any subject exactly if the report's lines allow its subject and its format.
  That's tried on cycles with no warning, where the format has room under its cap.
- A change or an exception never alters whether an earlier cycle is paid, or how many hours it lacks in
  all (rule 10).
- A row for other credentials changes nothing in a credential's report but `not counted` (rule 7). That
  lists the right rows, in the right order. For these, most courses are split into several rows.

**These are only tested,** in other ways:
- Mistakes in changes and exceptions are refused. So are terms that no course could pay, and commas that
  hide a name.
- Names match, the files are read and the report is written as this page says, warnings included.
- Long logs are quick enough. With one minimum, a log of 100,000 courses over 50 yearly cycles takes a
  second or two, or about 10 if every cycle stays short. With different terms in each of 600 cycles, it
  takes about 3. With 20 minimums, or 600 cycles that stay short, it can take about a minute.
