# Notes

## Rules that must always hold
1. **Counting once.** No hour of a course counts twice within one credential, so at most one of a
   course's rows serves it. No row wins: two rows of one course are refused as logged twice if they
   share a credential, even one that isn't in the requirements, or if either names none.
2. **Make-up.** Hours that make up an old shortfall never count toward the new cycle.
3. **Minimums.** No surplus in the total excuses a missing subject minimum.
4. **Caps and carryover.** No cycle counts more hours in a format than its cap. None carries more than
   its own carryover, or than the next cycle's hours less that cycle's minimums. Carried hours use up
   only the caps of the cycle that earned them. So with `online` capped at 4, a cycle can be met with 4
   online hours that were carried in and 4 of its own.
5. **Standing.** Every day from the start is in exactly one cycle. I'm told that a credential is current
   only if every cycle that has ended meets its own terms. If one doesn't, I'm in grace through the last
   day of its own grace period, and lapsed from the next.
6. **Warnings.** If a cycle has no "check again" line, no course from the day of the report on makes it
   lack more hours. If I take what it's said to need, on any of those days that aren't before the start,
   in a format that it accepts with no cap, it's paid in full. No fewer would do.
7. **Independence.** One credential never takes hours from another, and a row that's only for others
   never changes its standing or what it needs. The order of my log changes nothing.
8. **Formats.** If a cycle's terms list formats, it earns, takes as make-up and carries out no hour in a
   format that isn't listed, capped, or capped at some point since that list was given.
9. **Closing.** Once a cycle and all older ones have closed, no later course changes its hours. Choosing
   afresh never starts or lengthens its lapse.
10. **Changes.** A change or an exception never alters whether an earlier cycle is paid, or how many
    hours it lacks in all.

## Other rules

### Cycles and their terms
- Before its first cycle begins, a credential is current, and shows what that cycle will need.
- A cycle that would start on a day that its month lacks starts on that month's last day.
- An `ends` may lengthen its cycle. It starts the count afresh even if it's the usual last day.
- A format or a subject that only an exception caps or requires is accepted in that cycle alone.

### Carryover
- A cycle uses the hours carried into it first, so its own hours may then be a surplus in turn.
- Carried hours count even if the cycle that they're carried into wouldn't accept their course.

### Make-up
- Make-up hours use up the old cycle's caps, whatever their date, and none of the new cycle's. One in a
  required subject may push general hours out from under a full cap. Those then have to be made up too.
- In step 2 of README.md's choice, the next cycle's minimums are judged by every course that it accepts
  from its first day through the closing day, even one that the short cycle doesn't.
- In step 3, "hours that the next cycle doesn't accept" may have any date. "Its hours in formats that it
  caps" are those of courses dated in it.
- In step 4, where "the earliest" hours could mean two sets of courses, it's the one that's earlier on
  average, by each hour's place in line. Courses are in line by date. Within a day, make-up spares those
  that serve more of the next cycle's minimums, and then those that it doesn't cap. (If it accepts
  neither of two, the short cycle's terms stand in.) Of the rest, it takes the first by title.

### The log
- Rows with one title on different dates are two courses, and both count.
- A course with fixed hours for each subject is logged as one row for each part, and each row needs a
  title of its own.
- A course may name a credential that isn't in the requirements. If that's a misspelling, only
  `--details` shows that it wasn't counted.
- A row that's blank in all six of the log's columns is skipped. One of those columns given twice is
  refused.
- A row is refused for a comma whatever its date and hours, and whichever credential has the subject. Of
  several, I'm told of the first by date and then title, and of its subjects before its credentials.
- The curly marks are those that open or close a quotation, high or low, and the letter `ʼ`. Accents,
  primes and angle quotes match only themselves.

### The report
- If a course could fill either of two minimums, the report names one way to finish. Others may exist.
- Needed hours always count if they fit the room shown under their cap. A required subject may count
  beyond it.
- The names that a cycle accepts are in alphabetical order, which ignores accents too. One with several
  spellings is shown as its list first spells it, or else as its minimum or cap does. A format that's
  capped at 0 is listed.
- "No cap applied to" judges each credited hour by the terms that it counted under, and a carried one
  by those that earned it. It names each format once, as the first such course spells it, in the order
  of those courses by date and then title. Hours that are being carried count as credited.
- `--details` explains uncounted hours by the terms of the cycle that their course is dated in. It
  blames a course's format only if its date, credentials and subjects are all accepted.
- A row serves the credentials that it names, or all if it names none, whether or not its hours count.
  So `--details` leaves out a course's other rows even if the one that serves is in the future, isn't
  accepted or has no hours. A statement's `uncounted` leaves them out too.
- A course's rows with the same hours are in order of the credential that each names first in the
  alphabet. A row with no hours is never listed.

### Refusing the requirements
- In a change or an exception, no field but `subjects` and `formats` can be null.
- Terms that no cycle ever has aren't checked.
- A credential is refused if a cycle or its grace period runs off the calendar, at the end of 9999.
  A cycle that hasn't begun is held to that only if an entry changes its length or its grace.
- No course could ever pay a cycle that needs some hours, if it has an empty `subjects` and no minimums,
  or if it lists `formats`, caps every one that it accepts, and has caps that add up to less than its
  hours. What might be carried in makes no difference. A dropped minimum or cap that's still accepted
  counts as listed.
- Of several mistakes in the changes and exceptions, I'm told of a repeated date first, then of an `ends`
  that's too soon, then of a day that begins no cycle, and then of a cycle's terms. Within each, it's the
  earliest.
