# Notes

## Open questions
- **Should a name that itself holds a comma be looked for within a longer one?** I took "a part of it
  between commas" to be one piece, with no comma in it. So if the only subject in the requirements is
  `diversity, equity`, a course in `"tax, diversity, equity"` isn't refused, and misses that minimum.

## Rules that must always hold
1. No hour of a course counts twice within one credential. So at most one of a course's rows serves it.
2. Hours that make up an old shortfall never count toward the new cycle.
3. No surplus in the total excuses a missing subject minimum.
4. No cycle counts more hours in a format than its cap. None carries more than its own carryover, or
   than the next cycle's hours less that cycle's minimums. (Carried hours count against the cap of the
   cycle that earned them.)
5. Every day from the start is in exactly one cycle. I'm told that a credential is current only if
   every cycle that has ended meets its own terms. If one doesn't, I'm in grace through the last day of
   its own grace period, and lapsed from the next.
6. If a cycle has no "check again" line, no course from the day of the report on makes it lack more
   hours. If I take what it's said to need, on any days, in a format that it accepts with no cap, it's
   paid in full. No fewer would do.
7. One credential never takes hours from another, and the order of my log changes nothing.
8. If a cycle's terms list formats, it earns, takes as make-up and carries out no hour in a format
   that isn't listed, capped, or capped at some point since that list was given.
9. Once a cycle and all older ones have closed, no later course changes its hours. Choosing afresh
   never starts or lengthens its lapse.
10. A change or an exception never alters whether an earlier cycle is paid, or how many hours it lacks
    in all.
11. A row that's only for other credentials never changes a credential's standing or what it needs.
12. No row wins. Two rows of one course are refused as logged twice if they share a credential, even one
    that isn't in the requirements, or if either names none.

## Other rules
- In a change or an exception, `"subjects": null` or `"formats": null` means that all count again. No
  other field can be null.
- A change that's dated before the start applies from the first cycle. Terms that no cycle ever has
  aren't checked.
- A change that repeats the `cycle_months` in force doesn't start the count afresh. An `ends` always
  does, and it may lengthen its cycle.
- A format or a subject that only an exception caps or requires is accepted in that cycle alone.
- Carried hours count only toward the total, and meet no subject minimum. They count even if the cycle
  that they're carried into wouldn't accept their course.
- Carried hours use up only the caps of the cycle that earned them. So with `online` capped at 4, a
  cycle can be met with 4 online hours that were carried in and 4 of its own.
- A cycle that ended short carries nothing forward, even if its total was ample and the missing
  subject was made up later.
- A cycle uses the hours carried into it first, so its own hours may then be a surplus in turn.
- Make-up hours are held to the old cycle's terms, whatever their date, and use up none of the new
  cycle's caps.
- A lapse costs no extra hours, and is never final. Cycles keep running through it, each can leave a
  shortfall of its own, and the credential is current again once all are made up.
- In choosing make-up, the next cycle is judged by its own terms. "Its hours in formats that it caps"
  are those of courses dated in it. "Hours that it doesn't accept" may have any date. Its minimums are
  judged by every course that it accepts from its first day through the closing day, even one that the
  short cycle doesn't.
- Where "the earliest" hours could mean two sets of courses, it's the one that's earlier on average,
  by each hour's place in order of date and then of the ties below.
- A make-up course in a required subject may push general hours out from under a full cap. Those then
  have to be made up too.
- Among courses of one day that are otherwise as good, make-up spares those that serve more of the
  next cycle's minimums, and then those that it doesn't cap. (If it accepts neither of two, the short
  cycle's terms stand in.) Of the rest, it takes the first by title.
- Each hour of a course with several subjects may go to any one of them. A course with fixed hours for
  each subject is logged as one row for each part, and each row needs a title of its own.
- If a course could fill either of two minimums, the report names one way to finish. Others may exist.
- A name that a cycle accepts under several spellings is shown as its list first spells it, or else as its
  minimum or cap does. The alphabetical order ignores accents too. A format that's capped at 0 is listed.
- Needed hours always count if they fit the room shown under their cap. A required subject may count
  beyond it.
- "No cap applied to" judges each credited hour by the terms that it counted under, and a carried one
  by those that earned it. It names each format once, as the first such course spells it, in the order
  of those courses by date and then title. Hours that are being carried count as credited.
- `--details` explains uncounted hours by the terms of the cycle that their course is dated in. It
  blames a course's format only if its date, credentials and subjects are all accepted.
- Courses before the first cycle, or after the day of the report, count for nothing.
- Before its first cycle begins, a credential is current, and shows what that cycle will need.
- A cycle that would start on a day that its month lacks starts on that month's last day.
- Rows with one title and one date are one course. On different dates, they're two, and both count.
- A row serves the credentials that it names, or all if it names none, whether or not its hours count.
  So `--details` leaves out a course's other rows even if the one that serves is in the future, isn't
  accepted or has no hours. A statement's `uncounted` leaves them out too.
- A course's rows are in order of hours, and then of the credential that each names first in the
  alphabet. A row with no hours is never listed.
- A course may name a credential that isn't in the requirements. If that's a misspelling, only
  `--details` shows that it wasn't counted.
- A row is refused for a comma whatever its date and hours, and whichever credential has the subject. Of
  several, I'm told of the first by date and then title, and of its subjects before its credentials.
- The curly marks are those that open or close a quotation, high or low, and the letter `ʼ`. Accents,
  primes and angle quotes match only themselves.
- A row of the log that's blank in all six of its columns is skipped. One of those columns given twice
  is refused.
- A credential is refused if a cycle or its grace period runs off the calendar, at the end of 9999.
  A cycle that hasn't begun is held to that only if an entry changes its length or its grace.
- A credential is refused if no course could ever pay one of its cycles. That's one that needs some
  hours, and has an empty `subjects` and no minimums, or lists `formats`, caps every one that it accepts,
  and has caps that add up to less than its hours. What might be carried in makes no difference. A dropped
  minimum or cap that's still accepted counts as listed.
- Of several mistakes in the two lists, I'm told of a repeated date first, then of an `ends` that's too
  soon, then of a day that begins no cycle, and then of a cycle's terms. Within each, it's the earliest.
