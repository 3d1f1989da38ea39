# Notes

## Open questions
- **Should I be warned if I might take part of the advice today, and the rest after the closing day?**
  I'm not, if only the cycle just before is open and there are no caps, since the owner said never to
  warn then. But rule 6 can fail in that one way. Say 2020 lacks any hour, and takes today's law
  course, so 2021 needs an hour each of ethics and law. If I take the ethics today, the two courses
  tie, and 2020 may take the ethics instead. If 2020 then closes, my law course leaves 2021 short of
  ethics. No tie rule can help, since either course could have been logged first (rule 7). The report
  is right again as soon as today's course is logged.

## Rules that must always hold
1. No hour of a course counts twice within one credential.
2. Hours that make up an old shortfall never count toward the new cycle.
3. No surplus in the total excuses a missing subject minimum.
4. No cycle counts more hours in a format than its cap, or carries more than is allowed. (Carried
   hours count against the cap of the cycle that earned them.)
5. I'm told that a credential is current only if every cycle that has ended is paid in full. If one
   isn't, I'm in grace through the last day of its grace period, and lapsed from the next.
6. If I go on to take the hours that my oldest short cycle is said to need, in an accepted format with
   no cap, it's paid in full, unless the report warned me. That holds on the day of a make-up too (but
   see the open question). No fewer would do. Until the older cycles have closed, that speaks of the
   total hours, since they may yet give back a subject.
7. One credential never takes hours from another, and the order of my log changes nothing.
8. If I list a credential's formats, no hour counts in a format that it neither lists nor caps.
9. Once a cycle and all older ones have closed, no later course changes its hours. Choosing afresh
   never starts or lengthens its lapse.

## Other rules
- Carried hours count only toward the total, and meet no subject minimum.
- Carried hours use up only the caps of the cycle that earned them. So with `online` capped at 4, a
  cycle can be met with 4 online hours that were carried in and 4 of its own.
- A cycle that ended short carries nothing forward, even if its total was ample and the missing
  subject was made up later.
- A cycle uses the hours carried into it first, so its own hours may then be a surplus in turn.
- Make-up hours are held to the old cycle's caps, and use up none of the new cycle's.
- A lapse costs no extra hours, and is never final. Cycles keep running through it, each can leave a
  shortfall of its own, and the credential is current again once all are made up.
- "The next cycle's hours in capped formats" are those of courses dated in that cycle. Its minimums
  are judged by every course from its first day through the closing day.
- Where "the earliest" hours could mean two sets of courses, it's the one that's earlier on average,
  by each hour's place in order of date and then of the ties below.
- I'm told to check again if a cycle before my oldest short one can still choose afresh, unless that's
  only the one just before and the credential has no caps. The warning gives the last closing day.
- A make-up course in a required subject may push general hours out from under a full cap. Those then
  have to be made up too.
- Among courses of one day that are otherwise as good, make-up spares those that serve more minimums,
  and then those with no cap. Of the rest, it takes the first by title.
- Each hour of a course with several subjects may go to any one of them. A course with fixed hours for
  each subject is logged as one row for each part, and each row needs a title of its own.
- If a course could fill either of two minimums, the report names one way to finish. Others may exist.
- "Any subject" in the report means any that the credential accepts.
- Needed hours always count if they fit the room shown under their cap. A required subject may count
  beyond it.
- "No cap applied to" names each format once, as its first credited course spells it, in the order of
  those courses by date and then title. Hours that are being carried count as credited.
- `--details` blames a course's format only if its date, credentials and subjects are all accepted.
- Courses before the first cycle, or after the day of the report, count for nothing.
- Before its first cycle begins, a credential is current, and shows what that cycle will need.
- A cycle that would start on a day that its month lacks starts on that month's last day.
- The same title twice on one date is refused. On different dates, both count.
- A course may name a credential that isn't in the requirements. If that's a misspelling, only
  `--details` shows that it wasn't counted.
- A row of the log that's blank in all six of its columns is skipped. One of those columns given twice
  is refused.
- A credential is refused if a cycle or its grace period runs off the calendar, at the end of 9999.
- A credential is refused if no course could ever pay it. That's one that needs some hours, and has an
  empty `subjects` and no minimums, or an empty `formats` and caps that add up to less than its hours.
