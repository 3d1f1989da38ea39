# Notes

## Open questions
SPEC.md is silent on these. Most answers are the one that asks for more study, since it's worse to be
told "current" wrongly than to take a course too many. The first is not.

- **Do carried hours use up the caps of the cycle that they're carried into?** No, only those of the
  cycle that earned them. So with `online` capped at 4, a cycle can be met with 4 online hours that
  were carried in and 4 of its own. The alternative is to hold them to both cycles' caps.
- **Should make-up look ahead, so that rule 6 holds on every day?** It doesn't now, and rule 6 can
  fail for a course that's dated the very day on which an older cycle was made up. That cycle then
  chooses afresh among the day's courses, and may take the new one or give others back. Say 2020
  lacks any hour, and today's courses are in law and ethics. 2020 should take law if 2021 lacks
  ethics, and ethics if it lacks law. The log has no times of day, and its order mustn't matter
  (rule 7), so only looking ahead could tell. The standing is still true of the hours as they were
  credited, and rule 6 holds of courses on any later day. On that day, the report says to check
  again after logging more.
- **Should make-up look ahead, so that I'm not lapsed when another choice of hours would have paid
  every cycle?** It doesn't, and I can't choose for it. The oldest cycle takes the earliest hours
  that it can use, whatever newer cycles need. Looking ahead would reopen settled cycles. As it is:
  - If 2020 lacks any 2 hours, it takes January's ethics and not February's spare tax hours, and 2021
    lapses for want of ethics.
  - If two such courses are on one day and each serves a minimum, their titles decide.
  - Logging one more past course can turn current into lapsed, if it makes up the old cycle sooner
    with hours that the next one needed.
- **Can carried hours meet a subject minimum?** No. They count only toward the total.
- **Does a cycle that ended short carry anything forward?** No, even if its total was ample and the
  missing subject was made up later.
- **Whose format caps bind make-up hours?** The old cycle's. They use up none of the new cycle's.
- **Does a lapse cost extra hours, or become final?** No. Cycles keep running through it, each can
  leave a shortfall of its own, and the credential is current again once all are made up.
- **What does a course with several subjects mean?** That each of its hours may go to any one of
  them. A course with fixed hours for each subject is logged as one row for each part, and each row
  needs a title of its own.

## Rules that must always hold
1. No hour of a course counts twice within one credential.
2. Hours that make up an old shortfall never count toward the new cycle.
3. No surplus in the total excuses a missing subject minimum.
4. No cycle counts more hours in a format than its cap, or carries more than is allowed. (Carried
   hours count against the cap of the cycle that earned them: see the first open question.)
5. I'm told that a credential is current only if every cycle that has ended is paid in full. If one
   isn't, I'm in grace through the last day of its grace period, and lapsed from the next.
6. If I go on to take the hours that my oldest short cycle is said to need, in a format with no cap,
   it's paid in full. No fewer would do. (This has one known breach: see the second open question.)
7. One credential never takes hours from another, and the order of my log changes nothing.
8. If I list a credential's formats, no hour counts in a format that it neither lists nor caps.

## Other rules
- A cycle uses the hours carried into it first, so its own hours may then be a surplus in turn.
- A short cycle is made up on the first day that its own courses and later ones can meet it. It takes
  the fewest later hours that do, and the earliest of those, even ones whose subject the new cycle
  needs. So take what the oldest cycle needs first.
- Until a short cycle is made up, a new course may change which later hours it holds. Afterward,
  no later course does.
- A make-up course in a required subject may push general hours out from under a full cap. Those then
  have to be made up too.
- Among courses of one day, make-up spares those that serve more minimums, and then those with no cap.
  Of the rest, it takes the first by title.
- If a course could fill either of two minimums, the report names one way to finish. Others may exist.
- "Any subject" in the report means any that the credential accepts.
- Needed hours always count if they fit the room shown under their cap. A required subject may count
  beyond it.
- "No cap applied to" names each format once, as its first credited course spells it, in the order of
  those courses by date and then title. Hours that are being carried count as credited.
- `--details` blames a course's format only if its date, credentials and subjects are all accepted.
- Courses before the first cycle, or after the day of the report, count for nothing.
- Before its first cycle begins, a credential is current, and shows what that cycle will need.
- A cycle that would start on a day that its month lacks starts on that month's last day.
- The same title twice on one date is refused. On different dates, both count.
- A course may name a credential that isn't in the requirements. If that's a misspelling, only
  `--details` shows that it wasn't counted.
- A row of the log that's blank in all six of its columns is skipped. One of those columns given twice
  is refused.
- A credential is refused if a cycle or its grace period runs off the calendar, at the end of 9999.
- A credential is refused if no course could ever pay it. That's one that needs some hours, and has an
  empty `subjects` and no minimums, or an empty `formats` and caps that add up to less than its hours.
