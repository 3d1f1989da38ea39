# Reviews

## 2027-01-07, at 6c7e82a

One bug was found. The program wasn't changed.

### Bug: a cycle that's shown as met can fall short when I log one more course, with no warning

The requirements:

    [{"name": "CPA", "start": "2025-01-01", "cycle_months": 12, "hours": 20, "grace_days": 60,
      "minimums": {"ethics": 2}, "caps": {"online": 8, "self-study": 8}, "formats": ["live"]}]

The log:

    date,title,hours,format,subjects,credentials
    2025-03-01,Ethics,2,live,ethics,
    2025-06-01,Tax,16,live,tax,
    2026-01-10,Conflicts,2,self-study,ethics,
    2026-01-15,Tax webinars,10,online,tax,
    2026-01-20,Tax forum,10,live,tax,

With `--on 2026-01-25`, it says this and no more:

    CPA: current
      2025-01-01 to 2025-12-31: made up on 2026-01-15
      2026-01-01 to 2026-12-31: met

Now add `2026-02-01,Ethics webinar,2,online,ethics,`. On 2026-02-01, 2026 `needs 2 h in any subject`. On
2027-03-15, CPA is **lapsed**. Without that extra course, it's current on that day.

**The right answer:** either 2026 stays met, or the report for 2026-01-25 says to check again through
2026-03-01. README.md says of a cycle that was made up: "If its choosing afresh could upset what a newer
cycle is said to need, the report tells you to check again." Someone who's told that the year is met has
no reason to look again before it ends. The new choice of make-up does follow README.md's four steps, and
NOTES.md gives the warning only when some cycle is short. But neither says that "met" can be taken back.

One cap is enough. Give CPA 4 hours, with 1 in ethics and 2 in law, and cap only `online`, at 1. Log 2 h
each of online `law;ethics` on 2026-01-13, live law on 01-14, live ethics on 01-17 and live tax on 01-20.
On 01-25, 2026 is met, with no warning. Add 2 h of online law on 01-28. Then 2026 `needs 1 h in law`, and
on 2027-03-15 CPA is lapsed.

It's rare. With two caps, 95 of 375,000 random extra courses did it. It was never seen with no caps.

### For the owner to decide

README.md or NOTES.md allows each of these. Each was seen, and could hurt a user.
1. **Should a name that matches nothing be pointed out?** A course for `"CPA, Bar"`, with a comma in place
   of the `;`, counts for neither, and only `--details` says so. A course in `"ethics, tax"` meets no
   minimum in ethics, and nothing says why. Each gave "lapsed" to someone who owed nothing.
2. **Should `'` match `’`?** `Auditor's duties` and `Auditor’s duties` on one date are two courses, so a
   row that's pasted in again counts twice. Ten hours met a cycle of 20, with no warning.
3. **Should a format that was capped at 0 count once its cap is dropped?** List `live`, and shut out
   `self-study` with a cap of 0. After a change that gives only `"caps": {"online": 8}`, 20 hours of
   self-study meet the cycle, and there's no `no cap applied to` line.
4. **Is "lapsed" right when another choice of make-up would pay every cycle?** With 60 days of grace, 2025
   lacks any 2 hours, and takes 2026's only ethics course, from 01-10. Thirty hours of tax on 03-02 don't
   free it, so 2026 lapses. The simple rule for step 2 can do the same, as in the bug's second case.
5. **Is rule 6's stated limit still wanted?** It's as NOTES.md says: I took all three hours that I was
   told to, over two days, and still needed 1 h in ethics, with no warning.

With no `formats`, `on-line` escapes a cap on `online`, but the report does name it. Rows whose
credentials overlap are refused, which is NOTES.md's open question.

### What else was tried

- **Make-up and carryover:** 40,000 random logs, against a search written for this review. The hours
  needed and carried, the closing day and the fewest make-up hours always agreed. So did steps 2 and 3
  where there were no caps. With caps, 33 choices were worse than the best.
- **Advice:** 288,000 random logs. Where there was no warning, the needed hours were taken in parts on
  later days, some within the room under a cap. They always paid the cycle.
- **A row for each board:** 3,000 random logs. Shuffling the rows changed nothing, and dropping other
  boards' rows changed only `not counted`. A program that imports the library got such rows right too.
- **Files:** byte order marks, line endings, stray quotes, short rows, a log pasted twice, odd numbers,
  dates and names, links, pipes, a full disk and time zones. Also the ends of the calendar, the largest
  numbers, and a cycle of one day. Nothing panicked, and no row was dropped.
- **Speed:** 2,000 courses with 20 minimums take under a second. 100,000 take up to 8 s with one minimum,
  20 to 45 s with 20, and 75 s with 600 cycles that all stay short. No real log is that long.
