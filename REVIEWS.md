# Reviews

Each review speaks of the program as it was then. Both bugs below have since been mended. So have the
first review's questions 1, 2 and 5, and the second's question 2.

## 2027-01-07, at 6c7e82a

One bug was found. The program wasn't changed.

### Bug: a cycle that's shown as met can fall short when I log one more course, with no warning

The requirements:

    [{"name": "CPA", "start": "2025-01-01", "cycle_months": 12, "hours": 20, "grace_days": 60,
      "minimums": {"ethics": 2}, "caps": {"online": 8, "self-study": 8}, "formats": ["live"]}]

The log:

    date,title,hours,format,subjects,credentials
    2025-03-01,Ethics,2,live,ethics,
    2025-06-01,Tax,16,live,tax,
    2026-01-10,Conflicts,2,self-study,ethics,
    2026-01-15,Tax webinars,10,online,tax,
    2026-01-20,Tax forum,10,live,tax,

With `--on 2026-01-25`, it says this and no more:

    CPA: current
      2025-01-01 to 2025-12-31: made up on 2026-01-15
      2026-01-01 to 2026-12-31: met

Now add `2026-02-01,Ethics webinar,2,online,ethics,`. On 2026-02-01, 2026 `needs 2 h in any subject`. On
2027-03-15, CPA is **lapsed**. Without that extra course, it's current on that day.

**The right answer:** either 2026 stays met, or the report for 2026-01-25 says to check again through
2026-03-01. README.md says of a cycle that was made up: "If its choosing afresh could upset what a newer
cycle is said to need, the report tells you to check again." Someone who's told that the year is met has
no reason to look again before it ends. The new choice of make-up does follow README.md's four steps, and
NOTES.md gives the warning only when some cycle is short. But neither says that "met" can be taken back.

One cap is enough. Give CPA 4 hours, with 1 in ethics and 2 in law, and cap only `online`, at 1. Log 2 h
each of online `law;ethics` on 2026-01-13, live law on 01-14, live ethics on 01-17 and live tax on 01-20.
On 01-25, 2026 is met, with no warning. Add 2 h of online law on 01-28. Then 2026 `needs 1 h in law`, and
on 2027-03-15 CPA is lapsed.

It's rare. With two caps, 95 of 375,000 random extra courses did it. It was never seen with no caps.

### For the owner to decide

README.md or NOTES.md allows each of these. Each was seen, and could hurt a user.
1. **Should a name that matches nothing be pointed out?** A course for `"CPA, Bar"`, with a comma in place
   of the `;`, counts for neither, and only `--details` says so. A course in `"ethics, tax"` meets no
   minimum in ethics, and nothing says why. Each gave "lapsed" to someone who owed nothing.
2. **Should `'` match `’`?** `Auditor's duties` and `Auditor’s duties` on one date are two courses, so a
   row that's pasted in again counts twice. Ten hours met a cycle of 20, with no warning.
3. **Should a format that was capped at 0 count once its cap is dropped?** List `live`, and shut out
   `self-study` with a cap of 0. After a change that gives only `"caps": {"online": 8}`, 20 hours of
   self-study meet the cycle, and there's no `no cap applied to` line.
4. **Is "lapsed" right when another choice of make-up would pay every cycle?** With 60 days of grace, 2025
   lacks any 2 hours, and takes 2026's only ethics course, from 01-10. Thirty hours of tax on 03-02 don't
   free it, so 2026 lapses. The simple rule for step 2 can do the same, as in the bug's second case.
5. **Is rule 6's stated limit still wanted?** It's as NOTES.md says: I took all three hours that I was
   told to, over two days, and still needed 1 h in ethics, with no warning.

With no `formats`, `on-line` escapes a cap on `online`, but the report does name it. Rows whose
credentials overlap are refused, which is NOTES.md's open question.

### What else was tried

- **Make-up and carryover:** 40,000 random logs, against a search written for this review. The hours
  needed and carried, the closing day and the fewest make-up hours always agreed. So did steps 2 and 3
  where there were no caps. With caps, 33 choices were worse than the best.
- **Advice:** 288,000 random logs. Where there was no warning, the needed hours were taken in parts on
  later days, some within the room under a cap. They always paid the cycle.
- **A row for each board:** 3,000 random logs. Shuffling the rows changed nothing, and dropping other
  boards' rows changed only `not counted`. A program that imports the library got such rows right too.
- **Files:** byte order marks, line endings, stray quotes, short rows, a log pasted twice, odd numbers,
  dates and names, links, pipes, a full disk and time zones. Also the ends of the calendar, the largest
  numbers, and a cycle of one day. Nothing panicked, and no row was dropped.
- **Speed:** 2,000 courses with 20 minimums take under a second. 100,000 take up to 8 s with one minimum,
  20 to 45 s with 20, and 75 s with 600 cycles that all stay short. No real log is that long.

## 2027-01-07, a second review, at b99809e

One more bug was found. The program wasn't changed, and the bug above is still open.

### Bug: I take every hour that the report lists, with no warning, and a cycle is still short

In the bug above, no cycle was short. Here the cycle that chooses afresh is the short one, and it needs no
cap. The requirements:

    [{"name": "CPA", "start": "2025-01-01", "cycle_months": 12, "hours": 20, "grace_days": 60,
      "minimums": {"ethics": 4}, "caps": {"online": 2}, "formats": ["live"]}]

The log:

    date,title,hours,format,subjects,credentials
    2025-03-01,Webinar,2,online,tax,
    2025-06-01,Tax,14,live,tax,
    2026-01-10,Conflicts,4,online,ethics,

With `--on 2026-01-25`, it says this and no more:

    CPA: in grace
      2025-01-01 to 2025-12-31: short, in grace through 2026-03-01
        needs 2 h in ethics, 2 h in any subject
        room under caps: 0 h online
      2026-01-01 to 2026-12-31: in progress
        needs 2 h in ethics, 16 h in any subject
        room under caps: 0 h online

Take just that, live: add `2026-02-01,Duties,4,live,ethics,` and `2026-02-01,Tax,18,live,tax,`. Now 2026
still `needs 2 h in ethics`, and on 2027-03-15 CPA is **lapsed**.

**The right answer:** either those hours pay both cycles, as they could, or the report for 2026-01-25 says
to check again. README.md says of a cycle that ends short: "If its choosing afresh could upset what a newer
cycle is said to need, the report tells you to check again." Rule 6 covers only the oldest short cycle, and
NOTES.md warns only of cycles before that one, so the two pages disagree. The report does show the new need
once the courses are logged, but by then they've been chosen and paid for.

**With no caps,** give CPA 20 hours, with 2 in ethics and 2 in law, and the same dates and grace. Log, all
live, 2 h of ethics on 2025-03-01, 14 of tax on 2025-06-01, 2 of ethics on 2026-01-10 and 20 of tax on
2026-06-01. On 2027-02-01, 2025 and 2026 each need 2 h in law, and 2027 `needs 2 h in ethics, 2 h in law,
16 h in any subject`. Take 2 h of ethics on 02-05, 6 of law on 02-10 and 16 of tax on 06-01. Then 2027 still
`needs 2 h in ethics`, and on 2028-03-15 CPA is lapsed. No report from 02-01 to 02-09 warns of it. With the
ethics on 02-11 instead, CPA is current.

**A cycle that's met can be upset too,** and lose what it carried. To that credential add `"carryover": 5`
and `"changes": [{"from": "2026-01-01", "minimums": {"ethics": 2}}]`, and make 2026's tax 25 h. On
2027-03-10, 2025 needs 2 h in law, 2026 is met, and 2027 `needs 2 h in ethics, 13 h in any subject`, with no
warning. Take all of that on 03-11. Now 2026 is `made up on 2027-03-11`, which is after its grace, and 2027
`needs 2 h in ethics, 5 h in any subject`.

Of 72,290 random reports with needs and no warning, taking every need on the next day left a cycle short in
417. Of those, 144 had no caps.

### For the owner to decide

Each of these was seen, and could hurt a user. None breaks a stated rule.
1. **Should make-up take the hours that are over a cap first?** Cap `online` and `self-study` at 8 each,
   with no minimums. 2025 has 18 of its 20 hours. 2026 has 2 h of self-study on 01-10, 10 online on 01-15 and
   10 live on 01-20. 2025 takes the self-study, 2 online hours go uncounted, and 2026 lapses. That follows
   steps 3 and 4, but it's none of the limits that README.md lists for a needless "lapsed".
2. **Should `needs` say which formats and subjects an old cycle accepts?** A change adds `online` to
   `formats` from 2026, and 2025 `needs 2 h in any subject`. I take 22 h online within its grace, and lapse.
   Nothing in the report says why, and `--details` calls the spare 2 h "over a cap, or surplus".
3. **Should `--details` say "can't be carried" of hours that still can be?** With `"carryover": 5` and 23 of
   20 hours in tax, a running cycle that lacks only 2 h of ethics lists 5 h that way. They're carried as soon
   as the ethics is taken.
4. **Should a row that's swallowed by a quoted cell be pointed out?** In a log typed by hand, put a ditto
   mark, `"`, in a last column of notes on two rows running. That's valid CSV for one row, so the second
   course vanishes, even from `--details`.

### What else was tried

- **Changes and exceptions:** 224,000 random logs, of which 168,000 could have entries, against a model and a
  search written for this review. Dates, standing, needs, carryover and uncounted hours always agreed. With up
  to five later courses to choose from, so did the fewest make-up hours, and steps 2 and 3 where there were no
  caps. With caps, 213 choices were worse than the best.
- **One more course:** 672,000 tries. None made the standing worse on the day that it was taken.
- **Advice for the oldest short cycle,** with those entries: 319,000 tries, half of them free to use the room
  under a cap. Where there was no warning, it always paid that cycle.
- **Size:** 600 logs of up to 500 courses, with up to 8 minimums, 4 caps and a million hours, and terms that
  change every other year or so. None panicked, or took a tenth of a second. A start in the year 25, or a
  report for 9998, takes about a second with monthly cycles.
- **Files:** repeated and null fields, entries at the end of the calendar, a header after blank lines, a log
  cut short, and numbers and dates as spreadsheets write them.
