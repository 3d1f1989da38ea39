// Rule 2, Make-up: which hours a short cycle takes as make-up, and what that leaves for the next.
import ./courses { Course, CourseLog }
import ./credits { Credit }
import ./requirements { Credential }
import ./samples { course, cpa, day, limits, needs_of, replayed, reported, studied, yearly }

fn capped_cpa() -> Credential {
  Credential { ..cpa(), caps: limits([("online", 8)]), formats: ["live"] }
}

test "make-up pays the old cycle first, and isn't counted in the new one" {
  taken = [course("2020-05-01", 7), course("2021-01-10", 5)]
  expect replayed(yearly(10), taken, "2021-01-09").standing == :in_grace

  found = replayed(yearly(10), taken, "2021-01-10")
  expect found.standing == :current
  expect needs_of(found) == ["", "8.00 any"]
  expect found.cycles[0].made_up_on == day("2021-01-10")
  expect found.cycles[0].credits[1]
    == Credit { course: 1, subject: none, hours: 3, basis: :make_up }
}

test "make-up is held to the old cycle's cap, and leaves the new one's free" {
  taken = [course("2020-05-01", 3, "", "web"), course("2021-01-10", 9, "", "web")]
  expect needs_of(replayed(yearly(10, caps: [("web", 4)]), taken, "2021-01-10"))
    == ["6.00 any", "6.00 any"]
}

test "a required subject can be made up in a format whose cap general hours had filled" {
  taken = [
    course("2020-05-01", 8, "", "web"),
    course("2021-01-05", 2),
    course("2021-01-10", 2, "ethics", "web"),
  ]
  found = replayed(yearly(10, [("ethics", 2)], [("web", 8)]), taken, "2021-01-10")
  expect needs_of(found) == ["", "2.00 ethics, 8.00 any"]
}

test "a short cycle gives back the next one's ethics when other hours come within its grace" {
  taken = studied(2025, 16) + [course("2026-01-10", 2, "ethics"), course("2026-01-20", 30, "tax")]
  expect reported([cpa()], taken, "2027-03-15")[..3] == [
    "CPA: current",
    "  2025-01-01 to 2025-12-31: made up on 2026-01-20",
    "  2026-01-01 to 2026-12-31: met",
  ]
  expect reported([cpa()], taken, "2026-01-10") == [
    "CPA: current",
    "  2025-01-01 to 2025-12-31: made up on 2026-01-10",
    "  2026-01-01 to 2026-12-31: in progress",
    "    needs 2 h in ethics, 18 h in any subject",
    "    check again if you log more through 2026-03-01: an older cycle may take it",
  ]
}

test "a cycle that can't be paid yet spares the next one's minimums too" {
  credential = Credential { ..cpa(), minimums: limits([("ethics", 2), ("law", 2)]) }
  taken = studied(2025, 14) + [course("2026-01-10", 2, "ethics"), course("2026-01-20", 5, "tax")]
  expect reported([credential], taken, "2026-02-01") == [
    "CPA: in grace",
    "  2025-01-01 to 2025-12-31: short, in grace through 2026-03-01",
    "    needs 2 h in law",
    "  2026-01-01 to 2026-12-31: in progress",
    "    needs 2 h in law, 13 h in any subject",
    "    check again whenever you log more: an older cycle may take it",
  ]
}

test "a course's title doesn't decide the standing" {
  credential = Credential {
    ..cpa(),
    hours: 3,
    minimums: limits([("ethics", 1), ("law", 1)]),
    grace_days: 0,
  }

  taken = [
    course("2025-05-01", 2, "ethics law"),
    Course { ..course("2026-03-01", 3, "law"), title: "M" },
    Course { ..course("2026-03-01", 1, "ethics"), title: each("A", "Z") },
  ]
  paid: List<Text> = [
    "CPA: current",
    "  2025-01-01 to 2025-12-31: made up on 2026-03-01",
    "  2026-01-01 to 2026-12-31: met",
  ]
  expect reported([credential], taken, "2026-03-01")
    == paid + ["    check again if you log more through 2026-03-01: an older cycle may take it"]
  expect reported([credential], taken, "2027-06-01")[..3] == paid
}

test "the next cycle's minimums are spared even in a capped format" {
  taken = studied(2025, 16)
    + [course("2026-01-10", 2, "ethics", "online"), course("2026-01-20", 3, "tax")]
  expect reported([capped_cpa()], taken, "2026-06-01")[1..] == [
    "  2025-01-01 to 2025-12-31: made up on 2026-01-20",
    "  2026-01-01 to 2026-12-31: in progress",
    "    needs 17 h in any subject",
    "    formats accepted: live, online",
    "    room under caps: 6 h online",
  ]
}

test "make-up takes the next cycle's capped hours before earlier ones with no cap" {
  taken = studied(2025, 16) + [
    course("2026-01-10", 10, "tax"),
    course("2026-01-20", 10, "tax", "online"),
    course("2026-05-01", 2, "ethics"),
  ]
  expect reported([capped_cpa()], taken, "2027-03-15")[..3] == [
    "CPA: current",
    "  2025-01-01 to 2025-12-31: made up on 2026-01-20",
    "  2026-01-01 to 2026-12-31: met",
  ]
}

test "a cycle whose cap is full still spares the next one's minimums" {
  taken = studied(2025, 8) + [
    course("2025-06-01", 8, "tax", "online"),
    course("2026-01-10", 2, "ethics"),
    course("2026-01-15", 4, "tax", "online"),
    course("2026-01-20", 3, "tax"),
  ]
  expect reported([capped_cpa()], taken, "2026-06-01")[1..] == [
    "  2025-01-01 to 2025-12-31: made up on 2026-01-20",
    "  2026-01-01 to 2026-12-31: in progress",
    "    needs 13 h in any subject",
    "    formats accepted: live, online",
    "    room under caps: 4 h online",
  ]
}

test "with two caps, make-up can take hours that the next cycle needs, and leave others over a cap" {
  credential = Credential {
    ..cpa(),
    minimums: Map(),
    caps: limits([("online", 8), ("self-study", 8)]),
    formats: ["live"],
  }

  taken = studied(2025, 16) + [
    course("2026-01-10", 2, "tax", "self-study"),
    course("2026-01-15", 10, "tax", "online"),
    course("2026-01-20", 10, "tax"),
  ]
  expect reported([credential], taken, "2027-03-15")[..4] == [
    "CPA: lapsed",
    "  2025-01-01 to 2025-12-31: made up on 2026-01-10",
    "  2026-01-01 to 2026-12-31: short, lapsed after 2027-03-01",
    "    needs 2 h in any subject",
  ]
  expect reported([credential], taken, "2027-03-15", details: true).last_items(2) == [
    "  not counted",
    "    - 2026-01-15 online tax (online): 2 h over a cap, or surplus that can't be carried",
  ]
}

// The make-up that the first cycle holds, as "date:hours".
fn make_up(credential: Credential, taken: List<Course>) -> List<Text> {
  log = CourseLog(taken)
  replayed(credential, taken, "2030-01-01").cycles[0].credits
    .filter(credit => credit.basis is :make_up)
    .map(credit => "{log.courses[credit.course].date}:{credit.hours}")
}

test "make-up takes the earliest hours, after the cycle's own" {
  taken = [course("2020-06-01", 7), course("2021-01-01", 2), course("2021-01-02", 2)]
  expect make_up(yearly(10), taken) == ["2021-01-01:2.00", "2021-01-02:1.00"]
}

test "one late make-up hour is better than two early ones" {
  // The web ethics would push an hour of the cycle's own out from under the cap.
  taken = [
    course("2020-06-01", 3, "", "web"),
    course("2021-01-01", 1, "ethics", "web"),
    course("2021-01-02", 1),
    course("2021-01-03", 1, "ethics"),
  ]
  expect make_up(yearly(4, [("ethics", 1)], [("web", 3)]), taken) == ["2021-01-03:1.00"]
}

test "capped hours come first only if they're the next cycle's" {
  credential = Credential { ..yearly(2, caps: [("web", 2)]), grace_days: 400 }
  live = course("2021-01-10", 2)
  expect make_up(credential, [live, course("2021-12-31", 2, "", "web")]) == ["2021-12-31:2.00"]
  expect make_up(credential, [live, course("2022-01-01", 2, "", "web")]) == ["2021-01-10:2.00"]
}

test "the next cycle isn't left to rely on a format that a cap rules out" {
  taken = [
    course("2020-06-01", 1, "ethics"),
    course("2021-01-05", 1, "ethics", "web"),
    course("2021-01-10", 1, "ethics"),
    course("2021-01-20", 1),
  ]
  expect make_up(yearly(2, [("ethics", 1)], [("web", 0)]), taken) == ["2021-01-20:1.00"]
}

test "the largest hours can be made up" {
  credential = yearly(1_000_000, [("ethics", 500_000)])
  taken = List.filled_by(30, at => course("2021-01-{(at + 1).zero_pad(2)}", 1_000_000, "ethics"))
  expect make_up(credential, taken) == ["2021-01-01:500000.00", "2021-01-01:500000.00"]
}

test "make-up spares a subject that's still required, if other hours come by its closing day" {
  credential = yearly(10, [("ethics", 2)])
  taken = [course("2020-05-01", 8, "ethics"), course("2021-01-10", 2, "ethics")]
  in_time = course(each("2021-01-10", "2021-01-11", "2021-01-31"), 2, "tax")
  expect needs_of(replayed(credential, taken + [in_time], "2021-02-01")) == ["", "8.00 any"]
  expect needs_of(replayed(credential, taken + [course("2021-02-01", 2, "tax")], "2021-02-01"))
    == ["", "2.00 ethics, 6.00 any"]
}

test "of two courses on one day, make-up spares the one that no cap limits" {
  taken = [
    course("2020-05-01", 2),
    course("2021-01-10", 2),
    course("2021-01-10", 2, "", "web"),
    course("2021-02-01", 2, "", "web"),
  ]
  expect needs_of(replayed(yearly(4, caps: [("web", 2)]), taken, "2021-02-01")) == ["", ""]
}

test "between two courses of one day that are as useful, make-up takes the first by title" {
  credential = yearly(3, [("ethics", 1), ("law", 1)])
  taken = [course("2020-05-01", 2, "ethics law"), course("2021-03-01", 1, "law")]
  ethics = course("2021-03-01", 1, "ethics")
  expect needs_of(replayed(credential, taken + [Course { ..ethics, title: "A" }], "2021-06-01"))
    == ["", "1.00 ethics, 1.00 any"]
  expect needs_of(replayed(credential, taken + [Course { ..ethics, title: "Z" }], "2021-06-01"))
    == ["", "1.00 law, 1.00 any"]
}
