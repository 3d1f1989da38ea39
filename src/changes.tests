// Rule 10, Changes: what I'm told when the terms differ from cycle to cycle.
import time { Date }
import ./layout { days_after }
import ./replay { Statement }
import ./requirements { Change, Credential, Exception }
import ./samples { course, cpa, day, limits, reported, studied }
import ./units { Amount }
import ./worlds { World, can_be_paid, world_count, worlds_per_kind }

test "a raised minimum leaves the years that I met alone" {
  raised = Change {
    from: day(each("2027-01-01", "2026-01-02")),
    hours: 24,
    minimums: limits([("ethics", 4), ("law", 1)]),
  }

  credential = Credential { ..cpa(), changes: [raised] }
  taken = studied(2025, 18) + studied(2026, 18) + studied(2027, 18)
  expect reported([credential], taken, "2027-07-01") == [
    "CPA: current",
    "  2025-01-01 to 2025-12-31: met",
    "    requires 20 h, with 2 h in ethics",
    "  2026-01-01 to 2026-12-31: met",
    "    requires 20 h, with 2 h in ethics",
    "  2027-01-01 to 2027-12-31: in progress",
    "    requires 24 h, with 4 h in ethics, 1 h in law",
    "    needs 2 h in ethics, 1 h in law, 1 h in any subject",
  ]
}

test "a short first cycle, and two changes that first apply to one cycle" {
  start = day("2025-05-10")
  credential = Credential {
    ..cpa(),
    start,
    exceptions: [Exception { cycle: start, ends: day("2025-12-31"), hours: 10, minimums: Map() }],
    changes: [
      Change { from: day("2027-01-01"), cycle_months: 24, hours: 40 },
      Change { from: day("2026-06-01"), hours: 30, minimums: limits([("ethics", 3)]) },
    ],
  }

  expect reported([credential], [course("2025-12-31", 10, "tax")], "2027-02-01") == [
    "CPA: in grace",
    "  2025-05-10 to 2025-12-31: met",
    "    requires 10 h",
    "  2026-01-01 to 2026-12-31: short, in grace through 2027-03-01",
    "    requires 20 h, with 2 h in ethics",
    "    needs 2 h in ethics, 18 h in any subject",
    "  2027-01-01 to 2028-12-31: in progress",
    "    requires 40 h, with 3 h in ethics",
    "    needs 3 h in ethics, 37 h in any subject",
    "    check again whenever you log more: an older cycle may take it",
  ]
}

test "empty lists add no line, and minimums keep the order that they were last given in" {
  expect not reported([cpa()], [], "2025-06-01").any(line => line.contains("requires"))

  changes: List<Change> = [
    Change { from: day("2021-01-01"), minimums: limits([("ethics", 2), ("law", 0)]) },
    Change { from: day("2026-01-01"), minimums: limits([("law", 0), ("ethics", 2)]) },
  ]
  credential = Credential { ..cpa(), changes }
  expect reported([credential], [], "2026-06-01").filter(line => line.contains("requires")) == [
    "    requires 20 h, with 2 h in ethics, 0 h in law",
    "    requires 20 h, with 0 h in law, 2 h in ethics",
  ]
}

test "a cycle carries no more than the next one can use" {
  lighter = Exception { cycle: day("2026-01-01"), hours: 5 }
  credential = Credential { ..cpa(), carryover: 10, exceptions: [lighter] }
  taken = studied(2025, 28) + studied(2026, 4)
  expect reported([credential], taken, "2025-12-01").has("  carrying 3 h into the next cycle")
  expect reported([credential], taken, "2027-01-15")[3..] == [
    "  2026-01-01 to 2026-12-31: met",
    "    requires 5 h, with 2 h in ethics",
    "  2027-01-01 to 2027-12-31: in progress",
    "    requires 20 h, with 2 h in ethics",
    "    needs 2 h in ethics, 14 h in any subject",
  ]
}

test "a waived year is met, and passes on nothing from the year before" {
  waived = Exception { cycle: day("2026-01-01"), hours: 0, minimums: Map() }
  credential = Credential { ..cpa(), carryover: 10, exceptions: [waived] }
  lines = reported([credential], studied(2025, 28), "2027-01-15")
  expect lines[0] == "CPA: current"
    and lines[3..] == [
      "  2026-01-01 to 2026-12-31: met",
      "    requires 0 h",
      "  2027-01-01 to 2027-12-31: in progress",
      "    requires 20 h, with 2 h in ethics",
      "    needs 2 h in ethics, 18 h in any subject",
    ]
}

test "a cap that's lifted for a year lets its format count in full, unless a new list drops it" {
  var credential = Credential {
    ..cpa(),
    caps: limits([("online", 8)]),
    formats: ["live"],
    carryover: 5,
    exceptions: [Exception { cycle: day("2025-01-01"), caps: Map() }],
  }

  taken = studied(2025, 23, "online") + studied(2026, 18, "online")
  expect reported([credential], taken, "2027-01-15")[..8] == [
    "CPA: in grace",
    "  2025-01-01 to 2025-12-31: met",
    "    requires 20 h, with 2 h in ethics",
    "  2026-01-01 to 2026-12-31: short, in grace through 2027-03-01",
    "    requires 20 h, with 2 h in ethics",
    "    needs 7 h in any subject",
    "    formats accepted: live, online",
    "    room under caps: 0 h online",
  ]

  credential.exceptions[0].formats = ["live"]
  lines = reported([credential], taken, "2027-01-15")
  expect lines[0] == "CPA: lapsed" and lines[3] == "    needs 2 h in ethics, 18 h in any subject"
}

fn self_study_dropped() -> Credential {
  live_only = Change { from: day("2026-01-01"), formats: ["live"] }
  Credential { ..cpa(), formats: ["live", "self-study"], changes: [live_only] }
}

test "carried hours count even if the next cycle wouldn't accept their course" {
  credential = Credential { ..self_study_dropped(), carryover: 5 }
  expect reported([credential], studied(2025, 23, "self-study"), "2026-06-01").last_items(2)
    == ["    needs 2 h in ethics, 13 h in any subject", "    formats accepted: live"]
}

test "an exception can lengthen one cycle's grace, and a newer cycle can lapse within it" {
  cycle = day("2025-01-01")
  credential = Credential { ..cpa(), exceptions: [Exception { cycle, grace_days: 180 }] }
  expect reported([credential], [], "2026-06-29")[0] == "CPA: in grace"
  expect reported([credential], [], "2026-06-30")[0] == "CPA: lapsed"

  longer = Credential { ..cpa(), exceptions: [Exception { cycle, grace_days: 900 }] }
  expect reported([longer], [], "2027-03-01")[0] == "CPA: in grace"
  expect reported([longer], [], "2027-03-02")[0] == "CPA: lapsed"
}

test "make-up follows the old cycle's terms, and first takes what the next one doesn't accept" {
  taken = studied(2025, 15)
    + [course("2026-01-10", 4, "tax"), course("2026-01-20", 5, "tax", "self-study")]
  expect reported([self_study_dropped()], taken, "2026-06-01") == [
    "CPA: current",
    "  2025-01-01 to 2025-12-31: made up on 2026-01-20",
    "    requires 20 h, with 2 h in ethics",
    "  2026-01-01 to 2026-12-31: in progress",
    "    requires 20 h, with 2 h in ethics",
    "    needs 2 h in ethics, 14 h in any subject",
    "    formats accepted: live",
  ]
  expect reported([self_study_dropped()], taken, "2026-06-01", details: true).last()
    == "    - 2026-01-20 self-study tax (self-study): 2 h in no format that this credential accepts"
}

test "then it takes the hours that the next cycle caps, whether or not it caps them itself" {
  change = Change { from: day("2026-01-01"), formats: ["live"], caps: limits([("web", 1)]) }
  credential = Credential { ..cpa(), formats: ["live", "web", "tape"], changes: [change] }
  taken = studied(2025, 15) + [
    course("2026-01-10", 3),
    course("2026-01-15", 3, "", "web"),
    course("2026-01-20", 1, "", "tape"),
  ]
  lines = reported([credential], taken, "2026-06-01")
  expect lines[1] == "  2025-01-01 to 2025-12-31: made up on 2026-01-20"
  expect lines[5] == "    needs 2 h in ethics, 14 h in any subject"
}

test "make-up spares a minimum that only the next cycle has, with caps or without" {
  change = Change { from: day("2026-01-01"), minimums: limits([("ethics", 2), ("law", 2)]) }
  var credential = Credential { ..cpa(), changes: [change] }
  taken = studied(2025, 16) + [course("2026-01-10", 2, "law"), course("2026-01-20", 5, "tax")]
  cycles: List<Text> = [
    "  2025-01-01 to 2025-12-31: made up on 2026-01-20",
    "    requires 20 h, with 2 h in ethics",
    "  2026-01-01 to 2026-12-31: in progress",
    "    requires 20 h, with 2 h in ethics, 2 h in law",
    "    needs 2 h in ethics, 13 h in any subject",
  ]
  warning: Text = "    check again if you log more through 2026-03-01: an older cycle may take it"
  expect reported([credential], taken, "2026-02-01")[1..] == cycles + [warning]

  credential.changes[0].caps = limits([("online", 8)])
  capped = reported([credential], taken, "2026-02-01")
  expect capped[1] == "  no cap applied to: live" and capped[2..7] == cycles
  expect capped[7..] == ["    room under caps: 8 h online", warning]
}

test "make-up needn't spare a subject that the next cycle has from a course that only it accepts" {
  any_format = Change { from: day("2026-01-01"), formats: some(none) }
  credential = Credential { ..cpa(), formats: ["live"], changes: [any_format] }
  taken = studied(2025, 16) + [
    course("2026-01-10", 2, "ethics"),
    course("2026-01-20", 2, "tax"),
    course("2026-03-01", 2, "ethics", "web"),
  ]
  expect reported([credential], taken, "2026-06-01")[1].ends_with("made up on 2026-01-10")
}

// What each cycle that begins before the date lacks in all.
fn lacking_before(date: Date, world: World, credential: Credential) -> List<(Date, Amount)> {
  World { ..world, credentials: [credential] }.statements()[0].cycles
    .filter(cycle => cycle.period.first_day < date)
    .map(cycle => (cycle.period.last_day, cycle.needs.sum(need => need.hours)))
}

test "a change or an exception never alters how many hours an earlier cycle lacks" {
  world = World(each(2 * worlds_per_kind..world_count))
  entered = world.credentials[0]
  dates = entered.changes.map(change => change.from) + entered.exceptions.map(only => only.cycle)
  for date in dates {
    // The later entries go too, since their cycles might no longer begin when they say.
    earlier = Credential {
      ..entered,
      changes: entered.changes.filter(change => change.from < date),
      exceptions: entered.exceptions.filter(only => only.cycle < date),
    }

    if not can_be_paid(earlier) { continue }
    expect lacking_before(date, world, entered) == lacking_before(date, world, earlier)
  }
}

test "the order of the changes and exceptions changes nothing" {
  world = World(each(2 * worlds_per_kind..world_count))
  var reordered = copy world
  reordered.credentials[0].changes.reverse()
  reordered.credentials[0].exceptions.reverse()
  expect reordered.statements() == world.statements()
}

test "an entry that gives no new terms changes no cycle" {
  world = World(each(0..2 * worlds_per_kind))
  var restated = copy world
  for edit credential in restated.credentials {
    credential.exceptions.push(Exception { cycle: credential.start, caps: credential.caps })
    credential.changes.push(Change {
      from: days_after(credential.start, 1),
      cycle_months: credential.cycle_months,
      minimums: credential.minimums,
    })
  }

  expect restated.statements().map(found => Statement { ..found, has_entries: false })
    == world.statements()
}
