// When I'm told to check again.
import ./courses { Course }
import ./requirements { Change, Credential }
import ./samples { course, cpa, day, limits, reported, studied }

const whenever: Text = "    check again whenever you log more: an older cycle may take it"

fn through(date: Str) -> Text {
  "    check again if you log more through {date}: an older cycle may take it"
}

fn warnings(lines: [Text]) -> List<Text> { lines.filter(line => line.contains("check again")) }

test "I'm warned that a short cycle may take what the next one is said to need" {
  credential = Credential {
    ..cpa(),
    minimums: limits([("ethics", 4)]),
    caps: limits([("online", 2)]),
    formats: ["live"],
  }

  taken = [
    course("2025-03-01", 2, "tax", "online"),
    course("2025-06-01", 14, "tax"),
    course("2026-01-10", 4, "ethics", "online"),
  ]
  lines = reported([credential], taken, "2026-01-25")
  expect warnings(lines) == [whenever] and lines.last() == whenever

  listed: List<Course> = [course("2026-02-01", 4, "ethics"), course("2026-02-01", 18, "tax")]
  expect reported([credential], taken + listed, "2026-02-01")[2..4]
    == ["  2026-01-01 to 2026-12-31: in progress", "    needs 2 h in ethics"]
}

test "I'm warned that a cycle which is met can fall short, while an older one is open" {
  credential = Credential {
    ..cpa(),
    caps: limits([("online", 8), ("self-study", 8)]),
    formats: ["live"],
  }

  taken = studied(2025, 16) + [
    course("2026-01-10", 2, "ethics", "self-study"),
    course("2026-01-15", 10, "tax", "online"),
    course("2026-01-20", 10, "tax"),
  ]
  cycles: List<Text> = [
    "CPA: current",
    "  2025-01-01 to 2025-12-31: made up on 2026-01-15",
    "  2026-01-01 to 2026-12-31: met",
  ]
  for today in ["2026-01-25", "2026-03-01"] {
    expect reported([credential], taken, today) == cycles + [through("2026-03-01")]
  }

  expect reported([credential], taken, "2026-03-02") == cycles

  webinar = course("2026-02-01", 2, "ethics", "online")
  expect reported([credential], taken + [webinar], "2026-02-01")[2..4]
    == ["  2026-01-01 to 2026-12-31: in progress", "    needs 2 h in any subject"]
}

test "every cycle after a short one is warned, whatever its own state" {
  credential = Credential {
    ..cpa(),
    minimums: limits([("ethics", 2), ("law", 2)]),
    carryover: 5,
    changes: [Change { from: day("2026-01-01"), minimums: limits([("ethics", 2)]) }],
  }

  taken = [
    course("2025-03-01", 2, "ethics"),
    course("2025-06-01", 14, "tax"),
    course("2026-01-10", 2, "ethics"),
    course("2026-06-01", 25, "tax"),
  ]
  expect reported([credential], taken, "2027-03-10") == [
    "CPA: lapsed",
    "  2025-01-01 to 2025-12-31: short, lapsed after 2026-03-01",
    "    requires 20 h, with 2 h in ethics, 2 h in law",
    "    needs 2 h in law",
    "  2026-01-01 to 2026-12-31: met",
    "    requires 20 h, with 2 h in ethics",
    whenever,
    "  2027-01-01 to 2027-12-31: in progress",
    "    requires 20 h, with 2 h in ethics",
    "    needs 2 h in ethics, 13 h in any subject",
    whenever,
  ]
}

// Returns the warning of 2026, if 2025 is made up on that date. It has to be the only one.
fn warning_of_2026(made_up_on: Str, today: Str) -> Text? {
  lines = reported([cpa()], studied(2025, 16) + [course(made_up_on, 2, "tax")], today)
  expect warnings(lines[..lines.size - 1]).is_empty()
  warnings(lines).first()
}

test "with no caps too, I'm warned until the cycle before has closed" {
  expect warning_of_2026("2026-01-10", "2026-01-05") == whenever
  expect warning_of_2026("2026-01-10", "2026-01-10") == through("2026-03-01")
  expect warning_of_2026("2026-01-10", "2026-03-01") == through("2026-03-01")
  expect warning_of_2026("2026-01-10", "2026-03-02") is none

  expect warning_of_2026("2026-04-10", "2026-04-09") == whenever
  expect warning_of_2026("2026-04-10", "2026-04-10") == through("2026-04-10")
  expect warning_of_2026("2026-04-10", "2026-04-11") is none
}
