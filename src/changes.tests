// What I'm told when the terms differ from cycle to cycle.
import ../input
import ../report
import ../upkeep
import ./courses { Course, CourseLog }
import ./requirements { Credential }
import ./samples { course, day }
import ./units { Hours, Name }

// From 2024, with 20 hours a year, 2 in ethics, 60 days of grace, and then `more` fields.
fn cpa(more: Str) -> Credential {
  usual = `[{"name": "CPA", "start": "2024-01-01", "cycle_months": 12, "hours": 20,`
    + ` "minimums": {"ethics": 2}, "grace_days": 60, `
  input.read_credentials(usual + more + "}]")[0]
}

// That much tax in the year, and 2 hours of ethics.
fn studied(year: Int, tax: Hours, format: Name = "live") -> List<Course> {
  [course("{year}-03-01", 2, "ethics", format), course("{year}-06-01", tax, "tax", format)]
}

// The report's lines from the credential's heading on.
fn reported(
  credential: Credential,
  taken: List<Course>,
  today: Str,
  details: Bool = false,
) -> List<Text> {
  log = CourseLog(taken)
  found = upkeep.statements([credential], log, day(today))
  report.text(found, log, day(today), details).lines()[2..].map(line => Text(line))
}

test "a raised minimum leaves the years that I met alone" {
  from = each("2026-01-01", "2025-01-02")
  credential =
    cpa(`"changes": [{"from": "` + from + `", "hours": 24, "minimums": {"ethics": 4, "law": 1}}]`)
  taken = studied(2024, 18) + studied(2025, 18) + studied(2026, 18)
  expect reported(credential, taken, "2026-07-01") == [
    "CPA: current",
    "  2024-01-01 to 2024-12-31: met",
    "    requires 20 h, with 2 h in ethics",
    "  2025-01-01 to 2025-12-31: met",
    "    requires 20 h, with 2 h in ethics",
    "  2026-01-01 to 2026-12-31: in progress",
    "    requires 24 h, with 4 h in ethics, 1 h in law",
    "    needs 2 h in ethics, 1 h in law, 1 h in any subject",
  ]
}

test "a short first cycle, and two changes that first apply to one cycle" {
  entered = cpa("""
    "exceptions": [\{"cycle": "2024-05-10", "ends": "2024-12-31", "hours": 10, "minimums": \{}}],
    "changes": [
      \{"from": "2026-01-01", "cycle_months": 24, "hours": 40},
      \{"from": "2025-06-01", "hours": 30, "minimums": \{"ethics": 3}}
    ]
    """)
  credential = Credential { ..entered, start: day("2024-05-10") }
  expect reported(credential, [course("2024-12-31", 10, "tax")], "2026-02-01") == [
    "CPA: in grace",
    "  2024-05-10 to 2024-12-31: met",
    "    requires 10 h",
    "  2025-01-01 to 2025-12-31: short, in grace through 2026-03-01",
    "    requires 20 h, with 2 h in ethics",
    "    needs 2 h in ethics, 18 h in any subject",
    "  2026-01-01 to 2027-12-31: in progress",
    "    requires 40 h, with 3 h in ethics",
    "    needs 3 h in ethics, 37 h in any subject",
    "    check again whenever you log more: an older cycle may take it",
  ]
}

test "empty lists add no line, and minimums keep the order that they were last given in" {
  expect not reported(cpa(`"changes": [], "exceptions": []`), [], "2024-06-01")
    .any(line => line.contains("requires"))

  credential = cpa(
    `"changes": [{"from": "2020-01-01", "minimums": {"ethics": 2, "law": 0}},`
      + ` {"from": "2025-01-01", "minimums": {"law": 0, "ethics": 2}}]`
  )
  expect reported(credential, [], "2025-06-01").filter(line => line.contains("requires")) == [
    "    requires 20 h, with 2 h in ethics, 0 h in law",
    "    requires 20 h, with 0 h in law, 2 h in ethics",
  ]
}

test "a cycle carries no more than the next one can use" {
  credential = cpa(`"carryover": 10, "exceptions": [{"cycle": "2025-01-01", "hours": 5}]`)
  taken = studied(2024, 28) + studied(2025, 4)
  expect reported(credential, taken, "2024-12-01").has("  carrying 3 h into the next cycle")
  expect reported(credential, taken, "2026-01-15")[3..] == [
    "  2025-01-01 to 2025-12-31: met",
    "    requires 5 h, with 2 h in ethics",
    "  2026-01-01 to 2026-12-31: in progress",
    "    requires 20 h, with 2 h in ethics",
    "    needs 2 h in ethics, 14 h in any subject",
  ]
}

test "a waived year is met, and passes on nothing from the year before" {
  credential =
    cpa(`"carryover": 10, "exceptions": [{"cycle": "2025-01-01", "hours": 0, "minimums": {}}]`)
  lines = reported(credential, studied(2024, 28), "2026-01-15")
  expect lines[0] == "CPA: current"
    and lines[3..] == [
      "  2025-01-01 to 2025-12-31: met",
      "    requires 0 h",
      "  2026-01-01 to 2026-12-31: in progress",
      "    requires 20 h, with 2 h in ethics",
      "    needs 2 h in ethics, 18 h in any subject",
    ]
}

test "a cap that's lifted for a year lets its format count in full, unless a new list drops it" {
  fields = `"caps": {"online": 8}, "formats": ["live"], "carryover": 5,`
    + ` "exceptions": [{"cycle": "2024-01-01", "caps": {}`
  taken = studied(2024, 23, "online") + studied(2025, 18, "online")
  expect reported(cpa(fields + "}]"), taken, "2026-01-15")[..8] == [
    "CPA: in grace",
    "  2024-01-01 to 2024-12-31: met",
    "    requires 20 h, with 2 h in ethics",
    "  2025-01-01 to 2025-12-31: short, in grace through 2026-03-01",
    "    requires 20 h, with 2 h in ethics",
    "    needs 7 h in any subject",
    "    formats accepted: live, online",
    "    room under caps: 0 h online",
  ]

  lines = reported(cpa(fields + `, "formats": ["live"]}]`), taken, "2026-01-15")
  expect lines[0] == "CPA: lapsed" and lines[3] == "    needs 2 h in ethics, 18 h in any subject"
}

const self_study_dropped =
  `"formats": ["live", "self-study"], "changes": [{"from": "2025-01-01", "formats": ["live"]}]`

test "carried hours count even if the next cycle wouldn't accept their course" {
  credential = Credential { ..cpa(self_study_dropped), carryover: 5 }
  expect reported(credential, studied(2024, 23, "self-study"), "2025-06-01").last_items(2)
    == ["    needs 2 h in ethics, 13 h in any subject", "    formats accepted: live"]
}

test "each hour with no cap is judged by the terms that it counted under" {
  capped_later = cpa(`"carryover": 5, "changes": [{"from": "2025-01-01", "caps": {"online": 8}}]`)
  expect not reported(capped_later, studied(2024, 23), "2025-06-01")[1].contains("no cap")

  // The live hours are only carried, and the video is make-up.
  capped_first =
    cpa(`"carryover": 5, "exceptions": [{"cycle": "2024-01-01", "caps": {"online": 20}}]`)
  carried =
    studied(2024, 18, "online") + [course("2024-09-01", 3), course("2025-02-01", 3, "", "a")]
  expect reported(capped_first, carried, "2025-06-01")[1] == "  no cap applied to: live"

  made_up = studied(2024, 17, "online") + [course("2025-02-01", 3, "", "video")]
  expect reported(capped_first, made_up, "2025-06-01")[1] == "  no cap applied to: video"
}

test "an exception can lengthen one cycle's grace, and a newer cycle can lapse within it" {
  credential = cpa(`"exceptions": [{"cycle": "2024-01-01", "grace_days": 180}]`)
  expect reported(credential, [], "2025-06-29")[0] == "CPA: in grace"
  expect reported(credential, [], "2025-06-30")[0] == "CPA: lapsed"

  longer = cpa(`"exceptions": [{"cycle": "2024-01-01", "grace_days": 900}]`)
  expect reported(longer, [], "2026-03-01")[0] == "CPA: in grace"
  expect reported(longer, [], "2026-03-02")[0] == "CPA: lapsed"
}

test "make-up follows the old cycle's terms, and first takes what the next one doesn't accept" {
  taken = studied(2024, 15)
    + [course("2025-01-10", 4, "tax"), course("2025-01-20", 5, "tax", "self-study")]
  expect reported(cpa(self_study_dropped), taken, "2025-06-01") == [
    "CPA: current",
    "  2024-01-01 to 2024-12-31: made up on 2025-01-20",
    "    requires 20 h, with 2 h in ethics",
    "  2025-01-01 to 2025-12-31: in progress",
    "    requires 20 h, with 2 h in ethics",
    "    needs 2 h in ethics, 14 h in any subject",
    "    formats accepted: live",
  ]
  expect reported(cpa(self_study_dropped), taken, "2025-06-01", details: true).last()
    == "    - 2025-01-20 self-study tax (self-study): 2 h in no format that this credential accepts"
}

test "then it takes the hours that the next cycle caps, whether or not it caps them itself" {
  credential = cpa(
    `"formats": ["live", "web", "tape"],`
      + ` "changes": [{"from": "2025-01-01", "formats": ["live"], "caps": {"web": 1}}]`
  )
  taken = studied(2024, 15) + [
    course("2025-01-10", 3),
    course("2025-01-15", 3, "", "web"),
    course("2025-01-20", 1, "", "tape"),
  ]
  lines = reported(credential, taken, "2025-06-01")
  expect lines[1] == "  2024-01-01 to 2024-12-31: made up on 2025-01-20"
  expect lines[5] == "    needs 2 h in ethics, 14 h in any subject"
}

test "make-up spares a minimum that only the next cycle has, with caps or without" {
  change = `"changes": [{"from": "2025-01-01", "minimums": {"ethics": 2, "law": 2}`
  taken = studied(2024, 16) + [course("2025-01-10", 2, "law"), course("2025-01-20", 5, "tax")]
  cycles: List<Text> = [
    "  2024-01-01 to 2024-12-31: made up on 2025-01-20",
    "    requires 20 h, with 2 h in ethics",
    "  2025-01-01 to 2025-12-31: in progress",
    "    requires 20 h, with 2 h in ethics, 2 h in law",
    "    needs 2 h in ethics, 13 h in any subject",
  ]
  warning: Text = "    check again if you log more through 2025-03-01: an older cycle may take it"
  expect reported(cpa(change + "}]"), taken, "2025-02-01")[1..] == cycles + [warning]

  capped = reported(cpa(change + `, "caps": {"online": 8}}]`), taken, "2025-02-01")
  expect capped[1] == "  no cap applied to: live" and capped[2..7] == cycles
  expect capped[7..] == ["    room under caps: 8 h online", warning]
}

test "the warning is the same whichever cycle has caps" {
  taken = studied(2024, 18) + studied(2025, 16) + [course("2026-01-10", 5)]
  year = each(2024, 2025, 2026, 2027)
  credential = cpa(`"exceptions": [{"cycle": "` + "{year}" + `-01-01", "caps": {"online": 8}}]`)
  expect reported(credential, taken, "2026-02-01").filter(line => line.contains("check again"))
    == ["    check again if you log more through 2026-03-01: an older cycle may take it"]
}

test "make-up needn't spare a subject that the next cycle has from a course that only it accepts" {
  credential = cpa(`"formats": ["live"], "changes": [{"from": "2025-01-01", "formats": null}]`)
  taken = studied(2024, 16) + [
    course("2025-01-10", 2, "ethics"),
    course("2025-01-20", 2, "tax"),
    course("2025-03-01", 2, "ethics", "web"),
  ]
  expect reported(credential, taken, "2025-06-01")[1].ends_with("made up on 2025-01-10")
}
