// What I'm told when a course has a row for each board.
import ../input
import ./courses { Course }
import ./requirements { Credential }
import ./samples { cpa, day, header, limits, reported }

fn bar() -> Credential {
  Credential {
    name: "Bar",
    start: day("2025-01-01"),
    cycle_months: 24,
    hours: 12,
    minimums: limits([("ethics", 3)]),
  }
}

fn forum(date: Str = "2025-03-01") -> List<Text> {
  ["{date},Tax forum,6,live,tax,CPA", "{date},Tax forum,5,live,law,Bar"]
}

// Reads the rows as a log, which has to be the same with them reversed.
fn logged(rows: [Text]) -> List<Course> {
  logs = [rows, rows.reversed()].map(entered => input.read_log(header + entered.join("\n")))
  expect logs[0] == logs[1]
  logs[0].courses
}

test "each credential counts its own row, and isn't told of the other" {
  expect reported([cpa(), bar()], logged(forum()), "2025-06-01", details: true) == [
    "CPA: current",
    "  2025-01-01 to 2025-12-31: in progress",
    "    needs 2 h in ethics, 12 h in any subject",
    "    - 2025-03-01 Tax forum (live): 6 h earned toward the total",
    "",
    "Bar: current",
    "  2025-01-01 to 2026-12-31: in progress",
    "    needs 3 h in ethics, 4 h in any subject",
    "    - 2025-03-01 Tax forum (live): 5 h earned toward the total",
  ]
}

test "a course that's yet to come is listed by the credential's own row" {
  expect reported([cpa(), bar()], logged(forum()), "2025-02-01", details: true) == [
    "CPA: current",
    "  2025-01-01 to 2025-12-31: in progress",
    "    needs 2 h in ethics, 18 h in any subject",
    "  not counted",
    "    - 2025-03-01 Tax forum (live): 6 h not yet taken",
    "",
    "Bar: current",
    "  2025-01-01 to 2026-12-31: in progress",
    "    needs 3 h in ethics, 9 h in any subject",
    "  not counted",
    "    - 2025-03-01 Tax forum (live): 5 h not yet taken",
  ]
}

test "a credential that no row serves is told of them all, fewest hours first" {
  credentials = [cpa(), bar(), Credential { ..cpa(), name: "CFE" }]
  expect reported(credentials, logged(forum()), "2025-06-01", details: true)[10..] == [
    "CFE: current",
    "  2025-01-01 to 2025-12-31: in progress",
    "    needs 2 h in ethics, 18 h in any subject",
    "  not counted",
    "    - 2025-03-01 Tax forum (live): 5 h not approved for this credential",
    "    - 2025-03-01 Tax forum (live): 6 h not approved for this credential",
  ]

  shared: List<Text> = ["{forum()[0]};CFE", forum()[1]]
  expect reported(credentials, logged(shared), "2025-06-01", details: true)[10..] == [
    "CFE: current",
    "  2025-01-01 to 2025-12-31: in progress",
    "    needs 2 h in ethics, 12 h in any subject",
    "    - 2025-03-01 Tax forum (live): 6 h earned toward the total",
  ]
}

test "rows with the same hours keep their order, however their cells are written" {
  cell = each("Pilot;Bar", "bar; pilot")
  rows: List<Text> = ["2025-03-01,TAX FORUM,5,web,,Notary", "2025-03-01,Tax forum,5,live,,{cell}"]
  expect reported([cpa()], logged(rows), "2025-06-01", details: true)[4..] == [
    "    - 2025-03-01 Tax forum (live): 5 h not approved for this credential",
    "    - 2025-03-01 TAX FORUM (web): 5 h not approved for this credential",
  ]
}

test "a row that counts for nothing still stands for its course" {
  picky = Credential { ..cpa(), subjects: ["law"] }
  expect reported([picky], logged(forum()), "2025-06-01", details: true)[3..] == [
    "    subjects accepted: ethics, law",
    "  not counted",
    "    - 2025-03-01 Tax forum (live): 6 h in no subject that this credential accepts",
  ]

  worthless: List<Text> = ["2025-03-01,Tax forum,0,live,tax,CPA", forum()[1]]
  expect reported([cpa()], logged(worthless), "2025-06-01", details: true)[3..] == []
}

test "each row has its own format and subjects" {
  capped = Credential { ..cpa(), caps: limits([("online", 2)]), formats: ["live"] }
  rows: List<Text> = [
    "2025-04-01,Conflicts,2.4,online,ethics,CPA", "2025-04-01,Conflicts,2,live,law,Bar",
  ]
  expect reported([capped, bar()], logged(rows), "2025-06-01", details: true) == [
    "CPA: current",
    "  2025-01-01 to 2025-12-31: in progress",
    "    needs 18 h in any subject",
    "    formats accepted: live, online",
    "    room under caps: 0 h online",
    "    - 2025-04-01 Conflicts (online): 2 h earned toward ethics",
    "  not counted",
    "    - 2025-04-01 Conflicts (online): 0.4 h over a cap, or surplus that can't be carried",
    "",
    "Bar: current",
    "  2025-01-01 to 2026-12-31: in progress",
    "    needs 3 h in ethics, 7 h in any subject",
    "    - 2025-04-01 Conflicts (live): 2 h earned toward the total",
  ]
}

test "one row can be make-up while the other is earned" {
  rows =
    forum("2026-01-10") + ["2025-03-01,Ethics,2,live,ethics,CPA", "2025-06-01,Tax,14,live,tax,CPA"]
  expect reported([cpa(), bar()], logged(rows), "2026-02-01") == [
    "CPA: current",
    "  2025-01-01 to 2025-12-31: made up on 2026-01-10",
    "  2026-01-01 to 2026-12-31: in progress",
    "    needs 2 h in ethics, 16 h in any subject",
    "    check again if you log more through 2026-03-01: an older cycle may take it",
    "",
    "Bar: current",
    "  2025-01-01 to 2026-12-31: in progress",
    "    needs 3 h in ethics, 4 h in any subject",
  ]
}
