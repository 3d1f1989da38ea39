// What I'm told when a course has a row for each board.
import ../input
import ../report
import ../upkeep
import ./requirements { Credential }
import ./samples { day, limits, yearly }

fn cpa() -> Credential {
  Credential { ..yearly(20, [("ethics", 2)]), start: day("2025-01-01"), grace_days: 60 }
}

fn bar() -> Credential {
  Credential {
    name: "Bar",
    start: day("2025-01-01"),
    cycle_months: 24,
    hours: 12,
    minimums: limits([("ethics", 3)]),
  }
}

fn forum(date: Str = "2025-03-01") -> List<Text> {
  ["{date},Tax forum,6,live,tax,CPA", "{date},Tax forum,5,live,law,Bar"]
}

// The report's lines from the first heading on. They have to be the same with the rows reversed.
fn reported(
  credentials: [Credential],
  rows: [Text],
  today: Str,
  details: Bool = false,
) -> List<Text> {
  texts = [rows.join("\n"), rows.reversed().join("\n")].map(entered => {
    log = input.read_log("date,title,hours,format,subjects,credentials\n{entered}")
    report.text(upkeep.statements(credentials, log, day(today)), log, day(today), details)
  })

  expect texts[0] == texts[1]
  texts[0].lines()[2..].map(line => Text(line))
}

test "one row can be make-up while the other is earned" {
  rows =
    forum("2026-01-10") + ["2025-03-01,Ethics,2,live,ethics,CPA", "2025-06-01,Tax,14,live,tax,CPA"]
  expect reported([cpa(), bar()], rows, "2026-02-01") == [
    "CPA: current",
    "  2025-01-01 to 2025-12-31: made up on 2026-01-10",
    "  2026-01-01 to 2026-12-31: in progress",
    "    needs 2 h in ethics, 16 h in any subject",
    "",
    "Bar: current",
    "  2025-01-01 to 2026-12-31: in progress",
    "    needs 3 h in ethics, 4 h in any subject",
  ]
}
