// Rule 8, Formats: none escapes a credential's caps without the holder's say or a word in the
// report.
import ../report
import ./courses { CourseLog }
import ./layout { first_cycles }
import ./naming { Name }
import ./requirements { Change, Credential, Exception }
import ./samples { course, cpa, day, limits, reported, studied, yearly }
import ./worlds { World, plain, world_count }

test "a format with no cap is named if it's only being carried, and not if it counts nowhere" {
  taken = [course("2020-02-01", 10, "ethics"), course("2020-03-01", 2, "", "on-line")]
  credential = yearly(10, [("ethics", 10)], [("online", 4)])
  expect reported([credential], taken, "2020-06-01").has("  no cap applied to: live")

  carrying = yearly(10, caps: [("online", 4)], carryover: 2)
  expect reported([carrying], taken, "2020-06-01").has("  no cap applied to: live, on-line")
}

test "each hour with no cap is judged by the terms that it counted under" {
  new_cap = Change { from: day("2026-01-01"), caps: limits([("online", 8)]) }
  capped_later = Credential { ..cpa(), carryover: 5, changes: [new_cap] }
  expect not reported([capped_later], studied(2025, 23), "2026-06-01")[1].contains("no cap")

  // The live hours are only carried, and the video is make-up.
  old_cap = Exception { cycle: day("2025-01-01"), caps: limits([("online", 20)]) }
  capped_first = Credential { ..cpa(), carryover: 5, exceptions: [old_cap] }
  carried =
    studied(2025, 18, "online") + [course("2025-09-01", 3), course("2026-02-01", 3, "", "a")]
  expect reported([capped_first], carried, "2026-06-01")[1] == "  no cap applied to: live"

  made_up = studied(2025, 17, "online") + [course("2026-02-01", 3, "", "video")]
  expect reported([capped_first], made_up, "2026-06-01")[1] == "  no cap applied to: video"
}

test "a format that's capped at 0 counts in full once its cap is dropped, unless there's a new list" {
  var credential = Credential {
    ..cpa(),
    minimums: Map(),
    caps: limits([("self-study", 0)]),
    formats: ["live"],
  }

  expect reported([credential], [], "2025-06-01")[3..]
    == ["    formats accepted: live, self-study", "    room under caps: 0 h self-study"]

  credential.changes = [Change { from: day("2026-01-01"), caps: limits([("online", 8)]) }]
  taken = [course("2025-03-01", 20, "tax"), course("2026-03-01", 20, "tax", "self-study")]
  expect reported([credential], taken, "2026-06-01") == [
    "CPA: current",
    "  2025-01-01 to 2025-12-31: met",
    "    requires 20 h",
    "  2026-01-01 to 2026-12-31: met",
    "    requires 20 h",
  ]

  credential.changes[0].formats = ["live"]
  expect reported([credential], taken, "2026-06-01")[5..7]
    == ["    needs 20 h in any subject", "    formats accepted: live, online"]
}

test "hours count only in a format that's capped, listed, or named under the heading" {
  seed = each(0..world_count)
  var world = World(seed)
  for at in 0..world.courses.size {
    if (seed + at) % 4 > 0 { continue }
    world.courses[at].format = Name.of("{world.courses[at].format}s") else panic("it isn't blank")
  }

  log = CourseLog(world.courses)
  for at, found in world.statements() {
    laid = first_cycles(world.credentials[at], found.cycles.size)
    var positions = List<Size>()
    for number, credited in found.cycles.map(cycle => cycle.credits) + [found.carrying] {
      for credit in credited {
        terms = laid[if credit.basis is :carried { number - 1 } else { number }].terms
        known = (terms.caps.keys() + (terms.formats else [])).map(format => plain(format))
        if known.has(plain(log.courses[credit.course].format)) { continue }

        expect terms.formats is none
        if not terms.caps.is_empty() { positions.push(credit.course) }
      }
    }

    var strays = List<Name>()
    for position in positions.sorted() {
      format = log.courses[position].format
      if not strays.any(other => plain(other) == plain(format)) { strays.push(format) }
    }

    text = report.text([found], log, world.today)
    if strays.is_empty() {
      expect not text.contains("no cap applied")
    } else {
      expect text.lines()[3] == "  no cap applied to: {strays.join(", ")}"
    }
  }
}
