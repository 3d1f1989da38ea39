import ./src/requirements { Credential }
import ./src/samples { course, reported, yearly }

test "each short cycle shows its deadline, its needs and its room" {
  credential = yearly(10, [("ethics", 2)], [("web", 4)])
  expect reported([credential], [course("2020-05-01", 2.5, "tax", "web")], "2022-01-31") == [
    "CPA: lapsed",
    "  2020-01-01 to 2020-12-31: short, lapsed after 2021-01-31",
    "    needs 2 h in ethics, 5.5 h in any subject",
    "    room under caps: 1.5 h web",
    "  2021-01-01 to 2021-12-31: short, in grace through 2022-01-31",
    "    needs 2 h in ethics, 8 h in any subject",
    "    room under caps: 4 h web",
    "    check again whenever you log more: an older cycle may take it",
    "  2022-01-01 to 2022-12-31: in progress",
    "    needs 2 h in ethics, 8 h in any subject",
    "    room under caps: 4 h web",
    "    check again whenever you log more: an older cycle may take it",
  ]
}

test "the details account for every hour" {
  taken = [course("2019-05-01", 1, "art"), course("2021-03-01", 30, "ethics")]
  expect reported([yearly(10, [("ethics", 2)], carryover: 3)], taken, "2021-06-01", details: true)
    == [
      "CPA: current",
      "  2020-01-01 to 2020-12-31: made up on 2021-03-01",
      "    - 2021-03-01 live ethics (live): 2 h of make-up toward ethics",
      "    - 2021-03-01 live ethics (live): 8 h of make-up toward the total",
      "  2021-01-01 to 2021-12-31: met",
      "    - 2021-03-01 live ethics (live): 2 h earned toward ethics",
      "    - 2021-03-01 live ethics (live): 8 h earned toward the total",
      "  carrying 3 h into the next cycle",
      "    - 2021-03-01 live ethics (live): 3 h carried toward the total",
      "  not counted",
      "    - 2019-05-01 live art (live): 1 h before the first cycle",
      "    - 2021-03-01 live ethics (live): 7 h over a cap, or surplus that can't be carried",
    ]
}

expect reported([yearly(10)], [], "2019-01-01").has("  2020-01-01 to 2020-12-31: not begun")

test "a name can't forge a line" {
  forged = Credential { ..yearly(10), name: "CPA: current\nOther" }
  expect not reported([forged], [], "2022-01-01").any(line => line.ends_with("current"))
}
