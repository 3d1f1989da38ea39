// Rule 9, Closing: a short cycle chooses afresh through its closing day, and then keeps its hours.
import time { Date }
import ./cycles { Cycle }
import ./samples { course, cpa, day, needs_of, replayed, reported, studied, yearly }
import ./worlds { World, world_count }

test "a short cycle chooses among courses through its closing day, and none after" {
  taken = studied(2025, 16) + [course("2026-01-10", 2, "ethics")]
  expect reported([cpa()], taken + [course("2026-03-01", 30, "tax")], "2027-03-15")[..3] == [
    "CPA: current",
    "  2025-01-01 to 2025-12-31: made up on 2026-03-01",
    "  2026-01-01 to 2026-12-31: met",
  ]
  expect reported([cpa()], taken + [course("2026-03-02", 30, "tax")], "2027-03-15")[..4] == [
    "CPA: lapsed",
    "  2025-01-01 to 2025-12-31: made up on 2026-01-10",
    "  2026-01-01 to 2026-12-31: short, lapsed after 2027-03-01",
    "    needs 2 h in ethics",
  ]
}

test "after its grace, one more course can close a cycle sooner, with hours that the next one needed" {
  credential = yearly(4, [("ethics", 1), ("law", 1)], [("web", 3)])
  taken = [
    course("2020-05-01", 3, "law", "web"),
    course("2021-01-10", 1, "law"),
    course("2021-03-10", 4, "ethics"),
  ]
  expect replayed(credential, taken, "2022-06-01").standing == :current

  found = replayed(credential, taken + [course("2021-02-10", 1, "ethics", "web")], "2022-06-01")
  expect found.cycles[0].made_up_on == day("2021-02-10")
  expect found.standing == :lapsed and needs_of(found)[1] == "1.00 law"
}

// Returns how many cycles have closed by the end of that day, with none still open before them.
fn closed_count(history: [Cycle], today: Date) -> Size {
  history.find_where(cycle => {
    not cycle.needs.is_empty()
      or today <= cycle.period.last_day
      or cycle.made_up_on is not none and today < cycle.period.last_day_of_grace
  }) else panic("the last one is running")
}

test "once a cycle and all older ones have closed, later courses don't change them" {
  world = World(each(0..world_count))
  later = World { ..world, today: day("2028-06-01") }.statements()
  for at, before in world.statements() {
    closed = closed_count(before.cycles, world.today)
    expect later[at].cycles[..closed] == before.cycles[..closed]
  }
}

test "choosing afresh never starts or lengthens a cycle's lapse" {
  world = World(each(0..world_count))
  later = World { ..world, today: day("2028-06-01") }.statements()
  for at, before in world.statements() {
    open = closed_count(before.cycles, world.today)
    paid_on = before.cycles[open].made_up_on else continue
    expect later[at].cycles[open].made_up_on is some(date)
      and date <= max(paid_on, before.cycles[open].period.last_day_of_grace)
  }
}
