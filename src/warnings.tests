// Rule 6, Warnings: when I'm told to check again, and what I can rely on if I'm not. The examples
// come first, and then the random worlds, in which the advice is followed to see if it was enough.
import random
import time { Date }
import ./courses { Course, CourseLog }
import ./credits { Need }
import ./cycles { Cycle }
import ./layout { days_after, first_cycles }
import ./naming { Name }
import ./requirements { Change, Credential, Exception }
import ./samples { course, cpa, day, limits, reported, studied, yearly }
import ./units { Amount }
import ./worlds { World, world_count }

const whenever: Text = "    check again whenever you log more: an older cycle may take it"

fn through(date: Str) -> Text {
  "    check again if you log more through {date}: an older cycle may take it"
}

fn warnings(lines: [Text]) -> List<Text> { lines.filter(line => line.contains("check again")) }

test "I'm warned that a short cycle may take what the next one is said to need" {
  credential = Credential {
    ..cpa(),
    minimums: limits([("ethics", 4)]),
    caps: limits([("online", 2)]),
    formats: ["live"],
  }

  taken = [
    course("2025-03-01", 2, "tax", "online"),
    course("2025-06-01", 14, "tax"),
    course("2026-01-10", 4, "ethics", "online"),
  ]
  lines = reported([credential], taken, "2026-01-25")
  expect warnings(lines) == [whenever] and lines.last() == whenever

  listed: List<Course> = [course("2026-02-01", 4, "ethics"), course("2026-02-01", 18, "tax")]
  expect reported([credential], taken + listed, "2026-02-01")[2..4]
    == ["  2026-01-01 to 2026-12-31: in progress", "    needs 2 h in ethics"]
}

test "I'm warned that a cycle which is met can fall short, while an older one is open" {
  credential = Credential {
    ..cpa(),
    caps: limits([("online", 8), ("self-study", 8)]),
    formats: ["live"],
  }

  taken = studied(2025, 16) + [
    course("2026-01-10", 2, "ethics", "self-study"),
    course("2026-01-15", 10, "tax", "online"),
    course("2026-01-20", 10, "tax"),
  ]
  cycles: List<Text> = [
    "CPA: current",
    "  2025-01-01 to 2025-12-31: made up on 2026-01-15",
    "  2026-01-01 to 2026-12-31: met",
  ]
  for today in ["2026-01-25", "2026-03-01"] {
    expect reported([credential], taken, today) == cycles + [through("2026-03-01")]
  }

  expect reported([credential], taken, "2026-03-02") == cycles

  webinar = course("2026-02-01", 2, "ethics", "online")
  expect reported([credential], taken + [webinar], "2026-02-01")[2..4]
    == ["  2026-01-01 to 2026-12-31: in progress", "    needs 2 h in any subject"]
}

test "every cycle after a short one is warned, whatever its own state" {
  credential = Credential {
    ..cpa(),
    minimums: limits([("ethics", 2), ("law", 2)]),
    carryover: 5,
    changes: [Change { from: day("2026-01-01"), minimums: limits([("ethics", 2)]) }],
  }

  taken = [
    course("2025-03-01", 2, "ethics"),
    course("2025-06-01", 14, "tax"),
    course("2026-01-10", 2, "ethics"),
    course("2026-06-01", 25, "tax"),
  ]
  expect reported([credential], taken, "2027-03-10") == [
    "CPA: lapsed",
    "  2025-01-01 to 2025-12-31: short, lapsed after 2026-03-01",
    "    requires 20 h, with 2 h in ethics, 2 h in law",
    "    needs 2 h in law",
    "  2026-01-01 to 2026-12-31: met",
    "    requires 20 h, with 2 h in ethics",
    whenever,
    "  2027-01-01 to 2027-12-31: in progress",
    "    requires 20 h, with 2 h in ethics",
    "    needs 2 h in ethics, 13 h in any subject",
    whenever,
  ]
}

// Returns the warning of 2026, if 2025 is made up on that date. It has to be the only one.
fn warning_of_2026(made_up_on: Str, today: Str) -> Text? {
  lines = reported([cpa()], studied(2025, 16) + [course(made_up_on, 2, "tax")], today)
  expect warnings(lines[..lines.size - 1]).is_empty()
  warnings(lines).first()
}

test "with no caps too, I'm warned until the cycle before has closed" {
  expect warning_of_2026("2026-01-10", "2026-01-05") == whenever
  expect warning_of_2026("2026-01-10", "2026-01-10") == through("2026-03-01")
  expect warning_of_2026("2026-01-10", "2026-03-01") == through("2026-03-01")
  expect warning_of_2026("2026-01-10", "2026-03-02") is none

  expect warning_of_2026("2026-04-10", "2026-04-09") == whenever
  expect warning_of_2026("2026-04-10", "2026-04-10") == through("2026-04-10")
  expect warning_of_2026("2026-04-10", "2026-04-11") is none
}

test "the next cycle is warned through the closing day of one that was made up" {
  credential = yearly(10, caps: [("web", 4)])
  in_grace = [course("2021-01-10", 12)]
  expect reported([credential], in_grace, each("2021-01-10", "2021-01-31"))
    .has(through("2021-01-31"))
  expect warnings(reported([credential], in_grace, "2021-02-01")).size == 0

  late = [course("2021-03-01", 12)]
  expect warnings(reported([credential], late, "2021-03-01")).size == 1
  expect warnings(reported([credential], late, "2021-03-02")).size == 0
  expect warnings(reported([credential], late, "2022-03-01")) == [whenever]
  expect warnings(reported([yearly(6, caps: [("web", 4)])], late, "2021-03-01")).size == 1
}

test "every cycle after an open one is warned, ahead of its details" {
  taken = [course("2022-03-01", 12, "tax")]
  expect warnings(reported([yearly(10)], taken, "2022-03-01")) == [through("2022-03-01"), whenever]
  expect reported([yearly(5)], taken, "2022-03-01", details: true) == [
    "CPA: current",
    "  2020-01-01 to 2020-12-31: made up on 2022-03-01",
    "    - 2022-03-01 live tax (live): 5 h of make-up toward the total",
    "  2021-01-01 to 2021-12-31: made up on 2022-03-01",
    through("2022-03-01"),
    "    - 2022-03-01 live tax (live): 5 h of make-up toward the total",
    "  2022-01-01 to 2022-12-31: in progress",
    "    needs 3 h in any subject",
    through("2022-03-01"),
    "    - 2022-03-01 live tax (live): 2 h earned toward the total",
  ]
}

test "the warning is the same whichever cycle has caps" {
  taken = studied(2025, 18) + studied(2026, 16) + [course("2027-01-10", 5)]
  year = each(2025, 2026, 2027, 2028)
  capped = Exception { cycle: day("{year}-01-01"), caps: limits([("online", 8)]) }
  credential = Credential { ..cpa(), exceptions: [capped] }
  expect warnings(reported([credential], taken, "2027-02-01")) == [through("2027-03-01")]
}

test "a cycle that closes after the next one does keeps both newer ones warned" {
  long_grace = Exception { cycle: day("2025-01-01"), grace_days: 500 }
  credential = Credential { ..cpa(), exceptions: [long_grace] }
  taken = studied(2025, 16) + [
    course("2026-01-10", 2, "tax"),
    course("2026-03-05", 2, "ethics"),
    course("2026-06-01", 16, "tax"),
    course("2027-01-10", 2, "tax"),
  ]
  expect reported([credential], taken, "2027-02-01") == [
    "CPA: current",
    "  2025-01-01 to 2025-12-31: made up on 2026-01-10",
    "    requires 20 h, with 2 h in ethics",
    "  2026-01-01 to 2026-12-31: made up on 2027-01-10",
    "    requires 20 h, with 2 h in ethics",
    through("2027-05-15"),
    "  2027-01-01 to 2027-12-31: in progress",
    "    requires 20 h, with 2 h in ethics",
    "    needs 2 h in ethics, 18 h in any subject",
    through("2027-05-15"),
  ]
  expect warnings(reported([credential], taken, "2027-05-16")) == []
}

fn on_make_up_day(credential: Credential, taken: List<Course>) -> World {
  World { credentials: [credential], courses: taken, today: day("2021-03-01"), unit: 100 }
}

test "a cycle that was made up today leaves the next the course that was meant for it" {
  var world = on_make_up_day(yearly(3, [("ethics", 1), ("law", 1)]), [
    course("2020-05-01", 2, "ethics law"),
    course("2021-03-01", 3, "law"),
  ])
  one_of_ethics = [Need { subject: "ethics", hours: 1 }]
  expect world.cycles()[0].made_up_on == world.today and world.cycles()[1].needs == one_of_ethics
  expect world.is_warned()

  world.courses.push(course("2021-03-01", 1, "ethics"))
  expect world.cycles()[0].made_up_on == world.today and world.cycles()[1].needs == []
}

test "a cycle that was made up today can give back more hours than it takes" {
  var world = on_make_up_day(yearly(4, [("ethics", 1)], [("web", 3)]), [
    course("2020-05-01", 3, "tax", "web"),
    course("2021-03-01", 1, "ethics", "web"),
    course("2021-03-01", 1, "tax"),
  ])
  expect world.cycles()[1].needs.sum(need => need.hours) == 4 and world.is_warned()

  // This pushes nothing out from under 2020's cap, so it does the work of both of the others.
  world.courses.push(course("2021-03-01", 1, "ethics"))
  expect world.cycles()[1].needs == [Need { subject: none, hours: 2 }]
}

// Each course could have been the first one logged.
test "I'm warned of advice that falls short if it's followed partly after the closing day" {
  credential = yearly(3, [("ethics", 1), ("law", 1)])
  own = course("2020-05-01", 2, "ethics law")
  (law, ethics) = (course("2021-03-01", 1, "law"), course("2021-03-01", 1, "ethics"))
  for first in [law, ethics] {
    world = on_make_up_day(credential, [own, first])
    expect world.cycles()[1].needs.map(need => need.hours) == [1, 1, 1] and world.is_warned()
  }

  // Whoever logged the law first now takes the rest of what they were told to.
  rest = [Need { subject: "law", hours: 1 }, Need { subject: none, hours: 1 }]
  after =
    on_make_up_day(credential, [own, law, ethics]).after_taking(rest, credential, day("2021-03-02"))
  expect after.cycles()[1].needs == [Need { subject: "ethics", hours: 1 }]
}

// An empty list of formats would leave it nothing to accept.
fn without_caps(drawn: Credential) -> Credential {
  var credential = Credential { ..drawn, caps: Map(), formats: none }
  for edit change in credential.changes {
    change.caps = none
    if change.formats is some(some([])) { change.formats = none }
  }

  for edit exception in credential.exceptions {
    exception.caps = none
    if exception.formats is some(some([])) { exception.formats = none }
  }

  credential
}

// A world for each credential of the drawn one, since each gets advice of its own. Each comes
// without its caps too. The drawn ones are so small that they'd limit most choices of make-up, and
// some leave no format that rule 6 speaks of.
fn solo_worlds(seed: Int) -> List<World> {
  world = World(seed)
  uncapped = world.credentials.map(drawn => without_caps(drawn))
  World { ..world, credentials: world.credentials + uncapped }.each_alone()
}

fn World.cycles(self) -> List<Cycle> { @statements()[0].cycles }

fn oldest_short(history: [Cycle]) -> Size? {
  history.find_where(cycle => not cycle.needs.is_empty())
}

// The first day on which a new course could count.
fn World.soonest(self) -> Date { max(@today, @credentials[0].start) }

fn World.terms(self, number: Int) -> Credential {
  first_cycles(@credentials[0], number + 1)[number].terms
}

// Returns the subjects of a course that meets the need.
fn subjects_for(need: Need, terms: Credential) -> List<Name> {
  if need.subject is some(subject) { return [subject] }
  listed = terms.subjects else return []
  (listed + terms.minimums.keys())[..1]
}

// Returns a format that's accepted and has no cap, if there is one.
fn free_format(terms: Credential) -> Name? {
  listed = terms.formats else return "live"
  capped = terms.caps.keys().map(format => naming.key(format))
  listed.first_where(format => not capped.has(naming.key(format)))
}

// Returns the world on that date, with a course for each need in a format that the terms don't cap.
fn World.after_taking(self, needs: [Need], terms: Credential, date: Date) -> World {
  var after = World { ..self, today: date }
  for need in needs {
    after.courses.push(Course {
      date,
      title: "new {after.courses.size}",
      hours: need.hours,
      format: free_format(terms) else panic("rule 6 speaks only of such a format"),
      subjects: subjects_for(need, terms),
    })
  }

  after
}

fn World.without_future(self) -> World {
  World { ..self, courses: @courses.filter(taken => taken.date <= @today) }
}

// Each way to take a hundredth of an hour less.
fn a_little_less(needs: [Need]) -> List<List<Need>> {
  List.filled_by(needs.size, at => {
    var less = copy needs
    less[at].hours -= 0.01
    less
  })
}

// Returns what becomes of the cycles in each way that rule 6 breaks, for courses taken on that
// date.
fn World.broken_advice(self, date: Date) -> List<List<Cycle>> {
  var broken = List<List<Cycle>>()
  before = @cycles()
  oldest = oldest_short(before) else return broken
  needs = before[oldest].needs
  terms = @terms(oldest)
  if free_format(terms) is none { return broken }

  in_full = @after_taking(needs, terms, date).cycles()
  if not is_paid_through(in_full, oldest) { broken.push(in_full) }

  for fewer in a_little_less(needs) {
    in_part = @without_future().after_taking(fewer, terms, date).cycles()
    if is_paid_through(in_part, oldest) { broken.push(in_part) }
  }

  broken
}

fn is_paid_through(history: [Cycle], number: Size) -> Bool {
  history[..=number].all(cycle => cycle.needs.is_empty())
}

// Returns each cycle's "check again" lines, as the report prints them.
fn World.warnings(self) -> List<List<Text>> { @cycle_lines().map(lines => warnings(lines)) }

// Whether the oldest short cycle has such a line.
fn World.is_warned(self) -> Bool {
  oldest_short(@cycles()) is some(oldest) and not @warnings()[oldest].is_empty()
}

// Returns the numbers of the cycles that have none.
fn World.unwarned(self) -> List<Size> {
  warnings = @warnings()
  List
    .filled_by(warnings.size, number => Size(number))
    .filter(number => warnings[number].is_empty())
}

// Returns the last day on which the cycle could choose its make-up afresh, if it was made up.
fn closing_day(cycle: Cycle) -> Date? { max(try cycle.made_up_on, cycle.period.last_day_of_grace) }

test "unless I'm warned, what the oldest short cycle needs pays it in full, and no less does" {
  set_time_limit(120s)
  for world in solo_worlds(each(0..world_count)) {
    if world.is_warned() { continue }
    for days in [0, 1, 45] {
      expect world.broken_advice(days_after(world.soonest(), days)) == []
    }
  }
}

test "warned or not, that holds of courses that are taken once the older cycles have closed" {
  for world in solo_worlds(each(0..world_count)) {
    last = world.cycles().filter_map(cycle => closing_day(cycle)).max() else continue
    expect world.without_future().broken_advice(days_after(max(last, world.today), 1)) == []
  }
}

// Returns the lines that a cycle should have, if those are the older ones.
fn due_warning(older: [Cycle], today: Date) -> List<Text> {
  if older.any(cycle => cycle.period.last_day < today and not cycle.needs.is_empty()) {
    return ["check again whenever you log more: an older cycle may take it"]
  }

  still_open = older.filter_map(cycle => closing_day(cycle)).filter(last => today <= last)
  last = still_open.max() else return []
  ["check again if you log more through {last}: an older cycle may take it"]
}

test "every cycle that's newer than an open one has one warning, and no other has any" {
  for world in solo_worlds(each(0..world_count)) {
    history = world.cycles()
    expect world.warnings()
      == List.filled_by(history.size, number => due_warning(history[..number], world.today))
  }
}

// Today, or a day that's within or beyond a grace period, or in a later cycle.
fn World.any_day(self, edit rng: random.Rng) -> Date {
  days_after(@soonest(), rng.choice([0, 0, 1, 30, 45, 400]) else panic("there are some"))
}

fn lacking(cycle: Cycle) -> Amount { cycle.needs.sum(need => need.hours) }

fn lacking_in_minimums(cycle: Cycle) -> Amount {
  cycle.needs.filter(need => need.subject is not none).sum(need => need.hours)
}

test "if a cycle has no warning, no new course makes it lack more, or goes to an older one" {
  set_time_limit(120s)
  seed = each(0..world_count)
  var rng = random.new(u64(seed))
  for world in solo_worlds(seed) {
    before = world.cycles()
    unwarned = world.unwarned()
    var after = copy world
    for _ in 0..3 {
      taken = world.any_course(edit rng, world.any_day(edit rng), "new {after.courses.size}")
      after.courses.push(taken)
      after.today = max(after.today, taken.date)
      (history, log) = (after.cycles(), CourseLog(after.courses).courses)
      for number in unwarned {
        expect lacking(history[number]) <= lacking(before[number])
        expect lacking_in_minimums(history[number]) <= lacking_in_minimums(before[number])
        expect history[..number].all(
          older => older.credits.all(credit => not log[credit.course].title.starts_with("new"))
        )
      }
    }
  }
}

test "if a cycle has no warning, what it needs pays it, however that's spread over the days" {
  set_time_limit(120s)
  seed = each(0..world_count)
  var rng = random.new(u64(seed))
  for world in solo_worlds(seed) {
    before = world.cycles()
    for number in world.unwarned() {
      terms = world.terms(number)
      if before[number].needs.is_empty() or free_format(terms) is none { continue }

      var after = world.without_future()
      for need in before[number].needs {
        part = Amount.units(rng.below(need.hours.units + 1))
        for hours in [part, need.hours - part] {
          after = after.after_taking([Need { ..need, hours }], terms, world.any_day(edit rng))
        }
      }

      after.today = after.courses.map(taken => taken.date).max() else panic("it needed some")
      expect after.cycles()[number].needs == []
    }
  }
}
