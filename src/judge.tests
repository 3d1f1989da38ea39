// Judges whole replays of small random worlds by trying every use of every hour. The judge calls
// none of the library's rules. Where several choices are equally good, it follows the library's.
import time { Date }
import ./courses { Course, CourseLog }
import ./credits { Credit }
import ./cycles { Cycle, Standing }
import ./eligibility { Exclusion }
import ./layout { Laid, days_after, first_cycles }
import ./naming { Name }
import ./replay { Statement }
import ./requirements { Credential }
import ./units { Amount, Hours }
import ./worlds { World, mentions, plain, world_count }

// Judges one credential of a world, by one cycle's terms. It counts hours in the world's unit.
type Judge { terms: read Credential, laid: [Laid], log: [Course], today: Date, unit: Int }

// Returns the judge for the cycle with that number.
fn Judge.of(self, number: Int) -> Judge { Judge { ..self, terms: @laid[number].terms } }

fn Judge.count(self, hours: Amount) -> Int {
  expect hours.units % @unit == 0
  hours.units / @unit
}

fn Judge.limit(self, limits: Map<Name, Hours>, wanted: Str) -> Int? {
  for name, hours in limits {
    if plain(name) == plain(wanted) { return @count(hours) }
  }

  none
}

fn Judge.minimum(self, subject: Str) -> Int { @limit(@terms.minimums, subject) else 0 }
fn Judge.total(self) -> Int { @count(@terms.hours) }
fn Judge.elective(self) -> Int { @total() - @minimum("ethics") - @minimum("law") }

// Returns the number of the cycle that the date is in, or -1 before the first.
fn Judge.cycle_of(self, date: Date) -> Int { @laid.count(cycle => cycle.first_day <= date) - 1 }

fn Judge.is_served_by(self, row: Course) -> Bool {
  row.credentials.is_empty() or mentions(row.credentials, @terms.name)
}

fn Judge.rows_of(self, course: Course) -> List<Course> {
  @log.filter(row => row.date == course.date and plain(row.title) == plain(course.title))
}

fn Judge.exclusion(self, course: Course) -> Exclusion? {
  if course.date > @today { return :in_the_future }
  if @cycle_of(course.date) < 0 { return :before_first_cycle }
  if not @is_served_by(course) { return :not_approved }

  if not course.subjects.any(subject => @allows(@terms.subjects, @terms.minimums, subject))
      and @terms.subjects is not none {
    return :subject_not_accepted
  }

  if not @allows(@terms.formats, @terms.caps, course.format) { return :format_not_accepted }

  none
}

fn Judge.accepts(self, course: Course) -> Bool { @exclusion(course) is none }

fn Judge.allows(self, listed: List<Name>?, limits: Map<Name, Hours>, name: Str) -> Bool {
  names = listed else return true
  mentions(names, name) or @limit(limits, name) is not none
}

// The hours that one way of filling a cycle counts, by subject and by format, and the later hours
// that it spares for the next cycle's minimums.
type Filling {
  ethics: Int = 0,
  law: Int = 0,
  other: Int = 0,
  web: Int = 0,
  video: Int = 0,
  next_ethics: Int = 0,
  next_law: Int = 0,
}

// The subject is empty for hours that only add to the total.
fn Filling.plus(self, subject: Str, format: Str, hours: Int) -> Filling {
  var next = copy self
  if subject == "ethics" { next.ethics += hours }
  if subject == "law" { next.law += hours }
  if subject == "" { next.other += hours }
  if subject == "next ethics" { next.next_ethics += hours }
  if subject == "next law" { next.next_law += hours }
  if format == "web" { next.web += hours }
  if format == "video" { next.video += hours }
  next
}

// The most that a cycle can count of each. No format can count for more than the total.
fn Judge.fullest(self, number: Int) -> Filling {
  Filling {
    ethics: @minimum("ethics"),
    law: @minimum("law"),
    other: @elective(),
    web: @limit(@terms.caps, "web") else @total(),
    video: @limit(@terms.caps, "video") else @total(),
    next_ethics: @of(number + 1).minimum("ethics"),
    next_law: @of(number + 1).minimum("law"),
  }
}

fn Filling.is_within(self, most: Filling) -> Bool {
  @ethics <= most.ethics
    and @law <= most.law
    and @other <= most.other
    and @web <= most.web
    and @video <= most.video
    and @next_ethics <= most.next_ethics
    and @next_law <= most.next_law
}

// Of the hours that a cycle takes as make-up: how many there are, how many the next cycle accepts,
// how many aren't its own in a format that it caps, and the sum of their places in line. Smaller is
// better.
type Cost = (Int, Int, Int, Int)

const no_cost: Cost = (0, 0, 0, 0)

fn added(a: Cost, b: Cost, times: Int = 1) -> Cost {
  (a.0 + b.0 * times, a.1 + b.1 * times, a.2 + b.2 * times, a.3 + b.3 * times)
}

// Larger is better: hours counted, hours toward minimums, and then the four steps of make-up, of
// which the third has two parts.
type Score = (Int, Int, Int, Int, Int, Int, Int)

fn Filling.score(self, cost: Cost) -> Score {
  spared = @next_ethics + @next_law
  (@ethics + @law + @other, @ethics + @law, -cost.0, spared, -cost.1, -cost.2, -cost.3)
}

fn Judge.is_capped(self, course: Course) -> Bool { @limit(@terms.caps, course.format) is not none }

// The order in which make-up takes the courses that either cycle accepts, if nothing else decides.
fn Judge.line(self, next: Judge) -> List<Int> {
  accepted =
    List.filled_by(@log.size, at => at).filter(at => @accepts(@log[at]) or next.accepts(@log[at]))
  accepted.sorted_by(at => {
    course = @log[at]
    judge = if next.accepts(course) { next } else { self }
    served =
      course.subjects.count(subject => judge.limit(judge.terms.minimums, subject) is not none)
    (course.date, next.accepts(course), served, not judge.is_capped(course), plain(course.title))
  })
}

// What an hour of the course at that position costs the cycle with that number.
fn Judge.cost(self, at: Int, number: Int) -> Cost {
  course = @log[at]
  age = @cycle_of(course.date) - number
  if age <= 0 { return no_cost }

  next = @of(number + 1)
  place = @line(next).find(at) else panic("it's accepted")
  if not next.accepts(course) { return (1, 0, 1, place) }
  (1, 1, if age == 1 and next.is_capped(course) { 0 } else { 1 }, place)
}

// Returns the subject, the format and the cost of each use for an hour of the course.
fn Judge.uses_of(self, at: Int, number: Int) -> List<(Text, Text, Cost)> {
  course = @log[at]
  cost = @cost(at, number)
  var found = List<(Text, Text, Cost)>()
  if @accepts(course) { found.push(("", plain(course.format), cost)) }
  for subject in ["ethics", "law"] {
    if not mentions(course.subjects, subject) { continue }
    if @accepts(course) { found.push((subject, plain(course.format), cost)) }
    if @is_offered_to_next(course, number) { found.push(("next {subject}", "", no_cost)) }
  }

  found
}

fn Judge.is_offered_to_next(self, course: Course, number: Int) -> Bool {
  @cycle_of(course.date) > number and @of(number + 1).accepts(course)
}

// Adds each way to use one more hour. `ways` has the least cost that reaches each filling.
fn try_one_hour(edit ways: Map<Filling, Cost>, most: Filling, uses: [(Text, Text, Cost)]) {
  for filling, so_far in copy ways {
    for (subject, format, more) in uses {
      next = filling.plus(subject, format, 1)
      if not next.is_within(most) { continue }
      edit least = ways.get_or_insert(next, added(so_far, more))
      least = min(least, added(so_far, more))
    }
  }
}

// Returns the best score for the cycle, the positions of the courses that it may choose among, and
// its closing day if it can be made up.
fn Judge.best(
  self,
  left: [Int],
  number: Int,
  carried: Int,
  grace: Date,
) -> (Score, List<Int>, Date?) {
  start = Filling { other: carried }
  var ways = Map.of_pairs([(start, no_cost)]), best = start.score(no_cost)
  var pool = List<Int>(), closing: Date? = none
  most = @fullest(number)
  for at, course in @log {
    if @cycle_of(course.date) < number { continue }
    if not (@accepts(course) or @is_offered_to_next(course, number)) { continue }

    is_late = @cycle_of(course.date) > number
    is_open = closing is some(last) and course.date <= last
    if is_late and best.0 == @total() and not is_open { break }

    pool.push(at)
    uses = @uses_of(at, number)
    for _ in 0..left[at] { try_one_hour(edit ways, most, uses) }

    best = ways.map((filling, least) => filling.score(least)).max() else panic("never empty")
    if is_late and best.0 == @total() and closing is none { closing = max(grace, course.date) }
  }

  (best, pool, closing)
}

// No choice among the later courses could run into one of this judge's caps.
fn Judge.is_free_of_caps(self, left: [Int], number: Int, pool: [Int]) -> Bool {
  usable = pool.filter(at => left[at] > 0 and @accepts(@log[at]))
  @terms.caps.all((format, cap) => {
    capped = usable.filter(at => plain(@log[at].format) == plain(format))
    capped.all(at => @cycle_of(@log[at].date) == number)
      or min(capped.sum(at => left[at]), @total()) <= @count(cap)
  })
}

// Returns the filling with what's left of the later courses put toward the next cycle's minimums.
fn Judge.with_spared(self, filling: Filling, left: [Int], number: Int, pool: [Int]) -> Filling {
  most = @fullest(number)
  var next = copy filling, either = 0
  for at in pool {
    if not @is_offered_to_next(@log[at], number) { continue }
    match (mentions(@log[at].subjects, "ethics"), mentions(@log[at].subjects, "law")) {
      (true, true) => either += left[at]
      (true, false) => next.next_ethics = min(next.next_ethics + left[at], most.next_ethics)
      (false, true) => next.next_law = min(next.next_law + left[at], most.next_law)
      (false, false) => {}
    }
  }

  to_ethics = min(either, most.next_ethics - next.next_ethics)
  next.next_ethics += to_ethics
  next.next_law = min(next.next_law + either - to_ethics, most.next_law)
  next
}

// Returns the hours that the cycle's unused courses could still count within its caps.
fn Judge.countable(self, left: [Int], number: Int) -> Int {
  var by_format = Map<Text, Int>()
  for at, course in @log {
    if @cycle_of(course.date) == number and @exclusion(course) is none {
      by_format.get_or_insert(plain(course.format), 0) += left[at]
    }
  }

  by_format.map((format, hours) => min(hours, @limit(@terms.caps, format) else hours)).sum()
}

fn Judge.carried_hours(self, credited: [Credit]) -> Int {
  credited.sum(credit => if credit.basis is :carried { @count(credit.hours) } else { 0 })
}

// Takes a lawful credit of the cycle with that number from what's left of its course.
fn Judge.spend(self, edit left: List<Int>, credit: Credit, number: Int) {
  course = @log[credit.course]
  earner = if credit.basis is :carried { number - 1 } else { number }
  expect credit.hours > 0 and @of(earner).accepts(course)
  if credit.subject is some(subject) { expect mentions(course.subjects, subject) }
  match credit.basis {
    :carried => expect @cycle_of(course.date) == number - 1 and credit.subject is none
    :earned => expect @cycle_of(course.date) == number
    :make_up => expect @cycle_of(course.date) > number
  }

  left[credit.course] -= @count(credit.hours)
  expect left[credit.course] >= 0
}

// The cycle's needs and its room are what the filling leaves.
fn Judge.check_remainders(self, cycle: Cycle, number: Int, filling: Filling) {
  most = @fullest(number)
  var needed = Filling {}
  for need in cycle.needs {
    expect need.hours > 0
    needed = needed.plus(plain(need.subject else ""), "", @count(need.hours))
  }

  expect needed == Filling {
    ethics: most.ethics - filling.ethics,
    law: most.law - filling.law,
    other: most.other - filling.other,
  }

  expect cycle.room.map(cap => cap.format) == @terms.caps.keys()
  for cap in cycle.room {
    room = if plain(cap.format) == "web" {
      most.web - filling.web
    } else {
      most.video - filling.video
    }

    expect @count(cap.hours) == room
  }
}

// The cycle has the dates and the terms that it was laid out with.
fn Judge.check_terms(self, cycle: Cycle, number: Int) {
  last_day = days_after(@laid[number + 1].first_day, -1)
  expect cycle.period.first_day == @laid[number].first_day and cycle.period.last_day == last_day
  expect cycle.period.last_day_of_grace == days_after(last_day, @terms.grace_days)
  expect cycle.terms.hours == @terms.hours and cycle.terms.carryover == @terms.carryover
  expect cycle.terms.minimums == @terms.minimums and cycle.terms.caps == @terms.caps
  expect cycle.terms.grace_days == @terms.grace_days
}

// Returns the hours that the cycle should carry out, if `carried` came in.
fn Judge.check_cycle(self, cycle: Cycle, number: Int, carried: Int, edit left: List<Int>) -> Int {
  next = @of(number + 1)
  expect @carried_hours(cycle.credits) == carried
  (best, pool, closing) = @best(left, number, carried, cycle.period.last_day_of_grace)
  later = pool.filter(at => @cycle_of(@log[at].date) > number)
  is_exact = @is_free_of_caps(left, number, pool) and next.is_free_of_caps(left, number, later)
    or next.total() == next.elective()
  surplus = carried + @countable(left, number) - @total()

  var filling = Filling {}, cost = no_cost, latest: Date? = none
  for credit in cycle.credits {
    @spend(edit left, credit, number)
    hours = @count(credit.hours)
    if credit.basis is :make_up {
      expect pool.has(credit.course)
      cost = added(cost, @cost(credit.course, number), hours)
      latest = max(latest else cycle.period.last_day, @log[credit.course].date)
    }

    format = if credit.basis is :carried { Text("") } else { plain(@log[credit.course].format) }
    filling = filling.plus(plain(credit.subject else ""), format, hours)
  }

  expect filling.is_within(@fullest(number))
  score = @with_spared(filling, left, number, pool).score(cost)
  expect (score.0, score.1, score.2) == (best.0, best.1, best.2)
  if is_exact { expect score == best }
  expect cycle.made_up_on == if best.0 == @total() { latest } else { none }
  expect cycle.closing_day() == closing
  expect cycle.needs.is_empty() == (best.0 == @total())
  @check_remainders(cycle, number, filling)

  is_on_time = best.0 == @total() and cost.0 == 0
  if is_on_time { min(surplus, min(@count(@terms.carryover), next.elective())) } else { 0 }
}

fn Judge.check(self, found: Statement) {
  var left = @log.map(course => @count(course.hours)), carried = 0, standing = Standing.current
  expect found.credential == @terms.name
  expect found.cycles.size == max(@cycle_of(@today), 0) + 1

  for number, cycle in found.cycles {
    @of(number).check_terms(cycle, number)
    carried = @of(number).check_cycle(cycle, number, carried, edit left)
    if not cycle.needs.is_empty() and @today > cycle.period.last_day and standing is not :lapsed {
      standing = if @today <= cycle.period.last_day_of_grace { :in_grace } else { :lapsed }
    }
  }

  expect @carried_hours(found.carrying) == carried and found.standing == standing
  for credit in found.carrying { @spend(edit left, credit, found.cycles.size) }
  for rest in found.uncounted {
    course = @log[rest.course]
    expect rest.exclusion == @of(max(@cycle_of(course.date), 0)).exclusion(course)
    left[rest.course] -= @count(rest.hours)
  }

  // Every hour is accounted for, except that a course which serves the credential has no other row.
  for at, row in @log {
    is_left_out = not @is_served_by(row) and @rows_of(row).any(other => @is_served_by(other))
    expect left[at] == if is_left_out { @count(row.hours) } else { 0 }
  }

  listed = found.uncounted.map(rest => @log[rest.course])
  expect listed.map(row => (row.date, plain(row.title), row.hours)).is_sorted()
}

fn check_world(world: World) {
  log = CourseLog(world.courses).courses
  found = world.statements()
  expect found.size == world.credentials.size
  for at, credential in world.credentials {
    laid = first_cycles(credential, found[at].cycles.size + 1)
    Judge { terms: laid[0].terms, laid, log, today: world.today, unit: world.unit }.check(found[at])
  }
}

test "every cycle is filled lawfully, and as well as it can be" {
  check_world(World(each(0..world_count)))
}

test "that holds when courses have several rows, too" {
  seed = each(0..world_count)
  check_world(World(seed).with_rows(seed))
}

fn lifted(caps: Map<Name, Hours>, to: Hours) -> Map<Name, Hours> {
  Map.of_pairs(caps.map((format, _) => (format, to)))
}

// The drawn caps are so small that they limit most choices.
test "where no cap limits it, each choice of make-up is the best by all four steps" {
  var world = World(each(0..world_count))
  for edit credential in world.credentials {
    totals = credential.changes.filter_map(change => change.hours)
      + credential.exceptions.filter_map(exception => exception.hours)
    most = max(credential.hours, totals.max() else 0)
    credential.caps = lifted(credential.caps, most)
    for edit change in credential.changes {
      change.caps = change.caps.map(caps => lifted(caps, most))
    }

    for edit exception in credential.exceptions {
      exception.caps = exception.caps.map(caps => lifted(caps, most))
    }
  }

  check_world(world)
}
