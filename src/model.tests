// Judges whole replays of small random worlds by trying every use of every hour. The judge calls
// none of the library's rules. Where several choices are equally good, it follows the library's.
import random
import time { Date }
import ./courses { Course, CourseLog }
import ./credits { Credit }
import ./cycles { Cycle, Standing }
import ./eligibility { Exclusion }
import ./replay { Statement }
import ./requirements { Credential }
import ./samples { day }
import ./units { Amount, Hours, Name }
import ./worlds { World, days_after, first_day, world_count }

// Judges one credential of a world. It counts hours in the world's unit.
type Judge { credential: Credential, log: List<Course>, today: Date, unit: Int }

fn plain(name: Str) -> Text { name.trim().lower_ascii() }

fn mentions(names: [Name], name: Str) -> Bool { names.any(other => plain(other) == plain(name)) }

fn Judge.count(self, hours: Amount) -> Int {
  expect hours.units % @unit == 0
  hours.units / @unit
}

fn Judge.limit(self, limits: Map<Name, Hours>, wanted: Str) -> Int? {
  for name, hours in limits {
    if plain(name) == plain(wanted) { return @count(hours) }
  }

  none
}

fn Judge.minimum(self, subject: Str) -> Int { @limit(@credential.minimums, subject) else 0 }
fn Judge.total(self) -> Int { @count(@credential.hours) }
fn Judge.elective(self) -> Int { @total() - @minimum("ethics") - @minimum("law") }

// Returns the number of the cycle that the date is in, or -1 before the first.
fn Judge.cycle_of(self, date: Date) -> Int {
  var number = -1
  while first_day(@credential, number + 1) <= date { number += 1 }
  number
}

fn Judge.exclusion(self, course: Course) -> Exclusion? {
  if course.date > @today { return :in_the_future }
  if @cycle_of(course.date) < 0 { return :before_first_cycle }
  if course.credentials.size > 0 and not mentions(course.credentials, @credential.name) {
    return :not_approved
  }

  if not course.subjects.any(
    subject => @allows(@credential.subjects, @credential.minimums, subject)
  ) and @credential.subjects is not none {
    return :subject_not_accepted
  }

  if not @allows(@credential.formats, @credential.caps, course.format) {
    return :format_not_accepted
  }

  none
}

fn Judge.allows(self, listed: List<Name>?, limits: Map<Name, Hours>, name: Str) -> Bool {
  names = listed else return true
  mentions(names, name) or @limit(limits, name) is not none
}

// The hours that one way of filling a cycle counts, by subject and by format.
type Filling { ethics: Int = 0, law: Int = 0, other: Int = 0, web: Int = 0, video: Int = 0 }

// The subject is empty for hours that only add to the total.
fn Filling.plus(self, subject: Str, format: Str, hours: Int) -> Filling {
  var next = copy self
  if subject == "ethics" { next.ethics += hours }
  if subject == "law" { next.law += hours }
  if subject == "" { next.other += hours }
  if format == "web" { next.web += hours }
  if format == "video" { next.video += hours }
  next
}

// The most that a cycle can count of each. No format can count for more than the total.
fn Judge.fullest(self) -> Filling {
  Filling {
    ethics: @minimum("ethics"),
    law: @minimum("law"),
    other: @elective(),
    web: @limit(@credential.caps, "web") else @total(),
    video: @limit(@credential.caps, "video") else @total(),
  }
}

fn Filling.is_within(self, most: Filling) -> Bool {
  @ethics <= most.ethics
    and @law <= most.law
    and @other <= most.other
    and @web <= most.web
    and @video <= most.video
}

// Larger is better: hours counted, hours toward minimums, and then fewer make-up hours.
fn Filling.score(self, make_up: Int) -> (Int, Int, Int) {
  (@ethics + @law + @other, @ethics + @law, -make_up)
}

// Adds each way to use one more hour. `ways` has the fewest make-up hours that reach each filling.
fn try_one_hour(edit ways: Map<Filling, Int>, most: Filling, course: Course, cost: Int) {
  uses =
    ["", "ethics", "law"].filter(subject => subject == "" or mentions(course.subjects, subject))
  format = plain(course.format)
  for filling, make_up in copy ways {
    for subject in uses {
      next = filling.plus(subject, format, 1)
      if not next.is_within(most) { continue }
      edit fewest = ways.get_or_insert(next, make_up + cost)
      fewest = min(fewest, make_up + cost)
    }
  }
}

// Returns the best score for the cycle, and the date if make-up completed it.
fn Judge.best(self, left: [Int], number: Int, carried: Int) -> ((Int, Int, Int), Date?) {
  var ways = Map.of_pairs([(Filling { other: carried }, 0)]), best = (carried, 0, 0)
  var completed: Date? = none
  most = @fullest()
  for at, course in @log {
    if @cycle_of(course.date) < number or @exclusion(course) is not none { continue }
    is_late = @cycle_of(course.date) > number
    if is_late and best.0 == @total() and completed != course.date { break }

    for _ in 0..left[at] {
      try_one_hour(edit ways, most, course, if is_late { 1 } else { 0 })
    }

    best = ways.map((filling, make_up) => filling.score(make_up)).max() else panic("never empty")
    if is_late and best.0 == @total() { completed = course.date }
  }

  (best, completed)
}

// Returns the hours that the cycle's unused courses could still count within its caps.
fn Judge.countable(self, left: [Int], number: Int) -> Int {
  var by_format = Map<Text, Int>()
  for at, course in @log {
    if @cycle_of(course.date) == number and @exclusion(course) is none {
      by_format.get_or_insert(plain(course.format), 0) += left[at]
    }
  }

  by_format.map((format, hours) => min(hours, @limit(@credential.caps, format) else hours)).sum()
}

fn Judge.carried_hours(self, credited: [Credit]) -> Int {
  credited.sum(credit => if credit.basis is :carried { @count(credit.hours) } else { 0 })
}

// Takes a lawful credit of the cycle with that number from what's left of its course.
fn Judge.spend(self, edit left: List<Int>, credit: Credit, number: Int) {
  course = @log[credit.course]
  expect credit.hours > 0 and @exclusion(course) is none
  if credit.subject is some(subject) { expect mentions(course.subjects, subject) }
  match credit.basis {
    :carried => expect @cycle_of(course.date) == number - 1 and credit.subject is none
    :earned => expect @cycle_of(course.date) == number
    :make_up => expect @cycle_of(course.date) > number
  }

  left[credit.course] -= @count(credit.hours)
  expect left[credit.course] >= 0
}

// The cycle's needs and its room are what the filling leaves.
fn Judge.check_remainders(self, cycle: Cycle, filling: Filling) {
  most = @fullest()
  var needed = Filling {}
  for need in cycle.needs {
    expect need.hours > 0
    needed = needed.plus(plain(need.subject else ""), "", @count(need.hours))
  }

  expect needed == Filling {
    ethics: most.ethics - filling.ethics,
    law: most.law - filling.law,
    other: most.other - filling.other,
  }

  expect cycle.room.map(cap => cap.format) == @credential.caps.keys()
  for cap in cycle.room {
    room = if plain(cap.format) == "web" {
      most.web - filling.web
    } else {
      most.video - filling.video
    }

    expect @count(cap.hours) == room
  }
}

fn Judge.check(self, found: Statement) {
  var left = @log.map(course => @count(course.hours)), carried = 0, standing = Standing.current
  expect found.credential == @credential.name
  expect found.cycles.size == max(@cycle_of(@today), 0) + 1

  for number, cycle in found.cycles {
    last_day = days_after(first_day(@credential, number + 1), -1)
    last_day_of_grace = days_after(last_day, @credential.grace_days)
    expect cycle.period.first_day == first_day(@credential, number)
    expect cycle.period.last_day == last_day and cycle.period.last_day_of_grace == last_day_of_grace

    expect @carried_hours(cycle.credits) == carried
    (best, completed) = @best(left, number, carried)
    surplus = carried + @countable(left, number) - @total()

    var filling = Filling {}, make_up = 0
    for credit in cycle.credits {
      @spend(edit left, credit, number)
      hours = @count(credit.hours)
      if credit.basis is :make_up { make_up += hours }
      format = if credit.basis is :carried { Text("") } else { plain(@log[credit.course].format) }
      filling = filling.plus(plain(credit.subject else ""), format, hours)
    }

    expect filling.is_within(@fullest())
    expect filling.score(make_up) == best and cycle.made_up_on == completed
    @check_remainders(cycle, filling)

    is_on_time = best.0 == @total() and make_up == 0
    most_carried = min(@count(@credential.carryover), @elective())
    carried = if is_on_time { min(surplus, most_carried) } else { 0 }
    if best.0 < @total() and @today > last_day and standing is :current {
      standing = if @today <= last_day_of_grace { :in_grace } else { :lapsed }
    }
  }

  expect @carried_hours(found.carrying) == carried and found.standing == standing
  for credit in found.carrying { @spend(edit left, credit, found.cycles.size) }
  for rest in found.uncounted {
    expect rest.exclusion == @exclusion(@log[rest.course])
    left[rest.course] -= @count(rest.hours)
  }

  expect left.all(hours => hours == 0)
}

test "every cycle is filled lawfully, and as well as it can be" {
  world = World(each(0..world_count))
  log = CourseLog(world.courses).courses
  found = world.statements()
  expect found.size == world.credentials.size
  for at, credential in world.credentials {
    Judge { credential, log, today: world.today, unit: world.unit }.check(found[at])
  }
}

test "both kinds of world reach each standing, carryover and make-up" {
  first_seed = each(0, world_count / 2)
  var counts = Map<Text, Int>()
  for seed in first_seed..first_seed + world_count / 2 {
    for found in World(seed).statements() {
      counts.increment(found.standing.name)
      for cycle in found.cycles {
        if cycle.made_up_on is not none { counts.increment("made up") }
        if cycle.credits.any(credit => credit.basis is :carried) { counts.increment("carried") }
      }

      for rest in found.uncounted {
        if rest.exclusion is some(reason) { counts.increment(reason.name) }
      }
    }
  }

  // The varied worlds also reach every exclusion, and the plain ones only a future course.
  expect counts.size == (if first_seed == 0 { 6 } else { 10 })
  expect counts.all((_, count) => count >= 50)
}

test "once a credential is current, later courses don't change the cycles that had ended" {
  world = World(each(0..world_count))
  later = World { ..world, today: day("2028-06-01") }.statements()
  for at, before in world.statements() {
    if before.standing is not :current { continue }

    ended = before.cycles.size - 1
    expect later[at].cycles[..ended] == before.cycles[..ended]
  }
}

test "each credential gets the statement that it would get alone, wherever it's listed" {
  world = World(each(0..world_count))
  alone = world.credentials.flat_map(only => World { ..world, credentials: [only] }.statements())
  expect world.statements() == alone
  expect World { ..world, credentials: world.credentials.reversed() }.statements()
    == alone.reversed()
}

test "a credential gets as much from a shared course as from one that's approved for it alone" {
  world = World(each(0..world_count))
  for at, shared in world.statements() {
    var selfish = copy world
    for edit course in selfish.courses {
      if course.credentials.is_empty() or mentions(course.credentials, shared.credential) {
        course.credentials = [shared.credential]
      }
    }

    expect selfish.statements()[at] == shared
  }
}

test "the order of the log changes nothing" {
  seed = each(0..world_count)
  world = World(seed)
  expect World { ..world, courses: world.courses.reversed() }.statements() == world.statements()

  var shuffled = copy world, rng = random.new(u64(seed))
  rng.shuffle(edit shuffled.courses)
  expect shuffled.statements() == world.statements()
}
