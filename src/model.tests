// Judges whole replays of small random worlds by trying every use of every hour. The judge calls
// none of the library's rules. Where several choices are equally good, it follows the library's.
import random
import time { Date }
import ./courses { Course, CourseLog }
import ./credits { Credit }
import ./cycles { Standing }
import ./replay { Statement }
import ./requirements { Credential }
import ./samples { day, yearly }
import ./units { Amount, Hours, Name }

const world_count = 1500
const subject_choices: List<List<Name>> = [[], ["tax"], ["ethics"], ["law"], ["ethics", "law"]]
const formats: List<Name> = ["live", "web", "video"]

// Cycles are calendar years, and all hours are whole.
type World { credential: Credential, courses: List<Course>, today: Date }

fn any_date(edit rng: random.Rng) -> Date {
  ends = ["01-01", "01-31", "02-01", "12-31"]
  day("{2020 + rng.below(3)}-{ends[rng.below(4)]}")
}

fn any_hours(edit rng: random.Rng, below: Int) -> Hours { Amount(rng.below(below)) }

fn World.new(seed: Int) -> World {
  var rng = random.new(u64(seed)), taken = List<Course>()
  ethics = any_hours(edit rng, 3)
  law = any_hours(edit rng, 2)
  credential = yearly(
    ethics + law + any_hours(edit rng, 5),
    [("ethics", ethics), ("law", law)],
    [("web", any_hours(edit rng, 4)), ("video", any_hours(edit rng, 3))],
    any_hours(edit rng, 4),
  )

  for number in 0..rng.below(16) {
    taken.push(Course {
      date: any_date(edit rng),
      title: "course {number}",
      hours: any_hours(edit rng, 5),
      format: formats[rng.below(3)],
      subjects: subject_choices[rng.below(5)],
    })
  }

  World { credential, courses: taken, today: any_date(edit rng) }
}

fn World.statement(self) -> Statement { replay.statement(@credential, CourseLog(@courses), @today) }

fn whole(hours: Amount) -> Int {
  expect hours.units % 100 == 0
  hours.units / 100
}

fn limit(limits: Map<Name, Hours>, name: Name) -> Int {
  whole(limits.get(name) else panic("listed"))
}

// The hours that one way of filling a cycle counts, by subject and by format.
type Filling { ethics: Int = 0, law: Int = 0, other: Int = 0, web: Int = 0, video: Int = 0 }

fn Filling.plus(self, subject: Name?, format: Str, hours: Int) -> Filling {
  var next = copy self
  if subject == "ethics" { next.ethics += hours }
  if subject == "law" { next.law += hours }
  if subject is none { next.other += hours }
  if format == "web" { next.web += hours }
  if format == "video" { next.video += hours }
  next
}

fn Filling.is_allowed(self, credential: Credential) -> Bool {
  ethics = limit(credential.minimums, "ethics")
  law = limit(credential.minimums, "law")
  @ethics <= ethics
    and @law <= law
    and @other <= whole(credential.hours) - ethics - law
    and @web <= limit(credential.caps, "web")
    and @video <= limit(credential.caps, "video")
}

// Larger is better: hours counted, hours toward minimums, and then fewer make-up hours.
fn Filling.score(self, make_up: Int) -> (Int, Int, Int) {
  (@ethics + @law + @other, @ethics + @law, -make_up)
}

// Adds each way to use one more hour. `ways` has the fewest make-up hours that reach each filling.
fn try_one_hour(edit ways: Map<Filling, Int>, credential: Credential, course: Course, cost: Int) {
  var uses: List<Name?> = [none]
  for subject in course.subjects {
    if subject != "tax" { uses.push(subject) }
  }

  for filling, make_up in copy ways {
    for subject in uses {
      next = filling.plus(subject, course.format, 1)
      if not next.is_allowed(credential) { continue }
      edit fewest = ways.get_or_insert(next, make_up + cost)
      fewest = min(fewest, make_up + cost)
    }
  }
}

// Returns the best score for the year's cycle, and the date if make-up completed it.
fn World.best(
  self,
  log: [Course],
  left: [Int],
  year: Int,
  carried: Int,
) -> ((Int, Int, Int), Date?) {
  var ways = Map.of_pairs([(Filling { other: carried }, 0)]), best = (carried, 0, 0)
  var completed: Date? = none
  for at, course in log {
    if course.date.year < year or course.date > @today { continue }
    is_late = course.date.year > year
    if is_late and best.0 == whole(@credential.hours) and completed != course.date { break }

    for _ in 0..left[at] {
      try_one_hour(edit ways, @credential, course, if is_late { 1 } else { 0 })
    }

    best = ways.map((filling, make_up) => filling.score(make_up)).max() else panic("never empty")
    if is_late and best.0 == whole(@credential.hours) { completed = course.date }
  }

  (best, completed)
}

// Returns the hours that the year's unused courses could still count within its caps.
fn World.countable(self, log: [Course], left: [Int], year: Int) -> Int {
  var by_format = Map<Name, Int>()
  for at, course in log {
    if course.date.year == year and course.date <= @today {
      by_format.get_or_insert(course.format, 0) += left[at]
    }
  }

  by_format
    .map((format, hours) => if format == "live" {
      hours
    } else {
      min(hours, limit(@credential.caps, format))
    })
    .sum()
}

fn carried_hours(credited: [Credit]) -> Int {
  credited.sum(credit => if credit.basis is :carried { whole(credit.hours) } else { 0 })
}

test "every cycle is filled lawfully, and as well as it can be" {
  world = World(each(0..world_count))
  credential = world.credential
  found = world.statement()
  log = CourseLog(world.courses).courses
  total = whole(credential.hours)
  elective = total - limit(credential.minimums, "ethics") - limit(credential.minimums, "law")
  var left = log.map(course => whole(course.hours)), carried = 0, standing = Standing.current
  expect found.cycles.size == world.today.year - 2019

  for index, cycle in found.cycles {
    year = 2020 + index
    expect carried_hours(cycle.credits) == carried
    (best, completed) = world.best(log, left, year, carried)
    surplus = carried + world.countable(log, left, year) - total

    var filling = Filling {}, make_up = 0
    for credit in cycle.credits {
      course = log[credit.course]
      hours = whole(credit.hours)
      expect hours > 0 and course.date <= world.today
      if credit.subject is some(subject) { expect course.subjects.has(subject) }
      match credit.basis {
        :carried => expect course.date.year == year - 1 and credit.subject is none
        :earned => expect course.date.year == year
        :make_up => {
          expect course.date.year > year
          make_up += hours
        }
      }

      filling = filling.plus(
        credit.subject,
        if credit.basis is :carried { "" } else { course.format },
        hours,
      )
      left[credit.course] -= hours
      expect left[credit.course] >= 0
    }

    expect filling.is_allowed(credential)
    expect filling.score(make_up) == best and cycle.made_up_on == completed
    expect cycle.needs.sum(need => whole(need.hours)) == total - best.0
    expect cycle.room.map(cap => whole(cap.hours)) == [
      limit(credential.caps, "web") - filling.web,
      limit(credential.caps, "video") - filling.video,
    ]

    is_on_time = best.0 == total and make_up == 0
    carried = if is_on_time { min(surplus, min(whole(credential.carryover), elective)) } else { 0 }
    if best.0 < total and world.today.year > year and standing is :current {
      standing = if world.today <= day("{year + 1}-01-31") { :in_grace } else { :lapsed }
    }
  }

  expect carried_hours(found.carrying) == carried and found.standing == standing
  for credit in found.carrying { left[credit.course] -= whole(credit.hours) }
  for rest in found.uncounted { left[rest.course] -= whole(rest.hours) }
  expect left.all(hours => hours == 0)
}

test "the worlds reach each standing, carryover and make-up" {
  var counts = Map<Text, Int>()
  for seed in 0..world_count {
    found = World(seed).statement()
    counts.increment(found.standing.name)
    for cycle in found.cycles {
      if cycle.made_up_on is not none { counts.increment("made up") }
      if carried_hours(cycle.credits) > 0 { counts.increment("carried") }
    }
  }

  expect counts.size == 5 and counts.all((_, count) => count >= 50)
}

test "taking what the oldest short cycle needs pays it in full" {
  var world = World(each(0..world_count))
  before = world.statement()
  oldest = before.cycles.find_where(cycle => not cycle.needs.is_empty()) else return

  // More courses on the very day that an older cycle was made up can change what that one takes.
  if before.cycles.any(cycle => cycle.made_up_on == world.today) {
    world.today = world.today.plus_days(1) else panic("in range")
  }

  for number, need in before.cycles[oldest].needs {
    subjects: List<Name> = if need.subject is some(subject) { [subject] } else { [] }
    world.courses.push(Course {
      date: world.today,
      title: "new {number}",
      hours: need.hours,
      format: "live",
      subjects,
    })
  }

  expect world.statement().cycles[..oldest + 1].all(cycle => cycle.needs.is_empty())
}

test "once a credential is current, later courses don't change the cycles that had ended" {
  world = World(each(0..world_count))
  before = world.statement()
  if before.standing is not :current { return }

  ended = before.cycles.size - 1
  after = World { ..world, today: day("2023-06-01") }.statement()
  expect after.cycles[..ended] == before.cycles[..ended]
}

test "the order of the log changes nothing" {
  world = World(each(0..world_count))
  expect World { ..world, courses: world.courses.reversed() }.statement() == world.statement()
}
