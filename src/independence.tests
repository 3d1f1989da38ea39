// Rule 7, Independence: no credential affects another, and the order of the log changes nothing.
import random
import ../report
import ../upkeep
import ./courses { Course, CourseLog }
import ./requirements { Credential }
import ./samples { course, day, yearly }
import ./worlds { World, mentions, world_count }

test "a course serves each credential that it's approved for, in full" {
  bar = Credential { ..yearly(12), name: "Bar", cycle_months: 6 }
  log = CourseLog([
    course("2020-03-01", 10),
    Course { ..course("2020-04-01", 2), credentials: ["Bar"] },
  ])
  found = upkeep.statements([yearly(11), bar], log, day("2020-12-31"))
  expect found.map(statement => statement.cycles[0].credits.sum(credit => credit.hours)) == [10, 12]
  expect found[1..] == upkeep.statements([bar], log, day("2020-12-31"))
}

test "each credential gets the statement that it would get alone, wherever it's listed" {
  world = World(each(0..world_count))
  alone = world.each_alone().flat_map(solo => solo.statements())
  expect world.statements() == alone
  expect World { ..world, credentials: world.credentials.reversed() }.statements()
    == alone.reversed()
}

test "a credential gets as much from a shared course as from one that's approved for it alone" {
  world = World(each(0..world_count))
  for at, shared in world.statements() {
    var selfish = copy world
    for edit course in selfish.courses {
      if course.credentials.is_empty() or mentions(course.credentials, shared.credential) {
        course.credentials = [shared.credential]
      }
    }

    expect selfish.statements()[at] == shared
  }
}

test "the order of the log changes nothing" {
  seed = each(0..world_count)
  world = World(seed)
  expect World { ..world, courses: world.courses.reversed() }.statements() == world.statements()

  var shuffled = copy world, rng = random.new(u64(seed))
  rng.shuffle(edit shuffled.courses)
  expect shuffled.statements() == world.statements()
}

fn World.report(self) -> Text {
  report.text(@statements(), CourseLog(@courses), @today, details: true)
}

test "a row that's only for other credentials changes nothing but what's not counted" {
  seed = each(0..world_count)
  world = World(seed).with_rows(seed)
  for alone in world.each_alone() {
    own = world.courses.filter(row => {
      row.credentials.is_empty() or mentions(row.credentials, alone.credentials[0].name)
    })

    expect alone.report().cut_text("  not counted\n").0
      == World { ..alone, courses: own }.report().cut_text("  not counted\n").0
  }
}

test "the order of the rows, and of the names in a cell, changes nothing in the report" {
  seed = each(0..world_count)
  world = World(seed).with_rows(seed)
  var shuffled = copy world, rng = random.new(u64(seed))
  rng.shuffle(edit shuffled.courses)
  for edit row in shuffled.courses { row.credentials.reverse() }
  expect shuffled.report() == world.report()
}
