// No format escapes a credential's caps without the holder's say or a word in the report.
import ../report
import ./courses { CourseLog }
import ./units { Name }
import ./worlds { World, world_count }

fn plain(name: Str) -> Text { name.trim().lower_ascii() }

test "hours count only in a format that's capped, listed, or named under the heading" {
  seed = each(0..world_count)
  var world = World(seed)
  for at in 0..world.courses.size {
    if (seed + at) % 4 > 0 { continue }
    world.courses[at].format = Name.of("{world.courses[at].format}s") else panic("it isn't blank")
  }

  log = CourseLog(world.courses)
  for at, found in world.statements() {
    credential = world.credentials[at]
    known = (credential.caps.keys() + (credential.formats else [])).map(format => plain(format))
    credited = found.cycles.flat_map(cycle => cycle.credits) + found.carrying
    var strays = List<Name>()
    for position, course in log.courses {
      is_new = not (known + strays.map(format => plain(format))).has(plain(course.format))
      if is_new and credited.any(credit => credit.course == position) { strays.push(course.format) }
    }

    if credential.formats is not none { expect strays == [] }

    text = report.text([found], log, world.today)
    if strays.is_empty() or credential.caps.is_empty() {
      expect not text.contains("no cap applied")
    } else {
      expect text.lines()[3] == "  no cap applied to: {strays.join(", ")}"
    }
  }
}
