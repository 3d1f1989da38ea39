// No format escapes a credential's caps without the holder's say or a word in the report.
import ../report
import ./courses { CourseLog }
import ./layout { first_cycles }
import ./units { Name }
import ./worlds { World, plain, world_count }

test "hours count only in a format that's capped, listed, or named under the heading" {
  seed = each(0..world_count)
  var world = World(seed)
  for at in 0..world.courses.size {
    if (seed + at) % 4 > 0 { continue }
    world.courses[at].format = Name.of("{world.courses[at].format}s") else panic("it isn't blank")
  }

  log = CourseLog(world.courses)
  for at, found in world.statements() {
    laid = first_cycles(world.credentials[at], found.cycles.size)
    var positions = List<Size>()
    for number, credited in found.cycles.map(cycle => cycle.credits) + [found.carrying] {
      for credit in credited {
        terms = laid[if credit.basis is :carried { number - 1 } else { number }].terms
        known = (terms.caps.keys() + (terms.formats else [])).map(format => plain(format))
        if known.has(plain(log.courses[credit.course].format)) { continue }

        expect terms.formats is none
        if not terms.caps.is_empty() { positions.push(credit.course) }
      }
    }

    var strays = List<Name>()
    for position in positions.sorted() {
      format = log.courses[position].format
      if not strays.any(other => plain(other) == plain(format)) { strays.push(format) }
    }

    text = report.text([found], log, world.today)
    if strays.is_empty() {
      expect not text.contains("no cap applied")
    } else {
      expect text.lines()[3] == "  no cap applied to: {strays.join(", ")}"
    }
  }
}
