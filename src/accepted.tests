// What the report says that a cycle accepts is what it does accept.
import json
import random
import ./courses { Course }
import ./layout { first_cycles }
import ./naming { Name }
import ./worlds { World, plain, world_count }

const subjects: List<Name> = ["ethics", "law", "tax", "art", "music"]
const formats: List<Name> = ["live", "web", "video", "tape"]

// Returns the names after that label, if one of the lines has it.
fn names_after(label: Str, lines: [Text]) -> List<Text>? {
  line = try lines.first_where(line => line.starts_with(label))
  line.trim_prefix(label).split(',').map(name => Text(name.trim()))
}

// A reader takes it that all count, unless there's a line that names some.
fn seems_accepted(name: Name, label: Str, lines: [Text]) -> Bool {
  listed = names_after(label, lines) else return true
  listed.any(other => plain(other) == name)
}

test "a course fills a need in any subject exactly if the report allows its subject and format" {
  set_time_limit(120s)
  seed = each(0..world_count)
  var rng = random.new(u64(seed))
  for world in World(seed).each_alone() {
    history = world.statements()[0].cycles
    number = history.find_where(cycle => not cycle.needs.is_empty()) else continue
    (cycle, lines) = (history[number], world.cycle_lines()[number])
    if cycle.needs.all(need => need.subject is not none) { continue }
    if lines.any(line => line.starts_with("check again")) { continue }

    for _ in 0..3 {
      (subject, format) = (subjects[rng.below(subjects.size)], formats[rng.below(formats.size)])
      if cycle.room.any(cap => plain(cap.format) == format and cap.hours == 0) { continue }

      date = max(world.today, cycle.period.first_day)
      taken = Course { date, title: "new", hours: 0.01, format, subjects: [subject] }
      courses = world.courses.filter(course => course.date <= world.today) + [taken]
      after = World { ..world, courses, today: date }.statements()[0].cycles[number]
      has_counted = after.needs.sum(need => need.hours) < cycle.needs.sum(need => need.hours)
      expect has_counted
        == (seems_accepted(subject, "subjects accepted: ", lines)
          and seems_accepted(format, "formats accepted: ", lines))
    }
  }
}

// Returns the plain line that a list calls for, if there's a list.
fn due_lines(label: Str, listed: List<Name>?, limited: List<Name>) -> List<Text> {
  names = listed else return []
  keys = Set.of((names + limited).map(name => plain(name))).keys().sorted()
  ["{label}: {keys.join(", ")}"]
}

test "just the cycles with needs and lists name all that they accept, once each and in order" {
  for world in World(each(0..world_count)).each_alone() {
    history = world.statements()[0].cycles
    laid = first_cycles(world.credentials[0], history.size)
    spellings = json.encode(world.credentials).split('"').map(word => Text(word.trim()))
    for number, lines in world.cycle_lines() {
      shown = lines.filter(line => line.contains(" accepted: "))
      at = lines.find_where(line => line.starts_with("needs ")) else {
        expect shown == []
        continue
      }

      terms = laid[number].terms
      due = due_lines("subjects accepted", terms.subjects, terms.minimums.keys())
        + due_lines("formats accepted", terms.formats, terms.caps.keys())
      expect shown.map(line => plain(line).words().list().join(" ").replace(" ,", ",")) == due
      expect lines[at + 1..].first_items(due.size) == shown
      for label in ["subjects accepted: ", "formats accepted: "] {
        expect (names_after(label, lines) else []).all(name => spellings.has(name))
      }

      if history[number].needs.any(need => need.subject is none) {
        rest = if terms.subjects is none { "in any subject" } else { "in any accepted subject" }
        expect lines[at].ends_with(rest)
      }
    }
  }
}
