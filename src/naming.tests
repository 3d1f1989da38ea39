// Which names match.
import random
import ./courses { Course, CourseLog, RepeatedCourse }
import ./samples { course, replayed, yearly }
import ./units { Hours }
import ./worlds { World, world_count }

// The claims match names by `key` too, so they couldn't catch a mistake in it.
test "names match whatever their case and spacing, but must be spelled the same" {
  expect key(each("éthique", " ÉTHIQUE", "Éthique\t", "e\u{301}thique")) == key("éthique")
  expect key(each("on-line", "on line", "onlin", "online 2", "ónline")) != key("online")
  expect key("on line") != key("on-line")
}

expect first_repeat(["Law", "ethics"]) is none
expect first_repeat(["Law", "ethics", " LAW"]) == " LAW"

expect distinct(["tax", "Ethics", "TAX", "audit", "ethics"]) == ["tax", "Ethics", "audit"]
expect NameSet(["Law", "tax"]).has(" LAW") and not NameSet(["Law", "tax"]).has("laws")

expect alphabetical(["tax", "Ethics", "Économie", "TAX", "audit", "ethics"])
  == ["audit", "Économie", "Ethics", "tax"]

// A name that's pasted from a web page or a certificate often has characters that can't be seen,
// or that look like others.
const spaces: List<Text> = [" ", "  ", "\t", "\n", "\u{a0}", "\u{2009}", "\u{202f}", "\u{3000}"]
const hyphens: List<Text> = ["-", "\u{2010}", "\u{2011}", "\u{2013}"]
const single_marks: List<Text> = ["'", "‘", "’", "‚", "‛", "ʼ"]
const double_marks: List<Text> = ["\"", "“", "”", "„", "\u{201f}"]
const unseen: List<Text> = ["", "", "", "\u{ad}", "\u{200b}", "\u{200e}", "\u{2060}", "\u{feff}"]

// The drawn names are single words, so this gives each a space, a hyphen and both kinds of mark.
fn typed(name: Name) -> Name {
  Name.of("{name.trim()}'s \"self-study\"") else panic("it isn't blank")
}

// Returns a spelling that a reader would take for the typed one.
fn pasted(edit rng: random.Rng, name: Name) -> Name {
  var spelling = copy unseen[rng.below(unseen.size)]
  for character in typed(name).chars {
    spelling.add(match character {
      ' ' => spaces[rng.below(spaces.size)]
      '-' => hyphens[rng.below(hyphens.size)]
      '\'' => single_marks[rng.below(single_marks.size)]
      '"' => double_marks[rng.below(double_marks.size)]
      else => "{character}"
    })

    spelling.add(unseen[rng.below(unseen.size)])
  }

  Name.of(spelling) else panic("it isn't blank")
}

fn typed_limits(limits: Map<Name, Hours>) -> Map<Name, Hours> {
  Map.of_pairs(limits.map((name, hours) => (typed(name), hours)))
}

fn typed_list(names: List<Name>?) -> List<Name>? { names.map(listed => listed.map(typed)) }

// Returns the world with its requirements typed, and the names in its log spelled by `spell`.
fn World.spelled(self, spell: fn(Name) -> Name) -> World {
  var world = copy self
  for edit credential in world.credentials {
    credential.name = typed(credential.name)
    credential.minimums = typed_limits(credential.minimums)
    credential.caps = typed_limits(credential.caps)
    credential.subjects = typed_list(credential.subjects)
    credential.formats = typed_list(credential.formats)
    for edit change in credential.changes {
      change.minimums = change.minimums.map(typed_limits)
      change.caps = change.caps.map(typed_limits)
      change.subjects = change.subjects.map(typed_list)
      change.formats = change.formats.map(typed_list)
    }

    for edit exception in credential.exceptions {
      exception.minimums = exception.minimums.map(typed_limits)
      exception.caps = exception.caps.map(typed_limits)
      exception.subjects = exception.subjects.map(typed_list)
      exception.formats = exception.formats.map(typed_list)
    }
  }

  for edit taken in world.courses {
    taken.title = spell(taken.title)
    taken.format = spell(taken.format)
    taken.subjects = taken.subjects.map(spell)
    taken.credentials = taken.credentials.map(spell)
  }

  world
}

test "two logs that read the same get the same statements" {
  seed = each(0..world_count)
  var rng = random.new(u64(seed))
  world = World(seed)
  expect world.spelled(name => pasted(edit rng, name)).statements()
    == world.spelled(typed).statements()
}

test "two titles are one course exactly if their marks are both single, both double or both missing" {
  kinds: List<List<Text>> = [single_marks, double_marks, [""]]
  (one, other) = (each(0..kinds.size), each(0..kinds.size))
  rows = [one, other].map(kind => {
    mark = kinds[kind][each(0..kinds[kind].size)]
    Course { ..course("2020-03-01", 1), title: Name("Auditor{mark}s duties") }
  })

  if one == other {
    expect CourseLog(rows) fails RepeatedCourse { .. }
  } else {
    expect CourseLog(rows).courses.size == 2
  }
}

test "a name that reads as blank is refused" {
  expect Name.of(unseen[each(0..unseen.size)] + spaces[each(0..spaces.size)]) is none
}

test "a cap binds a format that was pasted with a no-break space" {
  credential = yearly(10, caps: [("self study", 4)])
  taken = [course("2020-05-01", 10, "", "self\u{a0}study")]
  expect replayed(credential, taken, "2021-06-01").standing == :lapsed
}
