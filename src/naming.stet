// Names, and which of them mean the same.
import unicode

// The name of a credential, a course, a subject or a format, as it was typed.
pub type Name = Text where not is_blank(it), "can't be blank"

fn is_blank(text: Str) -> Bool {
  text.chars.all(character => character.is_space() or unicode.is_default_ignorable(character))
}

// Two names mean the same thing if their keys are equal, so "Ethics " is "ethics". The key leaves
// out what a reader can't tell apart, since a format that misses its cap would count without limit.
pub fn key(name: Str) -> Text {
  var seen = ""
  for character in name.chars {
    if unicode.is_default_ignorable(character) { continue }
    seen.push_char(plain_form(character))
  }

  unicode.name_key(unicode.words(seen).join(" "))
}

// Word processors and spreadsheets swap these for one another as they're typed.
fn plain_form(character: Char) -> Char {
  match character {
    '\u{2018}'..='\u{201b}' | '\u{2bc}' => '\''
    '\u{201c}'..='\u{201f}' => '"'
    else => if unicode.category(character) is :dash_punctuation { '-' } else { character }
  }
}

// One of the names means the same as `name`.
pub spec fn names(listed: [Name], name: Name) -> Bool {
  any other in listed { key(other) == key(name) }
}

pub fn includes(listed: [Name], name: Str) -> Bool { listed.any(other => key(other) == key(name)) }

pub fn without(earlier: [Name], current: [Name]) -> List<Name> {
  claim every name: Name {
    names(result, name) == (names(earlier, name) and not names(current, name))
  }

  keys = Set.of(current.map(name => key(name)))
  earlier.filter(name => not keys.has(key(name)))
}

// Returns the first name that means the same as an earlier one.
pub fn first_repeat(names: [Name]) -> Name? {
  var seen = Set<Text>()
  for name in names {
    if not seen.add(key(name)) { return name }
  }

  none
}

// Returns the names in alphabetical order, whatever their case and accents. Of those that mean the
// same, only the first is kept.
pub fn alphabetical(names: [Name]) -> List<Name> {
  var by_order = Map<(Text, Text), Name>()
  for name in names {
    meaning = key(name)
    _ = by_order.get_or_insert((without_accents(meaning), meaning), name)
  }

  by_order.entry_list().sorted_by(entry => entry.key).map(entry => entry.value)
}

fn without_accents(text: Str) -> Text {
  var letters = ""
  for character in unicode.nfd(text).chars {
    if unicode.category(character) is not :nonspacing_mark { letters.push_char(character) }
  }

  letters
}

// The claims match names by `key` too, so they couldn't catch a mistake in it.
test "names match whatever their case and spacing, but must be spelled the same" {
  expect key(each("éthique", " ÉTHIQUE", "Éthique\t", "e\u{301}thique")) == key("éthique")
  expect key(each("on-line", "on line", "onlin", "online 2", "ónline")) != key("online")
  expect key("on line") != key("on-line")
}

expect first_repeat(["Law", "ethics"]) is none
expect first_repeat(["Law", "ethics", " LAW"]) == " LAW"

expect alphabetical(["tax", "Ethics", "Économie", "TAX", "audit", "ethics"])
  == ["audit", "Économie", "Ethics", "tax"]
