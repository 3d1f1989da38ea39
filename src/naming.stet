// Names, and which of them mean the same.
import unicode

// The name of a credential, a course, a subject or a format, as it was typed.
pub type Name = Text where not is_blank(it), "can't be blank"

fn is_blank(text: Str) -> Bool {
  text.chars.all(character => character.is_space() or unicode.is_default_ignorable(character))
}

// Two names mean the same thing if their keys are equal, so "Ethics " is "ethics". The key leaves
// out what a reader can't tell apart, since a format that misses its cap would count without limit.
pub fn key(name: Str) -> Text {
  var seen = ""
  for character in name.chars {
    if unicode.is_default_ignorable(character) { continue }
    seen.push_char(plain_form(character))
  }

  unicode.name_key(unicode.words(seen).join(" "))
}

// Word processors and spreadsheets swap these for one another as they're typed.
fn plain_form(character: Char) -> Char {
  match character {
    '\u{2018}'..='\u{201b}' | '\u{2bc}' => '\''
    '\u{201c}'..='\u{201f}' => '"'
    else => if unicode.category(character) is :dash_punctuation { '-' } else { character }
  }
}

// One of the names means the same as `name`.
pub spec fn names(listed: [Name], name: Name) -> Bool {
  any other in listed { key(other) == key(name) }
}

// The same test, for code that runs. A NameSet is quicker if there are many names to look for.
pub fn includes(listed: [Name], name: Str) -> Bool { listed.any(other => key(other) == key(name)) }

// Names that are matched once, and can then be looked up under any spelling.
pub type NameSet { keys: Set<Text> }

pub fn NameSet.new(listed: [Name]) -> NameSet {
  NameSet { keys: Set.of(listed.map(name => key(name))) }
}

pub fn NameSet.has(self, name: Str) -> Bool { @keys.has(key(name)) }

// Returns the earlier names that match none of the current ones.
pub fn without(earlier: [Name], current: [Name]) -> List<Name> {
  claim every name: Name {
    names(result, name) == (names(earlier, name) and not names(current, name))
  }

  kept = NameSet(current)
  earlier.filter(name => not kept.has(name))
}

// Returns the first name that means the same as an earlier one.
pub fn first_repeat(listed: [Name]) -> Name? {
  var seen = Set<Text>()
  for name in listed {
    if not seen.add(key(name)) { return name }
  }

  none
}

// Returns the first spelling of each name, in order.
pub fn distinct(listed: [Name]) -> List<Name> { first_spellings(listed).values() }

// The same, in alphabetical order, whatever their case and accents.
pub fn alphabetical(listed: [Name]) -> List<Name> {
  // Each place in the order is worked out once, and not at every comparison.
  var placed =
    first_spellings(listed).map((meaning, name) => (without_accents(meaning), meaning, name))
  placed.sort()
  placed.map(entry => entry.2)
}

// Returns the first of the names that has each key.
fn first_spellings(listed: [Name]) -> Map<Text, Name> {
  var found = Map<Text, Name>()
  for name in listed { _ = found.get_or_insert_by(key(name), () => name) }
  found
}

fn without_accents(text: Str) -> Text {
  var letters = ""
  for character in unicode.nfd(text).chars {
    if unicode.category(character) is not :nonspacing_mark { letters.push_char(character) }
  }

  letters
}
