// The names that a collector gives to floors.
import unicode
import ./scenes { Scene }

const most_characters = 40

// A letter can carry any number of marks, so the bytes need a limit too. No emoji comes near it.
const most_bytes = 64 * most_characters

pub type Name { pub readonly text: Text }

pub table Objection | reason: Str {
  blank             | "A name needs at least one character that isn't a space."
  too_long          | "A name can have 40 characters at most."
  built_in          | "One of the built-in floors has that name."
}

pub fn Name.of(typed: Str) -> Name fails Objection {
  spec trimmed = unicode.trim(typed)
  claim if succeeds { result.text == trimmed }
  claim succeeds
    == (not trimmed.is_empty()
      and fits(trimmed)
      and every scene: Scene { unicode.name_key(scene.title) != unicode.name_key(trimmed) })

  text = unicode.trim(typed)
  if text.is_empty() { fail :blank }
  if not fits(text) { fail :too_long }
  if Scene.all.any(scene => are_same(scene.title, text)) { fail :built_in }
  Name { text }
}

fn fits(text: Str) -> Bool {
  text.size <= most_bytes and unicode.grapheme_count(text) <= most_characters
}

// Names that differ only in case have the same key.
pub fn Name.key(self) -> Text { unicode.name_key(@text) }

pub fn are_same(a: Str, b: Str) -> Bool { unicode.name_key(a) == unicode.name_key(b) }

// What to sort by. An accent is left out, or É would come after Z.
pub fn alphabetical(text: Str) -> Text {
  var letters = ""
  for letter in unicode.nfd(unicode.name_key(text)).chars {
    if unicode.mark_category(letter) is none { letters.push_char(letter) }
  }

  letters
}

// `taken` has the keys of the names that are in use.
pub fn first_unused(taken: [Text]) -> Name {
  claim not taken.has(result.key())

  numbered("My floor", 1, taken)
}

pub fn Name.made_unique(self, taken: [Text]) -> Name {
  claim not taken.has(result.key())
  claim if not taken.has(@key()) { result == self }

  if taken.has(@key()) { numbered(@text, 2, taken) } else { self }
}

// It takes the lowest number that's free, from `first` up.
fn numbered(stem: Str, first: Int, taken: [Text]) -> Name {
  claim not taken.has(result.key())

  var number = first
  loop {
    name = with_number(stem, number)
    if not taken.has(name.key()) { return name }
    number += 1
  }
}

fn with_number(stem: Str, number: Int) -> Name {
  for length in reverse 1..=most_characters {
    text = "{unicode.trim(unicode.first_graphemes(stem, length))} {number}"
    if fits(text) { return Name { text } }
  }

  Name { text: "{number}" }
}
