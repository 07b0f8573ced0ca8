// The names of the files that a collector downloads.
import unicode

// A disk allows 255, and a browser says nothing if it can't save a file. Chromium needs room to add
// ".crdownload" while it's saving, and " (100)" if the name is in use.
const most_bytes = 238

pub type FileName = Text where it.size <= most_bytes

const stand_in = "Floor"

// The title is shortened between whole characters. A browser drops the dots that a name begins
// with, and the ending's dot too if there's nothing else before it.
pub fn fitted(title: Str, ending: Str) -> FileName {
  require stand_in.size + ending.size <= most_bytes
  claim result.ends_with(ending) and result.size <= most_bytes

  stem = title[..unicode.grapheme_start(title, most_bytes - ending.size)]
  (if stem.bytes.all(byte => byte == '.') { stand_in } else { stem }) + ending
}

test "a file's name has as many of the title's characters as fit, and then its ending" (
  picks: List<u8>,
) {
  alphabet = ["a", "花", "श्री", "🇬🇧", "e\u{301}", "👩‍👩‍👧‍👦"]
  ending = each(".floor", ", 143221 grains.png")
  characters = List.filled_by(40, k => alphabet[(picks.get(k) else u8(k)) % alphabet.size])
  var count = characters.size
  while characters[..count].join("").size + ending.size > 238 { count -= 1 }
  expect fitted(characters.join(""), ending) == characters[..count].join("") + ending
}

test "a title that leaves nothing to call the file by gets a stand-in" {
  expect fitted(each("...", "e" + "\u{301}".repeat(116)), ".floor") == "Floor.floor"
  expect fitted("e" + "\u{301}".repeat(115), ".floor").size == 237
}
