fn keys(texts: [Str]) -> List<Text> { texts.map(text => Name.of(text).key()) }

test "a name has 1 to 40 characters, once it's trimmed" {
  expect Name.of(" neon ZOO \u{a0}").text == "neon ZOO"
  expect Name.of(each("", "   ", "\u{3000}")) fails :blank

  character = each("x", "é", "e\u{301}", "🌻", "👩‍👩‍👧‍👦")
  expect Name.of("  {character.repeat(40)} ").text == character.repeat(40)
  expect Name.of(character.repeat(41)) fails :too_long
}

test "the built-in names are refused, in any case" {
  title = Scene.all[each(0..10)].title
  expect Name.of(each(title, title.lower_ascii(), " {title.upper_ascii()} ")) fails :built_in
  expect Name.of("{title} 2") succeeds
}

test "names that differ only in case are the same, in any alphabet" {
  expect keys(["Neon zoo", "Éclair", "Мозаика"]) == keys([" neon ZOO ", "éCLAIR", "МОЗАИКА"])
  expect keys(["Éclair"]) != keys(["Eclair"])
}

test "the order is alphabetical, whatever the case and the accents" {
  expect ["Zebra", "Neon zoo", "Éclair", "halfway", "ember"].sorted_by(text => alphabetical(text))
    == ["Éclair", "ember", "halfway", "Neon zoo", "Zebra"]
  expect alphabetical(each("Øresund", "Łódź", "Đakovo", "Ærø")) > alphabetical("Zebra")
}

test "a new floor is offered the lowest free number" {
  expect first_unused([]).text == "My floor 1"
  expect first_unused(keys(["MY FLOOR 1", "My floor 3", "my floor 2", "My floor 5"])).text
    == "My floor 4"
}

test "a name in use gets the lowest free number from 2" {
  zoo = Name.of("Neon zoo")
  expect zoo.made_unique(keys(["Neon zoo 2"])).text == "Neon zoo"
  expect zoo.made_unique(keys(["NEON ZOO", "Neon zoo 3"])).text == "Neon zoo 2"
  expect zoo.made_unique(keys(["Neon zoo", "neon zoo 2"])).text == "Neon zoo 3"
}

test "a long name is shortened to fit its number" {
  var taken = List<Text>(), last = ""
  for _ in 0..10 {
    name = Name.of("{"🌻".repeat(36)} abc").made_unique(taken)
    if taken.size == 1 { expect name.text == "{"🌻".repeat(36)} a 2" }
    taken.push(name.key())
    last = name.text
  }

  expect last == "{"🌻".repeat(36)} 10"
}

test "a letter with a thousand marks still leaves a name that can be numbered" {
  expect Name.of("e" + "\u{301}".repeat(1280)) fails :too_long
  heavy = Name.of("e" + "\u{301}".repeat(1279))
  expect heavy.made_unique([heavy.key()]).text == "2"
}

test "whatever is typed, a numbered name is one that could have been typed" (typed: Text) {
  name = Name.of(typed) catch _ { return }
  unique = name.made_unique([name.key()])
  expect Name.of(unique.text) == unique and unique.key() != name.key()
  expect unique.text.ends_with(" 2") or (name.text.ends_with(" 2") and unique.text.ends_with(" 3"))
}

test "a long name that would be shortened back to itself goes on to the next number" {
  name = Name.of("{"a".repeat(37)} 2")
  expect name.made_unique([name.key()]).text == "{"a".repeat(37)} 3"
}
