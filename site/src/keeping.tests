// Keep, as a collector meets it. A floor can be kept without a GPU, so most of these have none.
import test_tabs { BrowserTab, css, open_tab, wait }
import ./visitor {
  answer, choose_floor, click_twice, draw, floor_name, is_golden, keep_as, kept_file, ledger,
  open_empty_floor, open_page, plain_mosaic, press, press_keys, problem, save_picture, sight,
}

with test_tabs

// The name and the settled grains of what's kept under this key.
fn kept(tab: BrowserTab, key: Str) -> (Text, Size)? {
  preview = engine.preview_of(try kept_file(tab, key))
  (preview.exhibit.title(), preview.settled)
}

fn is_asking(tab: BrowserTab) -> Bool { tab.count(css("dialog.naming")) == 1 }

test "Keep ends the tour, holds the floor still while it asks, and names it and its pictures" {
  set_time_limit(480s)
  tab = open_page()
  tab.type("Pace", "60")
  wait(300ms)
  press(tab, "ctrl+s")
  held = ledger(tab)
  expect tab.value("Name") == "My floor 1" and held[2] > 0

  // Typing replaces the offer, and none of its letters is a shortcut.
  for key in ["shift+n", "e", "o", "n", "space", "z", "o", "o"] { tab.press(key) }
  wait(1s)
  expect tab.value("Name") == "Neon zoo" and ledger(tab) == held
  press(tab, "enter")
  wait(500ms)
  expect kept(tab, "neon zoo") == ("Neon zoo", held[1]) and floor_name(tab) == "Neon zoo"
  expect not tab.is_checked("Tour") and tab.is_disabled("Undo") and ledger(tab)[0] > held[0]
  expect tab.attribute("Spring", "aria-pressed") == "true"

  tab.click("Pause")
  expect save_picture(tab).name == "Neon zoo, {ledger(tab)[1]} grains.png"
}

test "the button and each of the keys ask, and Escape keeps nothing" {
  tab = open_tab("/")
  choose_floor(tab, "Empty floor")
  way = each("button", "ctrl+s", "meta+s")
  if way == "button" { answer(tab, "Keep") } else { press(tab, way) }
  expect is_asking(tab) and tab.is_focused("Name")
  press(tab, "escape")
  expect not is_asking(tab) and floor_name(tab) == "Empty floor" and kept(tab, "my floor 1") is none
}

test "Keep drops a ring that was begun by keyboard, even if nothing is kept" {
  set_time_limit(480s)
  tab = open_empty_floor()
  tab.focus(css("canvas"))
  press_keys(tab, "r up down enter shift+right")
  for key in ["ctrl+s", "escape", "enter"] { press(tab, key) }
  expect tab.is_disabled("Undo")

  // That Enter began another ring, around the tile that's 10 east.
  press_keys(tab, "shift+left enter")
  draw(tab)
  expect tab.is_enabled("Undo") and is_golden(sight.color(tab, 20.0, 0.0))
}

test "a double click on Keep it or Cancel leaves the floor alone, unlike two clicks on the floor" {
  set_time_limit(480s)
  tab = plain_mosaic()
  for (tool, button) in [
    ("Spring", "Keep it"), ("Spring", "Cancel"), ("Wall", "Cancel"), ("Erase", "Cancel"),
  ] {
    tab.click(tool)
    answer(tab, "Keep")
    click_twice(tab, button, 250ms)
    expect tab.count(css("dialog")) == 0 and kept(tab, "my floor 1") == ("My floor 1", 1000)
    expect ledger(tab) == [1000, 1000, 0] and tab.is_visible("Springs: 1 run dry")
  }

  // The spring is still the only step.
  press(tab, "z")
  expect tab.is_disabled("Undo")

  for button in ["Pause", "Spring"] { tab.click(button) }
  for x in [0.0, 1.0] {
    sight.tap(tab, x, 0.0)
    wait(250ms)
  }

  expect tab.is_visible("Springs: 2 pouring")
}

test "it offers the floor's own name, or else the lowest free number" {
  tab = open_tab("/")
  for name in ["my floor 1", "My floor 3"] { keep_as(tab, name) }
  answer(tab, "Keep")
  expect tab.value("Name") == "My floor 3"
  tab.click("Cancel")
  choose_floor(tab, "Peacock")
  answer(tab, "Keep")
  expect tab.value("Name") == "My floor 2"
}

test "a name that's blank, too long or built in is refused with the reason" {
  tab = open_tab("/")
  tab.click("Keep")
  for (name, reason) in [
    ("   ", "A name needs at least one character that isn't a space."),
    ("x".repeat(41), "A name can have 40 characters at most."),
    ("peacock", "One of the built-in floors has that name."),
  ] {
    tab.type("Name", name)
    answer(tab, "Keep it")
    expect problem(tab) == reason and kept_file(tab, name) is none
  }
}

test "a name in use asks first, and declining leaves that floor as it was" {
  tab = open_tab("/")
  keep_as(tab, "Neon zoo")
  choose_floor(tab, "Empty floor")
  keep_as(tab, " neon ZOO ")
  expect tab.is_visible("Replace “neon ZOO”?")
  answer(tab, "Don't replace")
  expect kept(tab, "neon zoo") == ("Neon zoo", 124) and is_asking(tab)

  answer(tab, "Keep it")
  answer(tab, "Replace")
  expect kept(tab, "neon zoo") == ("neon ZOO", 0) and floor_name(tab) == "neon ZOO"
}

test "with no room, it says so and offers the file, and the floor that was there stays" {
  tab = open_tab("/")
  choose_floor(tab, "Empty floor")
  keep_as(tab, "Neon zoo")
  choose_floor(tab, "Four springs")
  tab.set_storage_full(true)
  name = each("Neon zoo", "Another")
  keep_as(tab, name)
  if name == "Neon zoo" { answer(tab, "Replace") }
  expect problem(tab) == "It wasn't kept. This browser has no room for it, or refuses to store it."

  answer(tab, "Download it as a file")
  file = tab.downloads()[0]
  expect file.name == "{name}.floor" and engine.preview_of(file.body).settled == 124
  tab.click("Cancel")
  expect kept(tab, "neon zoo") == ("Neon zoo", 0) and floor_name(tab) == "Four springs"
}

test "the file that's offered when there's no room has a name that fits, and the whole name inside" {
  (tab, name) = (open_tab("/"), "🇬🇧".repeat(32))
  tab.set_storage_full(true)
  keep_as(tab, name)
  answer(tab, "Download it as a file")
  file = tab.downloads()[0]
  expect file.name == "{"🇬🇧".repeat(29)}.floor"
  expect engine.preview_of(file.body).exhibit.title() == name
}

test "of two tabs that were offered the same name, the second asks before replacing" {
  (left, right) = (open_tab("/"), open_tab("/"))
  choose_floor(right, "Empty floor")
  for tab in [left, right] { answer(tab, "Keep") }
  for tab in [left, right] { tab.click("Keep it") }
  wait(1s)
  expect kept(left, "my floor 1") == ("My floor 1", 124)
    and right.is_visible("Replace “My floor 1”?")
}
