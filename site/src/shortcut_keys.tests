import test_tabs { BrowserTab, css, open_tab, role, wait }
import ./scenes { Scene }
import ./visitor {
  answer, are_same, choose_floor, floor_name, hold_key, keep_as, kept_file, ledger, let_rest_at,
  open_paused_floor, plain_mosaic, press, repeat_key, sight,
}

with test_tabs

test "keys work the panel" {
  tab = open_tab("/")
  tab.press("w")
  expect tab.is_visible("Drag to build a wall. Grains bounce off it.")
  tab.press("k")
  expect tab.is_visible("Resume")
  tab.press("c")
  expect tab.attribute("Arrows", "aria-pressed") == "true"
  tab.press("n")
  expect tab.has_text(css(".caption"), "Each pane has a spring")
}

test "no letter but K pauses or resumes" {
  (tab, is_paused) = (open_tab("/"), each(false, true))
  if is_paused { tab.press("k") }
  for letter in "abcdefghijlmnopqrstuvwxyz".chars {
    tab.press("{letter}")
    expect tab.is_visible(if is_paused { "Resume" } else { "Pause" })
  }
}

test "N goes from Empty floor to Four springs" {
  tab = open_tab("/")
  choose_floor(tab, "Empty floor")
  tab.press_in(css("canvas"), "n")
  expect floor_name(tab) == "Four springs"
}

test "each tool has its key" {
  tab = open_tab("/")
  for tool in ["Look", "Spring", "Wall", "Ring", "Paint", "Aim", "Erase"] {
    tab.press(tool[..1].lower_ascii())
    expect tab.texts(css(".tools [aria-pressed=true]")) == [tool]
  }
}

test "while the Floor menu is closed, each shortcut works once, and leaves it closed" {
  tab = open_tab("/")
  choose_floor(tab, "Empty floor")
  for tool in ["Wall", "Look", "Spring", "Ring", "Paint", "Aim", "Erase"] {
    tab.press(tool[..1].lower_ascii())
    expect tab.texts(css(".tools [aria-pressed=true]")) == [tool]
    expect tab.count(role(:option)) == 0 and tab.is_focused("Floor")
  }

  for key in ["k", "c", "n", "m", "o", "d"] {
    tab.press(key)
    expect tab.count(role(:option)) == 0 and tab.is_focused("Floor")
  }

  expect tab.is_visible("Resume") and tab.attribute("Arrows", "aria-pressed") == "true"
  expect floor_name(tab) == "Four springs"
  tab.press("?")
  expect tab.is_focused(css("dialog h2")) and tab.count(role(:option)) == 0
}

test "while the Floor menu is open, a letter finds a floor and is no shortcut" {
  tab = open_tab("/")
  if each(false, true) { tab.click("Floor") } else { tab.press_in("Floor", "down") }
  tab.press("w")
  tab.press("enter")
  expect floor_name(tab) == "Waterfall" and tab.attribute("Spring", "aria-pressed") == "true"
}

// ## Held keys

// Takes back every step, and returns how many there were.
fn undo_all(tab: BrowserTab) -> Int {
  var steps = 0
  while tab.is_enabled("Undo") {
    press(tab, "z")
    steps += 1
  }

  steps
}

// It's one step.
fn place_spring(tab: BrowserTab) {
  tab.click("Spring")
  sight.tap(tab, 0.0, 0.0)
  wait(100ms)
}

// The steps that a key makes if it's held, on a floor that has a spring.
fn steps_from_holding(tab: BrowserTab, key: Str, focus: Str) -> Int {
  place_spring(tab)
  tab.focus(focus)
  hold_key(tab, key, repeats: 3)
  tab.press("escape")
  undo_all(tab) - 1
}

// It goes through the list of shortcuts, so it will try one that's added later.
test "however long a shortcut's key is held, it's one step at most" {
  set_time_limit(960s)
  (tab, focus) = (open_paused_floor(), each(css("canvas"), "Floor"))
  keys = commands.map(command => command.keys).filter(keys => not keys.has('+'))
  expect keys.filter(key => steps_from_holding(tab, key, focus) > 1) == []
}

test "Enter or Space that's held on the floor or on a button is one step at most" {
  set_time_limit(480s)
  tab = open_paused_floor()
  for focus in [css("canvas"), "+1,000", "Start over"] {
    for key in ["enter", "space"] { expect steps_from_holding(tab, key, focus) <= 1 }
  }
}

test "a held key makes no second step, even once the floor has been worked on again" {
  set_time_limit(480s)
  tab = open_paused_floor()
  for key in ["m", "o", "n"] {
    place_spring(tab)
    tab.key_down(key)
    place_spring(tab)
    repeat_key(tab, key, 1)
    tab.key_up(key)
    expect (key, undo_all(tab)) == (key, 3)
  }
}

test "the keys that move over the floor repeat, and so does N" {
  set_time_limit(480s)
  tab = open_paused_floor()
  tab.press("a")
  tab.type("Width", "2")
  sight.tap(tab, 3.0, 0.0)
  tab.focus(css("canvas"))
  for key in ["right", "n"] {
    hold_key(tab, key, repeats: 2)
    wait(200ms)
    expect tab.is_visible(if key == "n" { Scene.all[2].title } else { "Aimed east" })
  }
}

test "a held N goes no further once Undo has brought a floor back, and a fresh press does" {
  set_time_limit(480s)
  tab = plain_mosaic()
  tab.click("Pause")
  tab.key_down("n")
  repeat_key(tab, "n", 12)
  expect floor_name(tab) == "Waterfall"

  tab.click("Undo")
  for repeats in [0, 3] {
    repeat_key(tab, "n", repeats)
    wait(200ms)
    expect floor_name(tab) == "Empty floor" and ledger(tab) == [1000, 1000, 0]
  }

  tab.key_up("n")
  press(tab, "n")
  expect floor_name(tab) == "Four springs"
}

// The floor's file holds every tile. It's kept under one name, so that two can be compared.
fn snapshot(tab: BrowserTab) -> List<u8> {
  is_kept = kept_file(tab, "snapshot") is not none
  keep_as(tab, "Snapshot")
  if is_kept { answer(tab, "Replace") }
  kept_file(tab, "snapshot") else panic("it wasn't kept")
}

test "after O is held down, one Undo brings back a mosaic that Start over can't regrow" {
  set_time_limit(480s)
  tab = plain_mosaic()
  tab.click("Wall")
  sight.drag(tab, 10.0, -30.0, 10.0, 30.0)
  tab.press("m")
  let_rest_at(tab, 2000)
  before = snapshot(tab)

  hold_key(tab, "o")
  let_rest_at(tab, 2000)
  expect not are_same(snapshot(tab), before)
  press(tab, "z")
  expect are_same(snapshot(tab), before)

  for _ in 0..3 { press(tab, "z") }
  expect ledger(tab) == [0, 0, 0] and tab.is_visible("No springs yet") and tab.is_disabled("Undo")
}

test "M pours once if it's held down, and twice if it's tapped twice" {
  set_time_limit(480s)
  tab = plain_mosaic()
  hold_key(tab, "m")
  let_rest_at(tab, 2000)
  press(tab, "z")
  expect ledger(tab) == [1000, 1000, 0]

  for _ in 0..2 { tab.press("m") }
  let_rest_at(tab, 3000)
  for grains in [2000, 1000] {
    press(tab, "z")
    let_rest_at(tab, grains)
  }
}
