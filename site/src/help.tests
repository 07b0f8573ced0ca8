// Held keys. These go through the list of shortcuts, so they'll try one that's added later.
import test_tabs { BrowserTab, css, wait }
import ./scenes { Scene }
import ./visitor {
  floor_name, hold_key, ledger, open_paused_floor, plain_mosaic, press, repeat_key, sight,
}

with test_tabs

// Takes back every step, and returns how many there were.
fn undo_all(tab: BrowserTab) -> Int {
  var steps = 0
  while tab.is_enabled("Undo") {
    press(tab, "z")
    steps += 1
  }

  steps
}

// It's one step.
fn place_spring(tab: BrowserTab) {
  tab.click("Spring")
  sight.tap(tab, 0.0, 0.0)
  wait(100ms)
}

// The steps that a key makes if it's held, on a floor that has a spring.
fn steps_from_holding(tab: BrowserTab, key: Str, focus: Str) -> Int {
  place_spring(tab)
  tab.focus(focus)
  hold_key(tab, key, repeats: 3)
  tab.press("escape")
  undo_all(tab) - 1
}

test "however long a shortcut's key is held, it's one step at most" {
  set_time_limit(960s)
  (tab, focus) = (open_paused_floor(), each(css("canvas"), "Floor"))
  keys = commands.map(command => command.keys).filter(keys => not keys.has('+'))
  expect keys.filter(key => steps_from_holding(tab, key, focus) > 1) == []
}

test "Enter or Space that's held on the floor or on a button is one step at most" {
  set_time_limit(480s)
  tab = open_paused_floor()
  for focus in [css("canvas"), "+1,000", "Start over"] {
    for key in ["enter", "space"] { expect steps_from_holding(tab, key, focus) <= 1 }
  }
}

test "a held key makes no second step, even once the floor has been worked on again" {
  set_time_limit(480s)
  tab = open_paused_floor()
  for key in ["m", "o", "n"] {
    place_spring(tab)
    tab.key_down(key)
    place_spring(tab)
    repeat_key(tab, key, 1)
    tab.key_up(key)
    expect (key, undo_all(tab)) == (key, 3)
  }
}

test "the keys that move over the floor repeat, and so does N" {
  set_time_limit(480s)
  tab = open_paused_floor()
  tab.press("a")
  tab.type("Width", "2")
  sight.tap(tab, 3.0, 0.0)
  tab.focus(css("canvas"))
  for key in ["right", "n"] {
    hold_key(tab, key, repeats: 2)
    wait(200ms)
    expect tab.is_visible(if key == "n" { Scene.all[2].title } else { "Aimed east" })
  }
}

test "a held N goes no further once Undo has brought a floor back, and a fresh press does" {
  set_time_limit(480s)
  tab = plain_mosaic()
  tab.click("Pause")
  tab.key_down("n")
  repeat_key(tab, "n", 12)
  expect floor_name(tab) == "Waterfall"

  tab.click("Undo")
  for repeats in [0, 3] {
    repeat_key(tab, "n", repeats)
    wait(200ms)
    expect floor_name(tab) == "Empty floor" and ledger(tab) == [1000, 1000, 0]
  }

  tab.key_up("n")
  press(tab, "n")
  expect floor_name(tab) == "Four springs"
}
