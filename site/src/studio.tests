// Undo, as a collector meets it.
import test_tabs { BrowserTab, becomes_true, role, wait }
import ./toolbox { Tool }
import ./visitor {
  Sight, choose_floor, click_twice, draw, floor_name, hold_key, is_dark, is_golden, ledger,
  let_rest_at, open_page, open_paused_floor, plain_mosaic, pour_2000_at, press, sight,
}

with test_tabs

// It takes several frames, and leaves the pointer down.
fn drag_through_middle(tab: BrowserTab) {
  sight.point(tab, -30.0, 0.0)
  tab.pointer_down()
  for x in [-10.0, 10.0, 30.0] {
    sight.point(tab, x, 0.0)
    wait(100ms)
  }
}

test "the button and each of the keys take back a step" {
  set_time_limit(480s)
  tab = pour_2000_at(0.0)
  tab.click("Erase")
  drag_through_middle(tab)
  tab.pointer_up()
  expect tab.is_visible("No springs yet")
  tab.click("Undo")
  wait(200ms)
  expect tab.is_visible("Springs: 1 run dry")

  tab.click("Start over")
  let_rest_at(tab, 2000)
  for (key, grains) in [("z", 2000), ("ctrl+z", 1000), ("meta+z", 0)] {
    press(tab, key)
    expect ledger(tab) == [grains, grains, 0] and tab.is_disabled("Undo") == (grains == 0)
  }
}

test "a double click on a top-up is two steps, and one on Undo takes both back" {
  set_time_limit(480s)
  tab = plain_mosaic()
  click_twice(tab, "+1,000", 250ms)
  let_rest_at(tab, 3000)
  click_twice(tab, "Undo", 250ms)
  expect ledger(tab) == [1000, 1000, 0]
}

test "after N twelve times, one Undo brings the work back, shown whole, and ends the tour" {
  set_time_limit(480s)
  tab = pour_2000_at(55.0)
  tab.click("Zoom in")
  tab.press("n")
  expect floor_name(tab) == "Four springs"
  for _ in 0..11 { tab.press("n") }
  tab.click("Tour")
  press(tab, "z")
  expect floor_name(tab) == "Empty floor" and ledger(tab) == [2000, 2000, 0]
  expect not tab.is_checked("Tour") and tab.value("Pace") == "100"

  // The disc reaches 80 tiles east, so the view is centered 10 east, and is that much wider.
  draw(tab)
  wider = Sight.reaching(70)
  expect not is_dark(wider.color(tab, 68.0, 0.0)) and is_dark(wider.color(tab, 73.0, 0.0))

  // N goes on from the floor that comes back, even if no frame has shown it yet.
  for key in ["n", "n", "z", "n"] { tab.press(key) }
  wait(200ms)
  expect floor_name(tab) == "Four springs" and tab.is_visible("Springs: 4 pouring")
}

test "work that was left by the menu or the tour comes back" {
  set_time_limit(480s)
  tab = pour_2000_at(0.0)
  for key in ["z", "ctrl+z"] {
    choose_floor(tab, "Peacock")
    press(tab, key)
    expect floor_name(tab) == "Empty floor" and ledger(tab) == [2000, 2000, 0]
    expect not tab.is_visible(role(:option, "Peacock"))
  }

  tab.set_frame_rate(2)
  tab.click("Tour")
  expect becomes_true(14s, () => floor_name(tab) == "Four springs")
  tab.click("Undo")
  wait(1s)
  expect floor_name(tab) == "Empty floor" and ledger(tab) == [2000, 2000, 0]
}

test "with nothing to undo, the keys leave the tour on" {
  set_time_limit(480s)
  tab = open_page()
  press(tab, "z")
  expect tab.is_disabled("Undo") and tab.is_checked("Tour")
}

test "of a spring and eleven walls, the last ten are undone, and it's still paused" {
  set_time_limit(480s)
  tab = open_paused_floor()
  sight.tap(tab, 0.0, 0.0)
  tab.click("Wall")
  columns = List.filled_by(11, k => F64(k * 8 - 40))
  for x in columns { sight.drag(tab, x, 20.0, x, 40.0) }
  for _ in 0..11 { tab.press("z") }
  draw(tab)
  expect columns.filter(x => is_golden(sight.color(tab, x, 30.0))) == [-40.0]
  expect tab.is_visible("Springs: 1 pouring") and ledger(tab) == [0, 0, 0]
  expect tab.is_disabled("Undo") and tab.is_visible("Resume")
}

test "each use of a tool is one step, by pointer or by keyboard" {
  set_time_limit(480s)
  tab = open_paused_floor()
  for tool in Tool.all.filter(tool => tool.draws) {
    tab.click(tool.title)
    for _ in 0..2 {
      drag_through_middle(tab)
      tab.pointer_up()
    }

    for _ in 0..2 {
      for key in ["up", "enter", "shift+left", "enter"] { tab.press(key) }
    }

    for left in reverse 0..4 {
      tab.click("Undo")
      wait(200ms)
      expect tab.is_disabled("Undo") == (left == 0)
    }
  }

  // The keys still work, though the button that had the focus is disabled.
  tab.press("k")
  expect tab.is_visible("Pause")
}

test "Undo drops a stroke or a ring in progress, and the rest of the drag does nothing" {
  set_time_limit(480s)
  (tab, tool) = (open_paused_floor(), each("Wall", "Ring"))
  tab.click("Wall")
  for y in [-20.0, -40.0] { sight.drag(tab, -5.0, y, 5.0, y) }
  tab.click(tool)
  drag_through_middle(tab)
  tab.press("z")
  sight.point(tab, 30.0, 30.0)
  tab.pointer_up()
  draw(tab)
  for y in [0.0, 15.0, 30.0] { expect is_dark(sight.color(tab, 30.0, y)) }

  // A wall is a step from its first tile, whereas a ring isn't one until it's built.
  expect is_golden(sight.color(tab, 0.0, -20.0))
  expect is_golden(sight.color(tab, 0.0, -40.0)) == (tool == "Wall")
}

test "Undo leaves the view, the tool and the coloring, and a held key takes back one step" {
  set_time_limit(480s)
  tab = open_paused_floor()
  sight.drag(tab, 0.0, 0.0, 0.0, 30.0)
  tab.click("Lace")
  tab.click("Wall")
  for y in [-20.0, -40.0] { sight.drag(tab, -5.0, y, 5.0, y) }
  hold_key(tab, "z", repeats: 1)
  wait(1s)
  draw(tab)
  expect is_golden(sight.color(tab, 0.0, -20.0)) and is_dark(sight.color(tab, 0.0, -40.0))
  for button in ["Lace", "Wall"] { expect tab.attribute(button, "aria-pressed") == "true" }
}

test "a spring that's undone gives back its glaze, unless one has been chosen since" {
  set_time_limit(480s)
  tab = open_paused_floor()
  for x in [0.0, 9.0] { sight.tap(tab, x, 0.0) }
  press(tab, "z")
  expect tab.attribute("Amethyst", "aria-pressed") == "true"
  tab.click("Madder")
  press(tab, "z")
  expect tab.attribute(role(:button, "Madder"), "aria-pressed") == "true"
    and tab.is_visible("No springs yet")
}
