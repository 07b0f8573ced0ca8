// Every way in which a click can close a dialog or a menu. These have no GPU, so the floor stands
// still, but Undo lights up at any use of a tool.
import test_tabs { BrowserTab, css, open_tab, role, wait }
import ./scenes { Scene }
import ./toolbox { Tool }
import ./visitor { answer, click_twice, keep_as }

with test_tabs

// A place in the window.
data Spot { x: F64, y: F64 }

fn middle_of(tab: BrowserTab, target: Str) -> Spot {
  box = tab.bounding_box(target)
  Spot { x: box.x + box.width / 2.0, y: box.y + box.height / 2.0 }
}

fn click_at(tab: BrowserTab, spot: Spot, is_finger: Bool) {
  top = css(if tab.count(css("dialog")) > 0 { "dialog:last-of-type" } else { "html" })
  box = tab.bounding_box(top)
  if is_finger {
    tab.finger_down(top, spot.x - box.x, spot.y - box.y)
    tab.finger_up()
  } else {
    tab.point_at(top, spot.x - box.x, spot.y - box.y)
    tab.pointer_down()
    tab.pointer_up()
  }
}

// The buttons that lead to a dialog or a menu, and what closes it. None is a click outside.
data Closing { way_in: List<Text>, closer: Text? = none }

fn closings() -> List<Closing> {
  [
    Closing { way_in: ["Help"], closer: "Close" },
    Closing { way_in: ["Help"] },
    Closing { way_in: ["Keep"], closer: "Cancel" },
    Closing { way_in: ["Keep"], closer: "Keep it" },
    Closing { way_in: ["My floors", "Open My floor 1", "Keep", "Keep it"], closer: "Replace" },
    Closing { way_in: ["My floors", "Open A", "Keep", "Keep it"], closer: "Don't replace" },
    Closing { way_in: ["My floors"], closer: "Open A" },
    Closing { way_in: ["My floors"], closer: "Close" },
    Closing { way_in: ["My floors"] },
    Closing { way_in: ["My floors", "Rename A"], closer: "Cancel" },
    Closing { way_in: ["My floors", "Rename A"], closer: "Rename it" },
    Closing { way_in: ["My floors", "Remove A"], closer: "Cancel" },
    Closing { way_in: ["My floors", "Remove A"], closer: "Remove" },
    Closing { way_in: ["Floor"] },
  ] + Scene.all.map(scene => Closing { way_in: ["Floor"], closer: role(:option, scene.title) })
}

const far_corner = Spot { x: 1200.0, y: 100.0 }

// It leaves out a tooltip, which comes and goes with the pointer.
fn shown(tab: BrowserTab) -> List<Text> {
  tooltips = tab.texts(role(:tooltip))
  tab.screen().lines().map(line => Text(line)).filter(line => not tooltips.has(line))
}

test "whatever a click closes, the second half of a double click or tap changes nothing" {
  set_time_limit(960s)
  (tab, is_finger) = (open_tab("/"), each(false, true))
  keep_as(tab, "A")
  var harmful = List<Closing>()
  for closing in closings() {
    tab.reload()
    for button in closing.way_in { answer(tab, button) }
    wait(1s)
    if closing.closer is some(closer) { tab.focus(closer) }
    spot = closing.closer.map(closer => middle_of(tab, closer)) else far_corner
    click_at(tab, spot, is_finger)
    wait(400ms)
    after_one = shown(tab)

    // No hand keeps quite still, and a finger least of all.
    click_at(tab, Spot { ..spot, x: spot.x + if is_finger { 20.0 } else { 3.0 } }, is_finger)
    wait(100ms)
    if shown(tab) != after_one { harmful.push(closing) }
  }

  expect harmful == []
}

test "no tool is used by the second half of a double click, even if that's a drag" {
  set_time_limit(240s)
  tab = open_tab("/")
  for tool in Tool.all {
    tab.click(tool.title)
    answer(tab, "Keep")
    tab.click("Cancel")
    wait(200ms)
    tab.pointer_down()
    if tool.draws { tab.point_at(css("canvas"), 100.0, 100.0) }
    tab.pointer_up()
    expect (tool, tab.is_disabled("Undo")) == (tool, true)
  }
}

test "a double click doesn't finish a ring that was begun by keyboard" {
  set_time_limit(240s)
  tab = open_tab("/")
  tab.focus(css("canvas"))
  for key in ["r", "up", "enter"] { tab.press(key) }
  answer(tab, "My floors")
  click_twice(tab, "Close", 200ms)
  expect tab.is_disabled("Undo")
}

test "a click that comes later or elsewhere works as ever, and so does a key" {
  set_time_limit(240s)
  (tab, is_finger) = (open_tab("/"), each(false, true))
  for (pause, distance) in [(600ms, 0.0), (100ms, 60.0)] {
    tab.reload()
    answer(tab, "Keep")
    spot = middle_of(tab, "Cancel")
    click_at(tab, spot, is_finger)
    wait(pause)
    click_at(tab, Spot { ..spot, y: spot.y + distance }, is_finger)
    expect tab.is_enabled("Undo")
  }

  answer(tab, "Keep")
  click_at(tab, middle_of(tab, "Cancel"), is_finger)
  tab.press_in("Help", "enter")
  expect tab.is_visible("How it works")
}
