import test_tabs { BrowserTab, becomes_true, css, wait }
import ./glaze { Glaze }
import ./grid { floor_grid }
import ./scenes { Scene, middle }
import ./toolbox { Tool }
import ./visitor {
  Sight, card_at, choose_floor, draw, is_dark, is_golden, is_near, keep_as, ledger, let_rest_at,
  open_empty_floor, open_kept, open_page, plain_mosaic, pour_1000, press_keys, sight,
}

with test_tabs

fn let_finish(tab: BrowserTab, springs: Str) {
  expect becomes_true(5s, () => tab.texts(css(".ledger p")) == [springs] and ledger(tab)[2] == 0)
}

test "a touch places a spring, which pours its measure into a disc of its glaze" {
  set_time_limit(480s)
  tab = open_empty_floor()
  tab.click("Madder")
  tab.click("1,000")
  sight.tap(tab, 20.0, -10.0)
  let_finish(tab, "Springs: 1 run dry")
  expect ledger(tab) == [1000, 1000, 0]

  // A thousand tiles make a disc with a radius of 18.
  draw(tab)
  for (x, y) in [(36.0, -10.0), (4.0, -10.0), (20.0, 6.0), (20.0, -26.0)] {
    color = sight.color(tab, x, y)
    expect color.r > 70 and color.r > color.b + 25
  }

  expect sight.color(tab, 41.0, -10.0).r < 80 and sight.color(tab, 20.0, 11.0).r < 80
  tab.click("+1")
  wait(500ms)
  expect ledger(tab) == [1001, 1001, 0]
}

test "a spring fills a ring and stops, and goes on when the ring is breached" {
  set_time_limit(480s)
  tab = open_empty_floor()
  tab.click("Ring")
  sight.point(tab, 0.0, 0.0)
  tab.pointer_down()
  sight.point(tab, 30.0, 0.0)
  draw(tab)

  // It's only an outline until the pointer lifts.
  expect sight.color(tab, 0.0, -31.0).b > 150 and is_dark(sight.color(tab, 0.0, -30.0))
  sight.point(tab, 6.0, 0.0)
  tab.pointer_up()
  tab.click("Spring")
  tab.click("1,000")
  sight.tap(tab, 0.0, 0.0)
  let_finish(tab, "Springs: 1 out of room")

  // The wall is two tiles wide, so it leaves those that are less than 5 from the center.
  expect ledger(tab) == [69, 69, 0]
  draw(tab)
  expect is_golden(sight.color(tab, 0.0, -6.0)) and is_dark(sight.color(tab, 0.0, -12.0))

  tab.click("Erase")
  sight.tap(tab, 8.0, 0.0)
  let_finish(tab, "Springs: 1 run dry")
  expect ledger(tab) == [1000, 1000, 0]
}

test "a drag builds a wall or paints a band, and the eraser takes both away" {
  set_time_limit(480s)
  tab = open_empty_floor()
  tab.click("Wall")
  sight.drag(tab, -40.0, -30.0, 40.0, -30.0)
  tab.click("Paint")
  tab.click("Shuttle")
  sight.drag(tab, -40.0, 30.0, 40.0, 30.0)
  draw(tab)
  expect is_golden(sight.color(tab, 10.0, -30.0)) and is_dark(sight.color(tab, 10.0, -34.0))
  (painted, bare) = (sight.color(tab, 10.0, 38.0), sight.color(tab, 10.0, 46.0))
  expect painted.g > painted.b + 10 and bare.g < bare.b

  tab.click("Erase")
  sight.drag(tab, 10.0, -40.0, 10.0, 50.0)
  draw(tab)
  erased = sight.color(tab, 10.0, 38.0)
  expect is_dark(sight.color(tab, 10.0, -30.0)) and erased.g < erased.b
  expect is_golden(sight.color(tab, 30.0, -30.0))
}

test "two fingers pinch the floor, and build nothing even with a wall in hand" {
  set_time_limit(480s)
  tab = open_page()
  tab.click("Pause")
  tab.click("Wall")
  tab.finger_down(css("canvas"), 173.0, 273.0)
  tab.finger_down(css("canvas"), 373.0, 273.0, finger: 2)
  tab.finger_move(css("canvas"), 223.0, 273.0)
  tab.finger_move(css("canvas"), 323.0, 273.0, finger: 2)
  tab.finger_up()
  tab.finger_up(finger: 2)
  wait(1s)
  draw(tab)

  // Any change to the floor would have ended the tour.
  expect tab.is_checked("Tour")
  expect is_near(Sight { tile_size: 15.0 }.color(tab, -4.3, -4.75), Glaze.amethyst.north)
}

// The tour would leave this floor in another two seconds.
fn open_floor_on_tour() -> BrowserTab {
  tab = open_empty_floor()
  tab.set_frame_rate(2)
  tab.click("Tour")
  wait(11s)
  tab
}

test "the tour doesn't take the floor away while a ring is being drawn on it" {
  set_time_limit(480s)
  tab = open_floor_on_tour()
  tab.click("Ring")
  sight.point(tab, 0.0, 0.0)
  tab.pointer_down()
  sight.point(tab, 6.0, 0.0)
  wait(3s)
  tab.pointer_up()
  expect tab.is_visible("No springs yet")

  tab.click("Spring")
  sight.tap(tab, 0.0, 0.0)
  let_finish(tab, "Springs: 1 out of room")
  expect ledger(tab) == [69, 69, 0]
}

test "the tour waits under a press with any tool, and goes on if nothing comes of it" {
  set_time_limit(480s)
  tab = open_floor_on_tour()
  for tool in Tool.all {
    tab.click(tool.title)
    tab.finger_down(css("canvas"), 100.0, 100.0)
    wait(14s)
    expect tab.is_visible("No springs yet")

    // A second finger makes it no tap.
    tab.finger_down(css("canvas"), 200.0, 100.0, finger: 2)
    tab.finger_up()
    tab.finger_up(finger: 2)
  }

  wait(14s)
  expect tab.is_visible("Springs: 4 pouring")
}

test "what's begun on one floor is never finished on the next" {
  set_time_limit(480s)
  tab = open_empty_floor()
  for tool in Tool.all {
    tab.click(tool.title)
    sight.point(tab, 0.0, 0.0)
    tab.pointer_down()
    tab.press("n")

    // Any change to the floor would end the tour again.
    tab.press_in("Tour", "space")
    if tool.draws { sight.point(tab, 20.0, 0.0) }
    tab.pointer_up()
    expect tab.is_checked("Tour")
  }
}

test "pointing at a tile outlines it, and reads the counts sent through its sides" {
  set_time_limit(480s)
  tab = plain_mosaic()
  sight.point(tab, 40.0, 0.0)
  wait(200ms)
  expect not tab.is_visible(css(".inspector"))

  sight.point(tab, 2.0, -5.0)
  wait(200ms)
  expect tab.texts(css(".inspector p")) == ["Grains sent each way", "Jade grain, clockwise"]

  // These counts were worked out by a separate program.
  expect tab.texts(css(".compass > *")) == ["116", "117", "116", "116", "→"]

  tab.click("Erase")
  sight.point(tab, 40.0, 0.0)
  draw(tab)
  expect sight.color(tab, 44.7, 0.0).r > 150 and is_dark(sight.color(tab, 42.0, 0.0))
}

// It looks at the tile of the saffron spring, on a paused floor.
fn look_by_finger() -> BrowserTab {
  tab = open_page()
  tab.click("Pause")
  tab.click("Look")
  close = Sight.reaching(7)
  tab.finger_down(css("canvas"), close.pixel(3.0), close.pixel(3.0))
  tab.finger_up()
  wait(200ms)
  expect reads_saffron_spring(tab)
  tab
}

fn reads_saffron_spring(tab: BrowserTab) -> Bool {
  tab.texts(css(".compass > *")) == ["12", "12", "12", "12", "↑"]
}

test "the tile that a finger looked at stays chosen as the floor is zoomed" {
  set_time_limit(480s)
  tab = look_by_finger()
  tab.tap("Zoom in")
  wait(200ms)
  expect reads_saffron_spring(tab)
}

test "however else the view changes, a finger's tile stays chosen until another is touched" {
  set_time_limit(480s)
  tab = look_by_finger()
  tab.resize(390, 800)
  wait(2s)
  expect reads_saffron_spring(tab)
  for button in ["Zoom out", "Zoom out", "Show all"] {
    tab.tap(button)
    wait(500ms)
    expect reads_saffron_spring(tab)
  }

  tab.finger_down(css("canvas"), 5.0, 5.0)
  tab.finger_up()
  wait(200ms)
  expect not tab.is_visible(css(".inspector"))
}

test "paint shows through a mosaic only while the brush is in hand" {
  set_time_limit(480s)
  tab = open_page()
  tab.click("Pause")
  tab.click("Paint")
  tab.click("Shuttle")
  close = Sight.reaching(7)
  close.tap(tab, -4.0, -4.0)
  wait(1s)
  draw(tab)
  expect close.color(tab, -4.3, -4.8).g > 140

  tab.click("Look")
  draw(tab)
  expect is_near(close.color(tab, -4.3, -4.8), Glaze.amethyst.north)
}

test "Start over pours again a spring that was replaced, until another floor is chosen" {
  set_time_limit(480s)
  tab = open_empty_floor()
  sight.tap(tab, 0.0, 0.0)
  let_finish(tab, "Springs: 1 run dry")
  tab.click("1,000")
  sight.tap(tab, 0.0, 0.0)
  expect becomes_true(5s, () => ledger(tab) == [6000, 6000, 0])

  tab.click("Pause")
  tab.click("Start over")
  wait(200ms)
  expect ledger(tab) == [0, 0, 0] and tab.is_visible("Springs: 1 pouring")
  tab.click("Resume")
  let_finish(tab, "Springs: 1 run dry")
  expect ledger(tab) == [6000, 6000, 0]
  sight.point(tab, 0.0, 0.0)
  wait(200ms)
  expect tab.texts(css(".compass > *")) == ["4,672", "4,673", "4,673", "4,673", "←"]

  choose_floor(tab, "Empty floor")
  tab.click("Start over")
  wait(500ms)
  expect ledger(tab) == [0, 0, 0] and tab.is_visible("No springs yet")
}

test "each top-up pours what it says, by button or by key, and comes again after starting over" {
  set_time_limit(480s)
  tab = plain_mosaic()
  tab.click("+1,000")
  tab.click("+10,000")
  tab.press("m")
  wait(200ms)
  expect becomes_true(10s, () => tab.is_visible("Springs: 1 run dry") and ledger(tab)[2] == 0)
  expect ledger(tab) == [13_000, 13_000, 0]

  tab.press("o")
  wait(200ms)
  expect ledger(tab)[0] < 1000
  expect becomes_true(10s, () => ledger(tab) == [13_000, 13_000, 0])
}

test "dry springs stand out from the lace of two pools in a jade disc" {
  set_time_limit(480s)
  tab = open_empty_floor()
  sight.tap(tab, 0.0, 0.0)
  let_finish(tab, "Springs: 1 run dry")
  tab.click("1,000")
  sight.tap(tab, 10.0, 0.0)
  let_finish(tab, "Springs: 2 run dry")
  sight.tap(tab, -10.0, 0.0)
  let_finish(tab, "Springs: 3 run dry")
  sight.point(tab, 50.0, 50.0)
  draw(tab)

  // A tile is about four pixels wide here.
  for x in [-10.0, 0.0, 10.0] {
    for (dx, dy) in [(1.0, 0.0), (0.0, 1.0), (-1.0, 0.0), (0.0, -1.0)] {
      expect is_golden(sight.color(tab, x + dx * 1.8, dy * 1.8))
      expect is_dark(sight.color(tab, x + dx * 2.8, dy * 2.8))
    }
  }

  // Each has a jewel of its own glaze, though the jade one is in porcelain's territory.
  (jade, amethyst) = (sight.color(tab, 0.0, 0.0), sight.color(tab, 10.0, 0.0))
  expect jade.g > jade.r + 50 and amethyst.b > amethyst.g + 50
}

// It looks at the brightest side of the collar, since a neighbor may cover the others. That's 7
// pixels from the middle when tiles are small.
fn has_faint_spring(tab: BrowserTab, from: Sight, x: F64, y: F64) -> Bool {
  radius = 7.3 / from.tile_size
  reds =
    Side.all.map(side => from.color(tab, x + F64(side.dx) * radius, y + F64(side.dy) * radius).r)
  reds.any(red => red > 64) and reds.all(red => red < 180)
}

test "Peacock's waiting springs show faintly just while a tool could strike them out" {
  set_time_limit(480s)
  tab = open_page()
  tab.click("Pause")
  choose_floor(tab, "Peacock")
  for _ in 0..2 { tab.click("Zoom out") }
  far = Sight { tile_size: Sight.reaching(30).tile_size / 4.0 }
  waiting = Scene.peacock.lay_out().springs[1..].map(spring => spring.place)
  for tool in Tool.all {
    tab.click(tool.title)
    draw(tab)
    shown =
      waiting.count(at => has_faint_spring(tab, far, F64(at.x - middle.x), F64(at.y - middle.y)))
    expect shown == if tool is :wall | :ring | :erase { 18 } else { 0 }
  }
}

test "a spring that has yet to come again shows faintly, until it's erased" {
  set_time_limit(480s)
  tab = open_empty_floor()
  tab.click("1,000")
  for x in [0.0, 30.0] {
    sight.tap(tab, x, 0.0)
    wait(300ms)
  }

  for button in ["Pause", "Start over", "Erase"] { tab.click(button) }
  sight.point(tab, 50.0, 50.0)
  draw(tab)
  expect has_faint_spring(tab, sight, 30.0, 0.0) and not has_faint_spring(tab, sight, 0.0, 0.0)
  sight.tap(tab, 30.0, 0.0)
  draw(tab)
  expect is_dark(sight.color(tab, 31.8, 0.0))
}

// ## Grains that can't settle

test "the ledger says why a falling shaft is stuck, and repainting frees it" {
  set_time_limit(480s)
  tab = open_empty_floor()
  tab.click("Wall")
  tab.type("Width", "4")
  for x in [-2.0, 2.0] { sight.drag(tab, x, -31.0, x, 30.0) }
  for y in [-31.0, 30.0] { sight.drag(tab, -9.0, y, 9.0, y) }
  tab.click("Paint")
  tab.click("Falling")
  sight.drag(tab, 0.0, -31.0, 0.0, 30.0)
  tab.click("Spring")
  tab.click("1,000")
  sight.tap(tab, 0.0, 29.0)
  expect becomes_true(5s, () => tab.is_visible("Springs: 1 stuck"))
  expect ledger(tab) == [132, 84, 48]
  expect tab.is_visible("Grains can't climb out of falling paint. Repainting frees them.")

  // No arrow turns, and the tour takes the floor to be finished.
  counts = tab.texts(css(".compass > *"))
  tab.set_frame_rate(2)
  tab.click("Tour")
  sight.point(tab, 0.0, 29.0)
  wait(12.2s)
  expect counts.size == 5 and tab.texts(css(".compass > *")) == counts
  expect tab.count(css("canvas.fading")) == 1

  tab.click("Paint")
  tab.click("Clockwise")
  sight.drag(tab, 0.0, -31.0, 0.0, 30.0)
  let_finish(tab, "Springs: 1 out of room")
  expect ledger(tab) == [180, 180, 0]
}

test "the ledger says how many grains are walled in, until their walls are erased" {
  set_time_limit(480s)
  (tab, close) = (open_page(), Sight.reaching(7))
  tab.click("Pause")
  tab.type("Pace", "30")
  spots = Scene.four_springs.lay_out().floor.travelers[1..3].map(grain => {
    at = floor_grid.place_of(grain.tile)
    (F64(at.x - middle.x), F64(at.y - middle.y))
  })

  tab.click("Wall")
  for (x, y) in spots { close.tap(tab, x, y) }
  tab.click("Resume")
  tab.click("Erase")
  for k, (x, y) in spots {
    wait(300ms)
    expect tab.texts(css(".ledger p"))
      == ["Springs: 4 pouring", ["2 grains walled in", "1 grain walled in"][k]]
    close.tap(tab, x, y)
  }

  wait(200ms)
  expect tab.texts(css(".ledger p")) == ["Springs: 4 pouring"]
}

// ## By keyboard

test "with only a keyboard, a collector builds a ring, fills it, and reads a tile" {
  set_time_limit(480s)
  tab = open_empty_floor()

  // The floor comes just before the zoom buttons.
  tab.press_in("Zoom in", "shift+tab")
  expect tab.is_focused(css("canvas"))
  press_keys(tab, "r shift+right enter shift+right left left left left enter")
  press_keys(tab, "s shift+left right right right right enter")
  let_finish(tab, "Springs: 1 out of room")
  expect ledger(tab) == [69, 69, 0]
  expect tab.texts(css(".inspector p")) == ["Grains sent each way", "Jade grain, clockwise"]
}

// A wall and a spring, on a paused floor. Whatever a tool does near them changes the counts.
fn lay_out_workpiece(tab: BrowserTab) {
  choose_floor(tab, "Empty floor")
  tab.click("Pause")
  tab.click("Wall")
  sight.drag(tab, 5.0, 4.0, 15.0, 4.0)
  tab.click("Spring")
  tab.click("1,000")
  tab.click("Jade")
  sight.tap(tab, 0.0, 0.0)
}

fn pour_out(tab: BrowserTab) {
  tab.click("Resume")
  wait(200ms)
  expect becomes_true(5s, () => not tab.has_text(css(".ledger"), "pouring") and ledger(tab)[2] == 0)
}

test "each tool does by keyboard just what it does by mouse" {
  set_time_limit(1920s)
  tab = open_empty_floor()
  var readings = Set<List<Text>>()
  for tool in Tool.all {
    lay_out_workpiece(tab)
    tab.click(tool.title)
    if tool.draws { sight.drag(tab, 10.0, -1.0, 9.0, 9.0) } else { sight.tap(tab, 10.0, -1.0) }
    pour_out(tab)
    sight.point(tab, 0.0, 0.0)
    wait(200ms)
    by_mouse = tab.texts(css(".compass > *"))
    readings.add(by_mouse)

    lay_out_workpiece(tab)
    tab.click(tool.title)
    tab.focus(css("canvas"))
    press_keys(tab, "shift+right up enter")
    press_keys(tab, if tool.draws { "left shift+down enter right shift+up" } else { "escape" })
    pour_out(tab)
    tab.focus(css("canvas"))
    press_keys(tab, "shift+left down")
    wait(200ms)
    expect tab.texts(css(".compass > *")) == by_mouse
  }

  expect readings.size == Tool.all.size
}

test "the keyboard changes nothing until Enter has been pressed at both ends, each in sight" {
  set_time_limit(480s)
  tab = open_empty_floor()
  tab.click("Tour")
  tab.focus(css("canvas"))
  press_keys(tab, "enter w enter shift+right escape enter shift+down")
  draw(tab)

  // Both ends are outlined, and any change to the floor would have ended the tour.
  expect sight.color(tab, 1.2, 0.0).b > 100 and sight.color(tab, 1.2, -10.0).b > 100
  expect is_dark(sight.color(tab, 0.0, -5.0)) and tab.is_checked("Tour")

  tab.press("enter")
  draw(tab)
  expect is_golden(sight.color(tab, 0.0, -5.0)) and is_dark(sight.color(tab, -5.0, -10.0))
}

// ## Aiming

test "a tile that's aimed east can be read while it's vacant, and a spring turns on from there" {
  set_time_limit(480s)
  tab = open_empty_floor()
  tab.press("a")
  expect tab.texts(css(".orders [aria-pressed=true]")) == ["East →"]
  tab.type("Width", "2")
  sight.tap(tab, 0.0, 0.0)
  expect card_at(tab, 0.0, 0.0) == "0 | 0 | 0 | 0 | → | Aimed east" and ledger(tab) == [0, 0, 0]
  expect card_at(tab, 1.0, 0.0) == ""

  // Every tile is aimed east now, so these are an unaimed spring's counts.
  tab.type("Width", "200")
  sight.tap(tab, 0.0, 0.0)
  pour_1000(tab)
  expect card_at(tab, 0.0, 0.0) == "636 | 636 | 636 | 636 | → | Jade grain, clockwise | Aimed east"
}

test "a tile's card says if it has yet to take its aim" {
  set_time_limit(480s)
  tab = plain_mosaic()
  for button in ["Aim", "West"] { tab.click(button) }
  sight.tap(tab, 0.0, 0.0)
  expect card_at(tab, 0.0, 0.0) == "636 | 636 | 636 | 636 | ← | Jade grain, clockwise | Aimed west"
  expect card_at(tab, 2.0, -5.0)
    == "116 | 117 | 116 | 116 | → | Jade grain, clockwise | Turns west when its round ends"
  expect ledger(tab) == [1000, 1000, 0]
}

// It covers every tile within 20 of the middle, each way, and a little more.
fn aim_over_middle(tab: BrowserTab, side: Str) {
  for button in ["Aim", side] { tab.click(button) }
  tab.type("Width", "200")
  sight.drag(tab, -20.0, 0.0, 20.0, 0.0)
}

test "a card says that an aim is waiting, even if its round began that way" {
  set_time_limit(480s)
  tab = open_empty_floor()
  aim_over_middle(tab, "East")
  pour_1000(tab)
  expect card_at(tab, 1.0, 0.0) == "386 | 385 | 386 | 386 | ↑ | Jade grain, clockwise | Aimed east"

  aim_over_middle(tab, "East")
  expect card_at(tab, 1.0, 0.0)
    == "386 | 385 | 386 | 386 | ↑ | Jade grain, clockwise | Turns east when its round ends"
  expect card_at(tab, -1.0, 0.0).ends_with("→ | Jade grain, clockwise | Aimed east")
}

test "a card says that an aim north is waiting, and says nothing if the tile was never aimed" {
  set_time_limit(480s)
  tab = plain_mosaic()
  tab.click("Look")
  expect card_at(tab, 0.0, -1.0) == "385 | 386 | 386 | 386 | ← | Jade grain, clockwise"

  aim_over_middle(tab, "North")
  tab.click("Look")
  expect card_at(tab, 0.0, -1.0)
    == "385 | 386 | 386 | 386 | ← | Jade grain, clockwise | Turns north when its round ends"
  expect card_at(tab, 0.0, 1.0).ends_with("↑ | Jade grain, clockwise")
}

test "Start over ends an aim's wait, Undo brings it back, and a kept floor still has it" {
  set_time_limit(480s)
  tab = plain_mosaic()
  card = "385 | 386 | 386 | 386 | ← | Jade grain, clockwise"
  waiting = "{card} | Turns north when its round ends"
  aim_over_middle(tab, "North")
  expect card_at(tab, 0.0, -1.0) == waiting
  tab.click("Start over")
  let_rest_at(tab, 1000)
  expect card_at(tab, 0.0, -1.0) == card
  tab.click("Undo")
  expect card_at(tab, 0.0, -1.0) == waiting

  // The disc reaches 18 tiles, and a kept floor's view 6 more.
  keep_as(tab, "North")
  tab.reload()
  open_kept(tab, "North")
  expect card_at(tab, 0.0, -1.0, from: Sight.reaching(24)) == waiting
}

test "a line that's aimed by a drag or by keyboard outlasts the eraser, and is one step" {
  set_time_limit(480s)
  (tab, line) = (open_empty_floor(), [-20.0, -3.0, 0.0, 20.0])
  tab.press("a")
  tab.click("West")
  tab.type("Width", "2")
  if each(false, true) {
    tab.focus(css("canvas"))
    press_keys(tab, "shift+left shift+left enter shift+right shift+right shift+right shift+right")
    press_keys(tab, "enter shift+left shift+left")
  } else {
    sight.point(tab, -20.0, 0.0)
    tab.pointer_down()
    for x in line {
      sight.point(tab, x, 0.0)
      wait(100ms)
    }

    tab.pointer_up()
  }

  tab.press("e")
  sight.drag(tab, -30.0, 0.0, 30.0, 0.0)
  for x in line {
    expect card_at(tab, x, 0.0) == "0 | 0 | 0 | 0 | ← | Aimed west"
  }

  expect card_at(tab, 21.0, 0.0) == "" and card_at(tab, 0.0, 1.0) == ""

  press_keys(tab, "z z")
  expect line.all(x => card_at(tab, x, 0.0) == "") and tab.is_disabled("Undo")
}

// The side whose aim has the color that's here, whether it's bright or dim.
fn aim_shown_at(tab: BrowserTab, from: Sight, x: F64, y: F64) -> Side {
  color = from.color(tab, x, y)
  if color.r > color.g + 30 and color.r > color.b + 30 { return :east }
  if color.g > color.r + 30 and color.g > color.b + 15 { return :south }
  if color.r > color.g + 30 and color.b > color.g + 30 { :west } else { :north }
}

test "from far away, aims show in their colors on bare floor and mosaic, just while Aim is in hand" {
  set_time_limit(480s)
  tab = open_empty_floor()
  for button in ["Porcelain", "5,000"] { tab.click(button) }
  sight.tap(tab, 0.0, 0.0)
  let_finish(tab, "Springs: 1 run dry")
  tab.click("Aim")
  tab.type("Width", "40")
  for (side, y) in [
    ("East", -24.0), ("South", -12.0), ("West", 12.0), ("East", 24.0), ("North", 24.0),
  ] {
    tab.click(side)
    sight.drag(tab, -60.0, y, 60.0, y)
  }

  // The large arrows are 32 tiles apart here, and these columns are between them.
  for _ in 0..2 { tab.click("Zoom out") }
  far = Sight { tile_size: sight.tile_size / 4.0 }
  for tool in ["Aim", "Look"] {
    tab.click(tool)
    draw(tab)
    for x in [-16.0, 48.0] {
      expect [-24.0, -12.0, 12.0, 24.0].map(y => aim_shown_at(tab, far, x, y))
        == if tool == "Aim" { [Side.east, :south, :west, :north] } else { [Side.north; 4] }
    }
  }
}
