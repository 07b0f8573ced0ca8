import test_tabs { BrowserTab, css, open_tab, wait }
import ./glaze { Glaze }
import ./scenes { Scene }
import ./visitor {
  Sight, are_same, choose_floor, draw, floor_name, is_dark, is_golden, is_near, keep_as, ledger,
  open_page, open_paused_floor, save_picture,
}

with test_tabs

test "a browser that has no GPU is told so" {
  tab = open_tab("/")
  expect tab.is_visible("This page needs a browser that has WebGPU.")
}

test "the first screen has four territories, with their arrows, grains, springs and seams" {
  set_time_limit(480s)
  tab = open_page()
  tab.click("Pause")
  wait(1s)
  draw(tab)
  sight = Sight.reaching(7)
  expect ledger(tab) == [130, 124, 6] and tab.is_visible("Springs: 4 pouring")

  // These tiles are at the outer corners, and their arrows haven't turned yet.
  expect is_near(sight.color(tab, -4.3, -4.8), Glaze.amethyst.north)
  expect is_near(sight.color(tab, 4.7, -4.8), Glaze.madder.north)
  expect is_near(sight.color(tab, 5.7, 5.2), Glaze.saffron.north)
  expect is_near(sight.color(tab, -4.3, 6.2), Glaze.cobalt.north)

  // The one above the first spring points south, and the one beside that points east.
  expect is_near(sight.color(tab, -3.3, -5.2), Glaze.amethyst.south)
  expect is_near(sight.color(tab, -2.2, -5.3), Glaze.amethyst.east)
  expect is_near(sight.color(tab, -2.22, -5.0), Glaze.amethyst.west, slack: 50)

  // That arrow's head has barbs, and its tail has none.
  expect sight.color(tab, -1.75, -4.89).g > 150 and sight.color(tab, -2.25, -4.89).g < 90

  bead = sight.color(tab, -3.97, 6.03)
  expect bead.b > 170 and bead.r < 110

  // A grain keeps its own color on a tile that another glaze has won.
  stranger = sight.color(tab, 0.03, -2.97)
  expect stranger.b > stranger.r > stranger.g

  expect is_golden(sight.color(tab, -3.0, -3.57))  // This is a spring's collar.
  expect is_golden(sight.color(tab, -3.0, 0.5))    // This is a seam.

  // A saffron grain is on its way into the cobalt.
  traveler = sight.color(tab, 0.42, 3.05)
  expect traveler.r > 200 and traveler.g > 140 and traveler.b < 100

  // The bare floor is dark, and has fainter arrows.
  (bare, its_arrow) = (sight.color(tab, 7.3, 7.2), sight.color(tab, 7.0, 7.0))
  expect is_dark(bare) and its_arrow.b > bare.b + 10
}

test "the ledger adds up as the grains pour, and stands still while they're paused" {
  set_time_limit(480s)
  tab = open_page()
  tab.type("Pace", "60")
  wait(1s)
  tab.click("Pause")
  [poured, settled, traveling] = ledger(tab) else panic("the ledger has three figures")
  expect poured > 300 and traveling > 0 and poured == settled + traveling

  wait(1s)
  expect ledger(tab) == [poured, settled, traveling]
  tab.click("Start over")
  wait(200ms)
  expect ledger(tab) == [0, 0, 0]
  tab.click("Resume")
  wait(500ms)
  expect ledger(tab)[0] > 100
}

test "choosing a floor lays it out, and ends the tour" {
  set_time_limit(480s)
  tab = open_page()
  expect tab.is_checked("Tour")
  choose_floor(tab, "Rose window")
  draw(tab)
  expect tab.is_visible("Each pane has a spring of its own, which stops when the pane is full.")
  expect tab.is_visible("Springs: 25 pouring") and not tab.is_checked("Tour")
  sight = Sight.reaching(143)
  expect is_golden(sight.color(tab, 141.0, 0.0)) and is_dark(sight.color(tab, 141.0, 100.0))
}

test "a spring doesn't pour on an empty floor that was chosen while paused" {
  set_time_limit(480s)
  tab = open_paused_floor()
  Sight.reaching(60).tap(tab, 0.0, 0.0)
  wait(1s)
  expect ledger(tab) == [0, 0, 0] and tab.is_visible("Springs: 1 pouring")
}

test "every floor waits at its beginning if it's chosen while paused, by the menu or by N" {
  set_time_limit(480s)
  (tab, is_by_key) = (open_page(), each(false, true))
  tab.type("Pace", "60")
  tab.click("Pause")
  for scene in Scene.all[1..] + [Scene.four_springs] {
    if is_by_key and scene == :empty_floor { continue }
    if is_by_key { tab.press("n") } else { choose_floor(tab, scene.title) }
    wait(200ms)
    expect floor_name(tab) == scene.title and tab.is_visible("Resume")
    expect ledger(tab) == if scene == :four_springs { [130, 124, 6] } else { [0, 0, 0] }
  }

  wait(1s)
  draw(tab)
  expect is_near(Sight.reaching(7).color(tab, -4.3, -4.8), Glaze.amethyst.north)
  tab.click("Resume")
  wait(500ms)
  expect ledger(tab)[0] > 130
}

test "the tour goes on once a floor has been at rest for a while" {
  set_time_limit(480s)
  tab = open_page()
  choose_floor(tab, "Empty floor")
  expect tab.is_visible("No springs yet") and tab.is_disabled("+1,000")
  tab.set_frame_rate(2)
  tab.click("Tour")
  wait(11s)
  expect tab.is_visible("No springs yet")
  wait(3s)
  expect tab.is_visible("Springs: 4 pouring") and tab.is_checked("Tour")
}

fn is_faded(tab: BrowserTab) -> Bool { tab.count(css("canvas.fading")) == 1 }

// The empty floor is at rest from the start, so the tour soon begins to leave it.
fn open_fading_floor() -> BrowserTab {
  tab = open_page()
  choose_floor(tab, "Empty floor")
  tab.set_frame_rate(2)
  tab.click("Tour")
  wait(12.2s)
  expect is_faded(tab)
  tab
}

test "pausing as the tour fades a floor out brings it back, and resuming goes on with the tour" {
  set_time_limit(480s)
  tab = open_fading_floor()
  tab.click("Pause")
  wait(2s)
  expect not is_faded(tab) and tab.is_visible("No springs yet")

  tab.click("Resume")
  wait(11s)
  expect not is_faded(tab) and tab.is_visible("No springs yet")
  wait(3s)
  expect not is_faded(tab) and tab.is_visible("Springs: 4 pouring")
}

type Interruption = zoom | scroll | drag | end_tour | start_over

test "whatever else keeps the tour on a fading floor brings it back into view" {
  set_time_limit(480s)
  tab = open_fading_floor()
  match Interruption.all[each(0..Interruption.all.size)] {
    :zoom => tab.click("Zoom in")
    :scroll => tab.scroll_by(css("canvas"), 0.0, 100.0)
    :drag => Sight.reaching(60).drag(tab, 0.0, 0.0, 20.0, 0.0)
    :end_tour => tab.click("Tour")
    :start_over => tab.click("Start over")
  }

  wait(2s)
  expect not is_faded(tab) and tab.is_visible("No springs yet")
}

test "the mosaic outlasts the loss of the GPU" {
  set_time_limit(480s)
  tab = open_page()
  tab.click("Pause")
  tab.lose_gpu(1s)
  wait(4s)
  draw(tab)
  expect ledger(tab) == [130, 124, 6]
  expect is_near(Sight.reaching(7).color(tab, -4.3, -4.8), Glaze.amethyst.north)
}

test "dragging moves the floor, the wheel zooms it, and a button frames it again" {
  set_time_limit(480s)
  tab = open_page()
  tab.click("Pause")
  sight = Sight.reaching(7)
  sight.drag(tab, 0.0, 0.0, 2.0, 1.0)
  wait(1s)
  draw(tab)
  expect is_near(sight.color(tab, -2.3, -3.8), Glaze.amethyst.north)
  expect is_dark(sight.color(tab, -4.3, -4.8))

  tab.scroll_by(css("canvas"), 0.0, 900.0)
  draw(tab)
  expect is_dark(sight.color(tab, -2.3, -3.8))

  tab.click("Show all")
  wait(3s)
  draw(tab)
  expect is_near(sight.color(tab, -4.3, -4.8), Glaze.amethyst.north)
}

test "each coloring shows the same tiles in its own way" {
  set_time_limit(480s)
  tab = open_page()
  tab.click("Pause")
  wait(1s)
  sight = Sight.reaching(7)

  // Madder has won this tile, whose grain is amethyst and whose arrow points east.
  for (coloring, hex) in [
    ("Arrows", u32(0xd6304f)),
    ("Lace", 0x16224e),
    ("Grains", Glaze.amethyst.east),
    ("Glazes", Glaze.madder.east),
  ] {
    tab.click(coloring)
    draw(tab)
    expect is_near(sight.color(tab, -0.2, -2.77), hex)
    expect is_golden(sight.color(tab, -3.0, 0.5)) == (coloring == "Glazes")
  }
}

test "saving a picture downloads a PNG that's named for the floor" {
  set_time_limit(480s)
  tab = open_page()
  tab.click("Pause")
  file = save_picture(tab)
  expect file.name == "Four springs, 124 grains.png" and file.body[1..].starts_with("PNG")

  // It's 12 tiles square, and has a margin of 4.
  expect (file.body.be32(16), file.body.be32(20)) == (20 * 48, 20 * 48)

  // A blank picture would pack into a few kilobytes.
  expect file.body.size > 50_000
}

test "a saved picture isn't washed with paint or aims because their brush is in hand" {
  set_time_limit(480s)
  tab = open_page()
  tab.click("Pause")
  tab.click(each("Paint", "Aim"))
  Sight.reaching(7).tap(tab, -4.0, -4.0)
  wait(10s)
  with_brush = save_picture(tab).body
  tab.click("Look")
  expect are_same(with_brush, save_picture(tab).body)
}

test "a saved picture depends on the mosaic and the coloring, and on nothing else" {
  set_time_limit(480s)
  tab = open_page()
  tab.type("Pace", "80")
  wait(500ms)
  tab.click("Pause")

  // On the screen, arrows are still swinging round and new tiles are still shining.
  in_haste = save_picture(tab).body
  tab.click("Zoom in")
  tab.click("Erase")
  Sight.reaching(7).point(tab, 0.0, 0.0)
  wait(10s)
  expect are_same(in_haste, save_picture(tab).body)

  tab.click("Lace")
  expect not are_same(in_haste, save_picture(tab).body)
}

test "a top-up or Start over ends the tour" {
  tab = open_tab("/")
  expect tab.is_checked("Tour")
  tab.press(each("m", "o"))
  expect not tab.is_checked("Tour")
}

test "on a phone the floor is above the panel, and nothing spills over the side" {
  tab = open_tab("/")
  tab.resize(360, 740)
  (floor, panel) = (tab.bounding_box(css("canvas")), tab.bounding_box(css(".panel")))
  expect floor.width == 360.0 and floor.height > 360.0 and not floor.overlaps(panel)
  expect not tab.overflows_horizontally(css(".panel"))
}

test "the panel fits a window 800 pixels tall, with any tool, any caption and the longest name" {
  set_time_limit(240s)
  tab = open_tab("/")
  tab.resize(1280, 800)
  tab.click("Paint")
  for scene in Scene.all {
    choose_floor(tab, scene.title)
    expect is_panel_whole(tab)
  }

  keep_as(tab, "W".repeat(40))
  for tool in ["Look", "Spring", "Wall", "Ring", "Paint", "Aim", "Erase"] {
    tab.click(tool)
    expect is_panel_whole(tab) and not tab.overflows_horizontally(css(".panel"))
  }
}

// The ledger sticks to the bottom, so it covers what's above it if the panel has to scroll.
fn is_panel_whole(tab: BrowserTab) -> Bool {
  (above, ledger_box) = (tab.bounding_box(css(".colorings")), tab.bounding_box(css(".ledger")))
  above.y + above.height + 9.5 <= ledger_box.y and ledger_box.y + ledger_box.height <= 800.5
}
