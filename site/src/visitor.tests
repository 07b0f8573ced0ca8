// Helpers for the tests that open the page.
import test_tabs { BrowserTab, TestColor, becomes_true, css, open_blank_tab, role, wait }

// The panel takes 296 pixels of the window, which leaves a square canvas.
const canvas_size = 546.0

// The GPU is drawn in software, so it draws only when a test looks.
pub fn open_page(browser: Str = "tab") -> BrowserTab {
  tab = open_blank_tab(browser: browser)
  tab.add_gpu()
  tab.resize(296 + 546, 546)
  tab.set_frame_rate(10)
  tab.set_gpu_drawing(false)
  tab.visit("/")
  wait(200ms)
  tab
}

pub fn choose_floor(tab: BrowserTab, title: Str) {
  tab.click("Floor")
  tab.click(role(:option, title))
  wait(200ms)
}

pub fn floor_name(tab: BrowserTab) -> Text { tab.texts("Floor")[0] }

pub fn draw(tab: BrowserTab) {
  tab.set_gpu_drawing(true)
  wait(200ms)
  tab.set_gpu_drawing(false)
}

// Poured, settled and traveling.
pub fn ledger(tab: BrowserTab) -> List<Int> {
  tab.texts(css(".ledger dd"))
    .map(text => text.replace(",", "").to_int() else panic("not a number"))
}

pub fn press(tab: BrowserTab, key: Str) {
  tab.press(key)
  wait(200ms)
}

// Clicks the target's middle, and then whatever has come to be there.
pub fn click_twice(tab: BrowserTab, target: Str, apart: Duration) {
  tab.hover(target)
  for pause in [apart, 1s] {
    tab.pointer_down()
    tab.pointer_up()
    wait(pause)
  }
}

pub fn let_rest_at(tab: BrowserTab, grains: Int) {
  wait(200ms)
  expect becomes_true(5s, () => ledger(tab) == [grains, grains, 0])
}

// A spring of 1,000 has come to rest on Empty floor, `x` tiles east of the middle.
pub fn plain_mosaic(x: F64 = 0.0) -> BrowserTab {
  tab = open_page()
  choose_floor(tab, "Empty floor")
  tab.type("Pace", "100")
  tab.click("1,000")
  Sight.reaching(60).tap(tab, x, 0.0)
  let_rest_at(tab, 1000)
  tab
}

pub fn pour_2000_at(x: F64) -> BrowserTab {
  tab = plain_mosaic(x: x)
  tab.click("+1,000")
  let_rest_at(tab, 2000)
  tab
}

// A camera that's centered on the middle tile. Positions are in tiles from the middle of that one.
pub data Sight { tile_size: F64 }

// What a scene's opening shows: its tiles, 8% more, and two more besides.
pub fn Sight.reaching(reach: Int) -> Sight {
  Sight { tile_size: canvas_size / (F64(2 * reach + 1) * 1.08 + 2.0) }
}

pub fn Sight.pixel(self, tiles: F64) -> F64 { canvas_size / 2.0 + tiles * @tile_size }

pub fn Sight.color(self, tab: BrowserTab, x: F64, y: F64) -> TestColor {
  tab.color_at(css("canvas"), @pixel(x), @pixel(y))
}

pub fn Sight.point(self, tab: BrowserTab, x: F64, y: F64) {
  tab.point_at(css("canvas"), @pixel(x), @pixel(y))
}

pub fn Sight.tap(self, tab: BrowserTab, x: F64, y: F64) {
  @point(tab, x, y)
  tab.pointer_down()
  tab.pointer_up()
}

pub fn Sight.drag(self, tab: BrowserTab, x: F64, y: F64, to_x: F64, to_y: F64) {
  @point(tab, x, y)
  tab.pointer_down()
  @point(tab, to_x, to_y)
  tab.pointer_up()
}

pub fn is_near(color: TestColor, hex: u32, slack: Int = 24) -> Bool {
  (r, g, b) = (Int(hex >> 16), Int((hex >> 8) & 255), Int(hex & 255))
  (color.r - r).abs() <= slack and (color.g - g).abs() <= slack and (color.b - b).abs() <= slack
}

pub fn is_dark(color: TestColor) -> Bool { max(color.r, max(color.g, color.b)) < 64 }

pub fn is_golden(color: TestColor) -> Bool {
  color.r > 150 and color.r > color.g > color.b + 25 and color.b > 60
}

// ## My floors

// Presses a dialog's button, and gives the page time to store what it has to.
pub fn answer(tab: BrowserTab, button: Str) {
  tab.click(button)
  wait(300ms)
}

pub fn keep_as(tab: BrowserTab, name: Str) {
  tab.click("Keep")
  tab.type("Name", name)
  answer(tab, "Keep it")
}

// The file that the browser has under this key.
pub fn kept_file(tab: BrowserTab, key: Str) -> List<u8>? { tab.stored_file("floors/{key}")?.body }

pub fn problem(tab: BrowserTab) -> Text { tab.texts(css("dialog .alert")).join(" ") }

pub fn show_my_floors(tab: BrowserTab) { answer(tab, "My floors") }

// Each floor's name and caption, in order.
pub fn listed(tab: BrowserTab) -> List<Text> { tab.texts(css(".gallery li")) }

pub fn open_kept(tab: BrowserTab, name: Str) {
  show_my_floors(tab)
  answer(tab, "Open {name}")
}
