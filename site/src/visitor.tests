// Helpers for the tests that open the page.
//
// Most of those tests begin with `set_time_limit`, since the usual limit is too short for a page in
// Chromium. One that calls `open_page` has a GPU that's run in software, and can take a minute
// while others run beside it. It gets 480s, which leaves room for a much slower machine. One with
// no GPU gets 240s if it needs any, and a few that loop over every tool or key get more. Stet takes
// only a literal there, on a line of the test itself, so no helper or constant can hold it.
import test_tabs { BrowserTab, TestColor, TestFile, becomes_true, css, open_blank_tab, role, wait }

// The panel takes 296 pixels of the window, which leaves a square canvas.
const canvas_size = 546.0

// The GPU is drawn in software, so it draws only when a test looks.
pub fn open_page(browser: Str = "tab") -> BrowserTab {
  tab = open_blank_tab(browser: browser)
  tab.add_gpu()
  tab.resize(296 + 546, 546)
  tab.set_frame_rate(10)
  tab.set_gpu_drawing(false)
  tab.visit("/")
  wait(200ms)
  tab
}

pub fn choose_floor(tab: BrowserTab, title: Str) {
  tab.click("Floor")
  tab.click(role(:option, title))
  wait(200ms)
}

// The pace is at its fastest.
pub fn open_empty_floor() -> BrowserTab {
  tab = open_page()
  choose_floor(tab, "Empty floor")
  tab.type("Pace", "100")
  tab
}

pub fn open_paused_floor() -> BrowserTab {
  tab = open_page()
  tab.click("Pause")
  choose_floor(tab, "Empty floor")
  tab
}

pub fn floor_name(tab: BrowserTab) -> Text { tab.texts("Floor")[0] }

pub fn draw(tab: BrowserTab) {
  tab.set_gpu_drawing(true)
  wait(200ms)
  tab.set_gpu_drawing(false)
}

// Poured, settled and traveling.
pub fn ledger(tab: BrowserTab) -> List<Int> {
  tab.texts(css(".ledger dd"))
    .map(text => text.replace(",", "").to_int() else panic("not a number"))
}

pub fn press(tab: BrowserTab, key: Str) {
  tab.press(key)
  wait(200ms)
}

pub fn press_keys(tab: BrowserTab, keys: Str) {
  for key in keys.split(' ') { tab.press(key) }
}

pub fn hold_key(tab: BrowserTab, key: Str, repeats: Int = 12) {
  tab.key_down(key)
  repeat_key(tab, key, repeats)
  tab.key_up(key)
}

// The key has to be down already.
pub fn repeat_key(tab: BrowserTab, key: Str, repeats: Int) {
  for _ in 0..repeats {
    wait(30ms)
    tab.key_repeat(key)
  }
}

// Clicks the target's middle, and then whatever has come to be there.
pub fn click_twice(tab: BrowserTab, target: Str, apart: Duration) {
  tab.hover(target)
  for pause in [apart, 1s] {
    tab.pointer_down()
    tab.pointer_up()
    wait(pause)
  }
}

pub fn let_rest_at(tab: BrowserTab, grains: Int) {
  wait(200ms)
  expect becomes_true(5s, () => ledger(tab) == [grains, grains, 0])
}

// Lets a spring of 1,000 come to rest on Empty floor, `x` tiles east of the middle.
pub fn pour_1000(tab: BrowserTab, x: F64 = 0.0) {
  for button in ["Spring", "1,000"] { tab.click(button) }
  sight.tap(tab, x, 0.0)
  let_rest_at(tab, 1000)
  expect tab.texts(css(".ledger p")) == ["Springs: 1 run dry"]
}

pub fn plain_mosaic(x: F64 = 0.0) -> BrowserTab {
  tab = open_empty_floor()
  pour_1000(tab, x: x)
  tab
}

pub fn pour_2000_at(x: F64) -> BrowserTab {
  tab = plain_mosaic(x: x)
  tab.click("+1,000")
  let_rest_at(tab, 2000)
  tab
}

pub fn save_picture(tab: BrowserTab) -> TestFile {
  saved = tab.downloads().size
  tab.set_gpu_drawing(true)
  tab.click("Save a picture")
  expect becomes_true(2s, () => tab.downloads().size == saved + 1)
  tab.set_gpu_drawing(false)
  tab.downloads()[saved]
}

// An `expect` that compared two files itself would print them both if it failed.
pub fn are_same(a: [u8]?, b: [u8]?) -> Bool { a == b }

// ## Looking at the floor

// A camera that's centered on the middle tile. Positions are in tiles from the middle of that one.
pub data Sight { tile_size: F64 }

// What a scene's opening shows: its tiles, 8% more, and two more besides.
pub fn Sight.reaching(reach: Int) -> Sight {
  Sight { tile_size: canvas_size / (F64(2 * reach + 1) * 1.08 + 2.0) }
}

// How Empty floor is seen.
pub const sight = Sight.reaching(60)

pub fn Sight.pixel(self, tiles: F64) -> F64 { canvas_size / 2.0 + tiles * @tile_size }

pub fn Sight.color(self, tab: BrowserTab, x: F64, y: F64) -> TestColor {
  tab.color_at(css("canvas"), @pixel(x), @pixel(y))
}

pub fn Sight.point(self, tab: BrowserTab, x: F64, y: F64) {
  tab.point_at(css("canvas"), @pixel(x), @pixel(y))
}

pub fn Sight.tap(self, tab: BrowserTab, x: F64, y: F64) {
  @point(tab, x, y)
  tab.pointer_down()
  tab.pointer_up()
}

pub fn Sight.drag(self, tab: BrowserTab, x: F64, y: F64, to_x: F64, to_y: F64) {
  @point(tab, x, y)
  tab.pointer_down()
  @point(tab, to_x, to_y)
  tab.pointer_up()
}

// The counts, the arrow and the rest of the tile's card. A bare tile has no card.
pub fn card_at(tab: BrowserTab, x: F64, y: F64, from: Sight = sight) -> Text {
  from.point(tab, x, y)
  wait(200ms)
  tab.texts(css(".compass > *, .compass ~ p")).join(" | ")
}

pub fn is_near(color: TestColor, hex: u32, slack: Int = 24) -> Bool {
  (r, g, b) = (Int(hex >> 16), Int((hex >> 8) & 255), Int(hex & 255))
  (color.r - r).abs() <= slack and (color.g - g).abs() <= slack and (color.b - b).abs() <= slack
}

pub fn is_dark(color: TestColor) -> Bool { max(color.r, max(color.g, color.b)) < 64 }

pub fn is_golden(color: TestColor) -> Bool {
  color.r > 150 and color.r > color.g > color.b + 25 and color.b > 60
}

// ## My floors

// Presses a dialog's button, and gives the page time to store what it has to.
pub fn answer(tab: BrowserTab, button: Str) {
  tab.click(button)
  wait(300ms)
}

pub fn keep_as(tab: BrowserTab, name: Str) {
  tab.click("Keep")
  tab.type("Name", name)
  answer(tab, "Keep it")
}

// The file that the browser has under this key.
pub fn kept_file(tab: BrowserTab, key: Str) -> List<u8>? { tab.stored_file("floors/{key}")?.body }

pub fn problem(tab: BrowserTab) -> Text { tab.texts(css("dialog .alert")).join(" ") }

pub fn show_my_floors(tab: BrowserTab) { answer(tab, "My floors") }

// Each floor's name and caption, in order.
pub fn listed(tab: BrowserTab) -> List<Text> { tab.texts(css(".gallery li")) }

pub fn open_kept(tab: BrowserTab, name: Str) {
  show_my_floors(tab)
  answer(tab, "Open {name}")
}
