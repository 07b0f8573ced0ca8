// My floors, as a collector meets it.
import test_tabs { BrowserTab, css, open_tab, wait }
import /test/support/full_size { run_to_end }
import ./faces { Coloring }
import ./mosaic { Spring }
import ./persistence { Persistence }
import ./scenes
import ./visitor {
  Sight, answer, are_same, choose_floor, click_twice, draw, floor_name, is_dark, is_near, keep_as,
  kept_file, ledger, let_rest_at, listed, open_kept, open_page, plain_mosaic, pour_2000_at, press,
  problem, save_picture, show_my_floors, sight,
}

with test_tabs

const no_room = "This browser has no room for it, or refuses to store it."

// A spring in the middle of Empty floor has poured this many.
fn disc(name: Str, grains: Size, coloring: Coloring = :glazes) -> List<u8> {
  var handle = engine.open(:empty_floor)
  engine.obey(edit handle, :place_spring(Spring {
    place: scenes.middle,
    glaze: :jade,
    measure: grains,
  }))

  run_to_end(edit handle)
  engine.file_of(handle, name, coloring)
}

test "a kept floor outlasts a reload, opens as it was, and regrows the same tiles" {
  set_time_limit(480s)
  tab = pour_2000_at(0.0)
  tab.click("Lace")
  keep_as(tab, "Neon zoo")
  first = kept_file(tab, "neon zoo")
  tab.reload()
  wait(200ms)
  expect floor_name(tab) == "Four springs" and tab.is_checked("Tour") and tab.is_disabled("Undo")

  tab.click("Pause")
  show_my_floors(tab)
  expect listed(tab) == ["Neon zoo 2,000 grains"]
  answer(tab, "Open Neon zoo")
  expect floor_name(tab) == "Neon zoo" and ledger(tab) == [2000, 2000, 0]
  expect tab.attribute("Lace", "aria-pressed") == "true" and tab.is_visible("Resume")
  expect not tab.is_checked("Tour") and tab.is_disabled("Undo")

  // The disc reaches 25 tiles, and the view 6 more. Lace is pale only here and there.
  draw(tab)
  for (x, y) in [(1.0, 0.0), (-1.0, 0.0), (0.0, 1.0), (0.0, -1.0)] {
    lit = List
      .filled_by(32, k => F64(k))
      .filter(k => not is_dark(Sight.reaching(31).color(tab, x * k + 0.3, y * k + 0.3)))
    expect lit.last() is some(edge) and 21.0 <= edge <= 26.0
  }

  tab.type("Pace", "100")
  tab.click("Resume")
  tab.click("Start over")
  let_rest_at(tab, 2000)
  keep_as(tab, "Neon zoo")
  answer(tab, "Replace")
  expect are_same(kept_file(tab, "neon zoo"), first)
}

test "a double click opens a floor as it was kept, and a click a second later places a spring" {
  set_time_limit(480s)
  (tab, plain) = (open_page(), disc("A", 1000))
  for name in ["A", "B", "C"] {
    tab.store_file("floors/{name.lower_ascii()}", engine.renamed(plain, name))
  }

  tab.reload()
  show_my_floors(tab)
  click_twice(tab, "Open C", each(100ms, 250ms, 400ms))
  expect floor_name(tab) == "C" and ledger(tab) == [1000, 1000, 0]
  expect tab.is_visible("Springs: 1 run dry") and tab.is_disabled("Undo")

  tab.pointer_down()
  tab.pointer_up()
  wait(200ms)
  expect tab.is_visible("Springs: 1 pouring, 1 run dry")
}

test "Undo comes back through the floors that were opened, and never changes My floors" {
  set_time_limit(480s)
  tab = open_page()
  tab.store_file("floors/neon zoo", disc("Neon zoo", 2000))
  tab.store_file("floors/halfway", disc("Halfway", 600))
  tab.type("Pace", "100")
  open_kept(tab, "Neon zoo")
  tab.click("+1,000")
  let_rest_at(tab, 3000)
  open_kept(tab, "Halfway")
  expect floor_name(tab) == "Halfway" and ledger(tab) == [600, 600, 0]

  for grains in [3000, 2000] {
    press(tab, "z")
    expect floor_name(tab) == "Neon zoo" and ledger(tab) == [grains, grains, 0]
    show_my_floors(tab)
    expect listed(tab) == ["Halfway 600 grains", "Neon zoo 2,000 grains"]
    tab.press("escape")
  }

  press(tab, "n")
  expect floor_name(tab) == "Four springs" and tab.is_disabled("Undo")
}

test "the tour goes from a floor of mine to Four springs" {
  set_time_limit(480s)
  tab = open_page()
  tab.store_file("floors/dot", disc("dot", 1))
  open_kept(tab, "dot")
  tab.set_frame_rate(2)
  tab.click("Tour")
  wait(14s)
  expect floor_name(tab) == "Four springs" and tab.is_checked("Tour")
}

test "floors are listed alphabetically, and one that's damaged hides no other" {
  set_time_limit(240s)
  tab = open_tab("/")
  show_my_floors(tab)
  expect tab.has_text(css(".gallery"), "Nothing here yet.") and listed(tab).is_empty()
  tab.click("Close")
  for name in ["Zebra", "ember", "Éclair"] { keep_as(tab, name) }
  tab.store_file("floors/fig", disc("fig", 1)[..5000])
  show_my_floors(tab)
  expect listed(tab) == ["Éclair 124 grains", "ember 124 grains", "fig Damaged", "Zebra 124 grains"]
  expect tab.is_disabled("Open fig") and not tab.has_text(css(".gallery"), "Nothing here yet.")
}

test "Ø is listed after Z, and 10 before 9" {
  set_time_limit(240s)
  tab = open_tab("/")
  for name in ["Zebra", "Øresund", "Örebro", "My floor 9", "My floor 10"] { keep_as(tab, name) }
  show_my_floors(tab)
  expect tab.texts(css(".gallery h3"))
    == ["My floor 10", "My floor 9", "Örebro", "Zebra", "Øresund"]
}

// Chromium itself says yes or no as it sees fit.
type NoPromises {}

NoPromises is Persistence {
  fn is_promised(self) -> Persistence.is_promised { :no }
  fn ask(self) -> Persistence.ask { :no }
}

test "while there are floors, My floors says that the browser may clear them, even after a reload"
    with Persistence = NoPromises {} {
  set_time_limit(240s)
  tab = open_tab("/")
  warning = "This browser may clear your floors. Export makes a safe copy."
  show_my_floors(tab)
  expect not tab.is_visible(warning)
  tab.click("Close")
  keep_as(tab, "Mine")
  for is_reloaded in [false, true] {
    if is_reloaded { tab.reload() }
    show_my_floors(tab)
    expect tab.is_visible(warning)
  }

  tab.click("Remove Mine")
  answer(tab, "Remove")
  expect not tab.is_visible(warning)
}

test "a floor's picture shows its whole mosaic, in its own coloring" {
  set_time_limit(240s)
  tab = open_tab("/")
  (coloring, north) = each((Coloring.glazes, u32(0x053536)), (Coloring.lace, u32(0x0c1230)))
  tab.store_file("floors/cross", disc("cross", 5, coloring: coloring))
  show_my_floors(tab)
  picture = css(".gallery canvas")
  expect (tab.attribute(picture, "width"), tab.attribute(picture, "height")) == ("3", "3")

  // It's a cross of five tiles, whose arrows all point north.
  side = tab.bounding_box(picture).width
  for (x, y) in [(0.5, 0.1), (0.9, 0.5), (0.5, 0.9), (0.1, 0.5), (0.5, 0.5)] {
    expect is_near(tab.color_at(picture, x * side, y * side), north, slack: 2)
  }

  expect tab.color_at(picture, 0.1 * side, 0.1 * side).a == 0
}

test "floors that are kept in two tabs are both listed, even in a list that's open" {
  set_time_limit(240s)
  (left, right) = (open_tab("/"), open_tab("/"))
  keep_as(left, "Left")
  show_my_floors(left)
  keep_as(right, "Right")
  expect listed(left) == ["Left 124 grains", "Right 124 grains"]
  right.reload()
  show_my_floors(right)
  expect listed(right) == listed(left)
}

// Neon zoo has 124 grains, and Halfway none. Halfway is on the screen, behind My floors.
fn with_two_floors() -> BrowserTab {
  tab = open_tab("/")
  keep_as(tab, "Neon zoo")
  choose_floor(tab, "Empty floor")
  keep_as(tab, "Halfway")
  show_my_floors(tab)
  tab
}

fn rename_to(tab: BrowserTab, name: Str) {
  tab.type("Name", name)
  answer(tab, "Rename it")
}

test "renaming to another floor's name is refused, but a floor can change its own case" {
  set_time_limit(240s)
  tab = with_two_floors()
  zoo = kept_file(tab, "neon zoo")
  answer(tab, "Rename Halfway")
  expect tab.value("Name") == "Halfway"
  rename_to(tab, "NEON ZOO")
  expect problem(tab) == "Another of your floors has that name."
  rename_to(tab, "Flower")
  expect problem(tab) == "One of the built-in floors has that name."
  rename_to(tab, "halfway")
  expect listed(tab) == ["halfway 0 grains", "Neon zoo 124 grains"]
  expect are_same(kept_file(tab, "neon zoo"), zoo)
  tab.click("Close")
  expect floor_name(tab) == "halfway"
}

test "a renamed floor is the same floor, in its new place, and the one on the screen keeps its name" {
  set_time_limit(240s)
  tab = with_two_floors()
  zoo = kept_file(tab, "neon zoo") else []
  answer(tab, "Rename Neon zoo")
  rename_to(tab, " Aviary ")
  expect listed(tab) == ["Aviary 124 grains", "Halfway 0 grains"]
  expect are_same(kept_file(tab, "aviary"), engine.renamed(zoo, "Aviary"))
  tab.click("Close")
  expect floor_name(tab) == "Halfway"
}

test "Undo leaves alone a name that was given by keeping or renaming" {
  set_time_limit(480s)
  tab = pour_2000_at(0.0)
  keep_as(tab, "Mine")
  press(tab, "z")
  expect floor_name(tab) == "Mine" and ledger(tab) == [1000, 1000, 0]
  answer(tab, "Keep")
  expect tab.value("Name") == "Mine"
  tab.click("Cancel")

  show_my_floors(tab)
  answer(tab, "Rename Mine")
  rename_to(tab, "Ours")
  tab.click("Close")
  choose_floor(tab, "Peacock")
  for grains in [1000, 0] {
    press(tab, "z")
    expect floor_name(tab) == "Ours" and ledger(tab) == [grains, grains, 0]
  }

  expect tab.is_visible("No springs yet")
}

test "with no room, a floor keeps its old name, and can still be removed" {
  set_time_limit(240s)
  tab = with_two_floors()
  tab.set_storage_full(true)
  answer(tab, "Rename Neon zoo")
  rename_to(tab, each("Aviary", "NEON ZOO"))
  expect problem(tab) == "It wasn't renamed. {no_room}"
  tab.click("Cancel")
  expect listed(tab) == ["Halfway 0 grains", "Neon zoo 124 grains"]
  tab.click("Remove Neon zoo")
  answer(tab, "Remove")
  expect listed(tab) == ["Halfway 0 grains"]
}

test "removing asks first, works on a damaged floor, and leaves the screen alone" {
  set_time_limit(240s)
  tab = with_two_floors()
  tab.store_file("floors/junk", "junk".bytes)
  tab.click("Remove Halfway")
  expect tab.is_visible("Remove “Halfway”?")
  answer(tab, "Cancel")
  expect listed(tab) == ["Halfway 0 grains", "junk Damaged", "Neon zoo 124 grains"]

  for name in ["Halfway", "junk"] {
    tab.click("Remove {name}")
    answer(tab, "Remove")
  }

  expect listed(tab) == ["Neon zoo 124 grains"]
  tab.click("Close")
  expect floor_name(tab) == "Halfway" and tab.is_disabled("Undo")
}

test "exporting downloads the floor as it was kept, in a file that's named for it" {
  set_time_limit(240s)
  tab = with_two_floors()
  answer(tab, "Export Neon zoo")
  expect tab.downloads().map(file => file.name) == ["Neon zoo.floor"]
  expect are_same(tab.downloads()[0].body, kept_file(tab, "neon zoo"))
}

// ## Importing

fn import_bytes(tab: BrowserTab, bytes: [u8]) {
  if tab.count(css(".gallery")) == 0 { show_my_floors(tab) }
  tab.add_file("gift.floor", "application/octet-stream", bytes)
  tab.type(css("input[type=file]"), "gift.floor")
  wait(300ms)
}

// It leaves out the toast's button.
fn complaint(tab: BrowserTab) -> Text {
  tab.texts(css(".toast[data-kind=error]")).join(" ").replace(" ×", "")
}

test "an exported floor opens in another browser, and regrows the same tiles" {
  set_time_limit(480s)
  giver = open_tab("/", browser: "another")
  giver.store_file("floors/neon zoo", disc("Neon zoo", 2000, coloring: :lace))
  show_my_floors(giver)
  answer(giver, "Export Neon zoo")
  gift = giver.downloads()[0].body

  tab = open_page()
  tab.type("Pace", "100")
  import_bytes(tab, gift)
  expect floor_name(tab) == "Neon zoo" and ledger(tab) == [2000, 2000, 0]
  expect are_same(kept_file(tab, "neon zoo"), gift)
  tab.click("Start over")
  let_rest_at(tab, 2000)
  keep_as(tab, "Again")
  expect are_same(kept_file(tab, "again"), engine.renamed(gift, "Again"))
}

test "a name that's too long for a file is shortened there, and is whole when it's imported" {
  set_time_limit(480s)
  (character, count, in_export, in_picture) =
    each(("श्री", 21, 19, 18), ("🇬🇧", 32, 29, 27), ("花", 40, 40, 40))
  (tab, name) = (plain_mosaic(), character.repeat(count))
  keep_as(tab, name)
  show_my_floors(tab)
  answer(tab, "Export {name}")
  tab.click("Close")
  _ = save_picture(tab)
  expect tab.downloads().map(file => file.name)
    == ["{character.repeat(in_export)}.floor", "{character.repeat(in_picture)}, 1000 grains.png"]

  elsewhere = open_tab("/", browser: "another")
  import_bytes(elsewhere, tab.downloads()[0].body)
  show_my_floors(elsewhere)
  expect listed(elsewhere) == ["{name} 1,000 grains"]
}

test "a floor whose name is only dots keeps it, though its files are called Floor" {
  set_time_limit(480s)
  tab = plain_mosaic()
  keep_as(tab, "...")
  expect save_picture(tab).name == "Floor, 1000 grains.png"
  show_my_floors(tab)
  answer(tab, "Export ...")
  expect tab.downloads()[1].name == "Floor.floor" and listed(tab) == ["... 1,000 grains"]
}

test "a floor that's aimed and kept outlasts a reload, and grows the same lace in another browser" {
  set_time_limit(480s)
  tab = open_page()
  choose_floor(tab, "Empty floor")
  for button in ["Aim", "South"] { tab.click(button) }
  tab.type("Width", "4")
  for x in -20..0 { sight.drag(tab, F64(x), -20.0, F64(x), 20.0) }
  keep_as(tab, "Half")
  tab.reload()
  tab.type("Pace", "100")
  open_kept(tab, "Half")
  tab.click("1,000")

  // The view is centered on the aimed tiles, and has a margin of 6 around them.
  Sight.reaching(26).tap(tab, 10.5, 0.0)
  let_rest_at(tab, 1000)

  // The view has moved east, to take in the disc.
  wait(2s)
  Sight.reaching(26).point(tab, 4.0, 0.0)
  wait(200ms)
  expect tab.texts(css(".compass > *")) == ["630", "631", "631", "631", "←"]
  keep_as(tab, "Grown")
  show_my_floors(tab)
  answer(tab, "Export Grown")
  gift = tab.downloads()[0].body

  elsewhere = open_page(browser: "another")
  elsewhere.type("Pace", "100")
  import_bytes(elsewhere, gift)
  elsewhere.click("Start over")
  let_rest_at(elsewhere, 1000)
  keep_as(elsewhere, "Again")
  expect are_same(kept_file(elsewhere, "again"), engine.renamed(gift, "Again"))
}

test "importing never replaces a floor, and takes the lowest free number" {
  set_time_limit(240s)
  (tab, gift) = (open_tab("/"), disc("Neon zoo", 5))
  keep_as(tab, "NEON ZOO")
  for name in ["Neon zoo 2", "Neon zoo 3"] {
    import_bytes(tab, gift)
    expect floor_name(tab) == name
  }

  show_my_floors(tab)
  tab.click("Remove Neon zoo 2")
  answer(tab, "Remove")
  import_bytes(tab, disc("Neon zoo", 9))
  show_my_floors(tab)
  expect listed(tab) == ["NEON ZOO 124 grains", "Neon zoo 2 9 grains", "Neon zoo 3 5 grains"]
}

test "a file that's refused leaves My floors, the floor on the screen and Undo as they were" {
  set_time_limit(480s)
  tab = open_page()
  tab.click("Pause")
  tab.click("+1")
  keep_as(tab, "Mine")
  picture = save_picture(tab)

  gift = disc("Gift", 2000, coloring: :lace)
  var changed = copy gift
  changed[gift.size / 2] ^= 1
  for (bytes, reason) in [
    (List<u8>(), "The file is empty."),
    (picture.body, "The file isn't a floor."),
    (gift[..gift.size / 2], "The file is damaged."),
    (changed, "The file is damaged."),
    (
      engine.renamed(gift, "Peacock"),
      "The floor's name won't do. One of the built-in floors has that name.",
    ),
  ] {
    import_bytes(tab, bytes)
    expect complaint(tab) == "“gift.floor” wasn't imported. {reason}"
    tab.click(css(".toast[data-kind=error] button"))
    expect listed(tab) == ["Mine 124 grains"]
  }

  tab.click("Close")
  expect floor_name(tab) == "Mine" and ledger(tab) == [130, 124, 6]
  expect tab.attribute("Glazes", "aria-pressed") == "true" and tab.is_enabled("Undo")
  press(tab, "z")
  expect tab.is_disabled("Undo")
}

test "with no room, the file that's offered has the later work, and opens though it can't be kept" {
  set_time_limit(480s)
  tab = open_page()
  tab.store_file("floors/neon zoo", disc("Neon zoo", 2000))
  tab.set_storage_full(true)
  tab.type("Pace", "100")
  open_kept(tab, "Neon zoo")
  tab.click("+1,000")
  let_rest_at(tab, 3000)
  for button in ["Keep", "Keep it", "Replace"] { answer(tab, button) }
  expect problem(tab) == "It wasn't kept. {no_room}"
  answer(tab, "Download it as a file")
  offered = tab.downloads()[0].body

  tab.reload()
  open_kept(tab, "Neon zoo")
  expect ledger(tab) == [2000, 2000, 0]
  import_bytes(tab, offered)
  expect complaint(tab) == "“Neon zoo 2” is open, but wasn't kept. {no_room}"
  expect ledger(tab) == [3000, 3000, 0]
  show_my_floors(tab)
  expect listed(tab) == ["Neon zoo 2,000 grains"]
}

// ## The keyboard

test "keys find a floor, and open, rename, export or remove it" {
  set_time_limit(240s)
  (tab, dot) = (open_tab("/"), disc("Dot", 1))
  for name in ["a", "b", "c", "d", "e", "wall", "z"] {
    tab.store_file("floors/{name}", if name == "z" { [] } else { engine.renamed(dot, name) })
  }

  tab.focus("My floors")
  press(tab, "enter")
  for (key, name) in [
    ("down", "a"), ("right", "b"), ("down", "wall"), ("right", "wall"), ("left", "e"), ("up", "a"),
    ("end", "wall"), ("home", "a"), ("w", "wall"),
  ] {
    tab.press(key)
    expect tab.is_focused("Open {name}")
  }

  for key in ["tab", "enter", "x", "enter"] { press(tab, key) }
  expect listed(tab)[5] == "x 1 grain"
  for key in ["home", "tab", "tab", "enter"] { press(tab, key) }
  expect tab.downloads().map(file => file.name) == ["a.floor"]
  for key in ["tab", "enter"] { press(tab, key) }
  tab.focus("Remove")
  press(tab, "enter")
  for key in ["home", "enter"] { press(tab, key) }
  expect floor_name(tab) == "b" and kept_file(tab, "a") is none and tab.is_focused("My floors")
  expect tab.attribute("Spring", "aria-pressed") == "true"
}
