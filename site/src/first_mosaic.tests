// README.md's example, step by step.
import test_tabs { becomes_true, wait }
import ./visitor {
  answer, card_at, choose_floor, floor_name, keep_as, ledger, listed, open_page, save_picture,
  show_my_floors, sight,
}

test "a newcomer grows, reads and keeps a first mosaic" with test_tabs {
  set_time_limit(480s)
  tab = open_page()
  choose_floor(tab, "Empty floor")
  tab.click("1,000")
  sight.tap(tab, 0.0, 0.0)
  expect becomes_true(15s, () => ledger(tab) == [1000, 1000, 0])
  expect tab.is_visible("Springs: 1 run dry")

  tab.click("Look")
  expect card_at(tab, 0.0, 0.0) == "636 | 636 | 636 | 636 | ↑ | Jade grain, clockwise"
  expect card_at(tab, 0.0, -1.0) == "385 | 386 | 386 | 386 | ← | Jade grain, clockwise"

  keep_as(tab, "First")
  tab.reload()
  wait(200ms)
  show_my_floors(tab)
  expect listed(tab) == ["First 1,000 grains"]
  answer(tab, "Open First")
  expect floor_name(tab) == "First" and ledger(tab) == [1000, 1000, 0]

  expect save_picture(tab).name == "First, 1000 grains.png"
  show_my_floors(tab)
  answer(tab, "Export First")
  expect tab.downloads()[1].name == "First.floor"
}
