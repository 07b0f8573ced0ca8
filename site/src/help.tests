import test_tabs { css, open_tab }

with test_tabs

test "the button or ? opens the help, and Close or Escape shuts it" {
  tab = open_tab("/")
  if each(false, true) { tab.press("?") } else { tab.click("Help") }
  expect tab.is_visible("How it works")
  if each(false, true) { tab.press("escape") } else { tab.click("Close") }
  expect tab.count(css("dialog")) == 0
}

test "the help lists the shortcuts" {
  tab = open_tab("/")
  tab.click("Help")
  for label in [
    "Look", "Spring", "Wall", "Ring", "Paint", "Aim", "Erase", "Pause or resume", "Undo",
    "Pour 1,000 more", "Start over", "Next floor", "Next coloring", "Save a picture",
    "Keep this floor", "Help",
  ] {
    expect tab.has_text(css("dialog .shortcuts"), label)
  }
}

test "the help tells of aiming, and of keeping and trading floors" {
  tab = open_tab("/")
  tab.click("Help")
  for words in ["aim north", "My floors", "rename", "remove", "export", "import"] {
    expect tab.has_text(css("dialog"), words)
  }
}

test "on a phone the help opens at its heading" {
  tab = open_tab("/")
  tab.resize(360, 600)
  tab.click("Help")
  expect tab.bounding_box(css("dialog h2")).y > 0.0
}
