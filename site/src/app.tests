import test_tabs { css, open_blank_tab, open_tab, wait }

with test_tabs

test "a browser that has no GPU is told so" {
  tab = open_tab("/")
  expect tab.is_visible("This page needs a browser that has WebGPU.")
}

test "a mosaic grows in the middle of the floor" {
  tab = open_blank_tab()
  tab.add_gpu()
  tab.resize(320, 240)
  tab.set_frame_rate(10)
  tab.visit("/")
  wait(3s)
  expect tab.color_at(css("canvas"), 160.0, 120.0).b > 100
  expect tab.color_at(css("canvas"), 10.0, 10.0).b < 40
}
