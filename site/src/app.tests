import test_tabs { BrowserTab, TestColor, css, open_tab, wait }

with test_tabs

// The color at a point of the room.
fn color_at(tab: BrowserTab, x: F64, y: F64) -> TestColor {
  scale = tab.bounding_box(css(".room")).width / 1600.0
  tab.color_at(css(".room"), x * scale, (y + 620.0) * scale)
}

fn is_in_his_chair(tab: BrowserTab) -> Bool {
  color_at(tab, 103.0, -112.0) == TestColor { r: 232, g: 80, b: 58, a: 255 }
}

test "he's drawn in his chair until he melts off it" {
  tab = open_tab("/")
  tab.set_frame_rate(10)
  wait(1s)
  expect is_in_his_chair(tab)
  tab.key_down("space")
  tab.key_down("right")
  wait(2s)
  expect not is_in_his_chair(tab)
}

fn is_lit(tab: BrowserTab, x: F64, y: F64) -> Bool { color_at(tab, x, y).b < 150 }

test "the teacher's view is lit on the side that she turns to, except behind the cart" {
  tab = open_tab("/")
  tab.set_frame_rate(10)
  tab.key_down("left")
  wait(3s)
  expect not is_lit(tab, 820.0, -190.0)
  wait(3s)
  expect is_lit(tab, 820.0, -190.0)
  expect not is_lit(tab, 1080.0, -190.0) and not is_lit(tab, 540.0, -60.0)
}
