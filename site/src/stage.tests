// How he and the teacher are drawn.
import test_tabs { BrowserTab, TestColor, css, wait }
import ./driving { ooze_right, open_game }
import ./reading { color_at, is_in_his_chair, notices, paper, timer }
import ./rules/anatomy { Part }
import ./rules/lesson { Controls, Lesson }
import ./rules/timetable { circles }

with test_tabs

fn is_lit(tab: BrowserTab, x: F64, y: F64) -> Bool { color_at(tab, x, y).b < 150 }

// The first and last pixel of her bubble's inside, in a row that's just above her words.
fn bubble_span(tab: BrowserTab) -> (Int, Int)? {
  picture = tab.bounding_box(css(".room"))
  y = picture.height * (620.0 - 420.0) / 700.0
  filled = TestColor { r: 255, g: 179, b: 163, a: 255 }
  var inside = List<Int>()

  // It's looked for from the right, since the wall has paper on it too.
  for x in reverse 0..picture.width.to_int_clamped(0, 4096) {
    if [paper, filled].has(tab.color_at(css(".room"), F64(x), y)) {
      inside.push(x)
    } else if not inside.is_empty() {
      break
    }
  }

  (try inside.last(), try inside.first())
}

test "he's drawn in his chair until he melts off it" {
  tab = open_game()
  wait(1s)
  expect is_in_his_chair(tab)
  ooze_right(tab)
  wait(2s)
  expect not is_in_his_chair(tab)
}

test "a frozen shape is drawn where it has rolled to, and turned with it" {
  set_time_limit(120s)
  tab = open_game()
  tab.click("Circles")
  ooze_right(tab)
  wait(7s)
  tab.key_up("space")
  wait(1200ms)
  expect timer(tab) == "8.2 s"

  var model = Lesson(circles)
  for ticks in 0..984 {
    model.advance(Controls { lean: :right, is_softening: ticks < 840 })
  }

  expect 1.0 < model.pupil.pose.angle < 5.0

  // His tie, shoes and outline cover some of the 19 drops of his trousers.
  blue = TestColor { r: 59, g: 91, b: 165, a: 255 }
  drops = model.pupil.drops()
  expect Part.trousers.among(drops).count(drop => color_at(tab, drop.x, drop.y) == blue) >= 10
}

test "the teacher's view is lit on the side that she turns to, except behind the cart" {
  tab = open_game()
  tab.key_down("left")
  wait(3s)
  expect not is_lit(tab, 820.0, -190.0)
  wait(3s)
  expect is_lit(tab, 820.0, -190.0)
  expect not is_lit(tab, 1080.0, -190.0) and not is_lit(tab, 540.0, -60.0)
}

test "a second before she turns, where she'll look is tinted" {
  tab = open_game()
  tab.key_down("left")
  wait(3800ms)
  (ahead, behind) = (color_at(tab, 820.0, -190.0), color_at(tab, 1080.0, -190.0))
  wait(400ms)
  expect color_at(tab, 820.0, -190.0).b < ahead.b and not is_lit(tab, 820.0, -190.0)
  expect color_at(tab, 1080.0, -190.0) == behind
}

// The picture is 374 pixels wide. Between its round corners, a whole "Hmm?" has over 52 of them in
// that row, and the red that fills a whole "Sit up, Milton!" has 150.
test "on an upright phone, all that she says is in the picture" {
  set_time_limit(120s)
  tab = open_game()
  tab.resize(390, 800)
  tab.key_down("space")
  wait(500ms)
  tab.key_up("space")
  wait(4s)
  expect bubble_span(tab) is some((left, right)) and right - left >= 52 and 365 <= right < 373

  tab.press("r")
  ooze_right(tab)
  wait(5500ms)
  expect notices(tab) == 1
  expect bubble_span(tab) is some((left, right)) and right - left >= 149 and right < 373
}
