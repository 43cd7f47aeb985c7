// The gallery's pictures and buttons.
import test_tabs { BrowserTab, becomes_true, css, wait }
import ./driving { open_game, roll_out, screens }
import ./reading { color_at, ink, is_card_open, timer }
import ./rules/lesson { Controls, Lesson }
import ./rules/plane { Bounds }
import ./rules/timetable { circles }

with test_tabs

// Whether the leftmost line of his snap is drawn, 12 ticks after he froze.
fn has_snap(tab: BrowserTab, model: Lesson) -> Bool {
  bounds = Bounds.around(model.pupil.drops())
  color_at(tab, bounds.left - 36.0, bounds.center().y) == ink
}

// Taps a point of the window, whatever is there.
fn tap_at(tab: BrowserTab, x: F64, y: F64) {
  sheet = tab.bounding_box(css(".gallery"))
  tab.finger_down(css(".gallery"), x - sheet.x, y - sheet.y)
  tab.finger_up()
}

test "the door opens a gallery of his shapes, which a stray Space doesn't close" {
  set_time_limit(120s)
  tab = open_game()
  roll_out(tab)
  tab.press("space")
  expect tab.texts(css(".gallery strong")) == ["Fig. 1: Model pupil", "Fig. 2: Roller"]
  expect tab.texts(css(".gallery li small")) == ["at 0.0 s", "at 6.8 s"]
  expect tab.texts(css(".result"))
    == ["{timer(tab)} and 0 notices. An A+ takes 12 s or less, unnoticed."]

  // A roller fills the left of its picture, where a boy sitting upright leaves it empty.
  expect tab.color_at(css("li:nth-child(1) canvas"), 28.0, 65.0).a == 0
  expect tab.color_at(css("li:nth-child(2) canvas"), 28.0, 65.0).a == 255

  // The key that took him through the door doesn't start the next lesson.
  tab.press("enter")
  wait(500ms)
  expect tab.texts(css("h2")) == ["3. Parabolas"] and timer(tab) == "0.0 s"
}

test "every freeze has its snap, but only a used one has a figure in the gallery" {
  set_time_limit(120s)
  tab = open_game()
  tab.click("Circles")
  tab.key_down("right")
  var model = Lesson(circles)
  for tenths in [3, 3, 3, 3, 67] {
    tab.key_down("space")
    wait(100ms * tenths)
    tab.key_up("space")
    wait(100ms)
    for tick in 0..(tenths + 1) * 12 {
      model.advance(Controls { lean: :right, is_softening: tick < tenths * 12 })
    }

    expect has_snap(tab, model)
    wait(200ms)
    for _ in 0..24 { model.advance(Controls { lean: :right }) }
    expect not has_snap(tab, model)
  }

  expect becomes_true(5s, () => tab.is_visible("Out of Circles!"))
  expect tab.texts(css(".gallery strong")) == ["Fig. 1: Model pupil", "Fig. 2: Roller"]
  expect tab.texts(css(".gallery li small")) == ["at 0.0 s", "at 9.1 s"]
}

test "a last tap on a pad doesn't throw the gallery away" {
  set_time_limit(120s)
  (width, height) = each((320, 568), (375, 560))
  tab = open_game()
  tab.resize(width, height)
  pads = tab.bounding_boxes(css(".pads button"))
  roll_out(tab, extra_shapes: 1)
  wait(300ms)
  for pad in pads {
    for across in [0.1, 0.5, 0.9] {
      for down in [0.1, 0.5, 0.9] {
        tap_at(tab, pad.x + pad.width * across, pad.y + pad.height * down)
        expect tab.is_visible("Out of Circles!") and not is_card_open(tab)
      }
    }
  }

  wait(2s)
  tab.tap("Next class")
  expect tab.texts(css("h2")) == ["3. Parabolas"]
}

// A pad could have been under any of them, so this doesn't rely on the layout.
test "on every screen, no gallery button takes a tap for a second, but Enter works at once" {
  set_time_limit(120s)
  tab = open_game()
  (extra_shapes, pause) = each((0, 0ms), (1, 900ms), (6, 400ms))
  roll_out(tab, extra_shapes: extra_shapes)
  wait(pause)
  for (width, height, _) in screens {
    tab.resize(width, height)
    for button in tab.bounding_boxes(css(".gallery button")) {
      tap_at(tab, button.x + button.width / 2.0, button.y + button.height / 2.0)
      expect tab.is_visible("Out of Circles!") and not is_card_open(tab)
    }
  }

  tab.press("enter")
  expect tab.texts(css("h2")) == ["3. Parabolas"]
}

test "nor does a press that begins in that second, however late it ends" {
  set_time_limit(120s)
  tab = open_game()
  roll_out(tab)
  wait(900ms)
  tab.finger_down("Try again", 20.0, 20.0)
  wait(200ms)
  tab.finger_up()
  expect tab.is_visible("Out of Circles!")
  tab.tap("Try again")
  expect tab.texts(css("h2")) == ["2. Circles"] and timer(tab) == "0.0 s"
}

test "Enter presses a gallery button at once" {
  set_time_limit(120s)
  tab = open_game()
  roll_out(tab)
  tab.press_in("Try again", "enter")
  expect tab.texts(css("h2")) == ["2. Circles"] and timer(tab) == "0.0 s"
}
