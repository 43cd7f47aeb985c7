// How the page fits each size of screen.
import test_tabs { BoundingBox, BrowserTab, TestColor, css, wait }
import ./driving { open_game, play, roll_out, save_results, screens }
import ./reading { advice, color_at, state }
import ./rules/playing { melt, roll }
import ./rules/routes { roll_back_first, to_the_exam_chart }
import ./rules/timetable { rooms }

with test_tabs

fn window_of(width: Int, height: Int) -> BoundingBox {
  BoundingBox { x: 0.0, y: 0.0, width: F64(width), height: F64(height) }
}

fn is_inside(part: BoundingBox, whole: BoundingBox) -> Bool {
  whole.x <= part.x
    and part.x + part.width <= whole.x + whole.width
    and whole.y <= part.y
    and part.y + part.height <= whole.y + whole.height
}

fn open_on_each_screen() -> (BrowserTab, BoundingBox) {
  (width, height, pixel_ratio) = screens[each(0..screens.size)]
  tab = open_game()
  tab.resize(width, height, pixel_ratio: pixel_ratio)
  wait(200ms)
  (tab, window_of(width, height))
}

fn pixels(tab: BrowserTab, side: Str) -> F64 {
  tab.attribute(css(".room"), side)?.to_float() else panic("the canvas has no {side}")
}

test "on every screen, the room is drawn in its true proportions" {
  set_time_limit(120s)
  (tab, _) = open_on_each_screen()
  shown = tab.bounding_box(css(".room"))
  aspect = shown.width / shown.height
  expect (pixels(tab, "width") / pixels(tab, "height")).is_near(aspect, 0.02)

  // The camera can't show more than the room's width, so a wider picture would be stretched.
  expect aspect < 16.0 / 7.0 + 0.02
}

test "a 5K screen shows the whole room, as far as the door" {
  set_time_limit(120s)
  tab = open_game()
  tab.resize(2560, 1340, pixel_ratio: 2.0)
  wait(200ms)
  expect color_at(tab, 1537.0, -262.0) == TestColor { r: 255, g: 224, b: 102, a: 255 }
}

test "on every screen, all that it takes to play is in the window and uncovered" {
  set_time_limit(120s)
  (tab, window) = open_on_each_screen()

  // This room opens with one of the longest tips.
  tab.click("Circles")
  parts = tab.bounding_boxes(css("header button, .figures, .room, .advice, .pads button"))
  expect parts.size == 16
  for index, part in parts {
    expect is_inside(part, window) and parts[..index].all(other => not other.overlaps(part))
  }

  figures = tab.bounding_boxes(css(".figures > *"))
  for index, figure in figures {
    expect is_inside(figure, tab.bounding_box(css(".figures")))
    expect figures[..index].all(other => not other.overlaps(figure))
  }

  expect tab.bounding_box(css(".room")).height >= window.height * 0.3
  expect tab.bounding_boxes(css(".pads button")).all(pad => min(pad.width, pad.height) >= 44.0)
}

test "on a phone that's on its side, the pads don't cover him" {
  tab = open_game()
  tab.resize(844, 340)
  picture = tab.bounding_box(css(".room"))
  expect tab.bounding_boxes(css(".pads button")).all(pad => not pad.overlaps(picture))
}

test "he's told that his wedge is the wrong way round, in words that fit on every screen" {
  set_time_limit(120s)
  tab = open_game()
  tab.click("Final Exam")
  play(tab, to_the_exam_chart + [melt(:right, 120), roll(:right, 120)])
  expect state(tab) == "Rigid wedge"
  expect advice(tab)
    == "Wrong end! Melt him leftward into the lockers, so that his thin end points at the chart."
  for (width, height, _) in screens {
    tab.resize(width, height)
    window = window_of(width, height)
    words = tab.bounding_box(css(".advice"))
    expect is_inside(words, window)
    for pad in tab.bounding_boxes(css(".pads button")) {
      expect is_inside(pad, window) and not pad.overlaps(words)
    }
  }

  play(tab, [melt(:left, 240), roll(:right, 240)])
  expect advice(tab) == "Question three: get over the lockers."
}

test "on a small screen, so are the gallery's mark and buttons" {
  set_time_limit(120s)
  (width, height) = each((320, 480), (568, 280))
  tab = open_game()
  tab.resize(width, height)
  roll_out(tab)
  wait(1s)
  sheet = tab.bounding_box(css(".gallery"))
  expect is_inside(sheet, window_of(width, height))
  expect tab.bounding_boxes(css(".grade, .gallery button")).all(part => is_inside(part, sheet))
}

test "the card's headings stay in view as its rooms scroll, and never cover the one in focus" {
  tab = open_game()
  tab.resize(568, 280)
  tab.press("c")
  wait(500ms)
  heading = css(".report-card th:first-child")
  place = tab.bounding_box(heading)
  for room in rooms + rooms.reversed() {
    tab.focus("Play {room.title}")
    expect tab.bounding_box(heading) == place
    expect not tab.bounding_box("Play {room.title}").overlaps(place)
  }
}

test "on a small screen, the star's caption shows, and the card fits and scrolls to every room" {
  set_time_limit(120s)
  tab = open_game()
  save_results(tab, 6, 6)
  tab.click("Circles")
  play(tab, roll_back_first)
  for (width, height) in [(320, 480), (568, 280)] {
    tab.resize(width, height)
    wait(500ms)
    expect is_inside(tab.bounding_box(css("li .star")), tab.bounding_box(css(".gallery ol")))
    tab.press("c")
    wait(500ms)
    sheet = tab.bounding_box(css(".report-card"))
    expect is_inside(sheet, window_of(width, height))
    for index, room in rooms {
      tab.focus("Play {room.title}")
      shown =
        ".totals > *, .report-card header button, tr:nth-child({index + 1}) :is(button, canvas)"
      expect tab.bounding_boxes(css(shown)).all(part => is_inside(part, sheet))
    }

    tab.tap("Close")
  }
}
