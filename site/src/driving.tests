// Ways of playing the page, which its tests share.
import json
import test_tabs { BrowserTab, becomes_true, css, open_tab, wait }
import ./rules/lesson { Lesson }
import ./rules/marks { Mark, Report }
import ./rules/playing { Move, melt, rest }
import ./rules/timetable { long_division, rooms }
import ./rules/trophies { Drop, Picture, Trophies }

// A wait is in whole milliseconds, so this starts halfway through a tick, where rounding can't gain
// or lose one.
pub fn open_game() -> BrowserTab {
  tab = open_tab("/")
  tab.set_frame_rate(10)
  wait(4ms)
  tab
}

pub fn ooze_right(tab: BrowserTab) {
  tab.key_down("space")
  tab.key_down("right")
}

// Plays the moves to the tick, and stops early if he gets out.
pub fn play(tab: BrowserTab, moves: [Move]) {
  for move in moves {
    var keys = List<Str>()
    if move.controls.is_softening { keys.push("space") }
    if move.controls.lean != :upright { keys.push(move.controls.lean.name) }
    for key in keys { tab.key_down(key) }
    milliseconds = (move.ticks * 1000 + 60) / 120
    for passed in 0..milliseconds by 500 {
      if tab.count(css(".gallery")) == 0 { wait(1ms * min(milliseconds - passed, 500)) }
    }

    for key in keys { tab.key_up(key) }
  }
}

// Leaves Circles as a roller, with the right arrow still down. First he holds each extra shape for
// long enough to get it into the gallery, and he sits in the basket for `dawdle`.
pub fn roll_out(tab: BrowserTab, extra_shapes: Int = 0, dawdle: Duration = 0s) {
  tab.click("Circles")
  for _ in 0..extra_shapes { play(tab, [melt(:upright, 12), rest(132)]) }
  play(tab, [melt(:right, 816)])
  wait(dawdle)
  tab.key_down("right")
  expect becomes_true(5s, () => tab.is_visible("Out of Circles!"))
  expect tab.count(css(".gallery li")) == 2 + extra_shapes
}

// Saves an A+ in the first `marks` rooms and a B in the rest, and a star in the first `stars`.
pub fn save_results(tab: BrowserTab, marks: Int, stars: Int) {
  var report = Report {}, won = Trophies {}
  seated = Lesson(long_division).pupil.drops().map(drop => Drop { x: drop.x, y: drop.y })
  for index, room in rooms {
    report.record(room.title, Mark { faults: if index < marks { 0 } else { 2 }, ticks: 1400 })
    if index < stars { won.pictures[room.title] = Picture { drops: seated } }
  }

  tab.store(:local, "report", json.encode(report))
  tab.store(:local, "stars", json.encode(won))
}

// Phones both ways up, tablets, laptops and large monitors, less the browser's own bars.
pub const screens: List<(Int, Int, F64)> = [
  (320, 480, 2.0),
  (375, 560, 2.0),
  (390, 700, 3.0),
  (568, 280, 2.0),
  (667, 330, 2.0),
  (844, 340, 3.0),
  (650, 590, 1.0),
  (768, 950, 2.0),
  (1024, 600, 1.0),
  (1280, 560, 1.5),
  (1920, 950, 1.0),
  (2560, 1340, 2.0),
  (5120, 2700, 1.0),
]
