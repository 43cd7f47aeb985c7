// Playing by touch.
import test_tabs { becomes_true, css, wait }
import ./driving { open_game }
import ./reading { earned, state, timer }

with test_tabs

test "it fits a phone, where two thumbs play it and an interrupted touch lets go" {
  tab = open_game()
  tab.resize(390, 800)
  expect not tab.overflows_horizontally(css("html"))
  tab.finger_down(css(".pad-melt"), 20.0, 20.0)
  tab.finger_down(css(".pad-right"), 20.0, 20.0, finger: 2)
  wait(3s)
  expect state(tab) == "Runny puddle" and tab.count(css(".held")) == 2
  tab.cancel_touch()
  wait(200ms)
  expect state(tab) == "Rigid puddle" and tab.count(css(".held")) == 0
}

test "with Space and the pad both held, he stays soft until the finger lifts too" {
  tab = open_game()
  tab.key_down("space")
  tab.finger_down(css(".pad-melt"), 20.0, 20.0)
  wait(500ms)
  tab.key_up("space")
  wait(500ms)
  expect state(tab).starts_with("Runny")
  tab.finger_up()
  wait(100ms)
  expect state(tab).starts_with("Rigid")
}

test "on a small screen, a third finger rubs out while two pads are held" {
  set_time_limit(120s)
  (width, height) = each((320, 480), (568, 280))
  tab = open_game()
  tab.resize(width, height)
  tab.click("Circles")
  tab.finger_down(css(".pad-melt"), 20.0, 20.0)
  tab.finger_down(css(".pad-right"), 20.0, 20.0, finger: 2)
  wait(4s)
  tab.finger_down("Rub out", 20.0, 20.0, finger: 3)
  tab.finger_up(finger: 3)
  expect timer(tab) == "1.0 s" and tab.count(css(".held")) == 2

  // That's 680 more ticks.
  wait(5667ms)
  tab.finger_up()
  expect becomes_true(5s, () => tab.is_visible("Out of Circles!"))
  expect earned(tab) == "A+ in 9.6 s"
}
