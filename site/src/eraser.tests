// Rubbing out, with Z and with the button.
import test_tabs { BrowserTab, TestColor, css, wait }
import ./driving { ooze_right, open_game, play, save_results }
import ./reading {
  advice, captions, color_at, earned, gold, is_in_his_chair, notices, star_status, state, timer,
}
import ./rules/playing { melt, rest, roll, until_out }
import ./rules/routes { hook_the_star }

with test_tabs

fn saved(tab: BrowserTab) -> List<Text?> {
  [tab.stored(:local, "report"), tab.stored(:local, "stars")]
}

// Samples the corner of the room that has his chair and desk.
fn colors_of_room(tab: BrowserTab) -> List<TestColor> {
  List.filled_by(15 * 12, index => {
    color_at(tab, F64(index % 15 * 24 + 20), F64(index / 15 * -24 - 12))
  })
}

// Samples a row of her speech bubble, at its longest.
fn colors_of_speech(tab: BrowserTab) -> List<TestColor> {
  List.filled_by(60, index => color_at(tab, F64(770 + index * 6), -404.0))
}

test "Z puts him back in the basket, where he waits, and it does nothing in the gallery" {
  set_time_limit(120s)
  tab = open_game()
  save_results(tab, 0, 6)
  before = saved(tab)
  tab.click("Circles")
  play(tab, [melt(:right, 800), rest(360)])
  tab.press("z")
  wait(5s)
  expect timer(tab) == "6.7 s" and state(tab) == "Runny roller" and saved(tab) == before
  play(tab, [roll(:right, until_out)])
  tab.press("z")
  expect earned(tab) == "A+ in 9.6 s"
  expect captions(tab) == ["Fig. 1: Model pupil, at 0.0 s", "Fig. 2: Roller, at 6.7 s"]
}

test "while he waits after Z, the advice says how to carry on, and at 0.0 s it starts over" {
  set_time_limit(120s)
  tab = open_game()
  tab.click("Circles")
  play(tab, [melt(:right, 800), rest(360)])
  tab.press("z")
  expect advice(tab) == "Rubbed out. Lean or melt to carry on."
  wait(5s)
  expect advice(tab) == "Rubbed out. Lean or melt to carry on."
  play(tab, [melt(:upright, 1)])
  expect advice(tab) == "Nice and round. Now let go."
  for _ in 0..3 { tab.press("z") }
  expect timer(tab) == "0.0 s"
  expect advice(tab) == "She never takes her eyes off that floor. Pour him into the wastebasket."
}

test "while he waits, he's drawn as he was then, and not as he is at the start" {
  set_time_limit(120s)
  tab = open_game()
  play(tab, [melt(:right, 120), rest(60)])
  before = colors_of_room(tab)
  play(tab, [melt(:right, 360)])
  expect colors_of_room(tab) != before
  tab.press("z")
  wait(1s)
  expect timer(tab) == "1.5 s" and colors_of_room(tab) == before
}

test "the star goes back to its place, unless he took it over three seconds ago" {
  set_time_limit(120s)
  tab = open_game()
  play(tab, hook_the_star + [melt(:right, 90), rest(360)])
  tab.press("z")
  expect timer(tab) == "2.0 s" and star_status(tab) == "Star: got it"
  play(tab, [melt(:right, 160)])
  tab.press("z")
  wait(100ms)
  expect timer(tab) == "0.4 s" and star_status(tab) == "Star: needs a hook"
  expect color_at(tab, 50.0, -150.0) == gold
}

test "Z stops at the start, counts once when it's held, and can't reach past the card or a restart" {
  set_time_limit(120s)
  tab = open_game()
  tab.click("Circles")
  play(tab, [melt(:right, 200)])
  for _ in 0..2 {
    tab.press("z")
    wait(200ms)
    expect timer(tab) == "0.0 s" and is_in_his_chair(tab)
  }

  play(tab, [melt(:right, 780)])
  tab.key_down("z")
  for _ in 0..10 {
    wait(100ms)
    tab.key_repeat("z")
  }

  tab.key_up("z")
  expect timer(tab) == "3.5 s"
  for key in ["c", "z", "c"] { tab.press(key) }
  wait(200ms)
  expect timer(tab) == "3.5 s"
  for key in ["r", "z"] { tab.press(key) }
  wait(200ms)
  expect timer(tab) == "0.0 s" and is_in_his_chair(tab)
}

test "with keys held he goes on at once, and a notice is still on the bar" {
  set_time_limit(120s)
  tab = open_game()
  ooze_right(tab)
  wait(5500ms)
  expect notices(tab) == 1
  tab.press("z")
  wait(500ms)
  expect timer(tab) == "3.0 s" and state(tab) == "Runny puddle" and notices(tab) == 1
}

test "back in her first telling-off, she says what she said then, though he has two notices" {
  set_time_limit(120s)
  tab = open_game()
  play(tab, [melt(:right, 720)])
  first_words = colors_of_speech(tab)
  play(tab, [melt(:right, 720)])
  expect notices(tab) == 2 and colors_of_speech(tab) != first_words
  for _ in 0..2 { tab.press("z") }
  wait(200ms)
  expect timer(tab) == "6.0 s" and notices(tab) == 2 and colors_of_speech(tab) == first_words
}

test "the button names its key, and rubs out once for a click, a tap or Enter, however long" {
  set_time_limit(120s)
  tab = open_game()
  expect tab.texts(css(".eraser")) == ["Rub out (Z)"]
  play(tab, [roll(:left, 1560)])
  tab.click("Rub out")
  expect timer(tab) == "10.0 s"
  tab.tap("Rub out")
  expect timer(tab) == "7.0 s"
  tab.focus("Rub out")
  tab.key_down("enter")
  tab.key_repeat("enter")
  tab.key_up("enter")
  expect timer(tab) == "4.0 s"

  // Space melts him, though the button has the focus.
  play(tab, [melt(:upright, 60)])
  expect timer(tab) == "4.5 s"
}
