// The game as a whole. The page's other tests are in a file for each subject.
import test_tabs { BrowserTab, becomes_true, css, wait }
import ./driving { ooze_right, open_game, play, roll_out }
import ./reading { is_in_his_chair, notices, state, timer }
import ./rules/playing { melt, rest, roll, until_out }
import ./rules/timetable { rooms }

with test_tabs

// Holds the keys until the page shows these words.
fn hold_until(tab: BrowserTab, keys: [Str], words: Str) {
  for key in keys { tab.key_down(key) }
  expect becomes_true(15s, () => tab.has_text(css("main"), words))
  for key in keys { tab.key_up(key) }
}

// The clock and the notices

test "the clock waits for the first move, and R starts the room again" {
  tab = open_game()
  wait(1s)
  expect timer(tab) == "0.0 s" and state(tab) == "Rigid model pupil"
  ooze_right(tab)
  wait(3s)
  expect timer(tab) is "2.9 s" | "3.0 s" and state(tab) == "Runny puddle"
  tab.key_up("space")
  tab.key_up("right")
  wait(200ms)
  expect state(tab) == "Rigid puddle"
  tab.press("r")
  wait(200ms)
  expect timer(tab) == "0.0 s" and is_in_his_chair(tab)
}

test "the clock keeps time on a screen that's quicker than its ticks" {
  set_time_limit(120s)
  tab = open_game()
  tab.set_frame_rate(144)
  wait(100ms)
  tab.key_down("left")
  wait(550ms)
  expect timer(tab) == "0.6 s"
}

test "notices are counted, and the third puts him back in his chair" {
  set_time_limit(120s)
  tab = open_game()
  tab.click("Circles")
  ooze_right(tab)
  wait(6500ms)

  // He tips out of the basket, and melts again under her nose.
  tab.key_up("space")
  wait(700ms)
  tab.key_down("space")
  for count in 1..=3 {
    expect becomes_true(15s, () => notices(tab) == count)
    expect tab.name_of(css(".notices")) == "{count} of 3 notices"
  }

  expect tab.is_visible("That's three notices. Back to his desk he goes.")
  tab.key_up("space")
  tab.key_up("right")
  wait(2500ms)
  expect notices(tab) == 0 and timer(tab) == "0.0 s" and is_in_his_chair(tab)
  expect tab.texts(css("h2")) == ["2. Circles"] and tab.count(css(".rooms small")) == 0
}

// The rooms

test "every room is open from the start, and R stays in it" {
  tab = open_game()
  for index, room in reverse rooms {
    tab.click(room.title)
    tab.press("r")
    expect tab.texts(css("h2")) == ["{index + 1}. {room.title}"]
  }
}

test "the last room ends the day, and leads back to the first" {
  set_time_limit(120s)
  tab = open_game()
  tab.click("Final Exam")
  hold_until(tab, ["space", "right"], "Nice and round")
  hold_until(tab, ["right"], "Question two")

  // He waits for her to look away before he backs into the corner.
  hold_until(tab, [], "12.5 s")
  hold_until(tab, ["space", "left"], "Runny wedge")
  hold_until(tab, ["right"], "Question three")
  hold_until(tab, [], "24.5 s")
  hold_until(tab, ["space", "right"], "That's a hook!")
  hold_until(tab, [], "School's out!")
  expect tab.texts(css(".gallery strong"))
    == ["Fig. 1: Model pupil", "Fig. 2: Roller", "Fig. 3: Wedge", "Fig. 4: Hook"]
  wait(1s)
  tab.click("Start a new day")
  expect tab.texts(css("h2")) == ["1. Long Division"] and timer(tab) == "0.0 s"
}

// The marks

test "oozing on regardless is noticed twice, which costs two grades" {
  set_time_limit(120s)
  tab = open_game()
  ooze_right(tab)
  expect becomes_true(16s, () => tab.is_visible("Out of Long Division!"))
  expect tab.texts(css(".result")) == ["14.5 s and 2 notices. An A+ takes 24 s or less, unnoticed."]
  expect tab.texts(css(".grade")) == ["B"] and tab.texts(css(".rooms small")) == ["B"]
}

test "being late as well costs a third, and that C is his best so far" {
  set_time_limit(120s)
  tab = open_game()
  play(tab, [roll(:right, 1), rest(1559), melt(:right, until_out)])
  expect tab.texts(css(".result")) == ["27.4 s and 2 notices. An A+ takes 24 s or less, unnoticed."]
  expect tab.texts(css(".grade")) == ["C"] and tab.is_visible("Your best: C in 27.4 s")
  expect tab.texts(css(".gallery strong")) == ["Fig. 1: Model pupil"]
  expect tab.texts(css("[aria-label='Long Division'] small")) == ["C"]
}

test "an escape that's only just late doesn't show a time that earns an A+" {
  set_time_limit(120s)
  tab = open_game()
  roll_out(tab, dawdle: 2400ms)
  expect tab.texts(css(".grade")) == ["A"]
  expect tab.texts(css(".result")) == ["12.1 s and 0 notices. An A+ takes 12 s or less, unnoticed."]
}

test "a slow escape earns less, and the best mark outlasts it and a reload" {
  set_time_limit(120s)
  tab = open_game()
  roll_out(tab)
  tab.key_up("right")
  best_time = timer(tab)
  expect tab.texts(css(".grade")) == ["A+"]
  wait(1s)
  tab.click("Try again")
  roll_out(tab, dawdle: 4s)
  expect tab.texts(css(".grade")) == ["A"] and tab.is_visible("Your best: A+ in {best_time}")
  tab.reload()
  expect tab.texts(css(".rooms small")) == ["A+"]
  expect tab.count(css("[aria-label=Circles] small")) == 1
}

test "a saved mark is shown, and one that can't be read doesn't stop the game" {
  tab = open_game()
  tab.store(:local, "report", `{"best":{"Triangles":{"faults":3,"ticks":900}}}`)
  tab.reload()
  expect tab.texts(css("[aria-label=Triangles] small")) == ["C"]
  tab.store(:local, "report", `{"best":{"Triangles":{"faults":5,"ticks":900}}}`)
  tab.reload()
  expect tab.count(css(".rooms small")) == 0 and state(tab) == "Rigid model pupil"
}
