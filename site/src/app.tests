import test_tabs { BrowserTab, TestColor, becomes_true, css, wait }
import ./driving { ooze_right, open_game, play, roll_out, save_results }
import ./reading {
  advice, captions, color_at, colors_in, column, earned, gold, is_in_his_chair, notices, paper,
  star_status, state, timer, totals, trophy,
}
import ./rules/anatomy
import ./rules/lesson { Lesson }
import ./rules/playing { Move, melt, rest, roll, until_out }
import ./rules/routes {
  hook_and_barge, hook_and_sneak, hook_the_star, hook_twice, roll_back_first, roll_straight_out,
  wedge_the_star,
}
import ./rules/timetable { long_division, rooms }

with test_tabs

test "the clock keeps time on a screen that's quicker than its ticks" {
  set_time_limit(120s)
  tab = open_game()
  tab.set_frame_rate(144)
  wait(100ms)
  tab.key_down("left")
  wait(550ms)
  expect timer(tab) == "0.6 s"
}

test "the clock waits for the first move, and R starts the room again" {
  tab = open_game()
  wait(1s)
  expect timer(tab) == "0.0 s" and state(tab) == "Rigid model pupil"
  ooze_right(tab)
  wait(3s)
  expect timer(tab) is "2.9 s" | "3.0 s" and state(tab) == "Runny puddle"
  tab.key_up("space")
  tab.key_up("right")
  wait(200ms)
  expect state(tab) == "Rigid puddle"
  tab.press("r")
  wait(200ms)
  expect timer(tab) == "0.0 s" and is_in_his_chair(tab)
}

test "notices are counted, and the third puts him back in his chair" {
  set_time_limit(120s)
  tab = open_game()
  tab.click("Circles")
  ooze_right(tab)
  wait(6500ms)

  // He tips out of the basket, and melts again under her nose.
  tab.key_up("space")
  wait(700ms)
  tab.key_down("space")
  for count in 1..=3 {
    expect becomes_true(15s, () => notices(tab) == count)
    expect tab.name_of(css(".notices")) == "{count} of 3 notices"
  }

  expect tab.is_visible("That's three notices. Back to his desk he goes.")
  tab.key_up("space")
  tab.key_up("right")
  wait(2500ms)
  expect notices(tab) == 0 and timer(tab) == "0.0 s" and is_in_his_chair(tab)
  expect tab.texts(css("h2")) == ["2. Circles"] and tab.count(css(".rooms small")) == 0
}

test "a slow escape earns less, and the best mark outlasts it and a reload" {
  set_time_limit(120s)
  tab = open_game()
  roll_out(tab)
  tab.key_up("right")
  best_time = timer(tab)
  expect tab.texts(css(".grade")) == ["A+"]
  wait(1s)
  tab.click("Try again")
  roll_out(tab, dawdle: 4s)
  expect tab.texts(css(".grade")) == ["A"] and tab.is_visible("Your best: A+ in {best_time}")
  tab.reload()
  expect tab.texts(css(".rooms small")) == ["A+"]
  expect tab.count(css("[aria-label=Circles] small")) == 1
}

test "an escape that's only just late doesn't show a time that earns an A+" {
  set_time_limit(120s)
  tab = open_game()
  roll_out(tab, dawdle: 2400ms)
  expect tab.texts(css(".grade")) == ["A"]
  expect tab.texts(css(".result")) == ["12.1 s and 0 notices. An A+ takes 12 s or less, unnoticed."]
}

test "oozing on regardless is noticed twice, which costs two grades" {
  set_time_limit(120s)
  tab = open_game()
  ooze_right(tab)
  expect becomes_true(16s, () => tab.is_visible("Out of Long Division!"))
  expect tab.texts(css(".result")) == ["14.5 s and 2 notices. An A+ takes 24 s or less, unnoticed."]
  expect tab.texts(css(".grade")) == ["B"] and tab.texts(css(".rooms small")) == ["B"]
}

// Holds the keys until the page shows these words.
fn hold_until(tab: BrowserTab, keys: [Str], words: Str) {
  for key in keys { tab.key_down(key) }
  expect becomes_true(15s, () => tab.has_text(css("main"), words))
  for key in keys { tab.key_up(key) }
}

test "the last room ends the day, and leads back to the first" {
  set_time_limit(120s)
  tab = open_game()
  tab.click("Final Exam")
  hold_until(tab, ["space", "right"], "Nice and round")
  hold_until(tab, ["right"], "Question two")

  // He waits for her to look away before he backs into the corner.
  hold_until(tab, [], "12.5 s")
  hold_until(tab, ["space", "left"], "Runny wedge")
  hold_until(tab, ["right"], "Question three")
  hold_until(tab, [], "24.5 s")
  hold_until(tab, ["space", "right"], "That's a hook!")
  hold_until(tab, [], "School's out!")
  expect tab.texts(css(".gallery strong"))
    == ["Fig. 1: Model pupil", "Fig. 2: Roller", "Fig. 3: Wedge", "Fig. 4: Hook"]
  wait(1s)
  tab.click("Start a new day")
  expect tab.texts(css("h2")) == ["1. Long Division"] and timer(tab) == "0.0 s"
}

test "a saved mark is shown, and one that can't be read doesn't stop the game" {
  tab = open_game()
  tab.store(:local, "report", `{"best":{"Triangles":{"faults":3,"ticks":900}}}`)
  tab.reload()
  expect tab.texts(css("[aria-label=Triangles] small")) == ["C"]
  tab.store(:local, "report", `{"best":{"Triangles":{"faults":5,"ticks":900}}}`)
  tab.reload()
  expect tab.count(css(".rooms small")) == 0 and state(tab) == "Rigid model pupil"
}

test "every room is open from the start, and R stays in it" {
  tab = open_game()
  for index, room in reverse rooms {
    tab.click(room.title)
    tab.press("r")
    expect tab.texts(css("h2")) == ["{index + 1}. {room.title}"]
  }
}

test "each room shows its star, under a label, and the bar says what it needs" {
  set_time_limit(120s)
  tab = open_game()
  for index, shape in ["hook", "roller", "wedge", "hook", "wedge", "roller"] {
    tab.click(rooms[index].title)
    wait(200ms)
    place = rooms[index].star.place
    expect star_status(tab) == "Star: needs a {shape}" and color_at(tab, place.x, place.y) == gold
    expect color_at(tab, place.x + 20.0, place.y - 63.0) == paper
  }
}

// The model says where on the page to look for him.
fn play_both(tab: BrowserTab, edit model: Lesson, move: Move) {
  play(tab, [move])
  playing.play(edit model, [move])
}

fn wears_star(tab: BrowserTab, model: Lesson) -> Bool {
  chest = model.pupil.drops()[anatomy.chest]
  color_at(tab, chest.x, chest.y) == gold
}

test "he wears the star, rigid or soft, until a notice puts it back" {
  set_time_limit(120s)
  tab = open_game()
  var model = Lesson(long_division)
  play_both(tab, edit model, melt(:left, 140))
  expect star_status(tab) == "Star: needs a hook" and not wears_star(tab, model)
  for move in [rest(10), melt(:right, 450)] {
    play_both(tab, edit model, move)
    expect star_status(tab) == "Star: got it" and wears_star(tab, model)
    expect color_at(tab, 50.0, -150.0) != gold
  }

  play_both(tab, edit model, melt(:right, 200))
  expect star_status(tab) == "Star: needs a hook" and not wears_star(tab, model)
  expect color_at(tab, 50.0, -150.0) == gold
  expect tab.is_visible("She saw him ooze, and took his star! It's back in its place.")
}

// Whether there's a pointer at the left of the picture and at its right, at this height in the
// room.
fn pointers(tab: BrowserTab, y: F64) -> (Bool, Bool) {
  picture = tab.bounding_box(css(".room"))
  scale = picture.height / 700.0
  row = (y + 620.0) * scale
  (
    tab.color_at(css(".room"), 22.0 * scale, row) == gold,
    tab.color_at(css(".room"), picture.width - 22.0 * scale, row) == gold,
  )
}

test "on a phone, a pointer shows the way to a star that's in its place but out of the picture" {
  set_time_limit(120s)
  tab = open_game()
  tab.resize(390, 800)
  tab.click("Parabolas")
  wait(200ms)
  expect star_status(tab) == "Star: needs a wedge" and pointers(tab, -30.0) == (false, true)

  tab.click("Long Division")
  wait(200ms)
  expect pointers(tab, -150.0) == (false, false)
  play(tab, hook_the_star + [melt(:right, 450)])
  expect star_status(tab) == "Star: got it" and pointers(tab, -150.0) == (false, false)
  play(tab, [melt(:right, 200)])
  expect notices(tab) == 1 and pointers(tab, -150.0) == (true, false)
}

test "the gallery says which shape won the star" {
  set_time_limit(120s)
  tab = open_game()
  play(tab, hook_and_sneak)
  expect earned(tab) == "A+ in 22.9 s" and not tab.is_visible("The star needs a hook.")
  expect captions(tab) == [
    "Fig. 1: Model pupil, at 0.0 s",
    "Fig. 2: Hook, at 1.2 s, Won the star",
    "Fig. 3: Puddle, at 5.0 s",
    "Fig. 4: Puddle, at 11.0 s",
    "Fig. 5: Squiggle, at 18.0 s",
  ]
}

test "if it was confiscated, the gallery keeps the hook, and says what the star needs" {
  set_time_limit(120s)
  tab = open_game()
  play(tab, hook_and_barge)
  expect earned(tab) == "B in 16.5 s" and tab.is_visible("The star needs a hook.")
  expect captions(tab) == ["Fig. 1: Model pupil, at 0.0 s", "Fig. 2: Hook, at 1.2 s"]
}

test "of two hooks that took the star, only the last one won it" {
  set_time_limit(120s)
  tab = open_game()
  play(tab, hook_twice)
  expect earned(tab) == "B in 28.8 s" and tab.count(css(".gallery .star")) == 1
  expect captions(tab)[1..3] == ["Fig. 2: Hook, at 1.2 s", "Fig. 3: Hook, at 6.7 s, Won the star"]
}

fn starred_rooms(tab: BrowserTab) -> List<Text> {
  rooms
    .map(room => room.title)
    .filter(title => { tab.count(css(".rooms [aria-label='{title}'] .star")) == 1 })
}

test "a star is saved whatever the mark, and outlasts a better one and a reload" {
  set_time_limit(120s)
  tab = open_game()
  tab.click("Circles")
  play(tab, roll_straight_out)
  expect earned(tab) == "A+ in 9.6 s" and starred_rooms(tab).is_empty()
  tab.press("r")
  play(tab, roll_back_first)
  expect earned(tab) == "A in 15.7 s" and starred_rooms(tab) == ["Circles"]
  expect captions(tab)
    == ["Fig. 1: Model pupil, at 0.0 s", "Fig. 2: Roller, at 6.7 s, Won the star"]

  roller = colors_in(tab, ".gallery li:nth-child(2) canvas")

  // It's there to take again.
  tab.press("r")
  wait(100ms)
  expect star_status(tab) == "Star: needs a roller" and color_at(tab, 300.0, -60.0) == gold
  play(tab, roll_straight_out)
  expect tab.is_visible("The star needs a roller.")
  tab.reload()
  expect starred_rooms(tab) == ["Circles"] and tab.texts(css(".rooms small")) == ["A+"]
  tab.press("c")
  expect totals(tab) == ["A+: 1 of 6", "Stars: 1 of 6"]
  expect column(tab, 3) == ["Not yet", "A+ in 9.6 s", "Not yet", "Not yet", "Not yet", "Not yet"]
  expect tab.count(css(".report-card .star")) == 1 and colors_in(tab, trophy(2)) == roller
}

test "a restart puts the star back, and saves nothing" {
  set_time_limit(120s)
  tab = open_game()
  tab.click("Parabolas")
  play(tab, wedge_the_star)
  expect star_status(tab) == "Star: got it" and timer(tab) == "14.6 s"
  tab.press("r")
  wait(100ms)
  expect star_status(tab) == "Star: needs a wedge" and color_at(tab, 930.0, -30.0) == gold
  expect tab.stored(:local, "stars") is none and tab.stored(:local, "report") is none
}

test "saved stars that can't be read don't stop the game, or lose a mark" {
  tab = open_game()
  tab.store(:local, "report", `{"best":{"Circles":{"faults":0,"ticks":1150}}}`)
  for (count, x, is_readable) in [(68, "5", true), (67, "5", false), (68, "1e9", false)] {
    drops = List.filled(count, "\{\"x\":{x},\"y\":0}").join(",")
    tab.store(:local, "stars", "\{\"pictures\":\{\"Circles\":\{\"drops\":[{drops}]}}}")
    tab.reload()
    expect starred_rooms(tab).has("Circles") == is_readable
    expect tab.texts(css(".rooms small")) == ["A+"]
  }
}

fn saved(tab: BrowserTab) -> List<Text?> {
  [tab.stored(:local, "report"), tab.stored(:local, "stars")]
}

test "Z puts him back in the basket, where he waits, and it does nothing in the gallery" {
  set_time_limit(120s)
  tab = open_game()
  save_results(tab, 0, 6)
  before = saved(tab)
  tab.click("Circles")
  play(tab, [melt(:right, 800), rest(360)])
  tab.press("z")
  wait(5s)
  expect timer(tab) == "6.7 s" and state(tab) == "Runny roller" and saved(tab) == before
  play(tab, [roll(:right, until_out)])
  tab.press("z")
  expect earned(tab) == "A+ in 9.6 s"
  expect captions(tab) == ["Fig. 1: Model pupil, at 0.0 s", "Fig. 2: Roller, at 6.7 s"]
}

test "while he waits after Z, the advice says how to carry on, and at 0.0 s it starts over" {
  set_time_limit(120s)
  tab = open_game()
  tab.click("Circles")
  play(tab, [melt(:right, 800), rest(360)])
  tab.press("z")
  expect advice(tab) == "Rubbed out. Lean or melt to carry on."
  wait(5s)
  expect advice(tab) == "Rubbed out. Lean or melt to carry on."
  play(tab, [melt(:upright, 1)])
  expect advice(tab) == "Nice and round. Now let go."
  for _ in 0..3 { tab.press("z") }
  expect timer(tab) == "0.0 s"
  expect advice(tab) == "She never takes her eyes off that floor. Pour him into the wastebasket."
}

// Samples the corner of the room that has his chair and desk.
fn colors_of_room(tab: BrowserTab) -> List<TestColor> {
  List.filled_by(15 * 12, index => {
    color_at(tab, F64(index % 15 * 24 + 20), F64(index / 15 * -24 - 12))
  })
}

test "while he waits, he's drawn as he was then, and not as he is at the start" {
  set_time_limit(120s)
  tab = open_game()
  play(tab, [melt(:right, 120), rest(60)])
  before = colors_of_room(tab)
  play(tab, [melt(:right, 360)])
  expect colors_of_room(tab) != before
  tab.press("z")
  wait(1s)
  expect timer(tab) == "1.5 s" and colors_of_room(tab) == before
}

test "the star goes back to its place, unless he took it over three seconds ago" {
  set_time_limit(120s)
  tab = open_game()
  play(tab, hook_the_star + [melt(:right, 90), rest(360)])
  tab.press("z")
  expect timer(tab) == "2.0 s" and star_status(tab) == "Star: got it"
  play(tab, [melt(:right, 160)])
  tab.press("z")
  wait(100ms)
  expect timer(tab) == "0.4 s" and star_status(tab) == "Star: needs a hook"
  expect color_at(tab, 50.0, -150.0) == gold
}

test "Z stops at the start, counts once when it's held, and can't reach past the card or a restart" {
  set_time_limit(120s)
  tab = open_game()
  tab.click("Circles")
  play(tab, [melt(:right, 200)])
  for _ in 0..2 {
    tab.press("z")
    wait(200ms)
    expect timer(tab) == "0.0 s" and is_in_his_chair(tab)
  }

  play(tab, [melt(:right, 780)])
  tab.key_down("z")
  for _ in 0..10 {
    wait(100ms)
    tab.key_repeat("z")
  }

  tab.key_up("z")
  expect timer(tab) == "3.5 s"
  for key in ["c", "z", "c"] { tab.press(key) }
  wait(200ms)
  expect timer(tab) == "3.5 s"
  for key in ["r", "z"] { tab.press(key) }
  wait(200ms)
  expect timer(tab) == "0.0 s" and is_in_his_chair(tab)
}

test "with keys held he goes on at once, and a notice is still on the bar" {
  set_time_limit(120s)
  tab = open_game()
  ooze_right(tab)
  wait(5500ms)
  expect notices(tab) == 1
  tab.press("z")
  wait(500ms)
  expect timer(tab) == "3.0 s" and state(tab) == "Runny puddle" and notices(tab) == 1
}

// Samples a row of her speech bubble, at its longest.
fn colors_of_speech(tab: BrowserTab) -> List<TestColor> {
  List.filled_by(60, index => color_at(tab, F64(770 + index * 6), -404.0))
}

test "back in her first telling-off, she says what she said then, though he has two notices" {
  set_time_limit(120s)
  tab = open_game()
  play(tab, [melt(:right, 720)])
  first_words = colors_of_speech(tab)
  play(tab, [melt(:right, 720)])
  expect notices(tab) == 2 and colors_of_speech(tab) != first_words
  for _ in 0..2 { tab.press("z") }
  wait(200ms)
  expect timer(tab) == "6.0 s" and notices(tab) == 2 and colors_of_speech(tab) == first_words
}

test "the button names its key, and rubs out once for a click, a tap or Enter, however long" {
  set_time_limit(120s)
  tab = open_game()
  expect tab.texts(css(".eraser")) == ["Rub out (Z)"]
  play(tab, [roll(:left, 1560)])
  tab.click("Rub out")
  expect timer(tab) == "10.0 s"
  tab.tap("Rub out")
  expect timer(tab) == "7.0 s"
  tab.focus("Rub out")
  tab.key_down("enter")
  tab.key_repeat("enter")
  tab.key_up("enter")
  expect timer(tab) == "4.0 s"

  // Space melts him, though the button has the focus.
  play(tab, [melt(:upright, 60)])
  expect timer(tab) == "4.5 s"
}
