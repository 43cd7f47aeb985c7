// How the page shows the stars, and saves them.
import test_tabs { BrowserTab, css, wait }
import ./driving { open_game, play }
import ./reading {
  captions, color_at, colors_in, column, earned, gold, notices, paper, star_status, timer, totals,
  trophy,
}
import ./rules/anatomy
import ./rules/lesson { Lesson }
import ./rules/playing { Move, melt, rest }
import ./rules/routes {
  hook_and_barge, hook_and_sneak, hook_the_star, hook_twice, roll_back_first, roll_straight_out,
  wedge_the_star,
}
import ./rules/timetable { long_division, rooms }

with test_tabs

// The model says where on the page to look for him.
fn play_both(tab: BrowserTab, edit model: Lesson, move: Move) {
  play(tab, [move])
  playing.play(edit model, [move])
}

fn wears_star(tab: BrowserTab, model: Lesson) -> Bool {
  chest = model.pupil.drops()[anatomy.chest]
  color_at(tab, chest.x, chest.y) == gold
}

// Whether there's a pointer at the left of the picture and at its right, at this height in the
// room.
fn pointers(tab: BrowserTab, y: F64) -> (Bool, Bool) {
  picture = tab.bounding_box(css(".room"))
  scale = picture.height / 700.0
  row = (y + 620.0) * scale
  (
    tab.color_at(css(".room"), 22.0 * scale, row) == gold,
    tab.color_at(css(".room"), picture.width - 22.0 * scale, row) == gold,
  )
}

fn starred_rooms(tab: BrowserTab) -> List<Text> {
  rooms
    .map(room => room.title)
    .filter(title => { tab.count(css(".rooms [aria-label='{title}'] .star")) == 1 })
}

// In the room

test "each room shows its star, under a label, and the bar says what it needs" {
  set_time_limit(120s)
  tab = open_game()
  for index, shape in ["hook", "roller", "wedge", "hook", "wedge", "roller"] {
    tab.click(rooms[index].title)
    wait(200ms)
    place = rooms[index].star.place
    expect star_status(tab) == "Star: needs a {shape}" and color_at(tab, place.x, place.y) == gold
    expect color_at(tab, place.x + 20.0, place.y - 63.0) == paper
  }
}

test "he wears the star, rigid or soft, until a notice puts it back" {
  set_time_limit(120s)
  tab = open_game()
  var model = Lesson(long_division)
  play_both(tab, edit model, melt(:left, 140))
  expect star_status(tab) == "Star: needs a hook" and not wears_star(tab, model)
  for move in [rest(10), melt(:right, 450)] {
    play_both(tab, edit model, move)
    expect star_status(tab) == "Star: got it" and wears_star(tab, model)
    expect color_at(tab, 50.0, -150.0) != gold
  }

  play_both(tab, edit model, melt(:right, 200))
  expect star_status(tab) == "Star: needs a hook" and not wears_star(tab, model)
  expect color_at(tab, 50.0, -150.0) == gold
  expect tab.is_visible("She saw him ooze, and took his star! It's back in its place.")
}

test "on a phone, a pointer shows the way to a star that's in its place but out of the picture" {
  set_time_limit(120s)
  tab = open_game()
  tab.resize(390, 800)
  tab.click("Parabolas")
  wait(200ms)
  expect star_status(tab) == "Star: needs a wedge" and pointers(tab, -30.0) == (false, true)

  tab.click("Long Division")
  wait(200ms)
  expect pointers(tab, -150.0) == (false, false)
  play(tab, hook_the_star + [melt(:right, 450)])
  expect star_status(tab) == "Star: got it" and pointers(tab, -150.0) == (false, false)
  play(tab, [melt(:right, 200)])
  expect notices(tab) == 1 and pointers(tab, -150.0) == (true, false)
}

// In the gallery

test "the gallery says which shape won the star" {
  set_time_limit(120s)
  tab = open_game()
  play(tab, hook_and_sneak)
  expect earned(tab) == "A+ in 22.9 s" and not tab.is_visible("The star needs a hook.")
  expect captions(tab) == [
    "Fig. 1: Model pupil, at 0.0 s",
    "Fig. 2: Hook, at 1.2 s, Won the star",
    "Fig. 3: Puddle, at 5.0 s",
    "Fig. 4: Puddle, at 11.0 s",
    "Fig. 5: Squiggle, at 18.0 s",
  ]
}

test "if it was confiscated, the gallery keeps the hook, and says what the star needs" {
  set_time_limit(120s)
  tab = open_game()
  play(tab, hook_and_barge)
  expect earned(tab) == "B in 16.5 s" and tab.is_visible("The star needs a hook.")
  expect captions(tab) == ["Fig. 1: Model pupil, at 0.0 s", "Fig. 2: Hook, at 1.2 s"]
}

test "of two hooks that took the star, only the last one won it" {
  set_time_limit(120s)
  tab = open_game()
  play(tab, hook_twice)
  expect earned(tab) == "B in 28.8 s" and tab.count(css(".gallery .star")) == 1
  expect captions(tab)[1..3] == ["Fig. 2: Hook, at 1.2 s", "Fig. 3: Hook, at 6.7 s, Won the star"]
}

// Once it has been won

test "a star is saved whatever the mark, and outlasts a better one and a reload" {
  set_time_limit(120s)
  tab = open_game()
  tab.click("Circles")
  play(tab, roll_straight_out)
  expect earned(tab) == "A+ in 9.6 s" and starred_rooms(tab).is_empty()
  tab.press("r")
  play(tab, roll_back_first)
  expect earned(tab) == "A in 15.7 s" and starred_rooms(tab) == ["Circles"]
  expect captions(tab)
    == ["Fig. 1: Model pupil, at 0.0 s", "Fig. 2: Roller, at 6.7 s, Won the star"]

  roller = colors_in(tab, ".gallery li:nth-child(2) canvas")

  // It's there to take again.
  tab.press("r")
  wait(100ms)
  expect star_status(tab) == "Star: needs a roller" and color_at(tab, 300.0, -60.0) == gold
  play(tab, roll_straight_out)
  expect tab.is_visible("The star needs a roller.")
  tab.reload()
  expect starred_rooms(tab) == ["Circles"] and tab.texts(css(".rooms small")) == ["A+"]
  tab.press("c")
  expect totals(tab) == ["A+: 1 of 6", "Stars: 1 of 6"]
  expect column(tab, 3) == ["Not yet", "A+ in 9.6 s", "Not yet", "Not yet", "Not yet", "Not yet"]
  expect tab.count(css(".report-card .star")) == 1 and colors_in(tab, trophy(2)) == roller
}

test "a restart puts the star back, and saves nothing" {
  set_time_limit(120s)
  tab = open_game()
  tab.click("Parabolas")
  play(tab, wedge_the_star)
  expect star_status(tab) == "Star: got it" and timer(tab) == "14.6 s"
  tab.press("r")
  wait(100ms)
  expect star_status(tab) == "Star: needs a wedge" and color_at(tab, 930.0, -30.0) == gold
  expect tab.stored(:local, "stars") is none and tab.stored(:local, "report") is none
}

test "saved stars that can't be read don't stop the game, or lose a mark" {
  tab = open_game()
  tab.store(:local, "report", `{"best":{"Circles":{"faults":0,"ticks":1150}}}`)
  for (count, x, is_readable) in [(68, "5", true), (67, "5", false), (68, "1e9", false)] {
    drops = List.filled(count, "\{\"x\":{x},\"y\":0}").join(",")
    tab.store(:local, "stars", "\{\"pictures\":\{\"Circles\":\{\"drops\":[{drops}]}}}")
    tab.reload()
    expect starred_rooms(tab).has("Circles") == is_readable
    expect tab.texts(css(".rooms small")) == ["A+"]
  }
}
