import test_tabs { css, wait }
import ./driving { ooze_right, open_game, play, roll_out, save_results }
import ./reading {
  captions, colors_in, column, earned, is_card_open, is_in_his_chair, is_muted, state, timer,
  totals, trophy,
}
import ./rules/routes { hook_and_sneak, wedge_and_hang }

with test_tabs

test "the report card starts empty, with each room's par" {
  tab = open_game()
  tab.click("Report card")
  expect totals(tab) == ["A+: 0 of 6", "Stars: 0 of 6"]
    and tab.count(css(".report-card .star")) == 0
  expect column(tab, 1) == rooms.map(room => room.title)
  expect column(tab, 2) == ["24 s", "12 s", "22 s", "22 s", "18 s", "36 s"]
  expect column(tab, 3) == List.filled(6, "Not yet")
  tab.click("Close")
  expect not is_card_open(tab)
}

test "it's a named table with column headings, and Tab goes through it from the top" {
  tab = open_game()
  tab.press("c")
  expect tab.name_of(css(".report-card [role=region]")) == "Each room's results"
  expect tab.name_of(css(".report-card table")) == "Each room's results"
  expect tab.texts(css(".report-card th[scope=col]")) == ["Room", "Par", "Best", "Star"]
  stops: List<Text> = ["Close", css(".report-card [role=region]")]
  for stop in stops + rooms.map(room => "Play {room.title}") {
    tab.press("tab")
    expect tab.is_focused(stop)
  }
}

test "it takes all twelve to be top of the class" {
  tab = open_game()
  tab.press("c")
  for (marks, stars) in [(6, 5), (5, 6), (2, 3)] {
    save_results(tab, marks, stars)
    expect totals(tab) == ["A+: {marks} of 6", "Stars: {stars} of 6"]
    expect tab.count(css(".report-card canvas")) == stars
  }

  expect column(tab, 3)[1..3] == ["A+ in 11.7 s", "B in 11.7 s"]
  save_results(tab, 6, 6)
  expect totals(tab) == ["A+: 6 of 6", "Stars: 6 of 6", "Top of the class!"]
}

test "the card's picture is the shape that won the star, and not the one that he left in" {
  set_time_limit(120s)
  tab = open_game()
  save_results(tab, 0, 3)
  tab.click("Parabolas")
  play(tab, wedge_and_hang)
  expect earned(tab) == "A in 28.0 s"
    and captions(tab)[2] == "Fig. 3: Wedge, at 14.5 s, Won the star"
  wedge = colors_in(tab, ".gallery li:nth-child(3) canvas")
  expect wedge != colors_in(tab, ".gallery li:nth-child(4) canvas")
  tab.press("c")
  expect colors_in(tab, trophy(3)) == wedge

  // Another tab replaces it.
  save_results(tab, 0, 3)
  expect colors_in(tab, trophy(3)) != wedge
}

test "an old mark is on the card, which opens over the gallery and leads to any room" {
  set_time_limit(120s)
  tab = open_game()
  tab.store(:local, "report", `{"best":{"Circles":{"faults":0,"ticks":1150}}}`)
  tab.reload()
  wait(4ms)
  tab.press("c")
  expect totals(tab) == ["A+: 1 of 6", "Stars: 0 of 6"] and column(tab, 3)[1] == "A+ in 9.6 s"
  tab.press("c")
  play(tab, hook_and_sneak)
  before = tab.screen()
  tab.press("c")
  expect totals(tab) == ["A+: 2 of 6", "Stars: 1 of 6"]
  tab.press("c")
  expect tab.screen() == before

  wait(1s)
  tab.click(css(".gallery button", text: "Report card"))
  tab.click("Play Triangles")
  wait(500ms)
  expect tab.texts(css("h2")) == ["4. Triangles"] and timer(tab) == "0.0 s" and is_in_his_chair(tab)
}

test "choosing the room that he's in starts it afresh" {
  tab = open_game()
  ooze_right(tab)
  wait(1s)
  tab.press("c")
  tab.click("Play Long Division")
  wait(500ms)
  expect not is_card_open(tab) and timer(tab) == "0.0 s" and is_in_his_chair(tab)
}

test "the card stops the clock and lets go of the keys, and R does nothing there" {
  set_time_limit(120s)
  tab = open_game()
  tab.resize(390, 800)
  tab.click("Parabolas")
  ooze_right(tab)
  wait(2s)
  tab.press("c")
  tab.key_repeat("space")
  tab.key_down("left")
  wait(10s)
  tab.press("r")
  tab.press("m")
  expect is_card_open(tab) and is_muted(tab) and tab.count(css(".held")) == 0
  tab.press("escape")
  expect not is_card_open(tab) and timer(tab) == "2.0 s" and state(tab) == "Runny puddle"
  wait(100ms)
  expect timer(tab) == "2.1 s" and state(tab) == "Rigid puddle" and tab.count(css(".held")) == 0
}

test "it lets go of the pads too, and lifting a thumb doesn't close it" {
  tab = open_game()
  tab.resize(390, 800)
  tab.finger_down(css(".pad-melt"), 20.0, 20.0)
  wait(500ms)
  expect tab.count(css(".held")) == 1
  tab.press("c")
  expect tab.count(css(".held")) == 0
  tab.finger_up()
  tab.tap("Close")
  wait(100ms)
  expect state(tab).starts_with("Rigid")
}

test "however the card is closed, and however long that key is held, the gallery is still there" {
  set_time_limit(120s)
  tab = open_game()
  roll_out(tab)
  before = tab.screen()
  for key in ["escape", "c", "enter"] {
    tab.press("c")
    tab.press("r")
    expect is_card_open(tab)
    tab.focus("Close")
    tab.key_down(key)
    tab.key_repeat(key)
    tab.key_repeat(key)
    tab.key_up(key)
    expect tab.screen() == before
  }

  tab.press("escape")
  expect tab.texts(css("h2")) == ["2. Circles"] and timer(tab) == "0.0 s"
}
