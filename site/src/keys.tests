// What each key does. test/keyboards.py tries them on other layouts.
import test_tabs { becomes_true, css, wait }
import ./driving { ooze_right, open_game, play, roll_out }
import ./reading { color_at, is_card_open, is_in_his_chair, is_muted, state, timer }
import ./rules/playing { melt, rest, roll }

with test_tabs

// Keys that are held

test "each key works its own control, until it's let go" {
  tab = open_game()
  for (key, pad) in [
    ("left", "left"), ("a", "left"), ("right", "right"), ("d", "right"), ("space", "melt"),
    ("down", "melt"), ("s", "melt"),
  ] {
    tab.key_down(key)
    expect tab.count(css(".held")) == 1 and tab.count(css(".held.pad-{pad}")) == 1
    tab.key_up(key)
    expect tab.count(css(".held")) == 0
  }
}

test "the browser's own shortcuts don't move him" {
  tab = open_game()
  for modifier in ["ctrl", "alt", "meta"] {
    tab.key_down(modifier)
    tab.key_down("s")
    expect tab.count(css(".held")) == 0
    tab.key_up("s")
    tab.key_up(modifier)
  }
}

test "leaning both ways is sitting still, and leaning left pours him behind his chair" {
  tab = open_game()
  tab.key_down("left")
  tab.key_down("right")
  wait(500ms)
  expect timer(tab) == "0.0 s"

  wall = color_at(tab, 30.0, -40.0)
  tab.key_up("right")
  tab.key_down("space")
  wait(3s)
  expect color_at(tab, 30.0, -40.0) != wall
}

test "he stays soft until the last melting key is let go" {
  tab = open_game()
  tab.key_down("space")
  tab.key_down("s")
  tab.key_up("space")
  wait(200ms)
  expect state(tab).starts_with("Runny")
  tab.key_up("s")
  wait(200ms)
  expect state(tab).starts_with("Rigid")
}

test "keys that are held through R start the fresh lesson at once" {
  tab = open_game()
  ooze_right(tab)
  wait(1s)
  tab.press("r")
  wait(500ms)
  expect timer(tab) == "0.5 s" and state(tab) == "Runny lump"
}

test "leaving the tab stops the clock, and lets go of the keys" {
  tab = open_game()
  ooze_right(tab)
  wait(500ms)
  tab.hide()
  wait(1m)
  tab.show()
  wait(200ms)
  expect state(tab).starts_with("Rigid") and timer(tab).starts_with("0.")
}

test "a key that repeats behind the gallery isn't left stuck down" {
  set_time_limit(120s)
  tab = open_game()
  roll_out(tab)
  tab.key_repeat("right")
  tab.key_up("right")
  tab.press("enter")
  wait(500ms)
  expect tab.texts(css("h2")) == ["3. Parabolas"] and timer(tab) == "0.0 s"
}

// Space and the buttons

test "Space melts him, and doesn't press the button that was clicked last" {
  tab = open_game()
  tab.click("Circles")
  expect tab.texts(css("h2")) == ["2. Circles"]
  ooze_right(tab)
  expect becomes_true(8s, () => tab.is_visible("Nice and round. Now let go."))
  tab.key_up("right")
  tab.key_up("space")
  wait(200ms)
  expect state(tab) == "Rigid roller" and tab.is_visible("Lean to tip the basket over, and roll.")
}

test "Space with Alt, Ctrl or Meta down doesn't press the room's button, and Shift+Space melts him" {
  set_time_limit(120s)
  tab = open_game()
  tab.click("Circles")
  play(tab, [melt(:right, 800), rest(4)])
  for (modifier, time) in [("alt", "7.2 s"), ("ctrl", "7.7 s"), ("meta", "8.2 s")] {
    tab.key_down(modifier)
    play(tab, [melt(:upright, 60)])
    expect state(tab) == "Rigid roller"
    tab.key_up(modifier)
    expect timer(tab) == time
  }

  tab.key_down("shift")
  play(tab, [melt(:upright, 12)])
  expect state(tab) == "Runny roller"
}

test "in play, Space presses no button, whatever else is down and whichever is let go first" {
  set_time_limit(120s)
  tab = open_game()
  play(tab, [roll(:left, 480)])

  // Every button would change something from here, where the clock waits at 1.0 s.
  tab.press("z")
  before = (tab.screen(), is_muted(tab))

  // One room's button stands for all six.
  buttons = ["Circles", "Report card", "Restart", "Mute", "Rub out"]
  expect buttons.size + 5 == tab.count(css("button:not([tabindex='-1'])"))
  modifier = each("alt", "ctrl", "meta", "shift")
  for button in buttons {
    tab.focus(button)
    for (first, second) in [(modifier, "space"), ("space", modifier)] {
      for let_go in [[first, second], [second, first]] {
        for key in [first, second] { tab.key_down(key) }
        tab.key_repeat("space")
        expect tab.count(css(".held"))
          == if first == "space" or modifier == "shift" { 1 } else { 0 }
        for key in let_go { tab.key_up(key) }
        expect (tab.screen(), is_muted(tab)) == before and tab.count(css(".held")) == 0
      }
    }
  }

  tab.press_in("Restart", "enter")
  expect timer(tab) == "0.0 s"
}

// Shortcuts

test "M mutes the game, which is remembered" {
  tab = open_game()
  expect tab.attribute("Mute", "aria-pressed") == "false"
  tab.press("m")
  tab.reload()
  expect tab.attribute("Mute", "aria-pressed") == "true"
}

test "M that's held a moment too long doesn't turn the sound back on" {
  tab = open_game()
  tab.key_down("m")
  tab.key_repeat("m")
  tab.key_up("m")
  expect tab.attribute("Mute", "aria-pressed") == "true"
}

test "every shortcut acts once for a press, however long it's held" {
  tab = open_game()
  key = commands[each(0..commands.size)].keys
  tab.key_down(key)
  ooze_right(tab)
  wait(500ms)
  before = (tab.screen(), tab.attribute("Mute", "aria-pressed"))
  tab.key_repeat(key)
  expect (tab.screen(), tab.attribute("Mute", "aria-pressed")) == before
}

test "in the gallery, M mutes the game and leaves it open, and R tries the room again" {
  set_time_limit(120s)
  tab = open_game()
  roll_out(tab)
  tab.press("m")
  expect is_muted(tab) and tab.is_visible("Out of Circles!")
  tab.press("r")
  wait(500ms)
  expect tab.texts(css("h2")) == ["2. Circles"] and timer(tab) == "0.0 s" and is_in_his_chair(tab)
  expect tab.texts(css("[aria-label=Circles] small")) == ["A+"]
}

test "every shortcut acts once for a press in the gallery too, wherever the focus is" {
  set_time_limit(120s)
  command = commands[each(0..commands.size)]
  tab = open_game()
  roll_out(tab)
  tab.focus(each(css(".gallery header div"), css(".gallery ol"), "Next class"))
  tab.key_down(command.keys)
  expected: (List<Text>, Bool) = match command.id {
    :rub_out => (["2. Circles", "Out of Circles!"], false)
    :restart => (["2. Circles"], false)
    :mute => (["2. Circles", "Out of Circles!"], true)
    :card => (["2. Circles", "Out of Circles!", "Report card"], false)
  }

  for _ in 0..2 {
    expect (tab.texts(css("h2")), is_muted(tab)) == expected
    tab.key_repeat(command.keys)
  }
}

test "a shortcut that's still held as the gallery opens doesn't act again" {
  set_time_limit(120s)
  tab = open_game()
  key = commands[each(0..commands.size)].keys
  tab.key_down(key)
  if is_card_open(tab) { tab.click("Close") }
  roll_out(tab)
  was_muted = is_muted(tab)
  tab.key_repeat(key)
  expect tab.is_visible("Out of Circles!") and is_muted(tab) == was_muted and not is_card_open(tab)
}
