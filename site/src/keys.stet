// What each key does.
import browser
import widgets/shortcuts { Command }
import ./game
import ./input { Control }
import ./rules/letters { letter_of }
import ./sound

type Shortcut = rub_out | restart | mute | card

// These count once for each press. They reach here from the gallery and the report card too.
const commands = [
  Command { id: Shortcut.rub_out, label: "Rub out", keys: "z" },
  Command { id: Shortcut.restart, label: "Restart", keys: "r" },
  Command { id: Shortcut.mute, label: "Mute", keys: "m" },
  Command { id: Shortcut.card, label: "Report card", keys: "c" },
]

// These act for as long as they're held, and only in play. A key that isn't a letter goes by its
// place.
table control_of(letter: Text?, code: Str) -> Control? {
  "a"  | _                      => :left
  "d"  | _                      => :right
  "s"  | _                      => :melt
  none | "ArrowLeft"            => :left
  none | "ArrowRight"           => :right
  none | "Space" or "ArrowDown" => :melt
  _    | _                      => none
}

var listener = shortcuts.Listener()

pub fn press(event: KeyEvent) {
  if is_kept_from_browser(event) { event.prevent_default() }
  letter = letter_of(event.key, event.code)
  if shortcut_of(letter, event) is some(shortcut) {
    if not event.repeat { run(shortcut) }
  } else if control_of(letter, event.code) is some(control) {
    if game.is_in_play and not is_chord(event) { hold(control, event) }
  }
}

pub fn release(event: KeyEvent) {
  if is_kept_from_browser(event) { event.prevent_default() }
  input.release_key(event.code)

  // A Mac never reports a key that's let go while Command is down.
  if event.key == "Meta" and navigator.platform.starts_with("Mac") { input.release_keys() }
}

// The listener goes by what a key types, and tells Shift+Z from Z. A letter here acts the same on
// any layout and in either case, so the listener is given that letter, without Shift.
fn shortcut_of(letter: Text?, event: KeyEvent) -> Shortcut? {
  @listener.press(KeyEvent { ..event, key: try letter, shift: false }, commands)
}

fn run(shortcut: Shortcut) {
  match shortcut {
    :rub_out => game.rub_out()
    :restart => if not game.is_card_open { game.restart() }
    :mute => sound.toggle()
    :card => game.toggle_card()
  }
}

fn hold(control: Control, event: KeyEvent) {
  event.prevent_default()
  input.press_key(event.code, control)
}

// These are the browser's own shortcuts, which the listener leaves alone too.
fn is_chord(event: KeyEvent) -> Bool { event.ctrl or event.alt or event.meta }

// Whether the browser would do harm with this key, whatever the game does with it.
fn is_kept_from_browser(event: KeyEvent) -> Bool {
  // In play, Space would press whichever button has the focus, even in a chord.
  would_press_button = game.is_in_play and event.code == "Space"

  // A key that's still down from closing the report card would close the gallery too.
  would_close_again = event.repeat and event.key is "Escape" | "Enter"
  would_press_button or would_close_again
}
