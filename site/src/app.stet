// A game in which a bored pupil melts, and freezes in whatever shape will get him to the door.
import icons { Icon }
import widgets/shortcuts { Command }
import ./gallery { Gallery }
import ./game
import ./input
import ./panels { Advice, Figures, Pads, Rooms }
import ./report_card { ReportCard }
import ./rules/letters { letter_of }
import ./sound
import ./stage { Stage }

pub type Shortcut = rub_out | restart | mute | card

pub const commands = [
  Command { id: Shortcut.rub_out, label: "Rub out", keys: "z" },
  Command { id: Shortcut.restart, label: "Restart", keys: "r" },
  Command { id: Shortcut.mute, label: "Mute", keys: "m" },
  Command { id: Shortcut.card, label: "Report card", keys: "c" },
]

var listener = shortcuts.Listener()

fn press(event: KeyEvent) {
  keep_space_from_buttons(event)

  // A key that's still down from closing the report card mustn't close the gallery too.
  if event.repeat and event.key is "Escape" | "Enter" { event.prevent_default() }
  match shortcut_of(event) {
    some(_) if event.repeat => {}
    some(:rub_out) => game.rub_out()
    some(:restart) => if not game.is_card_open { game.restart() }
    some(:mute) => sound.toggle()
    some(:card) => game.toggle_card()
    none => if game.is_in_play { input.press_key(event) }
  }
}

fn shortcut_of(event: KeyEvent) -> Shortcut? {
  letter = try letter_of(event.key, event.code)
  @listener.press(KeyEvent { ..event, key: letter, shift: false }, commands)
}

fn release(event: KeyEvent) {
  keep_space_from_buttons(event)
  input.release_key(event)
}

// Otherwise it would press whichever one has the focus, even in a chord that doesn't melt him.
fn keep_space_from_buttons(event: KeyEvent) {
  if game.is_in_play and event.code == "Space" { event.prevent_default() }
}

view Page() {
  <main class="dark" on.keydown={press(event)} on.keyup={release(event)}>
    <header>
      <h1><em>"Melting"</em>" Through Math Class"</h1>
      <button
        class="ghost"
        aria-label="Report card"
        aria-keyshortcuts="C"
        on.click={game.toggle_card()}
      >
        <Icon name={icons.clipboard_list}/><span>"Report card (C)"</span>
      </button>
      <Rooms/>
      <button class="ghost" aria-label="Restart" aria-keyshortcuts="R" on.click={game.restart()}>
        <Icon name={icons.rotate_ccw}/><span>"Restart (R)"</span>
      </button>
      <button
        class="ghost icon"
        aria-label="Mute"
        aria-keyshortcuts="M"
        aria-pressed={sound.is_muted}
        on.click={sound.toggle()}
      >
        <Icon name={if sound.is_muted { icons.volume_x } else { icons.volume_2 }}/>
      </button>
    </header>
    <section class="frame">
      <Figures/>
      <Stage/>
      <Advice/>
    </section>
    <Pads/>
    // A key never leaves a dialog, so these have to hand their keys on.
    if game.has_escaped { <Gallery on.key={press(value)}/> }
    if game.is_card_open { <ReportCard on.key={press(value)}/> }
  </main>
}
