// A game in which a bored pupil melts, and freezes in whatever shape will get him to the door.
import icons { Icon }
import widgets/shortcuts { Command }
import ./gallery { Gallery }
import ./game
import ./input
import ./panels { Advice, Figures, Pads, Rooms }
import ./sound
import ./stage { Stage }

type Shortcut = restart | mute

const commands = [
  Command { id: Shortcut.restart, label: "Restart", keys: "r" },
  Command { id: Shortcut.mute, label: "Mute", keys: "m" },
]

var listener = shortcuts.Listener()

fn press(event: KeyEvent) {
  match @listener.press(event, commands) {
    some(_) if event.repeat => {}
    some(:restart) => game.restart()
    some(:mute) => sound.toggle()
    none => if not game.has_escaped { input.press_key(event) }
  }
}

view Page() {
  <main class="dark" on.keydown={press(event)} on.keyup={input.release_key(event)}>
    <header>
      <h1><em>"Melting"</em>" Through Math Class"</h1>
      <Rooms/>
      <button class="ghost" aria-label="Restart" aria-keyshortcuts="R" on.click={game.restart()}>
        <Icon name={icons.rotate_ccw}/><span class="wide-only">"Restart (R)"</span>
      </button>
      <button
        class="ghost icon"
        aria-label="Mute"
        aria-keyshortcuts="M"
        aria-pressed={sound.is_muted}
        on.click={sound.toggle()}
      >
        <Icon name={if sound.is_muted { icons.volume_x } else { icons.volume_2 }}/>
      </button>
    </header>
    <section class="frame">
      <Figures/>
      <Stage/>
      <Advice/>
    </section>
    <Pads/>
    // A key never leaves a dialog, so the gallery has to hand its keys on.
    if game.has_escaped { <Gallery on.key={press(value)}/> }
  </main>
}
