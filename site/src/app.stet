// A game in which a bored pupil melts, and freezes in whatever shape will get him to the door.
import icons { Icon }
import ./gallery { Gallery }
import ./game
import ./keys
import ./panels { Advice, Figures, Pads, Rooms }
import ./report_card { ReportCard }
import ./sound
import ./stage { Stage }

view Page() {
  <main class="dark" on.keydown={keys.press(event)} on.keyup={keys.release(event)}>
    <header>
      <h1><em>"Melting"</em>" Through Math Class"</h1>
      <button
        class="ghost"
        aria-label="Report card"
        aria-keyshortcuts="C"
        on.click={game.toggle_card()}
      >
        <Icon name={icons.clipboard_list}/><span>"Report card (C)"</span>
      </button>
      <Rooms/>
      <button class="ghost" aria-label="Restart" aria-keyshortcuts="R" on.click={game.restart()}>
        <Icon name={icons.rotate_ccw}/><span>"Restart (R)"</span>
      </button>
      <button
        class="ghost icon"
        aria-label="Mute"
        aria-keyshortcuts="M"
        aria-pressed={sound.is_muted}
        on.click={sound.toggle()}
      >
        <Icon name={if sound.is_muted { icons.volume_x } else { icons.volume_2 }}/>
      </button>
    </header>
    <section class="frame">
      <Figures/>
      <Stage/>
      <Advice/>
    </section>
    <Pads/>
    // A key never leaves a dialog, so these have to hand their keys on.
    if game.has_escaped { <Gallery on.key={keys.press(value)}/> }
    if game.is_card_open { <ReportCard on.key={keys.press(value)}/> }
  </main>
}
