// A game in which a bored pupil melts, and freezes in whatever shape will get him to the door.
import ./input
import ./stage { Stage }

view Page() {
  <main class="dark" on.keydown={input.press_key(event)} on.keyup={input.release_key(event)}>
    <h1>"Melting Through Math Class"</h1>
    <Stage/>
  </main>
}
