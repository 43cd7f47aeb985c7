// What ends a classroom: the shapes that he used, and his mark.
import icons { Icon }
import widgets/dialog
import ./game
import ./portrait { Portrait }
import ./rules/clock
import ./rules/marks { Mark }
import ./rules/timetable { rooms }

// For this long after the gallery opens, a press may have been meant for a pad.
const settling_time = 1s

pub view Gallery(on.key: KeyEvent) {
  var has_settled = false

  // Whether the pointer last went down after the gallery had settled.
  var is_press_meant = false
  live mark = Mark.earned_by(game.current)
  live winner = game.current.winner()
  live is_last = game.room_index == rooms.size - 1

  task settle {
    await sleep(settling_time)
    @has_settled = true
  }

  // A click that's made with a key has no count, and is always meant.
  fn is_meant(click: PointerEvent) -> Bool { @is_press_meant or click.click_count == 0 }

  // A stray press mustn't move the focus either, or Enter would no longer lead on.
  <dialog.AlertDialog
    class="gallery light"
    aria-label="Gallery"
    on.close={game.restart()}
    on.keydown={on.key(event)}
    on.pointerdown={@is_press_meant = @has_settled}
    on.mousedown={if not @is_press_meant { event.prevent_default() }}
  >
    <header>
      // The focus starts off the buttons, so that a last stab at Space doesn't close the gallery.
      <div
        tabindex="-1"
        autofocus
        on.keydown.enter.prevent={if not event.repeat { game.move_on() }}
        on.keydown.space.prevent={}
      >
        <h2>
          if @is_last { "School's out!" } else { "Out of {game.current.room.title}!" }
        </h2>
        <p class="result">
          "{clock.shown(@mark.ticks)} and {game.current.attention.notices.with_noun("notice", "notices")}."
          " An A+ takes {game.current.room.par_seconds} s or less, unnoticed."
        </p>
        if game.best_in(game.current.room) is some(best) {
          <p class="best">"Your best: {best.grade()} in {clock.shown(best.ticks)}"</p>
        }
        if @winner is none {
          <p class="star">"The star {game.current.room.star.need()}."</p>
        }
      </div>
      <p class="grade">{@mark.grade()}</p>
    </header>
    <ol aria-label="The shapes that he used" tabindex="0">
      for index, exhibit in game.current.gallery key index {
        <li>
          <Portrait drops={exhibit.drops} label="Milton's shape"/>
          <strong>"Fig. {index + 1}: {exhibit.form.title}"</strong>
          <small>"at {clock.shown(exhibit.ticks)}"</small>
          if @winner?.ticks == exhibit.ticks {
            <span class="star"><Icon name={icons.star}/>"Won the star"</span>
          }
        </li>
      }
    </ol>
    <footer>
      <button aria-keyshortcuts="C" on.click={if is_meant(event) { game.toggle_card() }}>
        "Report card"
      </button>
      <button on.click={if is_meant(event) { game.restart() }}>
        "Try again"
      </button>
      <button class="primary" on.click={if is_meant(event) { game.move_on() }}>
        if @is_last { "Start a new day" } else { "Next class" }
      </button>
    </footer>
  </dialog.AlertDialog>
}
