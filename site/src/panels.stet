// What's around the canvas: the choice of rooms, the figures, the advice and the pads.
import icons { Icon }
import ./game
import ./input { Control }
import ./rules/advice { advice }
import ./rules/attention { notice_limit }
import ./rules/clock
import ./rules/timetable { rooms }

pub view Rooms() {
  <nav class="rooms" aria-label="Classrooms">
    for index, room in rooms key index {
      <button
        class="plain"
        aria-label={room.title}
        aria-description={if game.trophy_in(room) is none { none } else { "Star won" }}
        aria-current={if index == game.room_index { "step" } else { "false" }}
        on.click={game.enter(index)}
      >
        "{index + 1}"
        if game.best_in(room) is some(best) { <small>{best.grade()}</small> }
        if game.trophy_in(room) is not none { <span class="star"><Icon name={icons.star}/></span> }
      </button>
    }
  </nav>
}

pub view Figures() {
  live notices = game.current.attention.notices
  live state = if game.current.pupil.is_soft() { "Runny" } else { "Rigid" }
  live form = game.current.pupil.form()

  <div class="figures">
    <h2>"{game.room_index + 1}. {game.current.room.title}"</h2>
    <p class="state">"{@state} {@form.title.lower_ascii()}"</p>
    <p class="star">
      if game.current.wears_star() {
        "Star: got it"
      } else {
        "Star: {game.current.room.star.need()}"
      }
    </p>
    <p role="timer">{clock.shown(game.current.ticks)}</p>
    <p class="notices" role="img" aria-label="{@notices} of {notice_limit} notices">
      "Notices"
      for index in 0..notice_limit {
        <span class.given={index < @notices}><Icon name={icons.eye}/></span>
      }
    </p>
  </div>
}

pub view Advice() {
  <p class="advice" role="status">{advice(game.current)}</p>
}

// These name the keys, and stand in for them on a touch screen.
pub view Pads() {
  <div class="pads">
    <Pad control={:left}>"← Lean"</Pad>
    <Pad control={:right}>"Lean →"</Pad>
    <Pad control={:melt}>
      "Hold "<span class="wide-only">"Space "</span>"to melt, let go to freeze"
    </Pad>
    <Eraser/>
  </div>
}

// A browser sends no click while another finger is down, so this acts as soon as it's touched. A
// click that's made with a key has no count.
view Eraser() {
  <button
    class="plain eraser"
    aria-label="Rub out"
    aria-keyshortcuts="Z"
    on.pointerdown={if event.button == 0 { game.rub_out() }}
    on.click={if event.click_count == 0 { game.rub_out() }}
    on.contextmenu.prevent={}
  >
    "Rub out"<span class="key">" (Z)"</span>
  </button>
}

// With a handler for moves, a pad also hears a pointer that's lifted after sliding off it.
view Pad(control: Control, children: view()) {
  <button
    class="plain pad-{control.name}"
    class.held={input.is_held(control)}
    tabindex="-1"
    on.pointerdown={input.press_pad(event, control)}
    on.pointermove={}
    on.pointerup={input.release_pad(event)}
    on.pointercancel={input.release_pad(event)}
    on.contextmenu.prevent={}
  >
    children()
  </button>
}
