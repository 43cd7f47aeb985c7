// What's around the canvas: the choice of rooms, the figures and the advice.
import icons { Icon }
import ./game
import ./rules/advice { advice }
import ./rules/attention { notice_limit }
import ./rules/clock
import ./rules/timetable { rooms }

pub view Rooms() {
  <nav class="rooms" aria-label="Classrooms">
    for index, room in rooms key index {
      <button
        class="plain"
        aria-label={room.title}
        aria-current={if index == game.room_index { "step" } else { "false" }}
        on.click={game.enter(index)}
      >
        "{index + 1}"
        if game.best_in(room) is some(best) { <small>{best.grade()}</small> }
      </button>
    }
  </nav>
}

pub view Figures() {
  live notices = game.current.attention.notices
  live state = if game.current.pupil.is_soft() { "Runny" } else { "Rigid" }
  live form = game.current.pupil.form()

  <div class="figures">
    <h2>"{game.room_index + 1}. {game.current.room.title}"</h2>
    <p class="state">"{@state} {@form.title.lower_ascii()}"</p>
    <p role="timer">{clock.shown(game.current.ticks)}</p>
    <p class="notices" role="img" aria-label="{@notices} of {notice_limit} notices">
      "Notices"
      for index in 0..notice_limit {
        <span class.given={index < @notices}><Icon name={icons.eye}/></span>
      }
    </p>
  </div>
}

pub view Advice() {
  <p class="advice" role="status">{advice(game.current)}</p>
}
