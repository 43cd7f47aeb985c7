// What the player has won in each room.
import icons { Icon }
import json
import widgets/dialog
import ./game
import ./portrait { Portrait }
import ./rules/clock
import ./rules/room { Room }
import ./rules/timetable { rooms }

pub view ReportCard(on.key: KeyEvent) {
  // A tap outside it does nothing, since that may have been meant for a pad.
  <dialog.AlertDialog
    class="report-card light"
    aria-label="Report card"
    on.close={game.toggle_card()}
    on.keydown={on.key(event)}
  >
    <header>
      // The focus starts off the buttons, since Space may still be down.
      <div tabindex="-1" autofocus on.keydown.space.prevent={}>
        <h2>"Report card"</h2>
        <p class="totals">
          <span>"A+: {game.standing.top_marks} of {game.standing.rooms}"</span>
          <span>"Stars: {game.standing.stars} of {game.standing.rooms}"</span>
          if game.standing.is_top_of_class() { <strong>"Top of the class!"</strong> }
        </p>
      </div>
      <button on.click={game.toggle_card()}>"Close"</button>
    </header>
    <Results/>
  </dialog.AlertDialog>
}

view Results() {
  label = "Each room's results"

  // It takes the focus so that the arrow keys can scroll it.
  <div class="results" role="region" tabindex="0" aria-label={label}>
    <table aria-label={label}>
      <thead>
        <tr>
          <th scope="col">"Room"</th>
          <th scope="col">"Par"</th>
          <th scope="col">"Best"</th>
          <th scope="col">"Star"</th>
        </tr>
      </thead>
      <tbody>
        for index, room in rooms key index {
          <tr>
            <td>
              <button class="link" aria-label="Play {room.title}" on.click={game.enter(index)}>
                {room.title}
              </button>
            </td>
            <td>"{room.par_seconds} s"</td>
            <td>
              if game.best_in(room) is some(best) {
                "{best.grade()} in {clock.shown(best.ticks)}"
              } else {
                "Not yet"
              }
            </td>
            <td><Trophy room={room}/></td>
          </tr>
        }
      </tbody>
    </table>
  </div>
}

// The room's star and the shape that won it, if it has been won.
view Trophy(room: Room) {
  if game.trophy_in(room) is some(picture) {
    <span class="star">
      <Icon name={icons.star} role="img" aria-label="Won"/>
      // Another tab may win it again while the card is open.
      <Portrait
        key={json.encode(picture)}
        drops={picture.places()}
        label="The {room.star.wants.title.lower_ascii()} that won it"
      />
    </span>
  }
}
