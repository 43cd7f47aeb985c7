// What the player has won in each room.
import fields
import icons { Icon }
import json
import extra/data_table
import widgets/dialog
import ./game
import ./portrait { Portrait }
import ./rules/clock
import ./rules/timetable { rooms }

// A row of the table, whose cells are all drawn from the room.
data Line { room_index: Size }
Line is fields.Fields

pub view ReportCard(on.key: KeyEvent) {
  live columns =
    ["Room", "Par", "Best", "Star"].map(name => data_table.column(name, name, has_data: false))
  live lines = List.filled_by(rooms.size, room_index => Line { room_index })
  live table = data_table.table(@lines, line => "{line.room_index}", @columns)

  // A tap outside it does nothing, since that may have been meant for a pad.
  <dialog.AlertDialog
    class="report-card light"
    aria-label="Report card"
    on.close={game.toggle_card()}
    on.keydown={on.key(event)}
  >
    <header>
      // The focus starts off the buttons, since Space may still be down.
      <div tabindex="-1" autofocus on.keydown.space.prevent={}>
        <h2>"Report card"</h2>
        <p class="totals">
          <span>"A+: {game.standing.top_marks} of {game.standing.rooms}"</span>
          <span>"Stars: {game.standing.stars} of {game.standing.rooms}"</span>
          if game.standing.is_top_of_class() { <strong>"Top of the class!"</strong> }
        </p>
      </div>
      <button on.click={game.toggle_card()}>"Close"</button>
    </header>
    <data_table.Table table={@table} label="Each room's results" cards={false} cell={Cell}/>
  </dialog.AlertDialog>
}

view Cell(line: Line, column: Text) {
  room = rooms[line.room_index]

  match column {
    "Room" => <button
      class="link"
      aria-label="Play {room.title}"
      on.click={game.enter(line.room_index)}
    >
      {room.title}
    </button>
    "Par" => "{room.par_seconds} s"
    "Best" => if game.best_in(room) is some(best) {
      "{best.grade()} in {clock.shown(best.ticks)}"
    } else {
      "Not yet"
    }
    else => if game.trophy_in(room) is some(picture) {
      <span class="star">
        <Icon name={icons.star} role="img" aria-label="Won"/>
        // Another tab may win it again while the card is open.
        <Portrait
          key={json.encode(picture)}
          drops={picture.places()}
          label="The {room.star.wants.title.lower_ascii()} that won it"
        />
      </span>
    }
  }
}
