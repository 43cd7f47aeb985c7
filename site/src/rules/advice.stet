// The one thing that's most worth telling the player just now.
import ./lesson { Lesson }
import ./pupil { Pupil }

pub fn advice(now: Lesson) -> Text {
  // After the start, only the eraser makes a lesson wait.
  if now.phase == :waiting and now.ticks > 0 { return "Rubbed out. Lean or melt to carry on." }

  is_confiscated = now.star == :confiscated
  if now.phase is :caught(_) {
    return if is_confiscated {
      "That's three notices. She took his star, and back to his desk he goes."
    } else {
      "That's three notices. Back to his desk he goes."
    }
  }

  if now.phase == :escaped { return "He's out!" }
  if now.attention.telling_off_left > 0 {
    return if is_confiscated {
      "She saw him ooze, and took his star! It's back in its place."
    } else {
      "She saw him ooze! She never notices him while he's rigid."
    }
  }

  if now.props.chart is some(chart) and chart.has_wrong_end_of(now.pupil) {
    return "Wrong end! Melt him leftward into the lockers, so that his thin end points at the chart."
  }

  if now.props.bowl(now.pupil) is not none { return basket_advice(now.pupil) }
  if is_hook_on_line(now) {
    return if now.pupil.is_soft() {
      "That's a hook! Let go, and wait for a peg."
    } else {
      "Stay rigid, and a peg will carry him. Melt to drop off."
    }
  }

  now.room.tips.last_where(tip => tip.from_x <= now.pupil.center().x)?.words else ""
}

fn basket_advice(boy: Pupil) -> Text {
  if boy.form() != :roller { return "Keep melting until he settles into a ball." }
  if boy.is_soft() {
    "Nice and round. Now let go."
  } else {
    "Lean to tip the basket over, and roll."
  }
}

// Whether he's a hook, and is either over the start of the line, where a peg will rise into him, or
// up in the air.
fn is_hook_on_line(now: Lesson) -> Bool {
  line = now.props.line else return false
  start = line.path[0]
  is_over_start =
    now.pupil.drops().any(drop => (drop.x - start.x).abs() < 12.0 and drop.y < start.y)
  now.pupil.form() == :hook and (is_over_start or now.pupil.center().y < -300.0)
}
