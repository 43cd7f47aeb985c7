// The one thing that's most worth telling the player just now.
import ./lesson { Lesson }
import ./pupil { Pupil }

pub fn advice(now: Lesson) -> Text {
  if now.phase is :caught(_) { return "That's three notices. Back to his desk he goes." }
  if now.phase == :escaped { return "He's out!" }
  if now.attention.busy > 0 {
    return "She saw him ooze! She never notices him while he's rigid."
  }

  if now.props.bowl(now.pupil) is not none { return basket_advice(now.pupil) }
  if is_hook_on_line(now) {
    return if now.pupil.is_soft() {
      "That's a hook! Let go, and wait for a peg."
    } else {
      "Stay rigid, and a peg will carry him. Melt to drop off."
    }
  }

  now.room.tips.last_where(tip => tip.from_x <= now.pupil.center().x)?.words else ""
}

fn basket_advice(boy: Pupil) -> Text {
  if boy.form() != :roller { return "Keep melting until he settles into a ball." }
  if boy.is_soft() {
    "Nice and round. Now let go."
  } else {
    "Lean to tip the basket over, and roll."
  }
}

// Whether he's a hook, and is either on the chair where the line starts or up in the air.
fn is_hook_on_line(now: Lesson) -> Bool {
  line = now.props.line else return false
  center = now.pupil.center()
  now.pupil.form() == :hook and ((center.x - line.path[0].x).abs() < 90.0 or center.y < -300.0)
}
