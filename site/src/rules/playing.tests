// Ways of playing a lesson and of reading it back, which the tests share.
import ./attempt { Attempt }
import ./clock
import ./form { Form }
import ./lean { Lean }
import ./lesson { Controls, Lesson }
import ./marks { Mark }
import ./samples { unsupervised }
import ./timetable { final_exam, parabolas }

pub fn oozing(lean: Lean) -> Controls { Controls { lean, is_softening: true } }

// Keys to hold, and for how many ticks.
pub data Move { controls: Controls, ticks: Int }

pub fn melt(lean: Lean, ticks: Int) -> Move { Move { controls: oozing(lean), ticks } }
pub fn roll(lean: Lean, ticks: Int) -> Move { Move { controls: Controls { lean }, ticks } }
pub fn rest(ticks: Int) -> Move { roll(:upright, ticks) }

// It's long enough to reach the door, where the lesson stops.
pub const until_out = 2400

pub trait Playable { tick(edit self, controls: Controls) }

pub Lesson is Playable {
  fn tick(edit self, controls: Controls) { @advance(controls) }
}

pub Attempt is Playable {
  fn tick(edit self, controls: Controls) { @advance(controls) }
}

// `watch` is called after each tick.
pub fn play_and_watch<T: Playable>(edit now: T, moves: [Move], watch: fn(T)) {
  for move in moves {
    for _ in 0..move.ticks {
      now.tick(move.controls)
      watch(now)
    }
  }
}

pub fn play<T: Playable>(edit now: T, moves: [Move]) {
  play_and_watch(edit now, moves, _ => {})
}

pub fn played<T: Playable>(take now: T, moves: [Move]) -> T {
  play(edit now, moves)
  now
}

pub fn hold(edit now: Lesson, controls: Controls, ticks: Int) {
  play(edit now, [Move { controls, ticks }])
}

// Plays one tick, and fails if the clock has stopped or he's taking far too long.
pub fn step(edit now: Lesson, controls: Controls) {
  before = now.ticks
  now.advance(controls)
  expect before < now.ticks < 90 * 120
}

// He melts and leans until `is_done`, but freezes whenever any of him is in her view.
pub fn ooze(edit now: Lesson, lean: Lean, is_done: fn(Lesson) -> Bool) {
  while not is_done(now) {
    is_lit = now.view() is some(gaze) and now.pupil.drops().any(drop => gaze.sees(drop))
    step(edit now, if is_lit { Controls {} } else { oozing(lean) })
  }
}

pub fn ooze_for(edit now: Lesson, lean: Lean, ticks: Int) {
  until = now.ticks + ticks
  ooze(edit now, lean, later => later.ticks >= until)
}

pub fn go_rigid(edit now: Lesson, lean: Lean, is_done: fn(Lesson) -> Bool) {
  while not is_done(now) { step(edit now, Controls { lean }) }
}

pub fn become(edit now: Lesson, wanted: Form, lean: Lean) {
  ooze(edit now, lean, later => later.pupil.form() == wanted)
}

// He oozes past a smooth wall that ends at `wall_x`, and then backs into it.
pub fn become_wedge(edit now: Lesson, wall_x: F64) {
  ooze(
    edit now,
    :right,
    later => later.pupil.drops().all(drop => drop.x > wall_x) and later.pupil.center().y > -60.0,
  )
  ooze(
    edit now,
    :left,
    later => later.pupil.center().x < wall_x + 60.0 and later.pupil.form() == :wedge,
  )
}

pub fn answer_two_questions(edit now: Lesson) {
  become(edit now, :roller, :right)
  go_rigid(edit now, :right, later => later.pupil.center().x > 1000.0)
  become_wedge(edit now, 890.0)
  go_rigid(edit now, :right, later => later.pupil.center().x > 1090.0)
}

// He's about to ooze over a chair that has a line of pegs, if he leans this way.
pub fn near_chair() -> (Lesson, Lean) {
  (classroom, beyond) = each((parabolas, 800.0), (final_exam, 1300.0))
  var now = Lesson(unsupervised(classroom))
  if classroom == final_exam { answer_two_questions(edit now) }
  lean = each(Lean.right, Lean.left)
  if lean == :left {
    ooze(edit now, :right, later => later.pupil.center().x > beyond)
  }

  (now, lean)
}

pub fn is_out(now: Lesson) -> Bool { now.phase == :escaped }

pub fn mark(now: Lesson) -> Text {
  expect is_out(now)
  "{Mark.earned_by(now).grade()} in {clock.shown(now.ticks)}"
}

// How far the chart is off the floor.
pub fn lift(now: Lesson) -> F64 { now.props.chart?.lift else panic("this room has no chart") }

// The shapes in the gallery.
pub fn forms(now: Lesson) -> List<Form> { now.gallery.map(exhibit => exhibit.form) }

// The same, each with the tick in which he froze.
pub fn shown(now: Lesson) -> List<(Form, Int)> {
  now.gallery.map(exhibit => (exhibit.form, Int(exhibit.ticks)))
}
