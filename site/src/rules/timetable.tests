// Plays each room as a careful player would, using only what the page shows.
import random
import ./advice { advice }
import ./lean { Lean }
import ./lesson { Controls, Lesson }
import ./marks { Mark }
import ./plane { Bounds }
import ./playing {
  answer_two_questions, become, become_wedge, go_rigid, hold, is_out, ooze, oozing, step,
}
import ./samples { unsupervised }

// He has followed the advice, which takes no star.
fn expect_full_marks(now: Lesson) {
  expect is_out(now) and now.attention.notices == 0 and now.star == :in_place
  expect now.ticks <= now.room.par_seconds * 120 and Mark.earned_by(now).grade() == "A+"
}

test "Long Division can be left by oozing while her back is turned" {
  var now = Lesson(long_division)
  ooze(edit now, :right, is_out)
  expect_full_marks(now)
}

test "Circles can be left as a roller" {
  var now = Lesson(circles)
  become(edit now, :roller, :right)
  go_rigid(edit now, :right, is_out)
  expect_full_marks(now)
}

test "Circles can't be left unnoticed by tapping the key all the way across her view" {
  var now = Lesson(circles)
  while now.attention.notices == 0 and not is_out(now) {
    step(edit now, Controls { lean: :right, is_softening: now.ticks % 72 < 36 })
  }

  expect not is_out(now)
}

test "Parabolas can be left as a hook, whenever he stiffens in the second that he's one" {
  var now = Lesson(parabolas)
  become(edit now, :hook, :right)
  until = now.ticks + each(0..=12) * 10
  ooze(edit now, :right, later => later.ticks >= until)
  lean = each(Lean.upright, Lean.right)
  go_rigid(edit now, lean, later => later.pupil.center().x > 1250.0)
  ooze(edit now, :right, is_out)
  expect_full_marks(now)
}

test "Triangles can be left as a wedge" {
  var now = Lesson(triangles)
  become_wedge(edit now, 636.0)
  go_rigid(edit now, :right, is_out)
  expect_full_marks(now)
}

test "Projectiles can be left by jumping the lockers" {
  var now = Lesson(projectiles)
  become(edit now, :roller, :right)
  until = now.ticks + each(0..8) * 15
  ooze(edit now, :right, later => later.ticks >= until)
  go_rigid(edit now, :right, is_out)
  expect_full_marks(now)
}

test "the Final Exam can be left as a roller, then a wedge and then a hook" {
  var now = Lesson(final_exam)
  answer_two_questions(edit now)
  become(edit now, :hook, :right)
  go_rigid(edit now, :upright, is_out)
  expect_full_marks(now)
}

// Presses keys at random, more often toward the door.
fn fidget(classroom: Room, seed: Int, presses: Int) -> Lesson {
  var now = Lesson(unsupervised(classroom))
  var dice = random.new(seed)
  for _ in 0..presses {
    lean = [Lean.left, Lean.upright, Lean.right, Lean.right, Lean.right][dice.below(5)]
    controls = Controls { lean, is_softening: dice.chance(0.65) }
    for _ in 0..=dice.below(if dice.chance(0.3) { 8 } else { 200 }) {
      now.advance(controls)
      expect_unharmed(now)
    }
  }

  now
}

// The middle of each drop has to be farther than `clearance` from the furniture.
fn expect_unharmed(now: Lesson, clearance: F64 = 0.0) {
  // A flow that would have torn him is refused, which leaves every drop at a standstill.
  if now.pupil.state is :soft(velocities) {
    expect velocities.any(velocity => velocity != xy(0.0, 0.0))
  }

  drops = now.pupil.drops()
  for obstacle in now.room.solids() {
    expect drops.all(drop => obstacle.gap_to(drop).distance > clearance)
  }

  if now.props.chart is some(sheet) and sheet.lift == 0.0 {
    expect drops.all(drop => drop.x < sheet.x)
  }
}

test "random play never strains him to tearing, or pushes him into the furniture" {
  set_time_limit(120s)
  _ = fidget(rooms[each(0..rooms.size)], each(1, 2), 40)
}

// `stet test --for` gives this new seeds.
test "nor does a short spell of it, from any seed" (seed: u32) {
  set_time_limit(120s)
  _ = fidget(rooms[seed % 6], seed, 12)
}

test "a shape that's jammed under his desk doesn't lever itself into the floor" {
  _ = fidget(triangles, 39, 25)
}

test "a peg that catches his tail doesn't lever him into the chair" {
  var now = Lesson(unsupervised(final_exam))
  answer_two_questions(edit now)
  hold(edit now, oozing(:right), 498)
  wait_for_pegs(now)
}

// He's about to ooze over a chair that has a line of pegs, if he leans this way.
fn near_chair() -> (Lesson, Lean) {
  (classroom, beyond) = each((parabolas, 800.0), (final_exam, 1300.0))
  var now = Lesson(unsupervised(classroom))
  if classroom == final_exam { answer_two_questions(edit now) }
  lean = each(Lean.right, Lean.left)
  if lean == :left {
    ooze(edit now, :right, later => later.pupil.center().x > beyond)
  }

  (now, lean)
}

test "whenever he stiffens on his way over a chair, no peg pushes him into anything" {
  set_time_limit(120s)
  (start, lean) = near_chair()
  var now = start
  for _ in 0..160 {
    hold(edit now, oozing(lean), 5)
    wait_for_pegs(now)
  }
}

// He stiffens, and no drop sinks in by even half its radius while two pegs go by.
fn wait_for_pegs(take now: Lesson) {
  for _ in 0..400 {
    now.advance(Controls {})
    expect_unharmed(now, clearance: 4.0)
  }
}

test "a heap at the foot of a chair, or past the books, isn't a hook" {
  (classroom, rightward, leftward) =
    each((parabolas, 430, 70), (long_division, 1531, 0), (long_division, 1567, 0))
  var now = Lesson(classroom)
  hold(edit now, oozing(:right), rightward)
  hold(edit now, oozing(:left), leftward)
  expect now.pupil.form() != :hook
}

fn is_over_a_chair_back(now: Lesson) -> Bool {
  backs = now.room.pieces().filter(piece => piece.kind == :chair).map(seat => seat.back_top())
  now.pupil.drops().any(drop => backs.any(top => (drop.x - top.x).abs() < 20.0 and drop.y < top.y))
}

test "however he sloshes about on the floor, he's a hook only when he's over a chair back too" {
  set_time_limit(120s)
  var now = Lesson(unsupervised(rooms[each(0..rooms.size)])), dice = random.new(each(0..6))
  for _ in 0..30 {
    lean = [Lean.left, Lean.upright, Lean.right, Lean.right, Lean.right][dice.below(5)]
    for _ in 0..dice.below(200) {
      now.advance(oozing(lean))
      is_on_floor = Bounds.around(now.pupil.drops()).bottom > -10.0
      if is_on_floor and now.pupil.form() == :hook { expect is_over_a_chair_back(now) }
    }
  }
}

test "he's a hook for as long as he's draped over a chair back, even with his feet on the floor" {
  var now = Lesson(parabolas)
  hold(edit now, oozing(:right), 500)
  for _ in 500..720 {
    now.advance(oozing(:right))
    expect now.pupil.form() == :hook
  }

  expect Bounds.around(now.pupil.drops()).bottom > -10.0
}

test "draped over a chair back he's a hook, and a peg carries him over the lockers" {
  var now = Lesson(parabolas)
  hold(edit now, oozing(:right), 540)
  go_rigid(edit now, :upright, later => later.pupil.center().x > 1200.0)
  expect now.pupil.form() == :hook
}

test "he isn't told to wait for a peg once he has slid back off the chair" {
  var now = Lesson(unsupervised(parabolas))
  hold(edit now, oozing(:right), 430)
  hold(edit now, oozing(:left), 70)
  expect now.pupil.drops().all(drop => drop.x < 488.0)
  expect advice(now) == parabolas.tips[0].words
}

test "nor when he's a hook on his own chair, which has no pegs" {
  var now = Lesson(unsupervised(parabolas))
  become(edit now, :hook, :left)
  expect advice(now) == parabolas.tips[0].words
}

test "he isn't told to go back once a peg has dropped him on top of the lockers" {
  var now = Lesson(parabolas)
  become(edit now, :hook, :right)
  go_rigid(edit now, :upright, later => later.pupil.center().x > 940.0)
  hold(edit now, oozing(:upright), 240)
  expect 960.0 < now.pupil.center().x < 1180.0 and now.pupil.center().y < -230.0
  expect advice(now) == "Now for the door."
}

test "whenever he's told to wait for a peg, one carries him off" {
  set_time_limit(120s)
  (start, lean) = near_chair()
  back = if lean == :right { Lean.left } else { Lean.right }
  var now = start, promises = 0
  for _ in 0..75 {
    hold(edit now, oozing(lean), 10)
    var wavering = copy now
    for _ in 0..10 {
      if advice(wavering).contains("peg") {
        var hanging = copy wavering
        go_rigid(edit hanging, :upright, later => later.pupil.center().y < -400.0)
        promises += 1
      }

      hold(edit wavering, oozing(back), 10)
    }
  }

  expect promises > 10
}

test "wherever a peg drops him, he's told to go back just if he can't go on" {
  set_time_limit(120s)
  var now = Lesson(unsupervised(parabolas))
  become(edit now, :hook, :right)
  drop_x = F64(each(0..14)) * 40.0 + 700.0
  go_rigid(edit now, :upright, later => later.pupil.center().x > drop_x)
  hold(edit now, oozing(:upright), 360)
  is_sent_back = advice(now).contains("Ooze back")
  hold(edit now, oozing(:right), 1200)
  expect is_sent_back == not is_out(now)
}

test "if he overshoots the chair in Parabolas, he can ooze back and hang on it" {
  var now = Lesson(parabolas)
  ooze(edit now, :right, later => later.pupil.center().x > 800.0)
  become(edit now, :hook, :left)
  go_rigid(edit now, :upright, later => later.pupil.center().x > 1250.0)
}

test "if he falls short in Projectiles, he can climb back to the basket" {
  var now = Lesson(unsupervised(projectiles))
  become(edit now, :roller, :right)
  go_rigid(edit now, :right, later => later.pupil.center().x > 700.0)
  ooze(edit now, :right, later => later.pupil.drops().all(drop => drop.x > 1180.0))
  become(edit now, :roller, :left)
  go_rigid(edit now, :right, is_out)
}

test "he settles into a roller though he paused on the way to the basket" {
  var now = Lesson(unsupervised(projectiles))
  hold(edit now, oozing(:right), 60)
  hold(edit now, oozing(:upright), 60)
  hold(edit now, oozing(:right), 1500)
  expect now.pupil.form() == :roller
}

// How he dithers on the way decides how his drops are packed, so no two of these balls are alike.
test "however he gets into a wastebasket, he becomes a roller, stays one and clears the ramp" {
  set_time_limit(120s)
  (classroom, past_ramp) = each((circles, 1300.0), (projectiles, 1350.0), (final_exam, 890.0))
  var now = Lesson(unsupervised(classroom)), dice = random.new(each(0..48))
  for _ in 0..4 {
    hold(edit now, oozing(Lean.all[dice.below(3)]), dice.below(150))
  }

  become(edit now, :roller, :right)

  // This is about as soon as a player could let go.
  hold(edit now, oozing(:right), 24)
  var hasty = copy now
  go_rigid(edit hasty, :right, later => later.pupil.center().x > past_ramp)
  for _ in 0..240 {
    expect now.pupil.form() == :roller
    now.advance(oozing(:right))
  }

  go_rigid(edit now, :right, later => later.pupil.center().x > past_ramp)
}

test "each room has its own title, which its best mark is saved under" {
  expect rooms.map(classroom => classroom.title)
    == ["Long Division", "Circles", "Parabolas", "Triangles", "Projectiles", "Final Exam"]
}

test "in every room, she shows where she'll look for the whole second before she turns" {
  watcher = rooms[each(0..rooms.size)].teacher
  var start = 0
  for index, spell in watcher.routine + watcher.routine {
    next = watcher.routine[(index + 1) % watcher.routine.size]
    turn = start + spell.seconds * 120
    expect (watcher.view(turn, []) is none) == (next.look is none)
    for ticks in start..turn {
      expect watcher.coming_view(ticks, [])
        == if ticks < turn - 120 { none } else { watcher.view(turn, []) }
    }

    start = turn
  }
}

test "every room is small enough for what's proved of shadows, and has her eye in the open" {
  now = Lesson(rooms[each(0..rooms.size)])
  building = Bounds { left: 0.0, top: -620.0, right: 1600.0, bottom: 0.0 }
  eye = now.room.teacher.eye()
  var outlines = now.room.obstacles.map(piece => piece.bounds)
  if now.props.chart is some(sheet) { outlines.push(sheet.bounds()) }
  expect building.has(eye)
  for outline in outlines {
    expect outline.corners().all(corner => building.has(corner)) and not outline.has(eye)
    expect outline.width() > 0.0 and outline.height() > 0.0
  }
}
