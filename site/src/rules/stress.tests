// Rough play, which mustn't tear him or push him into anything.
import random
import ./lean { Lean }
import ./lesson { Controls, Lesson }
import ./plane { xy }
import ./playing { answer_two_questions, hold, near_chair, oozing }
import ./room { Room }
import ./samples { unsupervised }
import ./timetable { final_exam, rooms, triangles }

// The middle of each drop has to be farther than `clearance` from the furniture.
fn expect_unharmed(now: Lesson, clearance: F64 = 0.0) {
  // A flow that would have torn him is refused, which leaves every drop at a standstill.
  if now.pupil.state is :soft(velocities) {
    expect velocities.any(velocity => velocity != xy(0.0, 0.0))
  }

  drops = now.pupil.drops()
  for obstacle in now.room.solids() {
    expect drops.all(drop => obstacle.gap_to(drop).distance > clearance)
  }

  if now.props.chart is some(sheet) and sheet.lift == 0.0 {
    expect drops.all(drop => drop.x < sheet.x)
  }
}

// Presses keys at random, more often toward the door.
fn fidget(classroom: Room, seed: Int, presses: Int) -> Lesson {
  var now = Lesson(unsupervised(classroom))
  var dice = random.new(seed)
  for _ in 0..presses {
    lean = [Lean.left, Lean.upright, Lean.right, Lean.right, Lean.right][dice.below(5)]
    controls = Controls { lean, is_softening: dice.chance(0.65) }
    for _ in 0..=dice.below(if dice.chance(0.3) { 8 } else { 200 }) {
      now.advance(controls)
      expect_unharmed(now)
    }
  }

  now
}

// He stiffens, and no drop sinks in by even half its radius while two pegs go by.
fn wait_for_pegs(take now: Lesson) {
  for _ in 0..400 {
    now.advance(Controls {})
    expect_unharmed(now, clearance: 4.0)
  }
}

test "random play never strains him to tearing, or pushes him into the furniture" {
  set_time_limit(120s)
  _ = fidget(rooms[each(0..rooms.size)], each(1, 2), 40)
}

// `stet test --for` gives this new seeds.
test "nor does a short spell of it, from any seed" (seed: u32) {
  set_time_limit(120s)
  _ = fidget(rooms[seed % 6], seed, 12)
}

test "a shape that's jammed under his desk doesn't lever itself into the floor" {
  _ = fidget(triangles, 39, 25)
}

test "a peg that catches his tail doesn't lever him into the chair" {
  var now = Lesson(unsupervised(final_exam))
  answer_two_questions(edit now)
  hold(edit now, oozing(:right), 498)
  wait_for_pegs(now)
}

test "whenever he stiffens on his way over a chair, no peg pushes him into anything" {
  set_time_limit(120s)
  (start, lean) = near_chair()
  var now = start
  for _ in 0..160 {
    hold(edit now, oozing(lean), 5)
    wait_for_pegs(now)
  }
}
