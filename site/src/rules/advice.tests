import random
import ./lean { Lean }
import ./lesson { Controls }
import ./plane { Bounds }
import ./playing {
  Move, become, go_rigid, hold, is_out, lift, melt, near_chair, oozing, play, play_and_watch,
  played, roll,
}
import ./room { Room }
import ./routes { hook_and_barge, hook_it_again, to_the_exam_chart, to_the_triangles_chart }
import ./samples { always_watched, unsupervised }
import ./timetable { final_exam, long_division, parabolas, triangles }

// Each new thing that's said while he oozes to the right, until `last` is.
fn told_in(room: Room, last: Str) -> List<Text> {
  var now = Lesson(room), told: List<Text> = [advice(now)]
  while told.last() != last and now.phase is :waiting | :playing and now.ticks < 2400 {
    now.advance(oozing(:right))
    words = advice(now)
    if words.starts_with("That's a hook!") { expect now.pupil.form() == :hook }
    if told.last() != words { told.push(words) }
  }

  told
}

// Each new thing that's said about a notice in Long Division.
fn scoldings(moves: [Move]) -> List<Text> {
  var now = Lesson(long_division), told = List<Text>()
  play_and_watch(edit now, moves, later => {
    if later.attention.telling_off_left > 0 and told.last() != advice(later) {
      told.push(advice(later))
    }
  })

  told
}

const took_it = "She saw him ooze, and took his star! It's back in its place."
const saw_him = "She saw him ooze! She never notices him while he's rigid."

const wrong_end_words =
  "Wrong end! Melt him leftward into the lockers, so that his thin end points at the chart."

test "the tips follow him across the room, and give way to a telling-off" {
  tips = long_division.tips.map(tip => tip.words)
  expect told_in(long_division, "He's out!")
    == [tips[0], tips[1], tips[2], saw_him, tips[2], tips[3], saw_him, tips[3], "He's out!"]
}

// Tellings-off

test "he's told that she took the star, but not at the next notice, or once he has it back" {
  expect scoldings(hook_and_barge) == [took_it, saw_him]
  expect scoldings(hook_it_again) == [took_it, saw_him]
}

test "he's told so at the third notice too, if he had it then" {
  var now = Lesson(always_watched(long_division))
  hold(edit now, oozing(:left), 280)
  expect now.attention.notices == 2
  var with_star = copy now
  hold(edit with_star, Controls {}, 1)
  hold(edit with_star, oozing(:right), 300)
  expect advice(with_star)
    == "That's three notices. She took his star, and back to his desk he goes."
  hold(edit now, oozing(:right), 300)
  expect advice(now) == "That's three notices. Back to his desk he goes."
}

// The pegs

test "he's told when he's a hook on the line" {
  hooked = "That's a hook! Let go, and wait for a peg."
  expect told_in(parabolas, hooked) == [parabolas.tips[0].words, hooked]
}

test "he isn't told to wait for a peg once he has slid back off the chair" {
  var now = Lesson(unsupervised(parabolas))
  hold(edit now, oozing(:right), 430)
  hold(edit now, oozing(:left), 70)
  expect now.pupil.drops().all(drop => drop.x < 488.0)
  expect advice(now) == parabolas.tips[0].words
}

test "nor when he's a hook on his own chair, which has no pegs" {
  var now = Lesson(unsupervised(parabolas))
  become(edit now, :hook, :left)
  expect advice(now) == parabolas.tips[0].words
}

test "whenever he's told to wait for a peg, one carries him off" {
  set_time_limit(120s)
  (start, lean) = near_chair()
  back = if lean == :right { Lean.left } else { Lean.right }
  var now = start, promises = 0
  for _ in 0..75 {
    hold(edit now, oozing(lean), 10)
    var wavering = copy now
    for _ in 0..10 {
      if advice(wavering).contains("peg") {
        var hanging = copy wavering
        go_rigid(edit hanging, :upright, later => later.pupil.center().y < -400.0)
        promises += 1
      }

      hold(edit wavering, oozing(back), 10)
    }
  }

  expect promises > 10
}

test "he isn't told to go back once a peg has dropped him on top of the lockers" {
  var now = Lesson(parabolas)
  become(edit now, :hook, :right)
  go_rigid(edit now, :upright, later => later.pupil.center().x > 940.0)
  hold(edit now, oozing(:upright), 240)
  expect 960.0 < now.pupil.center().x < 1180.0 and now.pupil.center().y < -230.0
  expect advice(now) == "Now for the door."
}

test "wherever a peg drops him, he's told to go back just if he can't go on" {
  set_time_limit(120s)
  var now = Lesson(unsupervised(parabolas))
  become(edit now, :hook, :right)
  drop_x = F64(each(0..14)) * 40.0 + 700.0
  go_rigid(edit now, :upright, later => later.pupil.center().x > drop_x)
  hold(edit now, oozing(:upright), 360)
  is_sent_back = advice(now).contains("Ooze back")
  hold(edit now, oozing(:right), 1200)
  expect is_sent_back == not is_out(now)
}

// The chart

test "he's told when his thick end is against the chart, and no more once he follows the advice" {
  var now = played(Lesson(final_exam), to_the_exam_chart + [melt(:right, 120), roll(:right, 120)])
  expect now.pupil.state is :rigid(_, :wedge) and now.props.chart?.lift == 0.0
  expect advice(now) == wrong_end_words
  play_and_watch(edit now, [melt(:left, 240), roll(:right, 240)], later => {
    expect advice(later) != wrong_end_words
  })

  expect now.props.chart?.lift == 470.0 and advice(now) == "Question three: get over the lockers."
}

test "he's told so in Triangles too, once she has finished telling him off" {
  var now = played(Lesson(triangles), [melt(:right, 1240), roll(:right, 38)])
  expect now.pupil.state is :rigid(_, :wedge) and advice(now) == saw_him
  hold(edit now, Controls {}, 1)
  expect advice(now) == wrong_end_words
}

test "a chart that his thick end has nudged too little to see is still on the floor" {
  now = played(Lesson(triangles), to_the_triangles_chart + [melt(:left, 13), roll(:right, 120)])
  expect now.props.chart is some(chart) and 0.0 < chart.lift < 1.0
  expect advice(now) == wrong_end_words
}

test "he isn't told once it's stuck where he can see that it's up, but the same cure works" {
  var now = played(Lesson(final_exam), to_the_exam_chart)
  play(edit now, [melt(:right, 300), melt(:left, 24), roll(:right, 600)])
  expect now.pupil.state is :rigid(_, :wedge) and lift(now).is_near(10.0, 1.0)
  expect advice(now) == "Question two: lift the chart."
  play(edit now, [melt(:left, 240), roll(:right, 240)])
  expect lift(now) == 470.0 and advice(now) == "Question three: get over the lockers."
}

// This goes by what a player sees happen, and not by how the chart decides what touches it.
test "however a wedge was made, he's told just when it's the wrong end that the chart stops" {
  set_time_limit(120s)
  (room, run_up) = each((triangles, to_the_triangles_chart), (final_exam, to_the_exam_chart))
  start = played(Lesson(unsupervised(room)), run_up)
  chart_x = room.props.chart?.x else panic("this room has a chart")
  var dice = random.new(1), stopped = 0, lifted = 0
  for _ in 0..60 {
    var now = played(start, [
      melt(:right, dice.below(120)),
      melt(
        [Lean.left, Lean.upright][dice.below(2)],
        dice.below(if dice.chance(0.7) { 40 } else { 300 }),
      ),
    ])
    if now.pupil.form() != :wedge {
      hold(edit now, Controls { lean: :right }, 60)
      expect advice(now) != wrong_end_words
      continue
    }

    for _ in 0..300 {
      (is_told, before) = (advice(now) == wrong_end_words, copy now)
      now.advance(Controls { lean: :right })
      if not is_told { continue }
      bounds = Bounds.around(before.pupil.drops())
      expect not before.pupil.is_soft() and lift(now) == lift(before) and lift(now) < 4.0
      expect before.pupil.center().x > bounds.center().x and bounds.right > chart_x - 35.0
    }

    if lift(now) < 4.0 { stopped += 1 } else { lifted += 1 }
    expect (advice(now) == wrong_end_words) == (lift(now) < 4.0)
  }

  expect stopped > 0 and lifted > 0
}
