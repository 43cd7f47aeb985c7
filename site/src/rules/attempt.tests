import random
import ./advice { advice }
import ./lean { Lean }
import ./lesson { Custody }
import ./marks { Mark }
import ./playing { forms, is_out, mark, melt, ooze, oozing, play, played, rest, roll, until_out }
import ./routes { hook_it_again, hook_the_star, lose_the_star, sneak_out, to_the_exam_chart }
import ./timetable { circles, final_exam, long_division, parabolas, projectiles, rooms, triangles }

fn state(now: Attempt) -> Text {
  boy = now.lesson.pupil
  "{clock.shown(now.lesson.ticks)}, {if boy.is_soft() { "runny" } else { "rigid" }} {boy.form().name}"
}

fn expect_no_rubbing_out(edit now: Attempt) {
  before = copy now.lesson
  now.rub_out()
  expect now.lesson == before
}

// Oozes for up to this many ticks, and gives the times at which he's noticed.
fn noticed_in(edit now: Attempt, ticks: Int) -> List<Int> {
  var times = List<Int>()
  for _ in 0..ticks {
    if now.lesson.phase is :caught(_) { break }
    notices = now.lesson.attention.notices
    now.advance(oozing(:right))
    if now.lesson.attention.notices > notices { times.push(now.lesson.ticks) }
  }

  times
}

// All of her attention but the notices.
fn mood(now: Lesson) -> (Int, Int, Int) {
  (now.attention.suspicion, now.attention.telling_off_left, now.attention.telling_off_for)
}

// If the clock has stopped by itself on his way to the door, the player has to be told how to
// start it. At any other time those words would be wrong.
fn expect_no_silent_wait(now: Lesson) {
  var idle = copy now
  idle.advance(Controls {})
  is_stopped = idle == now and not is_out(now)
  expect (advice(now) == "Rubbed out. Lean or melt to carry on.") == (is_stopped and now.ticks > 0)
  if now.ticks == 0 { expect advice(now) == now.room.tips[0].words }
}

// Where he goes back to

test "he waits where he's put back, and the gallery has his roller just once" {
  var now = played(Attempt(circles), [melt(:right, 800), rest(360)])
  now.rub_out()
  expect state(now) == "6.7 s, runny roller" and forms(now.lesson) == [:boy]
  expect now.lesson.props.bowl(now.lesson.pupil) is not none

  waiting = copy now.lesson
  play(edit now, [rest(600)])
  expect now.lesson == waiting
  play(edit now, [roll(:right, until_out)])
  expect mark(now.lesson) == "A+ in 9.6 s" and forms(now.lesson) == [:boy, :roller]
  expect_no_rubbing_out(edit now)
}

test "each press goes back another three seconds" {
  var now = played(Attempt(parabolas), [melt(:right, 830), rest(430)])
  now.rub_out()
  expect state(now).starts_with("7.5 s, rigid") and now.lesson.pupil.center().y > -60.0
  now.rub_out()
  expect state(now) == "4.5 s, runny hook"
  play(edit now, [roll(:right, until_out)])
  expect mark(now.lesson) == "A+ in 16.9 s" and forms(now.lesson) == [:boy, :hook]
}

test "a star that he took in those seconds goes back, and its hook leaves the gallery" {
  var now = played(Attempt(long_division), hook_the_star + [melt(:right, 250)])
  expect now.lesson.wears_star()
  now.rub_out()
  expect clock.shown(now.lesson.ticks) == "0.4 s" and now.lesson.star == :in_place
  play(edit now, [melt(:right, 560)] + sneak_out)
  expect mark(now.lesson) == "A+ in 21.4 s" and now.lesson.winner() is none
  expect forms(now.lesson) == [:boy, :squiggle, :puddle, :wedge]
}

test "he keeps a star that he took before then" {
  var now = played(Attempt(long_division), hook_the_star + [melt(:right, 90), rest(360)])
  now.rub_out()
  expect clock.shown(now.lesson.ticks) == "2.0 s" and now.lesson.wears_star()
  play(edit now, [melt(:right, 360)] + sneak_out)
  expect mark(now.lesson) == "A+ in 22.9 s" and now.lesson.winner() == now.lesson.gallery[1]
  expect forms(now.lesson) == [:boy, :hook, :puddle, :puddle, :squiggle]
}

test "a star that's taken in tick 141 is kept by going back to that tick, and not to the one before" {
  ticks = each(140, 141)
  var now = played(Attempt(long_division), hook_the_star + [melt(:right, ticks + 210)])
  now.rub_out()
  expect now.lesson.ticks == ticks and now.lesson.wears_star() == (ticks == 141)
  expect forms(now.lesson).has(:hook) == (ticks == 141)
}

test "a basket that he tipped stands up again, with him in it" {
  var now = played(Attempt(circles), [melt(:right, 800), rest(300), roll(:right, 200)])
  expect now.lesson.props.basket?.fallen == Lean.right
  now.rub_out()
  expect now.lesson.ticks == 940 and state(now) == "7.9 s, rigid roller"
  expect now.lesson.props.basket?.fallen == Lean.upright
  expect now.lesson.props.bowl(now.lesson.pupil) is not none
  play(edit now, [melt(:upright, 60)])
  expect advice(now.lesson) == "Nice and round. Now let go."
  play(edit now, [roll(:right, until_out)])
  expect now.lesson.ticks == 1337 and mark(now.lesson) == "A+ in 11.2 s"
}

test "a peg carries him on just as it would have without the eraser" {
  var now = played(Attempt(parabolas), [melt(:right, 540), rest(700)])
  now.rub_out()
  expect now.lesson.ticks == 880
  play(edit now, [roll(:right, 1)])
  expect advice(now.lesson) == "Stay rigid, and a peg will carry him. Melt to drop off."
  play(edit now, [roll(:right, until_out)])
  expect now.lesson.ticks == 1682 and mark(now.lesson) == "A+ in 14.1 s"
  expect now.lesson
    == played(Lesson(parabolas), [melt(:right, 540), rest(340), roll(:right, until_out)])
}

test "the chart comes back down" {
  var now = played(Attempt(triangles), [
    melt(:left, 280), melt(:right, 266), roll(:right, 1), melt(:right, 300), rest(353),
    melt(:right, 514), melt(:left, 123), roll(:right, 360),
  ])
  expect now.lesson.props.chart is some(rising) and 0.0 < rising.lift < 470.0
  now.rub_out()
  expect state(now) == "15.4 s, runny wedge" and now.lesson.props.chart?.lift == 0.0
  play(edit now, [roll(:right, until_out)])
  expect mark(now.lesson) == "A+ in 19.7 s" and now.lesson.winner() is not none
  expect forms(now.lesson) == [:boy, :hook, :lump, :wedge]
}

test "he gets another try at the jump in Projectiles, at the speed that he had" {
  var now = played(Attempt(projectiles), [
    melt(:right, 499), rest(203), melt(:right, 484), roll(:right, 270), melt(:right, 60), rest(144),
  ])
  now.rub_out()
  expect state(now) == "10.9 s, rigid roller"
  play(edit now, [roll(:right, 194), melt(:right, 12), melt(:left, 360), roll(:right, 44)])
  expect now.lesson.ticks == 1910 and not now.lesson.wears_star()
  play(edit now, [roll(:right, 1)])
  expect now.lesson.wears_star()
  play(edit now, [roll(:right, until_out)])
  expect mark(now.lesson) == "A+ in 16.1 s"
    and forms(now.lesson) == [:boy, :squiggle, :roller, :wedge]
}

test "it stops at the start of the lesson" {
  var now = played(Attempt(circles), [melt(:right, each(1, 200, 360))])
  for _ in 0..2 {
    now.rub_out()
    expect now.lesson == Lesson(circles)
  }
}

// What she holds against him

test "a notice still costs a grade and the star, however far back he goes" {
  var now = played(Attempt(long_division), lose_the_star)
  expect now.lesson.attention.notices == 1

  // With one press, he's still behind his chair, which makes him late as well.
  (presses, grade, star) = each((1, "B", Custody.confiscated), (2, "A", Custody.in_place))
  for _ in 0..presses { now.rub_out() }
  expect now.lesson.attention.notices == 1 and now.lesson.star == star

  var careful = copy now.lesson
  ooze(edit careful, :right, is_out)
  expect careful.attention.notices == 1 and Mark.earned_by(careful).grade() == grade
}

test "a star that he took again goes back, though he also wore it before the notice" {
  var now = played(Attempt(long_division), hook_it_again)
  expect now.lesson.wears_star() and now.lesson.attention.notices == 1
  now.rub_out()
  expect now.lesson.ticks == 480 and now.lesson.star == :confiscated
}

test "rubbing out each slip doesn't put off the third notice" {
  var now = Attempt(long_division)
  for count in 1..=3 {
    while now.lesson.attention.notices < count { now.advance(oozing(:right)) }
    now.rub_out()
    expect now.lesson.attention.notices == count
  }

  for _ in 0..=240 {
    expect now.lesson.phase is :caught(_)
    expect_no_rubbing_out(edit now)
    now.advance(Controls {})
  }

  expect now.lesson == Lesson(long_division) and now.past.is_empty()
}

test "a notice that she was about to give comes at the same time, if he makes the same moves" {
  var now = Attempt(long_division)
  while now.lesson.attention.suspicion < 39 { now.advance(oozing(:right)) }
  now.rub_out()
  expect now.lesson.attention.suspicion == 0 and noticed_in(edit now, 361) == [639]
}

test "an ooze with every rest rubbed out is noticed like an unbroken one" {
  var now = Attempt(long_division), times = List<Int>()
  for run_up in [600, 480] {
    times += noticed_in(edit now, run_up)
    for _ in 0..8 {
      times += noticed_in(edit now, 30)
      play(edit now, [rest(360)])
      now.rub_out()
    }
  }

  times += noticed_in(edit now, until_out)
  expect times == [639, 1359] and mark(now.lesson) == "B in 14.5 s"
}

test "suspicion that faded in the rubbed-out seconds is back" {
  var now = played(Attempt(long_division), [melt(:right, 630), rest(360)])
  now.rub_out()
  expect now.lesson.attention.notices == 0 and noticed_in(edit now, 9) == [639]
}

test "oozing that's rubbed out doesn't count toward a notice" {
  var now =
    played(Attempt(circles), [melt(:right, 800), roll(:right, 150), melt(:right, 30), rest(330)])
  now.rub_out()
  expect now.lesson.ticks == 950 and now.lesson.attention.notices == 0
  expect noticed_in(edit now, 40) == [990]
}

test "a telling-off that began in those seconds is over, but its notice counts toward the three" {
  var now = played(Attempt(long_division), [melt(:right, 660)])
  now.rub_out()
  expect clock.shown(now.lesson.ticks) == "2.5 s"
  expect now.lesson.attention.notices == 1 and now.lesson.attention.telling_off_left == 0
  expect noticed_in(edit now, until_out) == [639, 1359] and now.lesson.phase is :caught(_)
}

test "a telling-off that was under way goes on from that point" {
  var now = played(Attempt(long_division), [melt(:right, 660), rest(360)])
  now.rub_out()
  expect_no_silent_wait(now.lesson)
  expect clock.shown(now.lesson.ticks) == "5.5 s"
  expect now.lesson.attention.notices == 1 and now.lesson.attention.telling_off_left == 159
  expect noticed_in(edit now, until_out) == [1359] and mark(now.lesson) == "B in 14.5 s"
}

// What he's told

test "if that telling-off was for the star, the advice says so again" {
  // He has taken the star back by the time that he rubs out.
  var now = played(Attempt(long_division), hook_it_again + [rest(200)])
  expect now.lesson.wears_star()
  now.rub_out()
  now.advance(oozing(:right))
  expect advice(now.lesson) == "She saw him ooze, and took his star! It's back in its place."
}

test "how to carry on comes ahead of the wrong end, until he moves" {
  var now = played(Attempt(final_exam), to_the_exam_chart + [melt(:right, 120), roll(:right, 600)])
  expect advice(now.lesson).starts_with("Wrong end!")
  now.rub_out()
  expect now.lesson.ticks == 1810 and advice(now.lesson) == "Rubbed out. Lean or melt to carry on."
  play(edit now, [roll(:right, 1)])
  expect advice(now.lesson).starts_with("Wrong end!")
}

// All of that, in random play

// This model keeps every tick, and the one in which he last took the star.
test "however he's played and rubbed out, he goes back to just how things were, and is told" {
  set_time_limit(120s)
  var now = Attempt(rooms[each(0..rooms.size)]), dice = random.new(each(0..4))
  var seen: List<Lesson> = [now.lesson]
  var taken_at = 0
  leans = [Lean.left, Lean.upright, Lean.right, Lean.right]
  for _ in 0..60 {
    expect_no_silent_wait(now.lesson)
    var model = copy now.lesson
    if dice.chance(0.15) and model.phase is :waiting | :playing {
      now.rub_out()
      seen.truncate(max(seen.size - 360, 1))
      (after, then) = (now.lesson, seen[seen.size - 1])
      expect (after.ticks, after.pupil, after.props) == (seen.size - 1, then.pupil, then.props)
      expect (after.gallery, after.latest) == (then.gallery, then.latest)
      expect after.attention.notices == model.attention.notices and after.phase == :waiting
      expect mood(after) == mood(then)
      expect after.wears_star() == (model.wears_star() and taken_at <= after.ticks)
      continue
    }

    controls = Controls { lean: leans[dice.below(4)], is_softening: dice.chance(0.7) }
    for _ in 0..=dice.below(if dice.chance(0.3) { 4 } else { 300 }) {
      wore_star = model.wears_star()
      model.advance(controls)
      now.advance(controls)
      if model.wears_star() and not wore_star { taken_at = model.ticks }
      seen.truncate(model.ticks)
      seen.push(model)
    }

    expect now.lesson == model
  }
}
