import random
import ./lean { Lean }
import ./lesson { Controls, Lesson }
import ./plane { distance, xy }
import ./playing {
  Move, answer_two_questions, become, become_wedge, forms, go_rigid, hold, is_out, mark, melt, ooze,
  ooze_for, oozing, play_and_watch, played, rest, shown,
}
import ./room { Room }
import ./routes {
  hook_and_barge, hook_and_sneak, hook_the_star, hook_twice, roll_back_first, roll_straight_out,
  wedge_and_hang,
}
import ./samples { distant_star, supervised, unsupervised, watching }
import ./teacher { Spell }
import ./timetable { circles, final_exam, long_division, parabolas, projectiles, rooms, triangles }

// Plays the room, and also returns each tick in which he took the star or lost it.
fn follow_star(classroom: Room, moves: [Move]) -> (Lesson, List<Int>) {
  var now = Lesson(classroom), changes = List<Int>(), wore_star = false
  play_and_watch(edit now, moves, later => {
    if later.wears_star() != wore_star { changes.push(later.ticks) }
    wore_star = later.wears_star()
  })

  (now, changes)
}

// He freezes out of the star's reach, and takes it without melting again.
fn carry_to_star(edit now: Lesson, lean: Lean) {
  hold(edit now, Controls {}, 1)
  expect now.pupil.form() == now.room.star.wants and not now.wears_star()
  go_rigid(edit now, lean, later => later.wears_star())
}

fn expect_won_unnoticed(now: Lesson) {
  expect now.winner()?.form == now.room.star.wants and now.attention.notices == 0
}

// Taking it and losing it

test "a hook that's held for ten ticks takes the star in Long Division, and is in the gallery" {
  (now, changes) = follow_star(long_division, hook_and_sneak)
  expect changes == [141] and mark(now) == "A+ in 22.9 s"
  expect forms(now) == [:boy, :hook, :puddle, :puddle, :squiggle]
  expect now.winner() == now.gallery[1] and now.gallery[1].ticks == 140
}

test "a notice confiscates the star, but the hook stays in the gallery" {
  (now, changes) = follow_star(long_division, hook_and_barge)
  expect changes == [141, 783] and mark(now) == "B in 16.5 s"
  expect forms(now) == [:boy, :hook] and now.winner() is none
}

test "he can take it again during the telling-off, and then it's the second hook that wins" {
  (now, changes) = follow_star(long_division, hook_twice)
  expect changes == [141, 640, 801] and mark(now) == "B in 28.8 s"
  expect shown(now)[1..3] == [(:hook, 140), (:hook, 800)] and now.winner() == now.gallery[2]
}

test "he passes through it while he's soft, or rigid under another name" {
  cases: List<(Room, List<Move>, Form)> = [
    (long_division, [melt(:left, 280)], :hook),
    (long_division, [melt(:left, 60), rest(200)], :lump),
    (circles, [melt(:right, 240), rest(200)], :puddle),
  ]
  (classroom, moves, form) = cases[each(0..cases.size)]
  (now, changes) = follow_star(classroom, moves)
  expect now.pupil.drops().any(drop => distance(drop, now.room.star.place) <= 30.0)
  expect now.pupil.form() == form and changes.is_empty()
}

test "it's taken from 30 units away, and no farther" {
  now = played(Lesson(long_division), hook_the_star)
  top = now.pupil.drops().min_by(drop => drop.y) else panic("he has no drops")
  expect Star { wants: :hook, place: top - xy(0.0, 29.99) }.yields_to(now.pupil)
  expect not Star { wants: :hook, place: top - xy(0.0, 30.01) }.yields_to(now.pupil)
}

test "he hasn't won it until he's out, and a reset puts it back" {
  start = played(Lesson(long_division), hook_the_star)
  expect start.wears_star() and start.winner() is none
  var now = start
  while now.phase == :playing {
    now.advance(oozing(if now.ticks % 240 < 120 { :right } else { :left }))
  }

  hold(edit now, Controls {}, 241)
  expect now == Lesson(long_division) and now.star == :in_place
}

// She turns round after 17 s, and he waits by the door for a tick longer each time.
test "a notice in the very tick that he goes out still confiscates it" {
  classroom = supervised(long_division, [Spell { seconds: 17 }, watching(60)])
  start = played(Lesson(classroom), hook_the_star + [melt(:right, 1700)])
  var waiting = start, noticed_at_the_door = 0, won = 0
  for _ in 0..130 {
    waiting.advance(Controls {})
    var now = copy waiting
    while now.phase == :playing { now.advance(oozing(:right)) }
    expect is_out(now) and (now.winner() is none) == (now.attention.notices > 0)
    if now.attention.telling_off_left == 180 { noticed_at_the_door += 1 }
    if now.winner() is not none { won += 1 }
  }

  expect noticed_at_the_door > 0 and won > 0
}

// The other rooms' stars

expect rooms.map(classroom => classroom.star.wants)
  == [:hook, :roller, :wedge, :hook, :wedge, :roller]

test "a roller takes the star in Circles by going back for it, and is in the gallery once" {
  (direct, untouched) = follow_star(circles, roll_straight_out)
  expect untouched.is_empty() and mark(direct) == "A+ in 9.6 s"
  (now, changes) = follow_star(circles, roll_back_first)
  expect changes == [1487] and mark(now) == "A in 15.7 s" and now.attention.notices == 0
  expect forms(now) == [:boy, :roller] and now.winner() == now.gallery[1]
}

test "a wedge takes the star in Parabolas, and wins it though he leaves as a hook" {
  (now, changes) = follow_star(parabolas, wedge_and_hang)
  expect changes == [1741] and mark(now) == "A in 28.0 s" and now.attention.notices == 0
  expect forms(now) == [:boy, :squiggle, :wedge, :hook] and now.winner() == now.gallery[2]
}

test "the star in Triangles can be won by a long hook, in the last half second that he's one" {
  var now = Lesson(triangles)
  ooze_for(edit now, :left, 280)
  freezing_x = F64(each(0..=4)) * 6.0 + 132.0
  ooze(edit now, :right, later => later.pupil.center().x > freezing_x)
  hold(edit now, Controls { lean: :right }, 120)
  become_wedge(edit now, 636.0)
  go_rigid(edit now, :right, is_out)
  expect_won_unnoticed(now)
}

// If he melts much sooner, his tail may be left in the pit, where it anchors him.
test "the star in Projectiles can be won by melting over the lockers, and backing into them" {
  var now = Lesson(projectiles)
  become(edit now, :roller, :right)
  ooze_for(edit now, :right, each(60, 120, 200))
  melting_x = each(1275.0, 1290.0, 1305.0)
  go_rigid(edit now, :right, later => later.pupil.center().x > melting_x)
  ooze(edit now, :right, later => later.pupil.center().x > 1320.0)
  ooze_for(edit now, :left, 360)
  carry_to_star(edit now, :right)
  go_rigid(edit now, :right, is_out)
  expect_won_unnoticed(now)
}

test "the star in the Final Exam can be won by rolling back for it, and wearing it all the way" {
  var now = Lesson(final_exam)
  become(edit now, :roller, :right)
  ooze_for(edit now, :right, each(1..=4) * 30)
  carry_to_star(edit now, :left)
  answer_two_questions(edit now)
  become(edit now, :hook, :right)
  go_rigid(edit now, :upright, is_out)
  expect_won_unnoticed(now)
}

test "wherever he freezes on the advised way, he takes none of the harder stars" {
  set_time_limit(120s)
  (classroom, shape) =
    each((triangles, Form.wedge), (projectiles, Form.roller), (final_exam, Form.roller))
  var now = Lesson(unsupervised(classroom)), has_had_shape = false
  for _ in 0..240 {
    hold(edit now, oozing(:right), 5)
    has_had_shape = has_had_shape or now.pupil.form() == shape
    if now.pupil.form() != classroom.star.wants { continue }
    for lean in [Lean.upright, Lean.right] {
      var frozen = copy now
      hold(edit frozen, Controls { lean }, 360)
      expect not frozen.wears_star()
    }
  }

  expect has_had_shape
}

// What a star leaves alone

test "taking, losing or winning it changes nothing of his movement, his notices or his mark" {
  cases: List<(Room, List<Move>)> = [
    (long_division, hook_and_sneak),
    (long_division, hook_and_barge),
    (long_division, hook_twice),
    (circles, roll_back_first),
    (parabolas, wedge_and_hang),
  ]
  (classroom, moves) = cases[each(0..cases.size)]
  (now, changes) = follow_star(classroom, moves)
  (plain, no_changes) = follow_star(Room { ..classroom, star: distant_star }, moves)
  expect not changes.is_empty() and no_changes.is_empty()
  expect (now.pupil, now.attention, mark(now)) == (plain.pupil, plain.attention, mark(plain))
}

// The sums were recorded before there were stars.
test "the same keys give the same movement and notices as they did without stars" {
  set_time_limit(120s)
  (index, expected) = each(
    (0, "3303309.69, 123851, 5619"),
    (1, "3004976.06, 174680, 410"),
    (2, "2166496.74, 218980, 890"),
    (3, "1942736.43, 174798, 1136"),
    (4, "1634583.90, 43645, 3998"),
    (5, "1978733.08, 194554, 2019"),
  )
  var now = Lesson(rooms[index]), dice = random.new(index)
  var traveled = 0.0, suspected = 0
  for _ in 0..40 {
    controls = Controls { lean: Lean.all[min(dice.below(5), 2)], is_softening: dice.chance(0.7) }
    for _ in 0..dice.below(240) {
      now.advance(controls)
      traveled += now.pupil.center().x - now.pupil.center().y
      suspected += 40 * now.attention.notices + now.attention.suspicion
    }
  }

  expect "{traveled.to_fixed(2)}, {suspected}, {now.ticks}" == expected
}
