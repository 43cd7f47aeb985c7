import ./lesson { Controls, Lesson }
import ./plane { distance, xy }
import ./playing {
  Move, forms, hold, is_out, mark, melt, oozing, play_and_watch, played, rest, shown,
}
import ./room { Room }
import ./routes {
  hook_and_barge, hook_and_sneak, hook_the_star, hook_twice, roll_back_first, roll_straight_out,
  wedge_and_hang,
}
import ./samples { distant_star, supervised, watching }
import ./teacher { Spell }
import ./timetable { circles, long_division, parabolas }

// Plays the room, and also returns each tick in which he took the star or lost it.
fn follow_star(classroom: Room, moves: [Move]) -> (Lesson, List<Int>) {
  var now = Lesson(classroom), changes = List<Int>(), wore_star = false
  play_and_watch(edit now, moves, later => {
    if later.wears_star() != wore_star { changes.push(later.ticks) }
    wore_star = later.wears_star()
  })

  (now, changes)
}

test "a hook that's held for ten ticks takes the star in Long Division, and is in the gallery" {
  (now, changes) = follow_star(long_division, hook_and_sneak)
  expect changes == [141] and mark(now) == "A+ in 22.9 s"
  expect forms(now) == [:boy, :hook, :puddle, :puddle, :squiggle]
  expect now.winner() == now.gallery[1] and now.gallery[1].ticks == 140
}

test "a notice confiscates the star, but the hook stays in the gallery" {
  (now, changes) = follow_star(long_division, hook_and_barge)
  expect changes == [141, 783] and mark(now) == "B in 16.5 s"
  expect forms(now) == [:boy, :hook] and now.winner() is none
}

test "he can take it again during the telling-off, and then it's the second hook that wins" {
  (now, changes) = follow_star(long_division, hook_twice)
  expect changes == [141, 640, 801] and mark(now) == "B in 28.8 s"
  expect shown(now)[1..3] == [(:hook, 140), (:hook, 800)] and now.winner() == now.gallery[2]
}

test "he passes through it while he's soft, or rigid under another name" {
  cases: List<(Room, List<Move>, Form)> = [
    (long_division, [melt(:left, 280)], :hook),
    (long_division, [melt(:left, 60), rest(200)], :lump),
    (circles, [melt(:right, 240), rest(200)], :puddle),
  ]
  (classroom, moves, form) = cases[each(0..cases.size)]
  (now, changes) = follow_star(classroom, moves)
  expect now.pupil.drops().any(drop => distance(drop, now.room.star.place) <= 30.0)
  expect now.pupil.form() == form and changes.is_empty()
}

test "a roller takes the star in Circles by going back for it, and is in the gallery once" {
  (direct, untouched) = follow_star(circles, roll_straight_out)
  expect untouched.is_empty() and mark(direct) == "A+ in 9.6 s"
  (now, changes) = follow_star(circles, roll_back_first)
  expect changes == [1487] and mark(now) == "A in 15.7 s" and now.attention.notices == 0
  expect forms(now) == [:boy, :roller] and now.winner() == now.gallery[1]
}

test "a wedge takes the star in Parabolas, and wins it though he leaves as a hook" {
  (now, changes) = follow_star(parabolas, wedge_and_hang)
  expect changes == [1741] and mark(now) == "A in 28.0 s" and now.attention.notices == 0
  expect forms(now) == [:boy, :squiggle, :wedge, :hook] and now.winner() == now.gallery[2]
}

test "it's taken from 30 units away, and no farther" {
  now = played(Lesson(long_division), hook_the_star)
  top = now.pupil.drops().min_by(drop => drop.y) else panic("he has no drops")
  expect Star { wants: :hook, place: top - xy(0.0, 29.99) }.yields_to(now.pupil)
  expect not Star { wants: :hook, place: top - xy(0.0, 30.01) }.yields_to(now.pupil)
}

test "he hasn't won it until he's out, and a reset puts it back" {
  start = played(Lesson(long_division), hook_the_star)
  expect start.wears_star() and start.winner() is none
  var now = start
  while now.phase == :playing {
    now.advance(oozing(if now.ticks % 240 < 120 { :right } else { :left }))
  }

  hold(edit now, Controls {}, 241)
  expect now == Lesson(long_division) and now.star == :in_place
}

// She turns round after 17 s, and he waits by the door for a tick longer each time.
test "a notice in the very tick that he goes out still confiscates it" {
  classroom = supervised(long_division, [Spell { seconds: 17 }, watching(60)])
  start = played(Lesson(classroom), hook_the_star + [melt(:right, 1700)])
  var waiting = start, noticed_at_the_door = 0, won = 0
  for _ in 0..130 {
    waiting.advance(Controls {})
    var now = copy waiting
    while now.phase == :playing { now.advance(oozing(:right)) }
    expect is_out(now) and (now.winner() is none) == (now.attention.notices > 0)
    if now.attention.busy == 180 { noticed_at_the_door += 1 }
    if now.winner() is not none { won += 1 }
  }

  expect noticed_at_the_door > 0 and won > 0
}

test "taking, losing or winning it changes nothing of his movement, his notices or his mark" {
  cases: List<(Room, List<Move>)> = [
    (long_division, hook_and_sneak),
    (long_division, hook_and_barge),
    (long_division, hook_twice),
    (circles, roll_back_first),
    (parabolas, wedge_and_hang),
  ]
  (classroom, moves) = cases[each(0..cases.size)]
  (now, changes) = follow_star(classroom, moves)
  (plain, no_changes) = follow_star(Room { ..classroom, star: distant_star }, moves)
  expect not changes.is_empty() and no_changes.is_empty()
  expect (now.pupil, now.attention, mark(now)) == (plain.pupil, plain.attention, mark(plain))
}
