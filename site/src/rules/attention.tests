import ./lean { Lean }
import ./plane { Bounds, distance, xy }
import ./samples { floor }

const everywhere: View = View { eye: xy(0.0, -300.0), from: -180.0, to: 180.0, screens: [] }

fn melted(lean: Lean, ticks: Int) -> Pupil {
  var boy = Pupil.seated(xy(0.0, -64.0))
  boy.soften()
  for _ in 0..ticks { boy.advance(lean, [floor]) }
  boy
}

fn notices_after(stretches: [(Glimpse, Int)]) -> Int {
  var watch = Attention()
  for (glimpse, ticks) in stretches {
    for _ in 0..ticks { watch.observe(glimpse) }
  }

  watch.notices
}

test "she sees him ooze, unless her back is turned or he's hidden" {
  boy = melted(:right, 240)
  expect is_exposed(boy, everywhere)
  expect not is_exposed(boy, none)
  expect not is_exposed(boy, View { ..everywhere, to: 0.0 })
  roof = Bounds { left: -900.0, top: -200.0, right: 900.0, bottom: -150.0 }
  expect not is_exposed(boy, View { ..everywhere, screens: [roof] })
}

test "his tail alone gives him away" {
  boy = melted(:right, 240)
  tail = Bounds.around(boy.drops()).left
  expect is_exposed(boy, View { ..everywhere, eye: xy(tail + 1.0, -300.0), to: 0.0 })
  expect not is_exposed(boy, View { ..everywhere, eye: xy(tail - 1.0, -300.0), to: 0.0 })
}

test "she overlooks a puddle that lies still, and a rigid boy who's falling" {
  expect not is_exposed(melted(:upright, 480), everywhere)
  var falling = melted(:right, 20)
  expect is_exposed(falling, everywhere)
  falling.stiffen()
  expect not is_exposed(falling, everywhere)
}

test "as he slumps, she sees him until no drop goes faster than 25 units a second" {
  var boy = melted(:upright, 0)
  var just_under = 0, just_over = 0
  for _ in 0..480 {
    before = boy.drops()
    boy.advance(:upright, [floor])
    var fastest = 0.0
    for index, drop in boy.drops() {
      fastest = max(fastest, distance(drop, before[index]) * 120.0)
    }

    expect is_exposed(boy, everywhere) == (fastest > 25.0)
    if 24.0 < fastest <= 25.0 { just_under += 1 }
    if 25.0 < fastest < 26.0 { just_over += 1 }
  }

  // Otherwise another limit would pass too.
  expect just_under > 0 and just_over > 0
}

test "a third of a second in view is a notice, and the next takes nearly two seconds more" {
  expect notices_after([(:oozing, 39)]) == 0 and notices_after([(:oozing, 40)]) == 1
  expect notices_after([(:oozing, 259)]) == 1 and notices_after([(:oozing, 260)]) == 2
}

test "once he's out of her sight, her suspicion fades as slowly as it grew" {
  expect notices_after([(:oozing, 30), (:unseen, 30), (:oozing, 30)]) == 0
  expect notices_after([(:oozing, 30), (:unseen, 10), (:oozing, 30)]) == 1
}

test "while she can see him, it neither fades nor grows" {
  expect notices_after([(:oozing, 39), (:innocent, 1000)]) == 0
  expect notices_after([(:oozing, 39), (:innocent, 1000), (:oozing, 1)]) == 1
}
