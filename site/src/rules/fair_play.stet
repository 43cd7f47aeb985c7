// How a game would have gone without the eraser. This is only for claims.
import ./lesson { Controls, Lesson }
import ./room { Room }

// What was held in a tick that was played, and whether she gave him a notice in it.
pub spec data Tick { controls: Controls, is_noticed: Bool }

// A `ProofOnly<Int>` would have only 64 bits, and every sum would have to be proved to fit. A
// number in a spec type has no limit.
pub spec data Count { value: Int }

pub spec fn notices_in(ticks: [Tick]) -> Int { ticks.count(tick => tick.is_noticed) }

// Whether these ticks, played with no eraser, bring the same notices and get him to where he is.
pub spec fn is_fair(now: Lesson, ticks: [Tick]) -> Bool {
  plain = without_eraser(now.room, ticks) else return true
  plain.attention.notices == notices_in(ticks) and is_in_step(now, plain)
}

// It's none only if playing them wouldn't return.
pub spec fn without_eraser(room: Room, ticks: [Tick]) -> Lesson? {
  last = ticks.last() else return begun(room)
  one_tick_on(try without_eraser(room, ticks[..ticks.size - 1]), last.controls)
}

// These two are optional because a proof reads a call that doesn't return as none.
fn begun(room: Room) -> Lesson? { Lesson(room) }

pub fn one_tick_on(before: Lesson, controls: Controls) -> Lesson? {
  var next = before
  next.advance(controls)
  next
}

// Whether he has got to the same point in both, and she's as near to her next notice.
spec fn is_in_step(now: Lesson, plain: Lesson) -> Bool {
  identical((now.room, now.ticks), (plain.room, plain.ticks))
    and identical((now.pupil, now.props), (plain.pupil, plain.props))
    and now.attention.suspicion == plain.attention.suspicion
    and now.attention.telling_off_left == plain.attention.telling_off_left
    and (now.phase is :caught(_)
      or plain.phase == now.phase
      or (plain.phase == :playing and now.phase == :waiting))
}

// Two lessons that are in step stay so under the same keys, and are noticed in the same ticks.
pub proof fn stays_in_step(now: Lesson, plain: Lesson, controls: Controls) {
  require is_in_step(now, plain) and plain.attention.notices <= now.attention.notices

  claim if one_tick_on(now, controls) is some(next)
      and next.ticks > now.ticks
      and one_tick_on(plain, controls) is some(plain_next) {
    is_in_step(next, plain_next)
      and next.attention.notices - now.attention.notices
        == plain_next.attention.notices - plain.attention.notices
  }

  next = one_tick_on(now, controls) else return
  plain_next = one_tick_on(plain, controls) else return
  if next.ticks <= now.ticks { return }
  prove identical((next.room, next.ticks), (plain_next.room, plain_next.ticks))
  prove identical((next.pupil, next.props), (plain_next.pupil, plain_next.props))
  prove identical(next.view(), plain_next.view())
}
