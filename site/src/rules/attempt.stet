// A lesson along with its past, which the eraser goes back into.
import ./attention { is_as_it_was }
import ./clock { ticks_a_second }
import ./fair_play { Count, Tick, is_fair, notices_in, stays_in_step, without_eraser }
import ./lesson { Controls, Lesson }
import ./room { Room }

const erased_ticks = 3 * ticks_a_second

// Keeping every tick would soon fill the memory, so the eraser plays up to this many over again.
const longest_stretch = ticks_a_second

// From `start` until the next stretch, he was played with the same keys and nothing was rubbed out.
data Stretch { start: Lesson, controls: Controls }

pub type Attempt {
  pub readonly lesson: Lesson,
  past: List<Stretch>,
  // For the claims, the lesson as it really was at each earlier time on the clock.
  history: ProofOnly<List<Lesson>>,
  // Also for the claims, the ticks that stand, and the notices that she gave in those that don't.
  kept_ticks: ProofOnly<List<Tick>>,
  erased_notices: ProofOnly<Count>,
}
  claim @history.size == @lesson.ticks and @kept_ticks.size == @lesson.ticks
  // The eraser is no way to cheat, and costs nothing. He has just the notices that the play which
  // stands would earn without it, plus any that she gave in rubbed-out seconds.
  claim @lesson.attention.notices == notices_in(@kept_ticks) + @erased_notices.value
  claim is_fair(@lesson, @kept_ticks) and @erased_notices.value >= 0
  claim every time, then in @history {
    is_fair(then, @kept_ticks[..time]) and then.phase is :waiting | :playing
  }
  claim every time, then in @history { then.ticks == time and identical(then.room, @lesson.room) }
  // The stretches cover all of that time, and playing one again gives just what happened.
  claim @lesson.ticks == 0 or (@past.size > 0 and @past[0].start.ticks == 0)
  claim every later in 0..@past.size {
    every index in 0..later { @past[index].start.ticks < @past[later].start.ticks }
  }
  claim every stretch in @past {
    stretch.start.ticks < @lesson.ticks and identical(stretch.start, @history[stretch.start.ticks])
  }
  claim every index, stretch in @past {
    every time in stretch.start.ticks + 1..@history.size {
      (index + 1 < @past.size and @past[index + 1].start.ticks <= time)
        or leads_to(@history[time - 1], stretch.controls, @history[time])
    }
  }
  claim if @lesson.phase == :playing {
    @past.last() is some(last) and leads_to(@history[@lesson.ticks - 1], last.controls, @lesson)
  }

pub fn Attempt.new(take room: Room) -> Attempt {
  claim identical(result.lesson, Lesson(room))

  Attempt {
    lesson: Lesson(room),
    past: [],
    history: proof_only([]),
    kept_ticks: proof_only([]),
    erased_notices: proof_only(Count { value: 0 }),
  }
}

// Moves the lesson on by one tick.
pub fn Attempt.advance(edit self, controls: Controls) {
  // Keeping the past has no say in play.
  claim leads_to(old @lesson, controls, @lesson)

  // The history gains each tick that's played, and is never rewritten.
  claim every time, then in @history {
    identical(then, if time < old @history.size { (old @history)[time] } else { old @lesson })
  }

  spec known = @history + [@lesson]
  proof if without_eraser(@lesson.room, @kept_ticks) is some(plain) {
    stays_in_step(@lesson, plain, controls)
  }

  if @starts_stretch(controls) { @past.push(Stretch { start: @lesson, controls }) }
  if @lesson.phase == :caught(0) {
    @past.clear()
    @erased_notices = proof_only(Count { value: 0 })
  }

  @lesson.advance(controls)
  @history = proof_only(known[..@lesson.ticks])
  spec is_noticed = @lesson.attention.notices > old @lesson.attention.notices
  @kept_ticks = proof_only((@kept_ticks + [Tick { controls, is_noticed }])[..@lesson.ticks])
}

fn Attempt.starts_stretch(self, controls: Controls) -> Bool {
  if @lesson.phase != :playing { return @lesson.phase == :waiting and controls != Controls {} }
  last = @past.last() else return true
  controls != last.controls or @lesson.ticks - last.start.ticks >= longest_stretch
}

pub fn Attempt.rub_out(edit self) {
  spec is_usable = old @lesson.phase is :waiting | :playing and old @lesson.ticks > 0
  spec then = (old @history)[max(old @lesson.ticks - 360, 0)]

  claim if is_usable {
    @lesson.ticks == max(old @lesson.ticks - 360, 0) and @lesson.phase == :waiting
  } else {
    identical(self, old self)
  }

  // Everything but his notices and the star is exactly as it was at that time.
  claim if is_usable {
    identical((@lesson.pupil, @lesson.props), (then.pupil, then.props))
      and identical((@lesson.gallery, @lesson.latest), (then.gallery, then.latest))
      and is_as_it_was(@lesson.attention, then.attention)
  }

  claim identical(@lesson.room, old @lesson.room)
  claim identical(@history[..], (old @history)[..@lesson.ticks])

  // He keeps the star just if he wore it then, and hasn't been noticed since.
  claim if is_usable {
    @lesson.wears_star()
      == (old @lesson.wears_star()
        and then.wears_star()
        and then.attention.notices == @lesson.attention.notices)
  }

  // The eraser is no way to cheat. It takes back no notice, gives him no star, and doesn't let him
  // off once he's caught.
  claim @lesson.attention.notices == old @lesson.attention.notices
  claim if @lesson.wears_star() { old @lesson.wears_star() }
  claim if old @lesson.attention.notices == 3 { identical(@lesson, old @lesson) }

  if @lesson.phase is :caught(_) | :escaped or @lesson.ticks == 0 { return }
  ticks = max(@lesson.ticks - erased_ticks, 0)
  index =
    @past.find_last_where(it => it.start.ticks <= ticks) else panic("the past begins at tick 0")
  stretch = @past[index]
  var earlier = copy stretch.start
  for time in stretch.start.ticks..ticks {
    invariant identical(earlier, @history[time])

    earlier.advance(stretch.controls)
  }

  @lesson.go_back_to(earlier)
  @past.truncate(if stretch.start.ticks < ticks { index + 1 } else { index })
  @history = proof_only(@history[..ticks])
  @erased_notices =
    proof_only(Count { value: @erased_notices.value + notices_in(@kept_ticks[ticks..]) })
  @kept_ticks = proof_only(@kept_ticks[..ticks])
}

spec fn leads_to(before: Lesson, controls: Controls, after: Lesson) -> Bool {
  var next = before
  next.advance(controls)
  identical(next, after)
}
