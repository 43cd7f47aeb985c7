// A lesson along with its past, which the eraser goes back into.
import ./clock { ticks_a_second }
import ./lesson { Controls, Lesson }
import ./room { Room }

const erased_ticks = 3 * ticks_a_second

// Keeping every tick would soon fill the memory, so the eraser plays up to this many over again.
const longest_stretch = ticks_a_second

// From `start` until the next stretch, he was played with the same keys and nothing was rubbed out.
data Stretch { start: Lesson, controls: Controls }

pub type Attempt { pub readonly lesson: Lesson, past: List<Stretch> = [] }

pub fn Attempt.new(take room: Room) -> Attempt { Attempt { lesson: Lesson(room) } }

// Moves the lesson on by one tick.
pub fn Attempt.advance(edit self, controls: Controls) {
  if @lesson.phase == :caught(0) { @past.clear() }
  if @starts_stretch(controls) { @past.push(Stretch { start: @lesson, controls }) }
  @lesson.advance(controls)
}

fn Attempt.starts_stretch(self, controls: Controls) -> Bool {
  if @lesson.phase != :playing { return @lesson.phase == :waiting and controls != Controls {} }
  last = @past.last() else return true
  controls != last.controls or @lesson.ticks - last.start.ticks >= longest_stretch
}

pub fn Attempt.rub_out(edit self) {
  if @lesson.phase is :caught(_) | :escaped or @lesson.ticks == 0 { return }
  ticks = max(@lesson.ticks - erased_ticks, 0)
  stretch = @past.last_where(it => it.start.ticks <= ticks) else panic("the past begins at tick 0")
  var earlier = copy stretch.start
  for _ in stretch.start.ticks..ticks { earlier.advance(stretch.controls) }
  @lesson.go_back_to(earlier)
  @past.retain(it => it.start.ticks < ticks)
}
