// When the teacher notices the pupil.
import ./evidence { is_oozing }
import ./plane { Vector }
import ./pupil { Pupil }
import ./sight { View }

pub const notice_limit = 3

// It takes her this many ticks of seeing him ooze to be sure of it.
pub const patience = 40

// She spends this many ticks telling him off, so that one slip doesn't cost all three notices.
pub const telling_off_length = 180

// A puddle never lies perfectly still. A drop that's slower than this isn't moving, to her eye.
const least_movement = 25.0

fn is_moving(velocity: Vector) -> Bool { velocity.length() > least_movement }

// Whether he's soft, and some part of him that she can see is moving.
pub fn is_exposed(boy: Pupil, gaze: View?) -> Bool {
  claim if result { boy.is_soft() and gaze is not none }
  claim result
    == (gaze is some(seen)
      and any index, drop in boy.drops() { is_oozing(boy, index) and seen.sees(drop) })

  :soft(velocities) = boy.state else return false
  seen = gaze else return false
  for index, drop in boy.drops() {
    if is_moving(velocities[index]) and seen.sees(drop) { return true }
  }

  false
}

// What she sees of him in one tick. He's innocent while he's rigid or lying still.
pub type Glimpse = unseen | innocent | oozing

pub fn Glimpse.of_pupil(boy: Pupil, gaze: View?) -> Glimpse {
  claim (result == :oozing) == is_exposed(boy, gaze)
  claim (result != :unseen) == (gaze is some(seen) and any drop in boy.drops() { seen.sees(drop) })

  if is_exposed(boy, gaze) { return :oozing }
  seen = gaze else return :unseen
  if boy.drops().any(drop => seen.sees(drop)) { :innocent } else { :unseen }
}

pub type Attention {
  pub readonly notices: Int = 0,
  pub readonly suspicion: Int = 0,
  // The ticks that are left of telling him off.
  pub readonly telling_off_left: Int = 0,
  // Which notice her latest telling-off was for. The eraser can go back into an earlier one.
  pub readonly telling_off_for: Int = 0,
}
  claim 0 <= @notices <= notice_limit
  claim 0 <= @suspicion < patience and 0 <= @telling_off_left <= telling_off_length
  claim @telling_off_left == 0 or @suspicion == 0

pub fn Attention.new() -> Attention { Attention {} }

// Takes in one tick. She forgets nothing while she can see him, or tapping the key would fool her.
pub fn Attention.observe(edit self, glimpse: Glimpse) {
  require @notices < notice_limit

  claim is_next(old self, glimpse, self)

  if @telling_off_left > 0 {
    @telling_off_left -= 1
    return
  }

  match glimpse {
    :unseen => @suspicion = max(@suspicion - 1, 0)
    :innocent => {}
    :oozing if @suspicion + 1 < patience => @suspicion += 1
    :oozing => {
      @notices += 1
      @suspicion = 0
      @telling_off_left = telling_off_length
      @telling_off_for = @notices
    }
  }
}

// Goes back to how she was at an earlier time, except that every notice stands.
pub fn Attention.go_back_to(edit self, earlier: Attention) {
  claim is_as_it_was(self, earlier) and @notices == old @notices

  self = Attention { ..earlier, notices: @notices }
}

// Whether her suspicion and any telling-off are just as they were.
pub spec fn is_as_it_was(now: Attention, then: Attention) -> Bool {
  (now.suspicion, now.telling_off_left, now.telling_off_for)
    == (then.suspicion, then.telling_off_left, then.telling_off_for)
}

// The rule for notices, in ticks. The numbers are written out, so that a changed constant is
// caught.
pub spec fn is_next(before: Attention, glimpse: Glimpse, after: Attention) -> Bool {
  (after.notices, after.suspicion, after.telling_off_left)
    == if before.telling_off_left > 0 {
      (before.notices, 0, before.telling_off_left - 1)
    } else if glimpse == :unseen {
      (before.notices, max(before.suspicion - 1, 0), 0)
    } else if glimpse == :innocent {
      (before.notices, before.suspicion, 0)
    } else if before.suspicion == 39 {
      (before.notices + 1, 0, 180)
    } else {
      (before.notices, before.suspicion + 1, 0)
    }
}

// Whatever the pattern of glimpses, each notice takes 40 ticks of oozing, and she gives no two
// within 220 ticks.
pub fn is_never_hasty(glimpses: [Glimpse]) -> Bool {
  claim result

  var watch = Attention()
  for index, glimpse in glimpses {
    invariant 40 * watch.notices + watch.suspicion
      <= glimpses[..index].count(seen => seen == :oozing)
    invariant 220 * watch.notices - watch.telling_off_left + watch.suspicion <= index

    if watch.notices < notice_limit { watch.observe(glimpse) }
  }

  40 * watch.notices <= glimpses.count(seen => seen == :oozing)
    and 220 * watch.notices - 180 <= glimpses.size
}
