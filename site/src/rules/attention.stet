// When the teacher notices the pupil.
import ./plane { Vector }
import ./pupil { Pupil }
import ./sight { View }

pub const notice_limit = 3

// It takes her this many ticks of seeing him ooze to be sure of it.
pub const patience = 40

// She spends this many ticks telling him off, so that one slip doesn't cost all three notices.
pub const telling_off = 180

// A puddle never lies perfectly still. A drop that's slower than this isn't moving, to her eye.
const least_movement = 25.0

fn is_moving(velocity: Vector) -> Bool { velocity.length() > least_movement }

// Whether he's soft, and some part of him that she can see is moving.
pub fn is_exposed(boy: Pupil, gaze: View?) -> Bool {
  claim if result { boy.is_soft() and gaze is not none }

  :soft(velocities) = boy.state else return false
  seen = gaze else return false
  for index, drop in boy.drops() {
    if is_moving(velocities[index]) and seen.sees(drop) { return true }
  }

  false
}

pub type Attention {
  pub readonly notices: Int = 0,
  pub readonly suspicion: Int = 0,
  // The ticks that are left of telling him off.
  pub readonly busy: Int = 0,
}
  claim 0 <= @notices <= notice_limit
  claim 0 <= @suspicion < patience and 0 <= @busy <= telling_off

pub fn Attention.new() -> Attention { Attention {} }

// Takes in one tick.
pub fn Attention.observe(edit self, sees_oozing: Bool) {
  require @notices < notice_limit

  spec is_alert = sees_oozing and old @busy == 0
  claim @notices == old @notices + (if is_alert and old @suspicion == patience - 1 { 1 } else { 0 })
  claim if is_alert and @notices == old @notices { @suspicion == old @suspicion + 1 and @busy == 0 }
  claim if old @busy > 0 { @busy == old @busy - 1 }

  if @busy > 0 {
    @busy -= 1
  } else if not sees_oozing {
    @suspicion = max(@suspicion - 1, 0)
  } else if @suspicion + 1 < patience {
    @suspicion += 1
  } else {
    @notices += 1
    @suspicion = 0
    @busy = telling_off
  }
}
