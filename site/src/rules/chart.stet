// A times-table chart that's pulled down from the ceiling, too close to the floor to ooze under.
// The thin end of a wedge prises it up, and then its spring takes over.
import ./clock { tick }
import ./plane { Bounds, xy }
import ./pupil { Pupil }
import ./shape { drop_radius }
import ./solid { Solid, bar }

pub const half_width = 20.0

const top = -620.0
const thinnest_end = 45.0
const prising_speed = 110.0
const catch_height = 40.0
const spring_speed = 900.0
const rolled_up = 470.0

// A thick end can nudge it up a little before it sticks. Below this, it still looks to be down.
const least_visible_lift = 4.0

type End = thin | thick

// `lift` is how far its bottom is off the floor.
pub data Chart { x: F64, lift: F64 where 0.0 <= it <= rolled_up = 0.0 }

pub fn Chart.bounds(self) -> Bounds {
  Bounds { left: @x - half_width, top, right: @x + half_width, bottom: -@lift }
}

pub fn Chart.solid(self) -> Solid { bar(xy(@x, top), xy(@x, -@lift - half_width), half_width) }

pub fn Chart.has_sprung(self) -> Bool { @lift > catch_height }

// It never comes down again, so it can't trap him.
pub fn Chart.advance(edit self, boy: Pupil) {
  claim identical(@x, old @x)
  claim old @lift > 40.0 or boy.state is :rigid(_, :wedge) or identical(@lift, old @lift)
  claim old @lift <= @lift <= 470.0
  claim old @is_prised_by(boy) == (old @lift <= 40.0 and @lift > old @lift)

  if @has_sprung() {
    @lift = min(@lift + spring_speed * tick, rolled_up)
  } else if @is_prised_by(boy) {
    @lift += prising_speed * tick
  }
}

// Whether it's he that lifts it in the coming tick, and not its spring.
pub fn Chart.is_prised_by(self, boy: Pupil) -> Bool {
  not @has_sprung() and @end_against(boy) == End.thin
}

// Whether it's on the floor, with the thick end of a rigid wedge against it.
pub fn Chart.has_wrong_end_of(self, boy: Pupil) -> Bool {
  claim if result {
    boy.state is :rigid(_, :wedge) and not @is_prised_by(boy) and @lift < 4.0
  }

  @lift < least_visible_lift and @end_against(boy) == End.thick
}

// It's none unless he's a rigid wedge, and touching it.
fn Chart.end_against(self, boy: Pupil) -> End? {
  if boy.state is not :rigid(_, :wedge) { return none }
  touching = boy.drops().filter(drop => @solid().gap_to(drop).distance < drop_radius + 4.0)
  if touching.is_empty() { return none }
  if touching.all(drop => -drop.y < @lift + thinnest_end) { :thin } else { :thick }
}
