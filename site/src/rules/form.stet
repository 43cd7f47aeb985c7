// What a shape would be called, which also says how well the pupil can throw his weight about in
// it.
import ./plane { Bounds, Vector, distance, mean, xy }

// Leaning shifts his weight by `leverage`, turns him at up to `top_spin` radians a second, and
// scoots him along the ground at `scoot_speed`. The rest is up to his outline.
pub table Form | title: Str    | leverage: F64 | top_spin: F64 | scoot_speed: F64 {
  boy          | "Model pupil" | 24.0          | 3.0           | 25.0
  roller       | "Roller"      | 34.0          | 10.0          | 25.0
  hook         | "Hook"        | 10.0          | 2.0           | 25.0
  wedge        | "Wedge"       | 4.0           | 1.0           | 190.0
  puddle       | "Puddle"      | 24.0          | 3.0           | 20.0
  squiggle     | "Squiggle"    | 24.0          | 3.0           | 25.0
  lump         | "Lump"        | 24.0          | 3.0           | 25.0
}

pub fn Form.of_drops(drops: [Vector]) -> Form {
  bounds = Bounds.around(drops)
  if is_round(drops) { return :roller }
  if drops.any(drop => is_crook(drops, drop + xy(0.0, 17.0))) { return :hook }
  if is_wedge(drops) or is_wedge(drops.map(drop => xy(-drop.x, drop.y))) { return :wedge }
  if bounds.height() < 48.0 { return :puddle }
  if bounds.width().hypot(bounds.height()) > 170.0 { :squiggle } else { :lump }
}

// Settled in a wastebasket, his farthest drop is 45 to 52 from his middle, by how he's packed.
const widest_roller = 54.0

// In a disc, the rim is half as far again from the middle as the average point is. Corners and
// tails are farther.
fn is_round(drops: [Vector]) -> Bool {
  center = mean(drops)
  var total = 0.0, farthest = 0.0
  for drop in drops {
    total += distance(drop, center)
    farthest = max(farthest, distance(drop, center))
  }

  farthest < widest_roller and farthest * F64(drops.size) < total * 1.6
}

// A heap on the floor has dents up to about 120 high, and a chair back makes one at 140 or more.
const lowest_crook = 130.0

// A crook is an empty spot just under him and well off the floor, with some of him hanging down on
// both sides of it.
fn is_crook(drops: [Vector], spot: Vector) -> Bool {
  -spot.y > lowest_crook
    and drops.any(drop => -45.0 < drop.x - spot.x < -8.0 and 14.0 < drop.y - spot.y < 40.0)
    and drops.any(drop => 8.0 < drop.x - spot.x < 45.0 and 14.0 < drop.y - spot.y < 40.0)
    and not drops.any(drop => (drop.x - spot.x).abs() < 7.0 and -5.0 < drop.y - spot.y < 40.0)
}

// Whether the drops fill the triangle under their bounds' diagonal, so that it points to the right.
fn is_wedge(drops: [Vector]) -> Bool {
  bounds = Bounds.around(drops)
  if bounds.height() < 45.0 or not (1.0 <= bounds.width() / bounds.height() <= 2.7) { return false }

  // In these units, the heel is at (0, 0), the toe at (1, 0) and the top at (0, 1).
  scaled = drops.map(
    drop => xy((drop.x - bounds.left) / bounds.width(), (bounds.bottom - drop.y) / bounds.height())
  )
  landmarks = [xy(0.0, 0.0), xy(0.5, 0.0), xy(1.0, 0.0), xy(0.05, 0.8), xy(0.4, 0.5)]
  scaled.all(point => point.x + point.y < 1.5)
    and landmarks.all(landmark => scaled.any(point => distance(point, landmark) < 0.15))
}
