// Wraps a smooth outline around a cluster of drops. Each drop adds a bump to a grid of heights, and
// marching squares traces the coast where those heights cross a level.
import ../rules/plane { Bounds, Vector, distance_squared, xy }

// These are chosen so that two drops that are joined have a neck between them, two cells wide.
const bump_radius = 19.0
const level = 0.47
const cell = 4.0

data Grid { origin: Vector, columns: Int, heights: List<F64> }

// Two neighboring points of the grid, of which one is inside him.
data Crossing { inside: Int, outside: Int }

// One loop goes around the outside, and any others go the opposite way around holes.
pub fn loops_around(drops: [Vector]) -> List<List<Vector>> {
  grid = Grid(drops)
  var steps = grid.coast()
  var loops = List<List<Vector>>()
  for start in steps.keys() {
    var points = List<Vector>(), here = start
    while steps.swap_remove(here) is some(next) {
      points.push(grid.point_on(here))
      here = next
    }

    if not points.is_empty() { loops.push(smoothed(smoothed(points))) }
  }

  loops
}

fn Grid.new(drops: [Vector]) -> Grid {
  bounds = Bounds.around(drops)
  margin = bump_radius + 2.0 * cell
  columns = cells_in(bounds.width() + 2.0 * margin)
  rows = cells_in(bounds.height() + 2.0 * margin)
  var grid = Grid {
    origin: xy(bounds.left, bounds.top) - margin,
    columns,
    heights: List.filled(columns * rows, 0.0),
  }

  for drop in drops { grid.raise(drop) }
  grid
}

fn cells_in(length: F64) -> Int {
  (length / cell).ceil().to_int() else panic("a drop is nowhere")
}

fn Grid.raise(edit self, drop: Vector) {
  (low, high) = (drop - @origin - bump_radius, drop - @origin + bump_radius)
  for row in cells_in(low.y)..cells_in(high.y) {
    for column in cells_in(low.x)..cells_in(high.x) {
      point = @origin + xy(F64(column), F64(row)) * cell
      nearness = max(1.0 - distance_squared(point, drop) / (bump_radius * bump_radius), 0.0)
      @heights[row * @columns + column] += nearness * nearness * nearness
    }
  }
}

// For each place where the coast crosses the grid, the next such place.
fn Grid.coast(self) -> Map<Crossing, Crossing> {
  var steps = Map<Crossing, Crossing>()
  for index in 0..@heights.size - @columns - 1 {
    corners = [index, index + 1, index + 1 + @columns, index + @columns]
    for side in 0..4 {
      if not @is_inside(corners[side]) or @is_inside(corners[(side + 1) % 4]) { continue }
      var back_in = side + 2
      while not @is_inside(corners[back_in % 4]) { back_in += 1 }
      leaving = Crossing { inside: corners[side], outside: corners[(side + 1) % 4] }
      steps[leaving] = Crossing {
        inside: corners[back_in % 4],
        outside: corners[(back_in - 1) % 4],
      }
    }
  }

  steps
}

fn Grid.is_inside(self, index: Int) -> Bool { @heights[index] > level }

fn Grid.point_at(self, index: Int) -> Vector {
  @origin + xy(F64(index % @columns), F64(index / @columns)) * cell
}

fn Grid.point_on(self, crossing: Crossing) -> Vector {
  (high, low) = (@heights[crossing.inside], @heights[crossing.outside])
  @point_at(crossing.inside).mix(@point_at(crossing.outside), (high - level) / (high - low))
}

fn smoothed(points: [Vector]) -> List<Vector> {
  List.filled_by(points.size, index => {
    (points[index] + points[(index + 1) % points.size] + points[(index + 2) % points.size]) / 3.0
  })
}
