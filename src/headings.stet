// Records which ways the roads run in each part of a map. A search of a wide circle can then pass
// over all the parts that have no road going its way.

import ./geometry { Bounds, Point, Segment, max_side }
import ./index { BucketSize }
import ./vector { Vector }

// Half a turn is cut into sectors, and a set of them has a bit for each.
type Sectors = u64
const sector_count = 64

// This is a quadtree. Each square has the sectors of the roads whose middles are in it, and may
// also have those of roads that have since been split.
pub type Headings { least_side: BucketSize, whole_side: BucketSize, squares: Map<Square, Sectors> }

// `corner` has the square's least x and y.
data Square { corner: Point, side: BucketSize }

pub fn Headings.new(least_side: BucketSize) -> Headings {
  var whole_side = least_side
  while whole_side < max_side { whole_side *= 2 }
  Headings { least_side, whole_side, squares: Map() }
}

pub fn Headings.add(edit self, road: Segment) {
  claim never panics

  (x, y) = ((road.a.x + road.b.x) / 2, (road.a.y + road.b.y) / 2)
  sector = only(sector_at(degrees_of(vector.between(road.a, road.b))))
  var side = @least_side
  loop {
    decreases 8 * max_side - side

    corner = Point { x: x - x % side, y: y - y % side }
    edit sectors = @squares.get_or_insert(Square { corner, side }, 0)

    // A larger square has all the sectors of those inside it.
    if (sectors & sector) != 0 { return }
    sectors |= sector
    if side >= max_side { return }
    side *= 2
  }
}

// The roads whose middles are in a circle, and that run within some degrees of a course, either
// way.
pub data Wanted { center: Point, radius: F64, course: Vector, degrees: F64 }

// Says whether a test passes for any of the smallest squares that may have a wanted road's middle.
pub fn Headings.any_square(self, wanted: Wanted, test: fn(Bounds) -> Bool) -> Bool {
  ahead = degrees_of(wanted.course)
  var sectors: Sectors = 0
  for sector in sector_at(ahead - wanted.degrees)..=sector_at(ahead + wanted.degrees) {
    sectors |= only(sector)
  }

  var waiting: List<Square> = [Square { corner: Point { x: 0, y: 0 }, side: @whole_side }]
  while waiting.pop() is some(square) {
    decreases waiting.sum(each => each.bulk())

    if square.distance_to(wanted.center) > wanted.radius { continue }
    if ((@squares.get(square) else 0) & sectors) == 0 { continue }
    if square.side > @least_side {
      waiting.extend(square.quarters())
    } else if test(square.bounds()) {
      return true
    }
  }

  false
}

// No road is beyond the largest map, so a square is cut off there.
fn Square.bounds(self) -> Bounds {
  high = Point { x: min(@corner.x + @side, max_side), y: min(@corner.y + @side, max_side) }
  Bounds { low: @corner, high }
}

fn Square.distance_to(self, point: Point) -> F64 {
  vector.between(point, @bounds().closest_point(point)).length()
}

// A square has more of this than its quarters do together, so a search comes to an end.
spec fn Square.bulk(self) -> Int { @side * @side * @side }

fn Square.quarters(self) -> [Square; 4] {
  proved require @side >= 2
  claim result.sum(quarter => quarter.bulk()) < @bulk()

  side = @side / 2
  Bounds { low, high } = Square { corner: @corner, side }.bounds()
  [
    Square { corner: low, side },
    Square { corner: Point { x: high.x, y: low.y }, side },
    Square { corner: Point { x: low.x, y: high.y }, side },
    Square { corner: high, side },
  ]
}

fn degrees_of(heading: Vector) -> F64 { heading.y.atan2(heading.x).to_degrees() }

// Sectors are counted from the x axis, for up to a whole turn each way.
fn sector_at(degrees: F64) -> Int {
  (degrees / 180.0 * F64(sector_count)).floor().to_int_clamped(-2 * sector_count, 2 * sector_count)
}

fn only(sector: Int) -> Sectors { Sectors(1) << sector.floor_mod(sector_count) }
