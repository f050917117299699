// Slow, plain versions of the rules, written from the spec's words. They call none of the package's
// code, so that a slip there can't change them too.

import /src/blocks { Block }
import /src/geometry { Point }
import /src/land { Ground }
import /src/network { Limits, Road }

pub fn at(x: Int, y: Int) -> Point { Point { x, y } }

// Says whether the roads ab and cd have a point in common that isn't an end of both. It solves
// a + (b - a) i / n == c + (d - c) j / n.
pub fn meet_badly(a: Point, b: Point, c: Point, d: Point) -> Bool {
  (ux, uy) = (b.x - a.x, b.y - a.y)
  (vx, vy) = (d.x - c.x, d.y - c.y)
  (wx, wy) = (c.x - a.x, c.y - a.y)
  determinant = ux * vy - uy * vx
  if determinant == 0 {
    if wx * uy != wy * ux { return false }

    // They're on one line, so compare how far along it they are.
    c_along = wx * ux + wy * uy
    d_along = c_along + vx * ux + vy * uy
    return max(0, min(c_along, d_along)) < min(ux * ux + uy * uy, max(c_along, d_along))
  }

  n = determinant.abs()
  i = (wx * vy - wy * vx) * determinant.sign()
  j = (wx * uy - wy * ux) * determinant.sign()
  0 <= i <= n and 0 <= j <= n and (0 < i < n or 0 < j < n)
}

// The ground of a map, a row at a time.
pub data Terrain { columns: Int, cell_size: Int, grounds: List<Ground> }

pub fn Terrain.is_dry(self, point: Point) -> Bool {
  (column, row) = (point.x / @cell_size, point.y / @cell_size)
  point.x >= 0
    and point.y >= 0
    and column < @columns
    and @grounds.get(row * @columns + column) is some(ground)
    and ground != :water
}

// Numbers each cell by its bank. Dry cells that lie side by side are on the same one.
fn Terrain.banks(self) -> List<Int> {
  var banks = List.filled_by(@grounds.size, i => i), before = List<Int>()
  while banks != before {
    before = banks
    for i in 0..@grounds.size {
      for j in [if (i + 1) % @columns == 0 { i } else { i + 1 }, i + @columns] {
        if j < @grounds.size and @grounds[i] != :water and @grounds[j] != :water {
          lower = min(banks[i], banks[j])
          (banks[i], banks[j]) = (lower, lower)
        }
      }
    }
  }

  banks
}

fn Terrain.index_of(self, point: Point) -> Int {
  point.y / @cell_size * @columns + point.x / @cell_size
}

pub fn Terrain.middle_of(self, index: Int) -> Point {
  half = @cell_size / 2
  at(index % @columns * @cell_size + half, index / @columns * @cell_size + half)
}

// Lists the cells that a circle overlaps, or returns none if it isn't all on the map.
fn Terrain.cells_under(self, x: F64, y: F64, radius: F64) -> List<Int>? {
  (size, rows) = (F64(@cell_size), @grounds.size / @columns)
  (left, right) = (@band_of(x - radius), @band_of(x + radius))
  (top, bottom) = (@band_of(y - radius), @band_of(y + radius))
  if min(left, top) < 0 or right >= @columns or bottom >= rows { return none }

  var cells = List<Int>()
  for row in top..=bottom {
    for column in left..=right {
      dx = max((x + 0.5 - (F64(column) + 0.5) * size).abs() - size / 2.0, 0.0)
      dy = max((y + 0.5 - (F64(row) + 0.5) * size).abs() - size / 2.0, 0.0)
      if dx * dx + dy * dy < radius * radius { cells.push(row * @columns + column) }
    }
  }

  cells
}

fn Terrain.band_of(self, position: F64) -> Int {
  ((position + 0.5) / F64(@cell_size)).floor().to_int() else panic("a position is finite")
}

// Levels each cell that's less than `radius` from the line ab.
pub fn Terrain.open_strip(edit self, a: Point, b: Point, radius: Int) {
  steps = 16 * max((b.x - a.x).abs(), (b.y - a.y).abs()) / radius + 1
  for step in 0..=steps {
    share = F64(step) / F64(steps)
    (x, y) = (F64(a.x) + share * F64(b.x - a.x), F64(a.y) + share * F64(b.y - a.y))
    cells = @cells_under(x, y, F64(radius)) else panic("the strip is on the map")
    for i in cells { @grounds[i] = :slope(0) }
  }
}

// Slides a circle over open ground, from wherever it covers a junction, and lists the points that
// its middle gets to. It's a little wider than `radius`, to cover the ground between its stops.
pub fn Terrain.strip_middles(self, junctions: [Point], radius: Int, limit: Int) -> List<Point> {
  step = max(radius / 3, 1)
  wider = (F64(radius * radius) + F64(step * step) / 4.0).sqrt()
  var waiting = List<Point>(), seen = Set<Point>(), middles = List<Point>()
  for Point { x, y } in junctions {
    for (right, down) in [(0, 0), (2, 0), (-2, 0), (0, 2), (0, -2)] {
      stop = at((x / step + right) * step, (y / step + down) * step)
      if (stop.x - x).pow(2) + (stop.y - y).pow(2) <= radius * radius { waiting.push(stop) }
    }
  }

  while waiting.pop() is some(Point { x, y }) {
    if not seen.add(at(x, y)) { continue }
    cells = @cells_under(F64(x), F64(y), wider) else continue
    if cells.all(i => is_open(@grounds[i], limit)) {
      middles.push(at(x, y))
      waiting.extend([at(x - step, y), at(x + step, y), at(x, y - step), at(x, y + step)])
    }
  }

  middles
}

fn is_open(ground: Ground, limit: Int) -> Bool {
  match ground {
    :water => false
    :slope(grade) => grade <= limit
    :tilt(x, y) => x * x + y * y <= limit * limit
  }
}

// Says whether the road ab is steeper than the limit anywhere.
pub fn Terrain.is_steeper(self, a: Point, b: Point, limit: Int) -> Bool {
  (dx, dy) = (i128(b.x - a.x), i128(b.y - a.y))
  for i, ground in @grounds {
    is_steep = match ground {
      :water => false
      :slope(grade) => grade > limit
      :tilt(x, y) => (x * dx + y * dy) * (x * dx + y * dy) > (dx * dx + dy * dy) * limit * limit
    }

    if is_steep and @share_in_cell(a, b, i) is not none { return true }
  }

  false
}

// Says whether the road ab has more than this length of water under it.
pub fn Terrain.is_wetter(self, a: Point, b: Point, limit: Int) -> Bool {
  var wet: i128 = 0
  for i, ground in @grounds {
    if ground == :water and @share_in_cell(a, b, i) is some(share) { wet += share }
  }

  (dx, dy) = (b.x - a.x, b.y - a.y)
  whole = i128(shares(a, b))
  wet * wet * (dx * dx + dy * dy) > whole * whole * limit * limit
}

// Says whether the road ab goes from one dry cell to another at a corner where water cells touch.
pub fn Terrain.slips_through_water(self, a: Point, b: Point) -> Bool {
  for i in 0..@grounds.size - @columns {
    if (i + 1) % @columns == 0 { continue }

    // A road that touches all four cells around a corner goes through it.
    (falling, rising) = ([i, i + @columns + 1], [i + 1, i + @columns])
    for (through, beside) in [(falling, rising), (rising, falling)] {
      if through.all(j => @grounds[j] != :water and @share_in_cell(a, b, j) is some(n) and n > 0)
          and beside.all(j => @grounds[j] == :water and @share_in_cell(a, b, j) == 0) {
        return true
      }
    }
  }

  false
}

fn shares(a: Point, b: Point) -> Int { 2 * max((b.x - a.x).abs(), 1) * max((b.y - a.y).abs(), 1) }

// Clips the road to one cell, and returns how many of its shares are left, or none if it misses.
fn Terrain.share_in_cell(self, a: Point, b: Point, index: Int) -> Int? {
  whole = shares(a, b)
  var enters = 0, leaves = whole
  for (from, to, cell) in [(a.x, b.x, index % @columns), (a.y, b.y, index / @columns)] {
    // The cell's two edges, in half units from the road's start.
    low = 2 * (cell * @cell_size - from) - 1
    high = low + 2 * @cell_size
    if from == to {
      if not (low <= 0 <= high) { return none }
    } else {
      per_half_unit = whole / (2 * (to - from))
      enters = max(enters, min(low * per_half_unit, high * per_half_unit))
      leaves = min(leaves, max(low * per_half_unit, high * per_half_unit))
    }
  }

  if enters <= leaves { leaves - enters } else { none }
}

// Names a rule that a road graph breaks, or returns none if it keeps them all.
pub fn broken_rule(junctions: [Point], roads: [Road], terrain: Terrain, limits: Limits) -> Text? {
  if Set.of(junctions).size < junctions.size { return "two junctions coincide" }
  if not junctions.all(point => terrain.is_dry(point)) { return "a junction isn't on dry land" }
  if not is_connected(junctions.size, roads) { return "a junction is cut off from the start" }

  banks = terrain.banks()
  for i, road in roads {
    (a, b) = (junctions[road.from], junctions[road.to])
    if a == b { return "road {i} has no length" }
    if terrain.is_steeper(a, b, limits.max_grade) { return "road {i} is too steep" }
    if terrain.is_wetter(a, b, limits.longest_bridge) { return "road {i} is too long a bridge" }
    if road.kind == :side and terrain.is_wetter(a, b, limits.longest_side_bridge) {
      return "road {i} is too long a bridge for a side street"
    }

    if terrain.slips_through_water(a, b) { return "road {i} slips through water" }
    if road.water == 0 and banks[terrain.index_of(a)] != banks[terrain.index_of(b)] {
      return "road {i} gets to another bank, and isn't a bridge"
    }

    is_overstated = road.water != 0 and not terrain.is_wetter(a, b, road.water - 1)
    if road.water < 0 or is_overstated or terrain.is_wetter(a, b, road.water) {
      return "road {i} has the wrong water"
    }

    for j, other in roads[..i] {
      if meet_badly(a, b, junctions[other.from], junctions[other.to]) {
        return "roads {j} and {i} meet away from a junction"
      }
    }
  }

  none
}

fn is_connected(junction_count: Size, roads: [Road]) -> Bool {
  var reached = Set<Size>(), before = 0
  reached.add(0)
  while reached.size > before {
    before = reached.size
    for road in roads {
      if reached.has(road.from) or reached.has(road.to) { reached.extend([road.from, road.to]) }
    }
  }

  reached.size == junction_count
}

// Returns the length of the shortest drive from the start to each junction.
pub fn shortest_drives(junctions: [Point], roads: [Road]) -> List<F64> {
  var drives = List.filled(junctions.size, F64.infinity()), before = List<F64>()
  drives[0] = 0.0
  while drives != before {
    before = drives
    for Road { from, to, .. } in roads {
      (a, b) = (junctions[from], junctions[to])
      length = F64((b.x - a.x) * (b.x - a.x) + (b.y - a.y) * (b.y - a.y)).sqrt()
      drives[to] = min(drives[to], drives[from] + length)
      drives[from] = min(drives[from], drives[to] + length)
    }
  }

  drives
}

// Names something that's wrong with a connected road graph's blocks, or returns none.
pub fn block_fault(junctions: [Point], roads: [Road], blocks: [Block]) -> Text? {
  // This is Euler's formula.
  if blocks.size != roads.size - junctions.size + 1 { return "the number of blocks is wrong" }

  var unused_sides = Set.of(roads.flat_map(road => [(road.from, road.to), (road.to, road.from)]))
  for block in blocks {
    var area = 0
    for i, corners in [block.outline] + block.holes {
      if Set.of(corners).size < corners.size { return "a loop passes a junction twice" }
      var loop_area = 0
      for (from, to) in edges(corners) {
        if not unused_sides.swap_remove((from, to)) { return "an edge isn't a free side of a road" }
        loop_area += junctions[from].x * junctions[to].y - junctions[to].x * junctions[from].y
      }

      if loop_area.sign() != (if i == 0 { 1 } else { -1 }) { return "a loop turns the wrong way" }
      area += loop_area
    }

    if area <= 0 or F64(area) != 2.0 * block.area { return "an area is wrong" }
  }

  none
}

// Counts the blocks that have a spot just beside this point, which can't be on any short road.
pub fn blocks_at(point: Point, junctions: [Point], blocks: [Block]) -> Int {
  (x, y) = (F64(point.x) + 0.5772156649, F64(point.y) + 0.3183098862)
  blocks.count(block => {
    crossings = ([block.outline] + block.holes).flat_map(corners => edges(corners)).count(edge => {
      (a, b) = (junctions[edge.0], junctions[edge.1])
      (F64(a.y) < y) != (F64(b.y) < y)
        and x < F64(a.x) + (y - F64(a.y)) * F64(b.x - a.x) / F64(b.y - a.y)
    })

    crossings % 2 == 1
  })
}

fn edges(corners: [Size]) -> List<(Size, Size)> {
  List.filled_by(corners.size, i => (corners[i], corners[(i + 1) % corners.size]))
}
