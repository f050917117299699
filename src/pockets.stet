// Remembers the open ground from which no way leads to a road. Without that, each village on a far
// shore would search the whole shore again.

import ./geometry { Point }
import ./routes { Goal }

// A pocket is the points that one failed search went to, and is known by its position in `waiting`.
// That lists the goals that may be reached through it, until a road gets there and it's opened.
pub type Pockets { by_point: Map<Point, Size>, waiting: List<Set<Goal>> }
  claim every _, id in @by_point { id < @waiting.size }

pub spec fn Pockets.count(self) -> Int { @waiting.size }

pub fn Pockets.new() -> Pockets { Pockets { by_point: Map(), waiting: [] } }

pub fn Pockets.is_empty(self) -> Bool { @waiting.is_empty() }

// Returns the pocket that a point is in, unless that has been opened.
pub fn Pockets.at(self, point: Point) -> Size? {
  claim if result is some(id) { id < @count() }

  id = try @by_point.get(point)
  if @waiting[id].is_empty() { none } else { id }
}

// Makes a pocket of the points that a goal's search went to. The goal waits on that one, and
// on those that its search met.
pub fn Pockets.close(edit self, goal: Goal, points: [Point], met: Set<Size>) {
  proved require every id in met { id < @count() }

  for id in met { @waiting[id].add(goal) }
  if points.is_empty() { return }

  @waiting.push(Set.of([goal]))
  for point in points { @by_point[point] = @waiting.size - 1 }
}

// Lets searches into a pocket again, and returns the goals that were waiting for that.
pub fn Pockets.open(edit self, id: Size) -> List<Goal> {
  proved require id < @count()

  replace(edit @waiting[id], Set()).keys()
}
