// Finds the lines that pass through a rectangle, without looking at them all. Each is indexed in
// short pieces, since the rectangle around a long, slanting line could cover the whole town.

import ./geometry { Bounds, Point, Segment }
import ./index { BucketSize, Index }

// `owners` has the position of each piece's line.
pub type Lines { pub readonly segments: List<Segment>, pieces: Index, owners: List<Size> }

pub fn Lines.new(take segments: List<Segment>, piece_length: BucketSize) -> Lines {
  var pieces = Index.new(piece_length), owners = List<Size>()
  for id, line in segments {
    count = max((line.b.x - line.a.x).abs(), (line.b.y - line.a.y).abs()) / piece_length + 1
    for piece in 0..count {
      pieces.put(owners.size, piece_of(line, piece, count))
      owners.push(id)
    }
  }

  Lines { segments, pieces, owners }
}

// Returns a rectangle around one of a line's equal pieces.
fn piece_of(line: Segment, piece: Int, count: Int) -> Bounds {
  (left, right) = range_of(line.a.x, line.b.x, piece, count)
  (top, bottom) = range_of(line.a.y, line.b.y, piece, count)
  Bounds { low: Point { x: left, y: top }, high: Point { x: right, y: bottom } }
}

fn range_of(from: Int, to: Int, piece: Int, count: Int) -> (Int, Int) {
  (start, end) = ((to - from) * piece, (to - from) * (piece + 1))
  (from + min(start, end).floor_div(count), from - (-max(start, end)).floor_div(count))
}

// Lists the lines that may pass through a rectangle, once each and in order.
pub fn Lines.near(self, bounds: Bounds) -> List<Size> {
  var found = @pieces.overlapping(bounds).map(piece => @owners[piece])
  found.dedup()
  found
}
