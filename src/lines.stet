// Finds the lines that pass through a rectangle, without looking at them all. Each is indexed in
// short pieces, since the rectangle around a long, slanting line could cover the whole town.

import ./geometry { Bounds, Coordinate, Point, Segment, max_side }
import ./index { BucketSize, Index }
import ./shapes { Share, misses_bounds, passes }

// `owners` has the position of each piece's line.
pub type Lines {
  pub readonly segments: List<Segment>,
  piece_length: BucketSize,
  pieces: Index,
  owners: List<Size>,
}
  claim @owners.size == @pieces.items.size and every id in @owners { id < @segments.size }
  claim every id, line in @segments {
    every piece in 0..count_pieces(line, @piece_length) {
      is_listed(
        piece_of(line, piece, count_pieces(line, @piece_length)),
        id,
        @pieces.items,
        @owners,
      )
    }
  }

spec fn is_listed(piece: Bounds, id: Int, pieces: [Bounds], owners: [Size]) -> Bool {
  any at, item in pieces { item == piece and at < owners.size and owners[at] == id }
}

pub fn Lines.new(take segments: List<Segment>, piece_length: BucketSize) -> Lines {
  claim result.segments == old segments

  var pieces = Index.new(piece_length), owners = List<Size>()
  for id, line in segments {
    invariant owners.size == pieces.items.size and every owner in owners { owner < id }
    invariant every done in 0..id {
      every piece in 0..count_pieces(segments[done], piece_length) {
        is_listed(
          piece_of(segments[done], piece, count_pieces(segments[done], piece_length)),
          done,
          pieces.items,
          owners,
        )
      }
    }

    count = count_pieces(line, piece_length)
    spec (first, earlier, earlier_owners) = (owners.size, pieces.items, owners)
    for piece in 0..count {
      invariant owners.size == pieces.items.size == first + piece
      invariant every at in 0..first {
        pieces.items[at] == earlier[at] and owners[at] == earlier_owners[at]
      }

      invariant every at in first..first + piece { owners[at] == id }
      invariant every done in 0..piece { pieces.items[first + done] == piece_of(line, done, count) }

      pieces.put(owners.size, piece_of(line, piece, count))
      owners.push(id)
    }
  }

  Lines { segments, piece_length, pieces, owners }
}

fn count_pieces(line: Segment, piece_length: BucketSize) -> Int {
  claim 1 <= result <= most_pieces

  max((line.b.x - line.a.x).abs(), (line.b.y - line.a.y).abs()) / piece_length + 1
}

const most_pieces = 8 * max_side + 1

// Returns a rectangle around one of a line's equal pieces.
fn piece_of(line: Segment, piece: Int, count: Int) -> Bounds {
  proved require 0 <= piece < count <= most_pieces

  (left, right) = range_of(line.a.x, line.b.x, piece, count)
  (top, bottom) = range_of(line.a.y, line.b.y, piece, count)
  Bounds { low: Point { x: left, y: top }, high: Point { x: right, y: bottom } }
}

fn range_of(from: Coordinate, to: Coordinate, piece: Int, count: Int) -> (Int, Int) {
  proved require 0 <= piece < count <= most_pieces
  claim min(from, to) <= result.0 <= result.1 <= max(from, to)
  claim count * (result.0 - from) <= (to - from) * piece <= count * (result.1 - from)
  claim count * (result.0 - from) <= (to - from) * (piece + 1) <= count * (result.1 - from)

  (start, end) = ((to - from) * piece, (to - from) * (piece + 1))
  (from + min(start, end).floor_div(count), from - (-max(start, end)).floor_div(count))
}

// Lists the lines that may pass through a rectangle, once each and in order.
pub fn Lines.near(self, bounds: Bounds) -> List<Size> {
  claim every id in result { id < @segments.size }
  claim every id, line in @segments { result.has(id) or misses_bounds(line, bounds) }

  var found = @pieces.overlapping(bounds).map(piece => @owners[piece])
  prove every id, line in @segments { found.has(id) or misses_bounds(line, bounds) } by {
    pieces_cover_line(line, count_pieces(line, @piece_length), bounds)
  }

  found.dedup()
  found
}

proof fn pieces_cover_line(line: Segment, count: Int, bounds: Bounds) {
  require 1 <= count <= most_pieces
  claim misses_bounds(line, bounds)
    or any piece in 0..count { piece_of(line, piece, count).overlaps(bounds) }

  prove every share: Share {
    if passes(line, share, bounds) {
      any piece in 0..count { piece_of(line, piece, count).overlaps(bounds) }
    }
  } by {
    // The piece that has this point overlaps the rectangle along both axes.
    spec piece = min(share.i * count / share.n, count - 1)
    range_overlaps(line.a.x, line.b.x, piece, count, share, bounds.low.x, bounds.high.x)
    range_overlaps(line.a.y, line.b.y, piece, count, share, bounds.low.y, bounds.high.y)
  }
}

proof fn range_overlaps(
  from: Coordinate,
  to: Coordinate,
  piece: Int,
  count: Int,
  share: Share,
  low: Int,
  high: Int,
) {
  spec (i, n) = (share.i, share.n)

  require 0 <= piece < count <= most_pieces, n > 0, piece * n <= i * count <= (piece + 1) * n
  require n * low <= n * from + i * (to - from) <= n * high

  claim max(low, range_of(from, to, piece, count).0)
    <= min(high, range_of(from, to, piece, count).1)
}
