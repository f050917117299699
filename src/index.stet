// Finds the rectangles that overlap a given one, without looking at them all.

import ./geometry { Bounds }

// A rectangle that covers more buckets than this, such as a long bridge's, isn't put in any.
// Otherwise it would take time and memory by the square of its length.
const max_buckets = 100

pub type BucketSize = Int where it >= 1

// An item is known by its position in `items`. It may also be listed in buckets that it has left.
pub type Index {
  bucket_size: BucketSize,
  pub readonly items: List<Bounds>,
  buckets: Map<(Int, Int), List<Size>>,
  oversized: List<Size>,
}

// The buckets that a rectangle covers, including those at both ends.
type Span { left: Int, right: Int, top: Int, bottom: Int }

fn Span.of(bounds: Bounds, bucket_size: BucketSize) -> Span {
  Span {
    left: bounds.low.x / bucket_size,
    right: bounds.high.x / bucket_size,
    top: bounds.low.y / bucket_size,
    bottom: bounds.high.y / bucket_size,
  }
}

fn Span.is_oversized(self) -> Bool { (@right - @left + 1) * (@bottom - @top + 1) > max_buckets }

pub fn Index.new(bucket_size: BucketSize) -> Index {
  Index { bucket_size, items: [], buckets: Map(), oversized: [] }
}

// Replaces an item, or adds one if `id` is the number of items.
pub fn Index.put(edit self, id: Size, bounds: Bounds) {
  require id <= @items.size

  if id == @items.size { @items.push(bounds) } else { @items[id] = bounds }
  span = Span.of(bounds, @bucket_size)
  if span.is_oversized() {
    @oversized.push(id)
    return
  }

  for x in span.left..span.right + 1 {
    for y in span.top..span.bottom + 1 { @buckets.get_or_insert((x, y), []).push(id) }
  }
}

// Lists the items that overlap a rectangle, once each.
pub fn Index.overlapping(self, bounds: Bounds) -> List<Size> {
  var found = List<Size>()
  span = Span.of(bounds, @bucket_size)
  if span.is_oversized() {
    for id, item in @items {
      if item.overlaps(bounds) { found.push(id) }
    }

    return found
  }

  @collect(@oversized, bounds, edit found)
  for x in span.left..span.right + 1 {
    for y in span.top..span.bottom + 1 {
      if @buckets.get((x, y)) is some(ids) { @collect(ids, bounds, edit found) }
    }
  }

  found
}

fn Index.collect(self, ids: [Size], bounds: Bounds, edit found: List<Size>) {
  for id in ids {
    if @items[id].overlaps(bounds) and not found.has(id) { found.push(id) }
  }
}
