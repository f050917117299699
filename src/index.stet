// Finds the rectangles that overlap a given one, without looking at them all.

import ./geometry { Bounds, Coordinate }

// A rectangle that covers more buckets than this, such as a long bridge's, isn't put in any.
// Otherwise it would take time and memory by the square of its length.
const max_buckets = 100

pub type BucketSize = Int where it >= 1

// An item is known by its position in `items`. It may also be listed in buckets that it has left.
pub type Index {
  bucket_size: BucketSize,
  pub readonly items: List<Bounds>,
  buckets: Buckets,
  oversized: List<Size>,
}
  claim every id, item in @items {
    @oversized.has(id) or is_listed_across(@buckets, id, Span.of(item, @bucket_size))
  }
  claim every id in @oversized { id < @items.size }
  claim lists_only_below(@buckets, @items.size)

type Buckets = Map<(Int, Int), List<Size>>

spec fn is_listed(buckets: Buckets, id: Int, x: Int, y: Int) -> Bool {
  buckets.get((x, y)) is some(ids) and ids.has(id)
}

spec fn is_listed_across(buckets: Buckets, id: Int, span: Span) -> Bool {
  is_listed_before(buckets, id, span, span.right + 1)
}

spec fn is_listed_before(buckets: Buckets, id: Int, span: Span, column: Int) -> Bool {
  every x in span.left..column {
    every y in span.top..span.bottom + 1 { is_listed(buckets, id, x, y) }
  }
}

spec fn lists_only_below(buckets: Buckets, count: Int) -> Bool {
  every _, ids in buckets {
    every id in ids { id < count }
  }
}

spec fn keeps_all(before: Buckets, after: Buckets) -> Bool {
  every id: Size {
    every x: Int {
      every y: Int {
        if is_listed(before, id, x, y) { is_listed(after, id, x, y) }
      }
    }
  }
}

// The buckets that a rectangle covers, including those at both ends.
type Span { left: Coordinate, right: Coordinate, top: Coordinate, bottom: Coordinate }

fn Span.of(bounds: Bounds, bucket_size: BucketSize) -> Span {
  Span {
    left: bounds.low.x / bucket_size,
    right: bounds.high.x / bucket_size,
    top: bounds.low.y / bucket_size,
    bottom: bounds.high.y / bucket_size,
  }
}

fn Span.is_oversized(self) -> Bool { (@right - @left + 1) * (@bottom - @top + 1) > max_buckets }

pub fn Index.new(bucket_size: BucketSize) -> Index {
  claim result.items.is_empty()

  Index { bucket_size, items: [], buckets: Map(), oversized: [] }
}

// Replaces an item, or adds one if `id` is the number of items.
pub fn Index.put(edit self, id: Size, bounds: Bounds) {
  require id <= @items.size
  claim @items.size == max(old @items.size, id + 1) and @items[id] == bounds
  claim every other, item in old @items { other == id or @items[other] == item }

  if id == @items.size { @items.push(bounds) } else { @items[id] = bounds }
  span = Span.of(bounds, @bucket_size)
  if span.is_oversized() { @oversized.push(id) } else { list_across(edit @buckets, id, span) }
}

fn list_across(edit buckets: Buckets, id: Size, span: Span) {
  claim every count in id + 1..1 << 57 {
    if lists_only_below(old buckets, count) { lists_only_below(buckets, count) }
  }

  claim is_listed_across(buckets, id, span) and keeps_all(old buckets, buckets)

  for x in span.left..span.right + 1 {
    invariant is_listed_before(buckets, id, span, x)
    invariant keeps_all(old buckets, buckets)

    for y in span.top..span.bottom + 1 {
      invariant is_listed_before(buckets, id, span, x)
      invariant every above in span.top..y { is_listed(buckets, id, x, above) }
      invariant keeps_all(old buckets, buckets)

      buckets.get_or_insert((x, y), []).push(id)
    }
  }
}

// Lists the items that overlap a rectangle, once each.
pub fn Index.overlapping(self, bounds: Bounds) -> List<Size> {
  claim every id in result { id < @items.size }
  claim every id, item in @items {
    if item.overlaps(bounds) { result.has(id) }
  }

  var found = List<Size>()
  span = Span.of(bounds, @bucket_size)
  if span.is_oversized() {
    for id, item in @items {
      if item.overlaps(bounds) { found.push(id) }
    }

    return found
  }

  @collect(@oversized, bounds, edit found)
  for x in span.left..span.right + 1 {
    invariant @has_found(found, bounds, span, x, span.top)
    invariant every id in found { id < @items.size }

    for y in span.top..span.bottom + 1 {
      invariant @has_found(found, bounds, span, x, y)

      if @buckets.get((x, y)) is some(ids) { @collect(ids, bounds, edit found) }
    }
  }

  found
}

// Says that a search has found each item that it could have, before it gets to bucket (x, y).
spec fn Index.has_found(self, found: [Size], bounds: Bounds, span: Span, x: Int, y: Int) -> Bool {
  every id, item in @items {
    // Both rectangles cover this bucket, if they overlap.
    own = Span.of(item, @bucket_size)
    (left, top) = (max(own.left, span.left), max(own.top, span.top))
    is_passed = @oversized.has(id) or left < x or (left == x and top < y)
    if item.overlaps(bounds) and is_passed { found.has(id) }
  }
}

fn Index.collect(self, ids: [Size], bounds: Bounds, edit found: List<Size>) {
  proved require every id in ids { id < @items.size }
  claim every id in found { id < @items.size or (old found).has(id) }
  claim every id in old found { found.has(id) }
  claim every id in ids {
    if id < @items.size and @items[id].overlaps(bounds) { found.has(id) }
  }

  for id in ids {
    if @items[id].overlaps(bounds) and not found.has(id) { found.push(id) }
  }
}
