// Finds the rectangles that overlap a given one, without looking at them all.

import ./geometry { Bounds, Coordinate, max_side }

// A rectangle that covers more buckets than this, such as a long bridge's, goes in a layer with
// larger ones. Otherwise it would take time and memory by the square of its length.
const max_buckets = 100
const growth_per_layer = 8

pub type BucketSize = Int where 1 <= it <= 8 * max_side

// An item is known by its position in `items`. It may also be listed in buckets that it has left.
pub type Index { pub readonly items: List<Bounds>, layers: List<Layer> }
  claim @layers.size >= 1
  claim every id, item in @items {
    any layer in @layers {
      is_listed_across(layer.buckets, id, Span.of(item, layer.bucket_size))
    }
  }
  claim every layer in @layers { lists_only_below(layer.buckets, @items.size) }

type Layer { bucket_size: BucketSize, buckets: Buckets }

type Buckets = Map<(Int, Int), List<Size>>

spec fn is_listed(buckets: Buckets, id: Int, x: Int, y: Int) -> Bool {
  buckets.get((x, y)) is some(ids) and ids.has(id)
}

spec fn is_listed_across(buckets: Buckets, id: Int, span: Span) -> Bool {
  is_listed_before(buckets, id, span, span.right + 1)
}

spec fn is_listed_before(buckets: Buckets, id: Int, span: Span, column: Int) -> Bool {
  every x in span.left..column {
    every y in span.top..span.bottom + 1 { is_listed(buckets, id, x, y) }
  }
}

spec fn lists_only_below(buckets: Buckets, count: Int) -> Bool {
  every _, ids in buckets {
    every id in ids { id < count }
  }
}

spec fn keeps_all(before: Buckets, after: Buckets) -> Bool {
  every id: Size {
    every x: Int {
      every y: Int {
        if is_listed(before, id, x, y) { is_listed(after, id, x, y) }
      }
    }
  }
}

// The buckets that a rectangle covers, including those at both ends.
type Span { left: Coordinate, right: Coordinate, top: Coordinate, bottom: Coordinate }

fn Span.of(bounds: Bounds, bucket_size: BucketSize) -> Span {
  Span {
    left: bounds.low.x / bucket_size,
    right: bounds.high.x / bucket_size,
    top: bounds.low.y / bucket_size,
    bottom: bounds.high.y / bucket_size,
  }
}

fn Span.count(self) -> Int { (@right - @left + 1) * (@bottom - @top + 1) }

pub fn Index.new(bucket_size: BucketSize) -> Index {
  claim result.items.is_empty()

  var size = bucket_size, layers: List<Layer> = [Layer { bucket_size, buckets: Map() }]
  while size < max_side {
    size *= growth_per_layer
    layers.push(Layer { bucket_size: size, buckets: Map() })
  }

  Index { items: [], layers }
}

// Replaces an item, or adds one if `id` is the number of items.
pub fn Index.put(edit self, id: Size, bounds: Bounds) {
  require id <= @items.size
  claim @items.size == max(old @items.size, id + 1) and @items[id] == bounds
  claim every other, item in old @items { other == id or @items[other] == item }

  if id == @items.size { @items.push(bounds) } else { @items[id] = bounds }
  finest = @layers.find_where(layer => Span.of(bounds, layer.bucket_size).count() <= max_buckets)
  edit layer = @layers[finest else @layers.size - 1]
  list_across(edit layer.buckets, id, Span.of(bounds, layer.bucket_size))
}

fn list_across(edit buckets: Buckets, id: Size, span: Span) {
  claim every count in id + 1..1 << 57 {
    if lists_only_below(old buckets, count) { lists_only_below(buckets, count) }
  }

  claim is_listed_across(buckets, id, span) and keeps_all(old buckets, buckets)

  for x in span.left..span.right + 1 {
    invariant is_listed_before(buckets, id, span, x)
    invariant keeps_all(old buckets, buckets)

    for y in span.top..span.bottom + 1 {
      invariant is_listed_before(buckets, id, span, x)
      invariant every above in span.top..y { is_listed(buckets, id, x, above) }
      invariant keeps_all(old buckets, buckets)

      buckets.get_or_insert((x, y), []).push(id)
    }
  }
}

// Lists the items that overlap a rectangle, once each and in order.
pub fn Index.overlapping(self, bounds: Bounds) -> List<Size> {
  claim every id in result { id < @items.size }
  claim every id, item in @items {
    if item.overlaps(bounds) { result.has(id) }
  }

  var found = List<Size>()
  if Span.of(bounds, @layers[0].bucket_size).count() > @items.size {
    for id, item in @items {
      if item.overlaps(bounds) { found.push(id) }
    }

    return found
  }

  for at, layer in @layers {
    invariant every id in found { id < @items.size }
    invariant every done in @layers[..at] { done.has_found_all(found, @items, bounds) }

    if not layer.buckets.is_empty() { layer.search(@items, bounds, edit found) }
  }

  found.sort()
  found.dedup()
  found
}

// Adds the layer's items that overlap a rectangle. An item may be added more than once.
fn Layer.search(self, items: [Bounds], bounds: Bounds, edit found: List<Size>) {
  proved require lists_only_below(@buckets, items.size)
  claim every id in found { id < items.size or (old found).has(id) }
  claim every id in old found { found.has(id) }
  claim @has_found_all(found, items, bounds)

  span = Span.of(bounds, @bucket_size)
  for x in span.left..span.right + 1 {
    invariant @has_found(found, items, bounds, x, span.top)

    for y in span.top..span.bottom + 1 {
      invariant @has_found(found, items, bounds, x, y)

      if @buckets.get((x, y)) is some(ids) { collect(ids, items, bounds, edit found) }
    }
  }
}

spec fn Layer.has_found_all(self, found: [Size], items: [Bounds], bounds: Bounds) -> Bool {
  every id, item in items {
    if item.overlaps(bounds) and is_listed_across(@buckets, id, Span.of(item, @bucket_size)) {
      found.has(id)
    }
  }
}

// Says that a search has found each item that it could have, before it gets to bucket (x, y).
spec fn Layer.has_found(
  self,
  found: [Size],
  items: [Bounds],
  bounds: Bounds,
  x: Int,
  y: Int,
) -> Bool {
  every id, item in items {
    // Both rectangles cover this bucket, if they overlap.
    (own, span) = (Span.of(item, @bucket_size), Span.of(bounds, @bucket_size))
    (left, top) = (max(own.left, span.left), max(own.top, span.top))
    is_passed = left < x or (left == x and top < y)
    if item.overlaps(bounds) and is_passed and is_listed(@buckets, id, left, top) { found.has(id) }
  }
}

fn collect(ids: [Size], items: [Bounds], bounds: Bounds, edit found: List<Size>) {
  proved require every id in ids { id < items.size }
  claim every id in found { id < items.size or (old found).has(id) }
  claim every id in old found { found.has(id) }
  claim every id in ids {
    if id < items.size and items[id].overlaps(bounds) { found.has(id) }
  }

  for id in ids {
    if items[id].overlaps(bounds) { found.push(id) }
  }
}
