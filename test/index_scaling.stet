// Checks that a search of the index takes no longer on a large map than on a small one that's just
// as crowded, however long the roads are and however wide the search is.

import random { Rng }
import /src/geometry { Bounds, Point }
import /src/index { Index }
import ./stopwatch { Stopwatch }

const bucket_size = 100
const most_slowdown = 6.0

// This many items would fit along a side.
const small_map = 20
const large_map = 400

fn any_square(edit rng: Rng, map_side: Int, buckets_wide: Int) -> Bounds {
  side = buckets_wide * bucket_size
  low = Point { x: rng.below(map_side - side), y: rng.below(map_side - side) }
  Bounds { low, high: Point { x: low.x + side, y: low.y + side } }
}

// Makes an index with about one item over each bucket.
fn filled_index(map_items: Int, item_buckets: Int) -> Index {
  var rng = random.new(1), index = Index.new(bucket_size)
  for id in 0..map_items * map_items {
    index.put(id, any_square(edit rng, map_items * item_buckets * bucket_size, item_buckets))
  }

  index
}

// The searches keep to one corner, or a large map would be slower just for missing the cache.
fn search_time(index: Index, item_buckets: Int, search_buckets: Int) -> F64 {
  corner = small_map * item_buckets * bucket_size
  var rng = random.new(2), found = 0
  stopwatch = Stopwatch.start()
  for _ in 0..50_000 {
    found += index.overlapping(any_square(edit rng, corner, search_buckets)).size
  }

  if found == 0 { panic("the searches find something") }
  stopwatch.seconds()
}

fn main() -> u8 {
  var is_too_slow = false
  for (item, search) in [(2, 1), (2, 12), (12, 1), (12, 12), (40, 1), (40, 12)] {
    (small, large) = (filled_index(small_map, item), filled_index(large_map, item))
    slowdown = search_time(large, item, search) / search_time(small, item, search)
    Console.print(
      "items of {item} buckets, searches of {search}: {slowdown.to_fixed(1)} times as long"
    )
    if slowdown > most_slowdown { is_too_slow = true }
  }

  if is_too_slow { 1 } else { 0 }
}
