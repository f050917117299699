// The lots so far. Only this module can add one, and it refuses any that would break a rule.

import ./footprint {
  Footprint, has_density_below, is_on_map, is_on_open_ground, touches_steep_ground, touches_water,
}
import ./geometry { Bounds, Point, Segment }
import ./index { BucketSize, Index }
import ./land { Density, Land }
import ./lines { Lines }
import ./options { LotOptions }
import ./reason { SiteReason }
import ./shapes {
  Shape, bounds_of, far_line_is_missed, far_shapes_share_no_point, is_near, misses_bounds,
  misses_line, share_no_point, touch,
}
import ./sites { Site }

// `street`, `road` and `block` are positions in their lists. The corners go round, beginning with
// the two at the front in the street's direction. The density is the greatest that it touches.
pub data Lot {
  street: Size,
  number: Int,
  road: Size,
  door: Point,
  corners: [Point; 4],
  density: Density,
  block: Size? = none,
}

pub type Lots {
  pub readonly land: read Land,
  pub readonly options: LotOptions,
  pub readonly roads: Lines,
  pub readonly items: List<Lot>,
  index: Index,
}
  claim keep_clear(@items, @land, @roads.segments, @options.max_grade)
  claim @index.items.size == @items.size
  claim every id, lot in @items { @index.items[id] == bounds_of(lot.corners) }

// Says that no lot touches another lot, a road, water or steep ground, or leaves the map.
pub spec fn keep_clear(lots: [Lot], land: Land, roads: [Segment], max_grade: Int) -> Bool {
  every id, lot in lots {
    is_on_open_ground(lot.corners, land, max_grade)
      and misses_all(lot.corners, roads)
      and every earlier in 0..id { share_no_point(lot.corners, lots[earlier].corners) }
  }
}

spec fn misses_all(shape: Shape, roads: [Segment]) -> Bool {
  every road in roads { misses_line(shape, road) }
}

// Says that a reason is true of a site at some depth, given the lots so far.
pub spec fn Lots.stand_against(self, site: Site, depth: Int, reason: SiteReason) -> Bool {
  require depth >= 0

  shape = site.verge.corners(site.part, site.is_odd, depth) else return reason == :off_map
  @is_true_of(shape, reason)
}

spec fn Lots.is_true_of(self, shape: Shape, reason: SiteReason) -> Bool {
  opaque

  match reason {
    :off_map => not is_on_map(shape, @land)
    :in_water => touches_water(shape, @land)
    :too_steep => touches_steep_ground(shape, @land, @options.max_grade)
    :no_people => has_density_below(shape, @land, @options.min_density)
    :near_road => @options.setback_fits_a_map()
      and any road in @roads.segments { is_near(shape, road, @options.setback - 1) }
    :taken => any lot in @items { touch(shape, lot.corners) }
  }
}

pub spec fn Lots.have_same_setting(self, before: Lots) -> Bool {
  identical(@land, before.land)
    and @options == before.options
    and @roads.segments == before.roads.segments
}

// Says that these are the earlier lots, and one more at an address.
pub spec fn Lots.add_one_to(self, before: Lots, street: Int, number: Int) -> Bool {
  @have_same_setting(before)
    and @items.size == before.items.size + 1
    and before.items.is_prefix_of(@items)
    and @items[before.items.size].street == street
    and @items[before.items.size].number == number
}

pub fn Lots.new(
  land: Land,
  options: LotOptions,
  take roads: List<Segment>,
  bucket_size: BucketSize,
) -> Lots {
  Lots {
    land,
    options,
    roads: Lines.new(roads, bucket_size),
    items: [],
    index: Index.new(bucket_size),
  }
}

// Makes a lot of a site at some depth, which goes last in `items`. A failure changes nothing.
pub fn Lots.add(edit self, street: Size, site: Site, depth: Int) fails SiteReason {
  proved require depth >= 0, @options.setback_fits_a_map()
  claim if fails reason {
    identical(self, old self) and (old self).stand_against(site, depth, reason)
  }

  claim if succeeds { @add_one_to(old self, street, site.number) }

  corners = site.verge.corners(site.part, site.is_odd, depth) else fail :off_map
  density = @check(corners)
  door = site.verge.door(site.part)
  @index.put(@items.size, bounds_of(corners))
  @items.push(Lot { street, number: site.number, road: site.road, door, corners, density })
}

pub fn Lots.into_list(take self) -> List<Lot> { @items }

// Returns the greatest density under a shape, or fails if it can't be a lot.
fn Lots.check(self, shape: Shape) -> Density fails SiteReason {
  proved require @options.setback_fits_a_map()
  claim if fails reason { @is_true_of(shape, reason) }
  claim if succeeds {
    is_on_open_ground(shape, @land, @options.max_grade)
      and misses_all(shape, @roads.segments)
      and every lot in @items { share_no_point(shape, lot.corners) }
  }

  ground = Footprint.of(shape, @land, @options.max_grade) else fail :off_map
  if ground.has_water { fail :in_water }
  if ground.is_too_steep { fail :too_steep }
  if ground.density < @options.min_density { fail :no_people }
  if @is_near_road(shape) { fail :near_road }
  if @touches_lot(shape) { fail :taken }
  ground.density
}

fn Lots.is_near_road(self, shape: Shape) -> Bool {
  proved require @options.setback_fits_a_map(), is_on_map(shape, @land)
  claim if result { @is_true_of(shape, :near_road) } else { misses_all(shape, @roads.segments) }

  gap = @options.setback - 1
  Bounds { low, high } = bounds_of(shape)
  around = Bounds {
    low: Point { x: low.x - gap, y: low.y - gap },
    high: Point { x: high.x + gap, y: high.y + gap },
  }

  prove every road in @roads.segments {
    if misses_bounds(road, around) { misses_line(shape, road) }
  } by {
    far_line_is_missed(shape, road, around)
  }

  @roads.near(around).any(id => is_near(shape, @roads.segments[id], gap))
}

fn Lots.touches_lot(self, shape: Shape) -> Bool {
  claim if result {
    @is_true_of(shape, :taken)
  } else {
    every lot in @items { share_no_point(shape, lot.corners) }
  }

  prove every lot in @items {
    bounds_of(lot.corners).overlaps(bounds_of(shape)) or share_no_point(shape, lot.corners)
  } by {
    far_shapes_share_no_point(shape, lot.corners)
  }

  @index.overlapping(bounds_of(shape)).any(id => touch(shape, @items[id].corners))
}
