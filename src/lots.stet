// The lots so far. Only this module can add one, and it refuses any that would break a rule.

import ./footprint { Footprint }
import ./geometry { Bounds, Point, Segment }
import ./index { BucketSize, Index }
import ./land { Density, Land }
import ./lines { Lines }
import ./options { LotOptions }
import ./reason { SiteReason }
import ./shapes { Shape, bounds_of, is_near, touch }
import ./sites { Site }

// `street`, `road` and `block` are positions in their lists. The corners go round, beginning with
// the two at the front in the street's direction. The density is the greatest that it touches.
pub data Lot {
  street: Size,
  number: Int,
  road: Size,
  door: Point,
  corners: [Point; 4],
  density: Density,
  block: Size? = none,
}

pub type Lots {
  pub readonly land: read Land,
  pub readonly options: LotOptions,
  pub readonly roads: Lines,
  pub readonly items: List<Lot>,
  index: Index,
}

pub fn Lots.new(
  land: Land,
  options: LotOptions,
  take roads: List<Segment>,
  bucket_size: BucketSize,
) -> Lots {
  Lots {
    land,
    options,
    roads: Lines.new(roads, bucket_size),
    items: [],
    index: Index.new(bucket_size),
  }
}

// Makes a lot of a site at some depth, which goes last in `items`. A failure changes nothing.
pub fn Lots.add(edit self, street: Size, number: Int, site: Site, depth: Int) fails SiteReason {
  corners = site.verge.corners(site.part, site.is_odd, depth) else fail :off_map
  density = @check(corners)
  door = site.verge.door(site.part)
  @index.put(@items.size, bounds_of(corners))
  @items.push(Lot { street, number, road: site.road, door, corners, density })
}

pub fn Lots.into_list(take self) -> List<Lot> { @items }

// Returns the greatest density under a shape, or fails if it can't be a lot.
fn Lots.check(self, shape: Shape) -> Density fails SiteReason {
  ground = Footprint.of(shape, @land, @options.max_grade) else fail :off_map
  if ground.has_water { fail :in_water }
  if ground.is_too_steep { fail :too_steep }
  if ground.density < @options.min_density { fail :no_people }
  if @is_near_road(shape) { fail :near_road }
  if @touches_lot(shape) { fail :taken }
  ground.density
}

fn Lots.is_near_road(self, shape: Shape) -> Bool {
  gap = @options.setback - 1
  Bounds { low, high } = bounds_of(shape)
  around = Bounds {
    low: Point { x: low.x - gap, y: low.y - gap },
    high: Point { x: high.x + gap, y: high.y + gap },
  }

  @roads.near(around).any(id => is_near(shape, @roads.segments[id], gap))
}

fn Lots.touches_lot(self, shape: Shape) -> Bool {
  @index.overlapping(bounds_of(shape)).any(id => touch(shape, @items[id].corners))
}
