// The road graph. Only this module can change it, and it refuses any road that would break a rule,
// so the code that proposes roads is free to guess and to round.

import ./geometry {
  Bounds, Point, Segment, clash, clash_is_real, meet_only_at_ends, share_only_ends,
}
import ./headings { Headings }
import ./index { BucketSize, Index }
import ./land { Grade, Land, Length, dry_line_keeps_to_its_bank }
import ./obstacles { breaks_rule, line_breaks_rule }
import ./reason { Reason }
import ./rules

pub type Kind = main | side

// A straight, two-way road. `from` and `to` are positions in the list of junctions, and `water` is
// the length of the water under it, rounded up.
pub data Road { from: Size, to: Size, kind: Kind, water: Int }

pub fn Road.is_bridge(self) -> Bool { @water > 0 }

pub data Limits {
  max_grade: Grade = 12,
  longest_bridge: Length = 300,
  // Side streets are held to this as well, since a bridge at every block would look absurd.
  longest_side_bridge: Length = 0,
}

internal fn Limits.bridge_for(self, kind: Kind) -> Length {
  match kind {
    :main => @longest_bridge
    :side => min(@longest_side_bridge, @longest_bridge)
  }
}

// Where a new road ends: at a new junction in the open, at an existing junction, or at a new
// junction that splits a road. That point needn't be exactly on the road, which bends to meet it.
pub type End = open(Point) | junction(Size) | road(Size, Point)

pub type StartError = off_map | in_water

StartError is Shown {
  fn text(self) -> Text {
    match self {
      :off_map => "the starting point is off the map"
      :in_water => "the starting point is in water"
    }
  }
}

// The ways to find roads without going through them all.
pub type Lookups { index: Index, pub readonly main_headings: Headings }

// Records a road, in place of an old one or after the last. A network's roads change only through
// this, which keeps the lookups in step with them.
fn Lookups.record(edit self, edit roads: List<Road>, id: Size, road: Road, junctions: [Point]) {
  proved require id <= roads.size, roads.size == @index.items.size
  proved require road.from < junctions.size, road.to < junctions.size

  if id == roads.size { roads.push(road) } else { roads[id] = road }
  segment = Segment { a: junctions[road.from], b: junctions[road.to] }
  @index.put(id, segment.bounds())
  if road.kind == :main { @main_headings.add(segment) }
}

pub type Network {
  pub readonly land: read Land,
  pub readonly limits: Limits,
  pub readonly junctions: List<Point>,  // The first is the starting point.
  pub readonly roads: List<Road>,
  pub readonly lookups: Lookups,
  taken: Set<Point>,
}
  claim @junctions.size >= 1 and rules.link_two_junctions(@roads, @junctions.size)
  claim rules.are_distinct(@junctions) and every point in @junctions { @taken.has(point) }
  claim every point in @taken { @junctions.has(point) }
  claim rules.are_on_dry_land(@junctions, @land)
  claim rules.are_within_limits(@roads, @junctions, @land, @limits)
  claim rules.only_bridges_change_banks(@roads, @junctions, @land)
  claim rules.are_connected(@roads, @junctions.size)
  claim rules.meet_only_at_junctions(@roads, @junctions)
  claim @lookups.index.items.size == @roads.size
  claim every id, road in @roads {
    @lookups.index.items[id] == rules.line_of(road, @junctions).bounds()
  }

pub fn Network.new(land: Land, limits: Limits, start: Point, bucket_size: BucketSize) -> Network
    fails StartError {
  if not land.has(start) { fail :off_map }
  if not land.is_dry(start) { fail :in_water }

  var taken = Set<Point>()
  taken.add(start)
  lookups = Lookups { index: Index.new(bucket_size), main_headings: Headings.new(bucket_size) }
  Network { land, limits, junctions: [start], roads: [], lookups, taken }
}

pub fn Network.segment(self, id: Size) -> Segment {
  proved require id < @roads.size

  Segment { a: @junctions[@roads[id].from], b: @junctions[@roads[id].to] }
}

pub fn Network.has_junction_at(self, point: Point) -> Bool {
  claim result == @junctions.has(point)

  @taken.has(point)
}

// Says that a stretch's ends name junctions and roads that exist.
pub spec fn Network.has_ends(self, from: Size, end: End) -> Bool {
  from < @junctions.size and match end {
    :open(_) => true
    :junction(id) => id < @junctions.size
    :road(id, _) => id < @roads.size
  }
}

pub spec fn Network.has_neighbor(self, junction: Size, point: Point) -> Bool {
  any road in @roads {
    (road.from == junction and @junctions[road.to] == point)
      or (road.to == junction and @junctions[road.from] == point)
  }
}

pub fn Network.point_of(self, end: End) -> Point {
  proved require @has_ends(0, end)

  match end {
    :open(point) | :road(_, point) => point
    :junction(id) => @junctions[id]
  }
}

// Lists the roads that may pass through a rectangle.
pub fn Network.roads_near(self, bounds: Bounds) -> List<Size> {
  claim every id in result { id < @roads.size }
  claim every id, road in @roads {
    if rules.line_of(road, @junctions).bounds().overlaps(bounds) { result.has(id) }
  }

  @lookups.index.overlapping(bounds)
}

// Lists the roads that end at a junction.
pub fn Network.roads_at(self, junction: Size) -> List<Size> {
  proved require junction < @junctions.size
  claim every id in result { id < @roads.size }

  point = @junctions[junction]
  near = @roads_near(Bounds { low: point, high: point })
  near.filter(id => @roads[id].from == junction or @roads[id].to == junction)
}

// Lists the points that are one road away from a junction.
pub fn Network.neighbors(self, junction: Size) -> List<Point> {
  proved require junction < @junctions.size
  claim every point in result { @has_neighbor(junction, point) }

  @roads_at(junction).map(id => {
    road = @roads[id]
    @junctions[if road.from == junction { road.to } else { road.from }]
  })
}

// Returns the length of the water under a road, or fails if the ground doesn't allow that road.
fn Network.check_ground(self, segment: Segment, kind: Kind) -> Int fails Reason {
  claim if fails reason {
    line_breaks_rule(reason, self, segment, kind, none) and reason != :blocked
  }

  claim if succeeds {
    @land.has_dry_cell_at(segment.b)
      and rules.is_within_limits(segment, kind, @land, @limits)
      and rules.is_water_under(result, segment, @land)
      and (result > 0 or @land.are_on_one_bank(segment.a, segment.b))
  }

  survey = @land.survey(segment) else fail :off_map
  if not (@land.is_dry(segment.a) and @land.is_dry(segment.b)) { fail :too_much_water }
  if survey.water > @limits.bridge_for(kind) or survey.slips_through_water { fail :too_much_water }
  if survey.grade > @limits.max_grade { fail :too_steep }
  proof dry_line_keeps_to_its_bank(@land, segment)
  survey.water
}

// Says whether a road could be built to a new junction in the open, with no water under it.
pub fn Network.allows_dry_road(self, from: Size, point: Point) -> Bool {
  proved require from < @junctions.size

  if @taken.has(point) { return false }
  water = @check_road(Segment { a: @junctions[from], b: point }, :main, none) catch _ {
    return false
  }

  water == 0
}

// Builds a road, which goes last in `roads`, and returns the junction that it ends at. A failure
// changes nothing.
pub fn Network.build(edit self, from: Size, end: End, kind: Kind) -> Size fails Reason {
  proved require @has_ends(from, end)
  claim never panics
  claim if fails reason { breaks_rule(reason, old self, from, end, kind) }
  claim if fails { identical(self, old self) }
  claim if succeeds {
    @adds_road_to(old self, from, result, kind)
      and @junctions[result] == (old self).point_of(end)
      and (result == old @junctions.size and @roads.size == old @roads.size + 1)
        == (end is :open(_))
  }

  match end {
    :open(point) => @extend(from, point, kind)
    :junction(to) => @connect(from, to, kind)
    :road(id, point) => @join(from, id, point, kind)
  }
}

// Says that this is an earlier network with one more road, which may have split an old one.
pub spec fn Network.adds_road_to(self, before: Network, from: Size, to: Size, kind: Kind) -> Bool {
  identical(@land, before.land)
    and @limits == before.limits
    and before.junctions.is_prefix_of(@junctions)
    and to < @junctions.size <= before.junctions.size + 1
    and before.roads.size < @roads.size <= before.roads.size + 2
    and @roads.last() is some(road)
    and (road.from, road.to, road.kind) == (from, to, kind)
}

fn Network.extend(edit self, from: Size, point: Point, kind: Kind) -> Size fails Reason {
  proved require from < @junctions.size

  if @taken.has(point) { fail :blocked }
  segment = Segment { a: @junctions[from], b: point }
  water = @check_road(segment, kind, none)

  to = @junctions.size
  @junctions.push(point)
  @taken.add(point)
  @lookups.record(edit @roads, @roads.size, Road { from, to, kind, water }, @junctions)
  to
}

fn Network.connect(edit self, from: Size, to: Size, kind: Kind) -> Size fails Reason {
  proved require from < @junctions.size, to < @junctions.size

  if from == to { fail :blocked }
  segment = Segment { a: @junctions[from], b: @junctions[to] }
  water = @check_road(segment, kind, none)

  @lookups.record(edit @roads, @roads.size, Road { from, to, kind, water }, @junctions)
  to
}

// The two halves of the old road are checked like new roads, since they may have moved a little.
fn Network.join(edit self, from: Size, id: Size, point: Point, kind: Kind) -> Size fails Reason {
  proved require from < @junctions.size, id < @roads.size

  if @taken.has(point) { fail :blocked }
  whole = @roads[id]
  spur = Segment { a: @junctions[from], b: point }
  first = Segment { a: @junctions[whole.from], b: point }
  second = Segment { a: point, b: @junctions[whole.to] }
  water = @check_road(spur, kind, id)
  first_water = @check_road(first, whole.kind, id)
  second_water = @check_road(second, whole.kind, id)
  proof clash_is_real(first, second)
  proof clash_is_real(spur, first)
  proof clash_is_real(spur, second)
  if clash(first, second) or clash(spur, first) or clash(spur, second) { fail :blocked }
  proof meet_only_at_ends(first, second)
  proof meet_only_at_ends(spur, first)
  proof meet_only_at_ends(spur, second)

  to = @junctions.size
  @junctions.push(point)
  @taken.add(point)
  first_half = Road { ..whole, to, water: first_water }
  second_half = Road { ..whole, from: to, water: second_water }
  @lookups.record(edit @roads, id, first_half, @junctions)
  @lookups.record(edit @roads, @roads.size, second_half, @junctions)
  @lookups.record(edit @roads, @roads.size, Road { from, to, kind, water }, @junctions)
  to
}

// Like check_ground, but it also fails if the road would clash with any but the one being replaced.
fn Network.check_road(self, segment: Segment, kind: Kind, replaced: Size?) -> Int fails Reason {
  require segment.a != segment.b
  claim if fails reason { line_breaks_rule(reason, self, segment, kind, replaced) }
  claim if succeeds {
    @land.has_dry_cell_at(segment.b)
      and rules.is_within_limits(segment, kind, @land, @limits)
      and rules.is_water_under(result, segment, @land)
      and (result > 0 or @land.are_on_one_bank(segment.a, segment.b))
  }

  claim if succeeds {
    every id in 0..@roads.size { replaced == id or @keeps_off(segment, id) }
  }

  water = @check_ground(segment, kind)
  near = @roads_near(segment.bounds())
  for at, id in near {
    invariant every done in near[..at] { replaced == done or @keeps_off(segment, done) }

    proof clash_is_real(segment, @segment(id))
    if replaced != id and clash(segment, @segment(id)) { fail :blocked }
    proof if replaced != id { meet_only_at_ends(segment, @segment(id)) }
  }

  // A road that the index didn't list is too far away to clash.
  prove every id in 0..@roads.size {
    segment.bounds().overlaps(@segment(id).bounds()) or @keeps_off(segment, id)
  }

  water
}

spec fn Network.keeps_off(self, segment: Segment, id: Size) -> Bool {
  id < @roads.size
    and share_only_ends(segment, rules.line_of(@roads[id], @junctions))
    and share_only_ends(rules.line_of(@roads[id], @junctions), segment)
}
