// Streets, lots and their numbers in small towns that are drawn by hand.

import streets {
  Block, Cell, Density, Kind, Land, Layout, Lot, LotOptions, Point, Road, SiteReason, Street, Town,
}
import ./maps { side_road }
import ./model { at }

fn land_where(cell_at: fn(Int, Int) -> Cell) -> Land { Land.new(20, 20, 10, cell_at) }

fn plain() -> Land { land_where((_, _) => Cell { density: 100 }) }

// Draws roads that run in order through some points.
fn through(points: [Point]) -> Town {
  Town { junctions: points, roads: List.filled_by(points.size - 1, i => side_road(i, i + 1)) }
}

fn the_road() -> Town { through([at(20, 100), at(100, 100)]) }

fn lot(layout: Layout, street: Int, number: Int) -> Lot {
  layout.lot_at(street, number) else panic("there's no lot {number} on street {street}")
}

fn numbers(layout: Layout) -> List<Int> { layout.lots.map(each => each.number) }

fn refusals(layout: Layout) -> List<(Int, Int, SiteReason)> {
  layout.refused.map(each => (Int(each.street), each.number, each.reason))
}

fn all_refused(street: Int, those: [Int], reason: SiteReason) -> List<(Int, Int, SiteReason)> {
  those.map(number => (street, number, reason))
}

test "a straight road has numbered lots on both sides" {
  layout = streets.lay_out(plain(), the_road())
  expect layout.streets == [Street { roads: [0], junctions: [0, 1] }]
  expect numbers(layout) == [1, 2, 3, 4, 5, 6, 7, 8] and layout.refused.is_empty()
  expect layout.lots.all(each => each.block is none)

  corners = [at(27, 94), at(42, 94), at(42, 70), at(27, 70)]
  expect layout.lot_at(0, 1)
    == Lot { street: 0, number: 1, road: 0, door: at(35, 100), corners, density: 100 }
  expect lot(layout, 0, 8).corners == [at(78, 106), at(93, 106), at(93, 130), at(78, 130)]
  expect lot(layout, 0, 8).door == at(86, 100)
  expect [(0, 9), (1, 1), (0, 0), (-1, 1)].all(((street, n)) => layout.lot_at(street, n) is none)
}

test "a road that's drawn the other way is numbered from its other end" {
  layout = streets.lay_out(plain(), through([at(100, 100), at(20, 100)]))
  expect lot(layout, 0, 1).corners == [at(93, 106), at(78, 106), at(78, 130), at(93, 130)]
}

test "a short road or a bridge is a street with no sites" {
  expect numbers(streets.lay_out(plain(), through([at(20, 100), at(48, 100)]))) == [1, 2]

  bridge = Town { ..the_road(), roads: [Road { ..side_road(0, 1), water: 1 }] }
  layout = streets.lay_out(plain(), each(through([at(20, 100), at(47, 100)]), bridge))
  expect layout.streets.size == 1 and layout.lots.is_empty() and layout.refused.is_empty()
}

test "a slanting road's corners and doors are rounded" {
  layout = streets.lay_out(plain(), through([at(30, 50), at(130, 100)]))
  (first, last) = (lot(layout, 0, 1), lot(layout, 0, 12))
  expect layout.lots.size == 12 and first.door == at(43, 56) and last.door == at(117, 94)
  expect first.corners == [at(39, 48), at(52, 54), at(63, 33), at(50, 26)]
  expect last.corners == [at(108, 96), at(121, 102), at(110, 124), at(97, 117)]
}

test "numbers count along the whole street" {
  junctions = [at(100, 100), at(20, 100), at(160, 160), at(160, 40)]
  roads = [side_road(0, 1), side_road(0, 2), side_road(0, 3)]
  layout = streets.lay_out(plain(), Town { junctions, roads })
  expect layout.streets.map(street => street.roads) == [[1, 0], [2]]
  expect lot(layout, 0, 10).road == 0 and lot(layout, 0, 10).door == at(86, 100)
  expect refusals(layout).has((0, 9, :taken)) and layout.lot_at(0, 9) is none
}

fn square_block() -> Town {
  Town {
    junctions: [at(60, 60), at(140, 60), at(140, 140), at(60, 140)],
    roads: List.filled_by(4, i => side_road(i, (i + 1) % 4)),
    blocks: [Block { outline: [0, 1, 2, 3], holes: [], area: 6400.0 }],
  }
}

test "the lots inside a square of roads are in its block" {
  layout = streets.lay_out(plain(), square_block())
  expect layout.streets.size == 4 and layout.lots.size == 24
  expect layout.lots.count(each => each.number % 2 == 1 and each.block is none) == 16
  expect layout.lots.filter(each => each.block == 0).map(each => (Int(each.street), each.number))
    == [(0, 2), (0, 4), (0, 6), (0, 8), (1, 6), (1, 8), (2, 6), (2, 8)]
  expect layout.refused.map(each => each.reason) == List.filled(8, SiteReason.taken)
}

test "lots are in a block even if their road is no part of its outline" {
  corners = [at(1, 1), at(1, 198), at(198, 198), at(198, 1)]
  block = Block { outline: [2, 3, 4, 5], holes: [], area: 38_809.0 }
  town = Town { ..the_road(), junctions: the_road().junctions + corners, blocks: [block] }
  expect streets.lay_out(plain(), town).lots.map(each => each.block) == List<Size?>.filled(8, 0)
}

test "a lot is in the first block that has its middle, though blocks overlap or an edge cuts it" {
  corners = [at(0, 0), at(58, 0), at(58, 199), at(0, 199), at(199, 0), at(199, 199)]
  narrow = Block { outline: [2, 3, 4, 5], holes: [], area: 11_542.0 }
  wide = Block { outline: [2, 6, 7, 5], holes: [], area: 39_601.0 }
  var town = Town {
    ..the_road(),
    junctions: the_road().junctions + corners,
    blocks: [narrow, wide],
  }

  expect streets.lay_out(plain(), town).lots.map(each => each.block) == [0, 0, 0, 0, 1, 1, 1, 1]

  town.blocks.reverse()
  expect streets.lay_out(plain(), town).lots.map(each => each.block) == List<Size?>.filled(8, 0)
}

test "a road that's drawn over water has sites, unless it's said to be a bridge" {
  land = land_where((column, _) => Cell {
    density: 100,
    ground: if column == 6 { :water } else { :slope(0) },
  })

  layout = streets.lay_out(land, the_road())
  expect numbers(layout) == [1, 2, 3, 4, 7, 8]
  expect refusals(layout) == all_refused(0, [5, 6], :in_water)
}

test "a site that touches water is tried again at half the depth" {
  land = land_where((column, row) => {
    is_water = (column, row) == (3, 7) or (column, row) == (5, 11)
    Cell { density: 100, ground: if is_water { :water } else { :slope(0) } }
  })

  layout = streets.lay_out(land, the_road())
  expect lot(layout, 0, 1).corners == [at(27, 94), at(42, 94), at(42, 82), at(27, 82)]
  expect refusals(layout) == [(0, 4, :in_water)]
  expect layout.lots[1..]
    == streets.lay_out(plain(), the_road()).lots.filter(each => each.number is not (1 | 4))
}

test "ground is too steep if it is in any direction" {
  land =
    land_where((_, row) => Cell { density: 100, ground: :tilt(15, if row < 10 { 20 } else { 21 }) })
  layout = streets.lay_out(land, the_road())
  expect numbers(layout) == [1, 3, 5, 7]
  expect refusals(layout) == all_refused(0, [2, 4, 6, 8], :too_steep)
}

test "a lot has to touch people" {
  land = land_where((column, row) => Cell { density: if (column, row) == (4, 7) { 7 } else { 0 } })
  layout = streets.lay_out(land, the_road())
  expect layout.lots.map(each => (each.number, Int(each.density))) == [(1, 7), (3, 7)]
  expect refusals(layout) == all_refused(0, [2, 4, 5, 6, 7, 8], :no_people)
  expect streets.lay_out(land, the_road(), LotOptions { min_density: 0 }).lots.size == 8
}

test "lots between close roads are shallow, or refused" {
  town = through([at(20, 100), at(100, 100), at(100, 128), at(20, 128)])
  layout = streets.lay_out(plain(), town)
  expect layout.lots.size == 13
  expect [2, 4, 6, 8].all(number => lot(layout, 0, number).corners[2].y == 118)
  expect refusals(layout) == all_refused(1, [2], :taken) + all_refused(2, [2, 4, 6, 8], :near_road)
}

test "a lot may reach the map's edge, and no further" {
  fitting = streets.lay_out(plain(), through([at(20, 18), at(100, 18)]))
  expect fitting.lots.size == 8
  expect [1, 3, 5, 7].all(number => lot(fitting, 0, number).corners[2].y == 0)

  over = streets.lay_out(plain(), through([at(20, 17), at(100, 17)]))
  expect refusals(over) == all_refused(0, [1, 3, 5, 7], :off_map)
}

test "a town with no roads has no streets, lots or refusals" {
  layout = streets.lay_out(plain(), Town { junctions: each([at(20, 100)], []), roads: [] })
  expect layout.streets.is_empty() and layout.lots.is_empty() and layout.refused.is_empty()
}

test "a town that's drawn wrongly is an error" {
  (land, town) = (plain(), the_road())
  expect streets.lay_out(land, through([at(20, 100), at(200, 100)])) fails :junction_is_off_map(1)
  expect streets.lay_out(land, Town {
    junctions: [at(0, -1)],
    roads: [],
  }) fails :junction_is_off_map(0)

  expect streets.lay_out(land, Town { ..town, roads: [side_road(1, 1)] }) fails :road_has_no_length(
    0
  )
  expect streets.lay_out(land, through([
    at(9, 9),
    at(20, 100),
    at(20, 100),
  ])) fails :road_has_no_length(1)
  expect streets.lay_out(land, Town {
    ..town,
    roads: [each(side_road(0, 2), side_road(2, 0))],
  }) fails :road_names_missing_junction(0)

  block = each(
    Block { outline: [0, 1, 2], holes: [], area: 1.0 },
    Block { outline: [0, 1], holes: [[2]], area: 1.0 },
  )

  expect streets.lay_out(land, Town {
    ..town,
    blocks: [block],
  }) fails :block_names_missing_junction(0)
}

fn error_of(town: Town) -> Text? {
  _ = streets.lay_out(plain(), town) catch error { return "{error}" }
  none
}

test "the error is for the first fault among the junctions, then the roads, then the blocks" {
  var town = Town {
    junctions: [at(20, 100), at(100, 100), at(200, 100)],
    roads: [side_road(0, 0), side_road(0, 5)],
    blocks: [Block { outline: [0, 1, 7], holes: [], area: 1.0 }],
  }

  expect error_of(town) == "junction 2 is off the map"
  town.junctions[2] = at(199, 100)
  expect error_of(town) == "road 0 has no length"
  town.roads[0] = side_road(0, 1)
  expect error_of(town) == "road 1 names a junction that the town doesn't have"
  town.roads.truncate(1)
  expect error_of(town) == "block 0 names a junction that the town doesn't have"
}

const hundreds = LotOptions { by_the_hundred: true }

fn numbers_on(layout: Layout, street: Int) -> List<Int> {
  layout.lots.filter(each => each.street == street).map(each => each.number)
}

// Lists the numbers from the first of each pair to the second.
fn runs(pairs: [(Int, Int)]) -> List<Int> {
  pairs.flat_map(((first, last)) => List.filled_by(last - first + 1, i => first + i))
}

fn with_branch(take town: Town, from: Size, end: Point, kind: Kind = :side) -> Town {
  town.roads.push(Road { from, to: town.junctions.size, kind, water: 0 })
  town.junctions.push(end)
  town
}

fn two_roads() -> Town { through([at(20, 100), at(100, 100), at(180, 100)]) }

test "by the hundred, a street begins at 101" {
  layout = streets.lay_out(plain(), the_road(), hundreds)
  expect numbers(layout) == runs([(101, 108)])
  expect lot(layout, 0, 101).corners == [at(27, 94), at(42, 94), at(42, 70), at(27, 70)]
  expect lot(layout, 0, 101).door == at(35, 100)
  expect layout.lot_at(0, each(1, 100, 109)) is none
}

test "a junction of two roads doesn't begin a hundred" {
  layout = streets.lay_out(plain(), two_roads(), hundreds)
  expect numbers(layout) == runs([(101, 116)]) and lot(layout, 0, 109).door == at(115, 100)
}

test "a junction of three roads begins a hundred" {
  layout = streets.lay_out(plain(), with_branch(two_roads(), 1, at(100, 180), :main), hundreds)
  expect numbers_on(layout, 0) == runs([(101, 108), (201, 208)])
  expect lot(layout, 0, 201).door == at(115, 100) and layout.lot_at(0, 109) is none
  expect refusals(layout) == all_refused(1, runs([(101, 104)]), :taken)
  expect numbers_on(layout, 1) == runs([(105, 108)])
}

test "two roads between the same junctions count as two" {
  town = Town { ..two_roads(), roads: two_roads().roads + [side_road(1, 2)] }
  layout = streets.lay_out(plain(), town, hundreds)
  expect layout.streets.map(street => street.roads) == [[0, 1], [2]]
  expect numbers_on(layout, 0) == runs([(101, 108), (201, 208)])
    and numbers_on(layout, 1).is_empty()
  expect refusals(layout) == all_refused(1, runs([(101, 108)]), :taken)
}

test "hundreds count in the street's direction" {
  var town = with_branch(two_roads(), 1, at(100, 180), :main)
  town.roads[0] = side_road(1, 0)
  layout = streets.lay_out(plain(), town, hundreds)
  expect town.junctions[layout.streets[0].junctions[0]] == at(180, 100)
  expect lot(layout, 0, 101).door == at(166, 100) and lot(layout, 0, 201).door == at(86, 100)
}

test "a lone bridge uses up its hundred" {
  var town = through([at(20, 100), at(80, 100), at(120, 100), at(180, 100)])
  town.roads[1].water = 1
  town = with_branch(with_branch(town, 1, at(80, 120)), 2, at(120, 120))
  layout = streets.lay_out(plain(), town, hundreds)
  expect numbers_on(layout, 0) == runs([(101, 106), (301, 306)])
  expect layout.lots.size == 12 and layout.refused.is_empty()
  expect lot(layout, 0, 301).door == at(134, 100) and layout.lot_at(0, 201) is none
}

fn ring() -> Town {
  xs = [80, 120, 160, 160, 120, 80, 40, 40]
  ys = [40, 40, 80, 120, 160, 160, 120, 80]
  Town {
    junctions: List.filled_by(8, i => at(xs[i], ys[i])),
    roads: List.filled_by(8, i => side_road(i, (i + 1) % 8)),
  }
}

test "a ring's hundreds begin and end where it does" {
  layout = streets.lay_out(plain(), with_branch(ring(), 3, at(180, 120)), hundreds)
  taken = [104, 108, 206, 212, 216]
  expect refusals(layout) == all_refused(0, taken, :taken) and layout.lots.size == 19
  expect numbers(layout) == runs([(101, 108), (201, 216)]).filter(number => not taken.has(number))
  expect [101, 201, 215].map(number => lot(layout, 0, number).door)
    == [at(100, 40), at(148, 132), at(68, 52)]
}

test "a street that passes a junction twice begins a hundred each time" {
  var town = with_branch(with_branch(ring(), 0, at(20, 40)), 0, at(110, 10))
  layout = streets.lay_out(plain(), town, hundreds)
  expect layout.streets.size == 1 and layout.streets[0].junctions.count(id => id == 0) == 2
  expect (numbers(layout) + layout.refused.map(each => each.number)).sorted()
    == runs([(101, 106), (201, 224), (301, 302)])
}

// Lays out a straight street whose sections have these counts of parts.
fn with_sections(parts: [Int], density: Density = 100) -> Layout {
  var town = through(List.filled_by(parts.size + 1, i => at(12 * i + 16 * parts[..i].sum(), 100)))
  for id in 1..parts.size { town = with_branch(town, id, at(town.junctions[id].x, 101)) }
  streets.lay_out(Land.new(1, 1, 10_000, (_, _) => Cell { density }), town, hundreds)
}

test "a long section runs past its hundred, and changes nothing if those numbers are free" {
  expect numbers(with_sections([50, 4])) == runs([(101, 208)])
  expect numbers(with_sections([4, 60])) == runs([(101, 108), (201, 320)])
  expect numbers(with_sections([60, 0, 4])) == runs([(101, 220), (301, 308)])
}

test "a section whose first number is used carries on, so that no address is shared" {
  expect numbers(with_sections([51, 4])) == runs([(101, 210)])
  expect numbers(with_sections([110, 4, 4, 4])) == runs([(101, 336), (401, 408)])

  layout = with_sections([60, 4, 4])
  expect numbers(layout) == runs([(101, 228), (301, 308)])
  expect [201, 220, 221, 301].map(number => lot(layout, 0, number).road) == [0, 0, 1, 2]
  expect refusals(with_sections([60, 4, 4], 0)) == all_refused(0, numbers(layout), :no_people)
}
