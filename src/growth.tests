import random
import ./land { Ground }
import ./network { Limits }
import ./proposals { Adjustment }
import ./reason { Reason }
import ./snap
import /tests/maps { land_of, random_terrain }
import /tests/model { Terrain, at }
import /tests/referee { CountryRoad, Scene }

// What the ground and the roads can have against a stretch.
const obstacle_reasons: List<Reason> = [
  :off_map,
  :too_steep,
  :too_much_water,
  :blocked,
  :too_short,
  :already_linked,
  :sharp_angle,
]

// Grows a town, and then grows it again a proposal at a time, so that the referee can judge each
// entry in its lists against the roads that were there at the time.
fn judged_town(
  terrain: Terrain,
  densities: [Int],
  start: Point,
  options: Options,
  seed: Int,
) -> Town {
  land = land_of(terrain, i => densities[i])
  var rng = random.new(seed)
  town = grow(land, start, edit rng, options)

  rng = random.new(seed)
  planner = Planner.new(land, options)
  var network = Network.new(land, options.limits, start, 2 * options.block_size)
  var buds = Buds.new(start, options), countryside = Countryside.new(land, options)
  var scene = Scene { terrain, densities, options, junctions: [start], roads: [] }
  var accepted = List<Accepted>(), rejected = List<Rejected>()
  var country_road: CountryRoad? = none, is_stretch_due = false
  loop {
    expect not (is_stretch_due and buds.is_empty())
    is_full = scene.junctions.size == options.max_junctions
    if buds.is_empty() and not is_full and countryside.next_road(network) is some(road) {
      way = [network.junctions[road.origin]]
      country_road = CountryRoad { village: road.village, way, detour_stretches: road.stops.size }
      buds.add_country_road(road, network)
    }

    bud = buds.pop() else break
    if bud.is_bound_for_village() {
      expect country_road is some(road) and not road.is_going_nowhere()
      is_stretch_due = false
    }

    Plan { proposal, objection } = planner.plan(bud, network, edit rng)
    end = snap.find_end(network, proposal.from, proposal.toward, options.reach())
    expect (objection == :town_full) == is_full
    stretch = {
      if objection is some(reason) { fail Rejected.untried(proposal, reason) }
      fit.fit(edit network, proposal, options.reach())
    } catch entry {
      expect scene.is_true(entry.reason, proposal, end)
      expect entry.proposal == proposal and scene.upholds(entry)
      if objection is none {
        expect entry.first_end == network.point_of(end)
        expect (entry.split_road is not none) == (end is :road(_, _))
      }

      if bud.role is :country_road(_) { countryside.note_refusal(entry.reason) }
      rejected.push(entry)
      continue
    }

    stop = network.junctions[stretch.to]
    expect scene.adjustment_fault(stretch, stop, network.roads.size - scene.roads.size) is none

    // A stretch only leaves the way of its first try if something stood in that way.
    if stop != network.point_of(end) {
      expect obstacle_reasons.any(reason => scene.is_true(reason, proposal, end))
    }

    (scene.junctions, scene.roads) = (network.junctions, network.roads)
    if bud.is_bound_for_village() and edit country_road is some(road) {
      road.way.push(stop)
      is_stretch_due = scene.goes_on(road)
    }

    buds.sprout(bud, stretch, network, edit rng)
    accepted.push(stretch)
  }

  expect town.accepted == accepted and town.rejected == rejected
  expect town.junctions == scene.junctions and town.roads == scene.roads
  town
}

// Returns none if the start falls in water.
fn judged_town_on_rough_land(seed: Int, cell_size: Int) -> Town? {
  var rng = random.new(seed)
  terrain = random_terrain(edit rng, 10, cell_size, 0.5 * rng.float())
  crowding = rng.float()
  densities = List.filled_by(100, _ => if rng.chance(crowding) { rng.below(200) } else { 0 })
  start = at(rng.below(10 * cell_size), rng.below(10 * cell_size))
  if not terrain.is_dry(start) { return none }

  center = at(rng.below(10 * cell_size), rng.below(10 * cell_size))
  options = Options {
    style: if rng.chance(0.5) { :grid(360.0 * rng.float()) } else { :radial(center) },
    limits: Limits {
      max_grade: rng.below(40),
      longest_bridge: rng.below(4 * cell_size),
      longest_side_bridge: rng.below(2 * cell_size),
    },
    block_size: rng.between(cell_size / 2 + 1, 2 * cell_size),
    main_spacing: rng.between(1, 6),
    min_density: rng.between(1, 30),
    max_junctions: if rng.chance(0.2) { rng.between(1, 60) } else { none },
  }

  judged_town(terrain, densities, start, options, seed)
}

test "every proposal is listed, with its true reason or adjustments" (seed: Int) {
  _ = judged_town_on_rough_land(seed, each(1, 3, 20, 100_000))
}

// A straight edge cuts the map in two, at any angle. The start is on the level side, and there are
// a few villages on either. A level gap through the other side may allow a detour.
test "a country road ends just when eight stretches in a row get it no nearer" (seed: Int) {
  var rng = random.new(seed)
  cell_size = each(1, 20, 10_000)
  (across_x, across_y) = (rng.between(-40, 40), rng.between(-40, 40))
  obstacle = each(Ground.water, :slope(30), :tilt(across_x, across_y))
  gap = rng.below(60)
  grounds = List.filled_by(900, i => {
    is_beyond = (i % 30 - 15) * across_x + (i / 30 - 15) * across_y > 0
    if is_beyond and (i % 30 - gap).abs() > 1 { obstacle } else { Ground.slope(0) }
  })

  var terrain = Terrain { columns: 30, cell_size, grounds }
  villages = List.filled_by(4, _ => rng.below(900))
  for i in villages { terrain.grounds[i] = :slope(0) }

  densities = List.filled_by(900, i => if villages.has(i) { 50 } else { 0 })
  start = terrain.middle_of(15 * 30 + 15)
  options = Options {
    limits: Limits { longest_bridge: rng.below(3 * cell_size) },
    block_size: rng.between(cell_size / 3 + 1, cell_size),
  }

  _ = judged_town(terrain, densities, start, options, seed)
}

// A quick run tries only a few seeds, so this one makes sure that no kind of entry goes unjudged.
test "every reason and every common mix of adjustments comes before the referee" {
  var reasons = Set<Reason>(), mixes = Set<List<Adjustment>>()
  for seed in 0..40 {
    town = judged_town_on_rough_land(seed, if seed % 2 == 0 { 3 } else { 20 }) else continue
    for each in town.rejected { reasons.add(each.reason) }
    for each in town.accepted { mixes.add(each.adjustments) }
  }

  expect reasons == Set.of(Reason.all)

  // A stretch is bent, shortened or neither, and may be snapped and bridged as well. The two mixes
  // with a shortened bridge are rare, so fit.tests has those.
  expect mixes.keys().count(mix => not (mix.has(:shortened) and mix.has(:bridged))) == 3 * 2 * 2 - 2
}
