// Turns a bud into a proposal, by the style and by where people live.

import random { Rng }
import ./buds { Bud }
import ./census { Census }
import ./country_roads { CountryRoad }
import ./land { Land }
import ./network { Network }
import ./options { Options }
import ./proposals { Proposal }
import ./reason { Reason }
import ./steering
import ./vector

// A main road sees people this many blocks ahead, and further by the length of a bridge.
const sight_blocks = 4

pub type Planner { pub readonly options: Options, census: Census }

pub fn Planner.new(land: Land, options: Options) -> Planner {
  sight = sight_blocks * options.block_size + options.limits.longest_bridge
  Planner { options, census: Census.new(land, options.min_density, options.urban_density, sight) }
}

// A proposal, and any objection to it that no adjustment could meet.
pub data Plan { proposal: Proposal, objection: Reason? }

// Says that an objection is true of a bud's proposal. Seeing people and nearby main roads is left
// to `steering`, which has no claims.
pub spec fn Planner.is_objection(
  self,
  reason: Reason,
  bud: Bud,
  proposal: Proposal,
  network: Network,
) -> Bool {
  opaque

  start = network.junctions.get(bud.from) else return false
  length = F64(@options.block_size)
  course = @options.style.align(start, bud.course, length)
  match reason {
    :town_full => @options.max_junctions is some(most) and network.junctions.size >= most
    :no_people if bud.kind() == :side => {
      served = if network.land.has_dry_cell_at(proposal.toward) { proposal.toward } else { start }
      network.land.cell_at(served) is some(cell) and cell.density < @options.min_density
    }
    :no_people => not steering.has_people_ahead(@census, start, course, length)
    :already_served => {
      district = F64(@options.main_spacing) * length
      bud.kind() == :main
        and bud.heading is none
        and steering.has_parallel_main_road(network, start, course, district)
    }
    else => false
  }
}

pub fn Planner.plan(self, bud: Bud, network: Network, edit rng: Rng) -> Plan {
  proved require bud.from < network.junctions.size
  claim never panics except [vector.strayed_from_the_map]
  claim result.proposal.from == bud.from and result.proposal.kind == bud.kind()
  claim if result.objection is some(reason) { @is_objection(reason, bud, result.proposal, network) }
  claim (result.objection == :town_full) == @options.is_full(network.junctions.size)

  plan = match bud.role {
    :side_street => @plan_side_street(bud, network)
    :main_road => @plan_main_road(bud, network, edit rng)
    :country_road(road) => @plan_country_road(bud, road, network, edit rng)
  }

  if @options.is_full(network.junctions.size) {
    Plan { ..plan, objection: :town_full }
  } else {
    plan
  }
}

fn Planner.plan_main_road(self, bud: Bud, network: Network, edit rng: Rng) -> Plan {
  proved require bud.from < network.junctions.size, bud.kind() == :main
  claim if result.objection is some(reason) {
    reason != :town_full and @is_objection(reason, bud, result.proposal, network)
  }

  start = network.junctions[bud.from]
  length = F64(@options.block_size)
  course = @options.style.align(start, bud.course, length)
  last_heading = bud.heading else course

  // On empty ground, a road only crosses a gap. If it swerved toward people off to one side, its
  // course would carry it past them, so they're left for a country road.
  heading: vector.Vector? = if @options.urban_share(network.land, start) > 0.0 {
    steering.steer(@census, start, course, last_heading, length, edit rng)
  } else if steering.has_people_ahead(@census, start, course, length) {
    steering.turn(last_heading, course)
  } else {
    none
  }

  toward = vector.step(start, heading else course, length)

  district = F64(@options.main_spacing) * length
  objection: Reason? = if heading is none {
    :no_people
  } else if bud.heading is none
      and steering.has_parallel_main_road(network, start, course, district) {
    :already_served
  } else {
    none
  }

  Plan { proposal: Proposal { from: bud.from, toward, kind: :main }, objection }
}

fn Planner.plan_country_road(
  self,
  bud: Bud,
  road: CountryRoad,
  network: Network,
  edit rng: Rng,
) -> Plan {
  proved require bud.from < network.junctions.size

  start = network.junctions[bud.from]
  length = F64(@options.block_size)
  heading = bud.heading else bud.course
  toward = road.stops.first()
    else steering.approach(network.land, start, road.village, heading, length, edit rng)
  Plan { proposal: Proposal { from: bud.from, toward, kind: :main }, objection: none }
}

fn Planner.plan_side_street(self, bud: Bud, network: Network) -> Plan {
  proved require bud.from < network.junctions.size, bud.kind() == :side
  claim if result.objection is some(reason) {
    reason != :town_full and @is_objection(reason, bud, result.proposal, network)
  }

  start = network.junctions[bud.from]
  length = F64(@options.block_size)
  course = @options.style.align(start, bud.course, length)
  toward = vector.step(start, course, length)

  // A street that points into water or off the map may yet be adjusted to serve its own bank.
  served = if network.land.is_dry(toward) { toward } else { start }
  objection: Reason? = if @options.urban_share(network.land, served) > 0.0 {
    none
  } else {
    :no_people
  }

  Plan { proposal: Proposal { from: bud.from, toward, kind: :side }, objection }
}
