// Turns a bud into a proposal, by the style and by where people live.

import random { Rng }
import ./buds { Bud }
import ./census { Census }
import ./fit { Proposal }
import ./network { Network }
import ./options { Options }
import ./reason { Reason }
import ./steering
import ./vector

pub data Planner { options: Options, census: Census }

// A proposal, and any objection to it that no adjustment could meet.
pub data Plan { proposal: Proposal, objection: Reason? }

pub fn Planner.plan(self, bud: Bud, network: Network, edit rng: Rng) -> Plan {
  plan = match bud.kind {
    :main => @plan_main_road(bud, network, edit rng)
    :side => @plan_side_street(bud, network)
  }

  is_full = @options.max_junctions is some(most) and network.junctions.size >= most
  if is_full { Plan { ..plan, objection: :town_full } } else { plan }
}

fn Planner.plan_main_road(self, bud: Bud, network: Network, edit rng: Rng) -> Plan {
  start = network.junctions[bud.from]
  length = F64(@options.block_size)
  is_in_town = @options.urban_share(network.land, start) > 0.0
  course = if is_in_town { @options.style.align(start, bud.course, length) } else { bud.course }
  heading = steering.steer(@census, start, course, bud.heading else course, length, edit rng)
  toward = vector.step(start, heading else course, length)

  district = F64(@options.main_spacing) * length
  objection: Reason? = if heading is none {
    :no_people
  } else if bud.heading is none and steering.is_served(network, start, course, district) {
    :already_served
  } else {
    none
  }

  Plan { proposal: Proposal { from: bud.from, toward, kind: :main }, objection }
}

fn Planner.plan_side_street(self, bud: Bud, network: Network) -> Plan {
  start = network.junctions[bud.from]
  length = F64(@options.block_size)
  course = @options.style.align(start, bud.course, length)
  toward = vector.step(start, course, length)

  // A street that points into water or off the map may yet be adjusted to serve its own bank.
  served = if network.land.is_dry(toward) { toward } else { start }
  objection: Reason? = if @options.urban_share(network.land, served) > 0.0 {
    none
  } else {
    :no_people
  }

  Plan { proposal: Proposal { from: bud.from, toward, kind: :side }, objection }
}
