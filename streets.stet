// Grows a street network outward from a starting point, to suit the land, and finds the blocks
// between its roads. A second step lays out house lots along them, with street addresses.

pub module

// Every index, sum and contract in the package has to be proved.
must only panic explicitly

import random { Rng }
import ./src/blocks
import ./src/chains
import ./src/drawing
import ./src/geometry
import ./src/growth
import ./src/land as ground
import ./src/layout
import ./src/lots
import ./src/network
import ./src/options as choices
import ./src/proposals
import ./src/reason
import ./src/rules
import ./src/style
import ./src/vector

// What goes in.
pub type Point = geometry.Point
pub type Land = ground.Land
pub type Cell = ground.Cell
pub type Ground = ground.Ground
pub type Options = choices.Options
pub type Limits = network.Limits
pub type Style = style.Style
pub type LotOptions = choices.LotOptions

// The ranges of the numbers in those.
pub type Coordinate = geometry.Coordinate
pub type Density = ground.Density
pub type Grade = ground.Grade
pub type SignedGrade = ground.SignedGrade
pub type Length = ground.Length
pub type BlockSize = choices.BlockSize
pub type Count = choices.Count
pub type Degrees = style.Degrees
pub type Frontage = choices.Frontage
pub type Depth = choices.Depth
pub type Setback = choices.Setback

// What comes out.
pub type Town = growth.Town
pub type Road = network.Road
pub type Kind = network.Kind
pub type Block = blocks.Block
pub type Proposal = proposals.Proposal
pub type Accepted = proposals.Accepted
pub type Adjustment = proposals.Adjustment
pub type Rejected = proposals.Rejected
pub type Reason = reason.Reason
pub type Layout = layout.Layout
pub type Street = chains.Street
pub type Lot = lots.Lot
pub type Refused = layout.Refused
pub type SiteReason = reason.SiteReason

// What can go wrong.
pub type LandError = ground.LandError
pub type StartError = network.StartError
pub type TownError = drawing.TownError

// Grows roads from a starting point until there's nowhere left for them to go. The same arguments
// always give the same town.
pub fn grow(land: Land, start: Point, edit rng: Rng, options: Options = Options {}) -> Town
    fails StartError {
  claim terminates
  claim never panics except [vector.strayed_from_the_map, blocks.blocks_are_miscounted]
  claim fails == not land.is_dry(start)
  claim if succeeds {
    result.junctions.first() == start
      and rules.are_distinct(result.junctions)
      and rules.are_on_dry_land(result.junctions, land)
      and rules.meet_only_at_junctions(result.roads, result.junctions)
      and rules.are_connected(result.roads, result.junctions.size)
      and rules.are_within_limits(result.roads, result.junctions, land, options.limits)
      and rules.only_bridges_change_banks(result.roads, result.junctions, land)
      and rules.is_within_size(result.junctions, options.max_junctions)
  }

  claim if succeeds {
    blocks.are_bounded_by_roads(result.blocks, result.roads, result.junctions)
      and blocks.share_no_side(result.blocks)
      and result.blocks.size == result.roads.size - result.junctions.size + 1
  }

  claim if succeeds {
    growth.lists_every_proposal(result.accepted, result.rejected)
      and result.accepted.size + result.rejected.size >= 4
      and result.accepted.size <= result.roads.size <= 2 * result.accepted.size
  }

  growth.grow(land, start, edit rng, options)
}

// Joins a town's roads into streets, and lays out numbered house lots along them. The town may be
// grown or drawn by hand.
pub fn lay_out(land: Land, town: Town, options: LotOptions = LotOptions {}) -> Layout
    fails TownError {
  claim terminates
  claim never panics
  claim succeeds == drawing.is_well_drawn(town, land)
  claim if succeeds {
    chains.have_each_road_once(result.streets, town.roads)
      and lots.keep_clear(result.lots, land, layout.lines_of(town), options.max_grade)
      and layout.are_in_order(result.lots)
      and result.lists_every_site(town, options)
  }

  layout.lay_out(land, town, options)
}
