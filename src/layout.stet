// Lays out a town's streets and lots.

import ./chains { Street, find_streets }
import ./drawing { TownError, check_town }
import ./geometry { Segment, max_side }
import ./growth { Town }
import ./index { BucketSize }
import ./land { Land }
import ./locator { blocks_at }
import ./lots { Lot, Lots }
import ./options { LotOptions }
import ./reason { SiteReason }
import ./shapes { middle_of }
import ./sites { Site, sites_along }

// A site that didn't become a lot, and what stopped it at its full depth.
pub data Refused { street: Size, number: Int, reason: SiteReason }

// Lots and refused sites are listed street by street, in the order of their numbers.
pub type Layout {
  pub readonly streets: List<Street>,
  pub readonly lots: List<Lot>,
  pub readonly refused: List<Refused>,
}

pub Layout is Equal

// Returns the lot at an address, or none if there isn't one.
pub fn Layout.lot_at(self, street: Int, number: Int) -> Lot? {
  at = @lots.partition_point(lot => (Int(lot.street), lot.number) < (street, number))
  lot = try @lots.get(at)
  if lot.street == street and lot.number == number { lot } else { none }
}

pub fn lay_out(land: Land, town: Town, options: LotOptions) -> Layout fails TownError {
  check_town(town, land)

  streets = find_streets(town.junctions, town.roads)
  roads =
    town.roads.map(road => Segment { a: town.junctions[road.from], b: town.junctions[road.to] })
  var lots = Lots.new(land, options, roads, bucket_size(options)), refused = List<Refused>()
  for id, street in streets {
    for i, site in sites_along(street, town.junctions, town.roads, options) {
      try_site(edit lots, id, i + 1, site) catch reason {
        refused.push(Refused { street: id, number: i + 1, reason })
      }
    }
  }

  Layout { streets, lots: with_blocks(lots.into_list(), town, options), refused }
}

// No road comes within 1 of a lot, so its middle is in the same block as the rest of it.
fn with_blocks(take lots: List<Lot>, town: Town, options: LotOptions) -> List<Lot> {
  middles = lots.map(lot => middle_of(lot.corners))
  for i, block in blocks_at(middles, town.junctions, town.blocks, bucket_size(options)) {
    lots[i].block = block
  }

  lots
}

fn try_site(edit lots: Lots, street: Size, number: Int, site: Site) fails SiteReason {
  depth = lots.options.depth
  lots.add(street, number, site, depth) catch first {
    lots.add(street, number, site, depth / 2) catch _ { fail first }
  }
}

// A site and the gap around it are about this wide, so a search only looks in a few buckets.
fn bucket_size(options: LotOptions) -> BucketSize {
  2 * min(max(max(options.frontage, options.depth), options.setback), max_side)
}
