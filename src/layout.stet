// Lays out a town's streets and lots.

import ./chains { Street, find_streets, have_each_road_once }
import ./drawing { TownError, check_town, is_well_drawn }
import ./geometry { Segment, max_side }
import ./growth { Town }
import ./index { BucketSize }
import ./land { Land }
import ./locator { blocks_at }
import ./lots { Lot, Lots, keep_clear }
import ./network { Road }
import ./options { LotOptions }
import ./reason { SiteReason }
import ./rules
import ./shapes { middle_of }
import ./sites { Site, count_roads, has_number, have_rising_numbers, sites_along, times_used }

// A site that didn't become a lot, and what stopped it at its full depth.
pub data Refused { street: Size, number: Int, reason: SiteReason }

// Lots and refused sites are listed street by street, in the order of their numbers.
pub type Layout {
  pub readonly streets: List<Street>,
  pub readonly lots: List<Lot>,
  pub readonly refused: List<Refused>,
}
  claim are_in_order(@lots)

pub Layout is Equal

// Returns the lot at an address, or none if there isn't one.
pub fn Layout.lot_at(self, street: Int, number: Int) -> Lot? {
  claim result == @lots.first_where(lot => lot.street == street and lot.number == number)

  at = @lots.partition_point(lot => (Int(lot.street), lot.number) < (street, number))
  lot = try @lots.get(at)
  if lot.street == street and lot.number == number { lot } else { none }
}

pub fn lay_out(land: Land, town: Town, options: LotOptions) -> Layout fails TownError {
  claim terminates
  claim never panics
  claim succeeds == is_well_drawn(town, land)
  claim if succeeds {
    have_each_road_once(result.streets, town.roads)
      and keep_clear(result.lots, land, lines_of(town), options.max_grade)
      and result.lists_every_site(town, options)
  }

  check_town(town, land)

  streets = find_streets(town.junctions, town.roads)
  road_counts = count_roads(town.roads, town.junctions.size)
  var lots = Lots.new(land, options, segments_of(town), bucket_size(options))
  var refused = List<Refused>()
  for id, street in streets {
    // The sites of the streets so far are listed once each, and nothing else is.
    invariant every other: Int {
      every number: Int {
        times_listed(other, number, lots.items, refused)
          == Int(other < id and has_site(other, number, streets, town, options))
      }
    }

    sites = sites_along(street, town.junctions, town.roads, road_counts, options)
    try_sites(id, sites, edit lots, edit refused)
  }

  Layout { streets, lots: with_blocks(lots.into_list(), town, options), refused }
}

fn segments_of(town: Town) -> List<Segment> {
  proved require rules.link_two_junctions(town.roads, town.junctions.size)
  claim never panics
  claim result == lines_of(town)

  var segments = List<Segment>()
  for Road { from, to, .. } in town.roads {
    segments.push(Segment { a: town.junctions[from], b: town.junctions[to] })
  }

  segments
}

// Makes a lot of each site along a street, or else says why not.
fn try_sites(street: Size, sites: [Site], edit lots: Lots, edit refused: List<Refused>) {
  proved require sites.is_empty() or lots.options.setback_fits_a_map()
  proved require have_rising_numbers(sites)
  proved require are_in_order(lots.items), every lot in lots.items { lot.street < street }
  claim lots.have_same_setting(old lots)
  claim are_in_order(lots.items) and every lot in lots.items { lot.street <= street }
  claim every other: Int {
    every number: Int {
      times_listed(other, number, lots.items, refused)
        == times_listed(other, number, old lots.items, old refused)
          + if other == street { times_used(number, sites) } else { 0 }
    }
  }

  for i, site in sites {
    invariant every lot in lots.items {
      lot.street < street or (lot.street == street and i > 0 and lot.number <= sites[i - 1].number)
    }

    invariant every other: Int {
      every number: Int {
        times_listed(other, number, lots.items, refused)
          == times_listed(other, number, old lots.items, old refused)
            + if other == street { times_used(number, sites[..i]) } else { 0 }
      }
    }

    try_site(street, site, edit lots, edit refused)
  }
}

fn try_site(street: Size, site: Site, edit lots: Lots, edit refused: List<Refused>) {
  spec depth = (old lots).options.depth

  proved require lots.options.setback_fits_a_map()
  claim (lots.add_one_to(old lots, street, site.number) and refused == old refused)
    or (identical(lots, old lots)
      and refused.last() is some(Refused { reason, .. })
      and refused == old refused + [Refused { street, number: site.number, reason }]
      and lots.stand_against(site, depth, reason)
      and any second: SiteReason { lots.stand_against(site, depth / 2, second) })

  lots.add(street, site, lots.options.depth) catch reason {
    lots.add(street, site, lots.options.depth / 2) catch _ {
      refused.push(Refused { street, number: site.number, reason })
    }
  }
}

// No road comes within 1 of a lot, so its middle is in the same block as the rest of it.
fn with_blocks(take lots: List<Lot>, town: Town, options: LotOptions) -> List<Lot> {
  proved require every block in town.blocks { block.has_corners_below(town.junctions.size) }
  claim result.size == old lots.size
    and every i, lot in result { lot == Lot { ..(old lots)[i], block: lot.block } }

  middles = lots.map(lot => middle_of(lot.corners))
  for i, block in blocks_at(middles, town.junctions, town.blocks, bucket_size(options)) {
    lots[i].block = block
  }

  lots
}

// A site and the gap around it are about this wide, so a search only looks in a few buckets.
fn bucket_size(options: LotOptions) -> BucketSize {
  2 * min(max(max(options.frontage, options.depth), options.setback), max_side)
}

// Says that addresses only go up, so that no two lots share one.
pub spec fn are_in_order(lots: [Lot]) -> Bool {
  every j in 0..lots.size {
    every i in 0..j {
      lots[i].street < lots[j].street
        or (lots[i].street == lots[j].street and lots[i].number < lots[j].number)
    }
  }
}

// Says that each site is either a lot or refused, once, and that no other address is listed.
pub spec fn Layout.lists_every_site(self, town: Town, options: LotOptions) -> Bool {
  every street: Int {
    every number: Int {
      times_listed(street, number, @lots, @refused)
        == Int(has_site(street, number, @streets, town, options))
    }
  }
}

spec fn has_site(
  street: Int,
  number: Int,
  streets: [Street],
  town: Town,
  options: LotOptions,
) -> Bool {
  0 <= street < streets.size
    and has_number(streets[street], number, town.junctions, town.roads, options)
}

spec fn times_listed(street: Int, number: Int, lots: [Lot], refused: [Refused]) -> Int {
  lots.count(lot => lot.street == street and lot.number == number)
    + refused.count(site => site.street == street and site.number == number)
}

pub spec fn lines_of(town: Town) -> [Segment] {
  require rules.link_two_junctions(town.roads, town.junctions.size)

  town.roads.map(road => rules.line_of(road, town.junctions))
}
