// Defines which numbers a street's sites have, for the claims.

part of sites

// Says that a street has a site with this number.
pub spec fn has_number(
  street: Street,
  number: Int,
  junctions: [Point],
  roads: [Road],
  options: LotOptions,
) -> Bool {
  if options.by_the_hundred {
    is_used_by_hundreds(number, street, street.roads.size, junctions, roads, options)
  } else {
    1 <= number <= count_sites(street, junctions, roads, options)
  }
}

// Says that one of a street's first n roads has this number. Each has a run, one for each site.
spec fn is_used_by_hundreds(
  number: Int,
  street: Street,
  n: Int,
  junctions: [Point],
  roads: [Road],
  options: LotOptions,
) -> Bool {
  claim if result {
    100 < number <= last_by_hundreds(street, n, junctions, roads, options)
  }

  if not (1 <= n <= street.roads.size) { return false }

  last = last_by_hundreds(street, n, junctions, roads, options)
  last - sites_on(street.roads[n - 1], junctions, roads, options) < number <= last
    or is_used_by_hundreds(number, street, n - 1, junctions, roads, options)
}

// Returns where the numbers have got to after a street's first n roads. A road's run comes after
// its section's hundred, and after the road before it.
spec fn last_by_hundreds(
  street: Street,
  n: Int,
  junctions: [Point],
  roads: [Road],
  options: LotOptions,
) -> Int {
  claim if 1 <= n <= street.roads.size { result >= 100 * sections_in(street, n, roads) }

  if not (1 <= n <= street.roads.size) { return 0 }

  before = last_by_hundreds(street, n - 1, junctions, roads, options)
  max(before, 100 * sections_in(street, n, roads))
    + sites_on(street.roads[n - 1], junctions, roads, options)
}

// Counts the sections that begin on a street's first n roads.
spec fn sections_in(street: Street, n: Int, roads: [Road]) -> Int {
  claim result >= Int(n >= 1)

  if n <= 0 { return 0 }
  if n == 1 { return 1 }

  is_cut = street.junctions.get(n - 1) is some(junction) and roads_at(junction, roads) >= 3
  sections_in(street, n - 1, roads) + Int(is_cut)
}

spec fn roads_at(junction: Int, roads: [Road]) -> Int {
  roads.count(road => road.from == junction or road.to == junction)
}

pub spec fn are_road_counts(counts: [Int], roads: [Road]) -> Bool {
  every junction, count in counts { count == roads_at(junction, roads) }
}

pub spec fn times_used(number: Int, sites: [Site]) -> Int {
  sites.count(site => site.number == number)
}

pub spec fn have_rising_numbers(sites: [Site]) -> Bool {
  every j in 0..sites.size {
    every i in 0..j { sites[i].number < sites[j].number }
  }
}
