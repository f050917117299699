// Slow, plain versions of the rules for streets and lots, written from the ticket's words. Like
// model.tests, they call none of the package's code.

import /src/chains { Street }
import /src/geometry { Point }
import /src/network { Road }

fn far_end(road: Road, junction: Size) -> Size {
  if road.from == junction { road.to } else { road.from }
}

// Returns the square of the cosine of the turn from one road to another, as a fraction, or none if
// they can't be joined at this junction.
fn straightness(junctions: [Point], at: Size, a: Road, b: Road) -> (i128, i128)? {
  if a.kind != b.kind or not [a, b].all(road => road.from == at or road.to == at) { return none }

  (p, q, r) = (junctions[far_end(a, at)], junctions[at], junctions[far_end(b, at)])
  (ux, uy, vx, vy) = (q.x - p.x, q.y - p.y, r.x - q.x, r.y - q.y)
  dot = i128(ux * vx + uy * vy)
  lengths = i128(ux * ux + uy * uy) * (vx * vx + vy * vy)
  if dot > 0 and 2 * dot * dot >= lengths { (dot * dot, lengths) } else { none }
}

// Gives the road that each road joins at each junction, by (junction, road).
fn partners(junctions: [Point], roads: [Road]) -> Map<(Size, Size), Size> {
  var joined = Map<(Size, Size), Size>()
  for at in 0..junctions.size {
    free = List.filled_by(roads.size, i => i).filter(i => roads[i].from == at or roads[i].to == at)
    for _ in free {
      var best: (Size, Size)? = none, most = (i128(0), i128(1))
      for i in free {
        for j in free {
          if i >= j or joined.has((at, i)) or joined.has((at, j)) { continue }
          (top, bottom) = straightness(junctions, at, roads[i], roads[j]) else continue
          if top * most.1 > most.0 * bottom { (best, most) = ((i, j), (top, bottom)) }
        }
      }

      (i, j) = best else break
      joined[(at, i)] = j
      joined[(at, j)] = i
    }
  }

  joined
}

pub fn streets_of(junctions: [Point], roads: [Road]) -> List<Street> {
  joined = partners(junctions, roads)
  var streets = List<Street>()
  for earliest, Road { from, to, .. } in roads {
    if streets.any(street => street.roads.has(earliest)) { continue }

    var chain: List<Size> = [earliest], stops: List<Size> = [from, to]
    while joined.get((stops[chain.size], chain[chain.size - 1])) is some(next)
        and next != earliest {
      stops.push(far_end(roads[next], stops[chain.size]))
      chain.push(next)
    }

    while joined.get((stops[0], chain[0])) is some(before) and not chain.has(before) {
      stops.insert(0, far_end(roads[before], stops[0]))
      chain.insert(0, before)
    }

    streets.push(Street { roads: chain, junctions: stops })
  }

  streets
}
