import ./land { Cell }
import ./network { Limits }
import /tests/model { at }

// Lists the x of each village that gets a try, if they're all refused for one reason. The map is
// too narrow for a detour.
fn tries_refused_as(reason: Reason) -> List<Int> {
  densities = Map.of_pairs([(91, 9), (99, 8), (101, 7), (109, 6)])
  land = Land.new(120, 1, 1, (column, _) => Cell { density: densities.get(column) else 0 })
  network = Network.new(land, Limits {}, at(0, 0), 20)
  var countryside = Countryside.new(land, Options { block_size: 10 }), tried = List<Int>()
  while countryside.next_road(network) is some(road) {
    tried.push(road.village.x)
    countryside.note_refusal(reason)
  }

  tried
}

test "once the ground has stopped a village's last try, the others in its plot get none" {
  expect tries_refused_as(each(Reason.too_steep, :too_much_water)) == [91, 91, 101, 101]
  expect tries_refused_as(each(Reason.sharp_angle, :blocked, :too_short, :already_linked))
    == [91, 91, 99, 99, 101, 101, 109, 109]
}
