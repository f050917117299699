import ./network { Limits }
import /tests/maps { drawn }
import /tests/model { at }

// Proposes a main road from (5, 15) to (35, 15), and returns where it ended and how.
fn eastward(rows: [Str], longest_bridge: Int = 0, kind: Kind = :main) -> (Point, List<Adjustment>) {
  land = drawn(rows)
  var network = Network.new(land, Limits { longest_bridge }, at(5, 15), 30)
  accepted = fit(edit network, Proposal { from: 0, toward: at(35, 15), kind }, 12.0)
  (network.junctions[accepted.to], accepted.adjustments)
}

test "a stretch over good ground is built as it was proposed" {
  expect eastward(["....", "....", "...."]) == (at(35, 15), [])
}

test "a stretch bends around a cliff or a pond" {
  expect eastward(["....", each("...^", "...~"), "...."]) == (at(34, 23), [:bent])
}

test "a stretch turns to cross a hillside that it can't climb" {
  land = drawn(["////", "////", "////", "////", "////"])
  var network = Network.new(land, Limits { max_grade: 36 }, at(5, 15), 30)
  accepted = fit(edit network, Proposal { from: 0, toward: at(35, 15), kind: :main }, 12.0)
  expect network.junctions[accepted.to] == at(26, 36)
}

test "a stretch is shortened at the map's edge, or where it can't bend" {
  expect eastward(["...", "...", "..."]) == (at(28, 15), [:shortened])
  expect eastward(["^^^^", "...^", "^^^^"]) == (at(28, 15), [:shortened])
}

test "a main road is lengthened to bridge a river, if the bridge is short enough" {
  river = ".~~~~~.."
  expect eastward([river, river, river], 50) == (at(60, 15), [:bridged])
  expect eastward([river, river, river], 49) fails Rejected { reason: :too_much_water, .. }
  expect eastward([river, river, river], 50, :side) fails Rejected { reason: :too_much_water, .. }
}

test "a bridge swings to where the river is narrower" {
  expect eastward([".~~~~~~~", ".~~~~~~~", ".~~~~...", ".~~~~..."], 45)
    == (at(53, 28), [:bent, :bridged])
}

test "a stretch that would slip through a diagonal stream bends, and bridges it" {
  land = drawn([".~.", "~..", "..."])
  var network = Network.new(land, Limits {}, at(5, 5), 30)
  side_street = Proposal { from: 0, toward: at(20, 20), kind: :side }
  expect fit(edit network, side_street, 8.0) fails Rejected { reason: :too_much_water, .. }
  expect fit(edit network, Proposal { ..side_street, kind: :main }, 8.0).adjustments
    == [:bent, :bridged]
}

test "a stretch that nothing helps fails for its first reason" {
  expect eastward(["~~~~", ".^..", "~~~~"]) fails Rejected { reason: :too_steep, .. }
  expect eastward([".", ".", "."]) fails Rejected { reason: :off_map, .. }
}

test "a stretch that meets a road is snapped, and isn't built twice" {
  land = drawn(["....", "....", "....", "...."])
  var network = Network.new(land, Limits {}, at(0, 0), 30)
  _ = network.build(0, :open(at(39, 0)), :main)
  corner = network.build(0, :open(at(25, 30)), :main)
  proposal = Proposal { from: corner, toward: at(25, 5), kind: :side }
  expect fit(edit network, proposal, 12.0) == Accepted { proposal, to: 3, adjustments: [:snapped] }
  expect network.junctions[3] == at(25, 0)
  expect fit(edit network, proposal, 12.0) fails Rejected { reason: :already_linked, .. }
}

test "a shortened stretch says that it's a bridge, whether or not it snaps" {
  rows = [".~.", ".~.", ".~.", ".~."]
  expect eastward(rows, 20) == (at(28, 15), [:shortened, :bridged])

  land = drawn(rows)
  var network = Network.new(land, Limits { longest_bridge: 20 }, at(5, 15), 30)
  corner = network.build(0, :open(at(5, 39)), :main)
  to = network.build(corner, :open(at(24, 23)), :main)
  proposal = Proposal { from: 0, toward: at(35, 15), kind: :main }
  expect fit(edit network, proposal, 12.0)
    == Accepted { proposal, to, adjustments: [:shortened, :snapped, :bridged] }
}
