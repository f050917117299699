// Grows a town in a made-up valley, lays out its lots, and prints it as an SVG picture. Its
// arguments are a style, which is grid or radial, and a seed.

import markup
import random
import streets { Cell, Land, Layout, Options, Point, Reason, SiteReason, Style, Town }

// Lengths are in meters.
const cell_size = 25
const columns = 200
const rows = 140
const town_center: Point = Point { x: 2100, y: 1600 }

fn main() -> u8 {
  (style, seed) = read_arguments() else {
    Log.line("usage: demo grid|radial SEED")
    return 2
  }

  land = Land.new(columns, rows, cell_size, valley)
  var rng = random.new(seed)
  town = streets.grow(land, town_center, edit rng, Options { style })
  layout = streets.lay_out(land, town)

  Console.print(picture(land, town, layout).xml())
  Log.line("{town.junctions.size} junctions, {town.roads.size} roads and {town.blocks.size} blocks")
  for reason in Reason.all {
    count = town.rejected.count(each => each.reason == reason)
    if count > 0 { Log.line("{count} rejected as {reason}") }
  }

  Log.line("{layout.streets.size} streets and {layout.lots.size} lots")
  for reason in SiteReason.all {
    count = layout.refused.count(each => each.reason == reason)
    if count > 0 { Log.line("{count} sites refused as {reason}") }
  }

  0
}

fn read_arguments() -> (Style, Int)? {
  [name, seed] = Env.args() else return none
  style: Style = match name {
    "grid" => :grid(12.0)
    "radial" => :radial(town_center)
    else => return none
  }

  (style, try seed.to_int())
}

// A town on a river, with a hill to one side and two villages.
fn valley(column: Int, row: Int) -> Cell {
  (x, y) = (F64(column * cell_size), F64(row * cell_size))
  river = 2750.0 + 260.0 * (y / 520.0).sin()
  if (x - river).abs() < 55.0 + y / 70.0 { return Cell { ground: :water } }

  people = 110.0 * mound(x - 2250.0, y - 1650.0, 800.0)
    + 45.0 * mound(x - 4450.0, y - 650.0, 230.0)
    + 40.0 * mound(x - 520.0, y - 2950.0, 220.0)

  // The rise in centimeters over one meter is a percent.
  rise_x = 100.0 * (height(x + 1.0, y) - height(x, y))
  rise_y = 100.0 * (height(x, y + 1.0) - height(x, y))
  Cell { density: whole(max(people - 3.0, 0.0)), ground: :tilt(whole(rise_x), whole(rise_y)) }
}

fn height(x: F64, y: F64) -> F64 { 130.0 * mound(x - 1250.0, y - 900.0, 330.0) }

fn mound(dx: F64, dy: F64, radius: F64) -> F64 { (-(dx * dx + dy * dy) / (radius * radius)).exp() }

fn whole(x: F64) -> Int {
  x.round().to_int() else panic("the valley's numbers are finite")
}

fn picture(land: Land, town: Town, layout: Layout) -> Html {
  var shapes = List<Html>()
  for block in town.blocks {
    outline = ([block.outline] + block.holes).map(corners => path(town, corners) + "Z").join("")
    color = if block.area < 30_000.0 { "#e3cfb4" } else { "#cfe0b4" }
    shapes.push("<path d='{outline}' fill='{color}' fill-rule='evenodd'/>")
  }

  for y in 0..land.height by cell_size {
    for x in 0..land.width by cell_size {
      color = match land.cell_at(Point { x, y })?.ground {
        some(:water) => "#9cc5e0"
        some(:tilt(a, b)) if a * a + b * b > 12 * 12 => "#c4c7a5"
        else => continue
      }

      shapes.push("<rect x='{x}' y='{y}' width='{cell_size}' height='{cell_size}' fill='{color}'/>")
    }
  }

  for lot in layout.lots {
    corners = lot.corners.map(corner => "{corner.x},{corner.y}").join(" ")
    shapes.push("<polygon points='{corners}' fill='#c98f66'/>")
  }

  for road in town.roads.sorted_by(road => road.kind == :main) {
    color = if road.is_bridge() {
      "#b3392b"
    } else if road.kind == :main {
      "#3d3833"
    } else {
      "#857b70"
    }

    // Any wider, and a main road would cover the front of its lots.
    width = if road.kind == :main { 10 } else { 5 }
    shapes.push(
      "<path d='{path(town, [road.from, road.to])}' stroke='{color}' stroke-width='{width}'/>"
    )
  }

  """
    <svg xmlns='http://www.w3.org/2000/svg' viewBox='0 0 {land.width} {land.height}'
      stroke-linecap='round' shape-rendering='geometricPrecision'>
    <rect width='100%' height='100%' fill='#eef0dc'/>{shapes}</svg>
    """
}

fn path(town: Town, junctions: [Size]) -> Text {
  "M" + junctions.map(id => "{town.junctions[id].x} {town.junctions[id].y}").join("L")
}
