// How much cloud lies between each point and a distant light.
//
// Marching towards the light from every step of every pixel would be slow. Instead the light's own
// rays are marched once, side by side, and what they've passed through is kept in a grid.
import parallel
import shading { Vec3, mix, vec3 }
import ./bounds { Bounds }
import ./bundle { Bundle, Mask, Row, at_least, lanes, whole }
import ./model { Model, Scratch }
import ./occupancy { Occupancy }
import ./queue { Queue }
import ./ray { Axes, Bearing, Ray }

// The nodes are in lines that lead towards the light.
type Lattice {
  axes: Axes,  // forward is towards the light
  low: Vec3,   // the first node, measured along the axes
  spacing: F32,
  columns: Size,
  rows: Size,
  layers: Size,
}

// A line's depth only changes inside the cloud, so just the bundles of nodes there are kept. From
// its top, a Line says where those are among the map's bundles, which of the line's is the first,
// and how many more there are.
type Line = u32

const field_bits = 6

// This keeps each part of a Line within its bits, for a box of any shape.
pub type Resolution = Int where 1 <= it <= 200

pub type ShadowMap {
  lattice: Lattice,
  lines: List<Line>,  // by row, and then column
  depths: List<F32>,
}

// One row of lines. Its first bundle is all zeros, for those that meet no cloud.
type Sheet { lines: List<Line>, depths: List<F32> }

// `resolution` is the number of nodes along a length of 1, in local coordinates.
pub fn ShadowMap.cast(
  model: Model,
  occupancy: Occupancy,
  light: Bearing,
  resolution: Resolution,
) -> ShadowMap {
  lattice = Lattice.around(model.bounds.local(), light.axes(), resolution)
  sheets = parallel.filled_by(lattice.rows, row => lattice.cast_row(model, occupancy, row))

  var starts: List<Int> = [0], lines = List<Line>()
  for row, sheet in sheets {
    shift = u32(starts[row] / lanes) << (2 * field_bits)
    for line in sheet.lines { lines.push(line + shift) }
    starts.push(starts[row] + sheet.depths.size)
  }

  // A lookup may reach past the last row, though it makes no use of what it finds.
  lines.grow_to(lines.size + lattice.columns + 1, 0)

  var depths = List.filled(starts[lattice.rows], F32(0))
  parallel.parts(edit depths, starts, (row, edit part) => part.copy_from(sheets[row].depths))
  ShadowMap { lattice, lines, depths }
}

fn Lattice.around(box: Bounds, axes: Axes, resolution: Resolution) -> Lattice {
  var extent = Bounds.around(axes.measure(box.center()), Vec3.zero())
  for corner in box.corners() {
    extent = extent.union(Bounds.around(axes.measure(corner), Vec3.zero()))
  }

  // A spare node on each side means that every point of the box has eight around it.
  spacing = 1 / F32(resolution)
  low = extent.low - vec3(spacing, spacing, spacing)
  nodes = extent.size() / spacing + 4
  Lattice { axes, low, spacing, columns: Size(nodes.x), rows: Size(nodes.y), layers: Size(nodes.z) }
}

// Sets each node to the depth of the cloud beyond it.
simd fn Lattice.cast_row(self, model: Model, occupancy: Occupancy, row: Size) -> Sheet {
  box = model.bounds.local()

  // The last node is beyond the box.
  bundle_count = @layers / lanes + 1
  var sheet = Sheet { lines: [], depths: List.filled(lanes, F32(0)) }
  var queue = Queue.new(bundle_count)
  var scratch = Scratch.new()
  var chosen = List.filled(bundle_count, Mask(0))
  var densities = List.filled(bundle_count * lanes, F32(0))
  for column in 0..@columns {
    origin = @axes.combine(@low + vec3(F32(column), F32(row), 0) * @spacing)
    ray = Ray { origin, direction: @axes.forward }
    (enter, leave) = ray.span_in(box) else {
      sheet.lines.push(0)
      continue
    }

    // The density between one node and the next is taken at their midpoint.
    (first, end) = ((enter / @spacing).round(), (leave / @spacing).round())
    (first_bundle, end_bundle) = (Int(first) / lanes, Int(end).ceil_div(lanes))
    for at in first_bundle..end_bundle {
      nodes = bundle.row(k => F32(at * lanes) + F32(k))
      points = Bundle.by(k => ray.at((nodes[k] + 0.5) * @spacing))
      wanted = bundle.mask(k => (first <= nodes[k]) & (nodes[k] < end))
      chosen[at] = wanted & maybe_cloudy(occupancy, box, points)
      queue.push(points, chosen[at])
    }

    queue.evaluate(model, edit scratch)
    var nearest = densities.size, furthest = -1
    densities.fill(0)
    for at in first_bundle..end_bundle {
      found = queue.pop(chosen[at])
      bundle.store(edit densities, at * lanes, found)
      cloudy = bundle.mask(k => found[k] > 0)
      if cloudy == 0 { continue }
      nearest = min(nearest, at * lanes)
      furthest = at * lanes + cloudy.bit_width()
    }

    if furthest < 0 {
      sheet.lines.push(0)
    } else {
      sheet.add_line(nearest, densities[nearest..(furthest + 1).round_up(lanes)], @spacing)
    }
  }

  sheet
}

// Rounding can leave a point just outside the box, where the occupancy says nothing.
inline fn maybe_cloudy(occupancy: Occupancy, box: Bounds, points: Bundle) -> Mask {
  inside = points.clamp(box.high)
  moved = bundle.mask(k => {
    (inside.x[k] != points.x[k]) | (inside.y[k] != points.y[k]) | (inside.z[k] != points.z[k])
  })

  if occupancy.flagged(inside) & ~moved == 0 {
    moved
  } else {
    moved | occupancy.maybe_cloudy(inside)
  }
}

// Takes whole bundles of densities, from node `first` to one that's beyond all the line's cloud.
inline fn Sheet.add_line(edit self, first: Size, densities: [F32], spacing: F32) {
  start = @depths.size
  parts = (((start / lanes) << field_bits) + first / lanes) << field_bits
  @lines.push(u32(parts + densities.size / lanes - 1))
  @depths.extend(densities)
  var depth = F32(0)
  edit nodes = @depths[start..]
  for node in reverse 0..nodes.size {
    depth += nodes[node] * spacing
    nodes[node] = depth
  }
}

// Returns the integral of the density from each of some points of the box towards the light.
pub simd fn ShadowMap.depths_at(self, points: Bundle) -> Row {
  lattice = @lattice
  position = Bundle.by(k => (lattice.axes.measure(points.point(k)) - lattice.low) / lattice.spacing)
  node = Bundle.by(k => position.point(k).map(F32.trunc))
  inside = Bundle.by(k => position.point(k) - node.point(k))
  first = node.lowest()
  offset = Bundle.by(k => node.point(k) - first)
  is_close = bundle.mask(k => at_least(at_least(offset.x[k], offset.y[k]), offset.z[k]) > 1) == 0
  if not is_close {
    return blend(inside, (right, up) => {
      lines =
        @lines_at(bundle.row(k => node.x[k] + F32(right)), bundle.row(k => node.y[k] + F32(up)))
      (@depths_in(lines, node.z), @depths_in(lines, bundle.row(k => node.z[k] + 1)))
    })
  }

  // The points are among three nodes along each axis, so those 27 are looked up just once.
  lines =
    @lines_at(bundle.row(k => first.x + F32(k % 3)), bundle.row(k => first.y + F32(k % 9 / 3)))
  var later_lines = copy lines
  for k in 0..lanes { later_lines[k] = lines[(lanes + k) % 9] }
  cube = bundle.join(
    @depths_in(lines, bundle.row(k => first.z + F32(k / 9))),
    @depths_in(later_lines, bundle.row(k => first.z + F32((lanes + k) / 9))),
  )

  var places = [u32(0); lanes]
  for k in 0..lanes {
    places[k] = whole(offset.z[k].mul_add(3, offset.y[k]).mul_add(3, offset.x[k]))
  }

  blend(inside, (right, up) => {
    corner = u32(3 * up + right)
    (
      bundle.row(k => cube[Int((places[k] + corner) % 32)]),
      bundle.row(k => cube[Int((places[k] + corner + 9) % 32)]),
    )
  })
}

// `pair_at` gives the nearer and further nodes of a cell's line, by how far right and up that is.
inline fn blend(inside: Bundle, pair_at: fn(Int, Int) -> (Row, Row)) -> Row {
  var lines = [[F32(0); lanes]; 4]
  for line in 0..4 {
    (from, to) = pair_at(line % 2, line / 2)
    lines[line] = bundle.row(k => mix(from[k], to[k], inside.z[k]))
  }

  bundle.row(k => {
    below = mix(lines[0][k], lines[1][k], inside.x[k])
    mix(below, mix(lines[2][k], lines[3][k], inside.x[k]), inside.y[k])
  })
}

inline fn ShadowMap.lines_at(self, columns: Row, rows: Row) -> [Line; lanes] {
  var places = [u32(0); lanes], found = [Line(0); lanes]
  for k in 0..lanes {
    places[k] = whole(rows[k].mul_add(F32(@lattice.columns), columns[k]))
  }

  lines = @lines[..]
  for k in 0..lanes { found[k] = lines[Int(places[k])] }
  found
}

inline fn ShadowMap.depths_in(self, lines: [Line; lanes], layers: Row) -> Row {
  var places = [u32(0); lanes]
  for k in 0..lanes { places[k] = place_of(lines[k], whole(layers[k])) }
  bundle.gather(@depths, places)
}

// A node that isn't kept has the depth of the nearest that is.
inline fn place_of(line: Line, layer: u32) -> u32 {
  first = (line >> field_bits) % (1 << field_bits) * lanes
  last = line % (1 << field_bits) * lanes + (lanes - 1)
  (line >> (2 * field_bits)) * lanes + min(max(layer, first) - first, last)
}
