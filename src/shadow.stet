// How much cloud lies between each point and a distant light.
//
// Marching towards the light from every step of every pixel would be slow. Instead the light's own
// rays are marched once, side by side, and what they've passed through is kept in a grid.
import hint
import parallel
import shading { Vec3, mix, vec3 }
import cpu/simd
import cpu/simd512
import ./bounds { Bounds }
import ./bundle { Bundle, Mask, Row, lanes, whole }
import ./model { Model, Scratch }
import ./occupancy { Occupancy }
import ./queue { Queue }
import ./ray { Axes, Bearing, Ray }

// The nodes are in lines that lead towards the light.
type Lattice {
  axes: Axes,  // forward is towards the light
  low: Vec3,   // the first node, measured along the axes
  spacing: F32,
  columns: Size,
  rows: Size,
  layers: Size,
}

// A line's depth only changes inside the cloud, so just the bundles of nodes there are kept. From
// its top, a Line says where those are among the map's bundles, which of the line's is the first,
// and how many more there are.
type Line = u32

const field_bits = 6

// This keeps each part of a Line within its bits, for a box of any shape.
pub type Resolution = Int where 1 <= it <= 200

pub type ShadowMap {
  lattice: Lattice,
  lines: List<Line>,  // by row, and then column
  depths: List<F32>,
}

// One row of lines. Its first bundle is all zeros, for those that meet no cloud.
type Sheet { lines: List<Line>, depths: List<F32> }

// `resolution` is the number of nodes along a length of 1, in local coordinates.
pub fn ShadowMap.cast(
  model: Model,
  occupancy: Occupancy,
  light: Bearing,
  resolution: Resolution,
) -> ShadowMap {
  lattice = Lattice.around(model.bounds.local(), light.axes(), resolution)
  sheets = parallel.filled_by(lattice.rows, row => lattice.cast_row(model, occupancy, row))

  var starts: List<Int> = [0], lines = List<Line>()
  for row, sheet in sheets {
    shift = u32(starts[row] / lanes) << (2 * field_bits)
    for line in sheet.lines { lines.push(line + shift) }
    starts.push(starts[row] + sheet.depths.size)
  }

  var depths = List.filled(starts[lattice.rows], F32(0))
  parallel.parts(edit depths, starts, (row, edit part) => part.copy_from(sheets[row].depths))
  ShadowMap { lattice, lines, depths }
}

fn Lattice.around(box: Bounds, axes: Axes, resolution: Resolution) -> Lattice {
  var extent = Bounds.around(axes.measure(box.center()), Vec3.zero())
  for corner in box.corners() {
    extent = extent.union(Bounds.around(axes.measure(corner), Vec3.zero()))
  }

  // A spare node on each side means that every point of the box has eight around it.
  spacing = 1 / F32(resolution)
  low = extent.low - vec3(spacing, spacing, spacing)
  nodes = extent.size() / spacing + 4
  Lattice { axes, low, spacing, columns: Size(nodes.x), rows: Size(nodes.y), layers: Size(nodes.z) }
}

// Sets each node to the depth of the cloud beyond it.
simd fn Lattice.cast_row(self, model: Model, occupancy: Occupancy, row: Size) -> Sheet {
  simd512.enable()
  simd.enable_gathers()
  box = model.bounds.local()

  // The last node is beyond the box.
  bundle_count = @layers / lanes + 1
  var sheet = Sheet { lines: [], depths: List.filled(lanes, F32(0)) }
  var queue = Queue.new(bundle_count)
  var scratch = Scratch.new()
  var chosen = List.filled(bundle_count, Mask(0))
  var densities = List.filled(bundle_count * lanes, F32(0))
  for column in 0..@columns {
    origin = @axes.combine(@low + vec3(F32(column), F32(row), 0) * @spacing)
    ray = Ray { origin, direction: @axes.forward }
    (enter, leave) = ray.span_in(box) else {
      sheet.lines.push(0)
      continue
    }

    // The density between one node and the next is taken at their midpoint.
    (first, end) = ((enter / @spacing).round(), (leave / @spacing).round())
    (first_bundle, end_bundle) = (Int(first) / lanes, Int(end).ceil_div(lanes))
    for at in first_bundle..end_bundle {
      nodes = bundle.row(k => F32(at * lanes) + F32(k))
      points = Bundle.by(k => ray.at((nodes[k] + 0.5) * @spacing))
      wanted = bundle.mask(k => (first <= nodes[k]) & (nodes[k] < end))
      chosen[at] = wanted & maybe_cloudy(occupancy, box, points)
      queue.push(points, chosen[at])
    }

    queue.evaluate(model, edit scratch)
    var nearest = densities.size, furthest = -1
    densities.fill(0)
    for at in first_bundle..end_bundle {
      found = queue.pop(chosen[at])
      bundle.store(edit densities, at * lanes, found)
      cloudy = bundle.mask(k => found[k] > 0)
      if cloudy == 0 { continue }
      nearest = min(nearest, at * lanes)
      furthest = at * lanes + cloudy.bit_width()
    }

    if furthest < 0 {
      sheet.lines.push(0)
    } else {
      sheet.add_line(nearest, densities[nearest..(furthest + 1).round_up(lanes)], @spacing)
    }
  }

  sheet
}

// Rounding can leave a point just outside the box, where the occupancy says nothing.
inline fn maybe_cloudy(occupancy: Occupancy, box: Bounds, points: Bundle) -> Mask {
  inside = points.clamp(box.high)
  moved = bundle.mask(k => {
    (inside.x[k] != points.x[k]) | (inside.y[k] != points.y[k]) | (inside.z[k] != points.z[k])
  })

  if occupancy.flagged(inside) & ~moved == 0 {
    moved
  } else {
    moved | occupancy.maybe_cloudy(inside)
  }
}

// Takes whole bundles of densities, from node `first` to one that's beyond all the line's cloud.
inline fn Sheet.add_line(edit self, first: Size, densities: [F32], spacing: F32) {
  start = @depths.size
  parts = (((start / lanes) << field_bits) + first / lanes) << field_bits
  @lines.push(u32(parts + densities.size / lanes - 1))
  @depths.extend(densities)
  var depth = F32(0)
  edit nodes = @depths[start..]
  for node in reverse 0..nodes.size {
    depth += nodes[node] * spacing
    nodes[node] = depth
  }
}

// Returns the integral of the density from each of some points of the box towards the light.
pub simd fn ShadowMap.depths_at(self, points: Bundle) -> Row {
  hint.no_inline()
  simd512.enable()
  simd.enable_gathers()
  lattice = @lattice
  position = Bundle.by(k => (lattice.axes.measure(points.point(k)) - lattice.low) / lattice.spacing)
  node = Bundle.by(k => position.point(k).map(F32.trunc))
  var places = [u32(0); lanes], layers = [u32(0); lanes]
  for k in 0..lanes {
    places[k] = whole(node.y[k].mul_add(F32(lattice.columns), node.x[k]))
    layers[k] = whole(node.z[k])
  }

  var blends = [[F32(0); lanes]; 4]
  for corner in 0..4 {
    lines = @lines[corner / 2 * lattice.columns + corner % 2..]
    var found = [Line(0); lanes], near = [u32(0); lanes], far = [u32(0); lanes]
    for k in 0..lanes { found[k] = lines[Int(places[k])] }
    for k in 0..lanes {
      near[k] = place_of(found[k], layers[k])
      far[k] = place_of(found[k], layers[k] + 1)
    }

    (from, to) = (bundle.gather(@depths, near), bundle.gather(@depths, far))
    blends[corner] = bundle.row(k => mix(from[k], to[k], position.z[k] - node.z[k]))
  }

  bundle.row(k => {
    across = position.x[k] - node.x[k]
    (below, above) =
      (mix(blends[0][k], blends[1][k], across), mix(blends[2][k], blends[3][k], across))
    mix(below, above, position.y[k] - node.y[k])
  })
}

// A node that isn't kept has the depth of the nearest that is.
inline fn place_of(line: Line, layer: u32) -> u32 {
  first = (line >> field_bits) % (1 << field_bits) * lanes
  last = line % (1 << field_bits) * lanes + (lanes - 1)
  (line >> (2 * field_bits)) * lanes + min(max(layer, first) - first, last)
}
