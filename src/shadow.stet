// How much cloud lies between each point and a distant light.
//
// Marching towards the light from every step of every pixel would be slow. Instead the light's own
// rays are marched once, side by side, and what they've passed through is kept in a grid.
import parallel
import shading { Vec3, mix, vec3 }
import ./bounds { Bounds }
import ./bundle { Bundle, Mask, Row, at_least, lanes, whole }
import ./model { Model }
import ./occupancy { Occupancy }
import ./queue { Queue }
import ./ray { Bearing }
import ./stretch { Stretch, StretchedAxes }

// The nodes are in lines that lead towards the light. They make cubes along the axes.
type Lattice {
  axes: StretchedAxes,  // forward is towards the light
  low: Vec3,            // the first node, measured along the axes
  spacing: F32,
  columns: Size,
  rows: Size,
  layers: Size,
}

// Depths are read this many at a time, along a line.
const window_size = 4

// A line's depth only changes inside the cloud, so just the nodes around that are kept. They give
// the windows that start from layer `first` to `last`. One that starts further out is the same as
// the nearest of those. A layer's node is at `shift` plus the layer, among its sheet's depths.
type Line { shift: i32 = 0, first: i16 = 0, last: i16 = 0 }

// One row of lines. Its first window is all zeros, for those that meet no cloud.
type Sheet { lines: List<Line>, depths: List<F32> }

// It has a row and a column more than its lattice, which a lookup may read but makes no use of.
pub type ShadowMap { lattice: Lattice, sheets: List<Sheet> }

// `resolution` is the number of nodes along the box's longest side.
pub fn ShadowMap.cast(
  model: Model,
  occupancy: Occupancy,
  light: Bearing,
  resolution: Size,
) -> ShadowMap {
  lattice = Lattice.around(model.bounds, light, resolution)
  sheets = parallel.filled_by(lattice.rows + 1, row => lattice.cast_row(model, occupancy, row))
  ShadowMap { lattice, sheets }
}

fn Lattice.around(bounds: Bounds, light: Bearing, resolution: Size) -> Lattice {
  (box, axes) = (bounds.local(), Stretch.of(bounds).axes_along(light))
  var extent = Bounds.around(axes.measure(box.center()), Vec3.zero())
  for corner in box.corners() {
    extent = extent.union(Bounds.around(axes.measure(corner), Vec3.zero()))
  }

  // A spare node on each side means that every point of the box has eight around it.
  spacing = 1 / F32(resolution)
  low = extent.low - vec3(spacing, spacing, spacing)
  nodes = extent.size() / spacing + 4
  Lattice { axes, low, spacing, columns: Size(nodes.x), rows: Size(nodes.y), layers: Size(nodes.z) }
}

// Sets each node to the depth of the cloud beyond it.
simd fn Lattice.cast_row(self, model: Model, occupancy: Occupancy, row: Size) -> Sheet {
  // For each line, this has the range of its bundles of nodes that are in the box.
  var ranges = List<(Int, Int)>(), chosen = List<Mask>(), queue = Queue.new()
  box = model.bounds.local()
  for column in 0..=@columns {
    ray = @axes.ray_from(@low + vec3(F32(column), F32(row), 0) * @spacing)
    (enter, leave) = ray.span_in(box) else (0, 0)

    // The density between one node and the next is taken at their midpoint.
    (first, end) = ((enter / @spacing).round(), (leave / @spacing).round())
    (first_bundle, end_bundle) = (Int(first) / lanes, Int(end).ceil_div(lanes))
    ranges.push((first_bundle, end_bundle))
    for at in first_bundle..end_bundle {
      nodes = bundle.row(k => F32(at * lanes) + F32(k))
      points = Bundle.by(k => ray.at((nodes[k] + 0.5) * @spacing))
      wanted = bundle.mask(k => (first <= nodes[k]) & (nodes[k] < end))
      kept = wanted & maybe_cloudy(occupancy, box, points)
      chosen.push(kept)
      queue.push(model, points, kept)
    }
  }

  queue.finish(model)
  var sheet = Sheet { lines: [], depths: List.filled(window_size, F32(0)) }
  var densities = List.filled(@layers.round_up(lanes), F32(0)), taken = 0
  for (first_bundle, end_bundle) in ranges {
    var nearest = densities.size, cloud_end = 0
    for at in first_bundle..end_bundle {
      found = queue.pop(chosen[taken])
      taken += 1
      bundle.store(edit densities, at * lanes, found)
      cloudy = bundle.mask(k => found[k] > 0)
      if cloudy == 0 { continue }
      nearest = min(nearest, at * lanes + cloudy.trailing_zeros())
      cloud_end = at * lanes + cloudy.bit_width()
    }

    if cloud_end == 0 {
      sheet.lines.push(Line {})
    } else {
      sheet.add_line(nearest, densities[nearest..cloud_end], @axes.length_in_box(@spacing))
    }
  }

  sheet.depths.shrink_to_fit()
  sheet
}

// Rounding can leave a point just outside the box, where the occupancy says nothing.
inline fn maybe_cloudy(occupancy: Occupancy, box: Bounds, points: Bundle) -> Mask {
  inside = points.clamp(box.high)
  moved = bundle.mask(k => {
    (inside.x[k] != points.x[k]) | (inside.y[k] != points.y[k]) | (inside.z[k] != points.z[k])
  })

  if occupancy.flagged(inside) & ~moved == 0 {
    moved
  } else {
    moved | occupancy.maybe_cloudy(inside)
  }
}

// Takes all the densities that aren't 0, the first of which follows node `nearest`.
inline fn Sheet.add_line(edit self, nearest: Size, densities: [F32], step: F32) {
  (start, lead) = (@depths.size, window_size - 1)
  (first, last) = (nearest - lead, nearest + densities.size)
  @lines.push(Line { shift: i32(start - first), first: i16(first), last: i16(last) })
  @depths.grow_to(start + lead + densities.size + window_size, 0)
  edit nodes = @depths[start + lead..][..densities.size]
  var depth = F32(0)
  for node in reverse 0..nodes.size {
    depth += densities[node] * step
    nodes[node] = depth
  }

  @depths[start..start + lead].fill(depth)
}

// Where the window of a column's line starts, at a layer.
inline fn Sheet.window_at(self, column: Int, layer: Int) -> Int {
  line = @lines[column]
  Int(line.shift) + min(max(layer, Int(line.first)), Int(line.last))
}

// Returns the integral of the density from each of some points of the box towards the light.
pub simd fn ShadowMap.depths_at(self, points: Bundle) -> Row {
  lattice = @lattice
  position = Bundle.by(k => (lattice.axes.measure(points.point(k)) - lattice.low) / lattice.spacing)
  node = Bundle.by(k => position.point(k).map(F32.trunc))
  inside = Bundle.by(k => position.point(k) - node.point(k))
  first = node.lowest()
  offset = Bundle.by(k => node.point(k) - first)
  is_close = bundle.mask(k => at_least(at_least(offset.x[k], offset.y[k]), offset.z[k]) > 1) == 0
  if not is_close { return @spread_depths_at(node, inside) }

  // The points are among three nodes along each axis, so those are looked up just once. Each row
  // has a window for each of the three columns.
  (column, row, layer) = (Int(first.x), Int(first.y), Int(first.z))
  var rows = [[F32(0); lanes]; 3], places = [u32(0); lanes]
  for up in 0..3 {
    sheet = @sheets[row + up]
    for right in 0..3 {
      window = sheet.depths[sheet.window_at(column + right, layer)..][..window_size]
      for k in 0..window_size { rows[up][window_size * right + k] = window[k] }
    }
  }

  for k in 0..lanes {
    places[k] = whole(offset.y[k].mul_add(lanes, offset.x[k].mul_add(window_size, offset.z[k])))
  }

  blend(inside, (right, up) => {
    (both, corner) = (bundle.join(rows[up], rows[up + 1]), u32(window_size * right))
    (
      bundle.row(k => both[Int((places[k] + corner) % 32)]),
      bundle.row(k => both[Int((places[k] + corner + 1) % 32)]),
    )
  })
}

// Takes the node at the lowest corner of each point's cell, and where in the cell the point is.
inline fn ShadowMap.spread_depths_at(self, node: Bundle, inside: Bundle) -> Row {
  var columns = [u32(0); lanes], rows = [u32(0); lanes], layers = [u32(0); lanes]
  for k in 0..lanes {
    (columns[k], rows[k], layers[k]) = (whole(node.x[k]), whole(node.y[k]), whole(node.z[k]))
  }

  blend(inside, (right, up) => {
    windows = bundle.columns_of(k => {
      sheet = @sheets[Int(rows[k]) + up]
      sheet.depths[sheet.window_at(Int(columns[k]) + right, Int(layers[k]))..]
    })

    (windows[0], windows[1])
  })
}

// `pair_at` gives the nearer and further nodes of a cell's line, by how far right and up that is.
inline fn blend(inside: Bundle, pair_at: fn(Int, Int) -> (Row, Row)) -> Row {
  var lines = [[F32(0); lanes]; 4]
  for line in 0..4 {
    (from, to) = pair_at(line % 2, line / 2)
    lines[line] = bundle.row(k => mix(from[k], to[k], inside.z[k]))
  }

  bundle.row(k => {
    below = mix(lines[0][k], lines[1][k], inside.x[k])
    mix(below, mix(lines[2][k], lines[3][k], inside.x[k]), inside.y[k])
  })
}
