// How much cloud lies between each point and a distant light.
//
// Marching towards the light from every step of every pixel would be slow. Instead the light's own
// rays are marched once, side by side, and what they've passed through is kept in a grid.
import shading { Vec3, mix, vec3 }
import ./bounds { Bounds }
import ./model { Model }
import ./ray { Axes, Bearing, Ray }

pub type ShadowMap {
  axes: Axes,  // forward is towards the light
  low: Vec3,   // the first node, measured along the axes
  spacing: F32,
  columns: Size,
  rows: Size,
  layers: Size,
  depths: List<F32>,  // by row, then column, then layer
}

// `resolution` is the number of nodes along a length of 1, in local coordinates.
pub fn ShadowMap.cast(model: Model, light: Bearing, resolution: Size) -> ShadowMap {
  axes = light.axes()
  box = model.bounds.local()
  var extent = Bounds.around(axes.measure(box.center()), Vec3.zero())
  for corner in box.corners() {
    extent = extent.union(Bounds.around(axes.measure(corner), Vec3.zero()))
  }

  // A spare node on each side means that every point of the box has eight around it.
  spacing = 1 / F32(resolution)
  low = extent.low - vec3(spacing, spacing, spacing)
  nodes = extent.size() / spacing + 4
  (columns, rows, layers) = (Size(nodes.x), Size(nodes.y), Size(nodes.z))

  var depths = List.filled(rows * columns * layers, F32(0))
  depths.parallel_chunks(layers, (start, edit line) => {
    (row, column) = (start / layers / columns, start / layers % columns)
    origin = axes.combine(low + vec3(F32(column), F32(row), 0) * spacing)
    accumulate(model, box, Ray { origin, direction: axes.forward }, spacing, edit line)
  })

  ShadowMap { axes, low, spacing, columns, rows, layers, depths }
}

// Sets each node of a line that leads towards the light to the depth of the cloud beyond it.
fn accumulate(model: Model, box: Bounds, ray: Ray, spacing: F32, edit line: [F32]) {
  (enter, leave) = ray.span_in(box) else return

  // The density between one node and the next is taken at their midpoint.
  (first, end) = (Int((enter / spacing).round()), Int((leave / spacing).round()))
  densities = model.local_densities(
    List.filled_by(end - first, k => ray.at((F32(first + k) + 0.5) * spacing))
  )
  var depth = F32(0)
  for node in reverse 0..end {
    if node >= first { depth += densities[node - first] * spacing }
    line[node] = depth
  }
}

// Returns the integral of the density from a point of the box towards the light.
pub fn ShadowMap.depth(self, point: Vec3) -> F32 {
  position = (@axes.measure(point) - @low) / @spacing
  (column, row, layer) = (Int(position.x), Int(position.y), Int(position.z))
  inside = position - vec3(F32(column), F32(row), F32(layer))
  at = (row * @columns + column) * @layers + layer
  above = at + @columns * @layers
  mix(@blend_in_row(at, inside), @blend_in_row(above, inside), inside.y)
}

inline fn ShadowMap.blend_in_row(self, at: Int, inside: Vec3) -> F32 {
  left = mix(@depths[at], @depths[at + 1], inside.z)
  right = mix(@depths[at + @layers], @depths[at + @layers + 1], inside.z)
  mix(left, right, inside.x)
}
