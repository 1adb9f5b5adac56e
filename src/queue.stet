// Gathers the points that need a model's density, so that it works on full bundles.
import ./bundle { Bundle, Mask, Points, Row, lanes }
import ./model { Model, Scratch }

// Bundles are pushed, and then, once the queue is finished, popped in the same order.
pub type Queue {
  x: [F32; 2 * lanes] = [0; 2 * lanes],
  y: [F32; 2 * lanes] = [0; 2 * lanes],
  z: [F32; 2 * lanes] = [0; 2 * lanes],
  waiting: Size = 0,
  densities: List<F32> = [],
  popped: Size = 0,
  scratch: Scratch = Scratch.new(),
}

pub fn Queue.new() -> Queue { Queue {} }

// A lane that isn't chosen may be evaluated too, so it can't be far outside the box.
pub inline fn Queue.push(edit self, model: Model, points: Bundle, chosen: Mask) {
  if chosen == 0 { return }
  bundle.store(edit @x, @waiting, bundle.pack(points.x, chosen))
  bundle.store(edit @y, @waiting, bundle.pack(points.y, chosen))
  bundle.store(edit @z, @waiting, bundle.pack(points.z, chosen))
  @waiting += chosen.count_ones()
  if @waiting >= lanes { @evaluate(model) }
}

inline fn Queue.evaluate(edit self, model: Model) {
  points = Points { x: @x, y: @y, z: @z }
  (first, rest) = (points.bundle(0), points.bundle(lanes))
  @densities.extend(model.densities(first, edit @scratch))
  bundle.store(edit @x, 0, rest.x)
  bundle.store(edit @y, 0, rest.y)
  bundle.store(edit @z, 0, rest.z)
  @waiting -= min(@waiting, lanes)
}

// Densities are popped a row at a time, so it leaves some to spare.
pub inline fn Queue.finish(edit self, model: Model) {
  if @waiting > 0 { @evaluate(model) }
  @densities.extend([0; lanes])
}

// Returns the densities of the lanes that were chosen, and 0 for the others.
pub inline fn Queue.pop(edit self, chosen: Mask) -> Row {
  densities = bundle.unpack(bundle.load(@densities, @popped), chosen)
  @popped += chosen.count_ones()
  densities
}
