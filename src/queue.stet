// Gathers the points that need a model's density, so that it works on full bundles.
import ./bundle { Bundle, Mask, Points, Row, lanes }
import ./model { Model, Scratch }

// Bundles are pushed, then evaluated together, and then popped in the same order.
pub type Queue {
  x: List<F32>,
  y: List<F32>,
  z: List<F32>,
  densities: List<F32>,
  pushed: Size = 0,
  popped: Size = 0,
}

// It has room for this many bundles at a time.
pub fn Queue.new(room: Size) -> Queue {
  zeros = List.filled((room + 1) * lanes, F32(0))
  Queue { x: zeros, y: zeros, z: zeros, densities: zeros }
}

// Every lane has to be in the box, or just outside it.
pub inline fn Queue.push(edit self, points: Bundle, chosen: Mask) {
  bundle.store(edit @x, @pushed, bundle.pack(points.x, chosen))
  bundle.store(edit @y, @pushed, bundle.pack(points.y, chosen))
  bundle.store(edit @z, @pushed, bundle.pack(points.z, chosen))
  @pushed += chosen.count_ones()
}

pub inline fn Queue.evaluate(edit self, model: Model, edit scratch: Scratch) {
  points = Points { x: @x, y: @y, z: @z }
  for at in 0..@pushed by lanes {
    bundle.store(edit @densities, at, model.densities(points.bundle(at), edit scratch))
  }

  (@pushed, @popped) = (0, 0)
}

// Returns the densities of the lanes that were chosen, and 0 for the others.
pub inline fn Queue.pop(edit self, chosen: Mask) -> Row {
  densities = bundle.unpack(bundle.load(@densities, @popped), chosen)
  @popped += chosen.count_ones()
  densities
}
