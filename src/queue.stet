// Gathers the chosen lanes of many bundles, so that costly work is done on full ones.
import cpu/filters
import ./bundle { Bundle, Mask, Points, Row, lanes }

// Bundles are pushed, then worked on together, and then popped in the same order. Each point has
// `n` results.
pub type Queue<n> {
  x: List<F32>,
  y: List<F32>,
  z: List<F32>,
  results: List<F32>,  // a run as long as `x` for each of the n
  pushed: Size = 0,
  popped: Size = 0,
}

// It has room for this many bundles at a time.
pub fn Queue.new<n>(room: Size) -> Queue<n> {
  zeros = List.filled((room + 1) * lanes, F32(0))
  Queue { x: zeros, y: zeros, z: zeros, results: List.filled(n * zeros.size, F32(0)) }
}

// The work may also be done on lanes that weren't chosen, and on the origin.
pub inline fn Queue.push<n>(edit self, points: Bundle, chosen: Mask) {
  bundle.store(edit @x, @pushed, bundle.pack(points.x, chosen))
  bundle.store(edit @y, @pushed, bundle.pack(points.y, chosen))
  bundle.store(edit @z, @pushed, bundle.pack(points.z, chosen))
  @pushed += chosen.count_ones()
}

pub inline fn Queue.work<n>(edit self, results_at: fn(Bundle) -> [Row; n]) {
  for at in 0..@pushed by lanes {
    results = results_at(Points { x: @x, y: @y, z: @z }.bundle(at))
    for k in 0..n { bundle.store(edit @results, k * @x.size + at, results[k]) }
  }

  (@pushed, @popped) = (0, 0)
}

// Returns the results of the lanes that were chosen, and 0 for the others.
pub inline fn Queue.pop<n>(edit self, chosen: Mask) -> [Row; n] {
  sources = filters.expand_u32(bundle.counting_from(0), chosen, [0; lanes])
  var results = [[F32(0); lanes]; n]
  for k in 0..n {
    packed = bundle.load(@results, k * @x.size + @popped)
    results[k] = bundle.choose(chosen, bundle.shuffle(packed, sources), [0; lanes])
  }

  @popped += chosen.count_ones()
  results
}
