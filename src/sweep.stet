// Finds the field's density at thousands of points together.
//
// The points are sorted into bins, and then each shape in turn sweeps the bins that it reaches. It
// only works out as much of its noise as can still change a density.
part of field

// A line of bins along x is swept in one go, so narrow ones cost nothing there.
const bins_along: [Size; 3] = [64, 16, 16]

// A ball's three sizes of billow, as in `ball_cover`.
const billow_scales: [F32; 3] = [1.9, 4.3, 9.7]
const billow_weights: [F32; 3] = [0.6, 0.28, 0.12]

// A shortcut leaves this much room for rounding.
const slack: F32 = 1.001

// Takes points of the box in local coordinates, and gives exactly what `density` would.
pub fn Field.local_densities(self, points: Points) -> List<F32> {
  sweep_over(@parts, Sweep.of(@bounds, points, @bounds.low, @bounds.size().max_abs_component()))
}

// Does the same in world coordinates.
pub fn Field.densities(self, points: [Vec3]) -> List<F32> {
  sweep_over(@parts, Sweep.in_world(@bounds, points))
}

// Returns the density that some parts make together, at each of a sweep's points.
fn sweep_over(parts: [Part], take sweep: Sweep) -> List<F32> {
  for run in parts.chunks_by(part => part.is_hollow()) {
    // Once a point is full, only a hollow can change it. So the easy ones are filled first.
    for part in run {
      if part.shape.form is :puff(ball) and part.shape.density == 1 { sweep.fill_core(part, ball) }
    }

    for part in run {
      match part.shape.form {
        :puff(ball) | :hollow(ball) => sweep.apply_ball(part, ball)
        :wisp(streak) => sweep.apply_wisp(part, streak)
      }
    }
  }

  sweep.places.map(place => sweep.densities[Int(place)])
}

type Bins { low: Vec3, per_unit: Vec3, last: [i32; 3] }

fn Bins.over(bounds: Bounds) -> Bins {
  along = vec3(F32(bins_along[0]), F32(bins_along[1]), F32(bins_along[2]))
  last = bounds.local().high * along
  Bins {
    low: bounds.low,
    per_unit: along / bounds.size().max_abs_component(),
    last: [i32(last.x), i32(last.y), i32(last.z)],
  }
}

// This never falls as a coordinate rises, so a box's points are in the bins between its corners'.
inline fn Bins.place(self, point: Vec3) -> (i32, i32, i32) {
  position = (point - @low) * @per_unit
  (bin_at(position.x, @last[0]), bin_at(position.y, @last[1]), bin_at(position.z, @last[2]))
}

inline fn bin_at(position: F32, last: i32) -> i32 {
  i32(bundle.at_most(bundle.at_least(position, 0), F32(last)))
}

inline fn Bins.number(self, x: i32, y: i32, z: i32) -> i32 {
  (z * (@last[1] + 1) + y) * (@last[0] + 1) + x
}

// The lists from `x` on have a bundle to spare at the end.
type Sweep {
  bins: Bins,
  starts: List<u32>,  // where each bin's points start, and where the last one's end
  places: List<u32>,  // where each of the caller's points is
  x: List<F32>,       // the points, bin by bin, in world coordinates
  y: List<F32>,
  z: List<F32>,
  densities: List<F32>,
  waiting: List<u32>,  // the points that a shape still has to work on
  creases: List<F32>,  // and for each of those, the sum of its billows so far
}

// In world coordinates, each point is at `low + point * side`.
simd fn Sweep.of(bounds: Bounds, points: Points, low: Vec3, side: F32) -> Sweep {
  bins = Bins.over(bounds)
  var places = List.filled(points.size(), u32(0))
  for at in 0..places.size {
    (x, y, z) = bins.place(low + points.point(at) * side)
    places[at] = u32(bins.number(x, y, z))
  }

  var starts = List.filled(bins.number(bins.last[0], bins.last[1], bins.last[2]) + 2, u32(0))
  for bin in places { starts[Int(bin)] += 1 }
  for bin in 1..starts.size { starts[bin] += starts[bin - 1] }

  zeros = List.filled(places.size + lanes, F32(0))
  var x = copy zeros, y = copy zeros, z = copy zeros
  for at, edit place in places {
    starts[Int(place)] -= 1
    place = starts[Int(place)]
    point = low + points.point(at) * side
    (x[Int(place)], y[Int(place)], z[Int(place)]) = (point.x, point.y, point.z)
  }

  waiting = List.filled(zeros.size, u32(0))
  Sweep { bins, starts, places, x, y, z, densities: zeros, waiting, creases: zeros }
}

fn Sweep.in_world(bounds: Bounds, points: [Vec3]) -> Sweep {
  (x, y, z) = (points.map(it => it.x), points.map(it => it.y), points.map(it => it.z))
  Sweep.of(bounds, Points { x, y, z }, Vec3.zero(), 1)
}

// Calls `visit` for each bundle in the bins that a box reaches. It gets the bundle's position, and
// the lanes that are in those bins.
inline fn visit_bins(bins: Bins, starts: [u32], box: Bounds, visit: fn(Size, bundle.Mask)) {
  (low, high) = (bins.place(box.low), bins.place(box.high))
  for z in low.2..=high.2 {
    for y in low.1..=high.1 {
      start = Int(starts[bins.number(low.0, i32(y), i32(z))])
      end = Int(starts[bins.number(high.0, i32(y), i32(z)) + 1])
      for at in start..end by lanes { visit(at, bundle.first_lanes(end - at)) }
    }
  }
}

inline fn lanes_in(box: Bounds, points: Bundle) -> bundle.Mask {
  bundle.mask(k => (box.low.x <= points.x[k]) & (points.x[k] <= box.high.x))
    & bundle.mask(k => (box.low.y <= points.y[k]) & (points.y[k] <= box.high.y))
    & bundle.mask(k => (box.low.z <= points.z[k]) & (points.z[k] <= box.high.z))
}

inline fn lanes_in_base(part: Part, points: Bundle) -> bundle.Mask {
  bundle.mask(k => points.y[k] <= part.base_top)
}

// Returns the lanes that are within 1 of a center, once they're scaled.
inline fn lanes_near(center: Vec3, scale: Vec3, points: Bundle) -> bundle.Mask {
  bundle.mask(k => ((points.point(k) - center) * scale).length_squared() < 1)
}

// Fills the part of a puff that's below its deepest creases, and above its base.
simd fn Sweep.fill_core(edit self, part: Part, ball: Ball) {
  radii = ball.radii * ((1 - part.shape.rough * crease_depth - edge_width) / slack)
  scale = radii.map(radius => 1 / radius)
  all = Points { x: @x, y: @y, z: @z }
  edit densities = @densities[..]
  visit_bins(@bins, @starts, Bounds.around(ball.center, radii), (at, _) => {
    points = all.bundle(at)
    inside = lanes_in(part.reach, points)
      & lanes_near(ball.center, scale, points)
      & ~lanes_in_base(part, points)
    before = bundle.load(densities, at)
    bundle.store(edit densities, at, bundle.choose(inside, [1; lanes], before))
  })
}

simd fn Sweep.apply_ball(edit self, part: Part, ball: Ball) {
  is_hollow = part.is_hollow()
  settled = if is_hollow { F32(0) } else { 1 }
  scale = ball.radii.map(radius => 1 / (radius * (1 + part.shape.rough * billow_rise) * slack))
  all = Points { x: @x, y: @y, z: @z }
  edit densities = @densities[..]
  edit waiting = @waiting[..]
  var count: Size = 0
  visit_bins(@bins, @starts, part.reach, (at, in_bins) => {
    points = all.bundle(at)
    before = bundle.load(densities, at)
    reached = in_bins & lanes_in(part.reach, points) & bundle.mask(k => before[k] != settled)
    near = reached & lanes_near(ball.center, scale, points)
    bundle.store(edit waiting, count, bundle.pack(bundle.counting_from(u32(at)), near))
    count += near.count_ones()

    // Even a cover of 0 rounds a density.
    if not is_hollow {
      rounded = bundle.row(k => blend(before[k], 0))
      bundle.store(edit densities, at, bundle.choose(reached & ~near, rounded, before))
    }
  })

  @creases[..count].fill(0)
  for size in 0..3 { count = @add_billows(part, ball, size, count) }
}

// Adds one size of billow to the first `count` waiting points, and applies the ball to those whose
// cover is then known. Returns how many are still waiting.
simd fn Sweep.add_billows(edit self, part: Part, ball: Ball, size: Size, count: Size) -> Size {
  if count == 0 { return 0 }
  shape = part.shape
  is_hollow = part.is_hollow()
  deepest_crease = shape.rough * (billow_rise + crease_depth)
  mean_radius = (ball.radii.x + ball.radii.y + ball.radii.z) / 3
  weight_left = billow_weights[size + 1..].sum()

  // Spare lanes repeat the last point.
  bundle.store(edit @waiting, count, [@waiting[count - 1]; lanes])
  bundle.store(edit @creases, count, [@creases[count - 1]; lanes])
  var left: Size = 0
  for at in 0..count by lanes {
    places = bundle.load(@waiting, at)
    points = Bundle {
      x: bundle.gather(@x, places),
      y: bundle.gather(@y, places),
      z: bundle.gather(@z, places),
    }

    var depths = [F32(0); lanes], scaled = copy points
    for k in 0..lanes {
      offset = points.point(k) - ball.center
      depths[k] = 1 + shape.rough * billow_rise - (offset / ball.radii).length()
      scaled.set(k, offset / mean_radius * billow_scales[size])
    }

    billows = noise.bundle_cells(scaled, part.seed +% u32(size))
    so_far = bundle.load(@creases, at)
    creases = bundle.row(k => so_far[k] + billow_weights[size] * billows[k])
    most = bundle.row(k => depths[k] - deepest_crease * creases[k])
    is_open = bundle.mask(k => {
      least = most[k] - deepest_crease * weight_left
      (weight_left > 0) & (most[k] > 0) & (least < edge_width * slack)
    })

    var above_floor = [F32(1); lanes]
    if lanes_in_base(part, points) & ~is_open != 0 {
      above_floor = bundle.row(k => part.above_floor(points.point(k)))
    }

    before = bundle.gather(@densities, places)
    after = bundle.row(k => {
      skin = smoothstep(0, edge_width, most[k])
      amount = shape.density * (if depths[k] >= deepest_crease + edge_width { 1 } else { skin })
      if is_hollow { before[k] * (1 - amount) } else { blend(before[k], amount * above_floor[k]) }
    })

    for k, density in bundle.choose(is_open, before, after) { @densities[Int(places[k])] = density }
    still_open = is_open & bundle.first_lanes(count - at)
    bundle.store(edit @waiting, left, bundle.pack(places, still_open))
    bundle.store(edit @creases, left, bundle.pack(creases, still_open))
    left += still_open.count_ones()
  }

  left
}

// Returns how many points in a box aren't full yet, and makes them wait.
simd fn Sweep.select(edit self, box: Bounds) -> Size {
  all = Points { x: @x, y: @y, z: @z }
  densities = @densities[..]
  edit waiting = @waiting[..]
  var count: Size = 0
  visit_bins(@bins, @starts, box, (at, in_bins) => {
    before = bundle.load(densities, at)
    chosen = in_bins & lanes_in(box, all.bundle(at)) & bundle.mask(k => before[k] != 1)
    bundle.store(edit waiting, count, bundle.pack(bundle.counting_from(u32(at)), chosen))
    count += chosen.count_ones()
  })

  count
}

simd fn Sweep.apply_wisp(edit self, part: Part, streak: Streak) {
  for k in 0..@select(part.reach) {
    at = Int(@waiting[k])
    point = vec3(@x[at], @y[at], @z[at])
    cover = streak_cover(streak, part.shape.rough, part.seed, point)
    amount = wisp_density * part.shape.density * cover * part.above_floor(point)
    @densities[at] = blend(@densities[at], amount)
  }
}
