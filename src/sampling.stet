// Draws random samples of a field, to train a model on or to judge it by.
import parallel
import shading { Vec3, vec3 }
import ./bounds { Bounds }
import ./bundle { Bundle, Mask, Points, lanes }
import ./field { Field }
import ./gradient { Columns, Sample }
import ./random_lanes { Lottery, Streams, Ticket }

// Samples lie on a lattice with this many steps along a side of the unit cube. That's far finer
// than any grid, and an F32 holds each of its positions exactly.
const lattice_steps = 1 << 22

// Each block of samples has a random stream of its own, so that threads can't affect them.
const block_size = 4096

// A run of blocks is drawn side by side, by one thread.
const streams_per_run = random_lanes.lanes
const run_size = streams_per_run * block_size

// Most training samples go where the detail is, and the rest keep the open air clear.
const training_share_near_shapes = 0.8

pub type Purpose = training | judging_box | judging_shapes

data LatticePoint { x: Int, y: Int, z: Int }

// Draws the same points whenever it's asked for them.
type Sampler {
  purpose: Purpose,
  seed: u32,
  draws_near_shapes: u64,  // how many of the 2^53 draws choose a shape's box
  lottery: Lottery,

  // Each shape's box, and last the whole one, an axis at a time.
  lows: List<List<F32>>,
  sizes: List<List<F32>>,
}

fn Sampler.new(field: Field, purpose: Purpose, seed: u32) -> Sampler {
  claim result.purpose == purpose

  shape_boxes = field.shape_boxes()
  var boxes = shape_boxes.map(box => Bounds {
    low: field.bounds.to_local(box.low),
    high: field.bounds.to_local(box.high),
  })

  boxes.push(field.bounds.local())

  share_near_shapes = match purpose {
    :training => training_share_near_shapes
    :judging_box => 0.0
    :judging_shapes => 1.0
  }

  Sampler {
    purpose,
    seed,
    draws_near_shapes: u64((share_near_shapes * F64(1 << 53)).ceil()),

    // Detail is on a shape's surface, so shapes are chosen by their area.
    lottery: Lottery.new(shape_boxes.map(half_area)),
    lows: List.filled_by(3, axis => boxes.map(box => box.low.component(axis))),
    sizes: List.filled_by(3, axis => boxes.map(box => box.size().component(axis))),
  }
}

// Draws at least the first `count` points of a run, with a block in each lane.
simd fn Sampler.draw_run(
  self,
  run: Size,
  count: Size,
  edit x: [F32],
  edit y: [F32],
  edit z: [F32],
) {
  proved require x.size == run_size, y.size == run_size, z.size == run_size
  claim every at in 0..min(count, run_size) { is_kept_for(@purpose, x[at]) }

  var streams = Streams.new(@seed, run * run_size + Int(@purpose), block_size)
  var turns = Turns {}, drawn = [[F32(0); turn_count]; 3]
  whole = u32(@lows[0].size - 1)
  for at in 0..min(count, block_size) by lanes {
    invariant every k in 0..run_size {
      if k % block_size < at { is_kept_for(@purpose, x[k]) }
    }

    turns.draw(edit streams, @draws_near_shapes)
    for first in 0..turn_count by lanes {
      invariant every k in 0..first { is_kept_for(@purpose, drawn[0][k]) }

      winners = @lottery.winners(bundle.load(turns.tickets, first))
      is_near = bundle.load(turns.is_near, first)
      var boxes = [whole; lanes]
      for k in 0..lanes {
        boxes[k] = if is_near[k] != 0 { winners[k] } else { whole }
      }

      var places = [[F32(0); lanes]; 3]
      for axis in 0..3 {
        (low, size) = (bundle.gather(@lows[axis], boxes), bundle.gather(@sizes[axis], boxes))
        shares = bundle.load(turns.shares[axis], first)
        places[axis] = bundle.row(k => low[k] + size[k] * shares[k])
      }

      var points = Bundle { x: places[0], y: places[1], z: places[2] }
      for k in 0..lanes {
        invariant every done in 0..k { is_kept_for(@purpose, points.x[done]) }

        proof snapping_keeps_to_a_purpose(points.point(k), @purpose)
        points.set(k, snap(points.point(k), @purpose).position())
      }

      bundle.store(edit drawn[0], first, points.x)
      bundle.store(edit drawn[1], first, points.y)
      bundle.store(edit drawn[2], first, points.z)
    }

    deal(drawn[0], at, edit x)
    deal(drawn[1], at, edit y)
    deal(drawn[2], at, edit z)
  }
}

// The random numbers for a bundle of each block's points. The blocks take turns.
type Turns {
  is_near: [u32; turn_count] = [0; turn_count],           // 1 for a point in a shape's box
  tickets: [Ticket; turn_count] = [0; turn_count],        // these choose the shape
  shares: [[F32; turn_count]; 3] = [[0; turn_count]; 3],  // how far along each of the box's sides
}

const turn_count = streams_per_run * lanes

simd fn Turns.draw(edit self, edit kept: Streams, draws_near_shapes: u64) {
  var streams = kept
  for first in 0..turn_count by streams_per_run {
    chances = streams.tickets()
    streams.advance(_ => true)
    tickets = streams.tickets()
    var is_near = [u64(0); streams_per_run]
    for k in 0..streams_per_run {
      is_near[k] = if random_lanes.draw_for(chances[k]) < draws_near_shapes { 1 } else { 0 }
    }

    streams.advance(k => is_near[k] != 0)
    for k in 0..streams_per_run { @is_near[first + k] = u32(is_near[k]) }
    for k in 0..streams_per_run { @tickets[first + k] = tickets[k] }
    for axis in 0..3 {
      shares = streams.floats()
      for k in 0..streams_per_run { @shares[axis][first + k] = shares[k] }
    }
  }

  kept = streams
}

// Deals a bundle to each block, at `at`, from numbers that the blocks drew in turn.
inline fn deal(drawn: [F32; turn_count], at: Size, edit run: [F32]) {
  proved require run.size == run_size, at + lanes <= block_size
  claim every k in 0..run_size {
    turn = k % block_size - at
    identical(
      run[k],
      if 0 <= turn < lanes { drawn[turn * streams_per_run + k / block_size] } else { (old run)[k] },
    )
  }

  var rows = [[F32(0); lanes]; streams_per_run]
  for k in 0..streams_per_run { rows[k] = bundle.load(drawn, k * lanes) }
  rows = bundle.unzip(bundle.unzip(bundle.unzip(rows)))
  for k in 0..streams_per_run { bundle.store(edit run, k * block_size + at, rows[k]) }
}

// Samples that are loaded a window at a time, as often as they're needed. Points are quick to draw
// again, so only the densities are kept.
pub type Source { field: read Field, sampler: Sampler, count: Size, runs: List<PackedDensities?> }

pub spec fn Source.purpose(self) -> Purpose { @sampler.purpose }

pub fn Source.new(field: Field, purpose: Purpose, count: Size, seed: u32) -> Source {
  claim result.purpose() == purpose

  runs = List<PackedDensities?>.filled(count.ceil_div(run_size), none)
  Source { field, sampler: Sampler.new(field, purpose, seed), count, runs }
}

// Replaces a window's samples with up to `size` of them, from `start` on.
pub fn Source.load(edit self, start: Size, size: Size, edit window: Columns) {
  require start % run_size == 0, size % run_size == 0

  claim @purpose() == old @purpose()
  claim every at in 0..window.size { is_kept_for(@purpose(), window.x[at]) }

  count = min(@count - start, size)
  window.resize(count, room: count.round_up(run_size))
  first = start / run_size
  (field, sampler) = (@field, @sampler)
  edit runs = @runs[first..]
  edit x = window.x[..]
  edit y = window.y[..]
  edit z = window.z[..]
  edit densities = window.densities[..]
  parallel.each_index(count.ceil_div(run_size), k => {
    used = min(count - k * run_size, run_size)
    edit xs = x.chunk(k, run_size)
    edit ys = y.chunk(k, run_size)
    edit zs = z.chunk(k, run_size)
    edit found = densities.chunk(k, run_size)
    edit kept = runs[k]
    sampler.draw_run(first + k, used, edit xs, edit ys, edit zs)
    if kept is some(packed) {
      packed.unpack(edit found)
    } else {
      found[..used].copy_from(field.local_densities(Points {
        x: xs[..used],
        y: ys[..used],
        z: zs[..used],
      }))

      kept = PackedDensities.of(found[..used.round_up(lanes)])
    }
  })
}

pub fn draw(field: Field, purpose: Purpose, count: Size, seed: u32) -> List<Sample> {
  claim every sample in result { is_kept_for(purpose, sample.point.x) }

  var source = Source.new(field, purpose, count, seed), all = Columns.of([])
  source.load(0, count.round_up(run_size), edit all)
  all.samples()
}

// A point inside a shape, in world coordinates, and the sample that a model is judged by there.
//
// A shape can be thinner than the lattice's steps, so the sample keeps the density from before its
// point was moved onto the lattice. That move is under a thousandth of a model's finest cell.
pub data Probe { place: Vec3, sample: Sample }

// Returns the probes inside each of some shapes.
pub fn draw_inside(field: Field, shapes: [Size]) -> List<List<Probe>> {
  claim every probes in result {
    every probe in probes { is_kept_for(:judging_shapes, probe.sample.point.x) }
  }

  points = shapes.map(shape => field.points_inside(shape))
  densities = field.densities(points.flatten())
  var drawn = List<List<Probe>>(), start = 0
  for inside in points {
    drawn.push(List.filled_by(inside.size, at => {
      point = judging_point_near(field.bounds.to_local(inside[at]))
      Probe { place: inside[at], sample: Sample { point, density: densities[start + at] } }
    }))

    start += inside.size
  }

  drawn
}

fn judging_point_near(point: Vec3) -> Vec3 {
  claim is_kept_for(:judging_shapes, result.x)

  proof snapping_keeps_to_a_purpose(point, :judging_shapes)
  snap(point, :judging_shapes).position()
}

// Most samples are clear or full, and those take two bits each.
type PackedDensities { bundles: List<(Mask, Mask)>, others: List<F32> }

simd fn PackedDensities.of(densities: [F32]) -> PackedDensities {
  other_count = densities.count(density => (density != 0) & (density != 1))
  var others = List.filled(other_count + lanes, F32(0)), end: Size = 0
  var bundles = List.filled(densities.size / lanes, (Mask(0), Mask(0)))
  for at in 0..bundles.size {
    row = bundle.load(densities, at * lanes)
    is_other = bundle.mask(k => (row[k] != 0) & (row[k] != 1))
    bundles[at] = (bundle.mask(k => row[k] == 1), is_other)
    bundle.store(edit others, end, bundle.pack(row, is_other))
    end += is_other.count_ones()
  }

  PackedDensities { bundles, others }
}

simd fn PackedDensities.unpack(self, edit densities: [F32]) {
  var end: Size = 0
  for at, (is_full, is_other) in @bundles {
    others = bundle.unpack(bundle.load(@others, end), is_other)
    bundle.store(edit densities, at * lanes, bundle.choose(is_full, [1; lanes], others))
    end += is_other.count_ones()
  }
}

// Moves a point to a lattice point of the unit cube. Training has the lattice's even planes, and
// judging has its odd ones.
inline fn snap(point: Vec3, purpose: Purpose) -> LatticePoint {
  steps = point * F32(lattice_steps)
  pair = (steps.x / 2).to_int_clamped(0, lattice_steps / 2 - 1)
  LatticePoint {
    x: 2 * pair + Int(purpose is not :training),
    y: steps.y.to_int_clamped(0, lattice_steps),
    z: steps.z.to_int_clamped(0, lattice_steps),
  }
}

// Whether the lattice's plane that's nearest to `x` is one of those that a purpose has.
pub spec fn is_kept_for(purpose: Purpose, x: F32) -> Bool {
  opaque
  plane_of(x) % 2 == Int(purpose is not :training)
}

spec fn plane_of(x: F32) -> Int { (F64(x) * 4_194_304 + 0.5).to_int_clamped(0, 8_388_608) }

// So whatever the random numbers are, a model is never judged at a point that it trained on.
pub proof fn judged_points_are_unseen(trained: Vec3, judged: Vec3, purpose: Purpose) {
  require purpose is not :training
  require is_kept_for(:training, trained.x), is_kept_for(purpose, judged.x)

  claim trained != judged
}

proof fn snapping_keeps_to_a_purpose(point: Vec3, purpose: Purpose) {
  claim is_kept_for(purpose, snap(point, purpose).position().x)

  // Rounding doesn't move a point as far as the next plane.
  prove plane_of(snap(point, purpose).position().x) == snap(point, purpose).x
}

inline fn LatticePoint.position(self) -> Vec3 {
  vec3(F32(@x), F32(@y), F32(@z)) / F32(lattice_steps)
}

fn half_area(box: Bounds) -> F64 {
  size = box.size().to_f64()
  size.x * size.y + size.y * size.z + size.z * size.x
}
