// Sixteen rays that are close together, and step through the box side by side.
//
// A ray takes its own steps from where it enters the box. Those that enter later wait some of the
// packet's turns, which keeps the rays' points together, so that they can skip clear air as one.
import shading { Vec3, vec3 }
import ./bundle { Bundle, Mask, Row, at_least, at_most, lanes, pad }
import ./occupancy { Occupancy, flag_reach }
import ./ray { Rays }

// This is far more than rounding can move a point that's in or near the box.
const slack: F32 = 1e-5

pub type Packet {
  high: Vec3,  // the box's corner, across from the origin
  step: F32,
  entries: Bundle,  // starting from the box keeps the steps precise when the camera is far away
  directions: Bundle,
  offsets: Row,
  first_turns: Row,
  step_counts: Row,
  turn_count: Int,
  trail: Trail? = none,
  turn: Int = -lanes,                        // the first of the sixteen that were last surveyed
  pending: Mask = 0,                         // which of those are still to be taken
  maybe_cloudy: [Mask; lanes] = [0; lanes],  // the rays, for each of those
  pub marching: Mask,                        // the rays that haven't been stopped
  pub readonly points: Bundle,               // the latest turn's
  pub readonly chosen: Mask = 0,             // those of them that may be cloudy
}

// A line such that each turn's points are in the cube of `flag_reach` from the line's own.
data Trail { start: Vec3, stride: Vec3 }

// Each ray's steps start its offset of a step into the box from the origin to `high`.
pub inline fn Packet.new(rays: Rays, offsets: Row, wanted: Mask, high: Vec3, step: F32) -> Packet? {
  (enter, leave) = spans(rays, high)
  marching = wanted & bundle.mask(k => enter[k] < leave[k])
  if marching == 0 { return none }

  (origins, along) = (rays.origins.pad(marching), rays.directions.pad(marching))
  (near, far, starts) = (pad(enter, marching), pad(leave, marching), pad(offsets, marching))
  entries = Bundle.by(k => origins.point(k) + along.point(k) * near[k])
  step_counts = bundle.row(k => ((far[k] - near[k]) / step - starts[k]).ceil())

  nearest = bundle.lowest(near)
  first_turns = bundle.row(k => ((near[k] - nearest) / step + starts[k]).floor())
  turn_count = Int(bundle.highest(bundle.row(k => first_turns[k] + step_counts[k])))
  var packet = Packet {
    high,
    step,
    entries,
    directions: along,
    offsets: starts,
    first_turns,
    step_counts,
    turn_count,
    marching,
    points: entries,
  }

  packet.trail = packet.find_trail()
  packet
}

// Gives what `Ray.span_in` does for each lane. A ray that misses enters no sooner than it leaves.
inline fn spans(rays: Rays, high: Vec3) -> (Row, Row) {
  var enter = [F32(0); lanes], leave = [F32.infinity(); lanes]
  starts = [rays.origins.x, rays.origins.y, rays.origins.z]
  speeds = [rays.directions.x, rays.directions.y, rays.directions.z]
  for axis in 0..3 {
    side = high.component(axis)
    for k in 0..lanes {
      (start, speed) = (starts[axis][k], speeds[axis][k])
      end_if_still = if (0 <= start) & (start <= side) { F32.infinity() } else { 0 }
      (first, second) = ((0 - start) / speed, (side - start) / speed)
      enter[k] = at_least(if speed == 0 { 0 } else { at_most(first, second) }, enter[k])
      leave[k] = at_most(if speed == 0 { end_if_still } else { at_least(first, second) }, leave[k])
    }
  }

  (enter, leave)
}

// These may be outside the box.
inline fn Packet.points_at(self, turn: Int) -> Bundle {
  Bundle.by(k => {
    distance = (F32(turn) - @first_turns[k] + @offsets[k]) * @step
    @entries.point(k) + @directions.point(k) * distance
  })
}

// Each ray is straight, so what holds of the first turn and the last holds of those between.
inline fn Packet.find_trail(self) -> Trail? {
  (first, last) = (@points_at(0), @points_at(@turn_count + 1))
  (start, end) = (first.lowest(), last.lowest())
  size = (first.highest() - start).max(last.highest() - end).max_abs_component()
  if size + 2 * slack > flag_reach { return none }
  Trail { start: start - vec3(slack, slack, slack), stride: (end - start) / F32(@turn_count + 1) }
}

// Goes on to the next turn in which a marching ray may be in the cloud, and says if there was one.
pub inline fn Packet.advance(edit self, occupancy: Occupancy) -> Bool {
  while @marching != 0 {
    if @pending == 0 and not @survey(occupancy) { break }
    next = @pending.trailing_zeros()
    @pending &= @pending - 1
    @chosen = @marching & @maybe_cloudy[next]
    if @chosen != 0 {
      @points = @points_at(@turn + next).clamp(@high)
      return true
    }
  }

  false
}

// Looks ahead, sixteen turns at a time, until some are pending, and says if any are. No branch
// waits for a turn's answer, so the processor works on several at once.
simd fn Packet.survey(edit self, occupancy: Occupancy) -> Bool {
  @pending = 0
  while @pending == 0 and @turn + lanes < @turn_count {
    @turn += lanes
    turns = bundle.first_lanes(@turn_count - @turn)
    if @trail is some(trail) {
      corners = Bundle.by(k => trail.start + trail.stride * (F32(@turn) + F32(k))).clamp(@high)
      flagged = turns & occupancy.flagged(corners)
      @pending = @try_each(
        flagged,
        (next, points) => occupancy.maybe_cloudy_near(corners.point(next), points),
      )
    } else {
      flagged = @try_each(turns, (_, points) => occupancy.flagged(points))
      @pending = @try_each(flagged, (_, points) => occupancy.maybe_cloudy(points))
    }
  }

  @pending != 0
}

// Notes the rays that pass a test in each of some turns, and returns the turns in which any do.
inline fn Packet.try_each(edit self, turns: Mask, passing: fn(Int, Bundle) -> Mask) -> Mask {
  var left = turns, kept: Mask = 0
  while left != 0 {
    next = left.trailing_zeros()
    left &= left - 1
    rays = @inside_at(@turn + next) & passing(next, @points_at(@turn + next).clamp(@high))
    @maybe_cloudy[next] = rays
    kept |= u16(rays != 0) << next
  }

  kept
}

// The marching rays that take a step in a turn.
inline fn Packet.inside_at(self, turn: Int) -> Mask {
  steps = bundle.row(k => F32(turn) - @first_turns[k])
  @marching & bundle.mask(k => steps[k] >= 0) & bundle.mask(k => steps[k] < @step_counts[k])
}
