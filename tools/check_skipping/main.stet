// Reads a model from standard input, and fails if the renderer would skip any of its cloud.
//
// Features only peak on the walls of some level's cells. So this tries every point of the box where
// three walls cross, and the middle of every gap between them: up to half a billion points.
import io
import parallel
import shading { Vec3, vec3 }
import /src/bundle { Bundle, lanes }
import /src/grid
import /src/model { Model, Scratch }
import /src/model_file
import /src/occupancy { Occupancy, flag_reach }

data Tally { points: Int = 0, skipped: Int = 0, lost: Vec3? = none }

// Every level's walls from 0 to `side`, and that too, in order.
fn walls_up_to(side: F32) -> List<F32> {
  var walls: List<F32> = [side]
  for resolution in grid.resolutions {
    for wall in 0..Int(resolution) { walls.push(min(F32(wall) / resolution, side)) }
  }

  walls.sort_by(wall => wall)
  walls.dedup()
  walls
}

fn middles(walls: [F32]) -> List<F32> {
  List.filled_by(walls.size - 1, at => (walls[at] + walls[at + 1]) / 2)
}

simd fn check_plane(model: Model, occupancy: Occupancy, xs: [F32], ys: [F32], z: F32) -> Tally {
  high = model.bounds.local().high
  var tally = Tally {}, scratch = Scratch.new()
  for y in ys {
    for first in 0..xs.size by lanes {
      points = Bundle.by(k => vec3(xs[min(first + k, xs.size - 1)], y, z))

      // A flag is for a whole cube, so it's asked at both of the cube's ends.
      below = Bundle.by(k => points.point(k).map(at => at - 0.999 * flag_reach)).clamp(high)
      kept = occupancy.maybe_cloudy(points) & occupancy.flagged(points) & occupancy.flagged(below)
      tally.points += lanes
      tally.skipped += lanes - kept.count_ones()
      if kept == bundle.all_lanes { continue }

      densities = model.densities(points, edit scratch)
      lost = bundle.mask(k => densities[k] != 0) & ~kept
      if lost != 0 { tally.lost = points.point(lost.trailing_zeros()) }
    }
  }

  tally
}

fn main() -> u8 {
  model = model_file.decode(io.read_stdin())
  occupancy = Occupancy.of(model)
  high = model.bounds.local().high
  walls = List.filled_by(3, axis => walls_up_to(high.component(axis)))
  tallies = [walls, walls.map(along => middles(along))].flat_map(axes => {
    parallel.map(axes[2], z => check_plane(model, occupancy, axes[0], axes[1], z))
  })

  for tally in tallies {
    if tally.lost is some(point) { return io.report(1, "cloud is skipped at {point}") }
  }

  // The percentage that's skipped.
  Console.print("{100 * tallies.sum(it => it.skipped) / tallies.sum(it => it.points)}")
  0
}
