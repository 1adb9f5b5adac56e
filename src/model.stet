// A fitted cloud: its box, its hash tables and its network.
import random
import shading { Vec3 }
import ./bounds { Bounds }
import ./bundle { Bundle, Mask, Row, lanes }
import ./grid
import ./network

// Clear air is trained to an output this far below 0, so that the noise from colliding corners
// doesn't leave specks in the sky.
const clear_margin: F32 = 0.1

pub data Model { bounds: Bounds, tables: List<F32>, weights: List<F32> }
  where tables.size == grid.tables_size and weights.size == network.weight_count

// The tables start near zero, so that a slot that no sample reaches adds no noise.
pub fn Model.untrained(bounds: Bounds, edit rng: random.Rng) -> Model {
  tables = List.filled_by(grid.tables_size, _ => 1e-4 * F32(2 * rng.float() - 1))
  weights = List.filled_by(network.weight_count, at => {
    is_bias =
      network.hidden_biases_at <= at < network.output_weights_at or at == network.output_bias_at
    if is_bias { 0 } else { 0.3 * F32(2 * rng.float() - 1) }
  })

  Model { bounds, tables, weights }
}

// Returns the density at a point in world coordinates.
pub fn Model.density(self, point: Vec3) -> F32 {
  claim 0 <= result <= 1

  if not @bounds.has(point) { return 0 }
  @local_densities([@bounds.to_local(point)])[0]
}

// Returns the densities at points of the box, in local coordinates.
pub fn Model.local_densities(self, points: [Vec3]) -> List<F32> {
  claim every density in result { 0 <= density <= 1 }

  var densities = List<F32>(), scratch = Scratch {}
  for group in points.chunks(lanes) {
    densities.extend(@densities(Bundle.of(group), edit scratch)[..group.size])
  }

  densities
}

// Room for a bundle's way through a model.
pub type Scratch {
  inputs: network.Inputs = [[0; 4 * lanes]; grid.level_count],
  rows: grid.FeatureRows = [[0; lanes]; grid.feature_count],
  pub readonly hidden: [network.Hidden; lanes] = [[0; network.hidden_count]; lanes],
}

pub fn Scratch.new() -> Scratch { Scratch {} }

// Returns the densities at a bundle of points of the box, in local coordinates.
pub simd fn Model.densities(self, points: Bundle, edit scratch: Scratch) -> Row {
  claim every density in result { 0 <= density <= 1 }

  grid.encode(@tables, points, edit scratch.inputs)

  outputs = network.forward(@weights, scratch.inputs, edit scratch.hidden)
  bundle.row(lane => to_density(outputs[lane]))
}

// Does the same for the chosen lanes, and gives the others 0. It's faster if the points are close
// together.
pub simd fn Model.close_densities(
  self,
  points: Bundle,
  chosen: Mask,
  edit scratch: Scratch,
) -> Row {
  claim every density in result { 0 <= density <= 1 }

  grid.encode_rows(@tables, points.pad(chosen), edit scratch.rows)
  outputs = network.forward_rows(@weights, scratch.rows, chosen, edit scratch.hidden)
  bundle.choose(chosen, bundle.row(lane => to_density(outputs[lane])), [0; lanes])
}

// The network's output is the square root of the density. That spends its precision on thin cloud,
// where the eye notices errors, and makes a small error in clear air all but invisible.
fn to_density(output: F32) -> F32 {
  if output >= 1 { 1 } else if output > 0 { output * output } else { 0 }
}

// Returns the output that the network is trained to give for a density.
pub inline fn target_for(density: F32) -> F32 {
  if density == 0 { -clear_margin } else { density.sqrt() }
}
