import shading { Vec3, vec3 }
import ./fixtures
import ./untuned

// Returns the most of the margin that any point needs, among some in a random block. That's 1 where
// the output just reaches the envelope, and 0 or less where it would do without a margin.
fn share_of_margin_used(model: Model, edit rng: random.Rng) -> F64 {
  shape = Envelope.of(model)
  corner = [lanes * rng.below(14), block_height * rng.below(14), rng.below(226)]
  var band = Band.new(corner[1], corner[2], 4), most = -F64.infinity()
  band.measure(shape, corner[0])
  for _ in 0..400 {
    point = vec3(
      coordinate_in(corner[0], lanes - 1, edit rng),
      coordinate_in(corner[1], block_height - 1, edit rng),
      coordinate_in(corner[2], 3, edit rng),
    )

    output = untuned.output(model, untuned.hidden_layer(model, untuned.features(model, point)))
    used = 1 + (F64(output) - blend_at(band, corner, point)) / F64(shape.margin)
    expect used.is_finite()
    most = max(most, used)
  }

  most
}

// Somewhere in a run of the finest cells. It's usually on a level's wall, where peaks are.
fn coordinate_in(first: Int, cell_count: Int, edit rng: random.Rng) -> F32 {
  anywhere = F32((F64(first) + 0.001 + (F64(cell_count) - 0.002) * rng.float()) / 229)
  cells = grid.resolutions[rng.below(8)]
  wall = (anywhere * cells).round() / cells
  if rng.chance(0.8) and F32(first) <= wall * 229 < F32(first + cell_count) {
    wall
  } else {
    anywhere
  }
}

fn blend_at(band: Band, corner: [Int; 3], point: Vec3) -> F64 {
  at = (point * 229).to_f64()
  var blend = 0.0
  for x in Int(at.x)..=Int(at.x) + 1 {
    for y in Int(at.y)..=Int(at.y) + 1 {
      for z in Int(at.z)..=Int(at.z) + 1 {
        share = [at.x - F64(x), at.y - F64(y), at.z - F64(z)].map(gap => 1 - gap.abs())
        total = band.totals[z - corner[2]][y - corner[1]][x - corner[0]]
        blend += share[0] * share[1] * share[2] * F64(total)
      }
    }
  }

  blend
}

// Every entry is 1 or -1, so its features are as steep as they can be for their size.
fn steep_model(weights: List<F32>) -> Model {
  model = fixtures.random_model(7)
  Model { ..model, tables: model.tables.map(entry => if entry < 0 { F32(-1) } else { 1 }), weights }
}

test "no output is above the envelope, anywhere in a cube" (seed: u8) {
  var rng = random.new(seed)
  model = if seed % 2 == 0 { fixtures.random_model(seed) } else { fixtures.patchy_model(seed) }
  expect share_of_margin_used(model, edit rng) < 0.5
}

test "with one steep feature there's no slack, and rounding needs under half the margin" (
  seed: u8,
) {
  var rng = random.new(seed), weights = List.filled(1089, F32(0))
  (feature, unit) = (4 * each(0..8) + rng.below(4), rng.below(32))
  weights[32 * feature + unit] = F32(rng.normal() * 10.0.powi(rng.between(-3, 5)))
  weights[1056 + unit] = F32(10.0.powi(rng.between(-3, 5)))
  model = steep_model(weights)
  expect -0.01 < share_of_margin_used(model, edit rng) < 0.5
}

test "where all the sums are long and nothing cancels, rounding needs under half the margin" (
  seed: u8,
) {
  var rng = random.new(seed)

  // Even tables and units that are always on leave the envelope no slack either.
  entries = List.filled_by(32, _ => F32(rng.float()))
  tables = List.filled_by(grid.tables_size, at => entries[at / grid.table_size * 4 + at % 4])
  var weights = List.filled_by(1089, _ => F32(rng.float()))
  if rng.chance(0.5) {
    for edit weight in weights[1056..] { weight = -weight }
  }

  expect -0.5 < share_of_margin_used(Model { ..fixtures.fog(0), tables, weights }, edit rng) < 0.5
}

test "the margin allows for a single large entry, wherever it is" (seed: u32) {
  var rng = random.new(seed), model = fixtures.random_model(1)
  at = rng.choice([
    0,
    grid.tables_size - 1,
    rng.below(grid.tables_size),
    rng.below(grid.tables_size),
  ]) else 0
  model.tables[at] = if rng.chance(0.5) { 1e5 } else { -1e5 }
  feature = at / 32_768 * 4 + at % 4
  reach =
    List.filled_by(32, unit => model.weights[32 * feature + unit] * model.weights[1056 + unit])
  expect (rounding_margin(model) / (1e5 * reach.sum(F32.abs))).is_near(2.5e-4, 1e-6)
}

test "a number that could overflow leaves no bound at all" {
  var model = fixtures.random_model(1)
  match each(0..4) {
    0 => model.tables[0] = -2e6
    1 => model.tables[grid.tables_size - 1] = 2e6
    2 => model.weights[0] = -2e6
    else => model.weights[1088] = 2e6
  }

  expect rounding_margin(model) == F32.infinity()
}
