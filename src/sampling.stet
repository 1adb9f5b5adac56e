// Draws random samples of a field, to train a model on or to judge it by.
import random
import shading { Vec3, vec3 }
import ./bounds { Bounds }
import ./bundle { Points }
import ./field { Field }
import ./gradient { Sample }

// Samples lie on a lattice with this many steps along a side of the unit cube. That's far finer
// than any grid, and an F32 holds each of its positions exactly.
const lattice_steps = 1 << 22

// Each block of samples has a random stream of its own, so that threads can't affect them.
const block_size = 4096

// Most training samples go where the detail is, and the rest keep the open air clear.
const training_share_near_shapes = 0.8

pub type Purpose = training | judging_box | judging_shapes

data LatticePoint { x: Int, y: Int, z: Int }

pub fn draw(field: Field, purpose: Purpose, count: Size, seed: u32) -> List<Sample> {
  whole = field.bounds.local()
  boxes = field.shape_boxes().map(box => Bounds {
    low: field.bounds.to_local(box.low),
    high: field.bounds.to_local(box.high),
  })

  // Detail is on a shape's surface, so shapes are chosen by their area.
  areas = field.shape_boxes().map(half_area)
  share_near_shapes = match purpose {
    :training => training_share_near_shapes
    :judging_box => 0.0
    :judging_shapes => 1.0
  }

  var samples = List.filled(count, Sample { point: Vec3.zero(), density: 0 })
  samples.parallel_chunks(8 * block_size, (start, edit part) => {
    var rng = random.new(seed), x = List<F32>(), y = List<F32>(), z = List<F32>()
    for at, edit sample in part {
      if at % block_size == 0 { rng = random.stream(seed, start + at + Int(purpose)) }
      box = if rng.chance(share_near_shapes) {
        boxes[rng.weighted(areas) else panic("a field has a shape with some area")]
      } else {
        whole
      }

      sample.point = snap(point_in(box, edit rng), purpose).position()
      x.push(sample.point.x)
      y.push(sample.point.y)
      z.push(sample.point.z)
    }

    for at, density in field.local_densities(Points { x, y, z }) { part[at].density = density }
  })

  samples
}

// Moves a point to a lattice point of the unit cube. Training has the lattice's even planes, and
// judging has its odd ones.
fn snap(point: Vec3, purpose: Purpose) -> LatticePoint {
  steps = point * F32(lattice_steps)
  pair = (steps.x / 2).to_int_clamped(0, lattice_steps / 2 - 1)
  LatticePoint {
    x: 2 * pair + Int(purpose is not :training),
    y: steps.y.to_int_clamped(0, lattice_steps),
    z: steps.z.to_int_clamped(0, lattice_steps),
  }
}

// Whatever the random numbers are, a model is never judged at a lattice point that it trained on.
pub proof fn judged_points_are_unseen(trained: Vec3, judged: Vec3, purpose: Purpose) {
  require purpose is not :training

  claim snap(trained, :training) != snap(judged, purpose)
}

fn LatticePoint.position(self) -> Vec3 { vec3(F32(@x), F32(@y), F32(@z)) / F32(lattice_steps) }

fn point_in(box: Bounds, edit rng: random.Rng) -> Vec3 {
  box.low + box.size() * vec3(F32(rng.float()), F32(rng.float()), F32(rng.float()))
}

fn half_area(box: Bounds) -> F64 {
  size = box.size().to_f64()
  size.x * size.y + size.y * size.z + size.z * size.x
}
