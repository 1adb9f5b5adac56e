// Scatters points inside each puff and wisp. A thin or slanting one fills next to none of its box.
part of field

// How many points to find, and how many tries to give up after. So a sliver gets fewer points.
type Quota { points: Size, tries: Size }

// Enough to tell a model's share of a shape to within a few hundredths. These points decide the
// warnings, and whether a description has any cloud, but have no effect on a model.
const judging_quota = Quota { points: 256, tries: 16_384 }

// This leaves out the shapes whose boxes are below the floor.
pub fn Field.shape_count(self) -> Size { @parts.size }

pub fn Field.line_of(self, shape: Size) -> Int { @parts[shape].shape.line }

// Returns points in world coordinates, spread evenly over wherever a shape has cloud left. They
// don't depend on a fit's options.
pub fn Field.points_inside(self, shape: Size) -> List<Vec3> {
  part = @parts[shape]
  if part.is_hollow() { return [] }

  hollows = @clearings.filter(hollow => hollow.can_carve(part))
  scatter(part.shape, part.reach, judging_quota, point => {
    leaves_cloud(part.amount(point)) and hollows.all(hollow => hollow.amount(point) < 1)
  })
}

// Blending rounds the very faintest cloud away.
fn leaves_cloud(amount: F32) -> Bool { blend(0, amount) > 0 }

// Whether the points inside any shape show cloud.
pub fn Field.has_cloud(self) -> Bool {
  claim if result {
    any point: Vec3 { @density(point) > 0 }
  }

  for shape in 0..@shape_count() {
    for point in @points_inside(shape) {
      if @density(point) > 0 { return true }
    }
  }

  false
}

// Says of each of some points in a shape whether it's in open air, where no other shape leaves
// cloud.
pub fn Field.in_open_air(self, shape: Size, points: [Vec3]) -> List<Bool> {
  own = @parts[shape]
  others = @parts.filter(part => {
    part.shape.line != own.shape.line and part.reach.intersection(own.reach) is not none
  })

  sweep_over(others, Sweep.in_world(@bounds, points)).map(density => density == 0)
}

fn Part.can_carve(self, other: Part) -> Bool {
  @shape.line > other.shape.line and @reach.intersection(other.reach) is not none
}

// Returns the wanted points among some that are spread evenly around a shape.
fn scatter(shape: Shape, box: Bounds, quota: Quota, is_wanted: fn(Vec3) -> Bool) -> List<Vec3> {
  var rng = random.new(seed_of(shape)), points = List<Vec3>()
  for _ in 0..quota.tries {
    point = point_around(shape, box, edit rng) else continue
    if is_wanted(point) {
      points.push(point)
      if points.size == quota.points { break }
    }
  }

  points
}

// Draws evenly from a volume that holds a shape closely: a ball's box, or a wisp before it tapers.
fn point_around(shape: Shape, box: Bounds, edit rng: random.Rng) -> Vec3? {
  shares = Vec3.zero().map(_ => F32(rng.float()))
  :wisp(streak) = shape.form else return box.low + box.size() * shares

  // The slices are parallel, so those through even steps of the axis are evenly spaced.
  axis = streak.to - streak.from
  along = try slice_through(axis, streak.bend, axis * shares.x)
  core = axis * along + streak.bend * (4 * along * (1 - along))

  facing = slice_facing(axis, streak.bend).normalize_or_zero()
  sideways = try facing.unit_perpendicular()
  angle = F32(tau) * shares.y
  outwards = sideways * angle.cos() + facing.cross(sideways) * angle.sin()
  streak.from + (core + outwards * (streak.radius * shares.z.sqrt()))
}
