// The light that reaches each point of a cloud, and how much of it is scattered to the camera.
import ./bundle { Bundle, Colors, Row, at_least }
import ./model { Model }
import ./occupancy { Occupancy }
import ./ray { Bearing }
import ./shadow { ShadowMap }
import ./sky { Sky }

pub type Shadows {
  thickness: F32,
  towards_sun: ShadowMap,
  upwards: ShadowMap,
  downwards: ShadowMap,
}

// `view` is the azimuth that the camera faces.
pub fn Shadows.cast(
  model: Model,
  occupancy: Occupancy,
  sun: Bearing,
  view: F32,
  thickness: F32,
  steps: Size,
) -> Shadows {
  // The sky's light is soft, so its shadows can be coarser.
  (fine, coarse) = ((3 * steps).ceil_div(4), steps.ceil_div(3))
  behind = view + 180
  Shadows {
    thickness,
    towards_sun: ShadowMap.cast(model, occupancy, sun, fine),
    upwards: ShadowMap.cast(model, occupancy, Bearing { azimuth: behind, elevation: 60 }, coarse),
    downwards: ShadowMap.cast(
      model,
      occupancy,
      Bearing { azimuth: behind, elevation: -40 },
      coarse,
    ),
  }
}

// Light that has scattered many times goes deeper, and in all directions. It's imitated by adding
// up three kinds of sunlight, each absorbed less and spread more evenly than the one before.
//
// These are the shares that reach a point: those three, and the sky's from above and from below.
pub type Shares = [Row; 5]

pub inline fn Shadows.shares_at(self, points: Bundle) -> Shares {
  sun = @towards_sun.depths_at(points)
  (up, down) = (@upwards.depths_at(points), @downwards.depths_at(points))
  depths = bundle.row(k => sun[k] * @thickness)
  [
    bundle.row(k => fade(depths[k])),
    bundle.row(k => fade(depths[k] / 4)),
    bundle.row(k => 0.16 / (1 + depths[k] * depths[k] / 100)),
    bundle.row(k => 1 / (1 + 0.3 * up[k] * @thickness)),
    bundle.row(k => 1 / (1 + 0.3 * down[k] * @thickness)),
  ]
}

// Past this depth a share is lost in rounding beside the third, and subnormal floats are slow.
inline fn fade(depth: F32) -> F32 { at_least(-depth, -80).exp() }

// How strongly the first two kinds of sunlight are scattered back along each of some rays.
pub type Phases = [Row; 2]

pub inline fn phases_along(directions: Bundle, sky: Sky) -> Phases {
  cosines = bundle.row(k => directions.point(k).dot(sky.sun))
  [
    bundle.row(k => 0.75 + 0.3 * henyey_greenstein(cosines[k], 0.7)),
    bundle.row(k => 0.45 * henyey_greenstein(cosines[k], 0.2)),
  ]
}

// How strongly droplets scatter light through an angle, where 1 is the average over all angles.
inline fn henyey_greenstein(cosine: F32, forwardness: F32) -> F32 {
  spread = 1 + forwardness * forwardness - 2 * forwardness * cosine
  (1 - forwardness * forwardness) / (spread * spread.sqrt())
}

// Returns the light that points of the cloud scatter towards the camera.
pub inline fn scattered(shares: Shares, phases: Phases, sky: Sky) -> Colors {
  Colors.by(k => {
    sun = phases[0][k] * shares[0][k] + phases[1][k] * shares[1][k] + shares[2][k]
    sky.sunlight * (2 * sun)
      + sky.light_from_above * shares[3][k]
      + sky.light_from_below * shares[4][k]
  })
}
