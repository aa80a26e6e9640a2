// Made-up pearls, for trying the program without a scanner. Lengths are in micrometers.
import random
import ./scans { Radius }
import ./sphere { Sphere, Vector }

// A groove around the axis. Its height along the axis, from -1 to 1, is a share of the radius.
pub data Ring { height: F64, depth: F64 }
pub data Dimple { center: Vector, depth: F64 }

pub data Form {
  radius: F64,
  axis: Vector = Vector { x: 0.36, y: 0.48, z: 0.8 },
  stretch: F64 = 0.0,  // This is above 0 for an oval, and below for a button.
  taper: F64 = 0.0,    // This makes one end of the axis pointed, like a drop's.
  rings: List<Ring> = [],
  dimples: List<Dimple> = [],
  noise: F64 = 0.0,  // This is the standard deviation of the scanner's error.
}

// These are shares of the radius.
const ring_width = 0.07
const dimple_width = 0.1

// Returns a form like those of a real harvest, where few pearls are round and a quarter have rings.
pub fn Form.random(edit rng: random.Rng) -> Form {
  irregularity = rng.float().powi(2)
  ring_count = if rng.chance(0.25) { rng.between(1, 4) } else { 0 }
  Form {
    radius: 4000.0 + 1500.0 * (rng.float() + rng.float()),
    axis: random_direction(edit rng),
    stretch: irregularity * (0.3 * rng.float() - 0.1),
    taper: irregularity * 0.06 * rng.float(),
    rings: List.filled_by(ring_count, _ => {
      Ring { height: 1.4 * rng.float() - 0.7, depth: 100.0 + 100.0 * rng.float() }
    }),
    dimples: List.filled_by(rng.below(4), _ => {
      Dimple { center: random_direction(edit rng), depth: 50.0 + 100.0 * rng.float() }
    }),
    noise: 3.0,
  }
}

pub fn random_direction(edit rng: random.Rng) -> Vector {
  Vector { x: rng.normal(), y: rng.normal(), z: rng.normal() }.unit()
}

// Falls smoothly from 1 at the middle of a hollow to 0 at its rim, where the distance is 1.
fn hollow(squared_distance: F64) -> F64 { max(1.0 - squared_distance, 0.0).powi(2) }

fn Form.radius_toward(self, direction: Vector) -> F64 {
  height = direction.dot(@axis)
  oval = height * height - 1.0 / 3.0
  drop = 2.5 * height.powi(3) - 1.5 * height
  var radius = @radius * (1.0 + @stretch * oval + @taper * drop)
  for ring in @rings {
    radius -= ring.depth * hollow(((height - ring.height) / ring_width).powi(2))
  }

  for dimple in @dimples {
    radius -= dimple.depth
      * hollow((2.0 - 2.0 * direction.dot(dimple.center)) / dimple_width.powi(2))
  }

  radius
}

pub fn Form.scan(self, sphere: Sphere, edit rng: random.Rng) -> List<Radius> {
  sphere.directions.map(direction => {
    measured = (@radius_toward(direction) + @noise * rng.normal()).round()
    u16(measured.to_int(1, scans.max_radius) else panic("a sample is the size of a pearl"))
  })
}

// Returns the scan of one pearl from the harvest that the seed stands for.
pub fn random_scan(sphere: Sphere, seed: Int, index: Int) -> List<Radius> {
  var rng = random.stream(seed, index)
  Form.random(edit rng).scan(sphere, edit rng)
}
