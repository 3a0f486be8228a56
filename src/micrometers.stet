// A rig is driven in whole micrometers of its tractor's rear axle, so that its steps add up to a
// move exactly.

import ./problem { Quantity }

const micrometers_per_meter = 1e6

// No move may be more micrometers than this.
pub const longest_move = whole_micrometers_in(Quantity.move_distance.high)

// Rounds a distance to the nearest micrometer.
pub fn micrometers_in(distance: F64) -> Size? {
  claim if 0.0 <= distance <= 1000.0 { result is some(count) and count <= 1_000_000_000 }

  prove if 0.0 <= distance <= 1000.0 { 0.0 <= (distance * micrometers_per_meter).round() <= 1e9 }
  Size.of(try (distance * micrometers_per_meter).round().to_int())
}

// Rounds a distance down, to a count that has room to be added to.
pub fn whole_micrometers_in(distance: F64) -> Size {
  (distance * micrometers_per_meter).to_int_clamped(0, 1 << 56)
}

pub fn meters(micrometers: Int) -> F64 { F64(micrometers) / micrometers_per_meter }

pub proof fn rounds_to_nearest(distance: F64, wanted: Int, done: Int) {
  require 0.0 <= distance <= 1000.0, 0 <= done <= wanted
  require micrometers_in(distance) is some(all) and all == wanted

  claim if done == wanted {
    (meters(done) - distance).abs() < 6e-7
  } else {
    meters(done) < distance
  }
}
