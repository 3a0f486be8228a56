// Works out where a move along a stretch would end, and how well it would keep to the track. It
// knows nothing of the yard, so no plan that's made from it can steer around an obstacle.

import ./motion { Pose, roll }
import ./progress { Alignment, Progress, measure }
import ./regulator { Model, Outcome }
import ./rig { Rig }
import ./stretch { Stretch, end_margin }

// Each move is this many meters long, unless it ends its stretch. That's two legs per meter.
pub const full_move = 0.5

// Each of these is how many meters off the track are as bad as one radian of something else.
const turned_weight = 2.0
const marker_turned_weight = 0.2
const steering_change_weight = 0.2
const steering_weight = 0.001
const swing_weight = 0.5

// A hitch's angle is free until this part of its limit is left. The limit is as bad as a meter.
const hitch_margin = 0.05

// Rates are found by adding this to one number at a time. It's far above a map's rounding.
const nudge = 1e-5

// A rig partway along a stretch. It has no steering until it has made a move there.
pub data Spot { pose: Pose, progress: Progress<Alignment>, steering: F64? }

pub spec fn Spot.suits(self, rig: Rig) -> Bool { @pose.hitch_angles.size == rig.trailers.size }

// Returns the numbers that the next move depends on.
pub fn Spot.state(self) -> List<F64> {
  [@pose.position.x, @pose.position.y, @pose.heading, @steering else 0.0] + @pose.hitch_angles
}

// Changes one number of the state a little.
fn Spot.nudged(take self, index: Size) -> Spot {
  require index < 4 + @pose.hitch_angles.size

  match index {
    0 => @pose.position.x += nudge
    1 => @pose.position.y += nudge
    2 => @pose.heading += nudge
    3 => @steering = @steering.map(angle => angle + nudge)
    else => @pose.hitch_angles[index - 4] += nudge
  }

  self
}

pub data Forecast { from: Spot, distance: F64, steering: F64, to: Spot }

pub spec fn Forecast.suits(self, rig: Rig) -> Bool { @from.suits(rig) and @to.suits(rig) }

pub spec fn Forecast.is_drivable(self, rig: Rig) -> Bool {
  0.0 <= @distance <= 0.5 and @steering.abs() <= rig.tractor.max_steering
}

// Forecasts a full move, or else as many whole millimeters as stay short of the stretch's end.
pub fn forecast(rig: Rig, stretch: Stretch, from: Spot, steering: F64) -> Forecast {
  proved require from.suits(rig) and steering.abs() <= rig.tractor.max_steering

  claim result.suits(rig) and result.is_drivable(rig)

  full = forecast_over(rig, stretch, from, full_move, steering)
  if full.to.progress.remaining > end_margin { return full }

  var short = 0, long = 500
  while short + 1 < long {
    invariant 0 <= short < long <= 500

    middle = (short + long) / 2
    part = forecast_over(rig, stretch, from, F64(middle) / 1000.0, steering)
    if part.to.progress.remaining > end_margin { short = middle } else { long = middle }
  }

  forecast_over(rig, stretch, from, F64(short) / 1000.0, steering)
}

fn forecast_over(rig: Rig, stretch: Stretch, from: Spot, distance: F64, steering: F64) -> Forecast {
  proved require from.suits(rig)

  claim result.suits(rig)

  // `roll` is accurate over a quarter of a trailer's wheelbase, or of the turning radius.
  var sharpest = steering.tan().abs() / rig.tractor.body.wheelbase
  for trailer in rig.trailers { sharpest = max(sharpest, 1.0 / trailer.body.wheelbase) }
  steps = (4.0 * sharpest * distance).ceil().to_int_clamped(1, 200)

  signed = if stretch.direction == :forward { distance } else { -distance }
  var pose = copy from.pose
  for _ in 0..steps { pose = roll(rig, pose, signed / F64(steps), steering) }

  progress = measure(stretch, rig, pose, from.progress.place)
  Forecast { from, distance, steering, to: Spot { pose, progress, steering } }
}

// Returns each thing that's wrong with the move. Its cost is the sum of their squares.
fn Forecast.errors(self, rig: Rig) -> List<F64> {
  proved require @suits(rig)

  claim result.size == 5 + 2 * rig.trailers.size

  place = @to.progress.place
  share = @distance.sqrt()
  (before, after) = (@from.pose.hitch_angles, @to.pose.hitch_angles)

  // Without this, a plan for several trailers would fold the rig up to gain a few millimeters.
  swings = List.filled_by(after.size, i => (after[i] - before[i]) * swing_weight)
  excesses = List.filled_by(after.size, i => {
    spare = 1.0 - after[i].abs() / rig.trailers[i].max_hitch_angle
    max(1.0 - spare / hitch_margin, 0.0)
  })

  // The track says little of the tractor's last few meters, where it could miss the end's line. So
  // it's also drawn to face as the original did, less and less as it's further from that one's
  // path.
  nearness = 1.0 / (1.0 + place.marker_stray.powi(2))
  [
    place.sideways * share,
    place.turned * turned_weight * share,
    place.marker_turned * marker_turned_weight * nearness * share,
    (@steering - (@from.steering else @steering)) * steering_change_weight,
    @steering * steering_weight,
  ]
    + swings
    + excesses
}

pub fn Forecast.cost(self, rig: Rig) -> F64 {
  proved require @suits(rig)

  var cost = 0.0
  for error in @errors(rig) { cost += error * error }
  cost
}

// Returns how the move's outcome would change with its start and its steering.
pub fn Forecast.model(self, rig: Rig, stretch: Stretch) -> Model {
  proved require @suits(rig)

  claim result.has_size(4 + rig.trailers.size)

  base = Outcome { state: @to.state(), errors: @errors(rig) }
  by_state = List.filled_by(base.state.size, index => {
    forecast_over(rig, stretch, (copy @from).nudged(index), @distance, @steering)
      .rates_from(base, rig)
  })

  by_steering =
    forecast_over(rig, stretch, @from, @distance, @steering + nudge).rates_from(base, rig)
  lock = rig.tractor.max_steering
  Model {
    errors: base.errors,
    by_state,
    by_steering,
    least_change: -lock - @steering,
    most_change: lock - @steering,
  }
}

fn Forecast.rates_from(self, base: Outcome, rig: Rig) -> Outcome {
  proved require @suits(rig)
    and base.state.size == 4 + rig.trailers.size
    and base.errors.size == 5 + 2 * rig.trailers.size

  claim result.state.size == base.state.size and result.errors.size == base.errors.size

  (state, errors) = (@to.state(), @errors(rig))
  Outcome {
    state: List.filled_by(state.size, i => (state[i] - base.state[i]) / nudge),
    errors: List.filled_by(errors.size, i => (errors[i] - base.errors[i]) / nudge),
  }
}
