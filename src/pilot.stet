// Chooses the steering that keeps a rig on its track. A trailer answers the wheel late, and at
// first the wrong way, so this plans many moves ahead, on into the next stretch. Before each move
// it improves the plan by iterative LQR, and then hands over just the plan's first move.

import ./forecast { Forecast, Spot, forecast, full_move }
import ./progress { Alignment, measure }
import ./regulator { Advice, Outlook }
import ./rig { Rig }
import ./stretch { Stretch }

// A plan covers twice the rig's length, but has from this few to this many moves.
const fewest_moves = 16
const most_moves = 160

// Reversing magnifies any error, so a plan grows by only this many moves before it's improved.
const growth = 2

// A plan stops growing this many meters off a later stretch's track, so that one which can't be
// followed doesn't spoil the stretch before it.
const hopeless_stray = 0.5

// Improving ends after this many rounds, or when a round saves next to nothing.
const most_rounds = 10
const least_saving = 1e-6

data Planned { stretch: Size, move: Forecast, advice: Advice }

spec fn Planned.suits(self, rig: Rig, stretches: [Stretch]) -> Bool {
  @stretch < stretches.size
    and @move.suits(rig)
    and @move.is_drivable(rig)
    and @advice.gains.size == 4 + rig.trailers.size
}

pub type Pilot {
  pub readonly rig: read Rig,
  pub readonly stretches: [Stretch],
  plan: List<Planned>,
}
  claim @rig.tractor.max_steering > 0.0
  claim every planned in @plan { planned.suits(@rig, @stretches) }

pub fn Pilot.new(rig: Rig, stretches: [Stretch]) -> Pilot {
  proved require rig.makes_sense()

  Pilot { rig, stretches, plan: [] }
}

// Returns the move to make from here, and expects it to be made.
pub fn Pilot.next_move(edit self, stretch: Size, from: Spot) -> Forecast {
  proved require stretch < @stretches.size and from.suits(@rig)

  claim result.is_drivable(@rig)
  claim identical(@rig, old @rig) and identical(@stretches, old @stretches)

  @plan = @revised(stretch, from, 0.0, max(@plan.size, 1))

  horizon = (2.0 * @rig.chain_length() / full_move).to_int_clamped(fewest_moves, most_moves)
  for _ in 0..horizon {
    last = @plan[@plan.size - 1]
    if @plan.size >= horizon
        or (last.stretch > stretch and last.move.to.progress.place.stray > hopeless_stray) {
      break
    }

    longer = @revised(stretch, from, 0.0, @plan.size + growth)
    if longer.size <= @plan.size { break }
    @plan = longer
    if @plan.size < horizon { _ = @improve(stretch, from) }
  }

  for _ in 0..most_rounds {
    if not @improve(stretch, from) { break }
  }

  @plan.remove(0).move
}

// Returns true if it made the plan enough better to be worth trying again.
fn Pilot.improve(edit self, stretch: Size, from: Spot) -> Bool {
  proved require stretch < @stretches.size and from.suits(@rig) and @plan.size > 0

  claim @plan.size > 0 and identical(@rig, old @rig) and identical(@stretches, old @stretches)

  var outlook = Outlook(from.state().size)
  for index in reverse 0..@plan.size {
    model = @plan[index].move.model(@rig, @stretches[@plan[index].stretch])
    @plan[index].advice = outlook.prepend(model)
  }

  // The advice is from a linear model, so taking all of it may go too far.
  cost = @cost_of(@plan)
  for part in [1.0, 0.5, 0.25, 0.1, 0.02] {
    other = @revised(stretch, from, part, @plan.size)
    saving = cost - @cost_of(other)
    if saving >= 0.0 {
      @plan = other
      return saving > least_saving + 0.001 * cost
    }
  }

  false
}

// Forecasts the plan again, with a part of each advised change. A stretch may now take more moves
// or fewer. Where the plan has no move to go by, the wheel is held as it is.
fn Pilot.revised(self, first: Size, start: Spot, part: F64, count: Size) -> List<Planned> {
  proved require first < @stretches.size and start.suits(@rig) and count > 0

  claim result.size > 0 and every planned in result { planned.suits(@rig, @stretches) }

  var plan = List<Planned>(), stretch = first, from = copy start, next = 0
  lock = @rig.tractor.max_steering
  for _ in 0..count {
    while next < @plan.size and @plan[next].stretch < stretch { next += 1 }

    state = from.state()
    var steering = from.steering else 0.0
    var advice = Advice { change: 0.0, gains: List.filled(state.size, 0.0) }
    if @plan.get(next) is some(planned) and planned.stretch == stretch {
      expected = planned.move.from.state()
      drift = List.filled_by(state.size, i => state[i] - expected[i])
      advice = planned.advice
      steering = planned.move.steering + part * advice.change + advice.feedback(drift)
      next += 1
    }

    // A very odd rig can overflow the advice. Then no steering is known to be better than none.
    steering = if steering.is_nan() { 0.0 } else { steering.clamp(-lock, lock) }
    move = forecast(@rig, @stretches[stretch], from, steering)
    plan.push(Planned { stretch, move, advice })
    (stretch, from) = @onward(stretch, move.to) else break
  }

  plan
}

// Returns where the next move starts, or none if no stretch is left.
fn Pilot.onward(self, stretch: Size, from: Spot) -> (Size, Spot)? {
  proved require stretch < @stretches.size and from.suits(@rig)

  claim if result is some((later, spot)) { later < @stretches.size and spot.suits(@rig) }

  if not from.progress.has_reached_end() { return (stretch, from) }
  for later in stretch + 1..@stretches.size {
    progress = measure(@stretches[later], @rig, from.pose, Alignment {})
    if not progress.has_reached_end() {
      return (later, Spot { pose: from.pose, progress, steering: none })
    }
  }

  none
}

fn Pilot.cost_of(self, plan: [Planned]) -> F64 {
  proved require every planned in plan { planned.move.suits(@rig) }

  var cost = 0.0
  for planned in plan { cost += planned.move.cost(@rig) }
  cost
}
