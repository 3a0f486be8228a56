// Finds the changes to a series of steering inputs that minimize a sum of squared errors, given a
// linear model of each move. This is the backward pass of a linear-quadratic regulator (LQR).

// The state that a move ends in and the errors that it makes, or the rates at which those change.
pub data Outcome { state: List<F64>, errors: List<F64> }

pub data Model {
  errors: List<F64>,
  // How the outcome changes with each number of the state before the move, and with its steering.
  by_state: List<Outcome>,
  by_steering: Outcome,
  // The range of changes that keep the steering within its lock.
  least_change: F64,
  most_change: F64,
}

pub spec fn Model.has_size(self, size: Int) -> Bool {
  @by_state.size == size
    and @by_steering.state.size == size
    and @by_steering.errors.size == @errors.size
    and every rates in @by_state {
      rates.state.size == size and rates.errors.size == @errors.size
    }
}

// How to change one move's steering.
pub data Advice { change: F64, gains: List<F64> }

// `drift` is how far the earlier changes have moved the state that this move starts from.
pub fn Advice.feedback(self, drift: [F64]) -> F64 {
  require drift.size == @gains.size

  dot(@gains, drift)
}

// The least cost of the moves that are left, as a quadratic in the drift of the state.
pub type Outlook { pub readonly size: Size, slope: List<F64>, curvature: List<List<F64>> }
  claim @slope.size == @size and @curvature.size == @size
  claim every row in @curvature { row.size == @size }

// The outlook after the last move, where nothing costs anything.
pub fn Outlook.new(size: Size) -> Outlook {
  zeros = List.filled(size, 0.0)
  Outlook { size, slope: zeros, curvature: List.filled(size, zeros) }
}

// Takes in the move before those that it covers, and returns the advice for that move.
pub fn Outlook.prepend(edit self, model: Model) -> Advice {
  proved require model.has_size(@size)

  claim @size == old @size and result.gains.size == @size

  Model { errors, by_state, by_steering, .. } = model
  weighted = by_state.map(rates => @weigh(rates))
  steering = @weigh(by_steering)
  present = Outcome { state: @slope, errors }

  stiffness = by_steering.dot(steering)
  coupling = by_state.map(rates => rates.dot(steering))
  best = -by_steering.dot(present) / stiffness
  change = min(max(best, model.least_change), model.most_change)

  // A wheel that's hard against its lock can't answer a drift.
  gains = coupling.map(each => if change == best { -each / stiffness } else { 0.0 })

  size = @size
  @slope = List.filled_by(size, i => by_state[i].dot(present) + coupling[i] * change)
  @curvature = List.filled_by(size, row => List.filled_by(size, column => {
    // Rounding mustn't make this asymmetric, since that error would grow with each move.
    (i, j) = (min(row, column), max(row, column))
    by_state[i].dot(weighted[j]) + coupling[i] * gains[j]
  }))

  Advice { change, gains }
}

fn Outlook.weigh(self, rates: Outcome) -> Outcome {
  require rates.state.size == @size

  Outcome { state: @curvature.map(row => dot(row, rates.state)), errors: rates.errors }
}

fn Outcome.dot(self, other: Outcome) -> F64 {
  require @state.size == other.state.size, @errors.size == other.errors.size

  dot(@state, other.state) + dot(@errors, other.errors)
}

fn dot(a: [F64], b: [F64]) -> F64 {
  require a.size == b.size

  var total = 0.0
  for i, value in a { total += value * b[i] }
  total
}
