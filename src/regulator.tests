import random { Rng }

fn numbers(edit rng: Rng, count: Size) -> List<F64> {
  List.filled_by(count, _ => 2.0 * rng.float() - 1.0)
}

fn random_rates(edit rng: Rng) -> Outcome {
  Outcome { state: numbers(edit rng, 3), errors: numbers(edit rng, 2) }
}

fn random_model(edit rng: Rng) -> Model {
  Model {
    errors: numbers(edit rng, 2),
    by_state: List.filled_by(3, _ => random_rates(edit rng)),
    by_steering: random_rates(edit rng),
    least_change: -F64.infinity(),
    most_change: F64.infinity(),
  }
}

// Works out one move of a linear model.
fn Model.outcome(self, drift: [F64], change: F64) -> Outcome {
  var outcome = Outcome { state: [0.0, 0.0, 0.0], errors: @errors }
  for input, rates in @by_state + [@by_steering] {
    amount = drift.get(input) else change
    for i, rate in rates.state { outcome.state[i] += rate * amount }
    for i, rate in rates.errors { outcome.errors[i] += rate * amount }
  }

  outcome
}

fn cost_of(models: [Model], changes: [F64]) -> F64 {
  var drift: List<F64> = [0.0, 0.0, 0.0], cost = 0.0
  for i, model in models {
    outcome = model.outcome(drift, changes[i])
    for error in outcome.errors { cost += error * error }
    drift = outcome.state
  }

  cost
}

test "no other steering costs less than what's advised" (seed: u32) {
  var rng = random.new(seed), outlook = Outlook(3)
  models = List.filled_by(5, _ => random_model(edit rng))
  advice = models.reversed().map(model => outlook.prepend(model)).reversed()

  var drift: List<F64> = [0.0, 0.0, 0.0], changes = List<F64>()
  for i, model in models {
    changes.push(advice[i].change + advice[i].feedback(drift))
    drift = model.outcome(drift, changes[i]).state
  }

  for i in 0..5 {
    for nudge in [-0.001, 0.001] {
      var others = copy changes
      others[i] += nudge
      expect cost_of(models, others) > cost_of(models, changes)
    }
  }
}

test "a change is held to the lock, where it has no feedback" {
  var rng = random.new(1), outlook = Outlook(3)
  advice =
    outlook.prepend(Model { ..random_model(edit rng), least_change: -1e-6, most_change: 1e-6 })
  expect advice.change.abs() == 1e-6 and advice.feedback([1.0, 2.0, 3.0]) == 0.0
}
