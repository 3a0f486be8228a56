// The terms of **Honest finish:** completing each stretch, and making no extra correction.

part of follow

// Frame `ends[i]` is no more than 10 cm short of stretch i's end. They're in order, and the run
// goes no further than the last.
spec fn has_completed(run: Run, stretches: [Stretch], ends: [Int]) -> Bool {
  ends.size == stretches.size
    and every i, end in ends {
      0 <= end < run.frames().size
        and stretches[i].shortfall(run.rig(), run.frames()[end].stance.pose) <= 0.1
    }
    and every i in 1..ends.size { ends[i - 1] <= ends[i] }
    and if ends.size > 0 { ends[ends.size - 1] == run.frames().size - 1 }
}

pub spec fn completes_all(run: Run, stretches: [Stretch]) -> Bool {
  any ends: List<Int> { has_completed(run, stretches, ends) }
}

// The run has the original's tractor, and hasn't moved.
pub spec fn is_parked_like(run: Run, original: Run) -> Bool {
  run.frames().size == 1 and identical(run.rig().tractor, original.rig().tractor)
}

// Each move goes its stretch's way, and is one that this tractor can make.
pub spec fn are_drivable(stretches: [Stretch], tractor: Tractor) -> Bool {
  every stretch in stretches { can_make(tractor, stretch.moves, stretch.direction) }
}

spec fn can_make(tractor: Tractor, moves: [Move], direction: Direction) -> Bool {
  every move in moves {
    move.direction == direction
      and 0.0 <= move.distance <= 1000.0
      and move.steering.abs() <= tractor.max_steering
  }
}

spec fn has_finished(run: Run, parked: Run, stretches: [Stretch]) -> Bool {
  run.continues(parked) and is_as_direct(run, stretches) and completes_all(run, stretches)
}

spec fn ends_in_reverse(stretches: [Stretch]) -> Bool {
  stretches.size > 0 and stretches[stretches.size - 1].direction == :backward
}

spec fn corrections_over(stretches: [Stretch]) -> Int {
  last = stretches.last() else return 0
  earlier = stretches[..stretches.size - 1]
  corrections_over(earlier) + Int(ends_in_reverse(earlier) and last.direction == :forward)
}

// The corrections that a run would have if it drove forward now.
spec fn corrections_due(run: Run) -> Int {
  run.corrections() + Int(run.last_frame().direction == :backward)
}

// The run has no more corrections than these stretches, whichever way both go next.
spec fn is_as_direct(run: Run, stretches: [Stretch]) -> Bool {
  run.corrections() <= corrections_over(stretches)
    and corrections_due(run) <= corrections_over(stretches) + Int(ends_in_reverse(stretches))
}

// The run has gone on from the earlier one, with just the corrections of driving this one way.
spec fn has_driven(run: Run, earlier: Run, direction: Direction) -> Bool {
  run.continues(earlier) and match direction {
    :forward => corrections_due(run) == corrections_due(earlier)
    :backward => run.corrections() == earlier.corrections()
  }
}

proof fn fewer_stretches_have_no_more(stretches: [Stretch], count: Int) {
  require 0 <= count <= stretches.size

  claim corrections_over(stretches[..count]) <= corrections_over(stretches)

  if count < stretches.size {
    fewer_stretches_have_no_more(stretches[..stretches.size - 1], count)
  }
}
