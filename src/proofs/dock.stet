// The terms of the claims on a run and its calls.

part of dock

spec fn corrections_between(before: Direction?, after: Direction?) -> Int {
  if before is some(:backward) and after is some(:forward) { 1 } else { 0 }
}

// The yard or the rig makes no sense, which is just when `Scene` fails, or else the start is bad.
spec fn cannot_park(yard: Yard, rig: Rig, start: Pose) -> Bool {
  opaque
  if Scene(yard, rig) returns scene { scene.rules_out(start) }
}

// Its distance and its steering are in range.
spec fn is_possible(scene: Scene, move: Move) -> Bool {
  0.0 <= move.distance <= 1000.0 and move.steering.abs() <= scene.rig.tractor.max_steering
}

// The frames roll as far as the leg says, with its move's steering.
spec fn rolls_as_reported(scene: Scene, frames: [Frame], leg: Leg) -> Bool {
  any marks: List<Int> {
    has_rolled(scene, frames, leg.move, marks)
      and identical(leg.driven, meters(marks[marks.size - 1]))
  }
}

// That's this distance, to the nearest micrometer. The margin would catch a slip in
// `micrometers_in` or `meters`, which the code uses too.
spec fn is_all_of(driven: F64, distance: F64) -> Bool {
  micrometers_in(distance) is some(all)
    and identical(driven, meters(all))
    and (driven - distance).abs() < 6e-7
}

// One more micrometer isn't safe, either as a step of its own or added to the last step.
spec fn ends_blocked(scene: Scene, frames: [Frame], move: Move, why: Stop) -> Bool {
  last = frames.last() else return false
  if scene.is_blocked(last.stance, move.direction, move.steering, 1, why) { return true }
  before = frames.get(frames.size - 2) else return false
  any length in 1..40_000 {
    scene.rolls_to(before.stance.pose, move.direction, move.steering, length, last.stance.pose)
      and scene.is_blocked(before.stance, move.direction, move.steering, length + 1, why)
  }
}

// From this frame, the move would roll no more than a millimeter before it was blocked.
spec fn is_soon_blocked(scene: Scene, from: Frame, move: Move, why: Stop) -> Bool {
  opaque
  any tried: List<Frame> {
    ends_blocked(scene, tried, move, why) and any marks: List<Int> {
      has_rolled(scene, tried, move, marks)
        and identical(tried[0], from)
        and marks[marks.size - 1] <= 1000
    }
  }
}

proof fn shows_soon_blocked(scene: Scene, tried: [Frame], move: Move, marks: [Int], why: Stop) {
  require has_rolled(scene, tried, move, marks),
    ends_blocked(scene, tried, move, why),
    marks[marks.size - 1] <= 1000

  claim is_soon_blocked(scene, tried[0], move, why)
}

// Each frame follows from the one before it. `marks` has how many micrometers into the move each
// is.
spec fn has_rolled(scene: Scene, frames: [Frame], move: Move, marks: [Int]) -> Bool {
  marks.size == frames.size
    and marks.size > 0
    and marks[0] == 0
    and every mark in marks { 0 <= mark <= 1 << 56 }
    and every i in 1..frames.size {
      scene.rolls_to(
        frames[i - 1].stance.pose,
        move.direction,
        move.steering,
        marks[i] - marks[i - 1],
        frames[i].stance.pose,
      ) and identical(frames[i].distance, frames[0].distance + meters(marks[i]))
    }
}

spec fn Run.cannot_restart_with(self, trailers: [Trailer]) -> Bool {
  any other: Rig {
    identical(other.tractor, @scene.rig.tractor)
      and identical(other.trailers[..], trailers)
      and any pose: Pose {
        pose.hitch_angles.size == min(trailers.size, @scene.rig.trailers.size)
          and starts_like(pose, @frames[0].stance.pose)
          and cannot_park(@scene.yard, other, pose)
      }
  }
}

// A step is blind if it's in reverse, and ends with no sight line at all.
spec fn blind_up_to(frames: [Frame], last: Int) -> F64 {
  if not 1 <= last < frames.size { return 0.0 }
  earlier = blind_up_to(frames, last - 1)
  lines = frames[last].sight_lines.size + frames[last].camera_sight_lines.size
  if lines >= 1 or frames[last].direction is not some(:backward) { return earlier }

  earlier + (frames[last].distance - frames[last - 1].distance)
}

// It's the same rig in the same yard, and has all of the earlier run's frames.
internal spec fn Run.continues(self, earlier: Run) -> Bool {
  identical(@scene, earlier.scene)
    and @frames.size >= earlier.frames.size
    and identical(@frames[..earlier.frames.size], earlier.frames[..])
}
