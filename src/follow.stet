// Chooses how to drive a rig along another run's track. Each way of doing so is a part of its own.
// Outside the dock module, a rig can only be moved by `drive`, so all of them are real driving.

part attempt, proofs/follow, repeat, second_try, steer

import ../dock { Move, Run }
import ./forecast { Spot, full_move }
import ./micrometers { longest_move, meters, micrometers_in, whole_micrometers_in }
import ./pilot { Pilot }
import ./progress { Alignment, Place, Progress, Trace, measure }
import ./rig { Rig, Tractor }
import ./scene { Direction, Scene, Stance, Step, Stop }
import ./stretch { Stretch, end_margin, level_within }

pub data Stopped { stretch: Int, reason: Stop }

// How following ended. Stretches count from 0.
pub type Ending =
  | finished
  | stopped(Stopped)
  // In this stretch, a move left the last axle over 1 m from the track, or the rig made no headway.
  | lost(Int)

pub Ending is Shown {
  fn text(self) -> Text {
    match self {
      :finished => "finished"
      :stopped(Stopped { stretch, reason }) => "stopped in stretch {stretch}: {reason}"
      :lost(stretch) => "lost in stretch {stretch}"
    }
  }
}

// Says how following ended, in English.
export fn Ending.message(self) -> Text { "{self}" }

// A run that was steered along another's track, and how that ended.
pub data Followed { run: Run, ending: Ending }

// Cuts a run's frames and moves at each change of direction. A move that went nowhere has no
// frames, and is left out.
pub fn stretches_of(run: Run) -> List<Stretch> {
  claim never panics
  claim terminates
  claim corrections_over(result) == run.corrections()
  claim are_drivable(result, run.rig().tractor)

  frames = run.frames()
  var stretches = List<Stretch>(), start = 0, next_leg: Size = 0
  for end in 1..frames.size {
    invariant 0 <= start < end and corrections_over(stretches) == frames[start].corrections
    invariant ends_in_reverse(stretches) == (frames[start].direction == :backward)
    invariant start == end - 1
      or (end < frames.size
        and frames[end].direction == frames[end - 1].direction
        and frames[end - 1].corrections
          == frames[start].corrections
            + Int(ends_in_reverse(stretches) and frames[end].direction == :forward))

    direction = frames[end].direction else continue
    if frames.get(end + 1)?.direction == direction { continue }

    moves = moves_from(run, edit next_leg, direction)
    poses = frames[start..end + 1].map(frame => frame.stance.pose)
    stretches.push(Stretch(run.rig(), direction, poses, moves))
    start = end
  }

  stretches
}

// Returns the moves from leg `next` on, as far as each was driven, until one goes the other way. It
// leaves `next` at that one.
fn moves_from(run: Run, edit next: Size, direction: Direction) -> List<Move> {
  claim can_make(run.rig().tractor, result, direction)

  var moves = List<Move>()
  while run.legs().get(next) is some(leg) {
    if leg.driven > 0.0 {
      if leg.move.direction != direction { break }
      moves.push(Move { ..leg.move, distance: leg.driven })
    }

    next += 1
  }

  moves
}

// Drives a rig that's parked at the original's start along each of its stretches. It gives the
// first of these that finishes, or else the steered run:
// 1. The original's own moves, in repeat.stet.
// 2. A copy of the original, for its own trailers.
// 3. Steering anew, in steer.stet.
// 4. The original's steering, fitted to each stretch, in second_try.stet.
pub fn follow_track(original: Run, take parked: Run) -> Followed {
  proved require is_parked_like(parked, original)

  claim succeeds
    and (result.run.continues(old parked)
      or (result.run.is_copy_of(original)
        and result.run.rig().trailers == (old parked).rig().trailers))

  claim if succeeds { result.run.corrections() <= original.corrections() }
  claim if succeeds and result.ending is :finished {
    result.run.is_copy_of(original) or completes_all(result.run, stretches_of(original))
  }

  stretches = stretches_of(original)
  if repeat_original(parked, original, stretches) is some(run) {
    return Followed { run, ending: :finished }
  }

  if original.rig().has_trailers_like(parked.rig().trailers) {
    // These have to finish. But reversing can magnify even the rounding in a move that's cut to its
    // driven length. The original itself is always on its own track.
    return Followed { run: original.with_cameras_of(parked.rig()), ending: :finished }
  }

  var steered = copy parked
  ending = steer_along(edit steered, original, stretches)
  if ending is not :finished and second_try(parked, original, stretches) is some(run) {
    return Followed { run, ending: :finished }
  }

  Followed { run: steered, ending }
}
