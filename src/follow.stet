// Drives a rig along another run's track. From outside dock.stet, a rig can only be moved by
// `drive`, so whatever is done here is real driving.

part proofs/follow, repeat, second_try

import ../dock { Leg, Move, Run, meters, micrometers_in }
import ./forecast { Spot, end_margin, full_move }
import ./pilot { Pilot }
import ./scene { Direction, Stop, micrometers_per_meter }
import ./stretch { Progress, Stretch, Trace, level_within }

// A stop that's within this many meters of a stretch's end completes it.
const stop_within = 0.1

// A rig is lost once its last axle is more than this many meters from the track.
const lost_beyond = 1.0

pub data Stopped { stretch: Int, reason: Stop }

// How following ended. Stretches count from 0.
pub type Ending =
  | finished
  | stopped(Stopped)
  // In this stretch, a move left the last axle over 1 m from the track, or the rig made no headway.
  | lost(Int)

pub Ending is Shown {
  fn text(self) -> Text {
    match self {
      :finished => "finished"
      :stopped(Stopped { stretch, reason }) => "stopped in stretch {stretch}: {reason}"
      :lost(stretch) => "lost in stretch {stretch}"
    }
  }
}

// Says how following ended, in English.
export fn Ending.message(self) -> Text { "{self}" }

// A run that was steered along another's track, and how that ended.
pub data Followed { run: Run, ending: Ending }

// Cuts a run at each change of direction. That goes by its frames, which a move that went nowhere
// doesn't have.
pub fn stretches_of(run: Run) -> List<Stretch> {
  claim never panics
  claim terminates
  claim corrections_over(result) == run.corrections()

  frames = run.frames()
  var stretches = List<Stretch>(), start = 0
  for end in 1..frames.size {
    invariant 0 <= start < end and corrections_over(stretches) == frames[start].corrections
    invariant ends_in_reverse(stretches) == (frames[start].direction == :backward)
    invariant start == end - 1
      or (end < frames.size
        and frames[end].direction == frames[end - 1].direction
        and frames[end - 1].corrections
          == frames[start].corrections
            + Int(ends_in_reverse(stretches) and frames[end].direction == :forward))

    direction = frames[end].direction else continue
    if frames.get(end + 1)?.direction == direction { continue }

    poses = frames[start..end + 1].map(frame => frame.stance.pose)
    stretches.push(Stretch(run.rig(), direction, poses))
    start = end
  }

  stretches
}

// Drives a rig that's parked at the original's start along each of its stretches.
pub fn follow_track(original: Run, take parked: Run) -> Followed {
  proved require is_parked_like(parked, original)

  claim succeeds
    and (result.run.continues(old parked)
      or (result.run.is_copy_of(original)
        and result.run.rig().trailers == (old parked).rig().trailers))

  claim if succeeds { result.run.corrections() <= original.corrections() }
  claim if succeeds and result.ending is :finished {
    result.run.is_copy_of(original) or completes_all(result.run, stretches_of(original))
  }

  stretches = stretches_of(original)
  if repeat_original(parked, original, stretches) is some(run) {
    return Followed { run, ending: :finished }
  }

  if original.rig().has_trailers_like(parked.rig().trailers) {
    // These have to finish. But reversing can magnify even the rounding in a move that's cut to its
    // driven length. The original itself is always on its own track.
    return Followed { run: original.with_cameras_of(parked.rig()), ending: :finished }
  }

  var steered = copy parked
  ending = steer_along(edit steered, original, stretches)
  if ending is not :finished and second_try(parked, original, stretches) is some(run) {
    return Followed { run, ending: :finished }
  }

  Followed { run: steered, ending }
}

// Returns how far a rig may drive while its axle gets no further along the original's path. It may
// have a rig's length to go before the track's first station, or after its last.
fn most_without_headway(run: Run, original: Run) -> F64 {
  2.0 * (run.rig().chain_length() + original.rig().chain_length())
}

// Lets the pilot choose each move.
fn steer_along(edit run: Run, original: Run, stretches: [Stretch]) -> Ending {
  proved require run.frames().size == 1

  claim succeeds and run.continues(old run) and run.corrections() <= corrections_over(stretches)
  claim if succeeds and result is :finished { completes_all(run, stretches) }

  rig = copy run.rig()
  patience =
    (most_without_headway(run, original) / full_move).ceil().to_int_clamped(1, Int.max_value())

  var pilot = Pilot(rig, stretches)
  spec var ends: List<Int> = []
  for index in 0..stretches.size {
    invariant is_as_direct(run, stretches[..index]) and has_completed(run, stretches[..index], ends)

    ending = steer_stretch(edit run, edit pilot, index, patience)
    proof fewer_stretches_have_no_more(stretches, index + 1)
    if ending is not :finished { return ending }
    spec ends = ends + [run.frames().size - 1]
  }

  :finished
}

// Drives one stretch. It gives up after `patience` moves in which the axle passes no station.
fn steer_stretch(edit run: Run, edit pilot: Pilot, index: Size, patience: Int) -> Ending {
  proved require index < pilot.stretches.size and identical(pilot.rig, run.rig()) and patience > 0

  claim succeeds and has_driven(run, old run, pilot.stretches[index].direction)
  claim if succeeds and result is :finished {
    pilot.stretches[index].shortfall(run.rig(), run.last_frame().stance.pose) <= 0.1
  }

  claim identical(pilot.rig, old pilot.rig) and identical(pilot.stretches, old pilot.stretches)

  stretch = pilot.stretches[index]
  stations = stretch.track.stations.size
  var progress = stretch.measure(run.rig(), run.last_frame().stance.pose)
  if progress.has_reached_end() { return :finished }

  var steering: F64? = none, idle_moves = 0
  loop {
    decreases (stations - progress.axle_passed, patience - idle_moves)

    before = progress
    planned =
      pilot.next_move(index, Spot { pose: run.last_frame().stance.pose, progress, steering })
    move = Move {
      direction: stretch.direction,
      distance: planned.distance,
      steering: planned.steering,
    }

    stop = drive_on(edit run, stretch, move, edit progress)
    if stop is some(reason) and not is_at_end(progress.remaining, stop) {
      return :stopped(Stopped { stretch: index, reason })
    }

    if not progress.stray <= lost_beyond { return :lost(index) }
    if is_at_end(progress.remaining, stop) { return :finished }

    // These are the three ways to make no headway.
    idle_moves = if progress.axle_passed > before.axle_passed { 0 } else { idle_moves + 1 }
    has_missed_end = move.distance < full_move or progress.has_reached_end()
    is_leaving = before.axle_passed == stations and progress.remaining >= before.remaining
    if idle_moves == patience or has_missed_end or is_leaving { return :lost(index) }

    steering = move.steering
  }
}

// Makes a move, keeps count of the rig's progress through its frames, and returns what stopped it.
fn drive_on(edit run: Run, stretch: Stretch, move: Move, edit progress: Progress) -> Stop? {
  proved require progress.describes(stretch, run.rig(), run.last_frame().stance.pose)
  proved require 0.0 <= move.distance <= 1000.0
    and move.steering.abs() <= run.rig().tractor.max_steering

  claim succeeds and has_driven(run, old run, move.direction)
  claim progress.describes(stretch, run.rig(), run.last_frame().stance.pose)
  claim old progress.axle_passed
    <= progress.axle_passed
    <= max(old progress.axle_passed, stretch.track.stations.size)

  known = run.frames().size
  leg = run.drive(move)
  for at in known..run.frames().size {
    progress = stretch.measure(run.rig(), run.frames()[at].stance.pose, progress)
  }

  leg.stop
}

// Returns true if a move that ended like this is near enough to complete its stretch.
fn is_at_end(remaining: F64, stop: Stop?) -> Bool {
  remaining.abs() <= if stop is none { level_within } else { stop_within }
}
