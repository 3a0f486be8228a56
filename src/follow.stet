// Drives a rig along another run's track. From outside dock.stet, a run can only be changed by
// `drive`, so whatever is done here is real driving.

import ../dock { Move, Run }
import ./forecast { Spot, full_move }
import ./pilot { Pilot }
import ./scene { Stop }
import ./stretch { Progress, Stretch, level_within }

// A stop that's within this many meters of a stretch's end completes it.
const stop_within = 0.1

// A rig is lost once its last axle is more than this many meters from the track.
const lost_beyond = 1.0

// The original's own moves are used if they keep within this many meters of its track.
const repeat_within = 0.01

pub data Stopped { stretch: Int, reason: Stop }

// How following ended. Stretches count from 0.
pub type Ending =
  | finished
  | stopped(Stopped)
  // In this stretch, a move left the last axle over 1 m from the track, or the rig made no headway.
  | lost(Int)

pub Ending is Shown {
  fn text(self) -> Text {
    match self {
      :finished => "finished"
      :stopped(Stopped { stretch, reason }) => "stopped in stretch {stretch}: {reason}"
      :lost(stretch) => "lost in stretch {stretch}"
    }
  }
}

// Says how following ended, in English.
export fn Ending.message(self) -> Text { "{self}" }

// A run that was steered along another's track, and how that ended.
pub data Followed { run: Run, ending: Ending }

// Cuts a run at each change of direction. That goes by its frames, which a move that went nowhere
// doesn't have.
fn stretches_of(run: Run) -> List<Stretch> {
  frames = run.frames()
  var stretches = List<Stretch>(), start = 0
  for end in 1..frames.size {
    direction = frames[end].direction else continue
    if frames.get(end + 1)?.direction == direction { continue }

    poses = frames[start..end + 1].map(frame => frame.stance.pose)
    stretches.push(Stretch(run.rig(), direction, poses))
    start = end
  }

  stretches
}

// Drives a rig that's parked at the original's start along each of its stretches.
pub fn follow_track(original: Run, take parked: Run) -> Followed {
  stretches = stretches_of(original)
  if repeat_moves(parked, original, stretches, may_skip: true) is some(run) {
    return Followed { run, ending: :finished }
  }

  if parked.rig().trailers == original.rig().trailers {
    // These have to finish. But reversing can magnify a skipped millimeter, or even the rounding in
    // a move that's cut to its driven length. The original itself is always on its own track.
    run = repeat_moves(parked, original, stretches, may_skip: false) else original
    return Followed { run, ending: :finished }
  }

  ending = steer_along(edit parked, original, stretches)
  Followed { run: parked, ending }
}

// Makes the original's moves, as far as each was driven. Returns none unless that completes every
// stretch, and keeps within a centimeter of the track. With `may_skip`, it leaves out each move
// that would start level with its stretch's end.
fn repeat_moves(take run: Run, original: Run, stretches: [Stretch], may_skip: Bool) -> Run? {
  legs = original.legs().filter(leg => leg.driven > 0.0)
  var next = 0
  for stretch in stretches {
    var progress = stretch.measure(run.rig(), run.last_frame().stance.pose), stop: Stop? = none
    while legs.get(next) is some(leg) and leg.move.direction == stretch.direction {
      next += 1
      if stop is not none or (may_skip and progress.is_level()) { continue }

      stop = drive_on(edit run, stretch, Move { ..leg.move, distance: leg.driven }, edit progress)
      if not progress.widest_stray <= repeat_within { return none }
    }

    if not completes(progress, stop) or progress.remaining < -level_within { return none }
  }

  run
}

// Lets the pilot choose each move.
fn steer_along(edit run: Run, original: Run, stretches: [Stretch]) -> Ending {
  rig = copy run.rig()

  // An axle may have a rig's length to go before the track's first station, or after its last.
  both_rigs = rig.chain_length() + original.rig().chain_length()
  patience = (2.0 * both_rigs / full_move).ceil().to_int_clamped(1, Int.max_value())

  var pilot = Pilot(rig, stretches)
  for index, stretch in stretches {
    var progress = stretch.measure(rig, run.last_frame().stance.pose)
    var steering: F64? = none, idle_moves = 0
    if progress.has_reached_end() { continue }

    loop {
      spot = Spot { pose: run.last_frame().stance.pose, progress, steering }
      planned = pilot.next_move(index, spot)
      move = Move {
        direction: stretch.direction,
        distance: planned.distance,
        steering: planned.steering,
      }

      stop = drive_on(edit run, stretch, move, edit progress)
      if completes(progress, stop) { break }
      if stop is some(reason) and not is_at_end(progress, stop) {
        return :stopped(Stopped { stretch: index, reason })
      }

      idle_moves = if progress.axle_passed > spot.progress.axle_passed { 0 } else { idle_moves + 1 }
      has_missed_end = move.distance < full_move
        or progress.has_reached_end()
        or (spot.progress.axle_passed == stretch.track.stations.size
          and progress.remaining >= spot.progress.remaining)
      if not progress.stray <= lost_beyond or has_missed_end or idle_moves >= patience {
        return :lost(index)
      }

      steering = move.steering
    }
  }

  :finished
}

// Makes a move, keeps count of the rig's progress through its frames, and returns what stopped it.
fn drive_on(edit run: Run, stretch: Stretch, move: Move, edit progress: Progress) -> Stop? {
  known = run.frames().size
  leg = run.drive(move)
  for frame in run.frames()[known..] {
    progress = stretch.measure(run.rig(), frame.stance.pose, progress)
  }

  leg.stop
}

// Returns true if a move that ended like this completes its stretch.
fn completes(progress: Progress, stop: Stop?) -> Bool {
  is_at_end(progress, stop) and progress.stray <= lost_beyond
}

fn is_at_end(progress: Progress, stop: Stop?) -> Bool {
  progress.remaining.abs() <= if stop is none { level_within } else { stop_within }
}
