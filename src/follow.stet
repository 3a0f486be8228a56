// Drives a rig along another run's track. From outside dock.stet, a run can only be changed by
// `drive`, so whatever is done here is real driving.

import ../dock { Move, Run }
import ./forecast { Spot, full_move }
import ./pilot { Pilot }
import ./scene { Stop }
import ./stretch { Progress, Stretch, level_within }

// A stop that's within this many meters of a stretch's end completes it.
const stop_within = 0.1

// A rig is lost once its last axle is more than this many meters from the track.
const lost_beyond = 1.0

pub data Stopped { stretch: Int, reason: Stop }

// How following ended. Stretches count from 0.
pub type Ending =
  | finished
  | stopped(Stopped)
  // In this stretch, a move left the last axle over 1 m from the track, or the rig made no headway.
  | lost(Int)

pub Ending is Shown {
  fn text(self) -> Text {
    match self {
      :finished => "finished"
      :stopped(Stopped { stretch, reason }) => "stopped in stretch {stretch}: {reason}"
      :lost(stretch) => "lost in stretch {stretch}"
    }
  }
}

// Says how following ended, in English.
export fn Ending.message(self) -> Text { "{self}" }

// Cuts a run at each change of direction. That goes by its frames, which a move that went nowhere
// doesn't have.
fn stretches_of(run: Run) -> List<Stretch> {
  frames = run.frames()
  var stretches = List<Stretch>(), start = 0
  for end in 1..frames.size {
    direction = frames[end].direction else continue
    if frames.get(end + 1)?.direction == direction { continue }

    poses = frames[start..end + 1].map(frame => frame.stance.pose)
    stretches.push(Stretch(run.rig(), direction, poses))
    start = end
  }

  stretches
}

// Drives a rig that's parked at the original's start along each of its stretches.
pub fn steer_along(edit run: Run, original: Run) -> Ending {
  (rig, stretches) = (copy run.rig(), stretches_of(original))

  // An axle may have a rig's length to go before the track's first station, or after its last.
  both_rigs = rig.chain_length() + original.rig().chain_length()
  patience = (2.0 * both_rigs / full_move).ceil().to_int_clamped(1, Int.max_value())

  var pilot = Pilot(rig, stretches)
  for index, stretch in stretches {
    var progress = stretch.measure(rig, run.last_frame().stance.pose)
    var steering: F64? = none, idle_moves = 0
    if progress.has_reached_end() { continue }

    loop {
      spot = Spot { pose: run.last_frame().stance.pose, progress, steering }
      planned = pilot.next_move(index, spot)
      move = Move {
        direction: stretch.direction,
        distance: planned.distance,
        steering: planned.steering,
      }

      stop = drive_on(edit run, stretch, move, edit progress)
      if completes(progress, stop) { break }
      if stop is some(reason) and not is_at_end(progress, stop) {
        return :stopped(Stopped { stretch: index, reason })
      }

      idle_moves = if progress.axle_passed > spot.progress.axle_passed { 0 } else { idle_moves + 1 }
      has_missed_end = move.distance < full_move or progress.has_reached_end()
      if not progress.stray <= lost_beyond or has_missed_end or idle_moves >= patience {
        return :lost(index)
      }

      steering = move.steering
    }
  }

  :finished
}

// Makes a move, keeps count of the rig's progress through its frames, and returns what stopped it.
fn drive_on(edit run: Run, stretch: Stretch, move: Move, edit progress: Progress) -> Stop? {
  known = run.frames().size
  leg = run.drive(move)
  for frame in run.frames()[known..] {
    progress = stretch.measure(run.rig(), frame.stance.pose, progress)
  }

  leg.stop
}

// Returns true if a move that ended like this completes its stretch.
fn completes(progress: Progress, stop: Stop?) -> Bool {
  is_at_end(progress, stop) and progress.stray <= lost_beyond
}

fn is_at_end(progress: Progress, stop: Stop?) -> Bool {
  progress.remaining.abs() <= if stop is none { level_within } else { stop_within }
}
