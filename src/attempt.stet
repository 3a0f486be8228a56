// What the ways of following share: making a move along a stretch, and knowing when to end one.

part of follow

// A stop that's within this many meters of a stretch's end completes it.
const stop_within = 0.1

// Makes a move, keeps count of the rig's progress through its frames, and returns what stopped it.
fn drive_on<P: Place>(
  edit run: Run,
  stretch: Stretch,
  move: Move,
  edit progress: Progress<P>,
) -> Stop? {
  proved require progress.describes(stretch, run.rig(), run.last_frame().stance.pose)
  proved require 0.0 <= move.distance <= 1000.0
    and move.steering.abs() <= run.rig().tractor.max_steering

  claim succeeds and has_driven(run, old run, move.direction)
  claim progress.describes(stretch, run.rig(), run.last_frame().stance.pose)
  claim (old progress).place.axle_passed()
    <= progress.place.axle_passed()
    <= max((old progress).place.axle_passed(), stretch.track.stations.size)

  known = run.frames().size
  leg = run.drive(move)
  for at in known..run.frames().size {
    progress = measure(stretch, run.rig(), run.frames()[at].stance.pose, progress.place)
  }

  leg.stop
}

// Returns true if a move that ended like this is near enough to complete its stretch.
fn is_at_end(remaining: F64, stop: Stop?) -> Bool {
  remaining.abs() <= if stop is none { level_within } else { stop_within }
}

// Returns how far a rig may drive while its axle gets no further along the original's path. It may
// have a rig's length to go before the track's first station, or after its last.
fn most_without_headway(run: Run, original: Run) -> F64 {
  2.0 * (run.rig().chain_length() + original.rig().chain_length())
}
