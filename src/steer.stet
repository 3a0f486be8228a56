// Follows a run by steering anew, with the pilot choosing each move.

part of follow

// A rig is lost once its last axle is more than this many meters from the track.
const lost_beyond = 1.0

// Drives each stretch in turn, until the rig is stopped or lost in one.
fn steer_along(edit run: Run, original: Run, stretches: [Stretch]) -> Ending {
  proved require run.frames().size == 1

  claim succeeds and run.continues(old run) and run.corrections() <= corrections_over(stretches)
  claim if succeeds and result is :finished { completes_all(run, stretches) }

  rig = copy run.rig()
  patience =
    (most_without_headway(run, original) / full_move).ceil().to_int_clamped(1, Int.max_value())

  var pilot = Pilot(rig, stretches)
  spec var ends: List<Int> = []
  for index in 0..stretches.size {
    invariant is_as_direct(run, stretches[..index]) and has_completed(run, stretches[..index], ends)

    ending = steer_stretch(edit run, edit pilot, index, patience)
    proof fewer_stretches_have_no_more(stretches, index + 1)
    if ending is not :finished { return ending }
    spec ends = ends + [run.frames().size - 1]
  }

  :finished
}

// Drives one stretch. It gives up after `patience` moves in which the axle passes no station.
fn steer_stretch(edit run: Run, edit pilot: Pilot, index: Size, patience: Int) -> Ending {
  proved require index < pilot.stretches.size and identical(pilot.rig, run.rig()) and patience > 0

  claim succeeds and has_driven(run, old run, pilot.stretches[index].direction)
  claim if succeeds and result is :finished {
    pilot.stretches[index].shortfall(run.rig(), run.last_frame().stance.pose) <= 0.1
  }

  claim identical(pilot.rig, old pilot.rig) and identical(pilot.stretches, old pilot.stretches)

  stretch = pilot.stretches[index]
  stations = stretch.track.stations.size
  var progress = measure(stretch, run.rig(), run.last_frame().stance.pose, Alignment {})
  if progress.has_reached_end() { return :finished }

  var steering: F64? = none, idle_moves = 0
  loop {
    decreases (stations - progress.place.axle_passed(), patience - idle_moves)

    before = progress
    planned =
      pilot.next_move(index, Spot { pose: run.last_frame().stance.pose, progress, steering })
    move = Move {
      direction: stretch.direction,
      distance: planned.distance,
      steering: planned.steering,
    }

    stop = drive_on(edit run, stretch, move, edit progress)
    if stop is some(reason) and not is_at_end(progress.remaining, stop) {
      return :stopped(Stopped { stretch: index, reason })
    }

    if not progress.place.stray <= lost_beyond { return :lost(index) }
    if is_at_end(progress.remaining, stop) { return :finished }

    // These are the three ways to make no headway.
    idle_moves = if progress.place.axle_passed() > before.place.axle_passed() {
      0
    } else {
      idle_moves + 1
    }

    has_missed_end = move.distance < full_move or progress.has_reached_end()
    is_leaving = before.place.axle_passed() == stations and progress.remaining >= before.remaining
    if idle_moves == patience or has_missed_end or is_leaving { return :lost(index) }

    steering = move.steering
  }
}
