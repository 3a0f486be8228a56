// Follows a run by its own steering, with each stretch cut short or lengthened until it's level.

part of follow

// The last axle has to keep within this many meters of the track.
const second_try_within = 0.1

// A move isn't cut to save this many micrometers or fewer. A cut aims `end_margin` short of the
// end's line, and this is twice that, so a move that ends as near to the line on either side is
// kept whole.
const least_cut = 1000

// A lengthened move that will be stopped asks for this many micrometers more than its trial got.
// The stop is within one more step, which is at most 4 cm, so this is sure to reach it.
const overrun = 100_000

// Returns none unless that completes every stretch, and keeps to the track.
fn second_try(take run: Run, original: Run, stretches: [Stretch]) -> Run? {
  proved require is_parked_like(run, original)
  proved require are_drivable(stretches, original.rig().tractor)

  claim succeeds and if result is some(done) { has_finished(done, old run, stretches) }

  most_extra = whole_micrometers_in(most_without_headway(run, original))
  spec var ends: List<Int> = []
  for index, stretch in stretches {
    invariant has_completed(run, stretches[..index], ends)

    if not fit_stretch(edit run, stretch, most_extra) { return none }
    spec ends = ends + [run.frames().size - 1]
  }

  run
}

// Makes one stretch's moves, of which the last may go this many micrometers further. Returns true
// if that completes it.
fn fit_stretch(edit run: Run, stretch: Stretch, most_extra: Size) -> Bool {
  proved require can_make(run.rig().tractor, stretch.moves, stretch.direction)

  claim succeeds and has_driven(run, old run, stretch.direction)
  claim if succeeds and result {
    stretch.shortfall(run.rig(), run.last_frame().stance.pose) <= 0.1
  }

  var progress =
    measure(stretch, run.rig(), run.last_frame().stance.pose, Trace { within: second_try_within })
  if progress.has_reached_end() { return true }

  for index, Move { distance, steering, .. } in stretch.moves {
    invariant has_driven(run, old run, stretch.direction)
    invariant progress.describes(stretch, run.rig(), run.last_frame().stance.pose)

    driven = micrometers_in(distance) else panic("it's in range")
    limit = if index == stretch.moves.size - 1 { driven + most_extra } else { driven }
    length = fitted_length(run, stretch, progress, steering, driven, limit) else return false

    // One that's lengthened past the longest move is made in parts.
    var left = length
    while left > 0 {
      invariant has_driven(run, old run, stretch.direction)
      invariant progress.describes(stretch, run.rig(), run.last_frame().stance.pose)

      part = min(left, longest_move)
      move = Move { direction: stretch.direction, distance: meters(part), steering }
      stop = drive_on(edit run, stretch, move, edit progress)
      if progress.place.has_strayed { return false }
      if stop is not none { return is_at_end(progress.remaining, stop) }
      left -= part
    }

    if length < driven { break }
  }

  progress.is_level()
}

// Returns how many micrometers to go, up to `limit`, where the original went `driven`. It's none if
// the rig would leave the track.
fn fitted_length(
  run: Run,
  stretch: Stretch,
  progress: Progress<Trace>,
  steering: F64,
  driven: Size,
  limit: Int,
) -> Int? {
  proved require driven <= limit

  var trial = Trial { stance: run.last_frame().stance, progress, done: 0, stride: limit }
  end = trial.roll_on(run.scene(), stretch, steering, driven, limit)
  match end {
    :far_enough | :turning_back => trial.done
    :at_end_line => if 0 <= driven - trial.done <= least_cut { driven } else { trial.done }
    :off_track => none

    // A stop near the end completes the stretch, so the move has to run into it.
    :stopped if trial.done < driven => driven
    :stopped => trial.done + min(overrun, limit - trial.done)
  }
}

// A move that's tried a step at a time, and adds nothing to the run.
data Trial {
  stance: Stance,
  progress: Progress<Trace>,
  // How many micrometers it has gone, and the most that its next step may be.
  done: Int,
  stride: Int,
}

// Why a trial goes no further, in the order that they're looked for.
type TrialEnd =
  // It has gone as far as the original and is level, or it has reached its limit.
  | far_enough
  // Even the shortest step would cross the end's line.
  | at_end_line
  // It's level, and the next step would take it further from the line without crossing it.
  | turning_back
  // The next step would leave the track.
  | off_track
  // The next step would come to a stop.
  | stopped

// Goes the original's `driven` micrometers, and then on toward `limit` unless that has left it
// level.
fn Trial.roll_on(
  edit self,
  scene: Scene,
  stretch: Stretch,
  steering: F64,
  driven: Size,
  limit: Int,
) -> TrialEnd {
  proved require scene.allows(@stance) and 0 <= @done <= driven <= limit <= @stride

  claim 0 <= @done <= limit

  loop {
    decreases limit - @done

    if @done == limit or (@done == driven and @progress.is_level()) { return :far_enough }

    goal = if @done < driven { driven } else { limit }
    (step, next) = @next_step(scene, stretch, steering, goal - @done) else return :at_end_line
    if @progress.is_level() and next.remaining.abs() > @progress.remaining.abs() {
      return :turning_back
    }

    if next.place.has_strayed { return :off_track }
    if step.stop is not none { return :stopped }
    (@stance, @progress, @done) = (step.stance, next, @done + step.micrometers)
  }
}

// Returns a step of at most this many micrometers, and where it leads. The stride is halved until
// the step doesn't cross the end's line, and there's none if no step is that short.
fn Trial.next_step(
  edit self,
  scene: Scene,
  stretch: Stretch,
  steering: F64,
  most: Int,
) -> (Step, Progress<Trace>)? {
  proved require scene.allows(@stance) and most > 0 and @stride > 0

  loop {
    decreases @stride

    step = scene.step(@stance, stretch.direction, steering, min(@stride, most))
    next = measure(stretch, scene.rig, step.stance.pose, @progress.place)
    if not crosses_end(@progress.remaining, next.remaining) { return (step, next) }

    @stride = step.micrometers / 2
    if @stride == 0 { return none }
  }
}

// Returns true if a step crosses the line that a stretch's last move aims for, either way.
fn crosses_end(before: F64, after: F64) -> Bool {
  before.is_finite() and (before > end_margin) != (after > end_margin)
}
