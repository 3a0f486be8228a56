// Follows a run by its own steering, with each stretch cut short or lengthened until it's level.

part of follow

// The last axle has to keep within this many meters of the track.
const second_try_within = 0.1

// A move isn't cut to save this many micrometers or fewer.
const least_cut = 1000

// A lengthened move that will be stopped asks for about this many micrometers more than it can go.
const overrun = 100_000

// No move may be more micrometers than this, so one that's lengthened past it is made in parts.
const longest_move = 1_000_000_000

// Returns none unless that completes every stretch, and keeps to the track.
fn second_try(take run: Run, original: Run, stretches: [Stretch]) -> Run? {
  proved require is_parked_like(run, original)
  proved require are_drivable(stretches, original.rig().tractor)

  claim succeeds and if result is some(done) { has_finished(done, old run, stretches) }

  most_extra =
    (most_without_headway(run, original) * micrometers_per_meter).to_int_clamped(0, 1 << 56)
  spec var ends: List<Int> = []
  for index, stretch in stretches {
    invariant has_completed(run, stretches[..index], ends)

    if not fit_stretch(edit run, stretch, most_extra) { return none }
    spec ends = ends + [run.frames().size - 1]
  }

  run
}

// Makes one stretch's moves, of which the last may go this many micrometers further. Returns true
// if that completes it.
fn fit_stretch(edit run: Run, stretch: Stretch, most_extra: Size) -> Bool {
  proved require can_make(run.rig().tractor, stretch.moves, stretch.direction)

  claim succeeds and has_driven(run, old run, stretch.direction)
  claim if succeeds and result {
    stretch.shortfall(run.rig(), run.last_frame().stance.pose) <= 0.1
  }

  var progress =
    measure(stretch, run.rig(), run.last_frame().stance.pose, Trace { within: second_try_within })
  if progress.has_reached_end() { return true }

  for index, Move { distance, steering, .. } in stretch.moves {
    invariant has_driven(run, old run, stretch.direction)
    invariant progress.describes(stretch, run.rig(), run.last_frame().stance.pose)

    driven = micrometers_in(distance) else panic("it's in range")
    limit = if index == stretch.moves.size - 1 { driven + most_extra } else { driven }
    length = fitted_length(run, stretch, progress, steering, driven, limit) else return false

    var left = length
    while left > 0 {
      invariant has_driven(run, old run, stretch.direction)
      invariant progress.describes(stretch, run.rig(), run.last_frame().stance.pose)

      part = min(left, longest_move)
      move = Move { direction: stretch.direction, distance: meters(part), steering }
      stop = drive_on(edit run, stretch, move, edit progress)
      if progress.place.has_strayed { return false }
      if stop is not none { return is_at_end(progress.remaining, stop) }
      left -= part
    }

    if length < driven { break }
  }

  progress.is_level()
}

// Returns how many micrometers to go, up to `limit`, where the original went `driven`. It tries the
// steps that the move would take, and keeps none. It's none if they'd leave the track.
fn fitted_length(
  run: Run,
  stretch: Stretch,
  start: Progress<Trace>,
  steering: F64,
  driven: Size,
  limit: Int,
) -> Int? {
  proved require driven <= limit

  var stance = copy run.last_frame().stance, progress = start, done = 0, stride = limit
  while done < limit and not (done == driven and progress.is_level()) {
    decreases (limit - done, stride)

    goal = if done < driven { driven } else { limit }
    step = run.scene().step(stance, stretch.direction, steering, min(stride, goal - done))
    next = measure(stretch, run.rig(), step.stance.pose, progress.place)

    // A step that would cross the end is halved, until none is short enough.
    if progress.remaining.is_finite()
        and (progress.remaining > end_margin) != (next.remaining > end_margin) {
      stride = step.micrometers / 2
      if stride > 0 { continue }
      return if 0 <= driven - done <= least_cut { driven } else { done }
    }

    // A tail can come level and turn back, without crossing the end.
    if progress.is_level() and next.remaining.abs() > progress.remaining.abs() { break }
    if next.place.has_strayed { return none }

    // A stop near the end completes the stretch, so the move has to run into it.
    if step.stop is not none { return max(driven, done + min(overrun, goal - done)) }
    (stance, progress, done) = (step.stance, next, done + step.micrometers)
  }

  done
}
