// Follows a run by its own moves.

part of follow

// The original's own moves are used if they keep within this many meters of its track.
const repeat_within = 0.01

// Returns a run that finishes by the original's moves, as far as each was driven, if one does.
fn repeat_original(parked: Run, original: Run, stretches: [Stretch]) -> Run? {
  proved require is_parked_like(parked, original)
  proved require are_drivable(stretches, original.rig().tractor)

  claim succeeds and if result is some(run) { has_finished(run, parked, stretches) }

  // **My own moves.**
  rolls_alike = parked.rig().rolls_like(original.rig())
  is_promised = rolls_alike and original.legs().all(leg => leg.stop is none)

  // A tail that's slow, or doubles back, can be level with meters still to drive. Trailers that
  // roll like the original's mustn't end that much sooner.
  brief = repeat_moves(parked, stretches, repeat_within, may_skip: true)
  is_too_brief = rolls_alike
    and brief.most_skipped > if is_promised { level_within } else { stop_within }
  if brief.run is not none and not is_too_brief { return brief.run }

  // Reversing can magnify a skipped millimeter. It can even magnify rounding, which is all that
  // takes the promised trailers off the track, so those only have to complete each stretch.
  if brief.most_skipped == 0.0 and not is_promised { return none }

  within = if is_promised { lost_beyond } else { repeat_within }
  repeat_moves(parked, stretches, within, may_skip: false).run else brief.run
}

data Repeated {
  // There's none unless it completed every stretch, and kept to the track.
  run: Run?,
  // The most meters of moves that were left out of any one stretch.
  most_skipped: F64,
}

// Makes the original's moves, as far as each was driven, while they keep this near to the track.
// With `may_skip`, it leaves out each move that would start level with its stretch's end.
fn repeat_moves(take run: Run, stretches: [Stretch], within: F64, may_skip: Bool) -> Repeated {
  proved require run.frames().size == 1 and are_drivable(stretches, run.rig().tractor)

  claim succeeds and if result.run is some(done) { has_finished(done, old run, stretches) }

  var most_skipped = 0.0
  spec var ends: List<Int> = []
  for index, stretch in stretches {
    invariant run.continues(old run) and is_as_direct(run, stretches[..index])
    invariant has_completed(run, stretches[..index], ends)

    spec earlier = run
    var progress = measure(stretch, run.rig(), run.last_frame().stance.pose, Trace { within })
    var stop: Stop? = none, skipped = 0.0
    for move in stretch.moves {
      invariant has_driven(run, earlier, stretch.direction)
      invariant progress.describes(stretch, run.rig(), run.last_frame().stance.pose)

      if stop is not none { break }
      if may_skip and progress.is_level() {
        skipped += move.distance
        continue
      }

      stop = drive_on(edit run, stretch, move, edit progress)
      if progress.place.has_strayed { return Repeated { run: none, most_skipped } }
    }

    most_skipped = max(most_skipped, skipped)
    if not is_at_end(progress.remaining, stop) or progress.remaining < -level_within {
      return Repeated { run: none, most_skipped }
    }

    spec ends = ends + [run.frames().size - 1]
  }

  Repeated { run, most_skipped }
}
