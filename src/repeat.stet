// Follows a run by its own moves.

part of follow

// The original's own moves are used if they keep within this many meters of its track.
const repeat_within = 0.01

// How like the original's the new trailers are, and what that changes. Both columns are in meters.
// - `most_left_out` is how much of a stretch may be left out before every move is made instead. A
//   tail that's slow, or doubles back, can be level with meters still to drive, and trailers that
//   roll like the original's mustn't end that much sooner.
// - `most_stray` is how far from the track making every move may take them. Only rounding takes the
//   promised trailers off it, but reversing can magnify that, so they're allowed much more.
table Likeness | most_left_out: F64 | most_stray: F64 {
  // **My own moves.** They roll like the original's, and its run had no stop.
  promised     | 0.01               | 1.0
  // They roll like the original's, but its run had a stop.
  alike        | 0.1                | repeat_within
  unlike       | F64.infinity()     | repeat_within
}

fn likeness_of(rig: Rig, original: Run) -> Likeness {
  if not rig.rolls_like(original.rig()) { return :unlike }
  if original.legs().all(leg => leg.stop is none) { :promised } else { :alike }
}

// Returns a run that finishes by the original's moves, as far as each was driven, if one does.
fn repeat_original(parked: Run, original: Run, stretches: [Stretch]) -> Run? {
  proved require is_parked_like(parked, original)
  proved require are_drivable(stretches, original.rig().tractor)

  claim succeeds and if result is some(run) { has_finished(run, parked, stretches) }

  likeness = likeness_of(parked.rig(), original)

  // First, the trimmed run, unless it leaves out too much.
  trimmed = repeat_moves(parked, stretches, :until_level, repeat_within)
  if trimmed.run is not none and trimmed.most_left_out <= likeness.most_left_out {
    return trimmed.run
  }

  // Second, the whole run, since reversing can magnify even a millimeter that was left out. It
  // isn't driven if it could only fail as the trimmed one did.
  is_different = trimmed.most_left_out > 0.0 or likeness.most_stray > repeat_within
  if is_different {
    whole = repeat_moves(parked, stretches, :every_move, likeness.most_stray)
    if whole.run is not none { return whole.run }
  }

  // Last, the trimmed run after all, if it finished.
  trimmed.run
}

// Which of a stretch's moves to make.
type Extent =
  // Leave out those that would start level with its end.
  | until_level
  | every_move

data Repeated {
  // There's none unless it completed every stretch, and kept to the track.
  run: Run?,
  // The most meters of moves that were left out of any one stretch.
  most_left_out: F64,
}

// Makes the original's moves, as far as each was driven, while they keep this near to the track.
fn repeat_moves(take run: Run, stretches: [Stretch], extent: Extent, within: F64) -> Repeated {
  proved require run.frames().size == 1 and are_drivable(stretches, run.rig().tractor)

  claim succeeds and if result.run is some(done) { has_finished(done, old run, stretches) }

  var most_left_out = 0.0
  spec var ends: List<Int> = []
  for index, stretch in stretches {
    invariant has_completed(run, stretches[..index], ends)

    spec earlier = run
    var progress = measure(stretch, run.rig(), run.last_frame().stance.pose, Trace { within })
    var stop: Stop? = none, left_out = 0.0
    for move in stretch.moves {
      invariant has_driven(run, earlier, stretch.direction)
      invariant progress.describes(stretch, run.rig(), run.last_frame().stance.pose)

      if stop is not none { break }
      if extent is :until_level and progress.is_level() {
        left_out += move.distance
        continue
      }

      stop = drive_on(edit run, stretch, move, edit progress)
      if progress.place.has_strayed { return Repeated { run: none, most_left_out } }
    }

    most_left_out = max(most_left_out, left_out)
    if not is_at_end(progress.remaining, stop) or progress.remaining < -level_within {
      return Repeated { run: none, most_left_out }
    }

    spec ends = ends + [run.frames().size - 1]
  }

  Repeated { run, most_left_out }
}
