// Judges a followed run by the rules in README.md, slowly, and with none of the follower's code. It
// can't tell one lap from another, so it only says how a run should end if there are no loops.

import /dock { Frame, Move, Run }
import /src/follow { Ending, Followed, Stopped }
import /src/geometry { Point, point }
import /src/scene { Direction, PlacedBody }
import ./maneuvers { distance_of, last_body, moves_driven, tail_in }

// Its frames begin with the one that it starts from.
data Part { direction: Direction, moves: List<Move>, frames: List<Frame> }

fn parts_of(run: Run) -> List<Part> {
  all_moves = moves_driven(run)
  moves = all_moves.chunks_by(move => move.direction).list()
  var parts = List<Part>()
  for i, frame in run.frames() {
    direction = frame.direction else continue
    if direction != run.frames()[i - 1].direction {
      parts.push(Part { direction, moves: moves[parts.size], frames: [run.frames()[i - 1]] })
    }

    parts[parts.size - 1].frames.push(frame)
  }

  parts
}

fn length_of(run: Run) -> F64 {
  first = run.frames()[0]
  (first.stance.pose.position - last_body(first).place.origin).length()
}

fn Part.way_of(self, body: PlacedBody) -> Point {
  sign = if @direction == :forward { 1.0 } else { -1.0 }
  point(body.place.heading.cos(), body.place.heading.sin()) * sign
}

fn Part.track(self) -> List<Point> {
  (first, last) = (last_body(@frames[0]), last_body(@frames[@frames.size - 1]))
  [first.place.origin - @way_of(first) * 500.0]
    + @frames.map(frame => last_body(frame).place.origin)
    + [last.place.origin + @way_of(last) * 500.0]
}

fn stray(track: [Point], frame: Frame) -> F64 {
  axle = last_body(frame).place.origin
  var least = F64.infinity()
  for i in 1..track.size {
    (a, span) = (track[i - 1], track[i] - track[i - 1])
    if span == Point.zero() { continue }
    t = ((axle - a).dot(span) / span.dot(span)).clamp(0.0, 1.0)
    least = min(least, (a + span * t - axle).length())
  }

  least
}

// Returns the point that has to come level with the original's, and the body that it's on.
fn Part.marker(self, frame: Frame) -> (Point, PlacedBody) {
  if @direction == :forward { return (frame.stance.pose.position, frame.stance.bodies[0]) }
  (tail_in(frame), last_body(frame))
}

// It's infinite until the nearest of the original's frames is on the last approach.
fn Part.remaining(self, frame: Frame) -> F64 {
  ((here, _), (end, body)) = (@marker(frame), @marker(@frames[@frames.size - 1]))
  remaining = (end - here).dot(@way_of(body))
  if remaining > 1.0 { return remaining }

  nearest =
    @frames.find_min_by(each => (@marker(each).0 - here).length()) else panic("it has frames")
  is_approaching = @frames[nearest..].all(each => @way_of(@marker(each).1).dot(@way_of(body)) > 0.0)
  if is_approaching { remaining } else { F64.infinity() }
}

// Returns the furthest that the axle is from the track of an original that has one stretch.
pub fn widest_stray(original: Run, run: Run) -> F64 {
  track = parts_of(original)[0].track()
  run.frames().map(frame => stray(track, frame)).max() else panic("a run has frames")
}

// Returns the same for a run that changes direction after the same distances as the original.
pub fn widest_stray_in_step(original: Run, run: Run) -> F64 {
  var widest = 0.0
  for i, part in parts_of(run) {
    track = parts_of(original)[i].track()
    for frame in part.frames { widest = max(widest, stray(track, frame)) }
  }

  widest
}

// Expects the run to have ended where and how the rules say, and returns the furthest that its axle
// was from the track.
pub fn referee(original: Run, followed: Followed) -> F64 {
  run = followed.run
  (legs, frames) = (run.legs(), run.frames())
  expect run.corrections() <= original.corrections()
  expect F64(legs.size) <= F64(original.legs().size) + 2.0 * distance_of(run)

  var made = 0, at = 0, widest = 0.0, ending = Ending.finished
  for index, part in parts_of(original) {
    (track, start) = (part.track(), frames[at].distance)
    var is_over = ending is not :finished or part.remaining(frames[at]) <= 0.01
    while not is_over {
      expect made < legs.size and legs[made].move.direction == part.direction
      end = run.frame_at(frames[at].distance + legs[made].driven + 1e-8)
      for frame in frames[at..end + 1] { widest = max(widest, stray(track, frame)) }

      // It may only give up for want of headway if it's getting no nearer, or has gone a long way.
      is_stuck = part.remaining(frames[end]) >= part.remaining(frames[at])
        or frames[end].distance - start > 2.0 * (length_of(original) + length_of(run))

      stop = legs[made].stop
      (made, at) = (made + 1, end)
      is_level = part.remaining(frames[at]).abs() <= if stop is none { 0.01 } else { 0.1 }
      if stop is some(reason) and not is_level {
        ending = :stopped(Stopped { stretch: index, reason })
      } else if stray(track, frames[at]) > 1.0
          or (is_stuck and not is_level and made == legs.size) {
        ending = :lost(index)
      }

      // The original's own moves may go on for as long as they stay level.
      goes_on = legs.get(made) is some(next)
        and part.moves.any(move => move == Move { ..next.move, distance: move.distance })
        and part.remaining(frames[run.frame_at(frames[at].distance + next.driven + 1e-8)]).abs()
          <= 0.01
      is_over = (is_level and not goes_on) or ending is not :finished
    }
  }

  expect followed.ending == ending and made == legs.size
  widest
}

// Makes the second try in tiny moves, each stretch to within a millimeter of its end. Returns the
// run, and the furthest that its axle was from the track. It's none if it's stopped or never level.
pub fn second_try(original: Run, take run: Run) -> (Run, F64)? {
  var widest = 0.0
  for part in parts_of(original) {
    start = run.frames().size - 1
    var remaining = part.remaining(run.frames()[start])
    if remaining <= 0.01 { continue }

    extra = Move { ..part.moves[part.moves.size - 1], distance: 10.0 }
    for i, move in part.moves + [extra] {
      if i == part.moves.size and remaining <= 0.01 { break }

      var left = move.distance
      while left > 0.0 and remaining > 0.0001 {
        distance = min(left, min(remaining / 2.0, 0.04))
        if run.drive(Move { ..move, distance }).stop is not none { return none }
        left -= distance
        remaining = part.remaining(run.last_frame())
      }
    }

    if remaining.abs() > 0.01 { return none }
    track = part.track()
    for frame in run.frames()[start..] { widest = max(widest, stray(track, frame)) }
  }

  (run, widest)
}
