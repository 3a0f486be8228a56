// Moves a tractor and its hinged trailers through a yard. Lengths are in meters, and angles are in
// radians, counterclockwise.

// A panic aborts the C program, whose numbers may come from a stranger's file.
must only panic explicitly

part src/closest, src/proofs/dock, src/refit

import ./src/docking { Docking, Tolerances, judge_docking }
import ./src/follow { Followed, completes_all, follow_track, stretches_of }
import ./src/grid { Grid }
import ./src/micrometers { meters, micrometers_in, rounds_to_nearest }
import ./src/motion { Pose }
import ./src/problem { Problem, check_range }
import ./src/rig { Rig, Trailer }
import ./src/scene { Direction, Scene, Stance, Stop, same_shapes_step_alike, starts_like }
import ./src/sight {
  CameraSightLine, SightLine, are_in_order, camera_sight_lines, is_unblocked, sight_lines,
}
import ./src/sweep { SweptGround, sweep_step }
import ./src/view { CameraView, MirrorView, camera_views, mirror_views }
import ./src/yard { Clearance, Wall, Yard, measure_clearance }

// A change of direction goes nowhere if it would be stopped within this many micrometers.
const false_start_within = 1000

// One steering input: set the wheel, and roll.
pub data Move {
  direction: Direction,
  // How far the middle of the tractor's rear axle rolls. It's never negative.
  distance: F64,
  // The angle of the front wheels, positive to the left.
  steering: F64,
}

// What came of a move.
pub data Leg {
  move: Move,
  // How far the rig really went, to the micrometer.
  driven: F64,
  // What cut the move short, if anything did.
  stop: Stop?,
}

// One moment of a run. No point of the rig moves more than 5 cm from one frame to the next.
pub data Frame {
  // How far the rig has been driven, forward and backward together.
  distance: F64,
  // Which way it rolled to get here. The first frame has none.
  direction: Direction?,
  // How many times it has changed from reversing to driving forward.
  corrections: Int,
  stance: Stance,
  // One for each mirror that shows any part of the dock.
  sight_lines: List<SightLine>,
  // One for each camera that does, in the trailers' order. The dock is visible if either list has a
  // line.
  camera_sight_lines: List<CameraSightLine>,
}

// The moment at which a body came nearest to a barrier.
pub data Closest { frame: Int, body: Int, clearance: Clearance }

// A rig in a yard, and everything that it has done there.
pub type Run { scene: Scene, frames: List<Frame>, legs: List<Leg> } where frames.size > 0
  // **No contact** and **No jackknife,** in every frame.
  claim every frame in @frames { @scene.allows(frame.stance) }
  // **No contact** at the start, where a rig could be clear of every wall but on its wrong side.
  claim @scene.yard.is_open_at(@frames[0].stance.pose.position)
  // **No contact** between frames.
  claim every i in 1..@frames.size { @scene.is_careful(@frames[i - 1].stance, @frames[i].stance) }
  // Any longer, and a step's two ends would say little about the path between them.
  claim every i in 1..@frames.size { @scene.is_short(@frames[i - 1].stance, @frames[i].stance) }
  // **Honest mirrors and cameras.**
  claim every frame in @frames {
    every sight in frame.sight_lines { is_unblocked(@scene, frame.stance.bodies, sight.line) }
  }
  claim every frame in @frames {
    every sight in frame.camera_sight_lines { sight.is_honest(@scene, frame.stance.bodies) }
  }
  claim every frame in @frames { are_in_order(frame.camera_sight_lines) }
  // **Faithful replay.** Each move can be made again.
  claim every leg in @legs { is_possible(@scene, leg.move) }
  // Following may repeat just the part that was driven.
  claim every leg in @legs { leg.driven <= 1000.0 }
  // **Fair count.**
  claim every i, frame in @frames { frame.corrections <= i }
  claim @frames[0].corrections == 0 and @frames[0].direction is none
  claim every i in 1..@frames.size { @frames[i].direction is not none }
  claim every i in 1..@frames.size {
    @frames[i].corrections
      == @frames[i - 1].corrections
        + corrections_between(@frames[i - 1].direction, @frames[i].direction)
  }

// Parks a rig in a yard. Trailers that have no hitch angle in `start` begin straight. The run keeps
// its own copy of all three.
export fn Run.new(yard: Yard, rig: Rig, start: Pose) -> Run fails Problem {
  claim never panics
  claim if fails { cannot_park(yard, rig, start) }
  claim if succeeds {
    identical(result.scene.yard, yard) and identical(result.scene.rig, rig)
  }

  claim if succeeds {
    starts_like(result.frames[0].stance.pose, start)
      and result.frames.size == 1
      and result.legs.size == 0
  }

  scene = Scene(yard, rig)
  stance = scene.start_at(start)
  first = Frame {
    distance: 0.0,
    direction: none,
    corrections: 0,
    sight_lines: sight_lines(scene, stance.bodies),
    camera_sight_lines: camera_sight_lines(scene, stance.bodies),
    stance,
  }

  Run { scene, frames: [first], legs: [] }
}

// Makes a move, or as much of it as is safe. A stop isn't a failure, and the next move goes on from
// there. A change of direction that would be stopped within its first millimeter goes nowhere, and
// gives that stop. A move that fails changes nothing.
export fn Run.drive(edit self, move: Move) -> Leg fails Problem {
  spec known = old @frames.size
  spec from = (old self).last_frame()
  spec is_turnabout = from.direction is some(way) and way != move.direction

  claim never panics
  claim terminates

  // Only a move that's out of range is refused. Any other just adds its frames and its leg.
  claim succeeds == is_possible(old @scene, move)
  claim if fails { identical(self, old self) }
  claim @continues(old self)
  claim if succeeds {
    identical(result.move, move) and identical(@legs, old @legs + [result])
  }

  // **No false stop.** It really rolls as far as its leg says. That's the whole way, or to where
  // one more micrometer isn't safe. Only a change of direction may go nowhere instead.
  claim if succeeds { rolls_as_reported(@scene, @frames[known - 1..], result) }
  claim if succeeds and result.stop is none { is_all_of(result.driven, move.distance) }
  claim if succeeds and result.stop is not none { result.driven < move.distance }
  claim if succeeds and result.stop is some(why) {
    ends_blocked(@scene, @frames[known - 1..], move, why)
      or (is_turnabout and @frames.size == known and is_soon_blocked(@scene, from, move, why))
  }

  // **Fair count.** However many frames a move has, it's one correction at most. A change of
  // direction that's stopped within its first millimeter has none, so it never counts.
  claim every frame in @frames[known..] { frame.direction == move.direction }
  claim @corrections() - from.corrections
    == if @frames.size == known { 0 } else { corrections_between(from.direction, move.direction) }
  claim if succeeds and is_turnabout and result.stop is not none and result.driven <= 0.001 {
    result.driven == 0.0 and @frames.size == known
  }

  check_range(:move_distance, @legs.size, move.distance)
  if not move.steering.abs() <= @scene.rig.tractor.max_steering { fail :steering_past_lock }

  wanted = micrometers_in(move.distance) else panic("it's in range")
  (start, frame_count) = (@last_frame().distance, @frames.size)
  changes_direction = @last_frame().direction is some(last) and last != move.direction
  var done = 0, stop: Stop? = none
  spec var odometer: List<Int> = [0]
  while done < wanted and stop is none {
    invariant has_rolled(@scene, @frames[known - 1..], move, odometer)
      and odometer[odometer.size - 1] == done

    step = @scene.step(@last_frame().stance, move.direction, move.steering, wanted - done)
    stop = step.stop
    if step.micrometers == 0 { break }

    done += step.micrometers
    spec odometer = odometer + [done]
    @record(step.stance, move.direction, start + meters(done))
  }

  if changes_direction and stop is some(why) and done <= false_start_within {
    proof shows_soon_blocked(@scene, @frames[known - 1..], move, odometer, why)
    @frames.truncate(frame_count)
    done = 0
    prove has_rolled(@scene, @frames[known - 1..], move, [0])
  }

  proof rounds_to_nearest(move.distance, wanted, done)
  leg = Leg { move, driven: meters(done), stop }
  @legs.push(leg)
  leg
}

// Corrections are counted from frame to frame, so a move that goes nowhere can't make or hide one.
fn Run.record(edit self, take stance: Stance, direction: Direction, distance: F64) {
  proved require @scene.allows(stance) and @scene.is_careful(@last_frame().stance, stance)
  proved require @scene.is_short(@last_frame().stance, stance)

  is_correction = @last_frame().direction == :backward and direction == :forward
  corrections = @corrections() + Int(is_correction)
  @frames.push(Frame {
    distance,
    direction,
    corrections,
    sight_lines: sight_lines(@scene, stance.bodies),
    camera_sight_lines: camera_sight_lines(@scene, stance.bodies),
    stance,
  })
}

// Returns a new run that makes this one's moves from the same start, with other trailers. Each move
// is tried in full, even if it was cut short here. The trailers start at the same hitch angles, and
// any extra ones start straight.
export fn Run.replay_with(self, trailers: [Trailer]) -> Run fails Problem {
  claim never panics

  // **Faithful replay.**
  claim if succeeds {
    result.legs.size == @legs.size
      and every i, leg in @legs { identical(result.legs[i].move, leg.move) }
  }

  claim if succeeds {
    identical(result.scene.yard, @scene.yard)
      and identical(result.scene.rig.tractor, @scene.rig.tractor)
      and identical(result.scene.rig.trailers[..], trailers)
  }

  claim if succeeds {
    starts_like(result.frames[0].stance.pose, @frames[0].stance.pose)
  }

  // Each move is really driven, so its leg is what came of it here.
  claim if succeeds { Run.drive.calls.size == @legs.size }
  claim if succeeds {
    every i, leg in result.legs {
      Run.drive.calls[i].result is some(made) and identical(leg, made)
    }
  }

  // It's only refused if the new rig can't be parked there.
  claim if fails { @cannot_restart_with(trailers) }

  var replay = @restart_with(trailers)
  for leg in @legs { _ = replay.drive(leg.move) }
  replay
}

// Parks this run's tractor at its start again, with other trailers.
fn Run.restart_with(self, trailers: [Trailer]) -> Run fails Problem {
  var start = copy @frames[0].stance.pose
  start.hitch_angles.truncate(trailers.size)
  Run(@scene.yard, Rig { tractor: @scene.rig.tractor, trailers }, start)
}

// Returns a new run with other trailers that keeps its last axle on the path of this one's, and how
// that ended. It starts, or is refused, just as a replay does.
//
// It makes this run's own moves if they finish on that path, and otherwise steers anew. If that's
// stopped or lost, it has a second try with this run's steering, cut short or lengthened to end
// each stretch level. If that fails too, it gives the steered run. This run's own trailers always
// finish, whatever their cameras, if only as a copy of it.
export fn Run.follow_with(self, trailers: [Trailer]) -> Followed fails Problem {
  claim never panics
  claim terminates
  claim if fails { @cannot_restart_with(trailers) }

  // **Real following.**
  claim if succeeds {
    identical(result.run.scene.yard, @scene.yard)
      and identical(result.run.scene.rig.tractor, @scene.rig.tractor)
      and result.run.scene.rig.trailers[..] == trailers
  }

  claim if succeeds {
    starts_like(result.run.frames[0].stance.pose, @frames[0].stance.pose)
  }

  // **Honest finish.** With its own trailers, whatever their cameras, it may be a copy of this run.
  claim if succeeds { result.run.corrections() <= @corrections() }
  claim if succeeds and result.ending is :finished {
    result.run.is_copy_of(self) or completes_all(result.run, stretches_of(self))
  }

  claim if succeeds and @scene.rig.has_trailers_like(trailers) { result.ending is :finished }

  follow_track(self, @restart_with(trailers))
}

// Returns every frame, from the start. They're borrowed until the run is next driven or dropped.
export fn Run.frames(self) -> [Frame] { @frames }

// Returns the index of the frame to show once the rig has been driven this far. That's the last one
// that isn't further, or else the first. Frames aren't evenly spaced, so use this to play at a
// steady speed.
export fn Run.frame_at(self, distance: F64) -> Int {
  claim never panics
  claim 0 <= result < @frames.size
  claim result == 0 or @frames[result].distance <= distance

  max(@frames.partition_point(frame => frame.distance <= distance) - 1, 0)
}

// Returns a leg for each move. They're borrowed until the run is next driven or dropped.
export fn Run.legs(self) -> [Leg] { @legs }

// Returns how many times the rig has changed from reversing to driving forward.
export fn Run.corrections(self) -> Int { @last_frame().corrections }

// Measures the last frame against the dock. It's refused if a tolerance is negative or not finite.
export fn Run.docking(self, within: Tolerances) -> Docking fails Problem {
  claim never panics
  claim succeeds == (within.is_valid(:gap) and within.is_valid(:offset) and within.is_valid(:skew))
  claim if fails problem {
    problem is :bad_tolerance(which) and not within.is_valid(which)
  }

  claim if succeeds {
    result.is_docked
      == (result.gap.abs() <= within.gap
        and result.offset.abs() <= within.offset
        and result.skew.abs() <= within.skew)
  }

  within.validate()
  last = @scene.rig.trailers.size
  place = @last_frame().stance.bodies[last].place
  judge_docking(@scene.yard.dock, @scene.rig.body(last), place, within)
}

// Returns how far the rig has reversed with the dock in no mirror and no camera.
export fn Run.blind_distance(self) -> F64 {
  claim never panics
  claim identical(result, blind_up_to(@frames, @frames.size - 1))

  var total = 0.0
  for index in 1..@frames.size {
    frame = @frames[index]
    is_hidden = frame.sight_lines.is_empty() and frame.camera_sight_lines.is_empty()
    if frame.direction == :backward and is_hidden {
      total += frame.distance - @frames[index - 1].distance
    }
  }

  total
}

// Returns the ground that each mirror shows in a frame, in the order of the tractor's mirrors.
export fn Run.mirror_views(self, frame: Int) -> List<MirrorView> fails Problem {
  claim never panics

  shown = @frames.get(frame) else fail :no_such_frame(frame)
  mirror_views(@scene, shown.stance.bodies)
}

// Returns the ground that each camera shows in a frame, in the trailers' order.
export fn Run.camera_views(self, frame: Int) -> List<CameraView> fails Problem {
  claim never panics

  shown = @frames.get(frame) else fail :no_such_frame(frame)
  camera_views(@scene, shown.stance.bodies)
}

// Returns the ground that the rig has covered, including where it started.
export fn Run.swept_ground(self) -> SweptGround {
  var grid = Grid()
  for index, frame in @frames {
    sweep_step(edit grid, @scene.shapes, @frames[max(index - 1, 0)].stance, frame.stance)
  }

  SweptGround { area: grid.area(), rings: grid.rings() }
}

// Returns each body's closest call, with the tractor's first. The earliest wins a tie.
export fn Run.closest_by_body(self) -> List<Closest> {
  claim never panics
  claim result.size == @scene.rig.trailers.size + 1
  claim every body, closest in result { @is_closest(body, closest) }

  List.filled_by(@scene.shapes.size, body => @closest_of(body))
}

// Returns the closest call with each side of the yard and each obstacle, nearest first. This shows
// the near miss with a bollard that `closest_by_body` hides once the trailer is against the dock.
export fn Run.closest_by_barrier(self) -> List<Closest> {
  claim never panics

  var found = List<Closest>()
  for walls in @scene.walls.chunks_by(wall => wall.barrier) { found.push(@closest_to(walls)) }
  found.sort_by(closest => closest.clearance.gap)
  found
}

internal fn Run.scene(self) -> read Scene { @scene }

internal fn Run.rig(self) -> read Rig { @scene.rig }

internal fn Run.last_frame(self) -> read Frame { @frames[@frames.size - 1] }
