// A rig in a yard, and the rules for where it may stand and how far it may move at once.

import ./geometry { Placement, Point, Segment, encloses, sides_of }
import ./micrometers { meters }
import ./motion { Pose, is_placed, place_bodies, roll }
import ./problem { Problem, check_point, check_range, is_in_range, is_point_in_range }
import ./rig { Rig, Shape }
import ./yard { Barrier, Clearance, Wall, Yard, keeps_away, measure_clearance }

// A rig stops when any part of it is this near to a barrier that it could hit, in meters.
export const stopping_gap = 0.01

// In one step, no point of a rig moves more meters than this, and no body turns more radians.
const max_travel = 0.05
const max_turn = 0.02

// Halfway through a step, no point is more meters than this from where it would be if its body slid
// and turned evenly.
const max_stray = 0.0005

// Rounding moves an angle by far fewer radians than this.
const angle_rounding = 1e-12

// No step is more micrometers than this.
const longest_step = 40_000

pub type Direction = forward | backward

// The tractor is body 0, and the first trailer is body 1.
pub data Contact { body: Int, barrier: Barrier }

// Why a rig can go no further.
pub type Stop =
  | too_near(Contact)
  // This body has swung as far as it may.
  | hitch_limit(Int)
  // One micrometer of driving would swing the rig too far for its path to be checked. That takes
  // proportions like no real vehicle's.
  | too_sudden

pub Stop is Shown {
  fn text(self) -> Text {
    match self {
      :too_near(Contact { body, barrier }) => "{body_name(body)} is too near {barrier}"
      :hitch_limit(body) => "{body_name(body)} is swung too far"
      :too_sudden => "the rig swings too suddenly to be followed"
    }
  }
}

// Says what stopped the rig, in English.
export fn Stop.message(self) -> Text { "{self}" }

fn body_name(body: Int) -> Text {
  if body == 0 { "the tractor" } else { "trailer {body}" }
}

pub data PlacedBody {
  // The middle of its rear axle, and its heading.
  place: Placement,
  // Rear right, front right, front left and rear left.
  corners: [Point; 4],
  clearance: Clearance,
}

pub fn PlacedBody.sides(self) -> List<Segment> { sides_of(@corners) }

// A pose, and where it puts each body. The tractor is first.
pub data Stance { pose: Pose, bodies: List<PlacedBody> }

// How far one step got, which is nowhere if the rig was blocked at once, and why it can go no
// further.
pub data Step { micrometers: Int, stance: Stance, stop: Stop? }

pub type Scene {
  pub readonly yard: Yard,
  pub readonly rig: Rig,
  pub readonly shapes: List<Shape>,
  pub readonly walls: List<Wall>,
} where shapes.size == rig.trailers.size + 1
  claim @yard.makes_sense() and @rig.makes_sense()
  claim @yard.is_covered_by(@walls)
  claim every wall in @walls { @yard.has_wall(wall) }
  claim every index, shape in @shapes { shape.is_whole(@rig, index) }

// Each body's stated clearance is the least from any part of it to any wall in that part's way, and
// is at least a centimeter. The corners that a viewer draws are those of the measured outline.
pub spec fn Scene.is_clear(self, bodies: [PlacedBody]) -> Bool {
  bodies.size == @shapes.size and every index, body in bodies {
    body.clearance.gap >= 0.01
      and keeps_away(@shapes[index], body.place, @walls, body.clearance.gap)
      and body.clearance.is_real(@shapes[index], body.place, @walls)
      and identical(body.corners, @shapes[index].outline.corners_at(body.place))
  }
}

pub spec fn Scene.is_within_limits(self, pose: Pose) -> Bool {
  pose.hitch_angles.size == @rig.trailers.size and every index, trailer in @rig.trailers {
    pose.hitch_angles[index].abs() <= trailer.max_hitch_angle
  }
}

// The bodies whose clearances were measured are where the pose puts them.
pub spec fn Scene.is_posed(self, stance: Stance) -> Bool {
  is_placed(@rig, stance.pose, stance.bodies.map(body => body.place))
}

pub spec fn Scene.allows(self, stance: Stance) -> Bool {
  @is_clear(stance.bodies) and @is_within_limits(stance.pose) and @is_posed(stance)
}

// No body moves more than half of the way to what was nearest to it.
pub spec fn Scene.is_careful(self, from: Stance, to: Stance) -> Bool {
  from.bodies.size == @shapes.size
    and to.bodies.size == @shapes.size
    and every index, body in from.bodies {
      travel(@shapes[index], body.place, to.bodies[index].place) <= body.clearance.gap / 2.0
    }
}

// No point moves more than 5 cm, and no body turns more than 0.02 radians.
pub spec fn Scene.is_short(self, from: Stance, to: Stance) -> Bool {
  opaque
  from.bodies.size == @shapes.size
    and to.bodies.size == @shapes.size
    and every index, body in from.bodies {
      travel(@shapes[index], body.place, to.bodies[index].place) <= 0.05
        and (to.bodies[index].place.heading - body.place.heading).abs() <= 0.02
    }
}

// Rolling this many micrometers takes the rig from one pose to the other.
pub spec fn Scene.rolls_to(
  self,
  from: Pose,
  direction: Direction,
  steering: F64,
  micrometers: Int,
  to: Pose,
) -> Bool {
  opaque
  1 <= micrometers <= 40_000
    and from.hitch_angles.size == @rig.trailers.size
    and identical(to, roll(@rig, from, sign_of(direction) * (F64(micrometers) / 1e6), steering))
}

// It's a safe step, of just this many micrometers.
pub spec fn Scene.is_step(
  self,
  from: Stance,
  direction: Direction,
  steering: F64,
  micrometers: Int,
  to: Stance,
) -> Bool {
  @rolls_to(from.pose, direction, steering, micrometers, to.pose)
    and @allows(to)
    and @is_careful(from, to)
    and @is_short(from, to)
}

spec fn sign_of(direction: Direction) -> F64 {
  match direction {
    :forward => 1.0
    :backward => -1.0
  }
}

// In this pose, the body that's named is past its hitch's limit, or is within a centimeter of the
// barrier that's named.
spec fn Scene.is_at_fault(self, pose: Pose, places: [Placement], stop: Stop) -> Bool {
  match stop {
    :hitch_limit(body) => 1 <= body <= @rig.trailers.size
      and body <= pose.hitch_angles.size
      and not pose.hitch_angles[body - 1].abs() <= @rig.trailers[body - 1].max_hitch_angle
    :too_near(Contact { body, barrier }) => 0 <= body < @shapes.size
      and body < places.size
      and any clearance: Clearance {
        clearance.barrier == barrier
          and clearance.is_real(@shapes[body], places[body], @walls)
          and not clearance.gap >= 0.01
      }
    :too_sudden => false
  }
}

// Some body would move more than 5 cm or half of its clearance, or turn more than 0.02 radians.
spec fn Scene.is_leap(self, from: Stance, places: [Placement]) -> Bool {
  from.bodies.size == @shapes.size
    and places.size == @shapes.size
    and any index, body in from.bodies {
      not travel(@shapes[index], body.place, places[index]) <= 0.05
        or not travel(@shapes[index], body.place, places[index]) <= body.clearance.gap / 2.0
        or not (places[index].heading - body.place.heading).abs() <= 0.02
    }
}

// Rolling this many micrometers is a leap, or fails one of the code's two checks halfway.
spec fn Scene.is_too_long(
  self,
  from: Stance,
  direction: Direction,
  steering: F64,
  micrometers: Int,
) -> Bool {
  opaque
  if from.bodies.size != @shapes.size { return false }
  if from.pose.hitch_angles.size != @rig.trailers.size { return false }
  if not 1 <= micrometers <= 40_000 { return false }

  halfway = roll(@rig, from.pose, sign_of(direction) * (F64(micrometers) / 1e6) / 2.0, steering)
  any next: Pose {
    @rolls_to(from.pose, direction, steering, micrometers, next) and any places: List<Placement> {
      is_placed(@rig, next, places)
        and (@is_leap(from, places)
          or not @is_even(from, halfway, places)
          or @may_overshoot(from.pose, halfway, next))
    }
  }
}

// Rolling this many micrometers isn't safe, for the reason that's given.
pub spec fn Scene.is_blocked(
  self,
  from: Stance,
  direction: Direction,
  steering: F64,
  micrometers: Int,
  stop: Stop,
) -> Bool {
  opaque
  if stop is :too_sudden {
    return micrometers == 1 and @is_too_long(from, direction, steering, 1)
  }

  any next: Pose {
    @rolls_to(from.pose, direction, steering, micrometers, next) and any places: List<Placement> {
      is_placed(@rig, next, places) and @is_at_fault(next, places, stop)
    }
  }
}

pub fn Scene.new(yard: Yard, rig: Rig) -> Scene fails Problem {
  claim succeeds == (yard.makes_sense() and rig.makes_sense())

  yard.validate()
  rig.validate()
  Scene { yard, rig, shapes: rig.shapes(), walls: yard.walls() }
}

// A camera takes up no room, so the shapes stay as they are.
pub fn Scene.with_cameras_of(self, other: Rig) -> Scene {
  proved require other.makes_sense() and other.trailers.size == @rig.trailers.size

  claim identical(result.yard, @yard)
    and identical(result.walls, @walls)
    and identical(result.shapes, @shapes)
  claim result.rig.is_refit_of(@rig)
  claim every index, trailer in result.rig.trailers {
    identical(trailer.camera, other.trailers[index].camera)
  }

  Scene { ..self, rig: @rig.with_cameras_of(other.trailers) }
}

pub proof fn same_shapes_step_alike(one: Scene, other: Scene, from: Stance, to: Stance) {
  require identical(one.shapes, other.shapes), one.is_careful(from, to), one.is_short(from, to)

  claim other.is_careful(from, to) and other.is_short(from, to)
}

// The tractor is in the same place, and each trailer is at its angle in `start`, or else straight.
pub spec fn starts_like(pose: Pose, start: Pose) -> Bool {
  identical(pose.position, start.position)
    and identical(pose.heading, start.heading)
    and every index, angle in pose.hitch_angles {
      identical(angle, start.hitch_angles.get(index) else 0.0)
    }
}

// The start is out of range, off open ground, within a centimeter of a barrier or past a limit.
pub spec fn Scene.rules_out(self, start: Pose) -> Bool {
  opaque
  not is_point_in_range(:start_position, start.position)
    or not is_in_range(:start_heading, start.heading)
    or start.hitch_angles.size > @rig.trailers.size
    or not @yard.is_open_at(start.position)
    or any pose: Pose {
      starts_like(pose, start) and any places: List<Placement> {
        is_placed(@rig, pose, places) and any stop: Stop { @is_at_fault(pose, places, stop) }
      }
    }
}

// Puts the rig at a caller's starting pose. Trailers that have no hitch angle there start straight.
pub fn Scene.start_at(self, start: Pose) -> Stance fails Problem {
  claim if succeeds { @allows(result) and @yard.is_open_at(start.position) }
  claim if succeeds { starts_like(result.pose, start) }
  claim if fails { @rules_out(start) }

  check_point(:start_position, 0, start.position)
  check_range(:start_heading, 0, start.heading)
  if start.hitch_angles.size > @rig.trailers.size { fail :too_many_hitch_angles }

  // The rig is all in one piece, so if it touches no wall, one point tells which side of them it's
  // on.
  if not encloses(@yard.outline, start.position) { fail :starts_outside_yard }
  if @yard.obstacle_at(start.position) is some(index) {
    fail :starts_blocked(:too_near(Contact { body: 0, barrier: :obstacle(index) }))
  }

  var pose = copy start
  pose.hitch_angles.grow_to(@rig.trailers.size, 0.0)
  @stand(pose, place_bodies(@rig, pose)) catch stop { fail :starts_blocked(stop) }
}

// Puts the rig in a pose, unless that's too near a barrier or past a hitch's limit.
fn Scene.stand(self, take pose: Pose, places: [Placement]) -> Stance fails Stop {
  require pose.hitch_angles.size == @rig.trailers.size, places.size == @shapes.size
  proved require is_placed(@rig, pose, places)

  claim if fails stop { @is_at_fault(old pose, places, stop) }
  claim if succeeds { @allows(result) and identical(result.pose, old pose) }
  claim if succeeds {
    every index, body in result.bodies { identical(body.place, places[index]) }
  }

  for index, trailer in @rig.trailers {
    if not pose.hitch_angles[index].abs() <= trailer.max_hitch_angle {
      fail :hitch_limit(index + 1)
    }
  }

  var bodies = List<PlacedBody>()
  for body, place in places {
    shape = @shapes[body]
    clearance = measure_clearance(shape, place, @walls)
    if not clearance.gap >= stopping_gap {
      fail :too_near(Contact { body, barrier: clearance.barrier })
    }

    bodies.push(PlacedBody { place, corners: shape.outline.corners_at(place), clearance })
  }

  Stance { pose, bodies }
}

// Takes one step of at most `limit` micrometers. A step that's too long is halved. If one would end
// somewhere unsafe, this goes as far toward there as it can, and the move has to stop. Going on in
// ever shorter steps might never get there, since rounding can swallow a short step's drift.
pub fn Scene.step(self, from: Stance, direction: Direction, steering: F64, limit: Int) -> Step {
  require limit >= 1,
    from.bodies.size == @shapes.size,
    from.pose.hitch_angles.size == @rig.trailers.size

  claim 0 <= result.micrometers <= limit
  claim if result.micrometers > 0 {
    @is_step(from, direction, steering, result.micrometers, result.stance)
  }

  claim match result.stop {
    none => result.micrometers > 0
    some(why) => result.micrometers < limit
      and @is_blocked(from, direction, steering, result.micrometers + 1, why)
  }

  var micrometers = min(limit, longest_step)
  var best = Step { micrometers: 0, stance: from, stop: none }, refused = micrometers + 1
  while best.micrometers + 1 < refused {
    invariant 0 <= best.micrometers < refused <= min(limit, longest_step) + 1
    invariant best.micrometers + 1 == refused or best.micrometers < micrometers < refused

    // The stop is what's wrong with the shortest step that has been refused so far.
    invariant match best.stop {
      none => refused > 1
      some(why) => refused <= limit and @is_blocked(from, direction, steering, refused, why)
    }

    decreases refused - best.micrometers

    {
      if @try_step(from, direction, steering, micrometers) is some(stance) {
        best = Step { micrometers, stance, stop: best.stop }
      } else {
        refused = micrometers
        best.stop = if micrometers == 1 { :too_sudden } else { none }
      }
    } catch stop {
      (refused, best.stop) = (micrometers, stop)
    }

    if best.micrometers > 0 and best.stop is none { break }
    micrometers = (best.micrometers + refused) / 2
  }

  best
}

// Rolls just this far. Returns none if that's too long for one step, and fails if it isn't safe.
fn Scene.try_step(
  self,
  from: Stance,
  direction: Direction,
  steering: F64,
  micrometers: Int,
) -> Stance? fails Stop {
  require 1 <= micrometers <= longest_step,
    from.bodies.size == @shapes.size,
    from.pose.hitch_angles.size == @rig.trailers.size

  claim if succeeds {
    match result {
      none => @is_too_long(from, direction, steering, micrometers)
      some(to) => @is_step(from, direction, steering, micrometers, to)
    }
  }

  claim if fails stop { @is_blocked(from, direction, steering, micrometers, stop) }

  sign = if direction == :forward { 1.0 } else { -1.0 }
  distance = sign * meters(micrometers)
  pose = roll(@rig, from.pose, distance, steering)
  places = place_bodies(@rig, pose)
  if not @is_short_enough(from, places) { return none }

  halfway = roll(@rig, from.pose, distance / 2.0, steering)
  if not @is_even(from, halfway, places) or @may_overshoot(from.pose, halfway, pose) { return none }
  @stand(pose, places)
}

// Short steps keep the trailers' paths accurate, and the frames close enough to play and to sweep.
// And being clear before and after a step isn't enough, since a corner could clip a post on the
// way. So no body may use up more than half of its clearance. The other half covers the curve of
// its path.
fn Scene.is_short_enough(self, from: Stance, places: [Placement]) -> Bool {
  require from.bodies.size == @shapes.size, places.size == @shapes.size

  claim result == not @is_leap(from, places)

  for body, to in places {
    PlacedBody { place, clearance, .. } = from.bodies[body]
    moved = travel(@shapes[body], place, to)
    if not (moved <= max_travel and moved <= clearance.gap / 2.0) { return false }
    if not (to.heading - place.heading).abs() <= max_turn { return false }
  }

  true
}

// A trailer's tail can swing out and back within one step, which the step's two ends don't show.
fn Scene.is_even(self, from: Stance, halfway: Pose, places: [Placement]) -> Bool {
  require from.bodies.size == @shapes.size,
    places.size == @shapes.size,
    halfway.hitch_angles.size == @rig.trailers.size

  for body, middle in place_bodies(@rig, halfway) {
    (start, end) = (from.bodies[body].place, places[body])
    slide = middle.origin - start.origin.mix(end.origin, 0.5)
    turn = middle.heading - (start.heading + end.heading) / 2.0
    if slide.length() + @shapes[body].reach * turn.abs() > max_stray { return false }
  }

  true
}

// A hitch can pass its limit and come back within one step. Its angle follows very nearly a
// parabola, which never goes beyond its ends and the apex where their tangents meet.
fn Scene.may_overshoot(self, from: Pose, halfway: Pose, to: Pose) -> Bool {
  require from.hitch_angles.size == @rig.trailers.size,
    halfway.hitch_angles.size == @rig.trailers.size,
    to.hitch_angles.size == @rig.trailers.size

  for index, trailer in @rig.trailers {
    (start, end) = (from.hitch_angles[index], to.hitch_angles[index])
    apex = 2.0 * halfway.hitch_angles[index] - (start + end) / 2.0

    // A step that ends past the limit isn't just too long. It's unsafe, which ends the move.
    limit = trailer.max_hitch_angle
    if end.abs() <= limit and apex.abs() > limit + angle_rounding { return true }
  }

  false
}

// Returns a distance that no point of the shape moves beyond, as it slides and turns evenly.
pub fn travel(shape: Shape, from: Placement, to: Placement) -> F64 {
  (to.origin - from.origin).length() + shape.reach * (to.heading - from.heading).abs()
}
