// A rig in a yard, and the rules for where it may stand and how far it may move at once.

import ./geometry { Placement, Point, Segment, encloses, sides_of }
import ./motion { Pose, place_bodies, roll }
import ./problem { Problem, check_point, check_range }
import ./rig { Rig, Shape }
import ./yard { Barrier, Clearance, Wall, Yard, measure_clearance }

// A rig stops when any part of it is this near to a barrier, in meters.
export const stopping_gap = 0.01

// In one step, no point of a rig moves more meters than this, and no body turns more radians.
const max_travel = 0.05
const max_turn = 0.02

// Steps are whole micrometers of the tractor's rear axle, so that they add up to a move exactly.
pub const micrometers_per_meter = 1e6
const longest_step = 40_000

pub type Direction = forward | backward

// The tractor is body 0, and the first trailer is body 1.
pub data Contact { body: Int, barrier: Barrier }

// Why a rig can go no further. `hitch_limit` has the body that has swung as far as it may.
pub type Stop = too_near(Contact) | hitch_limit(Int)

pub Stop is Shown {
  fn text(self) -> Text {
    match self {
      :too_near(Contact { body, barrier }) => "{body_name(body)} is too near {barrier}"
      :hitch_limit(body) => "{body_name(body)} is swung too far"
    }
  }
}

// Says what stopped the rig, in English.
export fn Stop.message(self) -> Text { "{self}" }

fn body_name(body: Int) -> Text {
  if body == 0 { "the tractor" } else { "trailer {body}" }
}

pub data PlacedBody {
  // The middle of its rear axle, and its heading.
  place: Placement,
  // Rear right, front right, front left and rear left.
  corners: [Point; 4],
  clearance: Clearance,
}

pub fn PlacedBody.sides(self) -> List<Segment> { sides_of(@corners) }

// A pose, and where it puts each body. The tractor is first.
pub data Stance { pose: Pose, bodies: List<PlacedBody> }

pub data Step { micrometers: Int, stance: Stance }

pub type Scene {
  pub readonly yard: Yard,
  pub readonly rig: Rig,
  pub readonly shapes: List<Shape>,
  pub readonly walls: List<Wall>,
}

pub fn Scene.new(yard: Yard, rig: Rig) -> Scene fails Problem {
  yard.validate()
  rig.validate()
  Scene { yard, rig, shapes: rig.shapes(), walls: yard.walls() }
}

// Puts the rig at a caller's starting pose. Trailers that have no hitch angle there start straight.
pub fn Scene.start_at(self, start: Pose) -> Stance fails Problem {
  check_point(:start_position, 0, start.position)
  check_range(:start_heading, 0, start.heading)
  if start.hitch_angles.size > @rig.trailers.size { fail :too_many_hitch_angles }

  // The rig is all in one piece, so if it touches no wall, one point tells which side of them it's
  // on.
  if not encloses(@yard.outline, start.position) { fail :starts_outside_yard }
  if @yard.obstacle_at(start.position) is some(index) {
    fail :starts_blocked(:too_near(Contact { body: 0, barrier: :obstacle(index) }))
  }

  var pose = copy start
  pose.hitch_angles.grow_to(@rig.trailers.size, 0.0)
  @stand(pose) catch stop { fail :starts_blocked(stop) }
}

// Puts the rig in a pose, unless that's too near a barrier or past a hitch's limit.
fn Scene.stand(self, take pose: Pose) -> Stance fails Stop {
  for index, trailer in @rig.trailers {
    if not pose.hitch_angles[index].abs() <= trailer.max_hitch_angle {
      fail :hitch_limit(index + 1)
    }
  }

  var bodies = List<PlacedBody>()
  for body, place in place_bodies(@rig, pose) {
    shape = @shapes[body]
    clearance = measure_clearance(shape.parts, place, @walls)
    if not clearance.gap >= stopping_gap {
      fail :too_near(Contact { body, barrier: clearance.barrier })
    }

    bodies.push(PlacedBody { place, corners: shape.outline.corners_at(place), clearance })
  }

  Stance { pose, bodies }
}

// Takes one step of at most `limit` micrometers. A step that's refused is halved, so this only
// fails if the rig can't move a single micrometer.
pub fn Scene.step(self, from: Stance, direction: Direction, steering: F64, limit: Int) -> Step
    fails Stop {
  require limit >= 1

  sign = if direction == :forward { 1.0 } else { -1.0 }
  var micrometers = min(limit, longest_step)
  loop {
    pose = roll(@rig, from.pose, sign * F64(micrometers) / micrometers_per_meter, steering)
    places = place_bodies(@rig, pose)
    if micrometers == 1 or @is_smooth(from, places) {
      {
        @check_travel(from, places)
        return Step { micrometers, stance: @stand(pose) }
      } catch stop {
        if micrometers == 1 { fail stop }
      }
    }

    micrometers /= 2
  }
}

// Short steps keep the trailers' paths accurate, and the frames close enough to play and to sweep.
fn Scene.is_smooth(self, from: Stance, places: [Placement]) -> Bool {
  for body, to in places {
    start = from.bodies[body].place
    if (to.heading - start.heading).abs() > max_turn { return false }
    if travel(@shapes[body], start, to) > max_travel { return false }
  }

  true
}

// Being clear before and after a step isn't enough, since a corner could clip a post on the way. So
// no body may use up more than half of its clearance. The other half covers the curve of its path.
fn Scene.check_travel(self, from: Stance, places: [Placement]) fails Stop {
  for body, to in places {
    PlacedBody { place, clearance, .. } = from.bodies[body]
    if not travel(@shapes[body], place, to) <= clearance.gap / 2.0 {
      fail :too_near(Contact { body, barrier: clearance.barrier })
    }
  }
}

// Returns a distance that no point of the shape moves beyond, as it slides and turns evenly.
fn travel(shape: Shape, from: Placement, to: Placement) -> F64 {
  (to.origin - from.origin).length() + shape.reach * (to.heading - from.heading).abs()
}
