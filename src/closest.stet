// Searches a run's frames for its closest calls.

part of dock

// It really happened, and that body is no nearer to anything in any other frame, nor as near in an
// earlier one.
spec fn Run.is_closest(self, body: Int, closest: Closest) -> Bool {
  closest.body == body
    and 0 <= closest.frame < @frames.size
    and identical(closest.clearance, @frames[closest.frame].stance.bodies[body].clearance)
    and every frame in @frames {
      frame.stance.bodies[body].clearance.gap >= closest.clearance.gap
    }
    and every frame in @frames[..closest.frame] {
      frame.stance.bodies[body].clearance.gap > closest.clearance.gap
    }
}

fn Run.closest_of(self, body: Int) -> Closest {
  require 0 <= body < @scene.shapes.size

  claim @is_closest(body, result)

  var frame = 0
  for index in 1..@frames.size {
    // So far, no frame is nearer, and no earlier one is as near.
    invariant 0 <= frame < index
      and every seen in 0..index {
        @frames[seen].stance.bodies[body].clearance.gap
          >= @frames[frame].stance.bodies[body].clearance.gap
      }
      and every seen in 0..frame {
        @frames[seen].stance.bodies[body].clearance.gap
          > @frames[frame].stance.bodies[body].clearance.gap
      }

    if @clearance(index, body).gap < @clearance(frame, body).gap { frame = index }
  }

  Closest { frame, body, clearance: @clearance(frame, body) }
}

fn Run.clearance(self, frame: Int, body: Int) -> Clearance {
  require 0 <= frame < @frames.size, 0 <= body < @scene.shapes.size

  @frames[frame].stance.bodies[body].clearance
}

fn Run.closest_to(self, walls: [Wall]) -> Closest {
  require walls.size > 0

  // It really happened, and no body is nearer to these walls in any frame.
  claim 0 <= result.frame < @frames.size
    and 0 <= result.body < @scene.shapes.size
    and identical(result, @measure(result.frame, result.body, walls))
  claim every body in 0..@scene.shapes.size {
    every frame in 0..@frames.size {
      not @measure(frame, body, walls).clearance.gap < result.clearance.gap
    }
  }

  var best = @measure(0, 0, walls)
  for body in 0..@scene.shapes.size {
    for frame in 0..@frames.size {
      call = @measure(frame, body, walls)
      if call.clearance.gap < best.clearance.gap { best = call }
    }
  }

  best
}

fn Run.measure(self, frame: Int, body: Int, walls: [Wall]) -> Closest {
  require 0 <= frame < @frames.size, 0 <= body < @scene.shapes.size, walls.size > 0

  place = @frames[frame].stance.bodies[body].place
  Closest { frame, body, clearance: measure_clearance(@scene.shapes[body], place, walls) }
}
