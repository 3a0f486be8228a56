// Traces the ground that a rig passes over.

import ./geometry { Placement, Rectangle, Segment, sides_of }
import ./grid { Grid, Ring }
import ./rig { Shape }
import ./scene { Stance }

// The ground that a run's bodies and drawbars passed over. Mirrors are too high to count. It errs
// on the large side, by a few centimeters all around.
pub data SweptGround {
  // In square meters.
  area: F64,
  // Fill these together as one shape, by either the even-odd or the nonzero rule.
  rings: List<Ring>,
}

// A corner's path is taken as straight from one frame to the next. In a step that `Scene.step` has
// made short enough, it really bows by less than this many meters.
const bow = 0.001

// Adds the ground that's passed over in one step.
pub fn sweep_step(edit grid: Grid, shapes: [Shape], from: Stance, to: Stance) {
  require from.bodies.size == shapes.size, to.bodies.size == shapes.size

  for body, shape in shapes {
    (start, end) = (from.bodies[body].place, to.bodies[body].place)
    for part in shape.footprint { grid.fill(swept_edges(part, start, end), bow) }
  }
}

// Returns the part's sides before and after, and its corners' paths.
fn swept_edges(part: Rectangle, from: Placement, to: Placement) -> List<Segment> {
  claim result.size == 12

  (before, after) = (part.corners_at(from), part.corners_at(to))
  sides_of(before)
    + sides_of(after)
    + List.filled_by(4, i => Segment { from: before[i], to: after[i] })
}
