import ./geometry { point }
import ./problem { BadNumber }
import ./samples { block, fence, post, yard_with }

fn tractor_clearance(obstacles: [Obstacle]) -> Clearance {
  shape = samples.semi().shapes()[0]
  measure_clearance(shape, Placement(point(10.0, 0.0), 0.0), yard_with(obstacles).walls())
}

test "the nearest barrier is named, with a line to it" {
  expect tractor_clearance([post(0.0, 20.0), block(18.0, 5.25, 20.0, 9.0)]) == Clearance {
    gap: 5.0,
    barrier: :obstacle(1),
    link: Segment { from: point(15.0, 1.25), to: point(18.0, 5.25) },
  }
}

test "a mirror sticks out nearer to a wall than the cab" {
  clearance = tractor_clearance([])
  expect clearance.gap == 38.5 and clearance.barrier == :outline_side(0)
  expect clearance.link.from == point(14.0, -1.5)
}

test "a post under a body or a fence through it leaves no gap" {
  expect tractor_clearance([each(post(11.0, 0.5), fence(11.0, -9.0, 11.0, 9.0))]).gap == 0.0
}

test "only a polygon covers ground" {
  yard = yard_with([fence(0.0, -1.0, 0.0, 1.0), block(-1.0, -1.0, 1.0, 1.0)])
  expect yard.obstacle_at(point(-0.5, 0.0)) == 1 and yard.obstacle_at(point(-2.0, 0.0)) is none
}

test "a yard that makes no sense is refused" {
  good = yard_with([post(1.0, 1.0)])
  expect good.validate() succeeds
  expect Yard { ..good, outline: good.outline[..2] }.validate() fails :outline_too_short
  expect yard_with([Obstacle { corners: [], is_low: true }]).validate() fails :empty_obstacle(0)

  (here, nowhere) = (point(1.0, 1.0), point(1.0, each(F64.nan(), 1e8)))
  expect Yard { ..good, dock: Segment { from: here, to: here } }.validate() fails :dock_has_no_width
  expect Yard { ..good, dock: Segment { from: here, to: nowhere } }.validate() fails :out_of_range(
    BadNumber { quantity: :dock_end, index: 1 }
  )
  expect Yard { ..good, outline: good.outline + [nowhere] }.validate() fails :out_of_range(
    BadNumber { quantity: :outline_corner, index: 4 }
  )
  expect yard_with([post(1.0, 1.0), post(nowhere.x, nowhere.y)]).validate() fails :out_of_range(
    BadNumber { quantity: :obstacle_corner, index: 1 }
  )
}
