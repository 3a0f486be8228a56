import ./geometry { encloses, point }
import ./rig { Rig }
import ./samples { at, fence, semi, yard_with }
import ./yard { Obstacle }

fn views_of(rig: Rig, obstacles: [Obstacle], hitch_angle: F64 = 0.0) -> List<MirrorView> {
  scene = Scene(yard_with(obstacles), rig)
  start = at(0.0, 0.0, [hitch_angle])
  mirror_views(scene, scene.start_at(start).bodies)
}

test "a mirror shows the wall behind, and then the side of the rig" {
  corners = views_of(semi(), [])[0].corners
  for expected in [
    point(4.0, 1.5),
    point(-30.0, 1.5 + 34.0 * 0.5.tan()),
    point(-30.0, 1.0),
    point(-13.0, 1.25),
    point(4.0 - 0.25 / 0.1.tan(), 1.25),
  ] {
    expect corners.any(corner => (corner - expected).length() < 1e-9)
  }

  expect encloses(corners, point(-29.0, 1.2)) and not encloses(corners, point(-29.0, 0.9))
}

test "where two fences cross, the nearer one ends the view" {
  corners =
    views_of(semi(), [fence(-14.0, 3.0, -18.0, 7.0), fence(-18.0, 3.0, -14.0, 7.0)])[0].corners
  expect corners.any(corner => (corner - point(-16.0, 5.0)).length() < 1e-9)
  expect encloses(corners, point(-15.5, 5.0)) and not encloses(corners, point(-16.5, 5.0))
}

test "a curb casts no shadow" {
  curb = Obstacle { ..fence(-14.0, 3.0, -18.0, 7.0), is_low: true }
  expect views_of(semi(), [curb]) == views_of(semi(), [])
}

test "a mirror that a trailer has swung over shows nothing" {
  var rig = semi()
  rig.trailers[0].body.front_overhang = 5.0
  expect views_of(rig, [], -0.35).map(view => view.corners.is_empty()) == [true, false]
}

test "a second trailer can cover a mirror too" {
  var rig = semi()
  rig.trailers.push(rig.trailers[0])
  rig.trailers[1].body.front_overhang = 18.0
  rig.trailers[1].body.width = 3.2
  expect views_of(rig, []).all(view => view.corners.is_empty())
}
