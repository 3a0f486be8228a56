import ./motion { Pose }
import ./samples { at, road_train, semi }
import ./scene { Direction }

fn straight_at(rig: Rig, x: F64, y: F64) -> Pose { at(x, y, rig.trailers.map(_ => 0.0)) }

test "a rig that starts beside a straight track settles onto it, forward or in reverse" {
  rig = each(Rig { ..semi(), trailers: [] }, semi(), road_train())
  (direction, end) = each((Direction.forward, 50.0), (Direction.backward, -50.0))
  stretches = [
    Stretch(rig, direction, [straight_at(rig, 0.0, 0.0), straight_at(rig, end, 0.0)], []),
  ]
  pose = straight_at(rig, 0.0, 0.5)

  var pilot = Pilot(rig, stretches)
  var spot = Spot { pose, progress: measure(stretches[0], rig, pose, Alignment {}), steering: none }
  for _ in 0..90 {
    move = pilot.next_move(0, spot)
    expect move.steering.abs() <= 0.7 and move.to.progress.place.stray < 0.6
    spot = move.to
  }

  expect spot.progress.place.stray < 0.001
    and spot.pose.hitch_angles.all(angle => angle.abs() < 0.001)
}
