import ./motion { roll }
import ./samples { at, semi, semitrailer }
import ./scene { Direction }

// Returns the poses of the sample semi over one move, whose distance is negative in reverse.
fn poses_over(distance: F64, steering: F64, start: Pose = at(0.0, 0.0, [0.0])) -> List<Pose> {
  var poses: List<Pose> = [start]
  for i in 0..1000 {
    poses.push(roll(semi(), poses[i], distance / 1000.0, steering))
  }

  poses
}

test "a reverse stretch ends at the tail, and a forward one at the tractor's axle" {
  shorter = Rig { ..semi(), trailers: [semitrailer(8.0)] }
  (direction, distance, remaining) =
    each((Direction.backward, -5.0, 7.0), (Direction.forward, 5.0, 5.0))
  stretch = Stretch(semi(), direction, poses_over(distance, 0.0), [])
  progress = measure(stretch, shorter, at(0.0, 0.3, [0.0]), Alignment {})
  expect progress.remaining.is_near(remaining, 1e-9) and progress.place.stray.is_near(0.3, 1e-9)
}

test "the end is reached from a centimeter before its line" {
  stretch = Stretch(semi(), :forward, poses_over(5.0, 0.0), [])
  expect [4.989, 4.991, 5.0, 20.0].map(
    x => measure(stretch, semi(), at(x, 0.5, [0.0]), Alignment {}).has_reached_end()
  ) == [false, true, true, true]
}

test "the end of two laps is only reached at the end of the second" {
  poses = poses_over(250.0, each(0.2, -0.2))
  stretch = Stretch(semi(), :forward, poses, [])
  var progress = Progress { place: Alignment {}, remaining: F64.infinity() }
  for i, pose in poses {
    progress = measure(stretch, semi(), pose, progress.place)
    expect progress.has_reached_end() == (i == 1000) and progress.place.stray < 1e-9
  }
}
