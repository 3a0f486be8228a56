// Copies a run, with other cameras. Following gives that to a run's own trailers as a last resort.

part of dock

// Returns a copy of this run that has another rig's cameras, and their sight lines.
internal fn Run.with_cameras_of(self, other: Rig) -> Run {
  proved require other.makes_sense() and @scene.rig.has_trailers_like(other.trailers)

  claim result.is_copy_of(self) and result.scene.rig.trailers == other.trailers

  scene = @scene.with_cameras_of(other)
  frames = @frames.map(frame => Frame {
    ..frame,
    camera_sight_lines: camera_sight_lines(scene, frame.stance.bodies),
  })

  prove every i in 1..frames.size {
    scene.is_careful(frames[i - 1].stance, frames[i].stance)
      and scene.is_short(frames[i - 1].stance, frames[i].stance)
  } by {
    same_shapes_step_alike(@scene, scene, @frames[i - 1].stance, @frames[i].stance)
  }

  Run { scene, frames, legs: @legs }
}

// The two runs differ in nothing but their cameras, and those cameras' sight lines.
internal spec fn Run.is_copy_of(self, original: Run) -> Bool {
  identical(@scene.yard, original.scene.yard)
    and @scene.rig.is_refit_of(original.scene.rig)
    and identical(@legs, original.legs)
    and @frames.size == original.frames.size
    and every i, frame in @frames {
      identical(frame, Frame { ..original.frames[i], camera_sight_lines: frame.camera_sight_lines })
    }
}
