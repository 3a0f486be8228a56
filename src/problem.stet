// Why input was refused. A viewer may load its numbers from a stranger's file, so a bad one is a
// failure that C can show, and not a broken `where`, which would abort the process.

import math { pi, tau }
import ./docking { Tolerance }
import ./geometry { Point }
import ./scene { Stop }

// Each number that a caller gives, and its range. The ranges are far wider than any real vehicle
// needs. They keep out NaN, most angles in degrees, fields that were left at zero, and sizes at
// which rounding would matter. Coordinates have room for a map's UTM grid.
pub table Quantity     | low: F64 | high: F64 {
  wheelbase            | 0.1      | 100.0
  front_overhang       | -100.0   | 100.0
  rear_overhang        | 0.0      | 100.0
  width                | 0.1      | 100.0
  hitch_offset         | -100.0   | 100.0
  max_steering         | 0.01     | 1.4
  max_hitch_angle      | 0.01     | pi
  mirror_position      | -100.0   | 100.0
  mirror_aim           | -tau     | tau
  field_of_view        | 0.01     | 3.0
  outline_corner       | -1e7     | 1e7
  obstacle_corner      | -1e7     | 1e7
  dock_end             | -1e7     | 1e7
  start_position       | -1e7     | 1e7
  start_heading        | -1e6     | 1e6
  move_distance        | 0.0      | 1000.0
  camera_aim           | -tau     | tau
  camera_field_of_view | 0.01     | 3.0
}

// `index` says which body, mirror, outline corner, obstacle or move has the number. The tractor is
// body 0, and a camera goes by its trailer's body.
pub data BadNumber { quantity: Quantity, index: Int }

fn number_name(quantity: Quantity, index: Int) -> Text {
  match quantity {
    :camera_aim => "the aim of trailer {index}'s camera"
    :camera_field_of_view => "the field_of_view of trailer {index}'s camera"
    else => "{quantity.name} [{index}]"
  }
}

pub type Problem =
  | out_of_range(BadNumber)
  // This body's front overhang is so far below zero that its front is behind its axle.
  | front_behind_axle(Int)
  // This mirror is within the tractor's outline, where it would see nothing.
  | mirror_inside_tractor(Int)
  // The yard's outline has fewer than three corners.
  | outline_too_short
  // This obstacle has no corners.
  | empty_obstacle(Int)
  // The dock's two ends are the same point.
  | dock_has_no_width
  // The start has more hitch angles than the rig has trailers.
  | too_many_hitch_angles
  | starts_outside_yard
  // The rig starts on or too near a barrier, or past a hitch's limit.
  | starts_blocked(Stop)
  // The move turns the wheels further than the tractor's `max_steering`.
  | steering_past_lock
  | no_such_frame(Int)
  // This tolerance for docking is negative, or isn't finite.
  | bad_tolerance(Tolerance)

Problem is Shown {
  fn text(self) -> Text {
    match self {
      :out_of_range(BadNumber { quantity, index }) =>
        "{number_name(quantity, index)} must be from {quantity.low} to {quantity.high}"
      :front_behind_axle(body) => "the front of body {body} is behind its axle"
      :mirror_inside_tractor(mirror) => "mirror {mirror} is inside the tractor's outline"
      :outline_too_short => "the yard's outline needs at least three corners"
      :empty_obstacle(obstacle) => "obstacle {obstacle} has no corners"
      :dock_has_no_width => "the dock's two ends are the same point"
      :too_many_hitch_angles => "the start has more hitch angles than there are trailers"
      :starts_outside_yard => "the tractor starts outside the yard"
      :starts_blocked(stop) => "at the start, {stop}"
      :steering_past_lock => "the steering is past the tractor's lock"
      :no_such_frame(frame) => "the run has no frame {frame}"
      :bad_tolerance(which) => "the {which.name} tolerance must be finite, and not negative"
    }
  }
}

// Says what was wrong, in English.
export fn Problem.message(self) -> Text { "{self}" }

pub spec fn is_in_range(quantity: Quantity, value: F64) -> Bool {
  quantity.low <= value <= quantity.high
}

pub spec fn is_point_in_range(quantity: Quantity, value: Point) -> Bool {
  is_in_range(quantity, value.x) and is_in_range(quantity, value.y)
}

pub fn check_range(quantity: Quantity, index: Int, value: F64) fails Problem {
  if not quantity.low <= value <= quantity.high {
    fail :out_of_range(BadNumber { quantity, index })
  }
}

pub fn check_point(quantity: Quantity, index: Int, value: Point) fails Problem {
  check_range(quantity, index, value.x)
  check_range(quantity, index, value.y)
}
