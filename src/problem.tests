fn is_refused(quantity: Quantity, value: F64) -> Bool {
  check_range(quantity, 0, value) catch _ { return true }
  false
}

test "a size or a limit that was left at zero is refused" {
  expect is_refused(each(:wheelbase, :width, :max_steering, :max_hitch_angle, :field_of_view), 0.0)
}

// The geometry takes each of these for granted, so a range mustn't be widened to allow it.
test "a number that the geometry can't handle is refused" {
  expect is_refused(:rear_overhang, -0.001)        // The axle would be outside its body.
  expect is_refused(:max_steering, pi / 2.0)       // The tractor would spin infinitely fast.
  expect is_refused(:max_hitch_angle, pi + 0.001)  // The trailer could go right around.
  expect is_refused(:field_of_view, pi)            // The view wouldn't be a wedge.
  expect is_refused(:move_distance, -0.001)
  expect is_refused(each(Quantity.all), each(F64.nan(), 1e8, -1e8))
}
