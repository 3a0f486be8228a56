import ./problem { BadNumber, Quantity }
import ./samples

test "bars reach the hitches that are outside a body, and arms reach the mirrors" {
  [tractor, first, second] = samples.road_train().shapes() else panic("there are three bodies")
  expect tractor.footprint == [tractor.outline]
  expect tractor.parts[1..] == [
    Rectangle { low: point(4.0, 1.25), high: point(4.0, 1.5) },
    Rectangle { low: point(4.0, -1.5), high: point(4.0, -1.25) },
  ]
  expect tractor.reach.is_near(5.0.hypot(1.5), 1e-12)
  expect first.outline == Rectangle { low: point(-3.0, -1.25), high: point(11.0, 1.25) }
  expect first.footprint[1..] == [Rectangle { low: point(-3.5, 0.0), high: point(-3.0, 0.0) }]
  expect second.footprint[1..] == [Rectangle { low: point(3.0, 0.0), high: point(5.0, 0.0) }]
}

test "a long tail or a long bar behind the axle counts toward the reach" {
  body = each(samples.toy_body(rear_overhang: 9.0), samples.toy_body(hitch_offset: 9.0))
  expect samples.rig_of(body, [body]).shapes()[0].reach.is_near(9.0.hypot(0.05), 1e-12)
}

test "the last body has no bar for a trailer that isn't there" {
  expect samples.semi().shapes()[1].parts.size == 1
}

test "a number that's out of range is refused by name" {
  bad = each(F64.nan(), F64.infinity(), -101.0, 101.0)
  var rig = samples.road_train()
  expect rig.validate() succeeds

  edit body = rig.trailers[1].body
  (quantity, index) = match each(0..10) {
    0 => {
      body.wheelbase = bad
      (Quantity.wheelbase, 2)
    }
    1 => {
      body.front_overhang = bad
      (Quantity.front_overhang, 2)
    }
    2 => {
      body.rear_overhang = bad
      (Quantity.rear_overhang, 2)
    }
    3 => {
      body.hitch_offset = bad
      (Quantity.hitch_offset, 2)
    }
    4 => {
      rig.tractor.body.width = bad
      (Quantity.width, 0)
    }
    5 => {
      rig.tractor.max_steering = bad
      (Quantity.max_steering, 0)
    }
    6 => {
      rig.trailers[0].max_hitch_angle = bad
      (Quantity.max_hitch_angle, 1)
    }
    7 => {
      rig.tractor.mirrors[1].position.y = bad
      (Quantity.mirror_position, 1)
    }
    8 => {
      rig.tractor.mirrors[1].aim = bad
      (Quantity.mirror_aim, 1)
    }
    else => {
      rig.tractor.mirrors[0].field_of_view = bad
      (Quantity.field_of_view, 0)
    }
  }

  expect rig.validate() fails :out_of_range(found) and found == BadNumber { quantity, index }
}

test "a body's front can't be behind its axle" {
  var rig = samples.semi()
  rig.trailers[0].body.front_overhang = -10.5
  expect rig.validate() fails :front_behind_axle(1)
}

test "a mirror has to stick out" {
  var rig = samples.semi()
  rig.tractor.mirrors[1].position.y = -1.0
  expect rig.validate() fails :mirror_inside_tractor(1)
}

test "a camera's bad number is refused by its trailer" {
  var rig = samples.road_train()
  rig.trailers[1].camera = Camera { aim: each(-6.28, 6.28), field_of_view: each(0.01, 3.0) }
  expect rig.validate() succeeds

  rig.trailers[1].camera = Camera { aim: 0.0, field_of_view: 0.0 }
  expect rig.validate() fails :out_of_range(BadNumber { quantity: :camera_field_of_view, index: 2 })
}

test "only wheelbases, the hitches between trailers and the last tail bear on how a rig rolls" {
  rig = samples.road_train()
  var other = copy rig
  (index, field) = (each(0, 1), each(0..5))
  edit body = other.trailers[index].body
  match field {
    0 => body.wheelbase += 0.001
    1 => body.hitch_offset += 0.001
    2 => body.rear_overhang += 0.001
    3 => body.front_overhang += 0.001
    else => body.width += 0.001
  }

  expect rig.rolls_like(other) == ((index, field) is (0, 2) | (1, 1) | (_, 3) | (_, 4))
  expect not rig.rolls_like(samples.semi())
}
