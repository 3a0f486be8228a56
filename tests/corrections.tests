// **Fair count,** and the change of direction that goes nowhere.

import /dock { Move, Run }
import /src/micrometers { meters }
import /src/samples { at, fence, field_with, rig_of, semi, toy_body }
import /src/scene { Contact }
import ./maneuvers { ahead, back, driven, example, semi_among }

type Shunt = forward | backward | wait_in_forward | wait_in_reverse
type Shunts = List<Shunt> where it.size <= 40

test "corrections are the times that reversing is followed by driving forward" (shunts: Shunts) {
  var run = semi_among([]), gears = ""
  for shunt in shunts {
    _ = run.drive(match shunt {
      :forward => ahead(0.1, 0.2)
      :backward => back(0.1)
      :wait_in_forward => ahead(0.0)
      :wait_in_reverse => back(0.0, 0.5)
    })

    if shunt == :forward { gears.add("F") }
    if shunt == :backward { gears.add("R") }
    expect run.corrections() == gears.count("RF")
  }
}

test "a move that's blocked from the start isn't a change of direction" {
  // The trailer starts a hair over a centimeter from the fence behind it.
  var run = semi_among([fence(-13.0100005, -5.0, -13.0100005, 5.0)])
  expect run.drive(back(1.0)).driven == 0.0
  expect run.drive(ahead(1.0)).driven == 1.0 and run.corrections() == 0
}

test "a pull forward on the wrong lock goes nowhere, and isn't a correction" {
  var run = Run(field_with([]), semi(), at(0.0, 0.0))
  expect run.drive(back(50.0, each(0.3, 0.4, 0.5))).stop == :hitch_limit(1)

  frames = copy run.frames()
  leg = run.drive(ahead(5.0, -0.7))
  expect leg.driven == 0.0 and leg.stop == :hitch_limit(1)
  expect run.frames() == frames and run.corrections() == 0
  expect run.drive(ahead(0.0005)).driven == 0.0005 and run.corrections() == 1
}

test "only a change of direction goes nowhere, and only if it's stopped within a millimeter" {
  // Two fences leave the rig this many micrometers, and it starts against one of them.
  (room, is_forward) = (each(1, 2, 999, 1000, 1001, 5000), each(true, false))
  (front, rear) = if is_forward { (meters(room), 0.0) } else { (0.0, meters(room)) }
  var run = semi_among([5.0100005 + front, -13.0100005 - rear].map(x => fence(x, -5.0, x, 5.0)))
  (out, home) = if is_forward { (ahead(1.0), back(1.0)) } else { (back(1.0), ahead(1.0)) }

  // It gets to the other fence, with its first move or its second.
  first = run.drive(Move { ..out, distance: each(0.0, 1e-6) })
  expect (first.driven + run.drive(out).driven).is_near(meters(room), 1e-12)

  leg = run.drive(home)
  expect leg.stop
    == :too_near(Contact { body: Int(is_forward), barrier: :obstacle(Int(is_forward)) })
  expect leg.driven == if room <= 1000 { 0.0 } else { meters(room) }
  expect run.corrections() == Int(room > 1000 and not is_forward)
}

test "a change of direction adds no frame, though it takes many steps to find its stop" {
  // This hitch swings from one limit to the other in under a millimeter.
  var rig = rig_of(toy_body(hitch_offset: 1.0), [toy_body()])
  rig.trailers[0].max_hitch_angle = 0.2
  var run = Run(field_with([]), rig, at(0.0, 0.0))
  expect run.drive(back(1.0, 1.4)).driven < 0.0004 and run.frames().size > 10

  frames = copy run.frames()
  expect run.drive(ahead(1.0, 1.4)).stop == :hitch_limit(1) and run.frames() == frames
}

test "a move forward only counts if it rounds to a micrometer" {
  (distance, rounded, count) = each((4e-7, 0.0, 0), (6e-7, 1e-6, 1))
  var run = driven(example(), [back(1.0)])
  frame_count = run.frames().size
  leg = run.drive(ahead(distance))
  expect leg.driven == rounded and leg.stop is none
  expect run.frames().size == frame_count + count and run.corrections() == count
}
