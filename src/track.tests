import math { pi }
import ./geometry { unit_vector }

// Two laps counterclockwise from (10, 0), with a station at each degree.
fn two_laps() -> Track {
  stations = List.filled_by(721, degrees => {
    angle = F64(degrees).to_radians()
    Placement(unit_vector(angle) * 10.0, angle + pi / 2.0)
  })

  Track { stations }
}

test "a point that goes around beside a track passes each lap's stations in turn" {
  (track, radius) = (two_laps(), each(9.0, 10.0, 11.0))
  var passed: Size = 0
  for degrees in 0..720 by 7 {
    way = unit_vector((F64(degrees) + 0.3).to_radians())
    passed = track.advance(passed, way * radius)
    expect passed == degrees + 1

    place = track.beside(passed, way * radius)
    expect (place.origin - way * 10.0).length() < 0.001 and place.forward.dot(way).abs() < 1e-5
  }
}

test "a track goes on straight past both ends" {
  track = two_laps()
  expect track.advance(0, point(12.0, -5.0)) == 0
  expect (track.beside(0, point(12.0, -5.0)).origin - point(10.0, -5.0)).length() < 1e-9
  expect (track.beside(721, point(12.0, 5.0)).origin - point(10.0, 5.0)).length() < 1e-9
}

test "a point that falls back is measured from the last station that it passed" {
  track = two_laps()
  expect track.advance(91, point(10.0, 0.0)) == 91
  expect track.beside(91, point(10.0, 0.0)) == track.stations[90]
}

test "stations in the same place are passed together" {
  track = Track { stations: [0.0, 1.0, 1.0, 2.0].map(x => Placement(point(x, 0.0), 0.0)) }
  expect track.advance(0, point(1.0, 0.5)) == 3
  expect track.beside(each(1, 2, 3), point(1.0, 0.5)).origin == point(1.0, 0.0)
}

test "an axle is near each piece in turn of a track that doubles back, and of its two ends" {
  track = Track { stations: [0.0, 2.0, 1.0, 3.0].map(x => Placement(point(x, 0.0), 0.0)) }
  (from, x, piece) = each(
    (0, -9.0, some(0)),
    (0, 1.5, some(1)),
    (2, 1.5, some(2)),
    (2, 2.5, some(3)),
    (2, 9.0, some(4)),
    (2, 0.5, none),
  )
  expect track.piece_near(from, Placement(point(x, 0.09), 0.0), 0.1) == piece
  expect track.piece_near(from, Placement(point(x, 0.11), 0.0), 0.1) is none
}

test "an axle isn't near a lap that it hasn't got to" {
  (laps, piece) = each((0.0, none), (1.0, some(360)))
  axle = Placement(point(10.0, 0.0), pi / 2.0 + laps * 2.0 * pi)
  expect two_laps().piece_near(each(190, 350), axle, 0.1) == piece
}

test "an axle that pivots gets along its track by its heading" {
  track = Track { stations: [0.0, 1.0, 2.0].map(heading => Placement(point(0.0, 0.0), heading)) }
  (heading, piece) = each((0.1, 0), (1.1, 1), (2.1, 2), (-1.0, 0))
  expect track.piece_near(0, Placement(point(0.0, 0.0), heading), 0.01) == piece
}
