const courtyard = Yard { width: 2000, depth: 1400 }

type Turn = Int where -180 <= it <= 180
type Tilt = Int where 10 <= it <= 90

test "from above, north is up, east is right, and height makes no difference" {
  camera = Camera(courtyard, from_above, Placement {})
  expect camera.dot(courtyard.middle().at_height(500.0)).distance_to(Dot { x: 500.0, y: 360.0 })
    < 1e-6
  corner = camera.dot(Point { x: 2000.0, y: 0.0 })
  expect corner.x > 900.0 and corner.y < 100.0
  expect not camera.shows_heights() and camera.far_walls(courtyard).is_empty()
}

test "from the roof, the north and west walls are the far ones" {
  walls = Camera(courtyard, from_the_roof, Placement {}).far_walls(courtyard)
  expect walls.map(wall => (wall.side, wall.surface.corner, wall.length))
    == [(:north, Point { x: 0.0, y: 0.0 }, 2000.0), (:west, Point { x: 0.0, y: 1400.0 }, 1400.0)]
}

test "every corner is in the picture, and is found again from there" (
  any_yard: Yard,
  turn: Turn,
  tilt: Tilt,
) {
  camera = Camera(any_yard, Angle { turn: F64(turn), tilt: F64(tilt) }, Placement {})
  for x in [0.0, F64(any_yard.width)] {
    for z in [0.0, F64(wall_height)] {
      corner = Point { x, y: F64(any_yard.depth), z }
      dot = camera.dot(corner)
      expect 0.0 < dot.x < width and 0.0 < dot.y < height
      expect camera.point_on(level(z), dot).distance_to(corner) < 1e-6
    }
  }
}
