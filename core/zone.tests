test "the radius is a floor, a share of the force, and more for speed" {
  zone = Zone {}
  expect zone.radius(0, 1000, 1000) == 20
  expect zone.radius(1000, 0, 1000) == 20 + 100
  expect zone.radius(8000, 0, 1000) == 20 + 800
  expect zone.radius(8000, 500, 1000) == 20 + 800 + 600
  expect zone.radius(8000, each(1000, 5000), 1000) == 20 + 800 + 1200
}

test "the zone is a ball, so a turn is noticed as a change of size is" {
  force = Vector { x: 1000 }
  expect not Zone {}.is_noticeable(force, Vector { x: each(880, 1120) }, Vector {}, 1000)
  expect Zone {}.is_noticeable(force, Vector { x: each(879, 1121) }, Vector {}, 1000)
  expect not Zone {}.is_noticeable(force, Vector { x: 1000, y: 84, z: 84 }, Vector {}, 1000)
  expect Zone {}.is_noticeable(force, Vector { x: 1000, y: 85, z: 85 }, Vector {}, 1000)
}
