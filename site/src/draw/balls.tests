test "the jack is outlined only through a ball that's in front of it, and drawn over it" {
  size = vec2(940.0, 800.0)
  jack = Body.jack(vec2(2.0, 6.0))
  camera = each(Camera.wide(size), Camera.close(size, jack.place))
  expect covers(camera, Body { place: vec2(2.0, 5.893) }, jack)
  expect covers(camera, Body { place: vec2(2.09, 5.94) }, jack)
  expect not covers(camera, Body { place: vec2(2.0, 5.5) }, jack)
  expect not covers(camera, Body { place: vec2(2.13, 5.99) }, jack)

  // These two overlap on the screen, but there it's the jack that's in front.
  expect not covers(camera, Body { place: vec2(2.0, 6.107) }, jack)

  // A ball in the air can cover it from farther away.
  expect covers(camera, Body { place: vec2(2.0, 5.5), height: 0.3 }, jack)
}
