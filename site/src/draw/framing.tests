import vectors { vec2 }
import ../rules/flight { Launch, Percent }
import ../rules/jack { edge }
import ../rules/yard { Spot }
import ../samples { older_save }

test "a closer look keeps the jack and a ball in the far half in view" (launch: Launch) {
  game = older_save(throws: [launch], seed: 3).replay()
  for size in [vec2(940.0, 800.0), vec2(390.0, 420.0)] {
    for body in game.bodies().filter(it => it.place.y > 4.0) {
      for camera in [on_the_head(size, game), on_the_throw(size, game)] {
        pixel = camera.project(body.place)
        expect 0.0 < pixel.x < size.x and 0.0 < pixel.y < size.y
      }
    }
  }
}

// What's behind the eye would be drawn inside out, across everything else.
test "the whole yard and its boards stay in front of the eye, wherever the jack lies" (
  jack: Spot,
  reach: Percent,
  glided: Percent,
) {
  size = vec2(940.0, 800.0)
  goal = around(size, jack.point(), F64(reach) / 50.0)
  for camera in [goal, eased(Camera.wide(size), goal, F64(glided) / 50.0)] {
    expect camera.scale_at(-0.5) > camera.scale_at(yard.length) > 0.0
  }
}

test "a glide ends exactly on its goal" {
  size = vec2(940.0, 800.0)
  var camera = Camera.close(size, vec2(1.0, 6.0))
  for _ in 0..180 { camera = eased(camera, Camera.wide(size), 1.0 / 60.0) }
  expect camera == Camera.wide(size)
}

test "the whole fair ground is in view from the circle, and larger after walking up" {
  size = each(vec2(940.0, 800.0), vec2(390.0, 300.0), vec2(390.0, 520.0), vec2(2200.0, 900.0))
  (wide, close) = (Camera.wide(size), on_the_fair_ground(size))
  expect close.scale_at(6.0) > 1.2 * wide.scale_at(6.0)
  for pixel in edge().flat_map(place => [wide.project(place), close.project(place)]) {
    expect 0.0 < pixel.x < size.x and 0.0 < pixel.y < size.y
  }
}
