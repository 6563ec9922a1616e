// Where the camera wants to be at each moment of a match.
import ../rules/game { Game }
import ../rules/jack { middle }
import ../rules/yard { Point }
import ./camera { Camera, Pixel }

// As close as it can be while showing the jack and everything within `reach` meters of it.
fn around(size: Pixel, jack: Point, reach: F64) -> Camera {
  // A jack by a side board isn't centered, or half of the view would be grass.
  focus = Point { ..jack, x: jack.x.clamp(0.8, 3.2) }
  Camera.wide(size).mix(Camera.close(size, focus), (1.8 - reach).clamp(0.0, 1.0))
}

// The ground by the jack, for a player who has walked up to read it.
pub fn on_the_jack(size: Pixel, jack: Point) -> Camera { around(size, jack, 0.0) }

// All of the fair ground, for one who has walked up before the jack lies on it.
pub fn on_the_fair_ground(size: Pixel) -> Camera {
  // It's drawn low enough to clear the Walk back button on a phone.
  Camera { ..Camera.close(size, middle.point()), scale: min(size.x / 4.0, size.y / 3.5) }
}

// The jack, and the balls that decide who leads.
pub fn on_the_head(size: Pixel, game: Game) -> Camera {
  jack = game.round.jack.point()
  bests = [game.round.best(:player), game.round.best(:neighbor)]
  reach = bests.filter_map(best => (try best).spot.point()).map(it => (it - jack).length()).max()
  around(size, jack, reach else 0.0)
}

// Walks up the yard behind the thrown ball, as that nears the jack.
pub fn on_the_throw(size: Pixel, game: Game) -> Camera {
  jack = game.round.jack.point()
  thrown = game.bodies().last()?.place else jack
  around(size, jack, 1.0 + 0.4 * (thrown - jack).length())
}

// Glides toward the goal, and stops exactly on it once the rest of the way couldn't be seen.
pub fn eased(camera: Camera, goal: Camera, seconds: F64) -> Camera {
  is_there = camera.scale.is_near(goal.scale, 0.1) and (camera.focus - goal.focus).length() < 0.002
  if is_there { goal } else { camera.mix(goal, 1.0 - (-3.5 * seconds).exp()) }
}
