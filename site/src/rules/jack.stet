// How the jack comes into play, and the fair ground where it has to lie before the first ball.
import vectors { vec2 }
import ./flight { Launch }
import ./yard { Point, Spot }

// The last three are in play. Only a round of an older save has a jack that was tossed out for it.
pub type Stage = in_hand | rolling | missed | thrown | placed | tossed

pub fn Stage.is_in_play(self) -> Bool { self is :thrown | :placed | :tossed }

// The jack leaves the hand as a Roll does. Saved matches depend on these figures, so they aren't
// taken from the Roll's, which may be tuned.
pub fn is_rolled(launch: Launch) -> Bool { launch.loft == 12 and launch.backspin == 0 }

// These are in millimeters. The first two are from the circle's center.
pub const nearest = 4000
pub const farthest = 7000
pub const from_board = 500

// The middle of the fair ground.
pub const middle = Spot { x: yard.circle_spot.x, y: yard.circle_spot.y + (nearest + farthest) / 2 }

pub table Miss | label: Str {
  short        | "Too short"
  long         | "Too long"
  near_board   | "Too near the board"
}

// The rule in the owner's words. Half a centimeter rounds up. It has its own figures, so that a
// slip in those above would fail a proof.
pub spec fn is_fair(spot: Spot) -> Bool {
  3995 * 3995 <= squared_reach(spot) < 7005 * 7005 and 500 <= spot.x <= 3500
}

pub spec fn squared_reach(spot: Spot) -> Int {
  (spot.x - 2000) * (spot.x - 2000) + (spot.y - 500) * (spot.y - 500)
}

// Why a jack that lies here isn't fair, or none if it is.
pub fn miss(spot: Spot) -> Miss? {
  claim (result is none) == is_fair(spot)
  claim (result == :short) == (squared_reach(spot) < 3995 * 3995)
  claim (result == :long) == (squared_reach(spot) >= 7005 * 7005)

  miss_at(spot.x, spot.y)
}

// The same for a mark that's being aimed, which may be beyond the boards, where there's no Spot.
pub fn miss_of_mark(mark: Point) -> Miss? {
  millimeters = (mark * 1000.0).map(F64.round)
  miss_at(millimeters.x.to_int_clamped(), millimeters.y.to_int_clamped())
}

fn miss_at(x: Int, y: Int) -> Miss? {
  (across, along) = (x - yard.circle_spot.x, y - yard.circle_spot.y)
  squared = across * across + along * along
  if squared < (nearest - 5) * (nearest - 5) { return :short }
  if squared >= (farthest + 5) * (farthest + 5) { return :long }
  if x < from_board or x > 4000 - from_board { return :near_board }
  none
}

// The way round the fair ground: along its near arc, back along its far one, and home.
pub fn edge() -> List<Point> { arc(nearest) + arc(farthest).reversed() + [arc(nearest)[0]] }

fn arc(millimeters: Int) -> List<Point> {
  (radius, widest) = (F64(millimeters) / 1000.0, yard.circle.x - F64(from_board) / 1000.0)
  List.filled_by(25, i => {
    across = widest * F64(i - 12) / 12.0
    yard.circle + vec2(across, (radius * radius - across * across).sqrt())
  })
}
