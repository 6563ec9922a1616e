// The yard's measurements. x runs across it from the left board, and y runs away from the thrower.
import json { Json }
import vectors { vec2 }

// A place or a velocity on the ground, in meters.
pub type Point = vectors.Vec2<F64>

pub const width = 4.0
pub const length = 8.0

// Both sides throw from here.
pub const circle: Point = vec2(2.0, 0.5)
pub const circle_radius = 0.26

// These are about twice life size, so that they can be seen from the far end.
pub const ball_radius = 0.075
pub const jack_radius = 0.036

type Millimeters = Int where 0 <= it <= 8000

// Where something has come to rest. It's in whole numbers, so that measuring is exact.
pub data Spot { x: Millimeters, y: Millimeters }
Spot is Json

pub const circle_spot = Spot.nearest(circle)

spec fn is_nearest_millimeter(millimeters: Millimeters, meters: F64) -> Bool {
  (F64(millimeters) - meters * 1000.0).abs() <= 0.500001
}

pub fn Spot.nearest(point: Point) -> Spot {
  claim is_nearest_millimeter(result.x, point.x) and is_nearest_millimeter(result.y, point.y)

  Spot { x: to_millimeters(point.x), y: to_millimeters(point.y) }
}

fn to_millimeters(meters: F64) -> Millimeters {
  (meters * 1000.0).round().to_int(low: 0, high: 8000) else panic("the boards keep everything in")
}

pub fn Spot.point(self) -> Point {
  claim (result.x * 1000.0 - F64(@x)).abs() <= 1e-9 and (result.y * 1000.0 - F64(@y)).abs() <= 1e-9

  vec2(F64(@x), F64(@y)) / 1000.0
}

// Squares are in the same order as the distances themselves, and need no rounding.
pub fn Spot.squared_distance(self, other: Spot) -> Int {
  spec across = (@x - other.x).abs()
  spec along = (@y - other.y).abs()
  claim result == across * across + along * along
  claim (result == 0) == (self == other)

  (@x - other.x) * (@x - other.x) + (@y - other.y) * (@y - other.y)
}

pub fn Spot.millimeters_to(self, other: Spot) -> Int {
  F64(@squared_distance(other)).sqrt().round().to_int_clamped()
}

expect Spot { x: 0, y: 500 }.millimeters_to(Spot { x: 300, y: 100 }) == 500
expect Spot { x: 10, y: 50 }.squared_distance(Spot { x: 13, y: 46 }) == 25
expect Spot.nearest(vec2(1.2346, 7.0)) == Spot { x: 1235, y: 7000 }

test "a ball that isn't touched keeps its spot from one throw to the next" {
  for millimeters in 0..=8000 {
    spot = Spot { x: 8000 - millimeters, y: millimeters }
    expect Spot.nearest(spot.point()) == spot
  }
}
