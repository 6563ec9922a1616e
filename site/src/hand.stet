// The throw that the player is lining up.
import vectors { vec2 }
import ./play
import ./rules/aim { Aim }

pub var current = Aim(:roll, vec2(2.3, 4.5))
pub live launch = @current.launch()

pub fn throw() {
  if play.is_players_turn { play.throw(:player, @launch) }
}

pub fn set(wanted: Aim) { @current = wanted }

pub fn nudge(degrees: F64 = 0.0, meters: F64 = 0.0) {
  @current = @current.at(@current.direction + degrees, @current.distance + meters)
}

pub fn set_loft(degrees: Int) { @current.loft = degrees.clamp(5, 70) }
pub fn set_backspin(percent: Int) { @current.backspin = percent.clamp(0, 100) }
