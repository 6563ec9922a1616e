// The throw that the player is lining up.
import vectors { vec2 }
import ./play
import ./rules/aim { Aim }
import ./sounds

pub var current = Aim(:roll, vec2(2.3, 4.5))
pub live launch = @current.launch()

// Whether the player has gone up to the jack, to read the ground there.
pub var is_walked_up = false

pub fn throw() {
  claim before play.throw(side, intended) { side == :player and intended == @launch }

  if not play.is_players_turn { return }
  sounds.wake()
  play.throw(:player, @launch)
  @is_walked_up = false
}

pub fn walk() { @is_walked_up = not @is_walked_up }

pub fn set(wanted: Aim) { @current = wanted }

pub fn nudge(degrees: F64 = 0.0, meters: F64 = 0.0) {
  @current = @current.at(@current.direction + degrees, @current.distance + meters)
}

pub fn set_loft(degrees: Int) { @current.loft = degrees.clamp(5, 70) }
pub fn set_backspin(percent: Int) { @current.backspin = percent.clamp(0, 100) }
