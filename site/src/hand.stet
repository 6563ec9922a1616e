// The throw that the player is lining up.
import vectors { vec2 }
import ./play
import ./rules/aim { Aim }

pub var current = Aim(:roll, vec2(2.3, 4.5))
pub live launch = @current.launch()

pub fn throw() {
  if play.is_players_turn { play.throw(:player, @launch) }
}
