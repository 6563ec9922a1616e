// The throw that the player is lining up, or the place that they're choosing for the jack.
import vectors { vec2 }
import ./play
import ./rules/aim { Aim }
import ./rules/flight
import ./rules/game { Thing }
import ./rules/jack
import ./rules/yard { Spot }
import ./sounds

const first_jack_aim = Aim(:roll, jack.middle.point())

// The jack has an aim of its own, so the ball's stays as the player left it.
var for_ball = Aim(:roll, vec2(2.3, 4.5))
var for_jack = first_jack_aim

pub live current = if play.is_jack_in_play { @for_ball } else { @for_jack }
pub live launch = @current.launch()

// Why the jack wouldn't be fair where it's aimed.
pub live miss = jack.miss_of_mark(@for_jack.target())

pub live is_placing = play.phase == :placing(:player)
pub live can_go = play.is_players_turn and not (@is_placing and @miss is not none)

// Whether the player has gone up to the jack or the fair ground, to read the ground there.
pub var is_walked_up = false

// Anyone may look over the fair ground, but not while a jack is rolling or has just missed.
pub live can_walk = play.is_players_turn or (play.is_waiting and not play.is_jack_in_play)

task straighten_for_each_round {
  restart on play.current.seed, play.current.round_number()

  @for_jack = first_jack_aim
}

// Throws or places, as the game calls for.
pub fn go() {
  if not @can_go { return }
  sounds.wake()
  match play.phase {
    :opening(_) => throw(:jack)
    :placing(_) => place_jack()
    else => throw(:ball)
  }

  @is_walked_up = false
}

pub fn throw(thing: Thing) {
  claim before play.throw(side, thrown, intended) {
    side == :player and thrown == thing and intended == @launch
  }

  play.throw(:player, thing, @launch)
}

pub fn place_jack() {
  claim before play.place_jack(side, spot) {
    side == :player and spot == Spot.nearest(@for_jack.target())
  }

  play.place_jack(:player, Spot.nearest(@for_jack.target()))
}

pub fn end_round() {
  play.end_round()
  @is_walked_up = false
}

pub fn walk() { @is_walked_up = not @is_walked_up }

// The jack takes only a direction and a distance.
pub fn set(wanted: Aim) {
  if play.is_jack_in_play {
    @for_ball = wanted
  } else {
    @for_jack = @for_jack.at(wanted.direction, wanted.distance)
  }
}

pub fn nudge(degrees: F64 = 0.0, meters: F64 = 0.0) {
  set(@current.at(@current.direction + degrees, @current.distance + meters))
}

pub fn set_loft(degrees: Int) {
  set(Aim { ..@current, loft: degrees.clamp(flight.least_loft, flight.most_loft) })
}

pub fn set_backspin(percent: Int) { set(Aim { ..@current, backspin: percent.clamp(0, 100) }) }
