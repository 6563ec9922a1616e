// What the page says about the state of the match.
import ./rules/game { Game }
import ./rules/jack
import ./rules/round { Ball, Round }
import ./rules/yard { Spot }

fn length(millimeters: Int) -> Text {
  if millimeters < 1000 { return "{millimeters / 10}.{millimeters % 10} cm" }
  "{(F64(millimeters) / 1000.0).to_fixed(2)} m"
}

expect length(107) == "10.7 cm" and length(1234) == "1.23 m"

// All that the page says of how far a ball lies from the jack.
pub data Reading { length: Text, is_by_a_hair: Bool }

fn length_to(round: Round, ball: Ball) -> Text { length(round.jack.millimeters_to(ball.spot)) }

// A ball counts by a hair when it's closer than the opponent's best, and the two print the same.
pub fn reading(round: Round, ball: Ball) -> Reading {
  claim result.length == length_to(round, ball)
  claim result.is_by_a_hair
    == (round.best(ball.side.other()) is some(rival)
      and ball.spot.squared_distance(round.jack) < rival.spot.squared_distance(round.jack)
      and result.length == length_to(round, rival))

  printed = length_to(round, ball)
  to_beat = round.best(ball.side.other()).map(rival => length_to(round, rival))
  Reading { length: printed, is_by_a_hair: round.counts(ball) and to_beat == printed }
}

// The game never seems to cheat, by counting a ball against one that reads just the same.
pub proof fn a_lead_never_reads_as_a_tie(round: Round, ball: Ball, rival: Ball) {
  require round.balls.has(ball) and round.counts(ball) and round.best(ball.side.other()) == rival
  claim reading(round, ball) != reading(round, rival)
}

pub proof fn a_dead_heat_is_never_by_a_hair(round: Round, ball: Ball) {
  require round.is_dead_heat() and round.balls.has(ball)
  claim not reading(round, ball).is_by_a_hair
}

pub fn direction(degrees: F64) -> Text {
  if degrees == 0.0 { return "straight" }
  "{degrees.abs().to_fixed(1)}° {if degrees < 0.0 { "left" } else { "right" }}"
}

// What the canvas shows, for someone who can't see it, in the terms that the sliders use.
pub fn positions(round: Round, name: Str) -> Text {
  var words = "The jack: {bearing(round.jack)}."
  for ball in round.ranking() {
    owner = if ball.side == :player { "Your" } else { "{name}'s" }
    words.add(" {owner} ball: {bearing(ball.spot)}.")
  }

  words
}

fn bearing(spot: Spot) -> Text {
  way = spot.point() - yard.circle
  "{way.length().to_fixed(2)} m, {direction(way.x.atan2(way.y).to_degrees().round_to(1))}"
}

// `name` is the neighbor's.
pub fn headline(game: Game, name: Str) -> Text {
  match game.phase() {
    :opening(:player) => "Your jack to throw"
    :opening(:neighbor) => "{name}'s jack to throw"
    :placing(_) => jack.miss(game.round.jack)?.label else panic("only a miss is placed")
    :aiming(:player) => "Your throw"
    :aiming(:neighbor) => "{name} reads the ground…"
    :flying(:player) => "You throw…"
    :flying(:neighbor) => "{name} throws…"
    :round_over => result(game.round, name)
    :won(:player) => "You win, {game.score(:player)} to {game.score(:neighbor)}"
    :won(:neighbor) => "{name} wins, {game.score(:neighbor)} to {game.score(:player)}"
  }
}

pub fn result(round: Round, name: Str) -> Text {
  side = round.leader() else return "Nobody scores"
  points = round.points(side).with_noun("point", "points")
  if side == :player { "You score {points}" } else { "{name} scores {points}" }
}

// Why it's the turn that it is.
pub fn reason(round: Round, name: Str) -> Text {
  if round.turn() is none { return "Every ball has been thrown." }
  if round.balls.is_empty() { return "Get close to the little yellow jack." }
  if round.balls_left(:player) == 0 { return "You have no balls left." }
  if round.balls_left(:neighbor) == 0 { return "{name} has no balls left." }
  match round.leader() {
    some(:player) => "You lie closer to the jack."
    some(:neighbor) => "{name} lies closer to the jack."
    none => "It's a dead heat, so the last thrower goes again."
  }
}

pub fn summary(game: Game, name: Str) -> Text {
  throws = game.scored_rounds.sum(round => round.balls.size)
  rounds = game.scored_rounds.size.with_noun("round", "rounds")
  "You {game.score(:player)}, {name} {game.score(:neighbor)} · {throws} throws in {rounds}"
}
