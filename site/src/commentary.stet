// What the page says about the state of the match.
import ./rules/game { Game }
import ./rules/jack
import ./rules/round { Ball, Round, Side }
import ./rules/yard { Spot }

fn length(millimeters: Int) -> Text {
  if millimeters < 1000 { return "{millimeters / 10}.{millimeters % 10} cm" }
  "{(F64(millimeters) / 1000.0).to_fixed(2)} m"
}

expect length(107) == "10.7 cm" and length(1234) == "1.23 m"

// All that the page says of how far a ball lies from the jack.
pub data Reading { length: Text, is_by_a_hair: Bool }

fn length_to(round: Round, ball: Ball) -> Text { length(round.jack.millimeters_to(ball.spot)) }

// A ball counts by a hair when it's closer than the opponent's best, and the two print the same.
pub fn reading(round: Round, ball: Ball) -> Reading {
  claim result.length == length_to(round, ball)
  claim result.is_by_a_hair
    == (round.best(ball.side.other()) is some(rival)
      and ball.spot.squared_distance(round.jack) < rival.spot.squared_distance(round.jack)
      and result.length == length_to(round, rival))

  printed = length_to(round, ball)
  to_beat = round.best(ball.side.other()).map(rival => length_to(round, rival))
  Reading { length: printed, is_by_a_hair: round.counts(ball) and to_beat == printed }
}

// The game never seems to cheat, by counting a ball against one that reads just the same.
pub proof fn a_lead_never_reads_as_a_tie(round: Round, ball: Ball, rival: Ball) {
  require round.balls.has(ball) and round.counts(ball) and round.best(ball.side.other()) == rival
  claim reading(round, ball) != reading(round, rival)
}

pub proof fn a_dead_heat_is_never_by_a_hair(round: Round, ball: Ball) {
  require round.is_dead_heat() and round.balls.has(ball)
  claim not reading(round, ball).is_by_a_hair
}

pub fn direction(degrees: F64) -> Text {
  if degrees == 0.0 { return "straight" }
  "{degrees.abs().to_fixed(1)}° {if degrees < 0.0 { "left" } else { "right" }}"
}

// What the canvas shows, for someone who can't see it, in the terms that the sliders use.
pub fn scene(game: Game, name: Str) -> Text {
  owner = owner_of(game.round.opener, name)
  match game.jack_stage {
    :in_hand => "{owner} jack is in hand. {fair_ground}"
    :rolling => "{owner} jack is rolling. {fair_ground}"
    :missed => "{positions(game.round, name)} {fair_ground}"
    else => positions(game.round, name)
  }
}

const fair_ground = "The chalked ground is 4 to 7 m out, and 50 cm in from each side board."

fn owner_of(side: Side, name: Str) -> Text {
  if side == :player { "Your" } else { "{name}'s" }
}

fn positions(round: Round, name: Str) -> Text {
  var words = "The jack: {bearing(round.jack)}."
  for ball in round.ranking() {
    words.add(" {owner_of(ball.side, name)} ball: {bearing(ball.spot)}.")
  }

  words
}

fn bearing(spot: Spot) -> Text {
  way = spot.point() - yard.circle

  // This rounds as the fair ground does, so a jack that's too long never reads 7.00 m.
  centimeters = (F64(spot.squared_distance(yard.circle_spot)).sqrt() / 10.0).round()
  "{(centimeters / 100.0).to_fixed(2)} m, {direction(way.x.atan2(way.y).to_degrees().round_to(1))}"
}

// Who has the jack, or brought it into play. One that was tossed out is nobody's.
pub fn whose_jack(game: Game, name: Str) -> Text? {
  match game.jack_stage {
    :in_hand | :rolling | :thrown => "{owner_of(game.round.opener, name)} jack"
    :missed | :placed => "{owner_of(game.round.opener.other(), name)} jack"
    :tossed => none
  }
}

// `name` is the neighbor's.
pub fn headline(game: Game, name: Str) -> Text {
  match game.phase() {
    :opening(side) => "{owner_of(side, name)} jack to throw"
    :flying(side) if game.jack_stage == :rolling => "{owner_of(side, name)} jack rolls…"
    :placing(_) => jack.miss(game.round.jack)?.label else panic("only a miss is placed")
    :aiming(:player) => "Your throw"
    :aiming(:neighbor) => "{name} reads the ground…"
    :flying(:player) => "You throw…"
    :flying(:neighbor) => "{name} throws…"
    :round_over => result(game.round, name)
    :won(:player) => "You win, {game.score(:player)} to {game.score(:neighbor)}"
    :won(:neighbor) => "{name} wins, {game.score(:neighbor)} to {game.score(:player)}"
  }
}

pub fn result(round: Round, name: Str) -> Text {
  side = round.leader() else return "Nobody scores"
  points = round.points(side).with_noun("point", "points")
  if side == :player { "You score {points}" } else { "{name} scores {points}" }
}

// What the player would score by ending the round now.
pub fn holding(round: Round) -> Text {
  "You hold {round.points(:player).with_noun("point", "points")}"
}

// What goes under the headline. Until the first ball has stopped, that's news of the jack.
pub fn detail(game: Game, name: Str) -> Text {
  round = game.round
  if not round.balls.is_empty() { return reason(round, name) }
  (place, is_ours) = (bearing(round.jack), round.opener == :player)
  match game.jack_stage {
    :in_hand | :rolling => "It has to stop on the chalked ground."
    :missed if is_ours => "Your jack stopped at {place}. It's {name}'s to place."
    :missed => "{name}'s jack stopped at {place}. It's yours to place."
    :thrown => "{owner_of(round.opener, name)} jack is fair, at {place}."
    :placed => "{if is_ours { name } else { "You" }} placed the jack at {place}."
    :tossed => reason(round, name)
  }
}

// Why it's the turn that it is.
fn reason(round: Round, name: Str) -> Text {
  if round.is_ended_early {
    return "You kept {round.balls_left(:player).with_noun("ball", "balls")}."
  }

  if round.turn() is none { return "Every ball has been thrown." }
  if round.balls.is_empty() { return "Get close to the little yellow jack." }
  if round.balls_left(:player) == 0 { return "You have no balls left." }
  if round.balls_left(:neighbor) == 0 { return "{name} has no balls left." }
  match round.leader() {
    some(:player) => "You lie closer to the jack."
    some(:neighbor) => "{name} lies closer to the jack."
    none => "It's a dead heat, so the last thrower goes again."
  }
}

pub fn summary(game: Game, name: Str) -> Text {
  throws = game.scored_rounds.sum(round => round.balls.size)
  rounds = game.scored_rounds.size.with_noun("round", "rounds")
  "You {game.score(:player)}, {name} {game.score(:neighbor)} · {throws} throws in {rounds}"
}
