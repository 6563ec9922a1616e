// A whole match. It has one ground, which both sides throw on from the first round to the last.
import random
import ./body { Body, Traces }
import ./flight { Frame, Launch }
import ./ground { Ground }
import ./jack { Stage }
import ./round { Round, Side }
import ./yard { Spot }

part fairness

// The points that win the match.
pub type Goal = Int where 1 <= it <= 13

// In `opening` a side is to throw the jack, in `placing` to place it, and in `aiming` to throw a
// ball. What's `flying` may be either.
pub type Phase =
  | opening(Side)
  | placing(Side)
  | aiming(Side)
  | flying(Side)
  | round_over
  | won(Side)

pub type Thing = ball | jack

// All that a side can do. Only the player ever ends a round.
pub type Move = throw(Side, Thing, Launch) | place_jack(Side, Spot) | end_round

pub type Game {
  pub readonly seed: u32,
  pub readonly goal: Goal,
  // This many rounds, from the first, were saved before anyone threw the jack.
  pub readonly tossed_rounds: Size,
  pub readonly ground: Ground,
  // Its jack is at the circle until that has been thrown, and has stopped.
  pub readonly round: Round,
  pub readonly jack_stage: Stage,
  pub readonly scored_rounds: List<Round> = [],
  // What's left of the throw that's under way, with its next frame last.
  frames: List<Frame> = [],
}
  // Play stops once a side has reached the goal, so there's never a second winner.
  claim @round.turn() is none or every side: Side { total(@scored_rounds, side) < @goal }
  claim any side: Side { total(@scored_rounds, side) < @goal }
  // No throw outlasts its round. Each frame has the jack, every earlier ball and any new one.
  claim @frames.is_empty() or @round.turn() is not none
  claim every frame in @frames {
    frame.bodies.size == if @jack_stage == :rolling { 1 } else { @round.balls.size + 2 }
  }
  // No ball is thrown until the jack is in play, and it comes into play on fair ground.
  claim @jack_stage.is_in_play() or @round.balls.is_empty()
  claim @jack_stage.is_in_play() or @frames.is_empty() == (@jack_stage != :rolling)
  claim if @jack_stage is :thrown | :placed and @round.balls.is_empty() {
    jack.is_fair(@round.jack)
  }
  claim if @jack_stage == :missed { not jack.is_fair(@round.jack) }
  claim (@jack_stage == :tossed) == (number_of(@round, @scored_rounds) <= @tossed_rounds)
  // Within a round the jack only moves on, so there's no second throw and no second placing.
  claim every method {
    @round_number() != old @round_number() or may_follow(old @jack_stage, @jack_stage)
  }
  // No method rakes the yard, moves the goal or takes a point away, even one that's added later.
  claim every method { @ground.keeps_dents_of(old @ground) }
  claim every method {
    @seed == old @seed and @goal == old @goal and @tossed_rounds == old @tossed_rounds
  }
  claim every method {
    every side: Side { @score(side) >= old @score(side) }
  }
  // Nothing else lets the farther side off a throw, and end_round only does so in a save's replay.
  claim every method except [end_round] {
    old @round.is_ended_without_lead() or not @round.is_ended_without_lead()
  }

fn total(rounds: [Round], side: Side) -> Int { rounds.sum(it => it.points(side)) }

fn number_of(round: Round, scored: [Round]) -> Int {
  if round.turn() is none { scored.size } else { scored.size + 1 }
}

spec fn may_follow(earlier: Stage, later: Stage) -> Bool {
  later == earlier
    or (earlier, later) is (:in_hand, :rolling) | (:rolling, :thrown | :missed) | (:missed, :placed)
}

pub fn Game.new(seed: u32, goal: Goal, tossed_rounds: Size = 0) -> Game {
  claim result.seed == seed and result.goal == goal and result.tossed_rounds == tossed_rounds
  claim result.phase() == if tossed_rounds == 0 { :opening(:player) } else { :aiming(:player) }
  claim result.round.balls.is_empty() and result.scored_rounds.is_empty()
  claim every side: Side { result.score(side) == 0 }
  claim every depth in result.ground.depths { depth == 0 }

  (jack_stage, spot) = jack_at_start(seed, 1, tossed_rounds)
  Game { seed, goal, tossed_rounds, ground: Ground(seed), round: Round(:player, spot), jack_stage }
}

fn jack_at_start(seed: u32, round_number: Int, tossed_rounds: Size) -> (Stage, Spot) {
  if round_number > tossed_rounds { return (:in_hand, yard.circle_spot) }
  (:tossed, jack_spot(seed, round_number))
}

// Where the jack was tossed to, in a round of an older save.
fn jack_spot(seed: u32, round_number: Int) -> Spot {
  var rng = random.stream(seed, round_number)
  Spot { x: rng.between(1150, 2850), y: rng.between(4900, 6600) }
}

pub fn Game.score(self, side: Side) -> Int { total(@scored_rounds, side) }

pub fn Game.round_number(self) -> Int { number_of(@round, @scored_rounds) }

pub fn Game.phase(self) -> Phase {
  claim every side: Side { (result == :won(side)) == (@score(side) >= @goal) }
  claim every side: Side {
    (result == :opening(side)) == (@jack_stage == :in_hand and side == @round.opener)
  }

  claim every side: Side {
    (result == :placing(side)) == (@jack_stage == :missed and side != @round.opener)
  }

  claim if result is :aiming(side) { @round.turn() == side and @jack_stage.is_in_play() }
  claim if result is :flying(side) { @round.turn() == side }
  claim (result is :flying(_)) == not @frames.is_empty()
  claim (result is :round_over | :won(_)) == (@round.turn() is none)

  match @round.turn() {
    some(side) if not @frames.is_empty() => :flying(side)
    some(side) if @jack_stage == :in_hand => :opening(side)
    some(side) if @jack_stage == :missed => :placing(side.other())
    some(side) => :aiming(side)
    none if @score(:player) >= @goal => :won(:player)
    none if @score(:neighbor) >= @goal => :won(:neighbor)
    none => :round_over
  }
}

// The side that the game is waiting for, to throw or to place.
pub fn Game.next_to_play(self) -> Side? {
  match @phase() {
    :opening(side) | :placing(side) | :aiming(side) => side
    else => none
  }
}

// The jack, and then the balls in the order that they were thrown.
pub fn lying(round: Round) -> List<Body> {
  claim result.size == round.balls.size + 1 and identical(result[0], Body.jack(round.jack.point()))
  claim every i in 0..round.balls.size {
    identical(result[i + 1], Body { place: round.balls[i].spot.point() })
  }

  [Body.jack(round.jack.point())] + round.balls.map(ball => Body { place: ball.spot.point() })
}

// The same at this moment, with any ball that's on its way, and without a jack that's in the hand.
pub fn Game.bodies(self) -> List<Body> {
  if @jack_stage == :in_hand { return [] }
  @frames.last()?.bodies else lying(@round)
}

// `after` has one more ball than `before`, which belongs to the side whose turn it was. No ball has
// changed sides, and the jack and the balls lie where these bodies do.
spec fn is_one_throw_on(after: Round, before: Round, bodies: [Body]) -> Bool {
  after.opener == before.opener
    and not after.is_ended_early
    and after.balls.size == before.balls.size + 1
    and bodies.size == after.balls.size + 1
    and after.balls[before.balls.size].side == before.turn()
    and every i in 0..before.balls.size { after.balls[i].side == before.balls[i].side }
    and after.jack == Spot.nearest(bodies[0].place)
    and every i in 0..after.balls.size { after.balls[i].spot == Spot.nearest(bodies[i + 1].place) }
}

// What the end of a throw makes of the round. The jack's throw only moves the jack.
spec fn Game.has_recorded(self, before: Game, bodies: [Body]) -> Bool {
  if before.jack_stage == :rolling {
    @round.opener == before.round.opener
      and @round.balls.is_empty()
      and @round.jack == Spot.nearest(bodies[0].place)
      and @jack_stage == if jack.is_fair(@round.jack) { :thrown } else { :missed }
      and identical(@scored_rounds, before.scored_rounds)
  } else {
    is_one_throw_on(@round, before.round, bodies) and @jack_stage == before.jack_stage
  }
}

// Records a throw that left the jack and the balls like this.
pub fn record(edit round: Round, bodies: [Body]) {
  claim is_one_throw_on(round, old round, bodies)

  spots = bodies.map(it => Spot.nearest(it.place))
  round.record_throw(spots[0], spots[1..spots.size - 1], spots[spots.size - 1])
}

fn Game.film(self, launch: Launch) -> List<Frame> { flight.film(lying(@round), launch, @ground) }

// Returns false, and changes nothing, if the rules don't allow the move.
pub fn Game.make(edit self, move: Move) -> Bool {
  // Each move goes to its own rule, just as it was made, and that rule's answer stands.
  claim before Game.throw(_, side, launch) { move == :throw(side, :ball, launch) }
  claim before Game.throw_jack(_, side, launch) { move == :throw(side, :jack, launch) }
  claim before Game.place_jack(_, side, spot) { move == :place_jack(side, spot) }
  claim before Game.end_round(_, is_replay) { move == :end_round and not is_replay }
  claim match move {
    :throw(_, :ball, _) => last Game.throw returned result
    :throw(_, :jack, _) => last Game.throw_jack returned result
    :place_jack(_, _) => last Game.place_jack returned result
    :end_round => last Game.end_round returned result
  }

  match move {
    :throw(side, :ball, launch) => @throw(side, launch)
    :throw(side, :jack, launch) => @throw_jack(side, launch)
    :place_jack(side, spot) => @place_jack(side, spot)
    :end_round => @end_round()
  }
}

// Starts the opener's one throw of the jack.
pub fn Game.throw_jack(edit self, side: Side, launch: Launch) -> Bool {
  claim result == (old @phase() == :opening(side) and jack.is_rolled(launch))
  claim if result {
    identical(@frames, flight.jack_film(launch, old @ground).reversed())
  }

  claim if result { @phase() == :flying(side) and @jack_stage == :rolling }
  claim if not result { identical(self, old self) }
  claim identical(@ground, old @ground) and identical(@round, old @round)
  claim identical(@scored_rounds, old @scored_rounds)

  if @phase() != :opening(side) or not jack.is_rolled(launch) { return false }
  @frames = flight.jack_film(launch, @ground).reversed()
  @jack_stage = :rolling
  true
}

// After a miss, the other side puts the jack down by hand.
pub fn Game.place_jack(edit self, side: Side, spot: Spot) -> Bool {
  claim result == (old @phase() == :placing(side) and jack.is_fair(spot))
  claim if result { @round.jack == spot and @jack_stage == :placed }
  claim if result { @phase() == :aiming(@round.opener) }
  claim if not result { identical(self, old self) }
  claim @round.opener == old @round.opener and @round.balls == old @round.balls
  claim identical(@ground, old @ground) and identical(@scored_rounds, old @scored_rounds)

  if @phase() != :placing(side) or jack.miss(spot) is not none { return false }
  @round = Round(@round.opener, spot)
  @jack_stage = :placed
  true
}

// Starts a ball's throw. One that's out of turn, made while anything is moving or made before the
// jack is in play is refused.
pub fn Game.throw(edit self, side: Side, launch: Launch) -> Bool {
  claim result == (old @phase() == :aiming(side))
  claim if result {
    identical(@frames, flight.film(lying(old @round), launch, old @ground).reversed())
  }

  claim if result { @phase() == :flying(side) }
  claim if not result { identical(self, old self) }
  claim @jack_stage == old @jack_stage
  claim identical(@ground, old @ground) and identical(@round, old @round)
  claim identical(@scored_rounds, old @scored_rounds)

  if @phase() != :aiming(side) { return false }
  @frames = @film(launch).reversed()
  true
}

// Plays one frame of the throw, and scores the round if that ends it.
pub fn Game.advance(edit self) -> Traces {
  claim if old @phase() is not :flying(_) { identical(self, old self) }

  // The frame is used up, and its dents are pressed and reported.
  claim if old @phase() is :flying(_) and (old @frames).last() is some(played) {
    identical(@frames + [played], old @frames)
      and identical(@ground, (old @ground).with_dents(played.traces.dents))
      and identical(result, played.traces)
  }

  // The round stays as it is until the last frame, and then gets that frame's spots.
  claim if old @phase() is :flying(_) and (old @frames).last() is some(played) {
    if @frames.is_empty() {
      @has_recorded(old self, played.bodies)
    } else {
      identical(@round, old @round) and @jack_stage == old @jack_stage
    }
  }

  claim every side: Side {
    ends_round = old @round.turn() is not none and @round.turn() is none
    @score(side) == old @score(side) + (if ends_round { @round.points(side) } else { 0 })
  }

  claim if old @round.turn() is not none and @round.turn() is none {
    identical(@scored_rounds, old @scored_rounds + [@round])
  } else {
    identical(@scored_rounds, old @scored_rounds)
  }

  if @round.turn() is none { return Traces {} }
  frame = @frames.pop() else return Traces {}
  @ground.press_all(frame.traces.dents)
  if @frames.is_empty() and @jack_stage == :rolling {
    @round = Round(@round.opener, Spot.nearest(frame.bodies[0].place))
    @jack_stage = if jack.miss(@round.jack) is none { :thrown } else { :missed }
  } else if @frames.is_empty() {
    record(edit @round, frame.bodies)
    if @round.turn() is none { @scored_rounds.push(@round) }
  }

  frame.traces
}

// Whether the player may end the round now.
pub fn Game.can_end_round(self) -> Bool {
  claim result
    == (@phase() == :aiming(:player)
      and @round.balls_left(:neighbor) == 0
      and @round.points(:player) > 0)

  @frames.is_empty() and @round.only_player_has_balls() and @round.leader() == :player
}

// The player keeps the balls that they have left, and the round is scored as it lies. The page once
// allowed that to a player who held no point, so a save's replay still does.
pub fn Game.end_round(edit self, is_replay: Bool = false) -> Bool {
  claim result
    == if is_replay {
      old @phase() == :aiming(:player) and old @round.balls_left(:neighbor) == 0
    } else {
      old @can_end_round()
    }

  claim if not result { identical(self, old self) }
  claim if result { @round.is_ended_early and @phase() is :round_over | :won(_) }
  claim if result { identical(@scored_rounds, old @scored_rounds + [@round]) }
  claim every side: Side {
    @score(side) == old @score(side) + (if result { old @round.points(side) } else { 0 })
  }

  // Nothing is moved or marked, and the points can't be taken a second time.
  claim identical(@ground, old @ground) and @jack_stage == old @jack_stage
  claim @round.jack == old @round.jack and identical(@round.balls, old @round.balls)
  claim @round.opener == old @round.opener and not @can_end_round()

  // An ending that the page allows today gains the player a point, and never gives the neighbor one
  // or the match. Any other is a replay's.
  claim if result and (not is_replay or old @can_end_round()) {
    @score(:player) > old @score(:player)
      and @score(:neighbor) == old @score(:neighbor)
      and @phase() != :won(:neighbor)
      and not @round.is_ended_without_lead()
  }

  if not @frames.is_empty() or not @round.only_player_has_balls() { return false }
  if not is_replay and not @can_end_round() { return false }
  @round.end_early()
  @scored_rounds.push(@round)
  true
}

// Picks up the balls and the jack. The side that scored opens.
pub fn Game.next_round(edit self) {
  claim identical(@ground, old @ground) and identical(@scored_rounds, old @scored_rounds)
  claim if old @phase() == :round_over {
    @round.balls.is_empty() and @jack_stage is :in_hand | :tossed
  } else {
    identical(self, old self)
  }

  claim every side: Side {
    if old @phase() == :round_over and old @round.points(side) > 0 { @round.turn() == side }
  }

  // After a dead heat, the same side opens again.
  claim if old @phase() == :round_over and old @round.is_dead_heat() {
    @round.turn() == old @round.opener
  }

  if @phase() != :round_over { return }
  (stage, spot) = jack_at_start(@seed, @scored_rounds.size + 1, @tossed_rounds)
  @round = Round(@round.leader() else @round.opener, spot)
  @jack_stage = stage
}

// The ground once the dents of all these frames have been pressed, starting with the last frame.
spec fn worn_by(start: Ground, frames: [Frame]) -> Ground {
  next = frames.last() else return start
  worn_by(start.with_dents(next.traces.dents), frames[..frames.size - 1])
}

// Plays the rest of the throw at once.
pub fn finish_throw(edit game: Game) {
  claim terminates
  claim game.phase() is not :flying(_)
  claim if old game.phase() is :flying(_) {
    identical(game.ground, worn_by(old game.ground, old game.frames))
      and game.has_recorded(old game, (old game.frames)[0].bodies)
  } else {
    identical(game, old game)
  }

  while game.phase() is :flying(_) {
    invariant if old game.phase() is not :flying(_) { identical(game, old game) }
    invariant identical(
      worn_by(game.ground, game.frames),
      worn_by(old game.ground, old game.frames),
    )
    invariant if old game.phase() is :flying(_) {
      if game.frames.is_empty() {
        game.has_recorded(old game, (old game.frames)[0].bodies)
      } else {
        identical(game.round, old game.round)
          and game.jack_stage == old game.jack_stage
          and identical(game.scored_rounds, old game.scored_rounds)
          and identical(game.frames[0], (old game.frames)[0])
      }
    }

    _ = game.advance()
  }
}
