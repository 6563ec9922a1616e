// A whole match. It has one ground, which both sides throw on from the first round to the last.
import random
import ./body { Body, Traces }
import ./flight { Frame, Launch }
import ./ground { Ground }
import ./round { Round, Side }
import ./yard { Spot }

part fairness

// The points that win the match.
pub type Goal = Int where 1 <= it <= 13

pub type Phase = aiming(Side) | flying(Side) | round_over | won(Side)

pub type Game {
  pub readonly seed: u32,
  pub readonly goal: Goal,
  pub readonly ground: Ground,
  pub readonly round: Round,
  pub readonly scored_rounds: List<Round> = [],
  // What's left of the throw that's under way, with its next frame last.
  frames: List<Frame> = [],
}
  // Play stops once a side has reached the goal, so there's never a second winner.
  claim @round.turn() is none or every side: Side { total(@scored_rounds, side) < @goal }
  claim any side: Side { total(@scored_rounds, side) < @goal }
  // No throw outlasts its round, and each frame has the jack, every earlier ball and the new one.
  claim @frames.is_empty() or @round.turn() is not none
  claim every frame in @frames { frame.bodies.size == @round.balls.size + 2 }
  // No method rakes the yard, moves the goal or takes a point away, even one that's added later.
  claim every method { @ground.keeps_dents_of(old @ground) }
  claim every method { @seed == old @seed and @goal == old @goal }
  claim every method {
    every side: Side { @score(side) >= old @score(side) }
  }

fn total(rounds: [Round], side: Side) -> Int { rounds.sum(it => it.points(side)) }

pub fn Game.new(seed: u32, goal: Goal) -> Game {
  claim result.seed == seed and result.goal == goal and result.phase() == :aiming(:player)
  claim result.round.balls.is_empty() and result.scored_rounds.is_empty()
  claim every side: Side { result.score(side) == 0 }
  claim every depth in result.ground.depths { depth == 0 }

  Game { seed, goal, ground: Ground(seed), round: Round(:player, jack_spot(seed, 1)) }
}

// The jack stays near the middle, so that each round is played over the marks of the last.
fn jack_spot(seed: u32, round_number: Int) -> Spot {
  var rng = random.stream(seed, round_number)
  Spot { x: rng.between(1150, 2850), y: rng.between(4900, 6600) }
}

pub fn Game.score(self, side: Side) -> Int { total(@scored_rounds, side) }

pub fn Game.round_number(self) -> Int {
  if @round.turn() is none { @scored_rounds.size } else { @scored_rounds.size + 1 }
}

pub fn Game.phase(self) -> Phase {
  claim every side: Side { (result == :won(side)) == (@score(side) >= @goal) }
  claim if result is :aiming(side) { @round.turn() == side }
  claim if result is :flying(side) { @round.turn() == side }
  claim (result is :flying(_)) == not @frames.is_empty()
  claim (result is :round_over | :won(_)) == (@round.turn() is none)

  match @round.turn() {
    some(side) => if @frames.is_empty() { :aiming(side) } else { :flying(side) }
    none if @score(:player) >= @goal => :won(:player)
    none if @score(:neighbor) >= @goal => :won(:neighbor)
    none => :round_over
  }
}

// The jack, and then the balls in the order that they were thrown.
pub fn lying(round: Round) -> List<Body> {
  claim result.size == round.balls.size + 1 and identical(result[0], Body.jack(round.jack.point()))
  claim every i in 0..round.balls.size {
    identical(result[i + 1], Body { place: round.balls[i].spot.point() })
  }

  [Body.jack(round.jack.point())] + round.balls.map(ball => Body { place: ball.spot.point() })
}

// The same at this moment, with any ball that's on its way.
pub fn Game.bodies(self) -> List<Body> { @frames.last()?.bodies else lying(@round) }

// `after` has one more ball than `before`, which belongs to the side whose turn it was. No ball has
// changed sides, and the jack and the balls lie where these bodies do.
spec fn is_one_throw_on(after: Round, before: Round, bodies: [Body]) -> Bool {
  after.opener == before.opener
    and after.balls.size == before.balls.size + 1
    and bodies.size == after.balls.size + 1
    and after.balls[before.balls.size].side == before.turn()
    and every i in 0..before.balls.size { after.balls[i].side == before.balls[i].side }
    and after.jack == Spot.nearest(bodies[0].place)
    and every i in 0..after.balls.size { after.balls[i].spot == Spot.nearest(bodies[i + 1].place) }
}

// Records a throw that left the jack and the balls like this.
pub fn record(edit round: Round, bodies: [Body]) {
  claim is_one_throw_on(round, old round, bodies)

  spots = bodies.map(it => Spot.nearest(it.place))
  round.record_throw(spots[0], spots[1..spots.size - 1], spots[spots.size - 1])
}

fn Game.film(self, launch: Launch) -> List<Frame> { flight.film(lying(@round), launch, @ground) }

// Starts a throw. One that's out of turn, or made while a ball is moving, is refused.
pub fn Game.throw(edit self, side: Side, launch: Launch) -> Bool {
  claim result == (old @phase() == :aiming(side))
  claim if result {
    identical(@frames, flight.film(lying(old @round), launch, old @ground).reversed())
  }

  claim if result { @phase() == :flying(side) }
  claim if not result { identical(self, old self) }
  claim identical(@ground, old @ground) and identical(@round, old @round)
  claim identical(@scored_rounds, old @scored_rounds)

  if @phase() != :aiming(side) { return false }
  @frames = @film(launch).reversed()
  true
}

// Plays one frame of the throw, and scores the round if that ends it.
pub fn Game.advance(edit self) -> Traces {
  claim if old @phase() is not :flying(_) { identical(self, old self) }

  // The frame is used up, and its dents are pressed and reported.
  claim if old @phase() is :flying(_) and (old @frames).last() is some(played) {
    identical(@frames + [played], old @frames)
      and identical(@ground, (old @ground).with_dents(played.traces.dents))
      and identical(result, played.traces)
  }

  // The round stays as it is until the last frame, and then gets that frame's spots.
  claim if old @phase() is :flying(_) and (old @frames).last() is some(played) {
    if @frames.is_empty() {
      is_one_throw_on(@round, old @round, played.bodies)
    } else {
      identical(@round, old @round)
    }
  }

  claim every side: Side {
    ends_round = old @round.turn() is not none and @round.turn() is none
    @score(side) == old @score(side) + (if ends_round { @round.points(side) } else { 0 })
  }

  claim if old @round.turn() is not none and @round.turn() is none {
    identical(@scored_rounds, old @scored_rounds + [@round])
  } else {
    identical(@scored_rounds, old @scored_rounds)
  }

  if @round.turn() is none { return Traces {} }
  frame = @frames.pop() else return Traces {}
  @ground.press_all(frame.traces.dents)
  if @frames.is_empty() {
    record(edit @round, frame.bodies)
    if @round.turn() is none { @scored_rounds.push(@round) }
  }

  frame.traces
}

// Picks up the balls and tosses the jack again. The side that scored opens.
pub fn Game.next_round(edit self) {
  claim identical(@ground, old @ground) and identical(@scored_rounds, old @scored_rounds)
  claim if old @phase() == :round_over {
    @round.balls.is_empty()
  } else {
    identical(self, old self)
  }

  claim every side: Side {
    if old @phase() == :round_over and old @round.points(side) > 0 { @round.turn() == side }
  }

  // After a dead heat, the same side opens again.
  claim if old @phase() == :round_over and old @round.is_dead_heat() {
    @round.turn() == old @round.opener
  }

  if @phase() != :round_over { return }
  @round = Round(@round.leader() else @round.opener, jack_spot(@seed, @scored_rounds.size + 1))
}

// The ground once the dents of all these frames have been pressed, starting with the last frame.
spec fn worn_by(start: Ground, frames: [Frame]) -> Ground {
  next = frames.last() else return start
  worn_by(start.with_dents(next.traces.dents), frames[..frames.size - 1])
}

// Plays the rest of the throw at once.
pub fn finish_throw(edit game: Game) {
  claim terminates
  claim game.phase() is not :flying(_)
  claim if old game.phase() is :flying(_) {
    identical(game.ground, worn_by(old game.ground, old game.frames))
      and is_one_throw_on(game.round, old game.round, (old game.frames)[0].bodies)
  } else {
    identical(game, old game)
  }

  while game.phase() is :flying(_) {
    invariant if old game.phase() is not :flying(_) { identical(game, old game) }
    invariant identical(
      worn_by(game.ground, game.frames),
      worn_by(old game.ground, old game.frames),
    )
    invariant if old game.phase() is :flying(_) {
      if game.frames.is_empty() {
        is_one_throw_on(game.round, old game.round, (old game.frames)[0].bodies)
      } else {
        identical(game.round, old game.round) and identical(game.frames[0], (old game.frames)[0])
      }
    }

    _ = game.advance()
  }
}
