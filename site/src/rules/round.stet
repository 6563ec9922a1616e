// One round: whose turn it is, and what it scores. The jack is the small wooden target.
import ./yard { Spot }

pub const balls_each = 4

pub type Side = player | neighbor

pub fn Side.other(self) -> Side {
  claim result != self

  if self == :player { :neighbor } else { :player }
}

pub data Ball { side: Side, spot: Spot }

// `balls` has those that have been thrown, in the order that they were.
pub type Round {
  pub readonly opener: Side,
  pub readonly jack: Spot,
  pub readonly balls: List<Ball> = [],
  // The player has ended it, and kept the balls that they had left.
  pub readonly is_ended_early: Bool = false,
}
  // Nobody ever throws more balls than they have.
  claim every side: Side { @balls.count(ball => ball.side == side) <= balls_each }
  // Ending early never costs the neighbor a throw, and always leaves the player a ball to keep.
  claim if @is_ended_early {
    @balls.count(ball => ball.side == :neighbor) == 4
      and @balls.count(ball => ball.side == :player) < 4
  }

pub fn Round.new(opener: Side, jack: Spot) -> Round {
  claim result.opener == opener and result.jack == jack and result.balls.is_empty()
  claim not result.is_ended_early

  Round { opener, jack }
}

pub fn Round.balls_left(self, side: Side) -> Int {
  claim 0 <= result and result + @balls.count(ball => ball.side == side) == 4

  balls_each - @balls.count(ball => ball.side == side)
}

fn Round.gap(self, ball: Ball) -> Int { ball.spot.squared_distance(@jack) }

// The ball is closer to the jack than every one of the opponent's.
spec fn Round.beats_opponent(self, ball: Ball) -> Bool {
  every rival in @balls { rival.side == ball.side or @gap(ball) < @gap(rival) }
}

spec fn Round.lies_closer(self, side: Side) -> Bool {
  any ball in @balls { ball.side == side and @beats_opponent(ball) }
}

// The player ended it while lying farther, or in a dead heat. The page once allowed that, so it's
// only in a save's replay that this can be true, as Game claims.
pub spec fn Round.is_ended_without_lead(self) -> Bool {
  @is_ended_early and not @lies_closer(:player)
}

// The two sides' best balls are equally far from the jack.
pub spec fn Round.is_dead_heat(self) -> Bool {
  @best(:player) is some(ours) and @best(:neighbor) is some(theirs) and @gap(ours) == @gap(theirs)
}

// The side's ball that's nearest the jack.
pub fn Round.best(self, side: Side) -> Ball? {
  claim (result is none) == (every ball in @balls { ball.side != side })
  claim if result is some(best) {
    best.side == side
      and @balls.has(best)
      and every ball in @balls { ball.side != side or @gap(best) <= @gap(ball) }
  }

  @balls.filter(ball => ball.side == side).min_by(ball => @gap(ball))
}

// Whether the ball would score if the round ended now.
pub fn Round.counts(self, ball: Ball) -> Bool {
  claim result == @beats_opponent(ball)

  rival = @best(ball.side.other()) else return true
  @gap(ball) < @gap(rival)
}

// One point for each ball that's closer than the opponent's best.
pub fn Round.points(self, side: Side) -> Int {
  claim result == @balls.count(ball => ball.side == side and @beats_opponent(ball))
  claim (result > 0) == @lies_closer(side)
  claim 0 <= result <= balls_each

  @balls.count(ball => ball.side == side and @counts(ball))
}

// The side that lies closer, which is neither in a dead heat or before the first throw.
pub fn Round.leader(self) -> Side? {
  claim every side: Side { (result == side) == @lies_closer(side) }
  claim (result is none) == (@balls.is_empty() or @is_dead_heat())

  if @points(:player) > 0 { return :player }
  if @points(:neighbor) > 0 { return :neighbor }
  none
}

// Who throws next, or none once the round is over.
pub fn Round.turn(self) -> Side? {
  claim (result is none) == (@is_ended_early or every side: Side { @balls_left(side) == 0 })
  claim if result is none { @balls_left(:neighbor) == 0 }
  claim if result is some(side) { @balls_left(side) > 0 }
  claim if @balls.is_empty() { result == @opener }

  // The first claim goes by each side's balls. An older save tells its rounds apart just by
  // counting throws, so it also matters that a full round always has eight.
  claim (result is none) == (@is_ended_early or @balls.size == 8)

  // The side lying farther from the jack throws next while it has balls left.
  claim every side: Side {
    if @lies_closer(side.other()) and @balls_left(side) > 0 {
      @is_ended_without_lead() or result == side
    }
  }

  // In a dead heat the last thrower hasn't taken the lead, and so goes again.
  claim if @balls.last() is some(last) and @is_dead_heat() and @balls_left(last.side) > 0 {
    @is_ended_without_lead() or result == last.side
  }

  // A round is only over with balls in hand if they belong to the side that lies closer.
  claim every side: Side {
    if result is none and @balls_left(side) > 0 { @is_ended_without_lead() or @lies_closer(side) }
  }

  if @is_ended_early { return none }
  due = @leader()?.other() else @balls.last()?.side else @opener
  if @balls_left(due) > 0 { return due }
  if @balls_left(due.other()) > 0 { return due.other() }
  none
}

// Adds the ball of the side whose turn it is. It may have moved anything, so this takes the new
// spots of the jack and of the earlier balls too.
pub fn Round.record_throw(edit self, jack: Spot, earlier: [Spot], thrown: Spot) {
  require earlier.size == @balls.size and @turn() is not none
  claim @opener == old @opener and @jack == jack and @balls.size == earlier.size + 1
  claim @balls[earlier.size].side == old @turn() and @balls[earlier.size].spot == thrown
  claim every i in 0..earlier.size { @balls[i] == Ball { ..(old @balls)[i], spot: earlier[i] } }
  claim not @is_ended_early

  side = @turn() else panic("the round is over")
  for i, spot in earlier { @balls[i].spot = spot }
  @balls.push(Ball { side, spot: thrown })
  @jack = jack
}

pub fn Round.only_player_has_balls(self) -> Bool {
  @turn() == :player and @balls_left(:neighbor) == 0
}

// Game.end_round decides whether the player needs the lead for this.
pub fn Round.end_early(edit self) {
  require @only_player_has_balls()
  claim identical(self, Round { ..old self, is_ended_early: true })

  @is_ended_early = true
}

// The balls from the nearest to the farthest.
pub fn Round.ranking(self) -> List<Ball> {
  claim is_permutation(result, @balls)
  claim every i in 1..result.size { @gap(result[i - 1]) <= @gap(result[i]) }

  @balls.sorted_by(ball => @gap(ball))
}

// What the measure shows, nearest first: the balls that score, and each side's best.
pub fn Round.measure(self) -> List<Ball> {
  claim every ball in @balls {
    result.has(ball) == (@beats_opponent(ball) or @best(ball.side) == ball)
  }

  @ranking().filter(ball => @counts(ball) or @best(ball.side) == ball)
}

pub proof fn only_one_side_scores(round: Round) {
  claim round.points(:player) == 0 or round.points(:neighbor) == 0
}

pub proof fn only_a_dead_heat_scores_nothing(round: Round) {
  require not round.balls.is_empty()
  claim round.is_dead_heat() == (round.points(:player) == 0 and round.points(:neighbor) == 0)
}
