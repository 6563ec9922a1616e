// The proof that dents affect both sides alike.
part of game

// What a throw does, and the dents that it leaves, don't depend on whose ball is whose.
pub proof fn both_sides_fare_alike(ours: Game, theirs: Game, launch: Launch) {
  require identical(ours.ground, theirs.ground) and ours.round.jack == theirs.round.jack
  require ours.round.balls.map(ball => ball.spot) == theirs.round.balls.map(ball => ball.spot)
  claim identical(ours.film(launch), theirs.film(launch))
}

// The game once the side whose turn it is has made this throw, and everything has stopped.
fn Game.after_throw(self, launch: Launch) -> Game {
  require @phase() is :aiming(_)
  spec frames = @film(launch)
  claim identical(result.ground, worn_by(@ground, frames.reversed()))
  claim is_one_throw_on(result.round, @round, frames[frames.size - 1].bodies)

  var after = copy self
  if @phase() is :aiming(side) { _ = after.throw(side, launch) }
  finish_throw(edit after)
  after
}

// Two games have the same yard, with the jack and the balls on the same spots. They may differ in
// whose ball is whose, whose turn it is and the score.
spec fn lie_alike(ours: Game, theirs: Game) -> Bool {
  identical(ours.ground, theirs.ground)
    and ours.round.jack == theirs.round.jack
    and ours.round.balls.map(ball => ball.spot) == theirs.round.balls.map(ball => ball.spot)
}

// A finished throw leaves the same yard and the same spots, whoever threw it. Nothing calls this.
// It makes both throws, since a lemma wouldn't know that they return.
pub fn both_sides_leave_the_same_yard(ours: Game, theirs: Game, launch: Launch) -> ProofOnly<Bool> {
  proved require lie_alike(ours, theirs)
    and ours.phase() is :aiming(_)
    and theirs.phase() is :aiming(_)
  claim result

  (our_end, their_end) = (ours.after_throw(launch), theirs.after_throw(launch))
  proof both_sides_fare_alike(ours, theirs, launch)
  prove ours.film(launch) returns _
  prove identical(ours.film(launch), theirs.film(launch))
  prove identical(our_end.ground, their_end.ground)
  prove our_end.round.jack == their_end.round.jack
  prove our_end.round.balls.size == their_end.round.balls.size

  proof_only(lie_alike(our_end, their_end))
}

// The game once its opener has thrown the jack, and that has stopped. It's cost nobody anything.
fn Game.after_jack_throw(self, launch: Launch) -> Game {
  require @phase() is :opening(_) and jack.is_rolled(launch)
  spec frames = flight.jack_film(launch, @ground)
  claim identical(result.ground, worn_by(@ground, frames.reversed()))
  claim result.round.jack == Spot.nearest(frames[frames.size - 1].bodies[0].place)
  claim result.round.opener == @round.opener
  claim every side: Side {
    result.score(side) == @score(side) and result.round.balls_left(side) == 4
  }

  var after = copy self
  _ = after.throw_jack(@round.opener, launch)
  finish_throw(edit after)
  after
}

// The same throw of the jack stops at the same spot and leaves the same track, whoever opens.
pub fn both_sides_roll_the_jack_alike(ours: Game, theirs: Game, launch: Launch) -> ProofOnly<Bool> {
  proved require identical(ours.ground, theirs.ground)
    and ours.phase() is :opening(_)
    and theirs.phase() is :opening(_)
    and jack.is_rolled(launch)
  claim result

  (our_end, their_end) = (ours.after_jack_throw(launch), theirs.after_jack_throw(launch))
  proof_only(
    identical(our_end.ground, their_end.ground) and our_end.round.jack == their_end.round.jack
  )
}
