// What's saved of a match. The physics is repeatable, so its throws, placings and endings are
// enough to rebuild it, down to the last dent.
import json { Json }
import ./flight { Launch }
import ./game { Game, Goal, Move }
import ./neighbor { Neighbor }
import ./round
import ./yard { Spot }

// A round's one throw of the jack, and where the other side put it after a miss.
pub data Opening { launch: Launch, placed: Spot? = none }
Opening is Json

pub data Diary {
  seed: u32,
  opponent: Neighbor = :margot,
  goal: Goal = 7,
  // The balls.
  throws: List<Launch> = [],
  // How many rounds had the jack tossed out for them. A save from when all did has none here.
  tossed_rounds: Size? = none,
  // One for each later round whose jack has been thrown.
  openings: List<Opening> = [],
  // For each round that the player ended early, how many balls the match had seen by then.
  endings: List<Size> = [],
}

Diary is Json

// The diary holds something that the rules don't allow.
pub data Broken {}

pub fn Diary.new(seed: u32, opponent: Neighbor = :margot, goal: Goal = 7) -> Diary {
  Diary { seed, opponent, goal, tossed_rounds: 0 }
}

// How many rounds the throws reach into, up to the first that was ended early, since no jack is
// tossed after that. Every match has its first.
fn Diary.most_rounds_tossed(self) -> Size {
  max((@endings.first() else @throws.size).ceil_div(2 * round.balls_each), 1)
}

// An older save keeps the tossed jack of the round that it's in, and of no later one.
fn Diary.rounds_tossed(self) -> Size { @tossed_rounds else @most_rounds_tossed() }

// Notes a move that the game has just allowed.
pub fn Diary.add(edit self, move: Move) {
  match move {
    :throw(_, :ball, launch) => @throws.push(launch)
    :throw(_, :jack, launch) => {
      // From here on, more throws mustn't be read as more tossed rounds.
      @tossed_rounds = @rounds_tossed()
      @openings.push(Opening { launch })
    }
    :place_jack(_, spot) => @openings[@openings.size - 1].placed = spot
    :end_round => @endings.push(@throws.size)
  }
}

// The move is the latest of its kind, just as it was made.
pub spec fn Diary.ends_with(self, move: Move) -> Bool {
  match move {
    :throw(_, :ball, launch) => @throws.last() == launch
    :throw(_, :jack, launch) => @openings.last() == Opening { launch }
    :place_jack(_, spot) => @openings.last()?.placed == spot
    :end_round => @endings.last() == @throws.size
  }
}

pub fn Diary.replay(self) -> Game {
  if @rounds_tossed() > @most_rounds_tossed() { fail Broken {} }
  if @tossed_rounds is none and not @openings.is_empty() { fail Broken {} }

  var played = Game(@seed, @goal, tossed_rounds: @rounds_tossed()), opened = 0, ended = 0
  for i, launch in @throws {
    played.next_round()
    if played.phase() is :opening(_) {
      replay_opening(edit played, @openings.get(opened) else fail Broken {})
      opened += 1
    }

    if played.phase() is :won(_) { break }
    :aiming(side) = played.phase() else fail Broken {}
    _ = played.throw(side, launch)
    game.finish_throw(edit played)
    if @endings.get(ended) == i + 1 and played.end_round(is_replay: true) { ended += 1 }
  }

  // One that was refused, or is out of order, is still waiting.
  if ended < @endings.size { fail Broken {} }

  // The last round may have its jack, and no ball yet.
  for opening in @openings[opened..] {
    played.next_round()
    replay_opening(edit played, opening)
  }

  played
}

fn replay_opening(edit played: Game, opening: Opening) {
  opener = played.round.opener
  if not played.throw_jack(opener, opening.launch) { fail Broken {} }
  game.finish_throw(edit played)
  if opening.placed is some(spot) and not played.place_jack(opener.other(), spot) { fail Broken {} }
}
