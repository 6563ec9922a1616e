// What's saved of a match. The physics is repeatable, so its throws are enough to rebuild it, down
// to the last dent.
import json { Json }
import ./flight { Launch }
import ./game { Game, Goal }
import ./neighbor { Neighbor }

pub data Diary {
  seed: u32,
  opponent: Neighbor = :margot,
  goal: Goal = 7,
  throws: List<Launch> = [],
}

Diary is Json

pub fn Diary.replay(self) -> Game {
  // A diary can't hold a jack yet, so the page still has every one tossed out.
  var played = Game(@seed, @goal, tossed_rounds: Size.largest())
  for launch in @throws {
    played.next_round()
    :aiming(side) = played.phase() else break
    _ = played.throw(side, launch)
    game.finish_throw(edit played)
  }

  played
}
