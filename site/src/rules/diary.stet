// What's saved of a match. The physics is repeatable, so its throws are enough to rebuild it, down
// to the last dent.
import json { Json }
import ./flight { Launch }
import ./game { Game, Goal }
import ./neighbor { Neighbor }

pub data Diary {
  seed: u32,
  opponent: Neighbor = :margot,
  goal: Goal = 7,
  throws: List<Launch> = [],
}

Diary is Json

pub fn Diary.replay(self) -> Game {
  var played = Game(@seed, @goal)
  for launch in @throws {
    played.next_round()
    :aiming(side) = played.phase() else break
    _ = played.throw(side, launch)
    game.finish_throw(edit played)
  }

  played
}
