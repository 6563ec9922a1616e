// What the neighbor has to say.
import ./rules/game { Game }
import ./rules/neighbor { Neighbor }

table Occasion | lucien: Str                     | margot: Str                  | odile: Str {
  greeting     | "Hold my glass."                | "After you, neighbor."       | "Show me, child."
  new_round    | "Rake? What rake?"              | "Mind the old grooves."      | "I know every rut."
  own_miss     | "Who moved the chalk?"          | "Oh, bother. You place it."  | "Tell no one of this."
  your_miss    | "And you haven't even had any!" | "Never mind. I know a spot." | "Give it here, child."
  took_lead    | "Did I do that?"                | "There. Beat that."          | "Naturally."
  missed       | "The yard moved."               | "Hm. Damper than it looks."  | "That one was to dig a road."
  lost_lead    | "I'll drink to that!"           | "Oh, nicely done."           | "Who taught you that?"
  kept_lead    | "Have some wine. It helps."     | "Not quite."                 | "Read the ground, child."
  won_round    | "Measure it again, slowly!"     | "Mine, I think."             | "No need for the string."
  lost_round   | "That string has stretched."    | "Yours, fair and square."    | "Enjoy it while it lasts."
  dead_heat    | "Am I seeing double?"           | "Not a hair between them."   | "How very odd."
}

fn occasion(game: Game) -> Occasion {
  last = game.round.balls.last() else {
    if game.jack_stage is :missed | :placed {
      return if game.round.opener == :neighbor { :own_miss } else { :your_miss }
    }

    return if game.scored_rounds.is_empty() { :greeting } else { :new_round }
  }

  leader = game.round.leader() else return :dead_heat
  if game.round.turn() is none {
    return if leader == :neighbor { :won_round } else { :lost_round }
  }

  match (last.side, leader) {
    (:neighbor, :neighbor) => :took_lead
    (:neighbor, :player) => :missed
    (:player, :player) => :lost_lead
    (:player, :neighbor) => :kept_lead
  }
}

pub fn remark(game: Game, who: Neighbor) -> Text {
  match who {
    :lucien => occasion(game).lucien
    :margot => occasion(game).margot
    :odile => occasion(game).odile
  }
}
