// The computer's side. It reads the ground by imagining throws on it, with the same physics that
// the real throw will have, and then its hand shakes as the player's does.
import json { Json }
import random
import ./aim { Aim, Style }
import ./flight { Launch }
import ./game { Game }
import ./ground { Ground }
import ./round { Round, Side }

pub table Neighbor | label: Str | manner: Str                | shake: F64 | favorite: Style {
  lucien           | "Lucien"   | "Has been at the new wine" | 7.0        | :lob
  margot           | "Margot"   | "Plays every Sunday"       | 3.4        | :toss
  odile            | "Odile"    | "Unbeaten since 1987"      | 1.2        | :shoot
}

Neighbor is Json

// How much worse a throw in someone's favorite style may look, and still be chosen.
const fondness = 250

// How many slips of the hand each plan on the shortlist is tried with.
pub const trials = 10

pub data Plan { style: Style, launch: Launch }

pub fn Neighbor.plan_for(self, played: Game) -> Plan {
  choose(played.round, played.ground, @shake, favorite: @favorite)
}

// The best throw that can be found for the side whose turn it is.
fn choose(round: Round, ground: Ground, shake: F64, favorite: Style? = none) -> Plan {
  require round.turn() is not none

  shortlist = Style.all.flat_map(style => most_promising(round, ground, style))
  chosen = shortlist.max_by(plan => {
    bonus = if plan.style == favorite { fondness } else { 0 }
    likely_worth(round, ground, plan.launch, shake) + bonus
  })

  chosen else panic("there's always a way to roll")
}

fn most_promising(round: Round, ground: Ground, style: Style) -> List<Plan> {
  var rated = candidates(round, style).map(launch => (worth(round, ground, launch), launch))
  rated.sort_by(((value, _)) => -value)
  rated.truncate(3)
  rated.map(((_, launch)) => Plan { style, launch })
}

// A fan of throws around the obvious one, wide enough to find a groove that leads in.
fn candidates(round: Round, style: Style) -> List<Launch> {
  if style.is_shot {
    rival = round.best(thrower(round).other()) else return []
    shot = Aim(style, rival.spot.point()).launch()
    return [0.98, 0.99, 1.0].map(strength => shot.varied(0.0, strength))
  }

  obvious = Aim(style, round.jack.point()).launch()
  [-4.5, -3.0, -1.8, -0.8, 0.0, 0.8, 1.8, 3.0, 4.5].flat_map(turn => {
    [0.94, 0.97, 1.0, 1.03, 1.07].map(strength => obvious.varied(turn, strength))
  })
}

fn thrower(round: Round) -> Side { round.turn() else panic("the round is over") }

// Every plan is tried with the same slips of the hand, none of which is the one to come.
fn likely_worth(round: Round, ground: Ground, launch: Launch, shake: F64) -> Int {
  var rng = random.new(0), total = 0
  for _ in 0..trials {
    total += worth(round, ground, aim.wobbled(launch, shake, edit rng))
  }

  total / trials
}

// How good the round would look after this throw. A point is worth 600 mm of closeness.
fn worth(round: Round, ground: Ground, launch: Launch) -> Int {
  var after = copy round
  game.record(edit after, flight.outcome(game.lying(round), launch, at => ground.footing(at)))
  side = thrower(round)
  standing(after, side)
    - standing(after, side.other())
    - after.jack.millimeters_to(after.balls[round.balls.size].spot) / 4
}

fn standing(round: Round, side: Side) -> Int {
  best = round.best(side) else return 0
  600 * round.points(side) - min(round.jack.millimeters_to(best.spot), 1000)
}
