// Where a neighbor wants the jack, and how they throw it there.
import random
import ./aim { Aim }
import ./flight { Launch }
import ./game { Game }
import ./ground { Ground }
import ./jack { middle }
import ./neighbor { Neighbor }
import ./yard { Spot }

// Only Lucien chooses a place that's nearer than this to the fair ground's edge, in millimeters.
const margin = 300

// Ground counts a quarter as much toward a place's wear when it's this many millimeters off.
const wear_reach = 300.0

// A throw that misses is as bad as one that stops this many millimeters farther from its place.
const miss_cost = 2000

// The place to throw the jack at, or to put it, in the round that the game is in.
pub fn place_for(who: Neighbor, played: Game) -> Spot {
  claim jack.is_fair(result)
  claim if who == :lucien { jack.squared_reach(result) < 4995 * 4995 }
  claim if who == :odile { jack.squared_reach(result) >= 6005 * 6005 }

  fair = fair_spots(200)
  safe = fair.filter(is_well_inside)
  match who {
    :lucien => in_turn(fair.filter(it => squared_reach(it) < 4900 * 4900), played)
    :odile => in_turn(safe.filter(it => squared_reach(it) > 6100 * 6100), played)
    :margot => most_worn(safe, played.ground)
  }
}

fn squared_reach(spot: Spot) -> Int { spot.squared_distance(yard.circle_spot) }

// The fair spots of a grid that's the same on the left as on the right.
fn fair_spots(spacing: Int) -> List<Spot> {
  claim every spot in result { jack.is_fair(spot) }

  var spots = List<Spot>()
  for y in spacing / 2..8000 by spacing {
    for x in spacing / 2..4000 by spacing {
      if jack.miss(Spot { x, y }) is none { spots.push(Spot { x, y }) }
    }
  }

  spots
}

fn is_well_inside(spot: Spot) -> Bool {
  jack.nearest + margin <= spot.millimeters_to(yard.circle_spot) <= jack.farthest - margin
    and (spot.x - middle.x).abs() <= middle.x - jack.from_board - margin
}

// Each match goes through the places in an order of its own.
fn in_turn(places: [Spot], played: Game) -> Spot {
  claim places.has(result)

  var rng = random.new(played.seed), order = List.filled_by(places.size, i => i)
  rng.shuffle(edit order)
  places[order[played.round_number() % order.size]]
}

// Only wear on the fair ground counts. If there's none, this is the place nearest the middle.
fn most_worn(places: [Spot], worn: Ground) -> Spot {
  claim places.has(result)

  dents = fair_spots(40)
    .map(spot => (spot, F64(worn.depths[ground.cell_at(spot.point())])))
    .filter(((_, depth)) => depth > 0.0)
  best = places.max_by(place => (wear_round(place, dents), -place.squared_distance(middle)))
  best else panic("there's always a fair place")
}

fn wear_round(place: Spot, dents: [(Spot, F64)]) -> Int {
  var wear = 0.0
  for (spot, depth) in dents {
    fading = 1.0 + F64(place.squared_distance(spot)) / (wear_reach * wear_reach)
    wear += depth / (fading * fading)
  }

  (wear * 1000.0).to_int_clamped()
}

// Tries a fan of rolls on the real ground, and then the best of them with some slips of the hand.
pub fn throw_for(who: Neighbor, played: Game) -> Launch {
  place = place_for(who, played)
  obvious = Aim(:roll, place.point()).launch()
  var rated = [0.0, -0.8, 0.8, -1.8, 1.8, -3.0, 3.0].flat_map(turn => {
    [1.0, 0.98, 1.02, 0.95, 1.05, 0.92, 1.08, 0.88].map(strength => {
      launch = obvious.varied(turn, strength)
      (cost(played.ground, place, launch), launch)
    })
  })

  rated.sort_by(((value, _)) => value)
  shortlist = rated[..8].map(((_, launch)) => launch)
  chosen = shortlist.min_by(launch => likely_cost(played.ground, place, launch, who.shake))
  chosen else panic("there's always a way to roll")
}

// Every roll is tried with the same slips of the hand, none of which is the one to come.
fn likely_cost(worn: Ground, place: Spot, launch: Launch, shake: F64) -> Int {
  var rng = random.new(0), total = 0
  for _ in 0..neighbor.trials {
    total += cost(worn, place, aim.wobbled(launch, shake, edit rng))
  }

  total
}

fn cost(worn: Ground, place: Spot, launch: Launch) -> Int {
  stop = Spot.nearest(flight.jack_outcome(launch, at => worn.footing(at)))
  stop.millimeters_to(place) + if jack.miss(stop) is none { 0 } else { miss_cost }
}
