import vectors { vec2 }
import ./aim { Style }
import ./ground { Dent }

// The sixth round of a match whose first five had every kind of throw made at the jack. It gives
// each neighbor's place in each of those rounds too.
fn after_five_rounds(seed: u32) -> (Game, List<Spot>) {
  var played = Game(seed, 13, tossed_rounds: 5), rng = random.new(seed), places = List<Spot>()
  for _ in 0..5 {
    places.extend([place_for(:lucien, played), place_for(:odile, played)])
    launches = Style.all.map(style => Aim(style, played.round.jack.point()).launch())
    while played.phase() is :aiming(side) {
      expect played.throw(side, aim.wobbled(launches[rng.below(4)], 3.4, edit rng))
      game.finish_throw(edit played)
    }

    played.next_round()
  }

  (played, places)
}

fn stop_of(launch: Launch, played: Game) -> Spot {
  Spot.nearest(flight.jack_outcome(launch, at => played.ground.footing(at)))
}

fn centimeters_out(spot: Spot) -> Int { spot.millimeters_to(Spot { x: 2000, y: 500 }) / 10 }

test "on 100 worn yards every place is fair and to its neighbor's taste, and Odile seldom misses" {
  set_time_limit(5m)
  var rng = random.new(1), misses = [0, 0, 0], chosen = List.filled(3, Set<Spot>()), yards = 0
  for seed in 0..200 {
    (played, earlier) = after_five_rounds(u32(seed))
    if played.phase() is not :opening(_) { continue }

    // Lucien's and Odile's places differ from each round to the next.
    expect Set.of(earlier).size == 10
    for i, who in Neighbor.all {
      (place, launch) = (place_for(who, played), throw_for(who, played))
      expect jack.miss(place) is none and jack.is_rolled(launch)
      if who == :lucien { expect centimeters_out(place) < 500 }
      if who == :odile { expect centimeters_out(place) > 600 }
      _ = chosen[i].add(place)
      stop = stop_of(aim.wobbled(launch, who.shake, edit rng), played)
      if jack.miss(stop) is not none { misses[i] += 1 }
    }

    yards += 1
    if yards == 100 { break }
  }

  [lucien, _, odile] = misses
  expect yards == 100 and odile <= 5 and odile < lucien < 50
  expect chosen.all(places => places.size > 10)
}

fn worn_at(craters: [(F64, F64)]) -> Ground {
  var worn = Ground.level()
  for (x, y) in craters {
    worn.press(Dent { center: vec2(x, y), radius: 0.08, depth: 0.02, limit: 0.045 })
  }

  worn
}

fn margots_place(craters: [(F64, F64)]) -> Spot {
  most_worn(fair_spots(200).filter(is_well_inside), worn_at(craters))
}

test "Margot chooses the side that the fair ground is worn on, however worn the rest is" {
  (x, y) = each((1.2, 5.5), (1.91, 6.0), (0.52, 4.3), (0.52, 7.3), (1.9, 7.48))

  // All but the first are outside the fair ground.
  craters = [(x, y), (3.7, 6.0), (3.7, 6.1), (2.5, 4.2), (2.6, 4.2), (2.5, 7.7), (2.6, 7.7)]
  left = margots_place(craters)
  right = margots_place(craters.map(((across, along)) => (4.0 - across, along)))
  expect left.x < 2000 and left.millimeters_to(Spot.nearest(vec2(x, y))) < 700
  expect right.x > 2000 and right.millimeters_to(Spot.nearest(vec2(4.0 - x, y))) < 700
}

test "Margot prefers three craters to one, and the middle of a yard that has none" {
  place = margots_place([(1.1, 5.1), (2.8, 6.3), (3.0, 6.3), (2.9, 6.4)])
  expect place == Spot { x: 2900, y: 6300 }
  expect place_for(:margot, Game(7, 7)).millimeters_to(Spot { x: 2000, y: 6000 }) < 150
}

test "a neighbor allows for the real ground, and so throws the jack closer than the ring would" {
  set_time_limit(120s)
  var blind = 0, reading = 0
  for seed in 0..10 {
    played = after_five_rounds(u32(seed)).0
    place = place_for(:odile, played)
    blind += stop_of(Aim(:roll, place.point()).launch(), played).millimeters_to(place)
    reading += stop_of(throw_for(:odile, played), played).millimeters_to(place)
  }

  expect 2 * reading < blind
}
