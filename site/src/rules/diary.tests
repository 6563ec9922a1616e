test "a saved match comes back with the same dents, balls and score" (first: Launch, rest: Launch) {
  var played = Game(5, 13), diary = Diary { seed: 5, goal: 13 }
  for i in 0..10 {
    if i == 8 { played.next_round() }
    launch = if i == 0 { first } else { rest.varied(0.3 * F64(i), 1.0) }
    expect played.throw(played.round.turn() else :player, launch)
    game.finish_throw(edit played)
    diary.throws.push(launch)
  }

  expect json.decode<Diary>(json.encode(diary)).replay() == played
}

test "throws after the end of a match are left out" {
  throws = List.filled_by(30, i => Launch { direction: F64(i), speed: 5.0, loft: 20, backspin: 0 })
  played = Diary { seed: 5, goal: 1, throws }.replay()
  expect played.phase() is :won(_) and played.scored_rounds.size == 1
}
