import fnv
import random
import vectors { vec2 }
import ../samples { holding, neck_and_neck, new_match, older_save, roll_of, trailing }
import ./aim { Aim }
import ./ground
import ./round { Round, Side }

const old_match: Str = embed "golden/old_match.json"
const jack_match: Str = embed "golden/jack_match.json"

// Makes a move that has to be allowed, lets everything stop, and adds the move to the diary.
fn make(edit played: Game, edit diary: Diary, move: Move) {
  expect played.make(move)
  game.finish_throw(edit played)
  diary.add(move)
}

fn expect_to_come_back(diary: Diary, played: Game) {
  expect json.decode<Diary>(json.encode(diary)).replay() == played
}

test "a saved match comes back with the same dents, balls and score" (first: Launch, rest: Launch) {
  var played = Game(5, 13, tossed_rounds: 2), diary = older_save(seed: 5, goal: 13)
  for i in 0..10 {
    if i == 8 { played.next_round() }
    launch = if i == 0 { first } else { rest.varied(0.3 * F64(i), 1.0) }
    make(edit played, edit diary, :throw(played.round.turn() else :player, :ball, launch))
  }

  expect_to_come_back(diary, played)
}

test "throws after the end of a match are left out" {
  throws = List.filled_by(30, i => Launch { direction: F64(i), speed: 5.0, loft: 20, backspin: 0 })
  played = older_save(throws: throws, seed: 5, goal: 1).replay()
  expect played.phase() is :won(_) and played.scored_rounds.size == 1
}

fn fingerprint(amount_at: fn(Int) -> F64) -> u32 {
  var micrometers = List<u8>()
  for cell in 0..ground.cell_count {
    micrometers.put_le16(u16.wrap((amount_at(cell) * 1e6).round().to_int_clamped()))
  }

  fnv.hash_32(micrometers)
}

// The jack, and then each ball with the first letter of its side.
fn spots(round: Round) -> Text {
  balls = round.balls.map(it => "{it.side.name[..1]}{it.spot.x},{it.spot.y}")
  "{round.jack.x},{round.jack.y} {balls.join(" ")}"
}

// These figures were recorded, and not worked out. If a change moves them, it also changes the
// matches that people have saved, which no change may do. So never record them again.
test "an old save replays to the spots, the score and the yard that it always had" {
  played = json.decode<Diary>(old_match).replay()
  expect played.scored_rounds.map(spots) == [
    "1792,5601 p3803,7863 n2300,5531 p2220,5247 n248,6681 p3224,4430 n1768,5878 p2155,5651 n1867,5525",
    "2260,6209 n1380,5454 p1356,7778 p1290,5304 n674,5077 p3154,7898 n1354,7007 n2215,7182 p2433,6094",
    "1174,5714 p1600,5566 n1160,5851 p1465,5500 p1182,5368 n1317,5448 p1294,7546 n1360,5685 n870,5832",
    "2958,5918 n2850,5986 p2776,5673 p3275,6238 p3003,6148 n3164,5960 p2731,5526 n3078,5802 n3003,5460",
  ]
  expect (played.score(:player), played.score(:neighbor)) == (1, 9)
  expect fingerprint(cell => played.ground.swell(cell)) == 1087586094
  expect fingerprint(cell => played.ground.depth(cell)) == 3504693512
  expect fingerprint(cell => played.ground.lip(cell)) == 655984347
}

// The same goes for these. After a tossed round, this save has a jack that's fair, one that comes
// off a board and is placed, and one that's fair on worn ground.
test "a save with thrown jacks replays to the spots and the yard that it always had" {
  played = json.decode<Diary>(jack_match).replay()
  expect played.scored_rounds[1..].map(spots) == [
    "1248,5785 n1354,5668 p1277,5450 p1318,5288 p767,7236 p2274,7810 n1345,7267 n3081,6642 n2433,6094",
    "848,6691 n505,6771 p2579,5924 p559,3685 p1569,7825 p467,6537 n1175,6196 n1373,5820 n873,5841",
    "2190,6112 n2891,5976 p2775,5728 p3275,6238 p3003,6148 p3164,5960 n2755,5568 n3078,5802 n2915,5490",
  ]
  expect fingerprint(cell => played.ground.depth(cell)) == 1664260170
  expect fingerprint(cell => played.ground.lip(cell)) == 2991124142
}

// One match doesn't come near every threshold in the physics. These throws go to the limits of what
// a save may hold, and each is made into the old match's last round.
test "every kind of saved throw is still read, and ends when and where it always did" {
  set_time_limit(120s)
  played = json.decode<Diary>(old_match).replay()
  var ends = ""
  for direction in [-30, 9, 30] {
    for speed in 0..=14 {
      for loft in 5..=70 by 5 {
        backspin = (speed + loft) % 11 * 10
        launch = json.decode<Launch>(
          "\{\"direction\":{direction},\"speed\":{speed},\"loft\":{loft},\"backspin\":{backspin}}"
        )
        frames = flight.film(played.bodies(), launch, played.ground)
        ends.add("{frames.size}:")
        for body in frames[frames.size - 1].bodies {
          ends.add("{body.place.x.to_fixed(6)},{body.place.y.to_fixed(6)} ")
        }
      }
    }
  }

  expect fnv.hash_32(ends) == 68546288
}

const spot = Spot { x: 2868, y: 5424 }

test "a save made at any point of a match with thrown jacks comes back as it was played" (
  seed: u32,
) {
  set_time_limit(120s)
  var played = Game(seed, 13), diary = new_match(seed: seed, goal: 13), rng = random.new(seed)
  for _ in 0..1 + rng.below(22) {
    played.next_round()
    launch = aim.wobbled(roll_of(2.5 + 5.0 * rng.float()), 7.0, edit rng)
    move: Move = match played.phase() {
      :opening(side) => :throw(side, :jack, launch)
      :placing(side) => :place_jack(side, spot)
      :aiming(side) => :throw(side, :ball, launch)
      else => panic("nobody can have won yet")
    }

    make(edit played, edit diary, move)
  }

  expect_to_come_back(diary, played)
}

fn with_moves(openings: [Opening], balls: Int = 0, goal: Goal = 7) -> Diary {
  throws = List.filled_by(balls, i => roll_of(3.0 + F64(i) / 2.0))
  Diary { ..new_match(goal: goal), openings, throws }
}

test "a save that breaks the jack's rules is refused" {
  (fair, missed) = (Opening { launch: roll_of(5.5) }, Opening { launch: roll_of(2.5) })
  placed = Opening { ..missed, placed: spot }
  expect with_moves([missed]).replay().phase() == :placing(:neighbor)
  expect with_moves([placed], balls: 1).replay().round.balls.size == 1
  expect with_moves([fair, fair], balls: 9).replay().round_number() == 2

  for broken in [
    with_moves([Opening { ..missed, placed: Spot { x: 499, y: 6000 } }]),
    with_moves([Opening { ..fair, placed: spot }]),
    with_moves([Opening { launch: Aim(:lob, vec2(2.0, 6.0)).launch() }]),
    with_moves([], balls: 1),
    with_moves([missed], balls: 1),
    with_moves([fair], balls: 9),
    with_moves([missed, fair]),
    with_moves([fair, fair], balls: 7),
    with_moves([fair, fair], balls: 8, goal: 1),
    Diary { ..with_moves([], balls: 8), tossed_rounds: 2 },
    Diary { ..with_moves([fair], balls: 8), tossed_rounds: none },
  ] {
    expect broken.replay() fails Broken {}
  }
}

test "an older save keeps the jack of the round that it's in, and the opener throws the next" {
  set_time_limit(120s)
  (thrown, rounds) = each((0, 1), (7, 1), (8, 1), (9, 2), (16, 2))
  whole = json.decode<Diary>(old_match)
  var diary = Diary { ..whole, throws: whole.throws[..thrown] }
  var played = diary.replay()
  expect played.jack_stage == :tossed and played.round_number() == rounds

  for i, launch in whole.throws[thrown..8 * rounds + 1] {
    if thrown + i == 8 * rounds {
      played.next_round()
      make(edit played, edit diary, :throw(played.round.opener, :jack, roll_of(5.5)))
    }

    make(edit played, edit diary, :throw(played.round.turn() else :player, :ball, launch))
    expect_to_come_back(diary, played)
  }
}

test "a save with a round that was ended when that wasn't allowed is refused" {
  expect Diary { ..holding(5), endings: [5] }.replay().phase() == :round_over
  won = Diary { ..holding(5, goal: 1), endings: [5] }
  expect won.replay().phase() == :won(:player)
  older = Diary { ..older_save(throws: holding(5).throws + holding(4).throws), tossed_rounds: 2 }
  expect older.replay().round_number() == 2

  for broken in [
    Diary { ..holding(4), endings: [4] },
    Diary { ..trailing(), endings: [5, 5] },
    Diary { ..holding(8), endings: [4] },
    Diary { ..holding(8), endings: [8] },
    Diary { ..holding(5), endings: [0] },
    Diary { ..holding(5), endings: [6] },
    Diary { ..holding(5), endings: [5, 5] },
    Diary { ..holding(6), endings: [6, 5] },
    Diary { ..holding(5), endings: [Size.largest()] },
    // A kept ball is thrown after all.
    Diary { ..holding(6), endings: [5] },
    Diary { ..holding(6, goal: 1), endings: [5, 6] },
    // The next round's jack is tossed out.
    Diary { ..older, endings: [5] },
    Diary { ..older, tossed_rounds: none, endings: [5] },
  ] {
    expect broken.replay() fails Broken {}
  }
}

test "a save that was ended without the lead replays, but no later round can be ended that way" {
  set_time_limit(120s)
  (before, points, opener) =
    each((trailing(), 1, Side.neighbor), (neck_and_neck(true), 0, Side.player))
  var diary = Diary { ..before, endings: [5] }, played = diary.replay()
  expect played.phase() == :round_over and played.bodies() == before.replay().bodies()
  expect (played.score(:player), played.score(:neighbor)) == (0, points)

  played.next_round()
  make(edit played, edit diary, :throw(opener, :jack, roll_of(5.5)))

  // The neighbor's last ball takes the lead, and the player's third takes it back. Each has its own
  // direction, so that none runs into another.
  var ours: List<(F64, F64)> = [(4.5, 8.0), (2.5, 20.0), (5.5, 0.0)]
  var theirs: List<(F64, F64)> = [(2.5, -28.0), (2.5, -22.0), (2.5, -16.0), (5.5, -6.0)]
  while not ours.is_empty() {
    expect not played.end_round()
    side = played.round.turn() else panic("the round is over")
    (meters, degrees) = if side == :player { ours.remove(0) } else { theirs.remove(0) }
    launch = roll_of(meters).varied(degrees, 1.0)
    make(edit played, edit diary, :throw(side, :ball, launch))
  }

  expect played.round.balls_left(:player) == 1
  make(edit played, edit diary, :end_round)
  expect_to_come_back(diary, played)
}

// The neighbor always falls short, and so runs out first. The match starts as a new one does, or
// from an older save that's in its first or second round.
test "a match with rounds that were ended early comes back as it was played, at every step" {
  set_time_limit(120s)
  (first, kept) = each(
    (new_match(goal: 13), [3, 0, 1]),
    (older_save(goal: 13), [2, 3, 3]),
    (older_save(throws: holding(8).throws, goal: 13), [3, 1, 0]),
  )
  var diary = copy first, played = first.replay()
  if not diary.throws.is_empty() {
    diary.throws.push(roll_of(5.0))
    played = diary.replay()
  }

  for balls in kept {
    played.next_round()
    if played.phase() is :opening(side) {
      make(edit played, edit diary, :throw(side, :jack, roll_of(5.5)))
    }

    while played.phase() is :aiming(side) {
      if played.round.balls_left(:player) == balls and played.can_end_round() {
        make(edit played, edit diary, :end_round)
      } else {
        launch =
          roll_of(if side == :player { 5.0 } else { 2.5 }).varied(F64(diary.throws.size % 5), 1.0)
        make(edit played, edit diary, :throw(side, :ball, launch))
      }

      expect_to_come_back(diary, played)
    }

    expect played.round.balls_left(:player) == balls
  }
}
