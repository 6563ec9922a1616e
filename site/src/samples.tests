// The throws and saves that tests start from.
//
// A save is of one of two kinds. `new_match` is what the page saves today, where the opener throws
// the jack. `older_save` is from before that, so its jack has been tossed out and is already in
// play, which also suits a test that's only about the balls.
import vectors { vec2 }
import ./rules/aim { Aim }
import ./rules/diary { Diary, Opening }
import ./rules/flight { Launch, Loft, Percent }
import ./rules/game { Goal }
import ./rules/neighbor { Neighbor }
import ./rules/yard { Spot }

// Nothing has been thrown, and it's the player's jack.
pub fn new_match(seed: u32 = 7, opponent: Neighbor = :margot, goal: Goal = 7) -> Diary {
  Diary(seed, opponent: opponent, goal: goal)
}

pub fn older_save(
  throws: [Launch] = [],
  seed: u32 = 7,
  opponent: Neighbor = :margot,
  goal: Goal = 7,
) -> Diary {
  Diary { seed, opponent, goal, throws, tossed_rounds: none }
}

// Where the first jack lies in an older save, with the usual seed.
const tossed_jack = Spot { x: 2384, y: 5874 }

// With this seed, it lies at (2000, 6000).
pub const jack_in_the_middle: u32 = 2388330

// A throw is always a Launch. These four have their own figures, so that tuning a style can't move
// the balls of a save.
fn roll(direction: F64, speed: F64) -> Launch { Launch { direction, speed, loft: 12, backspin: 0 } }

fn toss(direction: F64, speed: F64) -> Launch {
  Launch { direction, speed, loft: 35, backspin: 25 }
}

fn shot(direction: F64, speed: F64) -> Launch {
  Launch { direction, speed, loft: 28, backspin: 70 }
}

pub fn lob(direction: F64, speed: F64, backspin: Percent = 65, loft: Loft = 58) -> Launch {
  Launch { direction, speed, loft, backspin }
}

// A roll that would stop this far from the circle, on fresh ground.
pub fn roll_of(meters: F64, degrees: F64 = 0.0) -> Launch {
  Aim(:roll, vec2(2.0, 6.0)).at(degrees, meters).launch()
}

// A lob that stops where it lands, this many meters across and along from the tossed jack.
pub fn lob_by_jack(across: F64, along: F64) -> Launch {
  Aim { ..Aim(:lob, tossed_jack.point() + vec2(across, along)), backspin: 100 }.launch()
}

// The same save, with one more lob.
pub fn with_lob(saved: Diary, direction: F64, speed: F64) -> Diary {
  Diary { ..saved, throws: saved.throws + [lob(direction, speed)] }
}

// The jack, and then each ball of the round that a save ends in.
pub fn spots(saved: Diary) -> List<(Int, Int)> {
  round = saved.replay().round
  ([round.jack] + round.balls.map(ball => ball.spot)).map(spot => (Int(spot.x), Int(spot.y)))
}

// This goes on from `new_match`. The jack stops at (2381, 5931), and the player's first ball holds
// against all four of Margot's. The player's next two count as well, and the last falls far short.
pub fn holding(thrown: Int, goal: Goal = 7) -> Diary {
  throws = [
    lob(4.0, 7.1), lob(-4.0, 7.3), lob(12.0, 7.3), lob(-12.0, 6.0), lob(20.0, 6.0), lob(6.0, 7.4),
    lob(2.0, 7.4), lob(0.0, 5.0),
  ]
  openings: List<Opening> = [Opening { launch: roll(4.0, 5.2) }]
  Diary { ..new_match(goal: goal), openings, throws: throws[..thrown] }
}

// As `holding(5)`, but Margot's last ball has taken the lead.
pub fn trailing() -> Diary { with_lob(holding(4), 6.0, 7.4) }

// The rest go on from `older_save`.

// The player's first ball holds against all four of the neighbor's, whose best is 60 cm off. Two
// of the player's last three are inside that.
pub fn three_for_the_player(thrown: Int, goal: Goal = 7) -> Diary {
  throws = [
    lob_by_jack(0.3, 0.0), lob_by_jack(-0.6, 0.0), lob_by_jack(0.0, 0.9), lob_by_jack(0.0, -1.2),
    lob_by_jack(0.5, 0.7), lob_by_jack(0.0, 0.4), lob_by_jack(0.0, -0.5), lob_by_jack(0.6, -0.6),
  ]
  older_save(throws: throws[..thrown], goal: goal)
}

// The same lobs, but the player opens with the last of them.
pub fn three_for_the_neighbor() -> Diary {
  throws = three_for_the_player(8).throws
  older_save(throws: throws[7..] + throws[..7])
}

// That match has gone on, so its second jack is thrown. Lucien's has stopped at (2000, 7700), and
// it's the player's to place.
pub fn luciens_miss() -> Diary {
  Diary {
    ..three_for_the_neighbor(),
    opponent: :lucien,
    tossed_rounds: 1,
    openings: [Opening { launch: roll(0.25, 6.1007) }],
  }
}

// A shot has driven the jack against the far board, both sides have followed it there, and it's the
// player's turn.
pub fn jack_at_far_board() -> Diary {
  throws = [
    toss(2.54, 6.03), roll(3.96, 5.001), shot(4.04, 7.261), toss(6.92, 7.155), toss(8.73, 7.102),
    shot(8.4, 8.675),
  ]
  older_save(throws: throws, seed: 13)
}

// Nine rounds of short lobs leave Margot 8 to 2 ahead. In the tenth, each of her balls is closer
// than the player's first by a hair. It's the player's turn after 2, 3 or 4 throws.
pub fn tenth_round(thrown: Int) -> Diary {
  earlier = List.filled_by(72, i => lob(F64(i * 13 % 41 - 20), 4.0 + F64(i % 7) / 10.0))
  tenth = [
    lob(-1.65, 7.5608, backspin: 100),
    lob(-7.558, 7.4304),
    lob(-16.241, 7.0434, backspin: 100),
    lob(5.373, 6.9184, backspin: 100),
    lob(-6.288, 6.6935, backspin: 100),
    lob(-6.175, 7.7428, backspin: 100),
    lob(-4.967, 7.3623, backspin: 100),
    lob(-4.405, 8.5068, backspin: 100, loft: 65),
  ]
  older_save(throws: earlier + tenth[..thrown], goal: 13)
}

// The player's first ball stops at (2000, 5893), just in front of the jack, and the rest fall well
// short. It's the player's turn after 5 throws.
pub fn hidden_jack(thrown: Int) -> Diary {
  throws = [
    lob(-0.018, 7.3055), lob(-10.958, 6.7813), lob(10.846, 6.9312, backspin: 100),
    lob(-8.506, 6.3022), lob(8.471, 6.4227, backspin: 100), lob(-0.284, 6.0283),
    lob(-17.998, 6.1738), lob(18.014, 6.2831, backspin: 100),
  ]
  older_save(throws: throws[..thrown], seed: jack_in_the_middle)
}

// The player's only ball is 107 mm from the jack. Margot's first is just as far, or a millimeter
// farther, and her other three fall short.
pub fn neck_and_neck(is_dead_heat: Bool, thrown: Int = 5) -> Diary {
  reply = if is_dead_heat { lob(-1.097, 7.3786) } else { lob(-1.101, 7.379) }
  throws = [lob(0.991, 7.3666), reply, lob(-12.0, 6.0), lob(12.0, 6.0), lob(20.0, 6.0)]
  older_save(throws: throws[..thrown], seed: jack_in_the_middle)
}

// The first two balls lie 285.8 and 286.5 mm from the jack, and the rest fall far short.
pub fn close_call(thrown: Int) -> Diary {
  short = [-20.0, -12.0, -4.0, 4.0, 12.0, 20.0].map(direction => lob(direction, 5.0))
  older_save(throws: ([lob(7.1, 7.3), lob(0.9, 7.29)] + short)[..thrown])
}
