import json
import test_tabs { BrowserTab, TestColor, becomes_true, css, open_blank_tab, wait }
import vectors { vec2 }
import ./draw/camera { Camera, Pixel }
import ./rules/diary { Diary, Opening }
import ./rules/flight { Launch }
import ./rules/yard { Point }
import ./rules/game
import ./rules/aim

// A small window and few frames keep these tests quick.
pub fn open_match(saved: Diary = Diary { seed: 7 }, has_touch: Bool = false) -> BrowserTab {
  tab = open_blank_tab()
  if has_touch { tab.add_touch_screen() }
  tab.store(:local, "match", json.encode(saved))
  tab.resize(960, 720)
  tab.set_frame_rate(4)
  tab.visit("/")
  wait(2s)
  tab
}

pub fn reopen(tab: BrowserTab, saved: Diary) {
  tab.store(:local, "match", json.encode(saved))
  tab.reload()
}

pub fn wait_for_turn(tab: BrowserTab) { expect becomes_true(60s, () => tab.is_enabled("Throw")) }

pub fn saved_in(tab: BrowserTab) -> Diary {
  json.decode<Diary>(tab.stored(:local, "match") else "")
}

// Where a place is on the canvas, while the whole yard is in view.
pub fn pixel_of(tab: BrowserTab, place: Point, height: F64 = 0.0) -> Pixel {
  box = tab.bounding_box(css(".yard"))
  Camera.wide(vec2(box.width, box.height)).project(place, height: height)
}

pub fn color_of_ground(tab: BrowserTab, place: Point, height: F64 = 0.0) -> TestColor {
  pixel = pixel_of(tab, place, height: height)
  tab.color_at(css(".yard"), pixel.x, pixel.y)
}

// A first round of lobs, each aimed this many meters across and along from the jack.
pub fn lobs(offsets: [(F64, F64)], goal: game.Goal = 7) -> Diary {
  jack = Diary { seed: 7 }.replay().round.jack.point()
  throws =
    offsets.map(((x, y)) => aim.Aim { ..aim.Aim(:lob, jack + vec2(x, y)), backspin: 100 }.launch())
  Diary { seed: 7, goal, throws }
}

// The player's first ball holds against all four of the neighbor's, whose best is 60 cm off. Two
// of the player's last three are inside that.
pub const three_for_the_player = [
  (0.3, 0.0), (-0.6, 0.0), (0.0, 0.9), (0.0, -1.2), (0.5, 0.7), (0.0, 0.4), (0.0, -0.5),
  (0.6, -0.6),
]

// A shot has driven the jack against the far board, both sides have followed it there, and it's the
// player's turn.
pub const jack_at_far_board = Diary {
  seed: 13,
  throws: [
    Launch { direction: 2.54, speed: 6.03, loft: 35, backspin: 25 },
    Launch { direction: 3.96, speed: 5.001, loft: 12, backspin: 0 },
    Launch { direction: 4.04, speed: 7.261, loft: 28, backspin: 70 },
    Launch { direction: 6.92, speed: 7.155, loft: 35, backspin: 25 },
    Launch { direction: 8.73, speed: 7.102, loft: 35, backspin: 25 },
    Launch { direction: 8.4, speed: 8.675, loft: 28, backspin: 70 },
  ],
}

// Each of these has a direction, a speed and a backspin.
fn high_throws(throws: [(F64, F64, Int)]) -> List<Launch> {
  throws.map(((direction, speed, backspin)) => Launch { direction, speed, loft: 58, backspin })
}

// A first round with the jack at (2000, 6000).
pub fn round_the_middle(throws: [(F64, F64, Int)]) -> Diary {
  Diary { seed: 2388330, throws: high_throws(throws) }
}

// The jack, and then each ball of the round that a save ends in.
pub fn spots(saved: Diary) -> List<(Int, Int)> {
  round = saved.replay().round
  ([round.jack] + round.balls.map(ball => ball.spot)).map(spot => (Int(spot.x), Int(spot.y)))
}

// Nine rounds of short lobs leave Margot 8 to 2 ahead. In the tenth, each of her balls is closer
// than the player's first by a hair. It's the player's turn after 2, 3 or 4 throws.
pub fn tenth_round(thrown: Int) -> Diary {
  earlier = List.filled_by(72, i => (F64(i * 13 % 41 - 20), 4.0 + F64(i % 7) / 10.0, 65))
  tenth = high_throws([
    (-1.65, 7.5608, 100), (-7.558, 7.4304, 65), (-16.241, 7.0434, 100), (5.373, 6.9184, 100),
    (-6.288, 6.6935, 100), (-6.175, 7.7428, 100), (-4.967, 7.3623, 100),
  ]) + [Launch { direction: -4.405, speed: 8.5068, loft: 65, backspin: 100 }]
  Diary { seed: 7, goal: 13, throws: high_throws(earlier) + tenth[..thrown] }
}

// The picture at the end of a match of one round.
pub fn open_picture(has_touch: Bool = false) -> BrowserTab {
  tab = open_match(saved: lobs(three_for_the_player, goal: 3), has_touch: has_touch)
  tab.click("See the yard")
  tab
}

// The player's first ball stops at (2000, 5893), just in front of the jack, and the rest fall well
// short. It's the player's turn after 5 throws.
pub fn hidden_jack(thrown: Int) -> Diary {
  round_the_middle(
    [
      (-0.018, 7.3055, 65), (-10.958, 6.7813, 65), (10.846, 6.9312, 100), (-8.506, 6.3022, 65),
      (8.471, 6.4227, 100), (-0.284, 6.0283, 65), (-17.998, 6.1738, 65), (18.014, 6.2831, 100),
    ][..thrown]
  )
}

pub fn three_for_the_neighbor() -> Diary {
  lobs([
    (0.6, -0.6), (0.3, 0.0), (-0.6, 0.0), (0.0, 0.9), (0.0, -1.2), (0.5, 0.7), (0.0, 0.4),
    (0.0, -0.5),
  ])
}

// Lucien has opened the second round, and his jack has stopped at (2000, 7700), so it's the
// player's to place.
pub fn luciens_miss() -> Diary {
  launch = Launch { direction: 0.25, speed: 6.1007, loft: 12, backspin: 0 }
  Diary {
    ..three_for_the_neighbor(),
    opponent: :lucien,
    tossed_rounds: 1,
    openings: [Opening { launch }],
  }
}

// The jack stops at (2381, 5931), and the player's first ball holds against all four of Margot's.
// The player's next two count as well, and the last falls far short.
pub fn holding(thrown: Int, goal: game.Goal = 7) -> Diary {
  aims = [
    (4.0, 7.1), (-4.0, 7.3), (12.0, 7.3), (-12.0, 6.0), (20.0, 6.0), (6.0, 7.4), (2.0, 7.4),
    (0.0, 5.0),
  ]
  Diary {
    ..Diary(7, goal: goal),
    openings: [Opening { launch: Launch { direction: 4.0, speed: 5.2, loft: 12, backspin: 0 } }],
    throws: high_throws(aims[..thrown].map(((direction, speed)) => (direction, speed, 65))),
  }
}

// The same save, with one more lob.
pub fn with_lob(saved: Diary, direction: F64, speed: F64) -> Diary {
  Diary { ..saved, throws: saved.throws + high_throws([(direction, speed, 65)]) }
}

// As `holding(5)`, but Margot's last ball has taken the lead.
pub fn trailing() -> Diary { with_lob(holding(4), 6.0, 7.4) }

// Margot has thrown all four. The player's only ball is 107 mm from the jack, and her best is just
// as far, or a millimeter farther.
pub fn neck_and_neck(is_dead_heat: Bool) -> Diary {
  reply = if is_dead_heat { (-1.097, 7.3786, 65) } else { (-1.101, 7.379, 65) }
  round_the_middle([(0.991, 7.3666, 65), reply, (-12.0, 6.0, 65), (12.0, 6.0, 65), (20.0, 6.0, 65)])
}
