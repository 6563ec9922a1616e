// Opening the page in a test, and reading it back.
import json
import test_tabs { BrowserTab, TestColor, becomes_true, css, open_blank_tab, wait }
import vectors { vec2 }
import ./draw/camera { Camera, Pixel }
import ./rules/diary { Diary }
import ./rules/yard { Point }
import ./samples { three_for_the_player }

// A small window and few frames keep these tests quick.
fn blank_tab(has_touch: Bool = false) -> BrowserTab {
  tab = open_blank_tab()
  if has_touch { tab.add_touch_screen() }
  tab.resize(960, 720)
  tab.set_frame_rate(4)
  tab
}

pub fn open_match(saved: Diary, has_touch: Bool = false) -> BrowserTab {
  tab = blank_tab(has_touch: has_touch)
  save_elsewhere(tab, saved)
  tab.visit("/")
  wait(2s)
  tab
}

// This opens whatever is saved, and saves nothing itself.
pub fn open_another_tab() -> BrowserTab {
  tab = blank_tab()
  tab.visit("/")
  tab
}

// Saves a match as another tab would. A frozen tab doesn't hear of that.
pub fn save_elsewhere(tab: BrowserTab, saved: Diary, is_heard: Bool = true) {
  tab.store(:local, "match", json.encode(saved), is_heard: is_heard)
}

pub fn reopen(tab: BrowserTab, saved: Diary) {
  save_elsewhere(tab, saved)
  tab.reload()
}

pub fn wait_for_turn(tab: BrowserTab) { expect becomes_true(60s, () => tab.is_enabled("Throw")) }

pub fn saved_in(tab: BrowserTab) -> Diary {
  json.decode<Diary>(tab.stored(:local, "match") else "")
}

pub fn is_ending_offered(tab: BrowserTab) -> Bool {
  tab.is_visible("End the round") or tab.texts(css(".ending")) != [""]
}

pub fn racks(tab: BrowserTab) -> (Text, Text) {
  (tab.name_of(css(".player .rack")), tab.name_of(css(".neighbor .rack")))
}

// What the sliders say.
pub fn readings(tab: BrowserTab) -> List<Text> { tab.texts(css(".reading")) }

pub fn aim_at(tab: BrowserTab, degrees: Str, meters: Str) {
  tab.type("Direction", degrees)
  tab.type("Distance", meters)
}

pub fn click_yard(tab: BrowserTab, pixel: Pixel) {
  tab.point_at(css(".yard"), pixel.x, pixel.y)
  tab.pointer_down()
  tab.pointer_up()
}

// The middle of each of the fair ground's four sides, clear of the guide.
pub const fair_edges: List<Point> = [
  vec2(0.5, 6.0), vec2(3.5, 6.0), vec2(2.695, 4.439), vec2(2.61, 7.473),
]

// Where a place is on the canvas, while the whole yard is in view.
pub fn pixel_of(tab: BrowserTab, place: Point, height: F64 = 0.0) -> Pixel {
  box = tab.bounding_box(css(".yard"))
  Camera.wide(vec2(box.width, box.height)).project(place, height: height)
}

pub fn color_of_ground(tab: BrowserTab, place: Point, height: F64 = 0.0) -> TestColor {
  pixel = pixel_of(tab, place, height: height)
  tab.color_at(css(".yard"), pixel.x, pixel.y)
}

// The picture at the end of a match of one round.
pub fn open_picture(has_touch: Bool = false) -> BrowserTab {
  tab = open_match(three_for_the_player(8, goal: 3), has_touch: has_touch)
  tab.click("See the yard")
  tab
}

// Nothing that was saved has been lost or taken back.
pub fn expect_to_go_on_from(now: Diary, kept: Diary) {
  expect now.seed == kept.seed and now.throws.size >= kept.throws.size
  expect now.throws[..kept.throws.size] == kept.throws
  expect now.endings[..kept.endings.size] == kept.endings
  for i, earlier in kept.openings {
    expect now.openings[i].launch == earlier.launch
    expect earlier.placed is none or now.openings[i] == earlier
  }
}

// After a first round that was ended at five throws, this throws the jack and a ball, and checks
// that a reload changes nothing.
pub fn expect_second_round_to_come_back(tab: BrowserTab) {
  first = saved_in(tab).replay().scored_rounds
  tab.click("Next round")
  wait(2s)
  tab.click("Throw the jack")
  wait_for_turn(tab)
  tab.click("Throw")
  expect becomes_true(10s, () => tab.is_visible("Margot reads the ground…"))
  played = (tab.name_of(css(".yard")), tab.texts(css(".scoreboard, .history")))
  tab.reload()
  expect (tab.name_of(css(".yard")), tab.texts(css(".scoreboard, .history"))) == played
  expect tab.texts(css(".history li")) == ["+1"] and racks(tab) == ("3 balls left", "4 balls left")
  expect saved_in(tab).replay().scored_rounds == first and first[0].balls.size == 5
}

// The darkest red on a short line that runs to the right from `left`.
pub fn darkest_from(tab: BrowserTab, left: Point) -> Int {
  List.filled_by(12, i => color_of_ground(tab, left + vec2(0.015 * F64(i), 0.0)).r).min() else 0
}

// This line crosses the path of the first roll that the page offers.
pub fn darkest_across_path(tab: BrowserTab) -> Int { darkest_from(tab, vec2(2.06, 2.5)) }
