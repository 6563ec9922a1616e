// The match that's being played, and the tasks that move it along.
import json
import random
import storage
import ./rules/aim
import ./rules/body
import ./rules/diary { Diary, Opening }
import ./rules/flight { Launch }
import ./rules/game { Game, Goal }
import ./rules/ground { Patch }
import ./rules/jack_plan
import ./rules/neighbor { Neighbor, Plan }
import ./rules/round { Side }
import ./rules/yard { Spot }
import ./sounds

const save_key = "match"

// This is only for writing. After a failed save, a slot keeps the value that it couldn't store, and
// doesn't take another tab's.
live saved = storage.slot<Diary?>(save_key, none)
live other_tabs = storage.watch(save_key, on.outside_change: check_for_newer_save())

// What was saved when this tab last loaded the match, or tried to save it.
var last_seen = saved_text()

// The match that the page opens with.
var opened = resume(@last_seen)
var diary = @opened.0

// Another tab has thrown or started a match since, so a throw here would save over that.
pub var is_behind = false

pub var current = @opened.1
pub live opponent = @diary.opponent

// The throw that the neighbor is lining up.
pub var plan: Plan? = none

pub var shows_picture = false

// The ground that has changed since it was last drawn.
var changed: Patch? = ground.whole_yard

pub live phase = @current.phase()
pub live has_thrown_ball = not @diary.throws.is_empty()
pub live has_begun = @has_thrown_ball or not @diary.openings.is_empty()
pub live is_jack_in_play = @current.jack_stage.is_in_play()
pub live is_round_over = @phase is :round_over | :won(_)
live can_throw = not pause.running and not @is_behind
pub live is_waiting = @current.next_to_play() is not none and @can_throw
pub live is_players_turn = @current.next_to_play() == :player and @can_throw
pub live can_end_round = @current.can_end_round() and @can_throw
pub live is_watching = @is_jack_in_play and (@phase is :flying(_) or linger.running)

fn fresh_seed() -> u32 { u32(Random.below(1_000_000_000)) }

// This is up to date even in a tab that was frozen, and never heard of another's save.
fn saved_text() -> Text? { Storage.get(:local, save_key) }

// Only replaying a save shows whether it keeps to the rules, so this gives the game too.
fn resume(text: Text?) -> (Diary, Game) {
  found = json.try_decode<Diary>(text else "") else return begin(Diary(fresh_seed()))
  (found, found.replay()) catch _ { begin(Diary(fresh_seed())) }
}

fn begin(take blank: Diary) -> (Diary, Game) {
  (blank, blank.replay() catch _ { panic("a new match has broken no rule") })
}

pub fn start(against: Neighbor, goal: Goal) {
  take_up(begin(Diary(fresh_seed(), opponent: against, goal: goal)))
  save()
  pause(1s)
}

// Goes on from where the other tab has got to.
pub fn catch_up() {
  // The save that this tab may now write over is the very one that it goes on from.
  claim before resume(text) { last saved_text returned text and text == @last_seen }

  if not @is_behind { return }
  mark_as_seen()
  take_up(resume(@last_seen))
}

fn take_up(take next: (Diary, Game)) {
  (next_diary, next_game) = take next
  @diary = next_diary
  @current = next_game
  @changed = ground.whole_yard
  @plan = none
  @shows_picture = false
}

fn save() {
  @saved.set(@diary)
  mark_as_seen()
}

fn mark_as_seen() {
  @last_seen = saved_text()
  @is_behind = false
}

fn check_for_newer_save() {
  @is_behind = saved_text() is some(text) and text != @last_seen
}

pub fn take_changed_ground() -> Patch? { @changed.take() }

pub fn throw(side: Side, intended: Launch) {
  // Each side throws with its own hand, and the ball gets just what that hand made of the throw.
  claim before let_go(_, shake) {
    match side {
      :player => shake == 1.0
      :neighbor => shake == @diary.opponent.shake
    }
  }

  claim before Game.throw(_, thrower, launch) {
    thrower == side and last let_go(intended, _) returned launch
  }

  // What's saved is the throw that was made, and never in a tab that's behind.
  claim before save() {
    check_for_newer_save called
      and not @is_behind
      and last let_go returned made
      and @diary.throws.last() == made
  }

  check_for_newer_save()
  if @is_behind { return }

  launch = let_go(intended, shake_of(side))
  if not @current.throw(side, launch) { return }

  @diary.throws.push(launch)
  save()
}

// The same for the jack.
pub fn throw_jack(side: Side, intended: Launch) {
  claim before let_go(_, shake) {
    match side {
      :player => shake == 1.0
      :neighbor => shake == @diary.opponent.shake
    }
  }

  claim before Game.throw_jack(_, thrower, launch) {
    thrower == side and last let_go(intended, _) returned launch
  }

  claim before save() {
    check_for_newer_save called
      and not @is_behind
      and last let_go returned made
      and @diary.openings.last() == Opening { launch: made }
  }

  check_for_newer_save()
  if @is_behind { return }

  launch = let_go(intended, shake_of(side))
  if not @current.throw_jack(side, launch) { return }

  @diary.add_jack_throw(launch)
  save()
}

pub fn place_jack(side: Side, spot: Spot) {
  claim before Game.place_jack(_, placer, chosen) { placer == side and chosen == spot }
  claim before save() {
    check_for_newer_save called
      and not @is_behind
      and last Game.place_jack returned true
      and @diary.openings.last()?.placed == spot
  }

  check_for_newer_save()
  if @is_behind or not @current.place_jack(side, spot) { return }

  @diary.add_placing(spot)
  save()
}

pub fn end_round() {
  claim after Game.end_round(_) returned true { save called }
  claim before save() {
    check_for_newer_save called
      and not @is_behind
      and last Game.end_round returned true
      and @diary.endings.last() == @diary.throws.size
  }

  check_for_newer_save()
  if @is_behind or not @current.end_round() { return }

  @diary.add_ending()
  save()
}

fn shake_of(side: Side) -> F64 {
  if side == :player { 1.0 } else { @diary.opponent.shake }
}

fn let_go(intended: Launch, shake: F64) -> Launch {
  claim last aim.wobbled(intended, shake, _) returned result

  var rng = random.new(fresh_seed())
  aim.wobbled(intended, shake, edit rng)
}

// Goes on from the measure at the end of a round.
pub fn go_on() {
  if @phase is :won(_) { @shows_picture = true }
  if @phase == :round_over {
    @current.next_round()
    pause(1s)
  }
}

// Nobody throws or places meanwhile, so one press of Space too many does no harm.
action pause(time: Duration) {
  restart if running

  await sleep(time)
}

// Frame times are in milliseconds. A hidden tab gets no frames, so the gap is limited.
pub fn seconds_between(last_frame: F64, now: F64) -> F64 { min(now - last_frame, 250.0) / 1000.0 }

task move_balls {
  run while @phase is :flying(_)

  var last_frame = await Window.next_frame(), steps_due = 0.0
  loop {
    now = await Window.next_frame()
    steps_due += seconds_between(last_frame, now) * F64(body.steps_a_second)
    last_frame = now
    while steps_due >= 1.0 {
      advance()
      steps_due -= 1.0
    }
  }
}

fn advance() {
  if @phase is not :flying(_) { return }
  traces = @current.advance()
  for dent in traces.dents { @changed = dent.patch().joined(@changed else dent.patch()) }
  for knock in traces.knocks { sounds.play(knock) }
  if @phase is :flying(_) { return }

  // A jack that has missed is left in view for a moment.
  if @phase is :placing(_) { pause(1500ms) }
  if not @current.round.balls.is_empty() { linger() }
}

// Everyone looks a moment longer at where the ball has stopped.
action linger() {
  restart if running

  await sleep(700ms)
}

task take_neighbors_turn {
  run while @current.next_to_play() == :neighbor and @can_throw

  match @phase {
    :opening(_) => await open_for_neighbor()
    :placing(_) => await place_for_neighbor()
    else => await play_for_neighbor()
  }
}

fn open_for_neighbor() {
  claim before throw_jack(side, launch) {
    side == :neighbor and last jack_plan.throw_for returned launch
  }

  await sleep(650ms)
  chosen = jack_plan.throw_for(@opponent, @current)
  @plan = Plan { style: :roll, launch: chosen }
  await sleep(1200ms)
  @plan = none
  throw_jack(:neighbor, chosen)
}

fn place_for_neighbor() {
  claim before place_jack(side, spot) {
    side == :neighbor and last jack_plan.place_for returned spot
  }

  await sleep(1500ms)
  place_jack(:neighbor, jack_plan.place_for(@opponent, @current))
}

fn play_for_neighbor() {
  claim before throw(side, launch) {
    side == :neighbor and last Neighbor.plan_for returned best and best.launch == launch
  }

  // Thinking holds up the page for a moment, so it waits until the camera has settled.
  await sleep(650ms)
  chosen = @opponent.plan_for(@current)
  @plan = chosen
  await sleep(1200ms)
  @plan = none
  throw(:neighbor, chosen.launch)
}
