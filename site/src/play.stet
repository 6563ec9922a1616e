// The match that's being played, and the tasks that move it along.
import random
import storage
import ./rules/aim
import ./rules/body
import ./rules/diary { Diary }
import ./rules/flight { Launch }
import ./rules/game { Game, Goal }
import ./rules/ground { Patch }
import ./rules/neighbor { Neighbor, Plan }
import ./rules/round { Side }
import ./sounds

const save_key = "match"

live saved = storage.slot<Diary?>(save_key, none)

// The match that the page opens with.
var opened = resume()
var diary = @opened.0

// What was saved when this tab last loaded or saved the match.
var last_seen = saved_text()

// Another tab has thrown or started a match since, so a throw here would save over that.
pub var is_behind = false

pub var current = @opened.1
pub live opponent = @diary.opponent

// The throw that the neighbor is lining up.
pub var plan: Plan? = none

// While the jack is being tossed out, how far along it is, from 0 to 1.
pub var jack_toss: F64? = none

pub var shows_picture = false

// The ground that has changed since it was last drawn.
var changed: Patch? = ground.whole_yard

pub live phase = @current.phase()
pub live has_begun = not @diary.throws.is_empty()
pub live is_round_over = @phase is :round_over | :won(_)
live can_throw = @jack_toss is none and not @is_behind
pub live is_players_turn = @phase == :aiming(:player) and @can_throw
pub live is_watching = @phase is :flying(_) or linger.running

fn fresh_seed() -> u32 { u32(Random.below(1_000_000_000)) }

// This is up to date even in a tab that was frozen, and never heard of another's save.
fn saved_text() -> Text? { Storage.get(:local, save_key) }

// Only replaying a save shows whether it keeps to the rules, so this gives the game too.
fn resume() -> (Diary, Game) {
  found = @saved.value else return begin(Diary { seed: fresh_seed() })
  (found, found.replay()) catch _ { begin(Diary { seed: fresh_seed() }) }
}

fn begin(take blank: Diary) -> (Diary, Game) {
  (blank, blank.replay() catch _ { panic("a new match has broken no rule") })
}

pub fn start(against: Neighbor, goal: Goal) {
  take_up(begin(Diary { seed: fresh_seed(), opponent: against, goal }))
  save()
  toss_jack()
}

// Goes on from where the other tab has got to.
pub fn catch_up() {
  if not @is_behind { return }
  @saved.read_again()
  take_up(resume())
  mark_as_seen()
}

fn take_up(take next: (Diary, Game)) {
  (next_diary, next_game) = take next
  @diary = next_diary
  @current = next_game
  @changed = ground.whole_yard
  @plan = none
  @shows_picture = false
}

fn save() {
  @saved.set(@diary)
  mark_as_seen()
}

fn mark_as_seen() {
  @last_seen = saved_text()
  @is_behind = false
}

fn check_for_newer_save() {
  @is_behind = saved_text() is some(text) and text != @last_seen
}

task watch_other_tabs {
  restart on @saved.value

  check_for_newer_save()
}

pub fn take_changed_ground() -> Patch? { @changed.take() }

pub fn throw(side: Side, intended: Launch) {
  // Each side throws with its own hand, and the ball gets just what that hand made of the throw.
  claim before let_go(_, shake) {
    match side {
      :player => shake == 1.0
      :neighbor => shake == @diary.opponent.shake
    }
  }

  claim before Game.throw(_, thrower, launch) {
    thrower == side and last let_go(intended, _) returned launch
  }

  // What's saved is the throw that was made, and never in a tab that's behind.
  claim before save() {
    check_for_newer_save called
      and not @is_behind
      and last let_go returned made
      and @diary.throws.last() == made
  }

  check_for_newer_save()
  if @is_behind { return }

  launch = let_go(intended, if side == :player { 1.0 } else { @diary.opponent.shake })
  if not @current.throw(side, launch) { return }

  @diary.throws.push(launch)
  save()
}

fn let_go(intended: Launch, shake: F64) -> Launch {
  claim last aim.wobbled(intended, shake, _) returned result

  var rng = random.new(fresh_seed())
  aim.wobbled(intended, shake, edit rng)
}

// Goes on from the measure at the end of a round.
pub fn go_on() {
  if @phase is :won(_) { @shows_picture = true }
  if @phase == :round_over {
    @current.next_round()
    toss_jack()
  }
}

// Nobody throws meanwhile, so one press of Space too many doesn't waste a ball.
action toss_jack() {
  restart if running

  @jack_toss = 0.0
  began = await Window.next_frame()
  while @jack_toss is not none {
    share = (await Window.next_frame() - began) / 1000.0
    @jack_toss = if share < 1.0 { share } else { none }
  }
}

// Frame times are in milliseconds. A hidden tab gets no frames, so the gap is limited.
pub fn seconds_between(last_frame: F64, now: F64) -> F64 { min(now - last_frame, 250.0) / 1000.0 }

task move_balls {
  run while @phase is :flying(_)

  var last_frame = await Window.next_frame(), steps_due = 0.0
  loop {
    now = await Window.next_frame()
    steps_due += seconds_between(last_frame, now) * F64(body.steps_a_second)
    last_frame = now
    while steps_due >= 1.0 {
      advance()
      steps_due -= 1.0
    }
  }
}

fn advance() {
  traces = @current.advance()
  for dent in traces.dents { @changed = dent.patch().joined(@changed else dent.patch()) }
  for knock in traces.knocks { sounds.play(knock) }
  if @phase is not :flying(_) { linger() }
}

// Everyone looks a moment longer at where the ball has stopped.
action linger() {
  restart if running

  await sleep(700ms)
}

task take_neighbors_turn {
  run while @phase == :aiming(:neighbor) and @can_throw

  await play_for_neighbor()
}

fn play_for_neighbor() {
  claim before throw(side, launch) {
    side == :neighbor and last Neighbor.plan_for returned best and best.launch == launch
  }

  // Thinking holds up the page for a moment, so it waits until the camera has settled.
  await sleep(650ms)
  chosen = @opponent.plan_for(@current)
  @plan = chosen
  await sleep(1200ms)
  @plan = none
  throw(:neighbor, chosen.launch)
}
