// The match that's being played, and the moves that either side makes in it.
import ./luck { let_go }
import ./rules/body { Traces }
import ./rules/diary { Diary }
import ./rules/flight { Launch }
import ./rules/game { Game, Goal, Move, Thing }
import ./rules/neighbor { Neighbor }
import ./rules/round { Side }
import ./rules/yard { Spot }
import ./save { Loaded }

var diary = save.opened.diary
pub var current = save.opened.game
pub live opponent = @diary.opponent

pub var shows_picture = false

// This goes up whenever another match, or another tab's play, takes the place of what was here.
pub var matches_taken_up = 0

pub live phase = @current.phase()
pub live has_thrown_ball = not @diary.throws.is_empty()
pub live has_begun = @has_thrown_ball or not @diary.openings.is_empty()
pub live is_jack_in_play = @current.jack_stage.is_in_play()
pub live is_round_over = @phase is :round_over | :won(_)

// This goes for throwing, placing and ending a round, and for both sides.
live can_move = not pause.running and not save.is_behind
pub live is_waiting = @current.next_to_play() is not none and @can_move
pub live is_players_turn = @current.next_to_play() == :player and @can_move
pub live is_neighbors_turn = @current.next_to_play() == :neighbor and @can_move
pub live can_end_round = @current.can_end_round() and @can_move

pub fn start(against: Neighbor, goal: Goal) {
  take_up(save.begin(Diary(luck.fresh_seed(), opponent: against, goal: goal)))
  save.write(@diary)
  pause(1s)
}

// Goes on from where the other tab has got to.
pub fn catch_up() {
  claim before take_up(next) { last save.load_again returned next }

  if save.is_behind { take_up(save.load_again()) }
}

fn take_up(take next: Loaded) {
  Loaded { diary: next_diary, game: next_game } = take next
  @diary = next_diary
  @current = next_game
  @shows_picture = false
  @matches_taken_up += 1
}

pub fn throw(side: Side, thing: Thing, intended: Launch) {
  // Each side throws with its own hand, and the throw is just what that hand made of it.
  claim before let_go(_, shake) {
    match side {
      :player => shake == 1.0
      :neighbor => shake == @diary.opponent.shake
    }
  }

  claim before make(move) {
    last let_go(intended, _) returned launch and move == :throw(side, thing, launch)
  }

  make(:throw(side, thing, let_go(intended, shake_of(side))))
}

pub fn place_jack(side: Side, spot: Spot) {
  claim before make(move) { move == :place_jack(side, spot) }

  make(:place_jack(side, spot))
}

pub fn end_round() {
  claim before make(move) { move == :end_round }

  make(:end_round)
}

fn make(move: Move) {
  claim before Game.make(_, made) { made == move }

  // A move that's allowed is saved as it was made, and never in a tab that's behind.
  claim after Game.make(_, _) returned true { save.write called }
  claim before save.write(written) {
    save.look_for_newer called
      and not save.is_behind
      and last Game.make returned true
      and written == @diary
      and written.ends_with(move)
  }

  save.look_for_newer()
  if save.is_behind or not @current.make(move) { return }

  @diary.add(move)
  save.write(@diary)
}

fn shake_of(side: Side) -> F64 {
  if side == :player { 1.0 } else { @diary.opponent.shake }
}

// Plays one step of the throw that's under way, if there is one.
pub fn advance() -> Traces? {
  if @phase is not :flying(_) { return none }
  traces = @current.advance()

  // A jack that has missed is left in view for a moment.
  if @phase is :placing(_) { pause(1500ms) }
  traces
}

// Goes on from the measure at the end of a round.
pub fn go_on() {
  if @phase is :won(_) { @shows_picture = true }
  if @phase == :round_over {
    @current.next_round()
    pause(1s)
  }
}

// Nobody throws or places meanwhile, so one press of Space too many does no harm.
action pause(time: Duration) {
  restart if running

  await sleep(time)
}
