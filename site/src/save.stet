// The one saved match that all tabs share, and whether this tab has fallen behind it.
import json
import storage
import ./luck
import ./rules/diary { Diary }
import ./rules/game { Game }

const key = "match"

// A diary, and the game that it replays to.
pub data Loaded { diary: Diary, game: Game }

// This is only for writing. After a failed save, a slot keeps the value that it couldn't store, and
// doesn't take another tab's.
live slot = storage.slot<Diary?>(key, none)
live other_tabs = storage.watch(key, on.outside_change: look_for_newer())

// What was saved when this tab last loaded the match, or tried to save it.
var last_seen = stored_text()

// The match that the page opens with. It's kept so that two vars can start from one replay.
pub var opened = resume(@last_seen)

// Another tab has played or started a match since, so a move here would save over that.
pub var is_behind = false

// This is up to date even in a tab that was frozen, and never heard of another's save.
fn stored_text() -> Text? { Storage.get(:local, key) }

pub fn look_for_newer() {
  @is_behind = stored_text() is some(text) and text != @last_seen
}

pub fn write(take diary: Diary) {
  @slot.set(diary)
  mark_as_seen()
}

pub fn load_again() -> Loaded {
  // The save that this tab may now write over is the very one that it goes on from.
  claim before resume(text) { last stored_text returned text and text == @last_seen }

  mark_as_seen()
  resume(@last_seen)
}

fn mark_as_seen() {
  @last_seen = stored_text()
  @is_behind = false
}

// A save that can't be read, or whose replay breaks a rule, gives way to a new match.
fn resume(text: Text?) -> Loaded {
  diary = json.try_decode<Diary>(text else "") else return begin(Diary(luck.fresh_seed()))
  (Loaded { diary, game: diary.replay() }) catch _ { begin(Diary(luck.fresh_seed())) }
}

pub fn begin(take blank: Diary) -> Loaded {
  Loaded { diary: blank, game: blank.replay() catch _ { panic("a new match has broken no rule") } }
}
