// The two things that are left to chance: a new match's yard, and how a hand slips.
import random
import ./rules/aim
import ./rules/flight { Launch }

pub fn fresh_seed() -> u32 { u32(Random.below(1_000_000_000)) }

pub fn let_go(intended: Launch, shake: F64) -> Launch {
  claim last aim.wobbled(intended, shake, _) returned result

  var rng = random.new(fresh_seed())
  aim.wobbled(intended, shake, edit rng)
}
