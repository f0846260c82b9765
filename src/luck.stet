// Seeded choices.
import math { tau }
import random { Rng }

// Each job draws from its own stream of the seed, so that a change to the printing or the names
// leaves the game as it was.
pub type Purpose = rug | game | spill | names | printing

pub fn stream(seed: Int, purpose: Purpose) -> Rng { random.stream(seed, Int(purpose)) }

pub fn between(edit rng: Rng, low: F64, high: F64) -> F64 { low + (high - low) * rng.float() }

pub fn angle(edit rng: Rng) -> F64 { tau * rng.float() }

// Returns 1 or -1.
pub fn sign(edit rng: Rng) -> F64 {
  if rng.chance(0.5) { 1.0 } else { -1.0 }
}

pub fn pick<T: Copy>(edit rng: Rng, items: [T]) -> T {
  require items.size > 0

  items[rng.below(items.size)]
}

// Makes `tries` proposals, and returns the one with the highest score.
pub fn best_of<T>(edit rng: Rng, tries: Int, propose: fn(edit Rng) -> T, score: fn(T) -> F64) -> T {
  var best = propose(edit rng), best_score = score(best)
  for _ in 1..tries {
    proposal = propose(edit rng)
    proposal_score = score(proposal)
    if proposal_score > best_score {
      best = proposal
      best_score = proposal_score
    }
  }

  best
}

test "best_of keeps the highest score" (seed: Int) {
  var rng = stream(seed, :game)
  expect best_of(edit rng, 500, (edit dice) => dice.below(4), n => -F64((n - 2).abs())) == 2
}
