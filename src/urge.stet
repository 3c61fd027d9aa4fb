// How far one of a character's needs has built up.

import random { Rng }
import ./hours { Minutes }

// The need was last met at one moment, and falls due at the other.
internal type Urge { met: Int, due: Int } where met < due

// The time that a need takes to build up varies by a quarter either way, so that days differ.
internal fn Urge.met_at(now: Int, interval: Minutes, edit rng: Rng) -> Urge {
  Urge { met: now, due: now + rng.between(interval - interval / 4, interval + interval / 4) }
}

// A need starts partly built up, so that a town's people don't all feel it at once.
internal fn Urge.at_start(interval: Minutes, edit rng: Rng) -> Urge {
  met = -rng.below(interval)
  Urge.met_at(met, interval, edit rng)
}

// When the character will act on the need. One who is out anyway does so two thirds of the way to
// its being due, which is what puts lunch in a lunch break and errands on the way home.
internal fn Urge.ready_at(self, is_out: Bool) -> Int {
  if is_out { @due - (@due - @met) / 3 } else { @due }
}

// This is 0 when the need has just been met and 1 when it's due, and goes on growing.
internal fn Urge.pressure(self, now: Int) -> F64 { F64(now - @met) / F64(@due - @met) }
