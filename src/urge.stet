// How far one of a character's needs has built up.

import random { Rng }
import ./hours { Minutes }

// The need was last met at one moment, and falls due at the other.
internal type Urge { internal readonly met: Int, due: Int } where met < due

// The time that a need takes to build up varies by a quarter either way, so that days differ.
internal fn Urge.met_at(now: Int, interval: Minutes, edit rng: Rng) -> Urge {
  claim result.met == now and result.builds_over(interval)

  Urge { met: now, due: now + rng.between(interval - interval / 4, interval + interval / 4) }
}

// A need starts partly built up, so that a town's people don't all feel it at once.
internal fn Urge.at_start(now: Int, interval: Minutes, edit rng: Rng) -> Urge {
  claim now - interval < result.met <= now and result.builds_over(interval)

  met = now - rng.below(interval)
  Urge.met_at(met, interval, edit rng)
}

// When the character will act on the need. One who is out anyway does so two thirds of the way to
// its being due, which is what puts lunch in a lunch break and errands on the way home.
internal fn Urge.ready_at(self, is_out: Bool) -> Int {
  claim every now: Int { (result <= now) == @is_ready(now, is_out) }

  if is_out { @due - (@due - @met) / 3 } else { @due }
}

// This is 0 when the need has just been met and 1 when it's due, and goes on growing.
internal fn Urge.pressure(self, now: Int) -> F64 { F64(now - @met) / F64(@due - @met) }

internal spec fn Urge.builds_over(self, interval: Int) -> Bool {
  3 * interval <= 4 * (@due - @met) <= 5 * interval
}

internal spec fn Urge.is_ready(self, now: Int, is_out: Bool) -> Bool {
  3 * (now - @met) >= (if is_out { 2 } else { 3 }) * (@due - @met)
}
