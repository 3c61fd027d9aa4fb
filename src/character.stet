// What the caller says about each made-up person. Places are given by name.

import ./hours { Hours, Minutes, moment_text }
import ./repertoire { Curiosity }
import ./town { Pace }

// A need falls due about `interval` minutes after it was last met. A stay of `duration` minutes
// meets it, at any place that has its purpose.
pub data Need { purpose: Text, interval: Minutes, duration: Minutes }

// A time at which a character has to be at a place, whether or not it's open. `meets` has the
// purposes of any needs that it takes care of, as a family dinner does for food.
pub data Commitment { place: Text, hours: Hours, meets: List<Text> = [] }

// Whether this is a minute of the commitment, for a character who passes over the occurrences that
// begin before `bound_from`.
pub spec fn Commitment.binds(self, minute: Int, bound_from: Int) -> Bool {
  @hours.covers(minute) and @hours.began(minute) >= bound_from
}

// As a `bound_from`, this passes over nothing, not even an occurrence from the night before day 0.
pub const from_the_first = -1440

// The minutes that a character will wait for a place to open.
pub type Patience = Int where 0 <= it <= 1440

pub data Character {
  name: Text,
  home: Text,
  needs: List<Need> = [],
  commitments: List<Commitment> = [],
  curiosity: Curiosity = 2,
  patience: Patience = 30,
  pace: Pace = 100,
}

// Why a character can't live in a town.
pub type Problem =
  | unknown_place(name: Text)
  | unserved_need(purpose: Text)
  // Two commitments overlap, or leave too little time for the trip between them. They're given by
  // their positions in the character's list, and `start` is when the later one begins.
  | clash(earlier: Size, later: Size, start: Int)

pub data CharacterError { character: Text, problem: Problem }

CharacterError is Shown {
  fn text(self) -> Text {
    match @problem {
      :unknown_place(name) => "{@character} needs a place named {name}, and the town has none"
      :unserved_need(purpose) => "{@character} needs {purpose}, and no place has that purpose"
      :clash(earlier, later, start) => "{@character} can't get from commitment {earlier} to commitment {later} by {moment_text(start)}"
    }
  }
}
