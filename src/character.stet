// What the caller says about each made-up person. Places are given by name.

import ./hours { Hours, moment_text }

// A time at which a character has to be at a place, whether or not it's open.
pub data Commitment { place: Text, hours: Hours }

pub data Character { name: Text, home: Text, commitments: List<Commitment> = [] }

// Why a character can't live in a town.
pub type Problem =
  | unknown_place(name: Text)
  // Two commitments overlap, or leave too little time for the trip between them. They're given by
  // their positions in the character's list, and `start` is when the later one begins.
  | clash(earlier: Size, later: Size, start: Int)

pub data CharacterError { character: Text, problem: Problem }

CharacterError is Shown {
  fn text(self) -> Text {
    match @problem {
      :unknown_place(name) => "{@character} needs a place named {name}, and the town has none"
      :clash(earlier, later, start) => "{@character} can't get from commitment {earlier} to commitment {later} by {moment_text(start)}"
    }
  }
}
