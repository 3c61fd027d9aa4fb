// How a new town or cast lines up with the old one, and why a change may be refused.

import ./hours { moment_text }
import ./town { PlaceId, Town }

pub type ChangeError =
  // The new town doesn't have this old place at its old position.
  | moved_place(name: Text, position: PlaceId)
  // The character can't finish what it has set about, and be on time for the commitment that has
  // this position in its new list and begins at `start`.
  | too_late(character: Text, commitment: Size, start: Int)

ChangeError is Shown {
  fn text(self) -> Text {
    match self {
      :moved_place(name, position) => "the new town has to keep {name} as place {position}"
      :too_late(character, commitment, start) => "{character} can't finish what it has set about, and get to commitment {commitment} by {moment_text(start)}"
    }
  }
}

// Plans and past visits know a place only by its position.
internal fn refuse_moved_places(before: Town, after: Town) {
  claim succeeds == keeps_places(before, after)

  for id, place in before.places {
    if after.find(place.name) != id { fail ChangeError.moved_place(place.name, id) }
  }
}

pub spec fn keeps_places(before: Town, after: Town) -> Bool {
  every id, place in before.places { after.is_named(id, place.name) }
}
