// How a new town or cast lines up with the old one, and why a change may be refused.

import ./character { Character, Need }
import ./hours { moment_text }
import ./town { PlaceId, Town }

pub type ChangeError =
  // The new town doesn't have this old place at its old position.
  | moved_place(name: Text, position: PlaceId)
  | repeated_name(Text)
  // The character can't finish what it has set about, and be on time for the commitment that has
  // this position in its new list and begins at `start`, even if the trip took its old time.
  | too_late(character: Text, commitment: Size, start: Int)

ChangeError is Shown {
  fn text(self) -> Text {
    match self {
      :moved_place(name, position) => "the new town has to keep {name} as place {position}"
      :repeated_name(name) => "two characters are named {name}"
      :too_late(character, commitment, start) => "{character} can't finish what it has set about, and get to commitment {commitment} by {moment_text(start)}"
    }
  }
}

// Plans and past visits know a place only by its position.
internal fn refuse_moved_places(before: Town, after: Town) {
  claim succeeds == keeps_places(before, after)

  for id, place in before.places {
    if after.find(place.name) != id { fail ChangeError.moved_place(place.name, id) }
  }
}

pub spec fn keeps_places(before: Town, after: Town) -> Bool {
  every id, place in before.places { after.is_named(id, place.name) }
}

// Returns the position that each of the new cast had in the old, or none for a newcomer.
internal fn match_by_name(before: [Character], after: [Character]) -> List<Size?> {
  claim succeeds == (has_no_namesakes(before) and has_no_namesakes(after))
  claim if succeeds {
    result.size == after.size
      and every i, person in after { result[i] == position_of(before, person.name) }
  }

  positions = positions_by_name(before)
  _ = positions_by_name(after)
  after.map(person => positions.get(person.name))
}

fn positions_by_name(cast: [Character]) -> Map<Text, Size> {
  claim succeeds == has_no_namesakes(cast)
  claim if succeeds {
    (every name, i in result { i < cast.size and cast[i].name == name })
      and every i, person in cast { result.get(person.name) == i }
  }

  var positions = Map<Text, Size>()
  for i, person in cast {
    invariant every name, earlier in positions { earlier < i and cast[earlier].name == name }

    if positions.has(person.name) { fail ChangeError.repeated_name(person.name) }
    positions[person.name] = i
  }

  positions
}

pub spec fn has_no_namesakes(cast: [Character]) -> Bool {
  every j, later in cast {
    every i in 0..j { cast[i].name != later.name }
  }
}

pub spec fn position_of(cast: [Character], name: Str) -> Int? {
  cast.find_where(person => person.name == name)
}

// Returns the old position of a need that's exactly as before. Identical needs pair off in order.
internal fn match_need(before: [Need], after: [Need], index: Size) -> Size? {
  require index < after.size
  claim if result is some(i) {
    i < before.size
      and before[i] == after[index]
      and before[..i].count_of(after[index]) == after[..index].count_of(after[index])
  } else {
    before.count_of(after[index]) <= after[..index].count_of(after[index])
  }

  var paired = after[..index].count(need => need == after[index])
  for i, need in before {
    invariant paired >= 0
      and paired + before[..i].count_of(after[index]) == after[..index].count_of(after[index])

    if need != after[index] { continue }
    if paired == 0 { return i }
    paired -= 1
  }

  none
}
