// How a new town or cast lines up with the old one, and why a change may be refused.

import ./character { Character }
import ./diary { Activity, Diary }
import ./hours { moment_text }
import ./town { PlaceId, Town }

pub type ChangeError =
  // The new town doesn't have this old place at its old position.
  | moved_place(name: Text, position: PlaceId)
  // Someone in the cast that would carry on has this name, and two in the old or new cast do.
  | repeated_name(Text)
  // The character can't finish what it has set about, and be on time for the commitment that has
  // this position in its new list and begins at `start`, even if the trip took its old time.
  | too_late(character: Text, commitment: Size, start: Int)

ChangeError is Shown {
  fn text(self) -> Text {
    match self {
      :moved_place(name, position) => "the new town has to keep {name} as place {position}"
      :repeated_name(name) => "two characters are named {name}"
      :too_late(character, commitment, start) => "{character} can't finish what it has set about, and get to commitment {commitment} by {moment_text(start)}"
    }
  }
}

// Plans and past visits know a place only by its position.
internal fn refuse_moved_places(before: Town, after: Town) {
  claim succeeds == keeps_places(before, after)

  for id, place in before.places {
    if after.find(place.name) != id { fail ChangeError.moved_place(place.name, id) }
  }
}

pub spec fn keeps_places(before: Town, after: Town) -> Bool {
  every id, place in before.places { after.is_named(id, place.name) }
}

// Returns the position that each of the new cast had in the old, or none for a newcomer.
internal fn match_by_name(before: [Character], after: [Character]) -> List<Size?> {
  claim succeeds == has_no_namesakes(before, after)
  claim if fails ChangeError.repeated_name(name) { is_ambiguous(before, after, name) }
  claim if succeeds {
    result.size == after.size
      and every i, person in after { result[i] == position_of(before, person.name) }
  }

  names = Set.of(after.map(person => person.name))
  positions = positions_by_name(before, names)
  _ = positions_by_name(after, names)
  after.map(person => positions.get(person.name))
}

// Only those who have one of these names count.
fn positions_by_name(cast: [Character], names: Set<Text>) -> Map<Text, Size> {
  claim if fails ChangeError(e) {
    e is :repeated_name(name) and names.has(name) and is_repeated(cast, name)
  }

  claim if succeeds {
    (every name, i in result { i < cast.size and cast[i].name == name })
      and every i, person in cast {
        if names.has(person.name) { result.get(person.name) == i }
      }
  }

  var positions = Map<Text, Size>()
  for i, person in cast {
    invariant every name, earlier in positions { earlier < i and cast[earlier].name == name }

    if not names.has(person.name) { continue }
    if positions.has(person.name) { fail ChangeError.repeated_name(person.name) }
    positions[person.name] = i
  }

  positions
}

// Whether nobody in the new cast has a name that's repeated in either cast.
pub spec fn has_no_namesakes(before: [Character], after: [Character]) -> Bool {
  every person in after {
    not is_repeated(before, person.name) and not is_repeated(after, person.name)
  }
}

// Whether someone in the new cast has this name, and two in either cast do.
pub spec fn is_ambiguous(before: [Character], after: [Character], name: Str) -> Bool {
  (any person in after { person.name == name })
    and (is_repeated(before, name) or is_repeated(after, name))
}

spec fn is_repeated(cast: [Character], name: Str) -> Bool {
  any j, later in cast {
    later.name == name and any i in 0..j { cast[i].name == name }
  }
}

pub spec fn position_of(cast: [Character], name: Str) -> Int? {
  cast.find_where(person => person.name == name)
}

// Returns what an activity that was planned for one character is called for the other.
internal fn renumbered(activity: Activity, before: Character, after: Character) -> Activity {
  claim is_renumbered(activity, before, after, result)

  match activity {
    :outing(need) => if partner(before.needs, need, after.needs) is some(i) {
      :outing(i)
    } else {
      :finishing
    }
    :commitment(index) => if partner(before.commitments, index, after.commitments) is some(i) {
      :commitment(i)
    } else {
      :finishing
    }
    :at_home | :waiting | :staying_on | :finishing => activity
  }
}

// Returns the position in `others` of an item that's exactly like this one. Identical items pair
// off in order.
internal fn partner<T: Equal>(items: [T], index: Size, others: [T]) -> Size? {
  require index < items.size
  claim if result is some(i) {
    are_partners(items, index, others, i)
  } else {
    has_no_partner(items, index, others)
  }

  var paired = items[..index].count(item => item == items[index])
  for i, other in others {
    invariant paired >= 0
      and paired + others[..i].count_of(items[index]) == items[..index].count_of(items[index])

    if other != items[index] { continue }
    if paired == 0 { return i }
    paired -= 1
  }

  none
}

spec fn are_partners<T: Exact + Equal>(items: [T], index: Size, others: [T], other: Size) -> Bool {
  index < items.size
    and other < others.size
    and others[other] == items[index]
    and others[..other].count_of(items[index]) == items[..index].count_of(items[index])
}

spec fn has_no_partner<T: Exact + Equal>(items: [T], index: Size, others: [T]) -> Bool {
  index < items.size and others.count_of(items[index]) <= items[..index].count_of(items[index])
}

// Whether a need or commitment has its partner's number, and is `:finishing` only if there's none.
spec fn is_renumbered(
  planned: Activity,
  before: Character,
  after: Character,
  given: Activity,
) -> Bool {
  match (planned, given) {
    (:outing(i), :outing(j)) => are_partners(before.needs, i, after.needs, j)
    (:outing(i), :finishing) => has_no_partner(before.needs, i, after.needs)
    (:commitment(i), :commitment(j)) => are_partners(before.commitments, i, after.commitments, j)
    (:commitment(i), :finishing) => has_no_partner(before.commitments, i, after.commitments)
    else => given == planned
  }
}

// Whether a plan's entries differ from the ones that were planned in just that way.
internal spec fn are_carried_over(
  planned: Diary,
  before: Character,
  after: Character,
  given: Diary,
) -> Bool {
  given.entries.size == planned.entries.size and every i, earlier in planned.entries {
    later = given.entries[i]
    later.start == earlier.start and later.end == earlier.end and match (earlier.kind, later.kind) {
      (:stay(here, was), :stay(there, activity)) =>
        there == here and is_renumbered(was, before, after, activity)
      else => later.kind == earlier.kind
    }
  }
}
