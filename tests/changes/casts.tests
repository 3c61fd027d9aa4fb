// Who carries on in a new cast, and who begins afresh.

import random
import routines { Character, Commitment, Diary, Entry, Hours, at }
import ../helpers { cafe_town, food, home, mill, outline, run_of, village }
import ./scenes { bo }

// A hundred of one kind, who are named by a letter and a number.
fn hundred(letter: Str, kind: Character) -> List<Character> {
  List.filled_by(100, i => Character { ..kind, name: "{letter}{i}" })
}

fn goes_to(diary: Diary, place: Int) -> Bool {
  diary.entries.any(entry => entry.kind is :stay(there, :outing(_)) and there == place)
}

test "regulars keep to the old cafe, whoever comes and goes, and newcomers try the new one" {
  diner = Character { name: "", home: "Home", needs: [food(600)], curiosity: 0 }
  regulars = hundred("R", diner)
  var run = run_of(cafe_town([("Old Cafe", 20)]), regulars, days: 7), rng = random.new(2)
  town = cafe_town([("Old Cafe", 20), ("New Cafe", 5)])
  var same_cast = copy run
  theirs = same_cast.carry_on(7, edit rng, town).diaries

  diaries = run.carry_on(7, edit rng, town, hundred("N", diner) + regulars[1..].reversed()).diaries
  expect diaries[100..] == theirs[1..].reversed()
  expect diaries[100..].all(diary => goes_to(diary, 1) and not goes_to(diary, 2))
  expect diaries[..100].count(diary => goes_to(diary, 2)) > 50
}

test "a need goes on building up only if it's exactly as before" {
  feast = Commitment { place: "Home", hours: Hours.once(0, at(0), at(23)), meets: ["food"] }
  diner = Character { name: "", home: "Home", needs: [food(2400)], commitments: [feast] }
  var run = run_of(cafe_town([("Cafe", 5)]), hundred("D", diner)), rng = random.new(2)
  var twin = copy run

  curious = run.carry_on(1, edit rng, characters: hundred("D", Character { ..diner, curiosity: 9 }))
  expect curious.diaries.count(diary => goes_to(diary, 1)) == 0

  slower =
    twin.carry_on(1, edit rng, characters: hundred("D", Character { ..diner, needs: [food(2401)] }))
  expect slower.diaries.count(diary => goes_to(diary, 1)) > 25
}

test "a newcomer is in a commitment that's under way, and so is someone who has come back" {
  night_worker = bo(Hours.daily(at(22), at(6)))
  var run = run_of(village(minutes: 20), [bo(Hours.daily(at(9), at(17)))]), rng = random.new(2)
  expect run.carry_on(1, edit rng, characters: []).diaries.is_empty()
  expect run.carry_on(1, edit rng, characters: [night_worker]).diaries[0].entries[0]
    == Entry { start: 2 * 1440, end: 2 * 1440 + at(6), kind: :stay(mill, :commitment(0)) }
}

test "a newcomer lives as it would from day 0, by one of the caller's numbers" {
  town = cafe_town([("Near", 5), ("Far", 20)])
  people = hundred("N", Character { name: "", home: "Home", needs: [food(600)] })[..3]
  var rng = random.new(2), same = random.new(2)
  var run = run_of(town, people[..1], days: 7)
  late = run.carry_on(3, edit rng, characters: [people[1], people[0], people[2]]).diaries
  early = routines.grow(town, people[1..], 3, edit same).diaries
  expect [late[0], late[2]].map(diary => outline(diary, day: 1))
    == early.map(diary => outline(diary, day: 1).map(((start, kind)) => (start + 7 * 1440, kind)))
  expect rng.next() == same.next()
}
