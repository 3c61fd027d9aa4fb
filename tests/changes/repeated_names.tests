// Changes to a run in which two characters have one name.

import random
import routines { ChangeError, Character }
import ../helpers { home, named, run_of }
import ./scenes { cy, far_pub_town, pub_town, the_pub }

fn cast_of(names: [Str]) -> List<Character> { names.map(name => Character { ..cy, name }) }

test "a cast with a repeated name can be carried on, but not changed while it has that name" {
  var run = run_of(pub_town(), [cy, cy]), rng = random.new(2)
  expect run.carry_on(1, edit rng, characters: [cy]) fails ChangeError.repeated_name("Cy")
  expect run.carry_on(1, edit rng, town: pub_town([the_pub([])])) fails ChangeError.repeated_name(
    "Cy"
  )
  expect run.carry_on(1, edit rng).diaries.size == 2
  expect run.carry_on(1, edit rng, pub_town(), [cy, cy]).diaries.size == 2
}

test "a change is accepted if it leaves a repeated name out" {
  var run = run_of(pub_town(), cast_of(["Lu", "Bo", "Lu"])), rng = random.new(2)
  var unchanged = copy run, same = copy rng
  bo_diary = unchanged.carry_on(1, edit rng).diaries[1]

  names: List<Str> = each([], ["Bo"], ["Bo", "Lu A", "Lu B"])
  diaries = run.carry_on(1, edit rng, characters: cast_of(names)).diaries
  expect diaries.size == names.size and diaries.first_items(1).all(diary => diary == bo_diary)

  // The others are newcomers, who begin at home and each take a number.
  for i in 1..diaries.size {
    expect diaries[i].entries[0].kind == :stay(home, :at_home)
    _ = same.next()
  }

  expect rng.next() == same.next()
}

test "it's refused if anyone who would carry on has that name" {
  var run = run_of(pub_town(), cast_of(["Bo", "Lu", "Lu"])), rng = random.new(2)
  cast = cast_of(each(["Bo", "Lu"], ["Lu", "Lu"]))
  expect run.carry_on(1, edit rng, characters: cast) fails ChangeError.repeated_name("Lu")
  expect run.carry_on(1, edit rng, town: far_pub_town()) fails ChangeError.repeated_name("Lu")
}

expect "{ChangeError.repeated_name("Cy")}" == "two characters are named Cy"
