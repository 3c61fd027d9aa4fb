# routines
Grows daily itineraries for made-up people, for transit demos and town games. You supply places, travel times, characters and a random generator. As its needs build up, each character revisits a favorite or tries somewhere new, and explores less as it gets to know the town. You get an unbroken diary for each character, and occupancy totals for each place. A game can carry them on from day to day, in a town that changes.

Add it to a Stet project with `stet add PATH_TO_THIS_FOLDER town/routines`.

```stet
import random
import town/routines { Character, Commitment, Hours, Need, Place, Road, Town, at, clock_text }

fn main() {
  places = [
    Place { name: "Cottage" },
    Place { name: "Mill" },
    Place { name: "Bakery", purposes: ["food"], open: [Hours.daily(at(7), at(14))] },
    Place { name: "Inn", purposes: ["food", "company"], open: [Hours.daily(at(12), at(23))] },
  ]

  roads = [
    Road { from: "Cottage", to: "Bakery", minutes: 5 },
    Road { from: "Bakery", to: "Mill", minutes: 10 },
    Road { from: "Mill", to: "Inn", minutes: 5 },
  ]

  ada = Character {
    name: "Ada",
    home: "Cottage",
    needs: [
      Need { purpose: "food", interval: 5 * 60, duration: 30 },
      Need { purpose: "company", interval: 24 * 60, duration: 90 },
    ],
    commitments: [
      Commitment { place: "Cottage", hours: Hours.daily(at(23), at(7)) },
      Commitment { place: "Mill", hours: Hours.weekdays(at(9), at(16, 30)) },
    ],
  }

  town = Town.with_roads(places, roads)
  var rng = random.new(7)
  grown = routines.grow(town, [ada], 14, edit rng)

  for entry in grown.diaries[0].day(1) {
    what = match entry.kind {
      :stay(place, _) => "at {town.places[place].name}"
      :trip(_, to) => "going to {town.places[to].name}"
    }

    Console.print("{clock_text(entry.start)} {what}")
  }

  for place, total in grown.occupancy {
    Console.print("{town.places[place].name}: {total.visits} visits, {total.minutes} minutes")
  }
}
```

demo/main.stet is a larger town, with a chart of one resident's first and twelfth weeks.

## What goes in
Lengths of time are in minutes. A moment is the minutes since the midnight that begins day 0, which is a Monday.

| Name | What it is |
|-|-|
| `Hours` | `daily`, `weekdays`, `weekends`, `weekly([:friday], …)` or `once(day, …)`, each with two times. Hours that end at or before their start run past midnight, so `at(0)` to `at(0)` is all day. |
| `Place` | A name, the purposes that it serves, and a list of hours. It's always open if you leave `open` out, and never if the list is empty. For a season, list its dates with `once`. They may be in any order, overlap, or be mixed with weekly hours. |
| `Town.with_roads(places, roads)` | Trips take the quickest route. A road goes both ways unless `is_one_way` is set. |
| `Town.new(places, (from, to) => minutes)` | Trips take what you say, as from a timetable or a map. |
| `Need` | It falls due about `interval` minutes after it was last met, and a stay of `duration` minutes meets it. |
| `Commitment` | A place and hours. Sleep is one too: without it, a character goes out at night. `meets: ["food"]` makes it count as a meal. |
| `Character` | A name, a home, needs, commitments, a `curiosity`, which is 2 by default, a `patience` of 0 to 1,440 minutes, which is 30 by default, and a `pace` of 10 to 1,000 percent, which is 100 by default. |

Each of a character's trips takes its `pace` as a percentage of the town's time, rounded up to a whole minute, so **a higher pace is slower.** A 15-minute trip takes 30 at a pace of 200, and 8 at a pace of 50. A route along several roads is rounded once, as a whole. Only trips are scaled: needs, outings, patience and the 20 minutes at home keep their lengths, and `town.minutes_between` still gives the town's own time.

Making a town fails with a `TownError` for a repeated name, a road to an unknown place, a place that can't be reached, or a trip of less than a minute or of 2^32 or more. `grow` fails with a `CharacterError` for an unknown place, a need that no place serves, or commitments that overlap or leave no time for the trip between them at that character's pace. A need whose places are never open long enough is accepted, and never met.

## What comes out
`diaries` is in the order of your characters, and `occupancy` in the order of your places. An entry gives a place by its position in that list, which `town.find(name)` looks up.

| Name | What it is |
|-|-|
| `diary.entries` | Each has a `start`, an `end` that it doesn't include, and a `kind`, which is `:stay(place, activity)` or `:trip(from, to)`. The first and last are trimmed to the diary's `start()` and `end()`. |
| An activity | `:at_home`, `:outing(need)`, `:commitment(index)`, `:waiting` at the next commitment's place, `:staying_on` anywhere else until it's time to leave for an outing, or `:finishing` an outing or commitment that a change has removed or altered. The numbers are positions in the character's lists, in the cast that the diary came with. |
| `diary.at(minute)` | The entry that a minute belongs to. |
| `diary.day(n)` | One day's entries, trimmed at both midnights. |
| `Occupancy` | The `minutes` that people spent there, those `minutes_by_hour` of the day, the number of `visits`, and the `peak` number there at once. Every kind of stay counts. |

## Carrying a run on
`Run.start` takes what `grow` does, and also returns a run. Each `carry_on` then returns the diaries and occupancy of just the new days.

```stet
var (run, first_day) = routines.Run.start(town, [ada], 1, edit rng)
second_day = run.carry_on(1, edit rng)

bo = Character { ..ada, name: "Bo" }
cafe = Place { name: "Cafe", purposes: ["food"] }
lane = Road { from: "Mill", to: "Cafe", minutes: 3 }
bigger = Town.with_roads(town.places + [cafe], roads[..] + [lane])
next_week = run.carry_on(7, edit rng, town: bigger, characters: [bo, ada])
```

Minutes and days are still numbered from day 0, also in `diary.at` and `diary.day`. An entry that passes the join is trimmed on both sides, so a diary may begin with a trip, and a stay that's under way is a visit on both sides. However a run is cut up, its diaries are those of one unbroken run. `run.town`, `run.characters` and `run.days` say where it has got to.

A new `town`, new `characters` or both come in at the midnight of the join.
- The town has to have the old places' names in the same order, and any new places after them. Hours, purposes and travel times may all differ.
- Characters are matched by name, and diaries come in the new order. One who is left out is forgotten, which is also the way out for two who share a name. A newcomer begins as it would on day 0, and takes one number from `rng`.
- A character may have a new pace, which applies to every trip that it hasn't yet set about.
- Past visits still count, even to places that have closed. A need that's exactly as before goes on building up, wherever it's listed, and identical needs pair off in order. Any other need starts partly built up.
- Everyone first finishes what it has set about, as planned in the old town and at the old pace: a commitment or outing that it's at, a trip and the stay that it leads to, or an outing that it's staying put for. Those entries give the position, in the new lists, of the need or commitment that's exactly as before, and identical ones pair off in order. **If there's none, the stay is `:finishing`,** which has no number. Other time at home or waiting is reconsidered at the midnight, or after the 20 minutes or one minute that follow a trip.
- Someone who then can't reach its next commitment on time, but could have in the old town at its old pace, leaves as soon as it has finished, and that one trip takes the old time. If it's early, it waits there, or is at home. It has set about that trip from the midnight of the change. "Old" means just before this change, and a new place has no old time.
- A continuing character passes over any occurrence of a commitment that began before the midnight, or that begins before the end of a commitment that it's finishing. All the others bind it.

`carry_on` fails with a `CharacterError` as `grow` does, except that what's past or passed over can't clash. A change fails with a `ChangeError` for a `:moved_place`, a `:repeated_name` if the cast that would carry on has a name that's repeated in either cast, or someone who would be `:too_late` for a commitment after finishing what it has set about, at both the new time and the old. A refusal leaves the run and `rng` as they were.

## How a character decides
1. It leaves for its next commitment at the last minute, if it isn't there already or waiting to leave for an outing.
2. Otherwise it chooses an outing, if it could leave now for any need that it's ready to act on. The place has to be open for the whole stay, and leave time to reach the next commitment. It takes the most pressing of those needs that it can leave for now, or whose stay could begin no more than its `patience` after the soonest stay that it could leave for. **A longer gap can still crowd a need out,** even every day: with a patience of 30, someone may always swim through lunch if the pool opens 31 minutes before the cafe.
3. If it has to wait for that need, the places that will do are those whose stay could begin by that limit. If it doesn't, somewhere that isn't open yet will do too, if the stay could begin no more than its `patience` after the soonest one that it can leave for now for that need. So places that open at about the same time compete, however near they are. After an outing, it can only stay on while that place is open.
4. If both new and known places will do, it explores with a chance of `curiosity / (curiosity + places known)`. A new place is likelier if it's near, in the character's own minutes, and a known one in proportion to past visits.
5. If it's away from home with no outing to leave for, but could leave within its `patience` for a need that it's ready to act on, it stays where it is. It chooses at the first minute that any outing fits. After an outing, this too needs the place to stay open.
6. With nothing to do, it goes home. If there's no time for that, it goes and waits at its next commitment.

Time grows with the number of outings times the places that could serve each. A year of 1,000 characters took 3 seconds with 100 places and 26 with 1,000, in 420 MB. A town takes 4 bytes for each pair of places. Carried on a day at a time, such a year with 100 places took 7 ms for day 28 and for day 364, in 10 MB (bench/year.stet). A cast with all 991 paces took about a tenth more time for each entry than one with a pace of 100, and about the same memory (bench/paces.stet). Opening hours given by date take about as long as weekly ones, however many dates there are (bench/dates.stet). But a town that you pass to `carry_on` is compared date by date, so leave it out when it hasn't changed.

## What's proved
These hold for any town, characters and random numbers, in every call that doesn't panic. Where they speak of time to get somewhere, that's at the character's pace.

**Diaries** (src/rules.stet and src/diary.stet). This is about a character's first diary, and the next part is about later ones.
- Every minute of a diary belongs to exactly one stay or trip. `diary.at` finds it, and `diary.day` gives that day's entries, trimmed and in order.
- Each trip starts where the last stay ended, and the next stay is where it leads. It takes the town's time at the character's pace, rounded up to a minute, unless the diary ends first. At a pace of 100 that's the town's own time, and a higher pace never makes it shorter.
- In every minute of a commitment, the character is at that commitment's place.
- An outing is to a place that serves the need, and lasts as long as the need asks, unless the diary ends first. The place is open throughout, and there's time afterward to reach the next commitment. Both hold past the diary's end too.
- A stay `:at_home` is at the character's home, one for a `:commitment` is within its hours, `:waiting` is at the next commitment's place, and `:staying_on` is neither there nor at home.
- Staying on leads straight to an outing, or to the trip to one, unless the diary ends first. If it follows an outing, the place is open throughout.
- `grow` never loops forever. It fails only if some character has an unknown place, a need that no place serves, or two commitments that really clash. It always fails for an unknown home or a need that no place serves.

**Carrying on** (src/run.stet and src/traveler.stet). These are proved of each call, given what the one before it left.
- Each diary covers just the new days, with no gap, and picks up where its character was. So nobody teleports or loses a minute at a join.
- A character first finishes the entries that it had planned past the join. Whatever it plans after those keeps the rules above on trips, outings and kinds of stay, for that call's town and character, even where it runs past the diary's end. The one exception is a first trip that takes the old town's time at the old pace, to an old place, where it would otherwise miss a minute of a commitment.
- A change leaves the places and minutes of those planned entries alone. Each gets the number of the need or commitment that's exactly as before, with identical ones paired in order, and is `:finishing` only if there's none. No other stay is `:finishing`.
- Every number in a diary is a position in that call's cast: of a need that lasts at least as long as the stay, or of a commitment whose hours cover it.
- In every minute of a commitment that binds it, a character is at that commitment's place. Only a change makes it pass one over, and only as "Carrying a run on" says.
- At a change, each character is matched by its name, and a newcomer's diary keeps the rules of a first one. A change is never accepted with a moved place, or with a character whose name is repeated in either cast. It's refused for no other repeated name.
- `carry_on` never loops forever, and if it refuses, the run and the generator are as they were. When it refuses is otherwise only tested.

**Choices** (src/choices.stet and src/habits.stet). These are proved of each choice as it's made, and not of the finished diary. That needs go on building up across a join or a change is only tested, and a need that a change alters counts as a new one.

Three terms are used here. A need is *overdue* five quarters of its interval after it was last met, or after the character first had it. For someone away from home, it's two thirds of that. A *short rest* is the 20 minutes after a trip home, or the minute after a trip to wait for a commitment. A character is *staying put* while it puts off leaving for an outing, as in steps 2, 3 and 5 of "How a character decides".
- While an outing fits for an overdue need, nobody sets off home or to wait, or idles there. The exceptions are a character's first minute, a short rest, staying put, and what it has set about at a change, including a trip at the old time.
- Nor does someone away from home choose to go home or wait, if it could leave for such an outing within its patience. After an outing, that holds only if the place stays open until then.
- A character stays put before it has chosen an outing only if it's away from home, and could leave within its patience for a need that it hasn't met for half an interval. It then chooses within its patience, and at once when an outing fits for an overdue need.
- If it stays put after choosing, the outing begins at most its patience after the soonest one for that need that it could have left for. If there was none, that's the soonest for any need that it was ready to act on.
- It never takes one need if a more pressing one is ready, and has a place that will do by steps 2 and 3. The measure of how pressing a need is has only been tested.
- Nobody waits for a commitment while there's time for 20 minutes at home, apart from a short rest or staying put.
- With the same exceptions, time at home or waiting is never planned past a cut-off. That the cut-off is the diary's end, so that a change takes effect at its midnight, is only tested.
- Nobody goes out again for a need in under three quarters of its interval, or in under half of it if already away from home.
- If both new and known places will do, a character explores just when its random roll is in the lowest `curiosity / (curiosity + places known)` of the range. So knowing more never makes exploring easier. That the rolls are evenly spread is only tested.
- In that rule, the places known are all that it has had outings to, before any change too. The places that will do include those that it would wait for in steps 2 and 3, for up to 24 hours.

**Occupancy** (src/occupancy.stet)
- A place's `minutes`, `minutes_by_hour`, `visits` and `peak` are the ones in the diaries, and `minutes_by_hour` adds up to `minutes`.

**Towns and hours** (src/town.stet, src/timetable.stet and src/hours.stet)
- A town has the places that you gave, in order, and `town.find` finds each by its name.
- With `Town.new`, the town's time for a trip is what your function says, and the town is refused just when a name repeats or a time is out of range. The proof covers a function that has no effects.
- With `Town.with_roads`, it's the time of the quickest route. The proof relies on the claims of Stet's `graph` package.
- A town finds a place open in just the minutes that its hours cover, however they're written.
- `daily`, `weekdays`, `weekends`, `weekly` and `once` fall on the days that they say, with day 0 a Monday.

## What's only tested
In 300 made-up worlds, every minute of every diary is compared with a plain model of a character (tests/model.tests). In 150, the rules are also checked directly (tests/rules.tests). Crowds of identical people show the odds (tests/crowds.tests), and what a minute of patience changes (tests/patience.tests and tests/rival_needs.tests). In 600 worlds that keep changing, every minute and every refusal is compared with the model (tests/changing_worlds.tests). About half of the characters in those worlds have a pace other than 100, and tests/pace.tests has cases that turn on a minute of it.
- That a run gives the same diaries however it's cut up, or given the same town and cast again, and that they're `grow`'s.
- That needs go on building up across a join or a change. The claims on choices take how they stood at the join as given. Pairing old needs with new is proved only of the function that does it.
- That someone who could be on time only at the old time does make that trip, and its short rest afterward.
- When carrying on is refused, what the failure names, and the number that a newcomer takes.
- That carrying on gets neither slower nor larger over a year (test/year.py), that many paces cost about what one does (test/paces.py), and that opening hours by date take at most twice as long as weekly ones (test/dates.py).
- That the same opening minutes give the same diaries, however they're written (tests/dated_hours.tests).
- Which new or known place is chosen: the pull of nearness and of past visits.
- How pressing a need is, which of two equally pressing ones comes first, and just when a need falls due between the limits above.
- That someone who is out stays put for a need that it's ready to act on, but that isn't yet overdue.
- Where a diary begins, and that someone with too little time to go home waits instead.
- That each character has random numbers of its own, and that its pace changes nobody else's diary.
- That the same inputs and seed give the same diaries, and that adding days, or characters at the end of the list, doesn't change what had happened. The compiler does check that `grow` reads nothing but its arguments.
- That a new release of Stet hasn't changed a seed's diaries. `random` doesn't promise that of the `between` and `weighted` that this package calls, so tests/example.tests holds the diary of the example above, entry by entry.
- That a commitment at an unknown place, or a clash, is refused even if it's after the diary's end, and that a failure names the right character and problem.
- Which towns `Town.with_roads` refuses, and the wording of failures.
- `at` and `clock_text`.

Indexes, sums and the ranges of numbers are checked at run time. So `at(25)`, a duration of 0, a pace of 9 or a place's position from another town is a panic, where the compiler doesn't refuse it first.
