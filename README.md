# routines
This Stet package grows daily itineraries for made-up people, so that the inhabitants of a transit demo or a town game seem to have habits. You supply places with opening hours, travel times, characters with needs and fixed commitments, and a random generator. As its needs build up, each character revisits a favorite place or tries a new one, and it explores less as it gets to know the town.

The main job is one call. `routines.grow(town, characters, days, edit rng)` returns a diary of stays and trips for each character, and totals of how busy each place was. A game can use a `Run` instead, to go on from day to day in a town that changes.

For any town, characters and seed, Stet proves that the diaries from `grow` have no gaps or jumps, that every commitment is kept, that each outing fits the opening hours and leaves time for the next commitment, and that the totals match the diaries. Which place a character picks, and that a seed always gives the same diaries, are only tested. The package also has [limits](#limits) that you should read before you build on it.

## A first example
Make a program, and add this package to it.

```sh
stet new my_town tool empty
cd my_town
stet add PATH_TO_THIS_FOLDER town/routines
```

Put this in src/main.stet. It grows two weeks for Ada, and prints her first Tuesday and each place's totals.

```stet
import random
import town/routines { Character, Commitment, Hours, Need, Place, Road, Town, at, clock_text }

fn main() {
  places = [
    Place { name: "Cottage" },
    Place { name: "Mill" },
    Place { name: "Bakery", purposes: ["food"], open: [Hours.daily(at(7), at(14))] },
    Place { name: "Inn", purposes: ["food", "company"], open: [Hours.daily(at(12), at(23))] },
  ]

  roads = [
    Road { from: "Cottage", to: "Bakery", minutes: 5 },
    Road { from: "Bakery", to: "Mill", minutes: 10 },
    Road { from: "Mill", to: "Inn", minutes: 5 },
  ]

  ada = Character {
    name: "Ada",
    home: "Cottage",
    needs: [
      Need { purpose: "food", interval: 5 * 60, duration: 30 },
      Need { purpose: "company", interval: 24 * 60, duration: 90 },
    ],
    commitments: [
      Commitment { place: "Cottage", hours: Hours.daily(at(23), at(7)) },
      Commitment { place: "Mill", hours: Hours.weekdays(at(9), at(16, 30)) },
    ],
  }

  town = Town.with_roads(places, roads)
  var rng = random.new(7)
  grown = routines.grow(town, [ada], 14, edit rng)

  for entry in grown.diaries[0].day(1) {
    what = match entry.kind {
      :stay(place, _) => "at {town.places[place].name}"
      :trip(_, to) => "going to {town.places[to].name}"
    }

    Console.print("{clock_text(entry.start)} {what}")
  }

  for place, total in grown.occupancy {
    Console.print("{town.places[place].name}: {total.visits} visits, {total.minutes} minutes")
  }
}
```

`stet run` then prints this.

```text
00:00 at Cottage
07:00 going to Bakery
07:05 at Bakery
07:35 going to Cottage
07:40 at Cottage
08:45 going to Mill
09:00 at Mill
16:30 going to Inn
16:35 at Inn
17:05 at Inn
18:35 going to Cottage
18:55 at Cottage
23:00 at Cottage
Cottage: 36 visits, 12370 minutes
Mill: 10 visits, 4500 minutes
Bakery: 14 visits, 420 minutes
Inn: 21 visits, 1890 minutes
```

Ada has two stays in a row at the Inn, one for food and one for company. For a larger town, with a chart of one resident's first and twelfth weeks, run `stet run demo/main.stet` in this folder.

## Limits
- A run can't be saved. To load a game, replay its days and changes from the seed. A new release of Stet may change what a seed gives.
- A slow pace can leave a need unmet for good, and nothing is refused. Someone may always be too late to finish lunch before the cafe closes.
- A commitment on one date doesn't override a weekly one. They clash, and the whole call is refused.
- Long lists of commitments by date make it slow to carry on a day at a time. Four years of 200 people took 26 seconds, against 2 with weekly hours.
- A commitment's `meets` doesn't look ahead, so someone may eat just before dinner. A purpose in it that the character has no need for is ignored, even if it's misspelled.
- A change can drop a whole shift without a word, if the shift begins before the end of a commitment that's being finished.

## What goes in
Lengths of time are in minutes. A moment is the minutes since the midnight that begins day 0, which is a Monday.

| Name | What it is |
|-|-|
| `Hours` | `daily`, `weekdays`, `weekends`, `weekly([:friday], …)` or `once(day, …)`, each with two times. Hours that end at or before their start run past midnight, so `at(0)` to `at(0)` is all day. |
| `Place` | A name, the purposes that it serves, and a list of hours. It's always open if you leave `open` out, and never if the list is empty. For a season, list its dates with `once`. They may be in any order, overlap, or be mixed with weekly hours. |
| `Town.with_roads(places, roads)` | Trips take the quickest route. A road goes both ways unless `is_one_way` is set. |
| `Town.new(places, (from, to) => minutes)` | Trips take what you say, as from a timetable or a map. |
| `Need` | It falls due about `interval` minutes after it was last met, and a stay of `duration` minutes meets it. |
| `Commitment` | A place and hours. Sleep is one too: without it, a character goes out at night. `meets: ["food"]` makes it count as a meal. |
| `Character` | A name, a home, needs, commitments, a `curiosity`, which is 2 by default, a `patience` of 0 to 1,440 minutes, which is 30 by default, and a `pace` of 10 to 1,000 percent, which is 100 by default. |

Each of a character's trips takes its `pace` as a percentage of the town's time, rounded up to a whole minute, so **a higher pace is slower.** A 15-minute trip takes 30 at a pace of 200, and 8 at a pace of 50. A route along several roads is rounded once, as a whole. Whether there's time for a trip always goes by the character's own minutes. Nothing but trips is scaled, and `town.minutes_between` gives the town's own time.

Making a town fails with a `TownError` for a repeated name, a road to an unknown place, a place that can't be reached, or a trip of less than a minute or of 2^32 or more. `grow` fails with a `CharacterError` for an unknown place, a need that no place serves, or commitments that overlap or leave no time for the trip between them at that character's pace. A need whose places are never open long enough is accepted, and never met. A number that's out of range, such as `at(25)`, a duration of 0, a pace of 9 or a place's position from another town, is a panic if the compiler doesn't refuse it first.

## What comes out
`diaries` is in the order of your characters, and `occupancy` in the order of your places. An entry gives a place by its position in that list, which `town.find(name)` looks up.

| Name | What it is |
|-|-|
| `diary.entries` | Each has a `start`, an `end` that it doesn't include, and a `kind`, which is `:stay(place, activity)` or `:trip(from, to)`. The first and last are trimmed to the diary's `start()` and `end()`. |
| An activity | `:at_home`, `:outing(need)`, `:commitment(index)`, `:waiting` at the next commitment's place, `:staying_on` anywhere else until it's time to leave for an outing, or `:finishing` an outing or commitment that a change has removed or altered. The numbers are positions in the character's lists, in the cast that the diary came with. |
| `diary.at(minute)` | The entry that a minute belongs to. |
| `diary.day(n)` | One day's entries, trimmed at both midnights. |
| `Occupancy` | The `minutes` that people spent there, those `minutes_by_hour` of the day, the number of `visits`, and the `peak` number there at once. Every kind of stay counts. |

## Carrying a run on
`Run.start` takes what `grow` does, and also returns a run. Each `carry_on` then returns the diaries and occupancy of just the new days. This program runs in the same way as the first.

```stet
import random
import town/routines { Character, Hours, Need, Place, Routines, Run, Town, at }

fn print_visits(title: Str, town: Town, grown: Routines) {
  Console.print(title)
  for place, total in grown.occupancy {
    Console.print("  {town.places[place].name}: {total.visits.with_noun("visit", "visits")}")
  }
}

fn main() {
  cottage = Place { name: "Cottage" }
  inn = Place { name: "Inn", purposes: ["food"], open: [Hours.daily(at(12), at(23))] }
  town = Town.new([cottage, inn], (_, _) => 10)
  food = Need { purpose: "food", interval: 5 * 60, duration: 30 }
  ada = Character { name: "Ada", home: "Cottage", needs: [food] }

  var rng = random.new(7)
  var (run, first_day) = Run.start(town, [ada], 1, edit rng)
  print_visits("Day 0", run.town, first_day)

  second_day = run.carry_on(1, edit rng)
  print_visits("Day 1", run.town, second_day)

  // A cafe opens, and Bo moves in.
  cafe = Place { name: "Cafe", purposes: ["food"], open: [Hours.daily(at(7), at(14))] }
  bigger = Town.new([cottage, inn, cafe], (_, _) => 10)
  bo = Character { ..ada, name: "Bo" }
  next_week = run.carry_on(7, edit rng, town: bigger, characters: [ada, bo])
  print_visits("Days 2 to 8", run.town, next_week)
}
```

It prints this.

```text
Day 0
  Cottage: 4 visits
  Inn: 3 visits
Day 1
  Cottage: 4 visits
  Inn: 3 visits
Days 2 to 8
  Cottage: 46 visits
  Inn: 24 visits
  Cafe: 20 visits
```

Minutes and days are still numbered from day 0, also in `diary.at` and `diary.day`. An entry that passes the midnight between two calls is trimmed on both sides, so a diary may begin with a trip, and a stay that's under way is a visit on both sides. However a run is cut up, its diaries are those of one unbroken run. `run.town`, `run.characters` and `run.days` say where it has got to.

### Changing the town or the cast
A new `town`, new `characters` or both come in at the midnight that begins the new days.
- The town has to have the old places' names in the same order, and any new places after them. Hours, purposes and travel times may all differ.
- Characters are matched by name, and diaries come in the new order. One who is left out is forgotten, which is also the way out for two who share a name. A newcomer begins as it would on day 0, and takes one number from `rng`.
- Past visits still count, even to places that have closed. A need that's exactly as before goes on building up, wherever it's listed, and identical needs pair off in order. Any other need starts partly built up.
- Everyone first finishes what it had already decided on, as planned in the old town and at its old pace. That may be a commitment or outing that it's at, a trip and the stay that it leads to, or an outing that it's waiting to leave for. Other time at home or waiting is reconsidered at the midnight, or after the short rest that follows a trip. A new pace applies to the trips that it decides on from then.
- The entries that it finishes give the position, in the new lists, of the need or commitment that's exactly as before, and identical ones pair off in order. **If there's none, the stay is `:finishing`,** which has no number.
- Someone who then can't reach its next commitment on time, but could have in the old town at its old pace, leaves as soon as it has finished, and that one trip takes the old time. If it's early, it waits there, or is at home. A later change leaves that trip alone. "Old" means just before this change, and a new place has no old time.
- A continuing character passes over any occurrence of a commitment that began before the midnight, or that begins before the end of a commitment that it's finishing. It has to keep all the others.

`carry_on` fails with a `CharacterError` as `grow` does, except that what's past or passed over can't clash. A change fails with a `ChangeError` for a `:moved_place`, a `:repeated_name` if the cast that would carry on has a name that's repeated in either cast, or someone who would be `:too_late` for a commitment at both the new time and the old. A refusal leaves the run and `rng` as they were.

## How a character decides
1. It leaves for its next commitment at the last minute, if it isn't there already or waiting to leave for an outing.
2. Otherwise it chooses an outing, if it could leave now for any need that it's ready to act on. The place has to be open for the whole stay, and leave time to reach the next commitment. It takes the most pressing of those needs that it can leave for now, or whose stay could begin no more than its `patience` after the soonest stay that it could leave for. **A longer gap can still crowd a need out,** even every day: with a patience of 30, someone may always swim through lunch if the pool opens 31 minutes before the cafe.
3. If it has to wait for that need, the places that will do are those whose stay could begin by that limit. If it doesn't, somewhere that isn't open yet will do too, if the stay could begin no more than its `patience` after the soonest one that it can leave for now for that need. So places that open at about the same time compete, however near they are. After an outing, it can only stay on while that place is open.
4. If both new and known places will do, it explores with a chance of `curiosity / (curiosity + places known)`. A new place is likelier if it's near, in the character's own minutes, and a known one in proportion to past visits.
5. If it's away from home with no outing to leave for, but could leave within its `patience` for a need that it's ready to act on, it stays where it is. It chooses at the first minute that any outing fits. After an outing, this too needs the place to stay open.
6. With nothing to do, it goes home. If there's no time for that, it goes and waits at its next commitment. Either way it has a short rest before it decides again, which is 20 minutes at home, unless a commitment there begins sooner, or a minute of waiting.

NOTES.md has the finer rules, such as when a character is ready to act on a need.

## Speed
Time grows with the number of outings times the places that could serve each. A year of 1,000 characters took 3 seconds with 100 places and 26 with 1,000, in 420 MB. A town takes 4 bytes for each pair of places. Carried on a day at a time, such a year with 100 places took 7 ms for day 28 and for day 364, in 10 MB (bench/year.stet). A cast with all 991 paces took about a tenth more time for each entry than one with a pace of 100, and about the same memory (bench/paces.stet). Opening hours given by date take about as long as weekly ones, however many dates there are (bench/dates.stet). But a town that you pass to `carry_on` is compared date by date, so leave it out when it hasn't changed.

## What's proved
These hold for any town, characters and random numbers, in every call that doesn't panic. `stet prove --list-claims` prints the exact statements.

- **Diaries.** Every minute belongs to exactly one stay or trip. A trip starts where the last stay ended, and takes the town's time at the character's pace, unless the diary ends first. Every minute of a commitment is spent at its place. An outing is to a place that serves the need and is open throughout, and it leaves time to reach the next commitment.
- **Carrying on.** Each diary picks up where the last one ended. A character finishes what it had decided on, and what it plans after that keeps the rules above. The exceptions are those of a change: one trip at the old time, and the commitments that are passed over. Every number in a diary is a position in that call's cast, and a refusal leaves the run and the generator as they were.
- **Choices.** A character doesn't go out again for a need in under half of its interval. It doesn't choose to pass the time when a need has surely fallen due and an outing for it fits, apart from its first minute, a short rest and what it has to finish at a change. Once it has chosen an outing, it puts off leaving only if the stay begins within its patience of one that it could have left for at once. When both new and known places will do, knowing more places never makes exploring easier. These are proved of each choice as it's made, and not of the finished diary.
- **Occupancy.** Each place's totals are the ones in the diaries.
- **Towns.** A trip's time is the one that your function gives, if that has no effects, or else that of the quickest route by road, which relies on the claims of Stet's `graph` package. A place is open in just the minutes that its hours cover.
- **Ending.** `grow`, `Run.start` and `carry_on` never loop forever, and the first two refuse only a cast in which someone's plans are impossible.

## What's only tested
In hundreds of made-up worlds, many of which keep changing, the tests compare every minute of every diary with a slow, plain model of a character. They also check these things, which aren't proved.

- The same inputs and seed give the same diaries, however the run is cut up or the opening hours are written. Adding days, or characters at the end of the list, doesn't change what had happened, and one character's pace changes nobody else's diary.
- Nearness, past visits and curiosity give the odds that they should, and needs are ranked rightly by how pressing they are.
- Needs go on building up from one call to the next. A change takes effect at its midnight, and someone who needs the trip at the old time makes it.
- The right calls are refused, beyond what's proved above, and a failure names the right character and problem.
- Carrying on gets neither slower nor larger over a year, and many paces or opening hours by date cost little extra.
- The first example's diary hasn't changed with a new release of Stet, and both examples print what's shown here.

## Working on the package
Check a change with `stet prove --thorough`, and then `stet test --thorough --scripts`.

| Where | What it has |
|-|-|
| routines.stet | All that the package offers. |
| src/ | The code, with its claims and each module's own tests. rules.stet and choices.stet say what diaries and choices promise, and src/proofs/ has the lemmas. |
| tests/ | Tests in Stet of the whole package, along with routines.tests. They share helpers.tests, and model.tests is the plain model. |
| test/ | Scripts, which only run with `--scripts`. They build real programs, to measure time and memory and to run this page's examples. |
| bench/ | The programs that those scripts measure. |
| proofs/ | Proofs that took a long search, which `stet prove` saves. |
