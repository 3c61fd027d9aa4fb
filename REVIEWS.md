# Reviews

## 2027-01-09, after pace was added (4b43499)
One bug, which is one of speed. No wrong diary or total was found.

### Bug: opening hours given by date make a year take minutes
`Hours` has no exceptions or ranges of dates, so a place with a season or a holiday has to list each day that it's open with `Hours.once`.

**Input.** Take the town and the 1,000 commuters of bench/year.stet. Give each of its 100 places the same hours by date, as `List.filled_by(367, day => Hours.once(day, from, until))` in place of `[Hours.daily(from, until)]`. Grow 365 days.

**Right answer.** The same diaries, in seconds. The places are open in just the same minutes, and README.md says that time grows with the outings times the places that could serve each, and that such a year takes 3 seconds.

**What it did.** It gave as many entries (5,416,003), with the same sum of start times, in **111 s against 2.7 s**. Carried on a day at a time, it took 110 s, or over 300 ms a day against 7 ms. With a date for each day of the run, twice the days take four times as long: 100 commuters took 2.9 s for 182 days, 10.8 s for 365 and 42.6 s for 730.

### For the owner to decide
README.md or NOTES.md allows each of these, and each could hurt a user. All were run. The Cafe and the luncher are those of the pace ticket, and trips take 15 minutes unless given.

1. **A run with two characters of one name can get stuck for good.** Start with two lunchers named Lu, one of whom also has to be at the Mill from 11:00 to 13:00 on day 30. The run is accepted, and carried on a day at a time until day 23 is refused for the clash. Every new cast is then refused with "two characters are named Lu", even one with a single Lu or with nobody. Should a change be able to drop namesakes?
2. **Old numbers after a change can crash a caller.** Someone sleeps from 23:00 to 07:00, and a new cast gives her no commitments. Day 1 begins with `:commitment(0)`, which isn't in `run.characters[0].commitments`, and nothing marks the entry as old. With a reordered list, it would name the wrong commitment. Should it be marked?
3. **A change can drop a whole shift without a word.** The same sleeper is given sleep from 21:00 to 05:00, and the Mill from 06:00 to 14:00. The change is accepted. On day 1 she sleeps until 07:00, and then stays at home through the shift. Should that be refused or reported, or should she go late?
4. **Someone at home can be "too late" for a commitment at home.** She leaves the Mill at 23:40 and is home at 23:55. A new cast has her sleep there from 00:00, and the whole call is refused, because her 20 minutes of rest aren't over.
5. **Patience doesn't limit a wait, and a slow pace stretches it.** Two cafes open at 22:00, 2 and 60 minutes from the Mill, which is 2 from Home. Someone with a pace of 500 and a patience of 0 ends work, hungry, at 17:00. She waits at the Mill until 21:50, and then eats at the near one. If the far one serves no food, she goes home for those hours.
6. **A slow pace can silently stop a need from ever being met.** At a pace of 601, the luncher can't finish lunch before the Cafe closes. She's accepted, and doesn't eat in 365 days. README.md only warns of places that are never open long enough.

### What else was tried
All of it was through a separate project that added the package with `stet add`. README.md's two examples run as written.
- **A known answer for pace.** In 124,021 made-up runs with four changes each, a character at any pace had the same diaries and refusals as one at 100 in a town whose times were scaled beforehand. These had times close to midnight, trips of up to 83 days, and outings of over a day.
- **Cuts, and other people's paces.** In 117,236 runs carried on a day at a time, with someone else's pace changed and the cast shuffled at each midnight, a character kept the diary that `grow` gave it. Seven of those were refused. Each had a real clash beyond the week that `grow` reads, in a town with trips of over a week. The change brought the refusal up to 11 days forward, and made it `:too_late` in place of `:clash`. That isn't counted as a bug.
- **Edges.** Paces of 9, 10, 1,000 and 1,001, an empty town and cast, empty and odd names, a road to itself, one-way dead ends, a route of over 2^32 minutes, and minutes and days outside a diary.
- **Speed.** With 1,000 places, an entry took 1.15 times as long with all 991 paces as with one. A year of shifts given by date took 4.1 s against 2.7 s. Carrying one person on in 5,000 places took under 1 ms a day, or 14 ms if the town was passed again.
- **What's called proved.** One sentence said too much: that no time at home or waiting is planned past a diary's end. In a scratch copy, `Traveler.live` was made to hand `next_step` an end 600 minutes too late. All 234 claims were still proved, and nine tests failed.
