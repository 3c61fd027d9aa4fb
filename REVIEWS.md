# Reviews

## 2027-01-09, after pace was added (4b43499)
One bug, which is one of speed. No wrong diary or total was found.

### Bug: opening hours given by date make a year take minutes
`Hours` has no exceptions or ranges of dates, so a place with a season or a holiday has to list each day that it's open with `Hours.once`.

**Input.** Take the town and the 1,000 commuters of bench/year.stet. Give each of its 100 places the same hours by date, as `List.filled_by(367, day => Hours.once(day, from, until))` in place of `[Hours.daily(from, until)]`. Grow 365 days.

**Right answer.** The same diaries, in seconds. The places are open in just the same minutes, and README.md says that time grows with the outings times the places that could serve each, and that such a year takes 3 seconds.

**What it did.** It gave as many entries (5,416,003), with the same sum of start times, in **111 s against 2.7 s**. Carried on a day at a time, it took 110 s, or over 300 ms a day against 7 ms. With a date for each day of the run, twice the days take four times as long: 100 commuters took 2.9 s for 182 days, 10.8 s for 365 and 42.6 s for 730.

### For the owner to decide
README.md or NOTES.md allows each of these, and each could hurt a user. All were run. The Cafe and the luncher are those of the pace ticket, and trips take 15 minutes unless given.

1. **A run with two characters of one name can get stuck for good.** Start with two lunchers named Lu, one of whom also has to be at the Mill from 11:00 to 13:00 on day 30. The run is accepted, and carried on a day at a time until day 23 is refused for the clash. Every new cast is then refused with "two characters are named Lu", even one with a single Lu or with nobody. Should a change be able to drop namesakes?
2. **Old numbers after a change can crash a caller.** Someone sleeps from 23:00 to 07:00, and a new cast gives her no commitments. Day 1 begins with `:commitment(0)`, which isn't in `run.characters[0].commitments`, and nothing marks the entry as old. With a reordered list, it would name the wrong commitment. Should it be marked?
3. **A change can drop a whole shift without a word.** The same sleeper is given sleep from 21:00 to 05:00, and the Mill from 06:00 to 14:00. The change is accepted. On day 1 she sleeps until 07:00, and then stays at home through the shift. Should that be refused or reported, or should she go late?
4. **Someone at home can be "too late" for a commitment at home.** She leaves the Mill at 23:40 and is home at 23:55. A new cast has her sleep there from 00:00, and the whole call is refused, because her 20 minutes of rest aren't over.
5. **Patience doesn't limit a wait, and a slow pace stretches it.** Two cafes open at 22:00, 2 and 60 minutes from the Mill, which is 2 from Home. Someone with a pace of 500 and a patience of 0 ends work, hungry, at 17:00. She waits at the Mill until 21:50, and then eats at the near one. If the far one serves no food, she goes home for those hours.
6. **A slow pace can silently stop a need from ever being met.** At a pace of 601, the luncher can't finish lunch before the Cafe closes. She's accepted, and doesn't eat in 365 days. README.md only warns of places that are never open long enough.

### What else was tried
All of it was through a separate project that added the package with `stet add`. README.md's two examples run as written.
- **A known answer for pace.** In 124,021 made-up runs with four changes each, a character at any pace had the same diaries and refusals as one at 100 in a town whose times were scaled beforehand. These had times close to midnight, trips of up to 83 days, and outings of over a day.
- **Cuts, and other people's paces.** In 117,236 runs carried on a day at a time, with someone else's pace changed and the cast shuffled at each midnight, a character kept the diary that `grow` gave it. Seven of those were refused. Each had a real clash beyond the week that `grow` reads, in a town with trips of over a week. The change brought the refusal up to 11 days forward, and made it `:too_late` in place of `:clash`. That isn't counted as a bug.
- **Edges.** Paces of 9, 10, 1,000 and 1,001, an empty town and cast, empty and odd names, a road to itself, one-way dead ends, a route of over 2^32 minutes, and minutes and days outside a diary.
- **Speed.** With 1,000 places, an entry took 1.15 times as long with all 991 paces as with one. A year of shifts given by date took 4.1 s against 2.7 s. Carrying one person on in 5,000 places took under 1 ms a day, or 14 ms if the town was passed again.
- **What's called proved.** One sentence said too much: that no time at home or waiting is planned past a diary's end. In a scratch copy, `Traveler.live` was made to hand `next_step` an end 600 minutes too late. All 234 claims were still proved, and nine tests failed.

## 2027-01-09, a second look (9f89735)
No new bug was found. The code is the same as above, so that bug and those six questions still stand.

### For the owner to decide
README.md or NOTES.md allows each of these, or doesn't speak of it, and each could hurt a user. All were run. Trips take 15 minutes unless given, and food is 30 minutes every 400.

7. **A lesser need can crowd out a pressing one for good.** The Cafe serves food from 12:00 to 14:00, and the Pool is open from 11:55 to 18:00. Lu sleeps from 23:00 to 07:00, and needs food and a 120-minute swim every 960. In 365 days she swims 365 times and **never eats**, since the swim fits five minutes sooner. A patience of 1,440 doesn't help. If the Pool opens at 12:00, she does both every day. Should she wait, within her patience, for the more pressing need? Step 3 of "How a character decides" can be read as saying that she does, and only NOTES.md says otherwise.
8. **A slower town can be refused at every midnight, though everyone could live in it.** Bo works at the Mill from 00:10 daily, and his trip goes from 5 minutes to 15. `grow` accepts the new town, but `carry_on` refused it as `:too_late` at 365 midnights of 365. Crowds meet this too. In a town like bench/year.stet's, with places closing from 20:00 to 02:00 and bedtime at 00:30, adding one minute to every trip was refused at 74 midnights of 100 for 100 people, and at all 100 for 1,000. With bedtime at 23:00 or 00:00 it never was. Trying again the next day is no way out, and leaving someone out for a day loses their favorites. Should a change be able to come in later for those people?
9. **A run can't be saved.** A game's own record that holds a `Run` can't be made `Bytes` or `Json`, and a `Diary` can't be made `Json`, though its entries can. So loading a game means replaying every day and change from the seed, which a new release of Stet may alter. README.md offers carrying on to games, and doesn't mention this.
10. **Someone can spend night after night in a closed place.** The Inn gives company from 17:00 to 23:00, and the Bakery food from 06:00 to 07:00. Ed has a patience of 720, needs food and 90 minutes of company every 1,200, and has one commitment, at the Inn on Saturdays at 18:00. After Tuesday's outing he's `:waiting` at the Inn from 19:07 to 05:45, and its occupancy counts him. With that commitment at home, he goes home at 19:07. Should a commitment that's four days off lift the closing time?
11. **One appointment in working hours stops the whole town.** Ada works from 09:00 to 17:00 on weekdays, and has to be home from 10:00 to 11:00 on day 30. Carrying on is refused for everyone from day 23, until her commitments are changed. To write that hour off in advance, her shifts have to be given by date, and a daily `carry_on` then costs more the longer that list is. With sleep and work by date, 1,000 commuters took 9 to 11 s for a year against 3 s with weekly hours, and 104 s for four years against 15 s. Should a single date override weekly hours?
12. **`meets` doesn't look ahead, and a typo in it is silent.** Di sleeps from 23:00 to 07:00, needs food every 300, and has dinner at home at 19:00 with `meets: ["food"]`. With a cafe that's always open, she finishes a meal there in the hour before dinner on 64 days of 365. With `meets: ["Food"]`, which no place or need has, the cast is accepted, and dinner doesn't count.

### What else was tried
The model ran in a scratch copy, and the rest through a separate project that added the package with `stet add`.
- **Harsher worlds for the plain model.** These had hours at any minute and crowded around midnight, commitments of 1 to 1,439 minutes, up to six needs with intervals from 1 minute, and 1 to 12 places. Every minute and refusal agreed in 4,000 fixed worlds and 4,000 changing ones, and cuts changed nothing in 3,000.
- **Known odds.** For 5,000 people at each curiosity of 0, 1, 2 and 10, the mean number of places known after 100 outings was within 0.05 of the exact one. The share who went back to their first place, and the spread over 200 equally near places, were as they should be.
- **Other targets.** 200 runs, each with a change, gave the same diaries natively, in JavaScript and in Wasm. `stet release` passes.
- **Late starts and copies.** A newcomer on day 20,825, or on day 4,200,000,000, lives as on day 0. A copy of a run carries on as the original did. A caller can't build or edit a diary, or edit a run's or a town's fields.
- **Size.** One person for 1,000 years took 3 s, 100,000 people for 3 days 3 s, and a year of 1,000 with a new town and cast every day 4 s. A town of 10,000 places on a grid of roads took 9 s, and one of 1,000 with every road 8 s.
- **Wording.** A weekly clash on Sunday night is reported for "day -1 (sunday) 23:00". That isn't counted as a bug.
