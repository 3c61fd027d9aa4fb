# Notes

## Open questions
None.

## What must always hold
1. Every minute of a diary belongs to exactly one stay or trip, and a run's next diary begins where its last one ended.
2. Nobody teleports: a trip starts where the last stay ended, takes the town's time at the character's pace, and leads to the next stay. That holds across a join or a change too, where a trip that someone has set about takes the old time.
3. Nobody misses a minute of a commitment that binds it, whatever it has waited for.
4. An outing is to a place that serves the need, and that is open for the whole stay. It leaves time to reach the next commitment, even one after the diary's end.
5. The more places a character knows, the less likely it is to try a new one.
6. A place's occupancy totals agree with the diaries.
7. The same inputs and random numbers give the same diaries.
8. A character whose need is due goes out when an outing for it fits, once any short rest is over. One who puts off leaving begins its outing at most its patience after the soonest that it could have left for: for that need, or if there was none, for any that it was ready to act on. Within that limit, a lesser need never comes before a more pressing one.
9. A stay is what it says: at the character's own home, in a commitment's hours, waiting at the next commitment's place, staying on somewhere else, or finishing something that a change has removed or altered.
10. Only a character whose plans are impossible is refused, or a change that moves a place, keeps or brings a repeated name, or would make someone late at both the new time and the old.
11. Nobody stays on except for an outing. After an outing, the place is open until it leaves.
12. However a run is cut up, and however often it's given the same town and cast again, its diaries are those of one unbroken run.
13. After a change, everyone first finishes what it has set about. Each entry keeps these rules for the town and character that it was planned under.
14. A refusal leaves a run as it was.
15. The time and memory that carrying on takes don't grow with the days already lived, except as people know more places.
16. One character's pace changes nobody else's diary, and a pace of 100 changes nothing.
17. A cast with many different paces takes about the time and memory, for each entry, of a cast with one.
18. The same opening minutes give the same diaries however they're written, in at most about twice the time of weekly hours, however many dates are listed.
19. Every need or commitment number in a diary names the right one in the cast that the diary came with.

## Other rules that a user would notice
- A character's first diary begins at home. If the first commitment is under way, or can't be reached from home after a minute there, it begins at that commitment's place.
- Weekly hours also apply to the Sunday night before day 0.
- A need starts partly built up. Each time, it takes from three quarters to five quarters of its interval to fall due.
- A character who is away from home acts on a need two thirds of the way to its being due.
- The most pressing need is the one that's furthest along, relative to its own time to build up. A tie goes to the one that's listed first.
- Patience doesn't change the odds among the places that will do.
- If a character can leave for a need now, the wait for that need's other places is measured from its own soonest stay, even if another need has a sooner one.
- A character doesn't wait for a need that it isn't yet ready to act on when it chooses, however soon that will be.
- An outing meets only the need that it was for, even if the place serves others.
- A character who is at home, waiting or staying on chooses at the first minute that any outing fits. It leaves at the first minute that the chosen one does, which may mean arriving just as the place opens, and doesn't think again in between. It never waits over 24 hours for an outing that it has chosen.
- A character's two waits don't share a limit. It stays on for up to its patience until some outing fits, and its patience and the 24 hours are then measured afresh from the minute that it chooses.
- A character may wait for an outing past the last minute for the direct trip to its next commitment, if it will be on time by way of the outing.
- A trip takes the character's pace, as a percentage, of the town's time for the whole route, rounded up to a minute. No other length of time is scaled.
- Whether there's time for a trip always goes by the character's own minutes. So commitments that are fine at one pace may clash at a slower one.
- A new place's chance goes as 1 / (minutes away + 5)². The minutes away are the character's own, and the 5 is the same at any pace.
- Only outings make a place known, and the places known for every purpose count together.
- If the places that will do are all new, even a character with no curiosity explores.
- Nobody goes home for less than 20 minutes, unless the next commitment is there.
- Every trip is direct, even if the caller's times make a detour quicker. But someone who has gone to wait goes home a minute later, if there's time from there.
- Staying on meets no need and makes no place known. It's part of the same visit as the stay before it.
- Opening hours don't bind a commitment, or staying on after one. Nor do they bind time at home or waiting, even after an outing there. A home that has purposes is open to everyone's outings.
- A need whose purpose no place has is refused, even if a commitment `meets` it.
- If a character's commitments clash, the run is refused, and the failure names both. Neither gives way, even if one is a single date and the other is weekly.
- A purpose in `meets` that the character has no need for is ignored, so that characters can share a commitment.
- Commitments are read to a week past the diary's end, or if none begins in that week, through the day of the next one. A clash in that time is refused too, and a later one isn't seen. So more days can get a run refused, but can't change what had happened.
- A refused `grow` or `start` has still taken a random number for each character up to the one at fault, so a retry needs a fresh generator to repeat a seed. A refused `carry_on` takes none.
- Giving a run a town and cast that equal its own is no change.
- A cast with a repeated name can be carried on unchanged, or given the same town and cast again. Any change, even one of town alone, has to leave that name out.
- What a character has set about is what it had decided by 23:59. So a trip or a commitment that would begin at the midnight itself is reconsidered, unless it's for an outing that the character was staying put for, or ends a trip.
- Someone who is waiting for a commitment at 23:59, and could leave within its patience for a need that it's ready to act on, is staying put for that outing.
- A trip that a character has set about keeps its old pace, even if it's still staying put for that outing at the midnight.
- A change doesn't alter the rest after a trip home. If the 20 minutes pass the midnight, a new commitment that begins in them is refused, even one at that home. If an old commitment there was to cut them short, they still end then, even if it's gone.
- A stay that's being finished meets only the needs that are exactly as before, and no new or altered one with the same purpose. So someone may eat twice running.
- Being on time after a change means by the direct trip from where the character finishes, in the new town at the new pace or else in the old town at the old pace. An old town at a new pace isn't tried, nor the other way round.
- The trip at the old time may be to a commitment that's new or has moved, if its place is old.
- Someone who is early after that trip has the usual short rest: a minute of waiting, or 20 minutes at home unless the commitment begins sooner. It may then go out or home, if there's time. Someone who arrives just on time has set about the commitment too.
- A newcomer is bound by a commitment that's under way at its midnight. Someone who was left out and comes back is a newcomer.
- A new or altered need is partly built up at the midnight of the change, by the character's own random numbers.
- After a change, time at an old home, or where a commitment used to be, is time away from home. A character may stay on there for an outing, whatever the place's hours.
- A commitment that's being finished and one that follows it at once are one entry only if they're the same commitment.
- A commitment is exactly as before only if its place, hours and `meets` are all written the same.
- A stay that's `:finishing` stays so, even if a later change brings its need or commitment back before it's over.
- A `:finishing` stay still counts as what it was. After an outing, staying on needs the place to be open, and what begins before the end of a commitment is passed over.
- Characters don't affect each other, and places never fill up.
- Names and purposes have to match exactly.
- A length of time that the caller gives, a day's number and a curiosity are below 2^32. A slow character's trip may take longer than that.
