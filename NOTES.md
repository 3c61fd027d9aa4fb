# Notes

## Open questions
None.

## What must always hold
1. Every minute of a diary belongs to exactly one stay or trip, and a run's next diary begins where its last one ended.
2. Nobody teleports, even between two calls or at a change. A trip starts where the last stay ended, takes the town's time at the character's pace, and leads to the next stay. At a change, a trip takes the old time only if it was already decided on, or is the one that saves someone from being late.
3. Nobody misses a minute of a commitment, whatever it has waited for, unless a change makes it pass that one over.
4. An outing is to a place that serves the need, and that is open for the whole stay. It leaves time to reach the next commitment, even one after the diary's end.
5. The more places a character knows, the less likely it is to try a new one.
6. A place's occupancy totals agree with the diaries.
7. The same inputs and random numbers give the same diaries. That holds however a run is cut up, however often it's given the same town and cast again, and however the same opening minutes are written. One character's pace changes nobody else's diary.
8. A character whose need is due goes out when an outing for it fits, once any short rest is over. One who puts off leaving begins its outing at most its patience after the soonest that it could have left for: for that need, or if there was none, for any that it was ready to act on. Within that limit, a lesser need never comes before a more pressing one.
9. A stay is what it says: at the character's own home, in a commitment's hours, waiting at the next commitment's place, staying on somewhere else, or finishing something that a change has removed or altered. Its number names the right need or commitment in the cast that the diary came with.
10. Nobody stays on except for an outing. After an outing, the place is open until it leaves.
11. Only a character whose plans are impossible is refused, or a change that moves a place, keeps or brings a repeated name, or would make someone late at both the new time and the old. A refusal leaves a run as it was.
12. After a change, everyone first finishes what it had already decided on. Each entry keeps these rules for the town and character that it was planned under.
13. The time and memory that carrying on takes don't grow with the days already lived, except as people know more places. A cast with many paces takes about the time and memory, for each entry, of a cast with one. Opening hours by date take at most about twice the time of weekly ones, however many dates are listed.

## Other rules that a user would notice
**Inputs**
- Names and purposes have to match exactly.
- A length of time that the caller gives, a day's number and a curiosity are below 2^32. A slow character's trip may take longer than that.
- Weekly hours also apply to the Sunday night before day 0.
- Characters don't affect each other, and places never fill up.

**Needs**
- A need starts partly built up, by the character's own random numbers. Each time, it takes from three quarters to five quarters of its interval to fall due. A character is ready to act on it then, or two thirds of the way there if it's away from home.
- The most pressing need is the one that's furthest along, relative to its own time to build up. A tie goes to the one that's listed first.
- An outing meets only the need that it was for, even if the place serves others. Staying on meets none.

**Outings**
- A character who is at home, waiting or staying on chooses at the first minute that any outing fits. Its patience is measured afresh from that minute, and it never waits over 24 hours from there. It leaves at the first minute that the chosen outing fits, which may mean arriving just as the place opens, and doesn't think again in between.
- A new place's chance goes as 1 / (minutes away + 5)², where the 5 is the same at any pace. Having to wait for a place doesn't change its odds.
- Only outings make a place known, and the places known for every purpose count together. If the places that will do are all new, even a character with no curiosity explores.

**Other time**
- A character's first diary begins at home. If the first commitment is under way, or can't be reached from home after a minute there, it begins at that commitment's place. That goes for a newcomer too, and someone who was left out and comes back is one.
- Nobody goes home without time for its short rest, unless the next commitment is there.
- Every trip is direct, even if the caller's times make a detour quicker. But someone who has gone to wait goes home a minute later, if there's time from there.
- Stays with no trip between them are one visit.
- Opening hours don't bind a commitment, or staying on after one. Nor do they bind time at home or waiting, even after an outing there. A home that has purposes is open to everyone's outings.

**Refusals**
- A need whose purpose no place has is refused, even if a commitment `meets` it.
- Commitments are read to a week past the diary's end, or if none begins in that week, through the day of the next one. A clash in that time is refused, naming both commitments, and a later one isn't seen. So more days can get a run refused.
- A refused `grow` or `start` has still taken a random number for each character up to the one at fault, so a retry needs a fresh generator to repeat a seed.

**Changes**
- Giving a run a town and cast that equal its own is no change, so it's accepted even with a repeated name.
- A character finishes what it had decided on by 23:59, which the code and the message for lateness call what it has "set about". So a trip or a commitment that would begin at the midnight itself is reconsidered, unless it's for an outing that the character was waiting to leave for, or ends a trip. Someone who is waiting for a commitment at 23:59, and could leave within its patience for a need that it's ready to act on, counts as waiting to leave for that outing.
- If the 20 minutes after a trip home pass the midnight, a new commitment that begins in them is refused, even one at that home. If an old commitment there was to cut them short, they still end then, even if it's gone.
- Being on time means by the direct trip from where the character finishes. An old town at a new pace isn't tried, nor the other way round. The trip at the old time may be to a commitment that's new or has moved, if its place is old.
- Someone who is early after that trip has the usual short rest, and may then go out or home if there's time. Someone who arrives just on time has decided on the commitment too.
- A commitment is exactly as before only if its place, hours and `meets` are all written the same. One that's being finished and one that follows it at once are one entry only if they're the same commitment.
- A stay that's being finished meets only the needs that are exactly as before, and no new or altered one with the same purpose. So someone may eat twice running.
- A `:finishing` stay still counts as the outing or commitment that it was, for staying on and for passing commitments over. It stays `:finishing` even if a later change brings its need or commitment back.
- Time at an old home, or where a commitment used to be, is time away from home. A character may stay on there for an outing, whatever the place's hours.
