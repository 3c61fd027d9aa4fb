# Notes

## Open questions
SPEC.md is a brief, so these were decided here. The owner may want them otherwise.
- **Do opening hours bind a commitment?** Here they don't, since a baker starts before the shop opens. They bind outings only, and for the whole stay.
- **What if a character's own commitments clash?** Here the run is refused, and the failure names both. Neither gives way, even if one is a single date and the other is weekly.
- **What does a character do with time that no need claims?** Here each has a home, and goes there.
- **In what form do random numbers come?** Here the caller passes a generator.

## What must always hold
1. Every minute of a diary belongs to exactly one stay or trip.
2. Nobody teleports: a trip starts where the last stay ended, takes its travel time, and leads to the next stay.
3. Nobody misses a minute of a commitment.
4. An outing is to a place that serves the need, and that is open for the whole stay.
5. The more places a character knows, the less likely it is to try a new one.
6. A place's occupancy totals agree with the diaries.
7. The same inputs and random numbers give the same diaries.
